// Integrates a gentle pass in three steps, and bounds how far that is from src/pass.stet's 25.
//
// Both coast along the orbit and take the drag in kicks, and w, a and u here are that file's. Let
// s² be the planned height above the periapsis, in scale heights. The density along the planned
// path is then e^(-s²), so Gauss-Hermite quadrature says where to kick: at s² = 1.5 on the way in,
// at the periapsis, and at 1.5 on the way out, with weights of 1/6, 2/3 and 1/6. Each kick drops
// the craft into denser air for the ones after it.
//
// The coefficients that aren't round began as Taylor series. They were then fitted to the 25 steps,
// which also takes in the thin air that those leave out. The tests check the bounds.

// The range of passes that the bounds hold for.
pub const max_strain: F32 = 0.67
pub const min_depth: F32 = 5.0  // scale heights below the top of the air
pub const max_radius_change: F32 = 0.015
pub const min_scale_height: F32 = 5.0 / 3500.0
pub const max_scale_height: F32 = 16.0 / 3500.0

// Lengths are in units of some reference radius, which is near the periapsis's.
pub data Ellipse {
  radius: F32,     // at the periapsis
  closeness: F32,  // ½ over the apoapsis's radius, which is what a kick adds to
}

inline fn Ellipse.a(self) -> F32 { @closeness.mul_add(-@radius, 0.5) }
inline fn Ellipse.w(self) -> F32 { @closeness.mul_add(@radius, 0.5) }

// One division serves for both 1 / a and 1 / radius.
inline fn Ellipse.inverse_product(self) -> F32 { 1.0 / (@a() * @radius) }
pub inline fn Ellipse.inverse_a(self) -> F32 { @inverse_product() * @radius }

// Returns ln v³, where v is the speed at the periapsis over a circular orbit's at radius 1. That's
// -1.5 ln(radius × w), and this is good to 5e-7.
pub inline fn Ellipse.log_speed_cubed(self) -> F32 {
  polynomial(@radius.mul_add(@w(), -0.75), [
    0.43152277, -1.9999991, 1.3334966, -1.1854546, 1.1730139, -1.2469762, 1.6879278, -1.9698551,
  ])
}

pub data Dive {
  ellipse: Ellipse,
  scale_height: F32,
  depth: F32,  // of the periapsis below the top of the air, in scale heights
  drag: F32,   // drag coefficient × area / mass × density × √(2π × scale height × reference radius)
}

pub data Effect {
  closing: F32,   // how much the closeness grows
  bite: F32,      // how much a falls, as a share of a
  loss: F32,      // how much ln w grows
  sink: F32,      // how far the periapsis falls, in scale heights
  heat: F32,      // ln of the peak heating over the planned periapsis's
  shortcut: F32,  // how much sooner the next apoapsis comes, in radians of a circular orbit

  // This grows with each thing that the three steps take to be small.
  strain: F32,

  closing_error: F32,  // as a share of the closing
  error: F32,          // in the sink, and in the heat. The shortcut's is eight times this.
}

pub inline fn fly(dive: Dive) -> Effect {
  Dive { ellipse, scale_height, depth, drag } = dive
  (a, w) = (ellipse.a(), ellipse.w())
  root = ellipse.inverse_product().sqrt()
  spread = scale_height * ellipse.inverse_product()  // the angle's versine, one scale height up
  thinness = spread * a                              // the scale height over the radius

  // A loss is how much ln w grows. It drops the craft by `pull` times as many scale heights at the
  // next step, and by four times that at the one after.
  loss = drag * ellipse.radius * root
  pull = 1.5 * w * ellipse.inverse_a()

  bend = a.mul_add(a.mul_add(0.25348924, -0.12782786), spread.mul_add(0.026531628, 0.06260755))
  first = loss * spread.mul_add(bend, 1.0 / 6.0)

  middle_drop = first * pull
  middle = loss * polynomial(middle_drop, [0.66666145, 2.0 / 3.0, 1.0 / 3.0])

  lever = loss.mul_add(2.316082, thinness.mul_add(-11.224361, spread.mul_add(-2.7143342, 4.0)))
  last_drop = first.mul_add(lever, middle) * pull
  extra = first * last_drop * polynomial(last_drop, [1.0, 0.5099231, 0.14115667, 0.34505866])
  outer = first.mul_add(2.0, extra)  // The last step's loss is the first's, and the extra.

  total = outer + middle
  growth = polynomial(total, [1.0, 0.5, 1.0 / 6.0])
  kicks = total * w * growth

  // The outer kicks lower the periapsis, and their difference swings the orbit around.
  swing = extra * pull
  sag = loss.mul_add(35.551225, spread.mul_add(18.278928, 1.0666098))
  sink = (outer * growth).mul_add(
    pull * thinness.mul_add(-1.4558418, 0.999836),
    swing * swing.mul_add(sag, 1.9881085 * middle_drop),
  )

  // At its hottest, the craft is lower than was planned, and has taken half of its loss.
  even_loss = first.mul_add(2.0, middle)
  denser = middle_drop.mul_add(
    middle_drop.mul_add(2.4358527, 1.4005516),
    even_loss.mul_add(-0.6355158, thinness.mul_add(1.382977, 1.0)),
  )

  bite = kicks * ellipse.inverse_a()
  strain = (spread + loss).mul_add(3.0, bite)
  cube = strain * strain * strain
  coarseness = cube * cube.mul_add(0.21, 0.008)

  // These steps take the air to be ten scale heights deep. This bounds the share that isn't there.
  shortfall = if depth < 10.0 { 10.0 - depth } else { 0.0 }
  missing = shortfall * (shortfall * shortfall).mul_add(2.5e-5, 1e-5)

  Effect {
    closing: sink.mul_add(-0.5 * thinness, kicks) * (ellipse.inverse_product() * a),
    bite,
    loss: total,
    sink,
    heat: middle_drop.mul_add(denser, even_loss * even_loss.mul_add(0.16868932, -0.75)),
    shortcut: swing * root * (1.4 * scale_height.sqrt()),
    strain,
    closing_error: coarseness + missing + 2e-6,
    error: missing.mul_add(12.0 * strain, coarseness),
  }
}

// The coefficients begin with the constant.
pub inline fn polynomial<n>(x: F32, coefficients: [F32; n]) -> F32 {
  var sum = coefficients[n - 1]
  for power in reverse 0..n - 1 { sum = sum.mul_add(x, coefficients[power]) }
  sum
}
