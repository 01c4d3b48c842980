// Integrates a gentle pass in three steps, and bounds how far that is from src/pass.stet's 25.
//
// Both coast along the orbit and take the drag in kicks, and w, a and u here are that file's. Let
// s² be the planned height above the periapsis, in scale heights. The density along the planned
// path is then e^(-s²), so Gauss-Hermite quadrature says where to kick: at s² = 1.5 on the way in,
// at the periapsis, and at 1.5 on the way out, with weights of 1/6, 2/3 and 1/6. Each kick drops
// the craft into denser air for the ones after it.
//
// The coefficients that aren't round began as Taylor series. They were then fitted to the 25 steps,
// which also takes in the thin air that those leave out. The tests check the bounds.
import ./row { Row, zeros }

// The range of passes that the bounds hold for.
pub const max_strain: F32 = 0.74
pub const min_depth: F32 = 5.0  // scale heights below the top of the air
pub const max_radius_change: F32 = 0.015
pub const min_scale_height: F32 = 5.0 / 3500.0
pub const max_scale_height: F32 = 16.0 / 3500.0

// Lengths are in units of some reference radius, which is near the periapsis's.
pub data Ellipse {
  radius: Row,  // at the periapsis
  a: Row,
  w: Row,
  inverse_a: Row,
  inverse_product: Row,  // of a and the radius, so that one division serves for both
  root: Row,             // of that

  // ln v³, where v is the speed at the periapsis over a circular orbit's at radius 1.
  log_speed_cubed: Row,
}

// The closeness is ½ over the apoapsis's radius, which is what a kick adds to.
pub inline fn Ellipse.new(radius: Row, closeness: Row) -> Ellipse {
  (a, w) = (closeness.mul_add(-radius, Row(0.5)), closeness.mul_add(radius, Row(0.5)))
  inverse_product = (a * radius).inverse()

  // This is -1.5 ln(radius × w), to within 5e-7.
  log_speed_cubed = radius.mul_add(w, Row(-0.75)).polynomial([
    0.43152277, -1.9999991, 1.3334966, -1.1854546, 1.1730139, -1.2469762, 1.6879278, -1.9698551,
  ])

  (inverse_a, root) = (inverse_product * radius, inverse_product.sqrt())
  Ellipse { radius, a, w, inverse_a, inverse_product, root, log_speed_cubed }
}

// The steps' weights. The full integrator crosses ten scale heights, or fewer if the top of the air
// is nearer than that, and then the outer steps count for less.
pub data Weights {
  outer: Row,
  middle: Row,
  missing: Row,  // a bound on the share of the air that isn't there
}

// The depth is the periapsis's below the top of the air, in scale heights.
pub inline fn Weights.new(depth: Row) -> Weights {
  var outer = Row(1.0 / 6.0), middle = Row(0.6666623), missing = zeros
  if depth.is_any_below(Row(10.0)) {
    shortfall = (10.0 - depth).at_least(0.0)
    outer = shortfall.mul_add(
      shortfall.polynomial([-4.192336e-5, 3.58452e-5, -4.807994e-5, 1.463316e-5, -2.136948e-6]),
      outer,
    )
    middle = shortfall.mul_add(
      shortfall.polynomial([7.443311e-5, -6.672696e-5, 8.3104e-5, -2.40758e-5, 3.256991e-6]),
      middle,
    )
    missing = shortfall * (shortfall * shortfall).polynomial([1.1e-5, 2.8e-5])
  }

  Weights { outer, middle, missing }
}

pub data Effect {
  closing: Row,   // how much the closeness grows
  bite: Row,      // how much a falls, as a share of a
  loss: Row,      // how much ln w grows
  sink: Row,      // how far the periapsis falls, in scale heights
  heat: Row,      // ln of the peak heating over the planned periapsis's
  shortcut: Row,  // how much sooner the next apoapsis comes, in radians of a circular orbit

  // The three steps take the drag to be small, and the arc through the air. The hardness measures
  // the first, and the strain both.
  hardness: Row,
  strain: Row,
}

// The drag is drag coefficient × area / mass × density × √(2π × scale height × reference radius).
pub inline fn fly(ellipse: Ellipse, weights: Weights, scale_height: F32, drag: Row) -> Effect {
  (a, w) = (ellipse.a, ellipse.w)
  spread = scale_height * ellipse.inverse_product  // the angle's versine, one scale height up
  thinness = spread * a                            // the scale height over the radius

  // A loss is how much ln w grows. It drops the craft by `pull` times as many scale heights at the
  // next step, and by four times that at the one after.
  loss = drag * (ellipse.radius * ellipse.root)
  pull = ellipse.inverse_a.polynomial([-1.5, 1.5])  // 1.5 w / a

  bend =
    a.mul_add(a.polynomial([-0.1279457, 0.2535372]), spread.polynomial([0.06262753, 0.02471242]))
  first = loss * spread.mul_add(bend, weights.outer)

  middle_drop = first * pull
  middle =
    loss * middle_drop.mul_add(middle_drop.polynomial([2.0 / 3.0, 1.0 / 3.0]), weights.middle)

  // At its hottest, the craft is lower than was planned, and has taken half of its loss.
  even_loss = first.scale_add(2.0, middle)
  denser = middle_drop.mul_add(
    middle_drop.polynomial([1.432726, 0.9261772]),
    even_loss.scale_add(-0.6163307, thinness.polynomial([1.0, 1.338366])),
  )
  heat = middle_drop.mul_add(denser, even_loss * even_loss.polynomial([-0.75, 0.1647251]))

  // The last step's loss is the first's, and this extra.
  lever = loss.scale_add(2.114998, thinness.scale_add(-11.7156, spread.polynomial([4.0, -2.51476])))
  last_drop = first.mul_add(lever, middle) * pull
  extra = first * last_drop * last_drop.polynomial([1.0, 0.5089982, 0.1669006, 0.3204126])

  total = even_loss + extra
  growth = total.polynomial([1.0, 0.5, 1.0 / 6.0])
  kicks = total * w * growth
  bite = kicks * ellipse.inverse_a
  hardness = loss.scale_add(3.0, bite)
  strain = spread.scale_add(3.0, hardness)

  // The outer kicks lower the periapsis, and their difference swings the orbit around.
  swing = extra * pull
  sag = swing.mul_add(
    loss.polynomial([1.703223, 38.91107]),
    spread.scale_add(0.3748715, 1.602454 * middle_drop),
  )
  sink = (first.scale_add(2.0, extra) * growth).mul_add(
    pull * thinness.polynomial([0.9998159, -1.469219]),
    swing * sag,
  )

  closing = sink.mul_add(-0.5 * thinness, kicks) * (ellipse.inverse_product * a)
  shortcut = swing * ellipse.root * (1.3 * scale_height.sqrt())
  Effect { closing, bite, loss: total, sink, heat, shortcut, hardness, strain }
}

pub data Errors {
  closing: Row,  // as a share of the closing
  sink: Row,     // It also bounds the heat's, and an eighth of the shortcut's.
}

pub inline fn Effect.errors(self, weights: Weights) -> Errors {
  square = @strain * @strain
  coarseness = square * (square * @strain).polynomial([0.0095, 0.21])
  Errors {
    closing: @strain.mul_add(coarseness + weights.missing, Row(2e-6)),
    sink: @hardness * weights.missing.mul_add(6.0 * @strain, coarseness),
  }
}
