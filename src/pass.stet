// Integrates one braking pass in each SIMD lane.
//
// The integral runs over the angle around Mars, and not over time. With u = 1/r, a Kepler orbit is
//
//     u = w + a cos(angle) - b sin(angle)
//
// and drag, which acts along the path, only makes w grow: dw = 2 w × drag × density × distance. So
// each step coasts exactly along the orbit, and then takes the step's drag as one kick, which adds
// to w and moves a and b so that the position and the heading stay as they were. That needs one
// density for each step. Only the changes to w, a and b are added up, so an F32 resolves a pass
// that takes millimeters a second off 4 km/s.
//
// The angle is 0 at the planned periapsis, and u is scaled to be 1 there.
import math { pi }
import ./orbit { Orbit, mars_radius }

// Each step waits for the one before it, so it takes two AVX-512 vectors to keep a core busy.
pub const lanes = 32
pub type Lane = Int where 0 <= it < lanes
pub type Row = [F32; lanes]

// The steps that cross the air on the planned orbit. It's odd, so that one is centered on the
// periapsis. Drag makes a pass longer, and then it takes more.
const planned_steps = 25

// Air that's this many scale heights above the periapsis is too thin to matter.
const depth_in_scale_heights: F32 = 10.0

// Turns kg/m³ × (km/s)³ into the heating ½ρv³, in W/cm².
const heating_factor: F32 = 5e4

const log2_e: F32 = 1.442695

// The air's density falls by a factor of e in each scale height, and there's none above the top.
// Both are in km.
pub data Layer { scale_height: F32, top: F32 }

pub data Approach {
  orbit: Orbit,  // Its periapsis is at or below the top of the air, and its apoapsis is above that.
  drag: F32,  // ½ × drag coefficient × area / mass, in m²/kg
  log_density: F32,  // ln of the density at the periapsis, in kg/m³
}

// After a crash, the numbers mean nothing.
pub data Departure {
  orbit: Orbit,
  heating: F32,  // the pass's peak, in W/cm²
  seconds: F32,  // from the apoapsis before the pass to the one after it
}

// A craft has crashed if it hits the ground, or can't climb out of the air again. Air that's dense
// enough to overflow an F32 leaves NaNs, and stops any craft, so those count too.
pub inline fn Layer.lets_out(self, orbit: Orbit) -> Bool {
  (orbit.periapsis > 0.0) & (orbit.apoapsis >= @top)
}

pub type Passes {
  // These are fixed when a pass is planned.
  periapsis: Row = zeros,
  apoapsis: Row = zeros,
  log2_density: Row = zeros,
  halvings: Row = zeros,   // how many times the density halves over a height of one radius
  planned_a: Row = zeros,  // The planned w is 1 - a, and the planned b is 0.
  edge: Row = zeros,       // u - 1 where the pass begins and ends
  step: Row = zeros,       // in radians
  step_sine: Row = zeros,
  step_versine: Row = zeros,
  step_drag: Row = zeros,  // Times a density and a path's length per radian, it's ½ dw / w.

  // The angle of the next step's middle. A versine is 1 - cos, which keeps its digits near 0.
  sine: Row = zeros,
  versine: Row = zeros,

  // The sums of the kicks so far: plain, times the versine, and times the sine.
  kicks: Row = zeros,
  versine_kicks: Row = zeros,
  sine_kicks: Row = zeros,

  heating_scale: Row = zeros,  // Times a density and the cube of hypot(u, slope), it's the heating.

  // The heating at the latest step, at the hottest one, and on each side of that.
  latest: Row = zeros,
  peak: Row = zeros,
  before_peak: Row = zeros,
  after_peak: Row = zeros,
}

pub const zeros: Row = [0.0; lanes]

pub inline fn Passes.new() -> Passes { Passes {} }

pub inline fn Passes.plan(edit self, lane: Lane, approach: Approach, layer: Layer) {
  orbit = approach.orbit
  radius = mars_radius + orbit.periapsis
  a = 0.5 * (orbit.apoapsis - orbit.periapsis) / (mars_radius + orbit.apoapsis)
  depth = min(layer.top - orbit.periapsis, depth_in_scale_heights * layer.scale_height)
  edge = -depth / (radius + depth)
  entry_versine = min(-edge / a, 2.0)  // Rounding can take it past half a turn.
  entry_sine = -(entry_versine * (2.0 - entry_versine)).sqrt()
  half_step = 2.0 * (0.5 * entry_versine).sqrt().asin() / F32(planned_steps)
  half_sine = half_step.sin()
  half_cosine = (1.0 - half_sine * half_sine).sqrt()

  @periapsis[lane] = orbit.periapsis
  @apoapsis[lane] = orbit.apoapsis
  @log2_density[lane] = approach.log_density * log2_e
  @halvings[lane] = radius / layer.scale_height * log2_e
  @planned_a[lane] = a
  @edge[lane] = edge
  @step[lane] = 2.0 * half_step
  @step_sine[lane] = 2.0 * half_sine * half_cosine
  @step_versine[lane] = 2.0 * half_sine * half_sine
  @step_drag[lane] = approach.drag * 1000.0 * radius * 2.0 * half_step
  @sine[lane] = entry_sine
  @versine[lane] = entry_versine
  @turn(lane, half_sine, half_sine * half_sine / (1.0 + half_cosine))
  (@kicks[lane], @versine_kicks[lane], @sine_kicks[lane]) = (0.0, 0.0, 0.0)
  @heating_scale[lane] = heating_factor * orbit.periapsis_speed().powi(3)
  (@latest[lane], @peak[lane]) = (0.0, 0.0)
  (@before_peak[lane], @after_peak[lane]) = (0.0, 0.0)
}

// Flies the pass that was planned in each lane.
pub inline fn Passes.fly(edit self, layer: Layer) {
  // Drag never lifts a craft, so none leaves the air sooner than was planned.
  for _ in 1..planned_steps {
    for lane in 0..lanes { @take_step(lane, 1.0) }
  }

  var is_inside = [u32(0); lanes]
  for lane in 0..lanes {
    is_inside[lane] = if @edge[lane] < 0.0 { 1 } else { 0 }
  }

  loop {
    var any_inside: u32 = 0
    for lane in 0..lanes {
      // The last step is stretched or cut to end at the edge, which shifts its middle.
      steps_left = @steps_to_edge(lane)
      share = if is_inside[lane] == 0 {
        0.0
      } else if steps_left < 1.0 {
        0.5 + steps_left
      } else {
        1.0
      }

      shift = 0.5 * (share - 1.0) * @step[lane]
      @turn(lane, shift, 0.5 * shift * shift)
      @take_step(lane, share)
      goes_on = (is_inside[lane] == 1) & (steps_left >= 1.0) & layer.lets_out(@orbit(lane))
      is_inside[lane] = if goes_on { 1 } else { 0 }
      any_inside |= is_inside[lane]
    }

    if any_inside == 0 { break }
  }
}

pub inline fn Passes.departure(self, lane: Lane) -> Departure {
  orbit = @orbit(lane)
  Departure { orbit, heating: @peak_heating(lane), seconds: @lap_seconds(lane, orbit) }
}

inline fn Passes.turn(edit self, lane: Lane, by_sine: F32, by_versine: F32) {
  sine = @sine[lane]
  cosine = 1.0 - @versine[lane]
  @sine[lane] = cosine.mul_add(by_sine, sine.mul_add(-by_versine, sine))
  @versine[lane] = sine.mul_add(by_sine, cosine.mul_add(by_versine, @versine[lane]))
}

inline fn Passes.w(self, lane: Lane) -> F32 { 1.0 - @planned_a[lane] + @kicks[lane] }

inline fn Passes.a(self, lane: Lane) -> F32 {
  @planned_a[lane] - @kicks[lane] + @versine_kicks[lane]
}

// Returns u - 1, and the slope of u, which is negative while the craft climbs.
inline fn Passes.position(self, lane: Lane) -> (F32, F32) {
  (a, b) = (@a(lane), @sine_kicks[lane])
  offset = b.mul_add(-@sine[lane], a.mul_add(-@versine[lane], @versine_kicks[lane]))
  (offset, a.mul_add(-@sine[lane], b.mul_add(@versine[lane], -b)))
}

// Returns how many steps it is from the next step's middle to where the craft climbs out, going by
// a parabola. That's only accurate when it's close.
inline fn Passes.steps_to_edge(self, lane: Lane) -> F32 {
  (offset, slope) = @position(lane)
  depth = offset - @edge[lane]
  curve = @w(lane) - 1.0 - offset
  angle = 2.0 * depth / (max(slope * slope - 2.0 * curve * depth, 0.0).sqrt() - slope)
  if slope < 0.0 { angle / @step[lane] } else { F32.infinity() }
}

// A step whose share is 0 leaves the lane's departure exactly as it was, so a lane can wait for
// the others. Division and square roots set this step's pace, so it has only one of each.
inline fn Passes.take_step(edit self, lane: Lane, share: F32) {
  (offset, slope) = @position(lane)
  u = 1.0 + offset
  r = 1.0 / u
  density = power_of_two((offset * r).mul_add(@halvings[lane], @log2_density[lane]))
  path_squared = u.mul_add(u, slope * slope)
  path = path_squared.sqrt()

  // w grows by a factor of e^(2 × loss), and the loss is small unless the craft crashes.
  loss = share * @step_drag[lane] * path * r * r * density
  growth = loss.mul_add(loss.mul_add(4.0 / 3.0, 2.0), 2.0)
  kick = if share > 0.0 { @w(lane) * loss * growth } else { 0.0 }
  @kicks[lane] += kick
  @versine_kicks[lane] = kick.mul_add(@versine[lane], @versine_kicks[lane])
  @sine_kicks[lane] = kick.mul_add(@sine[lane], @sine_kicks[lane])

  // The speed's cube falls by e^(-1.5 × loss) in each half of the kick.
  slowing = loss.mul_add(loss.mul_add(loss.mul_add(-0.5625, 1.125), -1.5), 1.0)
  midway = @heating_scale[lane] * slowing
  @heating_scale[lane] = midway * slowing
  @note_heating(lane, density * path_squared * path * midway, is_flown: share > 0.0)
  @turn(lane, @step_sine[lane], @step_versine[lane])
}

// This is quicker than `exp2`, and good to 4 parts in a million. It stops
// at 2^-100 and 2^100, which as densities are a vacuum and a wall.
inline fn power_of_two(exponent: F32) -> F32 {
  // Adding 1.5 × 2^23 + 127 leaves the biased exponent in the low bits.
  rounder: F32 = 12_583_039.0
  bounded = min(max(exponent, -100.0), 100.0)
  whole = bounded + rounder
  x = bounded - (whole - rounder)
  series = x.mul_add(x.mul_add(x.mul_add(1.3333558e-3, 9.6181291e-3), 5.5504109e-2), 0.24022651)
  x.mul_add(x.mul_add(series, 0.69314718), 1.0) * F32.from_bits(whole.bits() <<% 23)
}

inline fn Passes.note_heating(edit self, lane: Lane, heating: F32, is_flown: Bool) {
  (latest, peak) = (@latest[lane], @peak[lane])
  is_peak = is_flown & (heating > peak)
  @after_peak[lane] = if is_flown & (latest == peak) { heating } else { @after_peak[lane] }
  @before_peak[lane] = if is_peak { latest } else { @before_peak[lane] }
  @peak[lane] = if is_peak { heating } else { peak }
  @latest[lane] = heating
}

// The true peak lies between steps. Heating follows a bell curve, so its logarithm peaks at the top
// of the parabola through the hottest three. But if the first step is the hottest, the peak is half
// a step earlier, where the craft met the air.
inline fn Passes.peak_heating(self, lane: Lane) -> F32 {
  (before, peak, after) = (@before_peak[lane], @peak[lane], @after_peak[lane])
  rise = 2.0 * (peak - before) / (peak + before)  // This is close to ln(peak / before).
  fall = 2.0 * (peak - after) / (peak + after)
  between = if rise + fall > 0.0 {
    (rise - fall) * (rise - fall) / (8.0 * (rise + fall))
  } else {
    0.0
  }

  extra = if (before == 0.0) & (peak > 0.0) { 0.5 * fall } else { between }
  peak * (1.0 + extra)
}

// At the two ends of an orbit, u is w ± hypot(a, b).
inline fn Passes.orbit(self, lane: Lane) -> Orbit {
  (a, b) = (@a(lane), @sine_kicks[lane])
  (low, high) = (mars_radius + @periapsis[lane], mars_radius + @apoapsis[lane])
  low_change = @versine_kicks[lane] + ((a * a + b * b).sqrt() - a)
  high_change = 2.0 * @kicks[lane] - low_change
  Orbit {
    periapsis: @periapsis[lane] - low * low_change / (1.0 + low_change),
    apoapsis: @apoapsis[lane] - high * high_change / (low / high + high_change),
  }
}

// The craft coasts down the old orbit to the planned periapsis, and on from there along the new
// one. Drag has swung that around, so Kepler's equation says how far along it the craft is.
inline fn Passes.lap_seconds(self, lane: Lane, after: Orbit) -> F32 {
  before = Orbit { periapsis: @periapsis[lane], apoapsis: @apoapsis[lane] }
  (w, a, b) = (@w(lane), @a(lane), @sine_kicks[lane])
  range_squared = a * a + b * b
  sideways = b * (w * w - range_squared).sqrt()
  mean_anomaly = sideways.atan2(range_squared + w * a) - sideways / (w * (w + a))
  before.half_period() + after.half_period() * (1.0 - mean_anomaly / F32(pi))
}
