// Integrates one braking pass in each SIMD lane.
//
// The integral runs over the angle around Mars, and not over time. With u = 1/r, a Kepler orbit is
//
//     u = w + a cos(angle) - b sin(angle)
//
// and drag, which acts along the path, only makes w grow: dw = 2 w × drag × density × distance. So
// each step coasts exactly along the orbit, and then takes the step's drag as one kick, which adds
// to w and moves a and b so that the position and the heading stay as they were. That needs one
// density for each step. Only the changes to w, a and b are added up, so an F32 resolves a pass
// that takes millimeters a second off 4 km/s.
//
// The angle is 0 at the planned periapsis, and u is scaled to be 1 there.
import math { pi }
import cpu/simd512
import ./orbit { Orbit, mars_radius }
import ./row { Lane, Mask, Row, lanes, rounder, zeros }

// The steps that cross the air on the planned orbit. It's odd, so that one is centered on the
// periapsis. Drag makes a pass longer, and then it takes more.
const planned_steps = 25

// Air that's this many scale heights above the periapsis is too thin to matter.
const depth_in_scale_heights: F32 = 10.0

// Turns kg/m³ × (km/s)³ into the heating ½ρv³, in W/cm².
pub const heating_factor: F32 = 5e4

const log2_e: F32 = 1.442695

// The air's density falls by a factor of e in each scale height, and there's none above the top.
// Both are in km.
pub data Layer { scale_height: F32, top: F32 }

pub data Approach {
  orbit: Orbit,  // Its periapsis is at or below the top of the air, and its apoapsis is above that.
  drag: F32,  // ½ × drag coefficient × area / mass, in m²/kg
  log_density: F32,  // ln of the density at the periapsis, in kg/m³
}

// After a crash, the numbers mean nothing.
pub data Departure {
  orbit: Orbit,
  fall: F32,     // of the apoapsis, in km. Subtracting two apoapses would lose a small one.
  heating: F32,  // the pass's peak, in W/cm²
  seconds: F32,  // from the apoapsis before the pass to the one after it
}

// A craft has crashed if it hits the ground, or can't climb out of the air again. Air that's dense
// enough to overflow an F32 leaves NaNs, and stops any craft, so those count too.
pub inline fn Layer.lets_out(self, orbit: Orbit) -> Bool {
  (orbit.periapsis > 0.0) & (orbit.apoapsis >= @top)
}

// Returns how many seconds the orbit would take to sink into the air, if every lap were like this.
pub inline fn Layer.lifetime_after(self, flown: Departure) -> F32 {
  seconds = flown.seconds * (flown.orbit.apoapsis - @top) / flown.fall
  if flown.fall > 0.0 { seconds } else { F32.infinity() }
}

// An Approach in each lane.
pub type Approaches { periapsis: Row, apoapsis: Row, drag: Row, log_density: Row }

pub inline fn Approaches.by(approach_in: fn(Lane) -> Approach) -> Approaches {
  Approaches {
    periapsis: Row.by(lane => approach_in(lane).orbit.periapsis),
    apoapsis: Row.by(lane => approach_in(lane).orbit.apoapsis),
    drag: Row.by(lane => approach_in(lane).drag),
    log_density: Row.by(lane => approach_in(lane).log_density),
  }
}

inline fn Approaches.orbit(self, lane: Lane) -> Orbit {
  Orbit { periapsis: @periapsis.at[lane], apoapsis: @apoapsis.at[lane] }
}

// A Departure in each lane.
pub type Departures { periapsis: Row, apoapsis: Row, fall: Row, heating: Row, seconds: Row }

pub inline fn Departures.get(self, lane: Lane) -> Departure {
  orbit = Orbit { periapsis: @periapsis.at[lane], apoapsis: @apoapsis.at[lane] }
  Departure { orbit, fall: @fall.at[lane], heating: @heating.at[lane], seconds: @seconds.at[lane] }
}

pub simd fn fly(approaches: Approaches, layer: Layer) -> Departures {
  simd512.enable()
  var passes = Passes.plan(approaches, layer)

  // Drag never lifts a craft, so none leaves the air sooner than was planned.
  for _ in 1..planned_steps { passes.take_step(passes.step_drag, Mask.by(_ => true)) }

  var is_inside = passes.edge.is_below(zeros)
  loop {
    // The last step is stretched or cut to end at the edge, which shifts its middle.
    steps_left = passes.steps_to_edge()
    share =
      is_inside.choose(steps_left.is_below(Row(1.0)).choose(0.5 + steps_left, Row(1.0)), zeros)
    shift = 0.5 * (share - 1.0) * passes.step
    passes.turn(shift, 0.5 * shift * shift)
    passes.take_step(share * passes.step_drag, zeros.is_below(share))

    (sink, fall) = passes.drops(approaches)
    (periapsis, apoapsis) = (approaches.periapsis - sink, approaches.apoapsis - fall)
    is_inside = is_inside.both(Mask.by(lane => {
      orbit = Orbit { periapsis: periapsis.at[lane], apoapsis: apoapsis.at[lane] }
      (steps_left.at[lane] >= 1.0) & layer.lets_out(orbit)
    }))

    if not is_inside.has_any() {
      seconds = passes.lap_seconds(approaches, periapsis, apoapsis)
      return Departures { periapsis, apoapsis, fall, heating: passes.peak_heating(), seconds }
    }
  }
}

type Passes {
  // These are fixed when a pass is planned.
  log2_density: Row,
  halvings: Row,   // how many times the density halves over a height of one radius
  planned_a: Row,  // The planned w is 1 - a, and the planned b is 0.
  edge: Row,       // u - 1 where the pass begins and ends
  step: Row,       // in radians
  step_sine: Row,
  step_versine: Row,
  step_drag: Row,  // Times a density and a path's length per radian, it's ½ dw / w.

  // The angle of the next step's middle. A versine is 1 - cos, which keeps its digits near 0.
  sine: Row,
  versine: Row,

  // The sums of the kicks so far: plain, times the versine, and times the sine.
  kicks: Row = zeros,
  versine_kicks: Row = zeros,
  sine_kicks: Row = zeros,

  heating_scale: Row,  // Times a density and the cube of hypot(u, slope), it's the heating.

  // The heating at the latest step, at the hottest one, and on each side of that.
  latest: Row = zeros,
  peak: Row = zeros,
  before_peak: Row = zeros,
  after_peak: Row = zeros,
}

inline fn Passes.plan(approaches: Approaches, layer: Layer) -> Passes {
  (periapsis, apoapsis) = (approaches.periapsis, approaches.apoapsis)
  radius = Row(mars_radius) + periapsis
  a = 0.5 * (apoapsis - periapsis) / (Row(mars_radius) + apoapsis)
  depth = (Row(layer.top) - periapsis).at_most(depth_in_scale_heights * layer.scale_height)
  edge = -depth / (radius + depth)

  // Rounding can take it past half a turn.
  entry_versine = Row.by(lane => min(-edge.at[lane] / a.at[lane], 2.0))
  half_step =
    2.0 * Row.by(lane => (0.5 * entry_versine.at[lane]).sqrt().asin()) / F32(planned_steps)
  half_sine = Row.by(lane => half_step.at[lane].sin())
  half_cosine = (1.0 - half_sine * half_sine).sqrt()

  var passes = Passes {
    log2_density: approaches.log_density * log2_e,
    halvings: radius / layer.scale_height * log2_e,
    planned_a: a,
    edge,
    step: 2.0 * half_step,
    step_sine: 2.0 * half_sine * half_cosine,
    step_versine: 2.0 * half_sine * half_sine,
    step_drag: approaches.drag * 1000.0 * radius * 2.0 * half_step,
    sine: -(entry_versine * (2.0 - entry_versine)).sqrt(),
    versine: entry_versine,
    heating_scale: heating_factor
      * Row.by(lane => approaches.orbit(lane).periapsis_speed().powi(3)),
  }

  passes.turn(half_sine, half_sine * half_sine / (1.0 + half_cosine))
  passes
}

inline fn Passes.turn(edit self, by_sine: Row, by_versine: Row) {
  cosine = 1.0 - @versine
  (@sine, @versine) = (
    cosine.mul_add(by_sine, @sine.mul_add(-by_versine, @sine)),
    @sine.mul_add(by_sine, cosine.mul_add(by_versine, @versine)),
  )
}

inline fn Passes.w(self) -> Row { 1.0 - @planned_a + @kicks }
inline fn Passes.a(self) -> Row { @planned_a - @kicks + @versine_kicks }

// Returns u - 1, and the slope of u, which is negative while the craft climbs.
inline fn Passes.position(self) -> (Row, Row) {
  (a, b) = (@a(), @sine_kicks)
  offset = b.mul_add(-@sine, a.mul_add(-@versine, @versine_kicks))
  (offset, a.mul_add(-@sine, b.mul_add(@versine, -b)))
}

// Returns how many steps it is from the next step's middle to where the craft climbs out, going by
// a parabola. That's only accurate when it's close.
inline fn Passes.steps_to_edge(self) -> Row {
  (offset, slope) = @position()
  depth = offset - @edge
  curve = @w() - 1.0 - offset
  squared = slope * slope - 2.0 * curve * depth
  angle = 2.0 * depth / (squared.is_below(zeros).choose(zeros, squared).sqrt() - slope)
  slope.is_below(zeros).choose(angle / @step, Row(F32.infinity()))
}

// A step that has no drag and isn't flown leaves the lane's departure exactly as it was, so a lane
// can wait for the others. Division and square roots set this step's pace, so it has only one of
// each.
inline fn Passes.take_step(edit self, drag: Row, is_flown: Mask) {
  (offset, slope) = @position()
  u = 1.0 + offset
  r = u.inverse()
  path_squared = u.mul_add(u, slope * slope)
  path = path_squared.sqrt()
  density = power_of_two((offset * r).mul_add(@halvings, @log2_density))

  // w grows by a factor of e^(2 × loss), and the loss is small unless the craft crashes.
  loss = drag * path * r * r * density
  kick = is_flown.choose(@w() * loss * loss.polynomial([2.0, 2.0, 4.0 / 3.0]), zeros)
  @kicks += kick
  @versine_kicks = kick.mul_add(@versine, @versine_kicks)
  @sine_kicks = kick.mul_add(@sine, @sine_kicks)
  @turn(@step_sine, @step_versine)

  // The speed's cube falls by e^(-1.5 × loss) in each half of the kick.
  slowing = loss.polynomial([1.0, -1.5, 1.125, -0.5625])
  midway = @heating_scale * slowing
  @heating_scale = midway * slowing
  @note_heating(density * path_squared * path * midway, is_flown)
}

// This is quicker than `exp2`, and good to 4 parts in a million. It stops
// at 2^-100 and 2^100, which as densities are a vacuum and a wall.
inline fn power_of_two(exponent: Row) -> Row {
  // Unlike `at_least` and `at_most`, these keep a NaN.
  floored = exponent.is_below(Row(-100.0)).choose(Row(-100.0), exponent)
  bounded = Row(100.0).is_below(floored).choose(Row(100.0), floored)
  whole = bounded + Row(rounder)
  (bounded - (whole - Row(rounder))).polynomial([
    1.0, 0.69314718, 0.24022651, 5.5504109e-2, 9.6181291e-3, 1.3333558e-3,
  ]) * whole.whole_power_of_two()
}

// Of two steps that are equally hot, the later is the peak. So the latest step is only as hot as
// the peak if it is the peak.
inline fn Passes.note_heating(edit self, heating: Row, is_flown: Mask) {
  is_peak = is_flown.both(Mask.by(lane => @peak.at[lane] <= heating.at[lane]))
  was_peak = is_flown.both(Mask.by(lane => @latest.at[lane] == @peak.at[lane]))
  @after_peak = was_peak.choose(heating, @after_peak)
  @before_peak = is_peak.choose(@latest, @before_peak)
  @peak = is_peak.choose(heating, @peak)
  @latest = heating
}

// The true peak lies between steps. Heating follows a bell curve, so its logarithm peaks at the top
// of the parabola through the hottest three. But if the first step is the hottest, the peak is half
// a step earlier, where the craft met the air.
inline fn Passes.peak_heating(self) -> Row {
  (before, peak, after) = (@before_peak, @peak, @after_peak)
  rise = 2.0 * (peak - before) / (peak + before)  // This is close to ln(peak / before).
  fall = 2.0 * (peak - after) / (peak + after)
  between =
    zeros.is_below(rise + fall).choose((rise - fall) * (rise - fall) / (8.0 * (rise + fall)), zeros)
  is_first = Mask.by(lane => before.at[lane] == 0.0).both(zeros.is_below(peak))
  peak * (1.0 + is_first.choose(0.5 * fall, between))
}

// Returns how far the periapsis and the apoapsis have dropped. They're where u is w ± hypot(a, b).
inline fn Passes.drops(self, planned: Approaches) -> (Row, Row) {
  (a, b) = (@a(), @sine_kicks)
  (low, high) = (Row(mars_radius) + planned.periapsis, Row(mars_radius) + planned.apoapsis)
  low_change = @versine_kicks + ((a * a + b * b).sqrt() - a)
  high_change = 2.0 * @kicks - low_change
  (low * low_change / (1.0 + low_change), high * high_change / (low / high + high_change))
}

// The craft coasts down the old orbit to the planned periapsis, and on from there along the new
// one. Drag has swung that around, so Kepler's equation says how far along it the craft is.
inline fn Passes.lap_seconds(self, planned: Approaches, periapsis: Row, apoapsis: Row) -> Row {
  (w, a, b) = (@w(), @a(), @sine_kicks)
  range_squared = a * a + b * b
  (sideways, ahead) = (b * (w * w - range_squared).sqrt(), range_squared + w * a)
  angle = Row.by(lane => sideways.at[lane].atan2(ahead.at[lane]))
  mean_anomaly = angle - sideways / (w * (w + a))
  down = Row.by(lane => planned.orbit(lane).half_period())
  up = Row.by(
    lane => Orbit { periapsis: periapsis.at[lane], apoapsis: apoapsis.at[lane] }.half_period()
  )
  down + up * (1.0 - mean_anomaly / F32(pi))
}
