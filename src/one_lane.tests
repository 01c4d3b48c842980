// The integrator of src/pass.stet without its tuning, for one pass at a time. The tuned
// one has to give the same bits, and explains the arithmetic.
import math { pi }
import ./orbit { Orbit, mars_radius }
import ./pass { Approach, Departure, Layer }

const planned_steps = 25
const depth_in_scale_heights: F32 = 10.0
const heating_factor: F32 = 5e4
const log2_e: F32 = 1.442695

type Pass {
  periapsis: F32 = 0.0,
  apoapsis: F32 = 0.0,
  log2_density: F32 = 0.0,
  halvings: F32 = 0.0,
  planned_a: F32 = 0.0,
  edge: F32 = 0.0,
  step: F32 = 0.0,
  step_sine: F32 = 0.0,
  step_versine: F32 = 0.0,
  step_drag: F32 = 0.0,

  sine: F32 = 0.0,
  versine: F32 = 0.0,

  kicks: F32 = 0.0,
  versine_kicks: F32 = 0.0,
  sine_kicks: F32 = 0.0,

  heating_scale: F32 = 0.0,

  latest: F32 = 0.0,
  peak: F32 = 0.0,
  before_peak: F32 = 0.0,
  after_peak: F32 = 0.0,
}

fn Pass.plan(edit self, approach: Approach, layer: Layer) {
  orbit = approach.orbit
  radius = mars_radius + orbit.periapsis
  a = 0.5 * (orbit.apoapsis - orbit.periapsis) / (mars_radius + orbit.apoapsis)
  depth = min(layer.top - orbit.periapsis, depth_in_scale_heights * layer.scale_height)
  edge = -depth / (radius + depth)
  entry_versine = min(-edge / a, 2.0)
  entry_sine = -(entry_versine * (2.0 - entry_versine)).sqrt()
  half_step = 2.0 * (0.5 * entry_versine).sqrt().asin() / F32(planned_steps)
  half_sine = half_step.sin()
  half_cosine = (1.0 - half_sine * half_sine).sqrt()

  @periapsis = orbit.periapsis
  @apoapsis = orbit.apoapsis
  @log2_density = approach.log_density * log2_e
  @halvings = radius / layer.scale_height * log2_e
  @planned_a = a
  @edge = edge
  @step = 2.0 * half_step
  @step_sine = 2.0 * half_sine * half_cosine
  @step_versine = 2.0 * half_sine * half_sine
  @step_drag = approach.drag * 1000.0 * radius * 2.0 * half_step
  @sine = entry_sine
  @versine = entry_versine
  @turn(half_sine, half_sine * half_sine / (1.0 + half_cosine))
  (@kicks, @versine_kicks, @sine_kicks) = (0.0, 0.0, 0.0)
  @heating_scale = heating_factor * orbit.periapsis_speed().powi(3)
  (@latest, @peak) = (0.0, 0.0)
  (@before_peak, @after_peak) = (0.0, 0.0)
}

pub fn fly(approach: Approach, layer: Layer) -> Departure {
  var it = Pass {}
  it.plan(approach, layer)
  for _ in 1..planned_steps { it.take_step(1.0) }

  var is_inside = it.edge < 0.0
  while is_inside {
    steps_left = it.steps_to_edge()
    share = if steps_left < 1.0 { 0.5 + steps_left } else { 1.0 }
    shift = 0.5 * (share - 1.0) * it.step
    it.turn(shift, 0.5 * shift * shift)
    it.take_step(share)
    is_inside = steps_left >= 1.0 and layer.lets_out(it.orbit())
  }

  orbit = it.orbit()
  Departure {
    orbit,
    fall: it.drops().1,
    heating: it.peak_heating(),
    seconds: it.lap_seconds(orbit),
  }
}

fn Pass.turn(edit self, by_sine: F32, by_versine: F32) {
  sine = @sine
  cosine = 1.0 - @versine
  @sine = cosine.mul_add(by_sine, sine.mul_add(-by_versine, sine))
  @versine = sine.mul_add(by_sine, cosine.mul_add(by_versine, @versine))
}

fn Pass.w(self) -> F32 { 1.0 - @planned_a + @kicks }

fn Pass.a(self) -> F32 { @planned_a - @kicks + @versine_kicks }

fn Pass.position(self) -> (F32, F32) {
  (a, b) = (@a(), @sine_kicks)
  offset = b.mul_add(-@sine, a.mul_add(-@versine, @versine_kicks))
  (offset, a.mul_add(-@sine, b.mul_add(@versine, -b)))
}

fn Pass.steps_to_edge(self) -> F32 {
  (offset, slope) = @position()
  depth = offset - @edge
  curve = @w() - 1.0 - offset
  angle = 2.0 * depth / (max(slope * slope - 2.0 * curve * depth, 0.0).sqrt() - slope)
  if slope < 0.0 { angle / @step } else { F32.infinity() }
}

fn Pass.take_step(edit self, share: F32) {
  (offset, slope) = @position()
  u = 1.0 + offset
  r = 1.0 / u
  density = power_of_two((offset * r).mul_add(@halvings, @log2_density))
  path_squared = u.mul_add(u, slope * slope)
  path = path_squared.sqrt()

  loss = share * @step_drag * path * r * r * density
  growth = loss.mul_add(loss.mul_add(4.0 / 3.0, 2.0), 2.0)
  kick = if share > 0.0 { @w() * loss * growth } else { 0.0 }
  @kicks += kick
  @versine_kicks = kick.mul_add(@versine, @versine_kicks)
  @sine_kicks = kick.mul_add(@sine, @sine_kicks)

  slowing = loss.mul_add(loss.mul_add(loss.mul_add(-0.5625, 1.125), -1.5), 1.0)
  midway = @heating_scale * slowing
  @heating_scale = midway * slowing
  @note_heating(density * path_squared * path * midway, is_flown: share > 0.0)
  @turn(@step_sine, @step_versine)
}

fn power_of_two(exponent: F32) -> F32 {
  rounder: F32 = 12_583_039.0
  bounded = min(max(exponent, -100.0), 100.0)
  whole = bounded + rounder
  x = bounded - (whole - rounder)
  series = x.mul_add(x.mul_add(x.mul_add(1.3333558e-3, 9.6181291e-3), 5.5504109e-2), 0.24022651)
  x.mul_add(x.mul_add(series, 0.69314718), 1.0) * F32.from_bits(whole.bits() <<% 23)
}

fn Pass.note_heating(edit self, heating: F32, is_flown: Bool) {
  (latest, peak) = (@latest, @peak)
  is_peak = is_flown & (heating >= peak)
  @after_peak = if is_flown & (latest == peak) { heating } else { @after_peak }
  @before_peak = if is_peak { latest } else { @before_peak }
  @peak = if is_peak { heating } else { peak }
  @latest = heating
}

fn Pass.peak_heating(self) -> F32 {
  (before, peak, after) = (@before_peak, @peak, @after_peak)
  rise = 2.0 * (peak - before) / (peak + before)
  fall = 2.0 * (peak - after) / (peak + after)
  between = if rise + fall > 0.0 {
    (rise - fall) * (rise - fall) / (8.0 * (rise + fall))
  } else {
    0.0
  }

  extra = if (before == 0.0) & (peak > 0.0) { 0.5 * fall } else { between }
  peak * (1.0 + extra)
}

fn Pass.orbit(self) -> Orbit {
  (sink, fall) = @drops()
  Orbit { periapsis: @periapsis - sink, apoapsis: @apoapsis - fall }
}

fn Pass.drops(self) -> (F32, F32) {
  (a, b) = (@a(), @sine_kicks)
  (low, high) = (mars_radius + @periapsis, mars_radius + @apoapsis)
  low_change = @versine_kicks + ((a * a + b * b).sqrt() - a)
  high_change = 2.0 * @kicks - low_change
  (low * low_change / (1.0 + low_change), high * high_change / (low / high + high_change))
}

fn Pass.lap_seconds(self, after: Orbit) -> F32 {
  before = Orbit { periapsis: @periapsis, apoapsis: @apoapsis }
  (w, a, b) = (@w(), @a(), @sine_kicks)
  range_squared = a * a + b * b
  sideways = b * (w * w - range_squared).sqrt()
  mean_anomaly = sideways.atan2(range_squared + w * a) - sideways / (w * (w + a))
  before.half_period() + after.half_period() * (1.0 - mean_anomaly / F32(pi))
}
