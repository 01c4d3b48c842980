// Estimates a campaign with the three-step integrator, and keeps bounds on how far each of its
// numbers is from the same campaign's in src/campaign.stet. As long as every choice is clear by
// more than those, the two make the same choices and have the same ending. When one isn't, the
// estimate gives up, and the campaign has to be flown in full.
//
// The bounds are of the first order. They add up the integrator's errors as if all had one sign,
// but take roundings to be independent, and allow about six standard deviations for those.
import math { pi, tau }
import cpu/simd512
import ./bands { Band }
import ./campaign {
  Ending, Status, correction_gain, ending_of, flying, seconds_per_week, standard_gravity,
}
import ./mission { Mission }
import ./orbit { Orbit, mars_gravity, mars_radius }
import ./pass { heating_factor }
import ./quick_pass { Ellipse, Weights }
import ./row { Lane, Mask, Row, lanes, rounder, zeros }

// The error in ln of a pass's density, from roundings that change at each pass. They're largest in
// thin air whose density is given far from the passes, where they reach 1.4e-5 once in a billion.
pub const noise: F32 = 2e-5

// Above this many km, an F32's altitudes are twice as far apart. They are again above twice this,
// which the bounds don't allow for.
const coarse_altitude = 128.0
const coarse_rounding = 7.63e-6  // km, which is half of the gap between two of them
const max_altitude = 2.0 * coarse_altitude

const meters_per_km = 1000.0

// A campaign flies on until it's this far over its time or its fuel, so that it's clearly over.
const overrun: F32 = 1.001

// A mission and a band, in the estimate's units. The reference radius is where the median air gives
// a circular orbit the band's middle heating. Heights are in scale heights above that, a heat is ln
// of a heating over the band's middle, and a burn is ln of the mass before it over the mass after.
pub type Course {
  altitude: F32,  // of the reference radius, in km
  pub readonly radius_km: F32,
  scale_height: F32,    // in reference radii
  radian_seconds: F32,  // on a circular orbit there
  drag: F32,            // a quick pass's, in the median air there, at the starting mass
  mass: F32,            // kg
  exhaust_speed: F32,   // km/s
  burn_rate: F32,

  start_height: F32,
  start_closeness: F32,
  start_clock: F32,
  half_width: F32,  // The band runs from minus this heat to this.
  max_heat: F32,
  max_lift: F32,
  max_burn: F32,
  pub readonly max_fuel: F32,  // the same limit, in kg
  pub readonly max_seconds: F32,
  target_closeness: F32,
  top_height: F32,
  top_closeness: F32,

  // The passes that the bounds hold for.
  min_height: F32,
  max_height: F32,
  min_sink: F32,

  // What a lap adds to the drift, for the rounding of its periapsis.
  fine_jitter: F32,
  coarse_jitter: F32,
  coarse_height: F32,

  // The errors of the formulas for a correction and a period, as shares.
  pub readonly burn_error: F32,
  period_error: F32,

  bias: F32,  // an error in ln of the drag that may be the same at each pass
}

// Returns none if the bounds wouldn't hold, or for a walk-out, which an estimate doesn't fly.
pub fn Course.of(mission: Mission, band: Band) -> Course? {
  claim if result is some(course) {
    course.max_fuel == mission.craft.fuel_kg
      and course.max_seconds == mission.plan.max_weeks * 604_800.0
  }

  claim if mission.plan.min_lifetime_hours > 0.0 { result is none }

  altitude = reference_altitude(mission, band)
  if mission.plan.has_walk_out() or not bounds_hold(mission, band, altitude) { return none }

  Mission { craft, air, plan } = mission
  (radius, scale_height) = (mars_radius + altitude, F64(air.scale_height_km))
  (speed, density) = (circular_speed(altitude), reference_density(band, altitude))
  drag = meters_per_km * F64(craft.drag_coefficient) * craft.area_m2 / craft.mass_kg
  exhaust_speed = craft.specific_impulse_s * standard_gravity
  start = Orbit { periapsis: plan.start_periapsis_km, apoapsis: plan.start_apoapsis_km }
  range = quick_pass.max_radius_change * radius
  ceiling = min(air.top_km - quick_pass.min_depth * scale_height, max_altitude)
  max_burn = -(-F64(craft.fuel_kg) / craft.mass_kg).log1p()

  // The bounds below were fitted and not derived, and checks/estimates.stet holds them. The
  // formulas for a burn and a period are series in a correction's share of the radius, so each of
  // their errors has a part for rounding, and a part that grows with the largest such share.
  reach = plan.max_correction_km / radius
  burn_error = 4e-6 + reach * (0.025 + reach)
  period_error = 5e-7 + 0.15 * reach * reach
  bias = 2e-6 + burn_error * max_burn
  jitter = Jitter.of(plan.max_correction_km, scale_height)

  Course {
    altitude: F32(altitude),
    radius_km: F32(radius),
    scale_height: F32(scale_height / radius),
    radian_seconds: F32(radius / speed),
    drag: F32(drag * density * (tau * scale_height * radius).sqrt()),
    mass: craft.mass_kg,
    exhaust_speed,
    burn_rate: F32(0.5 * scale_height / radius * speed / exhaust_speed),
    start_height: F32((start.periapsis - altitude) / scale_height),
    start_closeness: closeness_of(start.apoapsis, radius),
    start_clock: -start.half_period(),
    half_width: F32(0.5 * (F64(band.high) / band.low).ln()),
    max_heat: F32((F64(craft.heating_limit_w_cm2) / band.middle()).ln()),
    max_lift: plan.max_correction_km / air.scale_height_km,
    max_burn: F32(max_burn),
    max_fuel: craft.fuel_kg,
    max_seconds: plan.max_weeks * seconds_per_week,
    target_closeness: closeness_of(plan.target_apoapsis_km, radius),
    top_height: F32((air.top_km - altitude) / scale_height),
    top_closeness: closeness_of(air.top_km, radius),

    // A pass has to be near the reference radius, and clear of the ground and the top of the air.
    min_height: F32(max(-range, 2.0 * scale_height - altitude) / scale_height),
    max_height: F32(min(range, ceiling - altitude) / scale_height),

    // A sink is only rounded at random if the weather varies it by as much as a rounding.
    min_sink: F32(coarse_rounding / (scale_height * air.fresh_scatter())),
    fine_jitter: F32(jitter.fine),
    coarse_jitter: F32(jitter.coarse),
    coarse_height: F32((coarse_altitude - altitude) / scale_height),
    burn_error: F32(burn_error),
    period_error: F32(period_error),
    bias: F32(bias),
  }
}

// Says whether the bounds hold for a mission and a band, given their reference altitude.
fn bounds_hold(mission: Mission, band: Band, altitude: F64) -> Bool {
  Mission { craft, air, .. } = mission

  // The three steps were only fitted to this range of scale heights.
  scale_height = F64(air.scale_height_km) / (mars_radius + altitude)
  fits_the_steps = quick_pass.min_scale_height <= scale_height <= quick_pass.max_scale_height

  // The passes are above the ground, and low enough to round by `coarse_rounding` at most.
  altitudes_round_finely = 0.0 < altitude < max_altitude

  // A full flight works out ln of a density from the altitude that the air is given at. It rounds
  // more coarsely the larger those are, and `noise` is only checked this far.
  densities_round_finely =
    1e-10 <= reference_density(band, altitude) <= 1e-4 and air.at_altitude_km <= max_altitude

  // In air that hardly changes, each pass would be rounded as the last one was.
  roundings_are_independent = air.fresh_scatter() >= 0.01

  // An estimate draws its weather with quicker functions, whose error grows with the scatter.
  weather_is_close = max(air.pass_scatter, air.campaign_scatter) <= 1.0

  // A full flight subtracts the fuel used from the mass, which loses digits if little is left.
  keeps_a_third_of_its_mass = 3.0 * craft.fuel_kg <= 2.0 * craft.mass_kg

  // An estimate starts as if from a pass at the band's middle, and would stop if that overheated.
  starts_cool = band.middle() < craft.heating_limit_w_cm2

  fits_the_steps
    and altitudes_round_finely
    and densities_round_finely
    and roundings_are_independent
    and weather_is_close
    and keeps_a_third_of_its_mass
    and starts_cool
}

// What the rounding of a lap's periapsis adds to the drift, below `coarse_altitude` and above it.
data Jitter { fine: F64, coarse: F64 }

// Roundings add up to a square root, and `noise` plus `random` for each lap is a line above it.
// That goes as the rounding's square, so it's a quarter as much where altitudes are half as far
// apart.
//
// But the largest correction is rounded the same way each time, unless it's a round number. That
// can be by a whole rounding, and gets a quarter more, so that no bound is ever nearly reached.
fn Jitter.of(max_correction_km: F32, scale_height: F64) -> Jitter {
  random = 2.4e-5 / (scale_height * scale_height)
  steady = 3e-8
    + if is_round(max_correction_km) { 0.0 } else { 1.25 * coarse_rounding / scale_height }
  Jitter { fine: 0.25 * random + steady, coarse: random + steady }
}

// Says whether a correction loses nothing to rounding when it's added to a coarse altitude.
fn is_round(correction_km: F32) -> Bool {
  correction_km + F32(coarse_altitude) - F32(coarse_altitude) == correction_km
}

// The speed depends on the altitude, but so little that each round gains two digits.
fn reference_altitude(mission: Mission, band: Band) -> F64 {
  air = mission.air
  var altitude = 0.0
  for _ in 0..6 {
    log_density = reference_density(band, altitude).ln()
    altitude = air.at_altitude_km + air.scale_height_km * (air.density_kg_m3.ln() - log_density)
  }

  altitude
}

// Returns the density that gives a circular orbit at this altitude the band's middle heating.
fn reference_density(band: Band, altitude: F64) -> F64 {
  band.middle() / (heating_factor * circular_speed(altitude).powi(3))
}

fn circular_speed(altitude: F64) -> F64 { (mars_gravity / (mars_radius + altitude)).sqrt() }

fn closeness_of(apoapsis: F32, radius: F64) -> F32 {
  F32(0.5 * radius / (mars_radius + F64(apoapsis)))
}

// A campaign in each lane, just after a pass and before the burn that it may call for.
pub data Progress {
  height: Row,  // of the periapsis
  closeness: Row,
  clock: Row,  // The apoapsis is half a period later than this many seconds.
  burned: Row = zeros,
  heat: Row = zeros,

  // These bound the errors. The drift is in the heat that this orbit would plan for, which is what
  // a correction steers by, and so halves. Neither it nor the heat's error includes the noise.
  drift: Row = zeros,
  closeness_error: Row = zeros,
  clock_error: Row = zeros,
  burned_error: Row = zeros,
  heat_error: Row = zeros,  // It's infinite after a pass that the bounds don't hold for.
}

pub spec fn Progress.is_same_in(self, lane: Lane, other: Progress) -> Bool {
  identical(@height.at[lane], other.height.at[lane])
    and identical(@closeness.at[lane], other.closeness.at[lane])
    and identical(@clock.at[lane], other.clock.at[lane])
    and identical(@burned.at[lane], other.burned.at[lane])
    and identical(@heat.at[lane], other.heat.at[lane])
    and identical(@drift.at[lane], other.drift.at[lane])
    and identical(@closeness_error.at[lane], other.closeness_error.at[lane])
    and identical(@clock_error.at[lane], other.clock_error.at[lane])
    and identical(@burned_error.at[lane], other.burned_error.at[lane])
    and identical(@heat_error.at[lane], other.heat_error.at[lane])
}

pub fn Course.start(self) -> Progress {
  Progress {
    height: Row(@start_height),
    closeness: Row(@start_closeness),
    clock: Row(@start_clock),
    closeness_error: Row(F32.epsilon() * @start_closeness),
    clock_error: Row(4.0 * F32.epsilon() * -@start_clock),
  }
}

// Returns the share of a sum that the rounding on a lap adds to its error. Laps count from 1.
pub inline fn rounding_on(lap: Int) -> F32 { F32.epsilon() * min(1.0, 1.6 / F32(lap).sqrt()) }

// The same, for all of the laps up to this one.
pub inline fn rounding_by(lap: Int) -> F32 { F32.epsilon() * 3.2 * F32(lap).sqrt() }

// Says that the latest pass was under the heating limit, even with its whole error added.
pub spec fn Progress.is_cool(self, lane: Lane, course: Course) -> Bool {
  (heat, error) = (@heat.at[lane], @heat_error.at[lane])
  heat < course.max_heat and heat + (error + noise) < course.max_heat
}

// The rule of `goes_on`, for one lane.
pub spec fn Progress.is_going(self, lane: Lane, course: Course) -> Bool {
  @is_cool(lane, course)
    and @heat_error.at[lane] + noise < (@heat.at[lane].abs() - course.half_width).abs()
    and @closeness.at[lane] + @closeness_error.at[lane] < course.target_closeness
    and @clock.at[lane] < overrun * course.max_seconds
    and @burned.at[lane] <= overrun * course.max_burn
}

// Says which campaigns should fly another lap, and are clear about the burn that comes first.
pub inline fn Progress.goes_on(self, course: Course) -> Mask {
  claim every lane in 0..lanes { result.at[lane] == @is_going(lane, course) }

  margin = @heat_error + Row(noise)
  margin.is_below((@heat.abs() - Row(course.half_width)).abs())
    .both(@heat.is_below(Row(course.max_heat)))
    .both((@heat + margin).is_below(Row(course.max_heat)))
    .both((@closeness + @closeness_error).is_below(Row(course.target_closeness)))
    .both(@clock.is_below(Row(overrun * course.max_seconds)))
    .both(Mask.by(lane => @burned.at[lane] <= overrun * course.max_burn))
}

// Each campaign that goes on burns if it has to, coasts down, and flies a pass through air whose
// density is e^`weather` times the median. Returns false if none went on.
pub simd fn Progress.fly_lap(edit self, course: Course, weather: Row, rounding: F32) -> Bool {
  // A campaign that has stopped doesn't change while the lanes beside it fly on.
  claim every lane in 0..lanes {
    if not (old self).is_going(lane, course) { @is_same_in(lane, old self) }
  }

  simd512.enable()
  flies = @goes_on(course)

  corrects = flies.both(Row(course.half_width).is_below(@heat.abs()))
  wanted = correction_gain * @heat
  lift = corrects.choose(wanted.at_most(course.max_lift).at_least(-course.max_lift), zeros)
  lift_error = corrects.choose(correction_gain * (@heat_error + Row(noise)), zeros)
  is_whole = corrects.both((lift.abs() + lift_error).is_below(Row(course.max_lift)))
  drift = is_whole.choose(@heat_error.scale_add(-correction_gain, @drift), @drift)

  height = @height + lift
  weights = Weights(Row(course.top_height) - height)
  ellipse = Ellipse(height.polynomial([1.0, course.scale_height]), @closeness)
  rise = lift * course.scale_height
  far = @closeness.inverse()          // twice the apoapsis's radius
  far_error = @closeness_error * far  // as a share

  // This is e^x, for an x from 0 to 1.07.
  speed_cubed = ellipse.log_speed_cubed.polynomial([
    0.99999934, 1.0000884, 0.49894302, 0.17098003, 0.034004102, 0.014268795,
  ])

  // The burn is small, so this is its slope at the new periapsis, with the next term of its series.
  rate = course.burn_rate * @closeness * ellipse.radius * speed_cubed
  burn = rate * lift.abs() * rise.mul_add(speed_cubed.polynomial([0.82, -0.205]), Row(1.0))
  burned = @burned + burn
  burned_error = burn.mul_add(far_error, rate.mul_add(lift_error, @burned_error))
  @burned = flies.choose(burned, @burned)
  @burned_error = flies.choose(burned_error, @burned_error)

  // The span is four times the semi-major axis, and half of the coast comes before the burn.
  span = ellipse.radius.scale_add(2.0, far)
  pace = span.sqrt() * (F32(tau / 8.0) * course.radian_seconds)
  (period, period_error) = (pace * rise.scale_add(-1.5, span), pace * far * far_error)

  log_density = weather - height
  effect =
    quick_pass.fly(ellipse, weights, course.scale_height, course.drag * exp(log_density + burned))
  @height = flies.choose(height - effect.sink, @height)
  @heat = flies.choose(log_density + ellipse.log_speed_cubed + effect.heat, @heat)
  clock = flies.choose(@clock + effect.shortcut.scale_add(-course.radian_seconds, period), @clock)
  any_flew = @clock.is_any_below(clock)
  @clock = clock

  errors = effect.errors(weights)
  clock_error = errors.sink.scale_add(8.0 * course.radian_seconds, @clock_error)
  @clock_error = flies.choose(period_error.scale_add(1.5, clock_error), @clock_error)

  // At a given heat, the kicks go as w^2.5 / √a, and a deep bite feeds on itself. These errors are
  // shares.
  a_error = @closeness_error * ellipse.inverse_a
  w_error = @closeness_error * speed_cubed.polynomial([0.52, 0.56])
  kick_error =
    a_error.scale_add(0.51, w_error.scale_add(2.5, drift + burned_error + Row(course.bias)))
  closing_error = (1.1 * effect.bite).mul_add(kick_error + a_error, kick_error)
    + errors.closing
    + Row(rounding * (noise / F32.epsilon()))
  closeness_error =
    effect.closing.mul_add(closing_error, @closeness.scale_add(rounding, @closeness_error))
  @closeness_error = flies.choose(closeness_error, @closeness_error)
  @closeness = flies.choose(@closeness + effect.closing, @closeness)

  // The planned heat rises with the sink, which goes as the bite, and falls with the lost speed.
  (sinking, slowing) = (effect.sink * effect.bite.polynomial([1.02, 3.5]), 1.5 * effect.loss)
  shift = sinking.mul_add(kick_error + a_error, slowing * (w_error - kick_error))
  jitter = height.is_below(Row(course.coarse_height))
    .choose(Row(course.fine_jitter), Row(course.coarse_jitter))
  new_drift = shift.abs() + errors.sink + jitter
  @drift = flies.choose(drift + new_drift, @drift)

  is_covered = effect.strain.is_below(Row(quick_pass.max_strain))
    .both(Row(course.min_sink).is_below(effect.sink))
    .both(Row(course.min_height).is_below(height))
    .both(height.is_below(Row(course.max_height)))
  heat_error = is_covered.choose(new_drift.scale_add(0.5, drift), Row(F32.infinity()))
  @heat_error = flies.choose(heat_error, @heat_error)
  any_flew
}

// This is good to 3e-7, for an exponent that's within 20 of 0.
inline fn exp(exponent: Row) -> Row {
  whole = exponent.polynomial([rounder, 1.442695])
  rest = (whole - Row(rounder)).scale_add(-0.6931472, exponent)
  rest.polynomial([1.0000001, 1.0, 0.49998869, 0.16666505, 0.041917546, 0.008369154])
    * whole.whole_power_of_two()
}

// How a campaign ended, or `flying` if that's too close to call. The numbers are only for one that
// finished.
pub data Verdict { status: Status, seconds: F32, seconds_error: F32, fuel: F32, fuel_error: F32 }

// Says that the time and the fuel are within their limits, even with their whole errors added.
pub spec fn Verdict.keeps_limits(self, course: Course) -> Bool {
  @seconds_error >= 0.0
    and @seconds + @seconds_error < course.max_seconds
    and @fuel_error >= 0.0
    and @fuel + @fuel_error < course.max_fuel
}

// Says that the apoapsis is below the target and above the air, wherever it is within its error.
pub spec fn Progress.has_arrived(self, lane: Lane, course: Course) -> Bool {
  (closeness, error) = (@closeness.at[lane], @closeness_error.at[lane])
  error >= 0.0
    and closeness - error > course.target_closeness
    and closeness + error < course.top_closeness
}

// Judges a campaign that doesn't go on. It may have run out of time or fuel some laps ago.
pub inline fn Progress.verdict(self, lane: Lane, course: Course, rounding: F32) -> Verdict {
  // A campaign that's called finished is cool, in its target orbit, in time and within its fuel.
  claim if ending_of(result.status) == :finished {
    @is_cool(lane, course) and @has_arrived(lane, course) and result.keeps_limits(course)
  }

  // One whose latest pass may have been over the limit has overheated, is out of fuel, or is too
  // close to call.
  claim if not @is_cool(lane, course) {
    ending_of(result.status) is none | some(:overheated | :out_of_fuel)
  }

  // It's only called overheated or late if it clearly is, and only a full flight finds a crash.
  claim if ending_of(result.status) == :overheated {
    @heat.at[lane] - (@heat_error.at[lane] + noise) > course.max_heat
  }

  claim if ending_of(result.status) == :out_of_time {
    result.seconds - result.seconds_error > course.max_seconds
  }

  claim ending_of(result.status) != :crashed

  (height, closeness, burned) = (@height.at[lane], @closeness.at[lane], @burned.at[lane])
  (heat, margin) = (@heat.at[lane], @heat_error.at[lane] + noise)
  closeness_error = @closeness_error.at[lane]
  far = 0.25 / closeness
  far_error = closeness_error * far * 4.0
  height_error = @drift.at[lane] + noise + 3.1 * closeness_error
  axis = 0.5 * height.mul_add(course.scale_height, 1.0) + far
  pace = F32(pi) * course.radian_seconds * axis.sqrt()
  seconds = @clock.at[lane] + pace * axis
  seconds_error = @clock_error.at[lane]
    + seconds * (rounding + 2.0 * course.period_error)
    + pace * (1.5 * far * far_error + course.scale_height * height_error)

  km = course.scale_height * course.radius_km
  orbit = Orbit {
    periapsis: height.mul_add(km, course.altitude),
    apoapsis: 2.0 * far * course.radius_km - mars_radius,
  }

  last_burn = orbit.burn_to(course.top_height.mul_add(km, course.altitude)) / course.exhaust_speed
  last_error =
    height_error / (course.top_height - height) + far_error * (1.0 - 1.45 * closeness) + 2e-6
  burned_error = @burned_error.at[lane] + burned * (rounding + course.burn_error)
  (total, total_error) = (burned + last_burn, burned_error + last_burn * last_error)
  (fuel, fuel_error) = (-course.mass * (-total).expm1(), course.mass * total_error)

  is_cool = (heat < course.max_heat) & (heat + margin < course.max_heat)
  is_hot = heat - margin > course.max_heat
  is_in_time = seconds + seconds_error < course.max_seconds
  is_late = seconds - seconds_error > course.max_seconds
  had_fuel = burned + burned_error <= course.max_burn
  ran_dry = burned - burned_error > course.max_burn
  gets_there = is_cool & is_in_time & (closeness - closeness_error > course.target_closeness)
  is_aloft = (margin < 0.1) & (closeness + closeness_error < course.top_closeness)
  has_bounds = (closeness_error >= 0.0) & (seconds_error >= 0.0) & (fuel_error >= 0.0)

  var status = flying
  if gets_there & (fuel + fuel_error < course.max_fuel) { status = Ending.finished.status() }
  if gets_there & (total - total_error > course.max_burn) { status = Ending.out_of_fuel.status() }
  if ran_dry & is_in_time { status = Ending.out_of_fuel.status() }
  if is_late & had_fuel & is_cool { status = Ending.out_of_time.status() }
  if is_hot & had_fuel & is_in_time { status = Ending.overheated.status() }

  Verdict {
    status: if is_aloft & has_bounds { status } else { flying },
    seconds,
    seconds_error,
    fuel,
    fuel_error,
  }
}
