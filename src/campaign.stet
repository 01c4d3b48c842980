// The rules of one campaign, a lap at a time. A lap runs from apoapsis to apoapsis: a braking pass,
// and then a burn if one is called for. All of this is inlined into the fleet's vector loops.
import ./air { Weather }
import ./bands { Aim }
import ./mission { Mission }
import ./orbit { Orbit }
import ./pass { Approach, Departure, Layer }

pub const seconds_per_week: F32 = 604_800.0
pub const standard_gravity: F32 = 0.00980665  // km/s²

// One pass's heating is partly chance, so a correction only goes this far toward the band's middle.
pub const correction_gain: F32 = 0.5

// Likewise, a walk-out's burn only goes this far toward the minimum lifetime.
const walk_out_gain: F32 = 0.5

pub const endless: F32 = F32.infinity()

pub type Ending = finished | overheated | out_of_fuel | crashed | out_of_time

// An `Ending?` as a number, since a loop that holds a variant isn't vectorized.
pub type Status = u32 where it <= 5
pub const flying: Status = 0

pub inline fn Ending.status(self) -> Status {
  claim ending_of(result) == self

  u32(Int(self) + 1)
}

pub fn ending_of(status: Status) -> Ending? {
  if status == flying { none } else { Ending.all[Int(status) - 1] }
}

pub data Campaign {
  orbit: Orbit,
  weather: Weather,
  seconds: F32 = 0.0,
  fuel_used: F32 = 0.0,  // kg
  status: Status = flying,

  // These are in seconds, and stay endless in a mission with no walk-out.
  walk_out_start: F32 = endless,  // It's endless until the walk-out has begun.
  least_lifetime: F32 = endless,
}

pub fn Campaign.ending(self) -> Ending? { ending_of(@status) }

pub inline fn Campaign.is_walking_out(self) -> Bool { @walk_out_start < endless }

pub fn Campaign.new(mission: Mission, seed: Int, number: Int) -> Campaign {
  plan = mission.plan
  orbit = Orbit { periapsis: plan.start_periapsis_km, apoapsis: plan.start_apoapsis_km }
  Campaign { orbit, weather: Weather.new(mission.air, seed, number) }
}

pub inline fn layer_of(mission: Mission) -> Layer {
  Layer { scale_height: mission.air.scale_height_km, top: mission.air.top_km }
}

pub inline fn Campaign.approach(self, mission: Mission) -> Approach {
  craft = mission.craft
  Approach {
    orbit: @orbit,
    drag: 0.5 * craft.drag_coefficient * craft.area_m2 / (craft.mass_kg - @fuel_used),
    log_density: mission.air.log_density(@orbit.periapsis) + @weather.log_factor(),
  }
}

// Returns the campaign as it is after a lap whose pass went as `flown` says.
pub inline fn Campaign.after_lap(self, flown: Departure, mission: Mission, aim: Aim) -> Campaign {
  claim if @ending() is not none { identical(result, self) }

  // The ending is the first of README.md's five that applies, and if none does, it flies on.
  claim if @ending() is none {
    result.ending() == first_ending(self, flown, mission, @next_periapsis(flown, mission, aim))
  }

  // A pass that brings the craft down is a crash, whatever else went wrong, and no other pass is.
  claim if @ending() is none {
    (result.ending() is some(:crashed))
      == not (flown.orbit.periapsis > 0.0 and flown.orbit.apoapsis >= mission.air.top_km)
  }

  // A pass that's over the heating limit is always the last, and is never called a success.
  claim if @ending() is none and not (flown.heating <= mission.craft.heating_limit_w_cm2) {
    result.ending() is some(:overheated | :crashed)
  }

  // A finished craft is in its target orbit, clear of the air, and got there in time.
  claim if @ending() is none and result.ending() is some(:finished) {
    result.orbit.periapsis == mission.air.top_km
      and mission.air.top_km <= result.orbit.apoapsis <= mission.plan.target_apoapsis_km
      and result.seconds <= mission.plan.max_weeks * 604_800.0
  }

  // No burn lifts the periapsis above the top of the air.
  claim if @orbit.periapsis <= mission.air.top_km { result.orbit.periapsis <= mission.air.top_km }

  // No craft burns fuel that it doesn't have.
  claim if @fuel_used <= mission.craft.fuel_kg { result.fuel_used <= mission.craft.fuel_kg }

  // The walk-out begins at the first apoapsis that's short of both the lifetime and the target.
  claim if @ending() is none
      and not @is_walking_out()
      and result.ending() is none | some(:finished) {
    result.is_walking_out()
      == (mission.plan.min_lifetime_hours > 0.0
        and flown.orbit.apoapsis > mission.plan.target_apoapsis_km
        and is_short_lived(flown, mission))
  }

  // Once it has begun, it lasts.
  claim if @is_walking_out() { result.walk_out_start == @walk_out_start }

  // No burn of a walk-out lowers the periapsis, from its first to the campaign's last. A lap that
  // fails has no burn, and leaves the orbit as it was.
  claim if @ending() is none and result.is_walking_out() and mission.plan.has_walk_out() {
    if result.ending() is none | some(:finished) {
      not (result.orbit.periapsis < flown.orbit.periapsis)
        or flown.orbit.periapsis > mission.air.top_km
    } else {
      identical(result.orbit, @orbit)
    }
  }

  seconds = @seconds + flown.seconds
  has_arrived = flown.orbit.apoapsis <= mission.plan.target_apoapsis_km
  periapsis = @next_periapsis(flown, mission, aim)
  fuel_used = @fuel_used + @fuel_for(flown.orbit.burn_to(periapsis), mission)

  orbit = Orbit { periapsis, apoapsis: flown.orbit.apoapsis }
  weather = @weather.next(mission.air)

  lifetime = lifetime_after(flown, mission)
  is_short = lifetime < mission.plan.min_lifetime_seconds()
  begins_walk_out = is_short & (not has_arrived) & (not @is_walking_out())
  walk_out_start = if begins_walk_out { seconds } else { @walk_out_start }
  least_lifetime = if lifetime < @least_lifetime { lifetime } else { @least_lifetime }

  // Each of these outranks the ones above it.
  var status = if has_arrived { Ending.finished.status() } else { flying }
  if not (fuel_used <= mission.craft.fuel_kg) { status = Ending.out_of_fuel.status() }
  if not (seconds <= mission.plan.max_weeks * seconds_per_week) {
    status = Ending.out_of_time.status()
  }

  if not (flown.heating <= mission.craft.heating_limit_w_cm2) {
    status = Ending.overheated.status()
  }

  if not layer_of(mission).lets_out(flown.orbit) { status = Ending.crashed.status() }

  went_well = (status == flying) | (status == Ending.finished.status())
  next = if went_well {
    Campaign { orbit, weather, seconds, fuel_used, status, walk_out_start, least_lifetime }
  } else {
    Campaign { ..self, status }
  }

  if @status == flying { next } else { self }
}

// The endings in their order of rank, for a lap whose burn would move the periapsis as given. Each
// test is worded so that a NaN fails it.
spec fn first_ending(
  before: Campaign,
  flown: Departure,
  mission: Mission,
  periapsis: F32,
) -> Ending? {
  Mission { craft, air, plan } = mission
  fuel = before.fuel_for(flown.orbit.burn_to(periapsis), mission)
  if not (flown.orbit.periapsis > 0.0 and flown.orbit.apoapsis >= air.top_km) { return :crashed }
  if not (flown.heating <= craft.heating_limit_w_cm2) { return :overheated }
  if not (before.seconds + flown.seconds <= plan.max_weeks * 604_800.0) { return :out_of_time }
  if not (before.fuel_used + fuel <= craft.fuel_kg) { return :out_of_fuel }
  if flown.orbit.apoapsis <= plan.target_apoapsis_km { return :finished }
  none
}

// Says that a pass leaves less than the minimum lifetime.
spec fn is_short_lived(flown: Departure, mission: Mission) -> Bool {
  lifetime = flown.seconds * (flown.orbit.apoapsis - mission.air.top_km) / flown.fall
  flown.fall > 0.0 and lifetime < F32(3600.0 * mission.plan.min_lifetime_hours)
}

// A mission with no walk-out has no use for the lifetime.
inline fn lifetime_after(flown: Departure, mission: Mission) -> F32 {
  if mission.plan.has_walk_out() { layer_of(mission).lifetime_after(flown) } else { endless }
}

// Returns where the burn after a pass puts the periapsis. It's the top of the air if the craft has
// arrived. Otherwise it's higher after a pass that was too hot for the band, lower after one that
// was too cool, and else where it is. In a walk-out it's never lower, and a short lifetime lifts
// it.
inline fn Campaign.next_periapsis(self, flown: Departure, mission: Mission, aim: Aim) -> F32 {
  claim if mission.plan.has_walk_out() and (@is_walking_out() or is_short_lived(flown, mission)) {
    not (result < flown.orbit.periapsis) or flown.orbit.periapsis > mission.air.top_km
  }

  (limit, scale_height) = (mission.plan.max_correction_km, mission.air.scale_height_km)
  wanted = correction_gain * scale_height * (flown.heating / aim.middle).ln()
  var lift = if aim.has(flown.heating) { 0.0 } else { min(max(wanted, -limit), limit) }

  if mission.plan.has_walk_out() {
    (lifetime, minimum) = (lifetime_after(flown, mission), mission.plan.min_lifetime_seconds())
    easing = min(walk_out_gain * scale_height * (minimum / lifetime).ln(), limit)
    if @is_walking_out() | (lifetime < minimum) { lift = max(max(lift, easing), 0.0) }
  }

  prove if not (lift < 0.0) { not (flown.orbit.periapsis + lift < flown.orbit.periapsis) }
  corrected = min(flown.orbit.periapsis + lift, mission.air.top_km)
  has_arrived = flown.orbit.apoapsis <= mission.plan.target_apoapsis_km
  if has_arrived { mission.air.top_km } else { corrected }
}

// The rocket equation. The burn is in km/s, and the fuel in kg.
inline fn Campaign.fuel_for(self, burn: F32, mission: Mission) -> F32 {
  exhaust_speed = mission.craft.specific_impulse_s * standard_gravity
  (@fuel_used - mission.craft.mass_kg) * (-burn / exhaust_speed).expm1()
}
