// Missions for the tests to fly. To vary one, set its fields.
import json
import random { Rng }
import /src/air { Air }
import /src/bands { Band }
import /src/mission { Craft, Mission, Plan }

pub const orbiter_json: [u8] = embed "../../examples/orbiter.json"

pub fn orbiter() -> Mission {
  mission.read(orbiter_json) catch _ { panic("the example is valid") }
}

// The example, cut short to some 15 laps.
pub fn short_mission() -> Mission {
  var short = orbiter()
  short.plan.start_periapsis_km = 110.0
  short.plan.start_apoapsis_km = 1000.0
  short
}

// Tight enough that all of overheating, the fuel and the deadline end some campaigns.
pub fn tight_mission() -> Mission {
  var tight = short_mission()
  tight.craft.heating_limit_w_cm2 = 0.35
  tight.craft.fuel_kg = 11.8
  tight.plan.max_weeks = 0.15
  tight
}

// The air stops where it's still hot, so corrections often reach its top.
pub fn low_top() -> Mission {
  var low = short_mission()
  low.craft.heating_limit_w_cm2 = 2.0
  low.plan.start_periapsis_km = 97.0
  low.plan.max_weeks = 0.5
  low.air.top_km = 99.0
  low
}

// The example's craft in air that doesn't scatter, so a band's campaigns are all alike.
pub fn steady_mission(plan: Plan) -> Mission {
  var steady = Mission { ..orbiter(), plan }
  steady.air.pass_scatter = 0.0
  steady.air.campaign_scatter = 0.0
  steady.air.persistence = 0.0
  steady
}

pub fn with_minimum(take given: Mission, hours: F64) -> Mission {
  given.plan.min_lifetime_hours = hours
  given
}

// Returns a mission's JSON with one field set to this text, which may be no value that it can hold.
pub fn json_with(given: Mission, field: Str, value: Str) -> Text {
  (whole, label) = (json.encode(given), "\"{field}\":")
  (before, some(rest)) = whole.cut_text(label) else panic("a mission has that field")
  end = rest.find_in(value_ends) else panic("the field is in an object")
  "{before}{label}{value}{rest[end..]}"
}

const value_ends = ascii_set(",}")

// Draws a number from a range, evenly in the logarithm.
pub fn between(edit rng: Rng, low: F64, high: F64) -> F32 {
  F32(low * (high / low).pow(rng.float()))
}

// Draws a mission and a band that have a fair chance of each ending. Most can be estimated, and
// some are just outside what can. Its campaigns take about `laps` laps or fewer.
pub fn any_likely_mission(edit rng: Rng, laps: F64) -> (Mission, Band) {
  heating = between(edit rng, 0.002, 2.0)
  width = between(edit rng, 1.05, 4.0)
  scale_height_km = between(edit rng, 4.8, 17.0)
  altitude = between(edit rng, 60.0, 220.0)  // where the median air gives that heating
  at_altitude_km = altitude + scale_height_km * (between(edit rng, 0.1, 10.0) - 3.0)
  air = Air {
    density_kg_m3: heating / 3e6 * ((altitude - at_altitude_km) / scale_height_km).exp(),
    at_altitude_km,
    scale_height_km,
    top_km: altitude + scale_height_km * between(edit rng, 6.0, 25.0),
    pass_scatter: between(edit rng, 0.008, 0.8),
    campaign_scatter: between(edit rng, 0.01, 0.8),
    persistence: 1.0 - between(edit rng, 0.03, 1.0),
  }

  // A pass takes about this share of the speed, and the whole campaign takes `braking`.
  slowing = between(edit rng, 5e-5, 5e-3)
  braking = between(edit rng, 0.1, 1.0) * min(F32(laps) * slowing, 0.25)
  mass_kg = between(edit rng, 5.0, 5000.0)
  specific_impulse_s = between(edit rng, 30.0, 3000.0)
  craft = Craft {
    mass_kg,
    area_m2: 3.0 * mass_kg * slowing / heating,
    heating_limit_w_cm2: heating * between(edit rng, 1.5, 12.0),
    fuel_kg: mass_kg * between(edit rng, 2.0, 29.0) / specific_impulse_s,
    specific_impulse_s,
  }

  target_apoapsis_km = air.top_km + between(edit rng, 50.0, 2000.0)
  plan = Plan {
    start_periapsis_km: altitude + scale_height_km * between(edit rng, 0.1, 3.0),
    start_apoapsis_km: (3400.0 + target_apoapsis_km) / (1.0 - 3.6 * braking) - 3400.0,
    target_apoapsis_km,
    max_weeks: braking / slowing * between(edit rng, 0.005, 0.15),
    max_correction_km: [0.0, 3.0, 3.0, between(edit rng, 0.01, 100.0)][rng.below(4)],
  }

  (Mission { craft, air, plan }, Band { low: heating / width, high: heating * width })
}

// Draws as `between` does, but a sixth of the time it's one of the range's ends.
fn toward_ends(edit rng: Rng, low: F64, high: F64) -> F32 {
  match rng.below(12) {
    0 => F32(low)
    1 => F32(high)
    else => between(edit rng, low, high)
  }
}

// Draws a mission and a band from all that can be estimated, however unlikely, and a little beyond.
pub fn any_odd_mission(edit rng: Rng, laps: F64) -> (Mission, Band) {
  heating = toward_ends(edit rng, 0.00025, 200.0)
  width = 1.0 + toward_ends(edit rng, 1e-4, 1000.0)
  scale_height_km = toward_ends(edit rng, 5.3, 15.9)
  altitude = F32(5.0 + 251.0 * rng.float())  // where the median air gives that heating
  at_altitude_km = F32(256.0 * rng.float())
  density = heating / 2e6 * ((altitude - at_altitude_km) / scale_height_km).exp()
  air = Air {
    density_kg_m3: density.clamp(1e-20, 1.0),
    at_altitude_km,
    scale_height_km,
    top_km: (altitude + scale_height_km * toward_ends(edit rng, 5.0, 100.0)).clamp(50.0, 1000.0),
    pass_scatter: toward_ends(edit rng, 0.01, 1.0),
    campaign_scatter: toward_ends(edit rng, 0.001, 1.0),
    persistence: if rng.below(2) == 0 { 0.0 } else { 1.0 - toward_ends(edit rng, 1e-4, 1.0) },
  }

  slowing = toward_ends(edit rng, 1e-6, 0.05)
  mass_kg = between(edit rng, 0.1, 50_000.0)
  craft = Craft {
    mass_kg,
    area_m2: (3.0 * mass_kg * slowing / heating).clamp(1e-4, 1e6),
    heating_limit_w_cm2: min(heating * toward_ends(edit rng, 1.1, 1000.0), 1000.0),
    fuel_kg: mass_kg * toward_ends(edit rng, 0.01, 0.666),
    specific_impulse_s: toward_ends(edit rng, 10.0, 100_000.0),
  }

  target_apoapsis_km = air.top_km + toward_ends(edit rng, 1.0, 400_000.0)
  braking = between(edit rng, 0.01, 1.0) * F32(laps) * slowing
  start = 3400.0 / max(3400.0 / (3400.0 + target_apoapsis_km) - 3.0 * braking, 0.007) - 3400.0
  periapsis = altitude + scale_height_km * F32(12.0 * rng.float() - 3.0)
  lap_weeks = 0.012 * (1.0 + target_apoapsis_km / 7000.0).pow(1.5)
  plan = Plan {
    start_periapsis_km: periapsis.clamp(1.0, air.top_km - 1.0),
    start_apoapsis_km: max(start, target_apoapsis_km + 0.5),
    target_apoapsis_km,
    max_weeks: min(F32(laps) * lap_weeks * between(edit rng, 0.5, 10.0), 1000.0),
    max_correction_km: [0.0, 3.0, 100.0, between(edit rng, 1e-6, 100.0)][rng.below(4)],
  }

  (Mission { craft, air, plan }, Band { low: heating / width, high: heating * width })
}

// Draws a likely mission or an odd one, with even chances.
pub fn any_mission(edit rng: Rng, laps: F64) -> (Mission, Band) {
  if rng.below(2) == 0 {
    any_likely_mission(edit rng, laps)
  } else {
    any_odd_mission(edit rng, laps)
  }
}
