// A campaign as README.md describes it, in F64, on the plain integrator. It shares only the
// weather with the program.
import /src/air { Air, Weather }
import /src/bands { Band }
import /src/campaign { Ending }
import /src/fleet { Outcome }
import /src/mission { Mission }
import ./plain

// The numbers are only for a campaign that finished.
pub data Ended {
  ending: Ending,
  seconds: F64 = 0.0,
  fuel_used: F64 = 0.0,
  walk_out_seconds: F64 = 0.0,
  least_hours: F64 = 0.0,  // of lifetime
}

pub fn fly(given: Mission, band: Band, seed: Int, number: Int) -> Ended {
  fly_watched(given, band, seed, number, _ => {})
}

// Returns whether each pass before the walk-out is inside the band, in air that's always `factor`
// times the median.
pub fn steady_passes(given: Mission, band: Band, factor: F64 = 1.0) -> List<Bool> {
  air = Air {
    density_kg_m3: given.air.density_kg_m3,
    at_altitude_km: given.air.at_altitude_km,
    scale_height_km: given.air.scale_height_km,
    top_km: given.air.top_km,
    pass_scatter: 0.0,
  }

  var passes = List<Bool>()
  _ = fly_watched(Mission { ..given, air }, band, 1, 1, is_inside => passes.push(is_inside), factor)
  passes
}

// `watch` is told of each pass before the walk-out, and whether it was inside the band.
fn fly_watched(
  given: Mission,
  band: Band,
  seed: Int,
  number: Int,
  watch: fn(Bool),
  factor: F64 = 1.0,
) -> Ended {
  (craft, air, plan) = (given.craft, given.air, given.plan)
  (scale_height, top) = (F64(air.scale_height_km), F64(air.top_km))
  var weather = Weather.new(air, seed, number)
  var periapsis = F64(plan.start_periapsis_km), apoapsis = F64(plan.start_apoapsis_km)
  var mass = F64(craft.mass_kg), seconds = 0.0
  var walk_out_began: F64? = none, least_hours = F64.infinity()
  loop {
    drag = F64(craft.drag_coefficient) * F64(craft.area_m2) / (2.0 * mass)
    median = F64(air.density_kg_m3) * ((F64(air.at_altitude_km) - periapsis) / scale_height).exp()
    density = factor * median * F64(weather.log_factor()).exp()
    lap = plain.Lap { periapsis, apoapsis, drag, density, scale_height, top }
    survived = plain.fly(lap)
    if walk_out_began is none {
      watch(survived is some(it) and F64(band.low) <= it.heating <= F64(band.high))
    }

    flown = survived else return Ended { ending: :crashed }
    if flown.heating > F64(craft.heating_limit_w_cm2) { return Ended { ending: :overheated } }
    seconds += flown.seconds
    if seconds > F64(plan.max_weeks) * 7.0 * 86400.0 { return Ended { ending: :out_of_time } }

    (periapsis, apoapsis) = (flown.periapsis, flown.apoapsis)
    has_arrived = apoapsis <= F64(plan.target_apoapsis_km)
    hours = plain.lifetime(lap, flown)
    least_hours = min(least_hours, hours)
    if walk_out_began is none and hours < plan.min_lifetime_hours and not has_arrived {
      walk_out_began = seconds
    }

    if has_arrived {
      periapsis = top
    } else {
      var lift = 0.0
      if flown.heating < F64(band.low) or flown.heating > F64(band.high) {
        lift = scale_height / 2.0 * (flown.heating / F64(band.low * band.high).sqrt()).ln()
      }

      if walk_out_began is not none {
        lift = max(0.0, max(lift, scale_height / 2.0 * (plan.min_lifetime_hours / hours).ln()))
      }

      limit = F64(plan.max_correction_km)
      periapsis = min(periapsis + lift.clamp(-limit, limit), top)
    }

    burn =
      plain.apoapsis_speed(periapsis, apoapsis) - plain.apoapsis_speed(flown.periapsis, apoapsis)
    mass /= (burn.abs() / (9.80665 * F64(craft.specific_impulse_s))).exp()
    fuel_used = F64(craft.mass_kg) - mass
    if fuel_used > F64(craft.fuel_kg) { return Ended { ending: :out_of_fuel } }
    if has_arrived {
      walk_out_seconds = seconds - (walk_out_began else seconds)
      return Ended { ending: :finished, seconds, fuel_used, walk_out_seconds, least_hours }
    }

    weather = weather.next(air)
  }
}

// Says whether the program's outcome is this one. The times may be off by a share of the
// campaign's.
pub fn Ended.agrees_with(self, outcome: Outcome, given: Mission, time_share: F64 = 1e-4) -> Bool {
  if outcome.ending != @ending { return false }
  if @ending != :finished { return true }

  // An error in the fall is in the height that's left too, so it's a share of the lifetime plus the
  // lap, which is about two hours.
  least_hours = F64(outcome.least_lifetime) / 3600.0
  F64(outcome.seconds).is_near(@seconds, time_share * @seconds)
    and F64(outcome.fuel_used).is_near(@fuel_used, 1e-3 * @fuel_used)
    and F64(outcome.walk_out_seconds).is_near(@walk_out_seconds, time_share * @seconds)
    and (given.plan.min_lifetime_hours == 0.0
      or least_hours.is_near(@least_hours, 10.0 * time_share * (@least_hours + 2.0)))
}
