// A campaign as README.md describes it, in F64, on the plain integrator. It shares only the
// weather with the program.
import /src/air { Weather }
import /src/bands { Band }
import /src/campaign { Ending }
import /src/mission { Mission }
import ./plain

// Returns the ending, and the seconds and the fuel if it finished.
pub fn fly(given: Mission, band: Band, seed: Int, number: Int) -> (Ending, F64, F64) {
  (craft, air, plan) = (given.craft, given.air, given.plan)
  (scale_height, top) = (F64(air.scale_height_km), F64(air.top_km))
  var weather = Weather.new(air, seed, number)
  var periapsis = F64(plan.start_periapsis_km), apoapsis = F64(plan.start_apoapsis_km)
  var mass = F64(craft.mass_kg), seconds = 0.0
  loop {
    drag = F64(craft.drag_coefficient) * F64(craft.area_m2) / (2.0 * mass)
    median = F64(air.density_kg_m3) * ((F64(air.at_altitude_km) - periapsis) / scale_height).exp()
    density = median * F64(weather.log_factor()).exp()
    lap = plain.Lap { periapsis, apoapsis, drag, density, scale_height, top }
    flown = plain.fly(lap) else return (:crashed, 0.0, 0.0)
    if flown.heating > F64(craft.heating_limit_w_cm2) { return (:overheated, 0.0, 0.0) }
    seconds += flown.seconds
    if seconds > F64(plan.max_weeks) * 7.0 * 86400.0 { return (:out_of_time, 0.0, 0.0) }

    (periapsis, apoapsis) = (flown.periapsis, flown.apoapsis)
    has_arrived = apoapsis <= F64(plan.target_apoapsis_km)
    if has_arrived {
      periapsis = top
    } else if flown.heating < F64(band.low) or flown.heating > F64(band.high) {
      whole_way = scale_height * (flown.heating / F64(band.low * band.high).sqrt()).ln()
      limit = F64(plan.max_correction_km)
      periapsis = min(periapsis + (whole_way / 2.0).clamp(-limit, limit), top)
    }

    burn =
      plain.apoapsis_speed(periapsis, apoapsis) - plain.apoapsis_speed(flown.periapsis, apoapsis)
    mass /= (burn.abs() / (9.80665 * F64(craft.specific_impulse_s))).exp()
    fuel_used = F64(craft.mass_kg) - mass
    if fuel_used > F64(craft.fuel_kg) { return (:out_of_fuel, 0.0, 0.0) }
    if has_arrived { return (:finished, seconds, fuel_used) }
    weather = weather.next(air)
  }
}
