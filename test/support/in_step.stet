// Flies a row of campaigns both ways in step. An error in a bound shows here at once, where an
// ending would only be wrong in the rare campaign that's just at a limit.
import error
import /src/air { Skies }
import /src/bands { Band }
import /src/campaign { Campaign, flying, layer_of }
import /src/mission { Mission }
import /src/orbit { mars_radius }
import /src/pass { Approaches, Departure }
import /src/quick_campaign { Course, Progress, noise, rounding_by, rounding_on }
import /src/row { Lane, lanes }

// Fails if an estimate is off by more than this share of a bound. Returns how many laps it
// compared.
pub fn compare(mission: Mission, band: Band, seed: Int, share: F64 = 1.0) -> Int {
  course = Course.of(mission, band) else return 0
  var progress = course.start(), skies = Skies(mission.air, seed, 0), lap = 0, compared = 0
  var full = List.filled_by(lanes, number => Campaign.new(mission, seed, number))
  while progress.goes_on(course).has_any() {
    lap += 1
    flies = progress.goes_on(course)
    _ = progress.fly_lap(course, skies.log_factors(), rounding_on(lap))
    skies.move_on(mission.air)
    flown = pass.fly(Approaches.by(lane => full[lane].approach(mission)), layer_of(mission))
    for lane in 0..lanes {
      (before, departure) = (full[lane], flown.get(lane))
      full[lane] = before.after_lap(departure, mission, band.aim())
      if not flies.at[lane] { continue }

      // An estimate only outlasts its campaign to be sure that it's late or dry.
      if before.ending() is some(:out_of_time | :out_of_fuel) { continue }
      if before.ending() is some(ending) { fail error.other("it flew on after it was {ending}") }
      if not progress.heat_error.at[lane].is_finite() { continue }

      heat = (F64(departure.heating) / F64(band.middle())).ln()
      hold("heat", heat, progress.heat.at[lane], share * (progress.heat_error.at[lane] + noise))

      verdict = progress.verdict(lane, course, rounding_by(lap))
      if not layer_of(mission).lets_out(departure.orbit) {
        if verdict.status != flying { fail error.other("a crash was estimated as {verdict}") }
        continue
      }

      closeness = 0.5 * F64(course.radius_km) / (F64(mars_radius) + F64(departure.orbit.apoapsis))
      closeness_room = share * progress.closeness_error.at[lane]
      hold("closeness", closeness, progress.closeness.at[lane], closeness_room)

      burned = -(-F64(before.fuel_used) / F64(mission.craft.mass_kg)).log1p()
      room = progress.burned_error.at[lane] + burned * (rounding_by(lap) + course.burn_error)
      hold("burn", burned, progress.burned.at[lane], share * room)

      seconds = before.seconds + departure.seconds
      hold("time", seconds, verdict.seconds, share * verdict.seconds_error)
      compared += 1
    }
  }

  compared
}

fn hold(name: Str, full: F64, estimate: F64, room: F64) {
  if not full.is_near(estimate, room) {
    fail error.other("a {name} of {full} was estimated as {estimate}, and should be within {room}")
  }
}
