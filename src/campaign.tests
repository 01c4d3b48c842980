import random
import ./bands { Band }
import ./solo
import /test/support/samples

const band = Band { low: 0.1, high: 0.4 }.aim()  // Its middle is 0.2.

fn fresh() -> Campaign { Campaign.new(samples.orbiter(), 1, 0) }

fn departure(apoapsis: F32, heating: F32) -> Departure {
  Departure { orbit: Orbit { periapsis: 105.0, apoapsis }, fall: 10.0, heating, seconds: 7000.0 }
}

fn after(campaign: Campaign, apoapsis: F32, heating: F32) -> Campaign {
  campaign.after_lap(departure(apoapsis, heating), samples.orbiter(), band)
}

test "a pass inside the band, or on its edge, needs no burn" {
  next = after(fresh(), 9000.0, each(0.1, 0.25, 0.4))
  expect next.ending() is none
  expect next.orbit == Orbit { periapsis: 105.0, apoapsis: 9000.0 }
  expect next.fuel_used == 0.0
  expect next.seconds == 7000.0
  expect next.weather != fresh().weather
}

test "a pass outside the band moves the periapsis halfway to the middle, but 3 km at most" {
  (heating, periapsis) = each((0.42, 107.597), (0.09, 102.205), (0.6, 108.0), (0.0, 102.0))
  next = after(fresh(), 9000.0, F32(heating))
  expect next.orbit.periapsis.is_near(F32(periapsis), 0.001)
  expect next.fuel_used > 0.0
}

test "a correction never lifts the periapsis above the air" {
  flown = Departure {
    ..departure(9000.0, 0.5),
    orbit: Orbit { periapsis: 199.0, apoapsis: 9000.0 },
  }

  expect fresh().after_lap(flown, samples.orbiter(), band).orbit.periapsis == 200.0
}

// By vis-viva, the last burn takes 22.8 m/s.
test "arriving lifts the periapsis out of the air, which takes fuel" {
  done = after(fresh(), 450.0, 0.2)
  expect done.ending() == :finished
  expect done.orbit == Orbit { periapsis: 200.0, apoapsis: 450.0 }
  expect done.fuel_used.is_near(10.5, 0.1)
  expect after(Campaign { ..fresh(), fuel_used: 15.0 }, 450.0, 0.2).ending() == :out_of_fuel
}

test "an empty tank only matters when a burn is needed" {
  empty = Campaign { ..fresh(), fuel_used: 25.0 }
  expect after(empty, 9000.0, 0.2).ending() is none
  expect after(empty, 9000.0, 0.5).ending() == :out_of_fuel
}

test "when several things go wrong at once, the gravest is the ending" {
  doomed = Campaign { ..fresh(), fuel_used: 25.0, seconds: 36.0 * seconds_per_week }
  expect after(doomed, 199.0, 0.7).ending() == :crashed
  expect after(doomed, F32.nan(), F32.nan()).ending() == :crashed
  expect after(doomed, 400.0, 0.7).ending() == :overheated
  expect after(doomed, 400.0, 0.6).ending() == :out_of_time
}

test "a campaign that has ended stays as it is" (ending: Ending, apoapsis: F32, heating: F32) {
  ended = Campaign { ..fresh(), status: ending.status() }
  expect after(ended, apoapsis, heating) == ended
}

test "a craft that has burned fuel is lighter, and brakes harder" {
  expect fresh().approach(samples.orbiter()).drag.is_near(0.0275, 1e-7)
  expect Campaign { ..fresh(), fuel_used: 20.0 }.approach(samples.orbiter()).drag
    .is_near(0.028061, 1e-6)
}

// Flies a lap of an hour that leaves this many hours of lifetime, where the minimum is 48.
fn after_leaving(campaign: Campaign, hours: F32, heating: F32, apoapsis: F32 = 968.0) -> Campaign {
  fall = (apoapsis - 200.0) / hours
  flown = Departure { ..departure(apoapsis, heating), fall, seconds: 3600.0 }
  campaign.after_lap(flown, samples.with_minimum(samples.orbiter(), 48.0), band)
}

test "the walk-out begins once the lifetime is under the minimum, and not when it's equal" {
  above = after_leaving(fresh(), each(48.0, 500.0, endless), 0.09)
  expect not above.is_walking_out() and above.orbit.periapsis < 105.0

  under = after_leaving(above, 47.99, 0.09)
  expect under.walk_out_start == 7200.0 and under.orbit.periapsis > 105.0
}

test "a walk-out's burn is the larger of the band's and the lifetime's, but 3 km at most" {
  (hours, heating, periapsis) = each(
    (24.0, 0.2, 107.426),
    (24.0, 0.01, 107.426),
    (24.0, 0.42, 107.597),
    (22.0, 0.42, 107.731),
    (1.0, 0.2, 108.0),
    (47.0, 0.6, 108.0),
  )
  next = after_leaving(fresh(), F32(hours), F32(heating))
  expect next.ending() is none and next.orbit.periapsis.is_near(F32(periapsis), 0.001)
}

test "the walk-out lasts when the lifetime recovers, so a cool pass needs no burn" {
  begun = after_leaving(fresh(), 24.0, 0.2)
  next = after_leaving(begun, each(48.0, 500.0, endless), each(0.0, 0.09, 0.2))
  expect next.orbit.periapsis == 105.0 and next.fuel_used == begun.fuel_used
  expect next.walk_out_start == 3600.0 and next.least_lifetime == 24.0 * 3600.0
  expect after_leaving(begun, 12.0, 0.2).walk_out_start == 3600.0
  expect after_leaving(begun, 500.0, 0.42).orbit.periapsis.is_near(107.597, 0.001)
}

test "a short lifetime on arriving counts as the least, but begins no walk-out" {
  done = after_leaving(fresh(), 2.0, 0.2, apoapsis: 450.0)
  expect done.ending() == :finished and done.orbit.periapsis == 200.0
  expect not done.is_walking_out() and done.least_lifetime == 7200.0
}

test "a walk-out's burn needs fuel, and stops at the top of the air" {
  expect after_leaving(Campaign { ..fresh(), fuel_used: 25.0 }, 24.0, 0.2).ending() == :out_of_fuel

  orbit = Orbit { periapsis: 199.0, apoapsis: 9000.0 }
  flown = Departure { ..departure(9000.0, 0.2), orbit, fall: 5000.0 }
  mission = samples.with_minimum(samples.orbiter(), 48.0)
  expect fresh().after_lap(flown, mission, band).orbit.periapsis == 200.0
}

// The claim lets off a pass that leaves the periapsis above the air, and this doesn't.
test "no burn of a walk-out lowers the periapsis, in a generated mission" (seed: Int) {
  var rng = random.new(seed)
  (drawn, drawn_band) = samples.any_mission(edit rng, 30.0)
  mission = samples.with_minimum(drawn, samples.between(edit rng, 1.0, 999.0))
  var has_begun = false
  for lap in solo.laps(mission, drawn_band, seed) {
    has_begun = has_begun or lap.after.is_walking_out()
    if has_begun and lap.after.ending() is none | some(:finished) {
      expect lap.after.orbit.periapsis >= lap.flown.orbit.periapsis
    }
  }
}
