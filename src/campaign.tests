import ./bands { Band }
import /test/support/samples

const band = Band { low: 0.1, high: 0.4 }.aim()  // Its middle is 0.2.

fn fresh() -> Campaign { Campaign.new(samples.orbiter(), 1, 0) }

fn departure(apoapsis: F32, heating: F32) -> Departure {
  Departure { orbit: Orbit { periapsis: 105.0, apoapsis }, fall: 10.0, heating, seconds: 7000.0 }
}

fn after(campaign: Campaign, apoapsis: F32, heating: F32) -> Campaign {
  campaign.after_lap(departure(apoapsis, heating), samples.orbiter(), band)
}

test "a pass inside the band, or on its edge, needs no burn" {
  next = after(fresh(), 9000.0, each(0.1, 0.25, 0.4))
  expect next.ending() is none
  expect next.orbit == Orbit { periapsis: 105.0, apoapsis: 9000.0 }
  expect next.fuel_used == 0.0
  expect next.seconds == 7000.0
  expect next.weather != fresh().weather
}

test "a pass outside the band moves the periapsis halfway to the middle, but 3 km at most" {
  (heating, periapsis) = each((0.42, 107.597), (0.09, 102.205), (0.6, 108.0), (0.0, 102.0))
  next = after(fresh(), 9000.0, F32(heating))
  expect next.orbit.periapsis.is_near(F32(periapsis), 0.001)
  expect next.fuel_used > 0.0
}

test "a correction never lifts the periapsis above the air" {
  flown = Departure {
    ..departure(9000.0, 0.5),
    orbit: Orbit { periapsis: 199.0, apoapsis: 9000.0 },
  }

  expect fresh().after_lap(flown, samples.orbiter(), band).orbit.periapsis == 200.0
}

// By vis-viva, the last burn takes 22.8 m/s.
test "arriving lifts the periapsis out of the air, which takes fuel" {
  done = after(fresh(), 450.0, 0.2)
  expect done.ending() == :finished
  expect done.orbit == Orbit { periapsis: 200.0, apoapsis: 450.0 }
  expect done.fuel_used.is_near(10.5, 0.1)
  expect after(Campaign { ..fresh(), fuel_used: 15.0 }, 450.0, 0.2).ending() == :out_of_fuel
}

test "an empty tank only matters when a burn is needed" {
  empty = Campaign { ..fresh(), fuel_used: 25.0 }
  expect after(empty, 9000.0, 0.2).ending() is none
  expect after(empty, 9000.0, 0.5).ending() == :out_of_fuel
}

test "when several things go wrong at once, the gravest is the ending" {
  doomed = Campaign { ..fresh(), fuel_used: 25.0, seconds: 36.0 * seconds_per_week }
  expect after(doomed, 199.0, 0.7).ending() == :crashed
  expect after(doomed, F32.nan(), F32.nan()).ending() == :crashed
  expect after(doomed, 400.0, 0.7).ending() == :overheated
  expect after(doomed, 400.0, 0.6).ending() == :out_of_time
}

test "a campaign that has ended stays as it is" (ending: Ending, apoapsis: F32, heating: F32) {
  ended = Campaign { ..fresh(), status: ending.status() }
  expect after(ended, apoapsis, heating) == ended
}

test "a craft that has burned fuel is lighter, and brakes harder" {
  expect fresh().approach(samples.orbiter()).drag.is_near(0.0275, 1e-7)
  expect Campaign { ..fresh(), fuel_used: 20.0 }.approach(samples.orbiter()).drag
    .is_near(0.028061, 1e-6)
}
