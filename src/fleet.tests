import ./air { Air }
import ./mission { Craft, Plan }
import /test/support/plain_campaign
import /test/support/samples { short_mission, tight_mission }

const band = Band { low: 0.12, high: 0.3 }

test "each campaign is flown once, however many there are" {
  count: Size = each(0, 1, lanes - 1, lanes, lanes + 1, 3 * lanes + 5)
  numbers = fly(tight_mission(), band, 1, 100, count).map(it => it.number)
  expect numbers == List.filled_by(count, i => 100 + i)
}

test "a campaign ends exactly the same alone as in a crowd" {
  crowd = fly(tight_mission(), band, 7, 0, 2 * lanes + 3)
  for outcome in crowd {
    expect fly(tight_mission(), band, 7, outcome.number, 1) == [outcome]
  }

  for ending in [Ending.finished, :overheated, :out_of_fuel, :out_of_time] {
    expect crowd.any(it => it.ending == ending)
  }
}

test "campaigns of different bands can share a fleet" {
  entries = List.filled_by(lanes + 9, number => Entry {
    band: [band, Band { low: 0.05, high: 0.2 }][number % 2],
    number,
  })

  for at, outcome in fly_each(short_mission(), 7, entries) {
    expect fly(short_mission(), entries[at].band, 7, at, 1) == [outcome]
  }
}

test "a craft that's too light for its band crashes" {
  var feather = short_mission()
  feather.craft.area_m2 = 25_000.0
  expect fly(feather, band, 1, 0, 20).all(it => it.ending == :crashed)
}

test "a craft that digs for air and finds none hits the ground" {
  var vacuum = short_mission()
  vacuum.air.density_kg_m3 = 1e-20
  vacuum.plan.start_apoapsis_km = 100_000.0
  expect fly(vacuum, band, 1, 0, 2).all(it => it.ending == :crashed)
}

test "whole campaigns agree with a plain model" {
  set_time_limit(120s)
  (given, count) = each((tight_mission(), 24), (samples.orbiter(), 1), (samples.low_top(), 12))
  for outcome in fly(given, band, 7, 0, count) {
    expect plain_campaign.fly(given, band, 7, outcome.number).agrees_with(outcome, given)
  }
}

test "campaigns that walk out agree with a plain model" {
  set_time_limit(120s)
  var given = samples.with_minimum(short_mission(), each(6.0, 48.0))
  given.plan.target_apoapsis_km = 300.0
  outcomes = fly(given, band, 7, 0, 8)
  expect outcomes.any(it => it.ending == :finished and it.walk_out_seconds > 0.0)
  for outcome in outcomes {
    expect plain_campaign.fly(given, band, 7, outcome.number).agrees_with(outcome, given)
  }
}

test "a campaign doesn't inherit the walk-out of the one that had its lane" {
  given = samples.with_minimum(short_mission(), 8.0)
  crowd = fly(given, band, 7, 0, 2 * lanes + 3)
  for outcome in crowd { expect fly(given, band, 7, outcome.number, 1) == [outcome] }
  expect crowd.any(it => it.walk_out_seconds > 0.0) and crowd.any(it => it.walk_out_seconds == 0.0)
}

test "any craft in any air comes to an ending" (craft: Craft, air: Air, seed: Int, hours: u8) {
  plan = Plan {
    start_periapsis_km: 0.6 * air.top_km,
    start_apoapsis_km: 1500.0,
    target_apoapsis_km: 1400.0,
    max_weeks: 0.5,
    min_lifetime_hours: each(0.0, 3.9 * F64(hours)),
  }

  outcomes = fly(Mission { craft, air, plan }, band, seed, 0, 3)
  expect outcomes.size == 3
  for it in outcomes {
    expect 0.0 <= it.fuel_used <= craft.fuel_kg and 0.0 <= it.seconds <= 302_400.0

    // A NaN would also count as being out of time. No lap here is longer than 9,500 s.
    if it.ending == :out_of_time { expect it.seconds > 302_400.0 - 9500.0 }
  }
}
