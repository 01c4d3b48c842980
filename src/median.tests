import /test/support/plain_campaign
import /test/support/samples { short_mission }

const usual = Band { low: 0.12, high: 0.3 }
const any_heating = Band { low: 1e-6, high: 1e6 }

test "the passes are counted as in the plain model, without the mission's scatter" {
  mission = each(
    short_mission([]),
    short_mission([(`"start_periapsis_km": 110`, `"start_periapsis_km": 125`)]),
    samples.low_top(),
    samples.with_minimum(short_mission([]), 24.0),
  )
  passes = plain_campaign.steady_passes(mission, usual)
  expect count_passes(mission, usual)
    == Passes { inside: passes.count(it => it), outside: passes.count(it => not it) }
}

// The first pass is too cool, and the burns bring the fourth inside.
test "half of the passes are enough, and one that ends past the deadline counts" {
  (weeks, inside) = each(("0.055", 2), ("0.067", 3))
  mission = short_mission([("36", weeks)])
  band = Band { low: 0.15, high: 0.3 }
  expect count_passes(mission, band) == Passes { inside, outside: 3 }
  expect mostly_misses(mission, band) == (inside == 2)
}

test "a pass that overheats or empties the tank is judged by its heating" {
  expect count_passes(short_mission([("0.6", "0.01")]), any_heating) == Passes { inside: 1 }
  dry = short_mission([(`"fuel_kg": 25`, `"fuel_kg": 0`)])
  expect count_passes(dry, usual) == Passes { outside: 1 }
  expect count_passes(dry, any_heating) == count_passes(short_mission([]), any_heating)
}

test "a pass that crashes is outside, whatever its heating" {
  feather = short_mission([(`"area_m2": 25`, `"area_m2": 2500`)])
  expect count_passes(feather, any_heating) == Passes { outside: 1 }
}

test "the pass that begins the walk-out is the last that counts" {
  mission = samples.with_minimum(short_mission([]), 1000.0)
  expect count_passes(mission, any_heating) == Passes { inside: 1 }
  expect count_passes(mission, usual) == Passes { outside: 1 }
}
