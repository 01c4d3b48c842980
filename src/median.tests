import /test/support/plain_campaign
import /test/support/samples { short_mission }

const usual = Band { low: 0.12, high: 0.3 }
const any_heating = Band { low: 1e-6, high: 1e6 }

test "the passes are counted as in the plain model, without the mission's scatter" {
  var high_start = short_mission()
  high_start.plan.start_periapsis_km = 125.0
  mission = each(
    short_mission(),
    high_start,
    samples.low_top(),
    samples.with_minimum(short_mission(), 24.0),
  )
  passes = plain_campaign.steady_passes(mission, usual)
  expect count_passes(mission, usual)
    == Passes { inside: passes.count(it => it), outside: passes.count(it => not it) }
}

// The first pass is too cool, and the burns bring the fourth inside.
test "half of the passes are enough, and one that ends past the deadline counts" {
  (weeks, inside) = each((0.055, 2), (0.067, 3))
  var mission = short_mission()
  mission.plan.max_weeks = F32(weeks)
  band = Band { low: 0.15, high: 0.3 }
  expect count_passes(mission, band) == Passes { inside, outside: 3 }
  expect mostly_misses(mission, band) == (inside == 2)
}

test "a pass that overheats or empties the tank is judged by its heating" {
  var fragile = short_mission(), dry = short_mission()
  fragile.craft.heating_limit_w_cm2 = 0.01
  dry.craft.fuel_kg = 0.0
  expect count_passes(fragile, any_heating) == Passes { inside: 1 }
  expect count_passes(dry, usual) == Passes { outside: 1 }
  expect count_passes(dry, any_heating) == count_passes(short_mission(), any_heating)
}

test "a pass that crashes is outside, whatever its heating" {
  var feather = short_mission()
  feather.craft.area_m2 = 2500.0
  expect count_passes(feather, any_heating) == Passes { outside: 1 }
}

test "the pass that begins the walk-out is the last that counts" {
  mission = samples.with_minimum(short_mission(), 1000.0)
  expect count_passes(mission, any_heating) == Passes { inside: 1 }
  expect count_passes(mission, usual) == Passes { outside: 1 }
}
