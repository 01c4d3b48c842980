import random
import /test/support/plain
import /test/support/samples

// A row of the table, as someone would read it.
data PrintedRow {
  apoapsis: F64,
  no_higher_than: F64?,  // It's none for a dash.
  no_lower_than: F64,
  fails_below: F64,
  says_walk_out: Bool,
}

fn number_in(cell: Str) -> F64 { cell.to_float() else panic("it's a number") }

fn printed_rows(mission: Mission, band: Band) -> List<PrintedRow> {
  text(mission, band).lines()[2..].map(line => {
    cells = line.trim_suffix("walk-out").words().list()
    [apoapsis, highest, lowest, fails_below] = cells else panic("a row has four cells")
    row = PrintedRow {
      apoapsis: number_in(apoapsis),
      no_higher_than: if highest == "-" { none } else { number_in(highest) },
      no_lower_than: number_in(lowest),
      fails_below: number_in(fails_below),
      says_walk_out: line.ends_with("walk-out"),
    }

    expect mission.plan.has_walk_out() or (row.no_higher_than is not none and not row.says_walk_out)
    row
  })
}

// Flies the craft through air that's `factor` times the median, by the plain integrator.
fn plain_pass(mission: Mission, periapsis: F64, apoapsis: F64, factor: F64 = 1.0) -> plain.Flown? {
  plain.fly(plain_lap(mission, periapsis, apoapsis, factor))
}

// Returns the hours of lifetime that such a pass leaves, which are 0 after a crash.
fn plain_lifetime(mission: Mission, periapsis: F64, apoapsis: F64, factor: F64) -> F64 {
  lap = plain_lap(mission, periapsis, apoapsis, factor)
  plain.lifetime(lap, plain.fly(lap) else return 0.0)
}

fn plain_lap(mission: Mission, periapsis: F64, apoapsis: F64, factor: F64) -> plain.Lap {
  Mission { craft, air, .. } = mission
  scale_height = F64(air.scale_height_km)
  median = F64(air.density_kg_m3) * ((F64(air.at_altitude_km) - periapsis) / scale_height).exp()
  drag = 0.5 * F64(craft.drag_coefficient) * F64(craft.area_m2) / F64(craft.mass_kg)
  top = F64(air.top_km)
  plain.Lap { periapsis, apoapsis, drag, density: factor * median, scale_height, top }
}

test "a band that goes over the limit doesn't let the craft dip to where it overheats" {
  for row in printed_rows(samples.orbiter(), Band { low: 0.03, high: 0.7 }) {
    expect row.no_lower_than == row.fails_below
  }
}

test "a pass at the example's lowest printed altitudes doesn't overheat or crash" {
  row = printed_rows(samples.orbiter(), Band { low: 0.075, high: 0.3 })[each(0..5)]
  expect plain_pass(samples.orbiter(), row.fails_below, row.apoapsis) is some(flown)
    and flown.heating <= 0.6
}

test "the altitudes are for the apoapsis that's printed, which is above the air" {
  var mission = samples.short_mission()
  mission.plan.target_apoapsis_km = each(200.4, 201.4)
  row = printed_rows(mission, Band { low: 0.075, high: 0.3 })[4]
  expect row.apoapsis == 201.0 and plain_pass(mission, row.fails_below, row.apoapsis) is not none
}

// The thinner and the thicker air, and the 0.2%, are the integrator's tolerance.
test "each printed altitude is safe to fly, and a tenth of a km lower isn't" (seed: Int) {
  set_time_limit(120s)
  var rng = random.new(seed)
  (mission, drawn) = samples.any_mission(edit rng, 300.0)
  factor = samples.between(edit rng, 0.1, 100.0)
  band = Band { low: drawn.low * factor, high: drawn.high * factor }
  (limit, top) = (mission.craft.heating_limit_w_cm2, F64(mission.air.top_km))
  row = printed_rows(mission, band)[rng.below(5)]
  expect row.apoapsis > top
  highest = row.no_higher_than else panic("only a walk-out has a dash")
  columns = [(highest, band.low), (row.no_lower_than, band.high), (row.fails_below, limit)]
  for (altitude, heating) in columns {
    most = F64(min(heating, limit))
    if altitude < top {
      expect plain_pass(mission, altitude, row.apoapsis, 0.997) is some(flown)
        and flown.heating <= 1.002 * most
    }

    // The search itself may be a meter high.
    if plain_pass(mission, min(altitude - 0.101, top), row.apoapsis, 1.003) is some(lower) {
      expect lower.heating >= 0.998 * most
    }
  }
}

// Holds a row with a minimum lifetime to the same row without one, and to the plain integrator.
fn expect_lasting_row(mission: Mission, band: Band, hours: F64, at: Int) {
  before = printed_rows(mission, band)[at]
  row = printed_rows(samples.with_minimum(mission, hours), band)[at]
  (apoapsis, lowest, top) = (row.apoapsis, row.no_lower_than, F64(mission.air.top_km))
  if lowest < top {
    expect plain_lifetime(mission, lowest, apoapsis, 0.997) >= 0.995 * hours
    expect plain_pass(mission, lowest, apoapsis, 0.997) is some(flown)
      and flown.heating <= 1.002 * F64(min(band.high, mission.craft.heating_limit_w_cm2))
  }

  if lowest <= before.no_lower_than {
    expect row == before
    return
  }

  no_higher_than = if before.no_higher_than is some(it) and it >= lowest { some(it) } else { none }
  expect row == PrintedRow { ..before, no_higher_than, no_lower_than: lowest, says_walk_out: true }
  expect plain_lifetime(mission, min(lowest - 0.101, top), apoapsis, 1.003) < 1.005 * hours
}

// The 0.5% is the integrator's tolerance for a lap's time.
test "each printed lowest altitude leaves the minimum lifetime, and is raised no further" (
  seed: Int,
) {
  set_time_limit(120s)
  var rng = random.new(seed)
  (mission, band) = samples.any_mission(edit rng, 300.0)
  expect_lasting_row(mission, band, samples.between(edit rng, 0.5, 999.0), rng.below(5))
}

test "the lowest altitude leaves the minimum lifetime from an apoapsis barely above the air" {
  var mission = samples.short_mission()
  mission.plan.target_apoapsis_km = 201.0
  mission.air.top_km = each(200.0, 200.9, 200.99)
  expect_lasting_row(mission, Band { low: 0.075, high: 0.3 }, each(1.0, 48.0, 1000.0), 4)
}

test "the highest altitude stays until the lowest is printed above it" {
  (hours, expected) = each(
    (1.0, ["450", "106.7", "97.4", "93.0"][..]),
    (15.3, ["450", "106.7", "106.7", "93.0", "walk-out"][..]),
    (15.55, ["450", "-", "106.8", "93.0", "walk-out"][..]),
  )
  mission = samples.with_minimum(samples.orbiter(), hours)
  expect row_for(mission, Band { low: 0.075, high: 0.3 }, 450.0).join(" ") == expected.join(" ")
}
