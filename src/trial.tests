import /test/support/samples

test "a trial adds up every campaign, across its batches" {
  set_time_limit(120s)
  given = samples.tight_mission()
  band = Band { low: 0.12, high: 0.3 }
  campaigns: Size = each(1, batch_size, batch_size + 40)
  outcomes = fleet.fly(given, band, 7, 0, campaigns)
  tally = run(given, band, 7, campaigns).tally
  expect tally.flown() == campaigns
  for ending in Ending.all {
    expect tally.count(ending) == outcomes.count(it => it.ending == ending)
  }

  finished = outcomes.filter(it => it.ending == :finished)
  weeks = finished.map(it => F64(it.seconds) / 604_800.0)
  fuel = finished.map(it => F64(it.fuel_used))
  expect tally.total_weeks.is_near(weeks.sum(), 1e-9)
  expect tally.total_fuel.is_near(fuel.sum(), 1e-9)
  expect tally.most_weeks == (weeks.max() else 0.0)
  expect tally.most_fuel == (fuel.max() else 0.0)
}
