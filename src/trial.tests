import /test/support/samples

test "a trial adds up every campaign, across its batches" {
  set_time_limit(120s)
  given = samples.tight_mission()
  band = Band { low: 0.12, high: 0.3 }
  campaigns: Size = each(1, batch_size, batch_size + 40)
  outcomes = fleet.fly(given, band, 7, 0, campaigns)
  tally = run(given, band, 7, campaigns).tally
  expect tally.flown() == campaigns
  for ending in Ending.all {
    expect tally.count(ending) == outcomes.count(it => it.ending == ending)
  }

  finished = outcomes.filter(it => it.ending == :finished)
  weeks = finished.map(it => F64(it.seconds) / 604_800.0)
  fuel = finished.map(it => F64(it.fuel_used))
  expect tally.total_weeks.is_near(weeks.sum(), 1e-9)
  expect tally.total_fuel.is_near(fuel.sum(), 1e-9)
  expect tally.most_weeks == (weeks.max() else 0.0)
  expect tally.most_fuel == (fuel.max() else 0.0)
}

test "the walk-out's mean and the worst lifetime cover just the campaigns that finished" {
  set_time_limit(120s)
  given = samples.with_minimum(samples.tight_mission(), 8.0)
  band = Band { low: 0.12, high: 0.3 }
  outcomes = fleet.fly(given, band, 7, 0, batch_size + 40)
  finished = outcomes.filter(it => it.ending == :finished)
  expect outcomes.any(it => it.ending != :finished and it.walk_out_seconds > 0.0)
  expect finished.any(it => it.walk_out_seconds == 0.0)

  tally = run(given, band, 7, batch_size + 40).tally
  days = finished.map(it => F64(it.walk_out_seconds) / 86_400.0)
  expect tally.mean_walk_out_days().is_near(days.sum() / F64(finished.size), 1e-9)
  expect tally.least_lifetime_hours == finished.map(it => F64(it.least_lifetime) / 3600.0).min()
}

test "a failed campaign's lifetime isn't the worst, however short" {
  var tally = Tally {}
  outcome = Outcome { number: 0, ending: :finished, seconds: 1e6, fuel_used: 1.0 }
  tally.add(Outcome { ..outcome, least_lifetime: 7200.0 })
  tally.add(Outcome { ..outcome, ending: each(Ending.all[1..]), least_lifetime: 1.0 })
  expect tally.least_lifetime_hours == 2.0
}
