import random
import /test/support/samples

fn expect_agreement(mission: Mission, all: [Band], seed: Int, campaigns: Int) {
  for at, estimate in run(mission, all, seed, campaigns) {
    expect (estimate is none) == (Course.of(mission, all[at]) is none)
    Estimate { tally, weeks_error, fuel_error } = estimate else continue
    full = trial.run(mission, all[at], seed, campaigns).tally
    expect Tally { ..tally, total_weeks: full.total_weeks, total_fuel: full.total_fuel } == full

    // The two add up their campaigns in different orders.
    expect tally.total_weeks.is_near(full.total_weeks, weeks_error + 1e-12 * full.total_weeks)
    expect tally.total_fuel.is_near(full.total_fuel, fuel_error + 1e-12 * full.total_fuel)
  }
}

test "a survey has the counts and the worst cases of flying every campaign in full" {
  set_time_limit(120s)
  all = [Band { low: 0.2, high: 0.6 }, Band { low: 0.12, high: 0.3 }, Band { low: 0.05, high: 0.2 }]
  mission = each(samples.tight_mission(), samples.short_mission())
  expect_agreement(mission, all, 7, each(1, min_batch, 3 * min_batch + 5))
}

test "a survey of a generated mission has the counts and the worst cases of full flights" (
  seed: Int,
) {
  var rng = random.new(seed)
  (mission, band) = samples.any_likely_mission(edit rng, 40.0)
  expect_agreement(mission, [band, Band { ..band, high: 1.5 * band.high }], seed, lanes)
}
