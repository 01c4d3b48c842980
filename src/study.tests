import random
import ./air { Air }
import ./mission { Craft, Plan }
import ./report
import /test/support/samples

fn report_on(mission: Mission, trials: [Trial], allowed: Percent) -> Text {
  report.text(mission, trials, choice.recommend(trials, allowed), allowed)
}

fn expect_same_report(mission: Mission, all: [Band], seed: Int, campaigns: Int, allowed: Percent) {
  full = all.map(it => trial.run(mission, it, seed, campaigns))
  quick = run(mission, all, seed, campaigns, allowed)
  expect report_on(mission, quick, allowed) == report_on(mission, full, allowed)
}

const band = Band { low: 0.12, high: 0.3 }

test "the report is the one from flying every campaign in full" {
  set_time_limit(120s)
  over_the_limit = Band { low: 0.5, high: 0.9 }  // It isn't estimated.
  mission = each(samples.tight_mission(), samples.short_mission())
  expect_same_report(mission, [over_the_limit][..] + bands.spread_below(0.6), 3, each(1, 100), 20)
}

test "the report on a generated mission is the one from full flights" (seed: Int) {
  var rng = random.new(seed)
  (mission, drawn) = samples.any_likely_mission(edit rng, 40.0)
  all = [drawn, Band { ..drawn, high: drawn.high * samples.between(edit rng, 1.0, 2.0) }]
  expect_same_report(mission, all, seed, 1 + rng.below(48), 100)
}

// The air is very thin and is given far below the passes, so ln of its density rounds coarsely.
test "a pass that's just over the limit overheats, even when its roundings all lean one way" {
  thin = Mission {
    craft: Craft {
      mass_kg: 284.52655,
      area_m2: 1581.4088,
      heating_limit_w_cm2: 0.0004245583,
      fuel_kg: 26.78963,
      specific_impulse_s: 97.460785,
    },
    air: Air {
      density_kg_m3: 1.0,
      at_altitude_km: 42.957924,
      scale_height_km: 6.217425,
      top_km: 816.8424,
      pass_scatter: 0.73101115,
      campaign_scatter: 0.008215902,
    },
    plan: Plan {
      start_periapsis_km: 196.74425,
      start_apoapsis_km: 52424.668,
      target_apoapsis_km: 50400.0,
      max_weeks: 4.5972986,
      max_correction_km: 100.0,
    },
  }

  expect_same_report(thin, [Band { low: 0.00028350318, high: 0.00029405992 }], 15046983, 19, 95)
}

test "bands that are too close to tell apart are flown in full, so the first wins a tie" {
  var mission = samples.short_mission()
  mission.plan.max_correction_km = each(0.0, 1e-6)
  all = [band, Band { low: 0.05, high: 0.1 }, band]
  expect run(mission, all, 1, 20, 100) == all.map(it => trial.run(mission, it, 1, 20))
}

test "a saving that equals what a change is worth, or is a hair more, is judged by full flights" {
  mission = samples.short_mission()
  all = [Band { low: 0.05, high: 0.1 }, band]
  seed = each(1..=3)
  full = all.map(it => trial.run(mission, it, seed, 20))
  saving = full[0].tally.mean_weeks() - full[1].tally.mean_weeks()
  (worth, expected) = each((saving, 0), (saving.nextafter(0.0), 1))
  current = Current { at: 0, worth }
  expect choice.recommend(run(mission, all, seed, 20, 100, current), 100, current) == expected
}

test "naming a current band changes no band's numbers" (seed: Int) {
  set_time_limit(120s)
  var rng = random.new(seed)
  (mission, drawn) = samples.any_likely_mission(edit rng, 40.0)
  all = [drawn, Band { ..drawn, high: drawn.high * samples.between(edit rng, 1.0, 2.0) }]
  (campaigns, current) = (1 + rng.below(48), Current { at: rng.below(2), worth: 0.0 })

  // The second band is either one of those compared, or is only flown as the current one.
  compared = all[..if current.at == 1 { 1 + rng.below(2) } else { 2 }]
  named = run(mission, all, seed, campaigns, 100, current)
  expect report_on(mission, named[..compared.size], 100)
    == report_on(mission, run(mission, compared, seed, campaigns, 100), 100)
}

fn estimate_of(weeks: F64, fuel: F64, overheated: Size = 0) -> Estimate {
  tally = Tally { finished: 10, overheated, total_weeks: 10.0 * weeks, total_fuel: 10.0 * fuel }
  Estimate { tally, weeks_error: 0.1, fuel_error: 0.1 }
}

// A band whose mean may be 0.01 weeks to either side of this.
fn about(weeks: F64, overheated: Size = 0) -> Finding {
  :estimated(estimate_of(weeks, 1.0, overheated))
}

test "a mean is settled once its whole range prints the same" {
  expect is_settled(estimate_of(15.13, 13.87))
  expect not is_settled(estimate_of(15.145, 13.87))
  expect not is_settled(estimate_of(15.13, 13.855))
  expect is_settled(Estimate { tally: Tally { crashed: 3 } })
}

test "only acceptable bands can tie for the quickest" {
  (quick, near, slow) = (about(15.0), about(15.015), about(15.03))
  expect tied_for_quickest([near, slow, quick], 1) == [0, 2]
  expect tied_for_quickest([quick, slow, about(15.0, overheated: 1)], 1).is_empty()
}

test "a band that was flown in full ties with an estimate that could be as quick" {
  flown = Finding.flown(estimate_of(15.0, 1.0).tally)
  expect tied_for_quickest([flown, about(15.005)], 1) == [0, 1]
  expect tied_for_quickest([flown, about(15.015)], 1).is_empty()
}

test "only a saving that could be on either side of what a change is worth needs full flights" {
  all = [about(17.0), about(15.0), about(16.0)]
  expect tied_with_worth(all, 1, Current { at: 0, worth: each(1.985, 2.0, 2.015) }) == [1, 0]
  expect tied_with_worth(all, 1, Current { at: 0, worth: each(1.0, 1.975, 2.025) }).is_empty()
}

test "no saving needs full flights if there's no current band, or it's the quickest or too risky" {
  all = [about(15.0), about(16.0, overheated: 1)]
  expect tied_with_worth(all, 1, none).is_empty()
  expect tied_with_worth(all, 1, Current { at: 0, worth: 0.0 }).is_empty()
  expect tied_with_worth(all, 1, Current { at: 1, worth: 1.0 }).is_empty()
}

test "a sample settles a mean whose bound is too wide, unless it's far too wide" {
  set_time_limit(120s)
  mission = samples.short_mission()
  estimate = survey.run(mission, [band], 1, 3 * first_sample)[0] else panic("it's covered")
  (full, finished) =
    (trial.run(mission, band, 1, 3 * first_sample).tally, F64(estimate.tally.finished))

  wide = Estimate { ..estimate, fuel_error: 0.051 * finished }
  settled = settle(wide, mission, band, 1) else panic("the sample narrows it enough")
  expect (settled.total_fuel - full.total_fuel).abs() < 0.18 * estimate.fuel_error
  expect (settled.total_weeks - full.total_weeks).abs()
    < (estimate.tally.total_weeks - full.total_weeks).abs()
  expect settle(Estimate { ..estimate, fuel_error: finished }, mission, band, 1) is none
}
