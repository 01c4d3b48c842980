import ./bands { Band }

fn trial_of(finished: Size, overheated: Size, weeks: F64, fuel: F64 = 10.0) -> Trial {
  (total_weeks, total_fuel) = (weeks * F64(finished), fuel * F64(finished))
  tally = Tally { finished, overheated, total_weeks, total_fuel }
  Trial { band: Band { low: 0.1, high: 0.2 }, tally }
}

test "the quickest band that's safe enough wins" {
  trials = [trial_of(1000, 0, 30.0), trial_of(989, 11, 10.0), trial_of(990, 10, 20.0)]
  expect recommend(trials, 0) == 0
  expect recommend(trials, 0.9999) == 0
  expect recommend(trials, 1) == 2
  expect recommend(trials, 1.1) == 1
}

test "fuel breaks a tie, and then the order" {
  expect recommend([trial_of(9, 0, 20.0, 12.0), trial_of(9, 0, 20.0, 11.0)], 1) == 1
  expect recommend([trial_of(9, 0, 20.0), trial_of(9, 0, 20.0)], 1) == 0
}

test "there may be nothing to recommend" {
  expect recommend([], 100) is none
  expect recommend([trial_of(0, 10, 0.0), trial_of(0, 0, 0.0)], 100) is none
  expect recommend([trial_of(999_999, 1, 5.0)], 0) is none
}

type Few = Int where 0 <= it <= 3

test "it agrees with sorting the bands that are safe enough" (rows: List<(Few, Few, Few, Few)>) {
  trials = rows.map(((finished, failed, weeks, fuel)) => {
    trial_of(finished, failed, F64(weeks), F64(fuel))
  })

  var ranked = List<(Int, Int, Int)>()
  for at, (finished, failed, weeks, fuel) in rows {
    if finished > 0 and failed <= finished { ranked.push((weeks, fuel, at)) }
  }

  expect recommend(trials, 50).map(at => Int(at)) == ranked.sorted().first().map(it => it.2)
}

test "the current band stays unless the quickest saves more than a change is worth" {
  trials = [trial_of(8, 0, 20.5), trial_of(8, 0, 20.0), trial_of(8, 0, 21.5)]
  expect recommend(trials, 1, Current { at: 2, worth: each(1.5, 100.0) }) == 2
  expect recommend(trials, 1, Current { at: 2, worth: each(0.0, F64(1.5).nextafter(0.0)) }) == 1
  expect recommend(trials, 1, Current { at: 1, worth: 0.0 }) == 1
}

test "the saving is between means that aren't rounded" {
  expect recommend([trial_of(8, 0, 19.96), trial_of(8, 0, 21.04)], 1, Current { at: 1, worth: 1.0 })
    == 0
  expect recommend([trial_of(8, 0, 19.94), trial_of(8, 0, 20.96)], 1, Current {
    at: 1,
    worth: 1.05,
  }) == 1
}

test "less fuel or an earlier row doesn't unseat the current band" {
  trials = [trial_of(9, 0, 20.0, each(5.0, 10.0)), trial_of(9, 0, 20.0, 10.0)]
  expect recommend(trials, 1, Current { at: 1, worth: 0.0 }) == 1
}

test "a current band that won't do is left, even for a slower one" {
  risky = each(trial_of(98, 2, 10.0), trial_of(98, 2, 20.5), trial_of(0, 100, 0.0))
  expect recommend([risky, trial_of(99, 1, 20.0)], 1, Current { at: 0, worth: 100.0 }) == 1
  expect recommend([risky], 1, Current { at: 0, worth: 100.0 }) is none
}

test "with a current band it agrees with asking whether any safe band is worth a change" (
  now: (Few, Few, Few, Few),
  others: List<(Few, Few, Few, Few)>,
  worth: Few,
) {
  rows = others + [now]
  trials = rows.map(((finished, failed, weeks, fuel)) => {
    trial_of(finished, failed, F64(weeks), F64(fuel))
  })

  is_safe = rows.map(((finished, failed, _, _)) => finished > 0 and failed <= finished)
  var stays = is_safe[others.size]
  for at, (_, _, weeks, _) in rows {
    if is_safe[at] and now.2 - weeks > worth { stays = false }
  }

  expected: Size? = if stays { others.size } else { recommend(trials, 50) }
  expect recommend(trials, 50, Current { at: others.size, worth: F64(worth) }) == expected
}

test "the ceiling is Wilson's" {
  expect failure_ceiling(trial_of(100, 0, 1.0).tally).is_near(2.635, 0.001)
  expect failure_ceiling(trial_of(990, 10, 1.0).tally).is_near(1.665, 0.002)
  expect failure_ceiling(trial_of(0, 10, 1.0).tally).is_near(100.0, 1e-9)
}
