import ./bands { Band }

fn trial_of(finished: Size, overheated: Size, weeks: F64, fuel: F64 = 10.0) -> Trial {
  (total_weeks, total_fuel) = (weeks * F64(finished), fuel * F64(finished))
  tally = Tally { finished, overheated, total_weeks, total_fuel }
  Trial { band: Band { low: 0.1, high: 0.2 }, tally }
}

test "the quickest band that's safe enough wins" {
  trials = [trial_of(1000, 0, 30.0), trial_of(989, 11, 10.0), trial_of(990, 10, 20.0)]
  expect recommend(trials, 0) == 0
  expect recommend(trials, 0.9999) == 0
  expect recommend(trials, 1) == 2
  expect recommend(trials, 1.1) == 1
}

test "fuel breaks a tie, and then the order" {
  expect recommend([trial_of(9, 0, 20.0, 12.0), trial_of(9, 0, 20.0, 11.0)], 1) == 1
  expect recommend([trial_of(9, 0, 20.0), trial_of(9, 0, 20.0)], 1) == 0
}

test "there may be nothing to recommend" {
  expect recommend([], 100) is none
  expect recommend([trial_of(0, 10, 0.0), trial_of(0, 0, 0.0)], 100) is none
  expect recommend([trial_of(999_999, 1, 5.0)], 0) is none
}

type Few = Int where 0 <= it <= 3

test "it agrees with sorting the bands that are safe enough" (rows: List<(Few, Few, Few, Few)>) {
  trials = rows.map(((finished, failed, weeks, fuel)) => {
    trial_of(finished, failed, F64(weeks), F64(fuel))
  })

  var ranked = List<(Int, Int, Int)>()
  for at, (finished, failed, weeks, fuel) in rows {
    if finished > 0 and failed <= finished { ranked.push((weeks, fuel, at)) }
  }

  expect recommend(trials, 50).map(at => Int(at)) == ranked.sorted().first().map(it => it.2)
}

test "the ceiling is Wilson's" {
  expect failure_ceiling(trial_of(100, 0, 1.0).tally).is_near(2.635, 0.001)
  expect failure_ceiling(trial_of(990, 10, 1.0).tally).is_near(1.665, 0.002)
  expect failure_ceiling(trial_of(0, 10, 1.0).tally).is_near(100.0, 1e-9)
}
