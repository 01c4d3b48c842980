import /test/support/samples

fn report_on(tally: Tally, allowed: Percent) -> Text {
  trials = [Trial { band: Band { low: 0.1, high: 0.3 }, tally }]
  text(samples.orbiter(), trials, choice.recommend(trials, allowed), allowed)
}

test "each number is in its own column" {
  tally = Tally {
    finished: 90,
    overheated: 1,
    out_of_fuel: 2,
    crashed: 3,
    out_of_time: 4,
    total_weeks: 1800.0,
    most_weeks: 25.0,
    total_fuel: 45.0,
    most_fuel: 12.0,
  }

  expect report_on(tally, 1.5) == """
    band     weeks  weeks  fuel kg  fuel kg             over-  out of           out of
    W/cm²     mean  worst     mean    worst  finished  heated    fuel  crashed    time
    0.1:0.3   20.0   25.0    0.500     12.0    90.00%   1.00%   2.00%    3.00%   4.00%  too risky

    No band is recommended: each failed in more than the allowed 1.5% of its campaigns.

    """
}

test "a band that never finished has no weeks or fuel" {
  lines = report_on(Tally { crashed: 5 }, 100).lines().map(line => line.words().list().join(" "))
  expect lines[2] == "0.1:0.3 - - - - 0 0 0 100% 0 too risky"
  expect lines[4] == "No band is recommended: no campaign finished."
}

test "a sample that's too small to be sure of gets a warning" {
  expect report_on(Tally { finished: 100 }, 1).contains("its true share may be up to 2.635%")
  expect not report_on(Tally { finished: 1000 }, 1).contains("Careful")
}

expect share(1, 1_000_000) == "<0.01%"
expect share(999_999, 1_000_000) == ">99.99%"
