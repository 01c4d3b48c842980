import ./bands { Band }
import ./trial { Tally }
import /test/support/samples

fn report_on(tally: Tally, allowed: Percent, min_hours: F64 = 0.0) -> Text {
  trials = [Trial { band: Band { low: 0.1, high: 0.3 }, tally }]
  mission = samples.with_minimum(samples.orbiter(), min_hours)
  text(mission, trials, choice.recommend(trials, allowed), allowed)
}

test "each number is in its own column" {
  tally = Tally {
    finished: 90,
    overheated: 1,
    out_of_fuel: 2,
    crashed: 3,
    out_of_time: 4,
    total_weeks: 1800.0,
    most_weeks: 25.0,
    total_fuel: 45.0,
    most_fuel: 12.0,
  }

  expect report_on(tally, 1.5) == """
    band     weeks  weeks  fuel kg  fuel kg             over-  out of           out of
    W/cm²     mean  worst     mean    worst  finished  heated    fuel  crashed    time
    0.1:0.3   20.0   25.0    0.500     12.0    90.00%   1.00%   2.00%    3.00%   4.00%  too risky

    No band is recommended: each failed in more than the allowed 1.5% of its campaigns.
    Other bands may do: try ones hotter than 0.1:0.3, with -b.

    """
}

test "a band that never finished has no weeks or fuel" {
  lines = report_on(Tally { crashed: 5 }, 100).lines().map(line => line.words().list().join(" "))
  expect lines[2] == "0.1:0.3 - - - - 0 0 0 100% 0 too risky"
  expect lines[4] == "No band is recommended: no campaign finished."
}

test "a walk-out's two columns follow the fuel" {
  tally = Tally {
    finished: 90,
    crashed: 10,
    total_weeks: 1800.0,
    most_weeks: 25.0,
    total_fuel: 45.0,
    most_fuel: 12.0,
    total_walk_out_days: 22.5,
    least_lifetime_hours: 31.26,
  }

  expect report_on(tally, 1.5, 48.0) == """
    band     weeks  weeks  fuel kg  fuel kg   walk-out     lifetime             over-  out of           out of
    W/cm²     mean  worst     mean    worst  mean days  worst hours  finished  heated    fuel  crashed    time
    0.1:0.3   20.0   25.0    0.500     12.0      0.250         31.3    90.00%       0       0   10.00%       0  too risky

    No band is recommended: each failed in more than the allowed 1.5% of its campaigns.
    Other bands may do: try ones cooler than 0.1:0.3, with -b.

    """
}
