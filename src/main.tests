// These tests run the real main on a simulated machine.
import json
import server/scenarios { CommandResult, run_command, start_command, write_file }
import ./mission { Plan }
import /test/support/samples

fn with_tool(scene: fn()) {
  scenarios.run(main, autostart: false, () => {
    write_file("short.json", json.encode(samples.short_mission()))
    scene()
  })
}

test "it compares the bands, and says how low to dip" with scenarios {
  with_tool(() => {
    stdout = """
      band      weeks  weeks  fuel kg  fuel kg             over-  out of           out of
      W/cm²      mean  worst     mean    worst  finished  heated    fuel  crashed    time
      0.05:0.1  0.301  0.331     11.9     13.6      100%       0       0        0       0
      0.1:0.2   0.171  0.190     12.1     13.1      100%       0       0        0       0  recommended
      0.5:0.6   0.092  0.108     13.7     14.4    17.50%  70.00%       0   12.50%       0  too risky

      Recommended: keep each pass's peak heating from 0.1 to 0.2 W/cm².
      That takes 0.171 weeks and 12.1 kg of fuel on average.
      It failed in 0 of 40 campaigns, and 10% may fail.

      How low to dip, in km, if the air is at its median:
      apoapsis  no higher than  no lower than  fails below
          1000           105.3          100.5         92.9
           819           105.1          100.3         92.8
           671           104.9          100.2         92.8
           549           104.8          100.1         92.8
           450           104.8          100.1         93.0
      The failures were counted for a first pass at 110 km. Don't start lower without a new run.

      """
    expect run_command("short.json -n 40 -b 0.05:0.1 -b 0.1:0.2 -b 0.5:0.6 --allow 10")
      == CommandResult { stdout }
  })
}

test "without bands it compares the usual ones, and a seed repeats its answer" with scenarios {
  with_tool(() => {
    first = run_command("short.json -n 3")
    expect first.stdout.lines().count(line => line.starts_with("0.")) == 14
    expect run_command("short.json -n 3 --seed 1") == first
    expect run_command("short.json -n 3 --seed 2") != first
  })
}

test "it exits with 1 if no band will do" with scenarios {
  with_tool(() => {
    result = run_command("short.json -n 20 -b 0.5:0.6")
    expect result.exit_code == 1
    expect result.stdout.contains("No band is recommended")
    expect not result.stdout.contains("How low")
  })
}

fn refused(message: Str) -> CommandResult {
  CommandResult { exit_code: 2, stderr: "skim: {message}\n" }
}

test "it exits with 2 for bad input" with scenarios {
  with_tool(() => {
    expect run_command("x") == refused(`"x": no such file or folder`)
    expect run_command("-", input: "\{}") == refused(`"craft": is needed`)
    (option, value) = each(
      ("--campaigns", "0"),
      ("--campaigns", "9223372036854775807"),
      ("--band", "0.3:0.1"),
      ("--allow", "101"),
      ("--allow", "-1"),
    )
    result = run_command("short.json {option} {value}")
    expect result.exit_code == 2 and result.stdout == "" and result.stderr.contains(option)
  })
}

test "it exits with 3 if its output is lost" with scenarios {
  with_tool(() => {
    process = start_command("short.json -n 1")
    process.close_output()
    expect process.wait_for_exit(1m) == 3
  })
}

fn expect_steady_report(
  plan: Plan,
  options: Str,
  stdout: Str,
  exit_code: u8 = 0,
  fuel_kg: F32 = 25.0,
) {
  with_tool(() => {
    var given = samples.steady_mission(plan)
    given.craft.fuel_kg = fuel_kg
    write_file("mission.json", json.encode(given))
    expect run_command("mission.json -n 1000 {options}") == CommandResult { exit_code, stdout }
  })
}

test "a walk-out saves a hot band that would crash on the way to a low orbit" with scenarios {
  plan = Plan {
    start_periapsis_km: 110.0,
    start_apoapsis_km: 2900.0,
    target_apoapsis_km: 300.0,
    max_weeks: 10.0,
    min_lifetime_hours: 48.0,
  }

  stdout = """
    band       weeks  weeks  fuel kg  fuel kg   walk-out     lifetime             over-  out of           out of
    W/cm²       mean  worst     mean    worst  mean days  worst hours  finished  heated    fuel  crashed    time
    0.075:0.3    1.7    1.7     11.5     11.5        3.5         41.2      100%       0       0        0       0
    0.15:0.4     1.1    1.1     12.5     12.5        4.3         41.1      100%       0       0        0       0  recommended

    Recommended: keep each pass's peak heating from 0.15 to 0.4 W/cm².
    That takes 1.1 weeks and 12.5 kg of fuel on average.
    It failed in 0 of 1,000 campaigns, and 1% may fail.
    Once the lifetime is under 48 hours, only raise the periapsis.

    How low to dip, in km, if the air is at its median:
    apoapsis  no higher than  no lower than  fails below
        2900           103.9           97.1         94.3
        1645           103.1           98.9         93.4  walk-out
         933               -          104.5         92.9  walk-out
         529               -          111.6         92.8  walk-out
         300               -          122.3        100.2  walk-out
    The failures were counted for a first pass at 110 km. Don't start lower without a new run.

    """
  expect_steady_report(plan, "-b 0.075:0.3 -b 0.15:0.4", stdout)
}

test "a minimum of 0 is no walk-out" with scenarios {
  plan = Plan {
    start_periapsis_km: 110.0,
    start_apoapsis_km: 2900.0,
    target_apoapsis_km: 300.0,
    max_weeks: 10.0,
    min_lifetime_hours: 0.0,
  }

  stdout = """
    band       weeks  weeks  fuel kg  fuel kg             over-  out of           out of
    W/cm²       mean  worst     mean    worst  finished  heated    fuel  crashed    time
    0.075:0.3    1.3    1.3     11.7     11.7      100%       0       0        0       0  recommended
    0.15:0.4       -      -        -        -         0       0       0     100%       0  too risky

    Recommended: keep each pass's peak heating from 0.075 to 0.3 W/cm².
    That takes 1.3 weeks and 11.7 kg of fuel on average.
    It failed in 0 of 1,000 campaigns, and 1% may fail.

    How low to dip, in km, if the air is at its median:
    apoapsis  no higher than  no lower than  fails below
        2900           108.8           99.1         94.3
        1645           107.9           98.2         93.4
         933           107.2           97.6         92.9
         529           106.8           97.4         92.8
         300           106.7          100.2        100.2
    The failures were counted for a first pass at 110 km. Don't start lower without a new run.

    """
  expect_steady_report(plan, "-b 0.075:0.3 -b 0.15:0.4", stdout)
}

test "a minimum that's never reached adds the columns and the advice, and changes no flight"
    with scenarios {
  plan = Plan {
    start_periapsis_km: 110.0,
    start_apoapsis_km: 2900.0,
    target_apoapsis_km: 750.0,
    max_weeks: 10.0,
    min_lifetime_hours: 2.0,
  }

  stdout = """
    band      weeks  weeks  fuel kg  fuel kg   walk-out     lifetime             over-  out of           out of
    W/cm²      mean  worst     mean    worst  mean days  worst hours  finished  heated    fuel  crashed    time
    0.15:0.4  0.643  0.643     11.8     11.8      0.000         14.2      100%       0       0        0       0  recommended

    Recommended: keep each pass's peak heating from 0.15 to 0.4 W/cm².
    That takes 0.643 weeks and 11.8 kg of fuel on average.
    It failed in 0 of 1,000 campaigns, and 1% may fail.
    Once the lifetime is under 2 hours, only raise the periapsis.

    How low to dip, in km, if the air is at its median:
    apoapsis  no higher than  no lower than  fails below
        2900           103.9           97.1         94.3
        2068           103.4           96.6         93.7
        1475           102.9           96.1         93.3
        1052           102.5           95.7         93.0
         750           102.2           95.5         92.8
    The failures were counted for a first pass at 110 km. Don't start lower without a new run.

    """
  expect_steady_report(plan, "-b 0.15:0.4", stdout)
}

test "a walk-out can begin after the first pass" with scenarios {
  plan = Plan {
    start_periapsis_km: 98.0,
    start_apoapsis_km: 1350.0,
    target_apoapsis_km: 400.0,
    max_weeks: 10.0,
    max_correction_km: 10.0,
    min_lifetime_hours: 36.5,
  }

  stdout = """
    band       weeks  weeks  fuel kg  fuel kg   walk-out     lifetime             over-  out of           out of
    W/cm²       mean  worst     mean    worst  mean days  worst hours  finished  heated    fuel  crashed    time
    0.02:0.08  0.579  0.579     11.8     11.8        4.0         30.0      100%       0       0        0       0
    0.075:0.3  0.330  0.330     11.8     11.8        2.2         29.5      100%       0       0        0       0  recommended

    Recommended: keep each pass's peak heating from 0.075 to 0.3 W/cm².
    That takes 0.330 weeks and 11.8 kg of fuel on average.
    It failed in 0 of 1,000 campaigns, and 1% may fail.
    Once the lifetime is under 36.5 hours, only raise the periapsis.

    How low to dip, in km, if the air is at its median:
    apoapsis  no higher than  no lower than  fails below
        1350           107.6           98.9         93.2  walk-out
         996           107.3          102.0         92.9  walk-out
         735           107.0          105.4         92.8  walk-out
         542               -          109.4         92.8  walk-out
         400               -          114.3         94.7  walk-out
    The failures were counted for a first pass at 98 km. Don't start lower without a new run.

    """
  expect_steady_report(plan, "-b 0.02:0.08 -b 0.075:0.3", stdout)
}

test "the largest correction limits a walk-out's burns" with scenarios {
  plan = Plan {
    start_periapsis_km: 104.0,
    start_apoapsis_km: 900.0,
    target_apoapsis_km: 400.0,
    max_weeks: 10.0,
    max_correction_km: 0.25,
    min_lifetime_hours: 48.0,
  }

  stdout = """
    band       weeks  weeks  fuel kg  fuel kg   walk-out     lifetime             over-  out of           out of
    W/cm²       mean  worst     mean    worst  mean days  worst hours  finished  heated    fuel  crashed    time
    0.075:0.3  0.186  0.186     11.0     11.0        1.2         10.2      100%       0       0        0       0  recommended

    Recommended: keep each pass's peak heating from 0.075 to 0.3 W/cm².
    That takes 0.186 weeks and 11.0 kg of fuel on average.
    It failed in 0 of 1,000 campaigns, and 1% may fail.
    Once the lifetime is under 48 hours, only raise the periapsis.

    How low to dip, in km, if the air is at its median:
    apoapsis  no higher than  no lower than  fails below
         900           107.2          104.9         92.9  walk-out
         735               -          107.2         92.8  walk-out
         600               -          109.8         92.8  walk-out
         490               -          112.7         92.9  walk-out
         400               -          116.1         94.7  walk-out
    The failures were counted for a first pass at 104 km. Don't start lower without a new run.

    """
  expect_steady_report(plan, "-b 0.075:0.3", stdout)
}

test "a walk-out's time counts toward the deadline" with scenarios {
  plan = Plan {
    start_periapsis_km: 110.0,
    start_apoapsis_km: 3400.0,
    target_apoapsis_km: 250.0,
    max_weeks: 1.5,
    min_lifetime_hours: 48.0,
  }

  stdout = """
    band       weeks  weeks  fuel kg  fuel kg   walk-out     lifetime             over-  out of           out of
    W/cm²       mean  worst     mean    worst  mean days  worst hours  finished  heated    fuel  crashed    time
    0.075:0.3      -      -        -        -          -            -         0       0       0        0    100%  too risky
    0.15:0.4       -      -        -        -          -            -         0       0       0        0    100%  too risky

    No band is recommended: no campaign finished.
    Other bands may do: try ones hotter than 0.075:0.3, with -b.

    """
  expect_steady_report(plan, "-b 0.075:0.3 -b 0.15:0.4", stdout, exit_code: 1)
}

test "a minimum lifetime outside 0 to 1,000 hours is bad input" with scenarios {
  with_tool(() => {
    input = samples.json_with(samples.short_mission(), "min_lifetime_hours", each("-1", "1000.5"))
    expect run_command("-", input: input)
      == refused(`"plan.min_lifetime_hours": must be 0 to 1,000 hours`)
  })
}

test "it stays with the current band if a change saves less than a week" with scenarios {
  plan = Plan {
    start_periapsis_km: 110.0,
    start_apoapsis_km: 3000.0,
    target_apoapsis_km: 470.0,
    max_weeks: 10.0,
  }

  stdout = """
    band       weeks  weeks  fuel kg  fuel kg             over-  out of           out of
    W/cm²       mean  worst     mean    worst  finished  heated    fuel  crashed    time
    0.075:0.3    1.4    1.4     11.3     11.3      100%       0       0        0       0  recommended
    0.15:0.4   0.711  0.711     12.2     12.2      100%       0       0        0       0

    Stay with the current band.
    Recommended: keep each pass's peak heating from 0.075 to 0.3 W/cm².
    That takes 1.4 weeks and 11.3 kg of fuel on average.
    It failed in 0 of 1,000 campaigns, and 1% may fail.

    How low to dip, in km, if the air is at its median:
    apoapsis  no higher than  no lower than  fails below
        3000           108.8           99.2         94.3
        1887           108.1           98.4         93.6
        1187           107.5           97.8         93.1
         747           107.0           97.5         92.8
         470           106.7           97.4         92.9
    The failures were counted for a first pass at 110 km. Don't start lower without a new run.

    """
  expect_steady_report(plan, "-b 0.075:0.3 -b 0.15:0.4 --current 0.075:0.3", stdout)
}

test "a current band that isn't among those given is the last row, and is left for a larger saving"
    with scenarios {
  plan = Plan {
    start_periapsis_km: 110.0,
    start_apoapsis_km: 3150.0,
    target_apoapsis_km: 460.0,
    max_weeks: 10.0,
  }

  stdout = """
    band       weeks  weeks  fuel kg  fuel kg             over-  out of           out of
    W/cm²       mean  worst     mean    worst  finished  heated    fuel  crashed    time
    0.075:0.3    1.4    1.4     11.2     11.2      100%       0       0        0       0
    0.15:0.4   0.954  0.954     11.9     11.9      100%       0       0        0       0  recommended
    0.025:0.1    2.2    2.2     10.6     10.6      100%       0       0        0       0

    Change from the current band, 0.025:0.1.
    Recommended: keep each pass's peak heating from 0.15 to 0.4 W/cm².
    That takes 0.954 weeks and 11.9 kg of fuel on average.
    It failed in 0 of 1,000 campaigns, and 1% may fail.

    How low to dip, in km, if the air is at its median:
    apoapsis  no higher than  no lower than  fails below
        3150           104.1           97.2         94.4
        1947           103.3           96.5         93.7
        1204           102.7           95.9         93.1
         744           102.2           95.5         92.8
         460           102.0           95.5         93.0
    The failures were counted for a first pass at 110 km. Don't start lower without a new run.

    """
  expect_steady_report(plan, "-b 0.075:0.3 -b 0.15:0.4 --current 0.025:0.1", stdout)
}

test "a larger --worth keeps that band" with scenarios {
  plan = Plan {
    start_periapsis_km: 110.0,
    start_apoapsis_km: 3250.0,
    target_apoapsis_km: 480.0,
    max_weeks: 10.0,
  }

  stdout = """
    band       weeks  weeks  fuel kg  fuel kg             over-  out of           out of
    W/cm²       mean  worst     mean    worst  finished  heated    fuel  crashed    time
    0.075:0.3    1.5    1.5     11.2     11.2      100%       0       0        0       0
    0.15:0.4   0.991  0.991     11.9     11.9      100%       0       0        0       0
    0.025:0.1    2.3    2.3     10.6     10.6      100%       0       0        0       0  recommended

    Stay with the current band.
    Recommended: keep each pass's peak heating from 0.025 to 0.1 W/cm².
    That takes 2.3 weeks and 10.6 kg of fuel on average.
    It failed in 0 of 1,000 campaigns, and 1% may fail.

    How low to dip, in km, if the air is at its median:
    apoapsis  no higher than  no lower than  fails below
        3250           116.6          107.0         94.5
        2015           115.8          106.2         93.7
        1249           115.2          105.5         93.1
         774           114.7          105.1         92.8
         480           114.3          104.8         92.9
    The failures were counted for a first pass at 110 km. Don't start lower without a new run.

    """
  expect_steady_report(plan, "-b 0.075:0.3 -b 0.15:0.4 --current 0.025:0.1 --worth 2.5", stdout)
}

test "the current band is found by its numbers, however they're spelled" with scenarios {
  plan = Plan {
    start_periapsis_km: 110.0,
    start_apoapsis_km: 3150.0,
    target_apoapsis_km: 460.0,
    max_weeks: 10.0,
  }

  stdout = """
    band       weeks  weeks  fuel kg  fuel kg             over-  out of           out of
    W/cm²       mean  worst     mean    worst  finished  heated    fuel  crashed    time
    0.075:0.3    1.4    1.4     11.2     11.2      100%       0       0        0       0
    0.15:0.4   0.954  0.954     11.9     11.9      100%       0       0        0       0  recommended

    Stay with the current band.
    Recommended: keep each pass's peak heating from 0.15 to 0.4 W/cm².
    That takes 0.954 weeks and 11.9 kg of fuel on average.
    It failed in 0 of 1,000 campaigns, and 1% may fail.

    How low to dip, in km, if the air is at its median:
    apoapsis  no higher than  no lower than  fails below
        3150           104.1           97.2         94.4
        1947           103.3           96.5         93.7
        1204           102.7           95.9         93.1
         744           102.2           95.5         92.8
         460           102.0           95.5         93.0
    The failures were counted for a first pass at 110 km. Don't start lower without a new run.

    """
  expect_steady_report(plan, "-b 0.075:0.3 -b 0.15:0.4 --current 0.1500:0.40 --worth 0", stdout)
}

test "it stays with a current band that comes after one that's too risky" with scenarios {
  plan = Plan {
    start_periapsis_km: 110.0,
    start_apoapsis_km: 3000.0,
    target_apoapsis_km: 470.0,
    max_weeks: 10.0,
  }

  stdout = """
    band       weeks  weeks  fuel kg  fuel kg             over-  out of           out of
    W/cm²       mean  worst     mean    worst  finished  heated    fuel  crashed    time
    0.15:0.4   0.711  0.711     12.2     12.2      100%       0       0        0       0
    0.6:0.9        -      -        -        -         0    100%       0        0       0  too risky
    0.075:0.3    1.4    1.4     11.3     11.3      100%       0       0        0       0  recommended

    Stay with the current band.
    Recommended: keep each pass's peak heating from 0.075 to 0.3 W/cm².
    That takes 1.4 weeks and 11.3 kg of fuel on average.
    It failed in 0 of 1,000 campaigns, and 1% may fail.

    How low to dip, in km, if the air is at its median:
    apoapsis  no higher than  no lower than  fails below
        3000           108.8           99.2         94.3
        1887           108.1           98.4         93.6
        1187           107.5           97.8         93.1
         747           107.0           97.5         92.8
         470           106.7           97.4         92.9
    The failures were counted for a first pass at 110 km. Don't start lower without a new run.

    """
  expect_steady_report(plan, "-b 0.15:0.4 -b 0.6:0.9 --current 0.075:0.3 --worth 0.9", stdout)
}

test "a change of band is worded the same with a walk-out" with scenarios {
  plan = Plan {
    start_periapsis_km: 110.0,
    start_apoapsis_km: 2900.0,
    target_apoapsis_km: 300.0,
    max_weeks: 10.0,
    min_lifetime_hours: 48.0,
  }

  stdout = """
    band       weeks  weeks  fuel kg  fuel kg   walk-out     lifetime             over-  out of           out of
    W/cm²       mean  worst     mean    worst  mean days  worst hours  finished  heated    fuel  crashed    time
    0.15:0.4     1.1    1.1     12.5     12.5        4.3         41.1      100%       0       0        0       0  recommended
    0.075:0.3    1.7    1.7     11.5     11.5        3.5         41.2      100%       0       0        0       0

    Change from the current band, 0.075:0.3.
    Recommended: keep each pass's peak heating from 0.15 to 0.4 W/cm².
    That takes 1.1 weeks and 12.5 kg of fuel on average.
    It failed in 0 of 1,000 campaigns, and 1% may fail.
    Once the lifetime is under 48 hours, only raise the periapsis.

    How low to dip, in km, if the air is at its median:
    apoapsis  no higher than  no lower than  fails below
        2900           103.9           97.1         94.3
        1645           103.1           98.9         93.4  walk-out
         933               -          104.5         92.9  walk-out
         529               -          111.6         92.8  walk-out
         300               -          122.3        100.2  walk-out
    The failures were counted for a first pass at 110 km. Don't start lower without a new run.

    """
  expect_steady_report(plan, "-b 0.15:0.4 --current 0.075:0.3 --worth 0.25", stdout)
}

test "a current band that's out of order is bad input, and so is --worth without one"
    with scenarios {
  with_tool(() => {
    plan = Plan {
      start_periapsis_km: 110.0,
      start_apoapsis_km: 2900.0,
      target_apoapsis_km: 450.0,
      max_weeks: 10.0,
    }

    (options, named) = each(
      ("--current 0.3:0.075", "LOW:HIGH"),
      ("--worth 2", "--current"),
      ("--worth 1", "--current"),
    )
    result = run_command("- {options}", input: json.encode(samples.steady_mission(plan)))
    expect result.exit_code == 2 and result.stdout == "" and result.stderr.contains(named)
  })
}

test "--worth is 0 to 100 weeks" with scenarios {
  with_tool(() => {
    command = "short.json -n 1 -b 0.1:0.2 --current 0.05:0.1 --worth"
    expect run_command("{command} 100").stdout.contains("Stay with")
    expect run_command("{command} 0.000001").stdout.contains("Change from")
    result = run_command("{command} {each("-0.001", "100.001", "nan", "inf", "soon")}")
    expect result.exit_code == 2 and result.stdout == "" and result.stderr.contains("--worth")
  })
}

// Returns the table's rows, without their padding or the mark of the recommended one.
fn rows_of(result: CommandResult) -> List<Text> {
  result.stdout.lines()
    .filter(line => line.starts_with("0."))
    .map(line => line.words().filter(word => word != "recommended").join(" "))
}

test "a current band doesn't replace the usual ones, or change their numbers" with scenarios {
  with_tool(() => {
    usual = rows_of(run_command("short.json -n 3"))
    alone = rows_of(run_command("short.json -n 3 -b 0.07:0.2"))
    expect usual.size == 14 and alone.size == 1
    expect rows_of(run_command("short.json -n 3 --current 0.045:0.18")) == usual
    expect rows_of(run_command("short.json -n 3 --current 0.07:0.2")) == usual + alone
  })
}

test "the current band is the first of several with its numbers" with scenarios {
  with_tool(() => {
    result = run_command("short.json -n 3 -b 0.1:0.2 -b 0.05:0.1 -b 0.05:0.1 --current 0.05:0.1")
    expect rows_of(result).size == 3
    expect result.stdout.lines().find_where(line => line.ends_with("recommended")) == 3
  })
}

test "it changes from a current band that's too risky, though that's the quickest" with scenarios {
  with_tool(() => {
    result = run_command("short.json -n 40 -b 0.1:0.2 --current 0.5:0.6 --worth 100")
    lines = result.stdout.lines()
    expect result.exit_code == 0
    expect lines[2].ends_with("recommended") and lines[3].ends_with("too risky")
    expect lines[5] == "The current band, 0.5:0.6, is too risky."
    expect lines[6] == "Change from the current band, 0.5:0.6."
    expect lines[7] == "Recommended: keep each pass's peak heating from 0.1 to 0.2 W/cm²."
  })
}

test "it stays with a current band that's the only one that will do" with scenarios {
  with_tool(() => {
    result = run_command("short.json -n 40 -b 0.5:0.6 --current 0.1:0.2 --worth 0")
    expect result.exit_code == 0 and result.stdout.lines()[5] == "Stay with the current band."
  })
}

test "if no band will do, it says neither to stay nor to change" with scenarios {
  with_tool(() => {
    result = run_command("short.json -n 20 -b 0.5:0.6 --current 0.6:0.9")
    expect result.exit_code == 1
    unnamed = run_command("short.json -n 20 -b 0.5:0.6 -b 0.6:0.9")
    stdout = unnamed.stdout.replace("No band", "The current band, 0.6:0.9, is too risky.\nNo band")
    expect result == CommandResult { ..unnamed, stdout }
  })
}

test "the help gives both options" with scenarios {
  with_tool(() => {
    help = run_command("--help").stdout
    expect help.contains("--current LOW:HIGH") and help.contains("--worth WEEKS")
  })
}

test "the report ends with the altitude that its failures were counted from" with scenarios {
  plan = Plan {
    start_periapsis_km: 112.5,
    start_apoapsis_km: 3000.0,
    target_apoapsis_km: 470.0,
    max_weeks: 10.0,
  }

  stdout = """
    band       weeks  weeks  fuel kg  fuel kg             over-  out of           out of
    W/cm²       mean  worst     mean    worst  finished  heated    fuel  crashed    time
    0.075:0.6    1.3    1.3     11.6     11.6      100%       0       0        0       0  recommended

    Recommended: keep each pass's peak heating from 0.075 to 0.6 W/cm².
    That takes 1.3 weeks and 11.6 kg of fuel on average.
    It failed in 0 of 1,000 campaigns, and 1% may fail.

    How low to dip, in km, if the air is at its median:
    apoapsis  no higher than  no lower than  fails below
        3000           108.8           94.3         94.3
        1887           108.1           93.6         93.6
        1187           107.5           93.1         93.1
         747           107.0           92.8         92.8
         470           106.7           92.9         92.9
    The failures were counted for a first pass at 112.5 km. Don't start lower without a new run.

    """
  expect_steady_report(plan, "-b 0.075:0.6", stdout)
}

test "it warns of a band that the craft can't steer to" with scenarios {
  plan = Plan {
    start_periapsis_km: 106.0,
    start_apoapsis_km: 3000.0,
    target_apoapsis_km: 470.0,
    max_weeks: 10.0,
    max_correction_km: 0.0,
  }

  stdout = """
    band       weeks  weeks  fuel kg  fuel kg             over-  out of           out of
    W/cm²       mean  worst     mean    worst  finished  heated    fuel  crashed    time
    0.03:0.06    1.2    1.2     11.1     11.1      100%       0       0        0       0  recommended
    0.075:0.3    1.2    1.2     11.1     11.1      100%       0       0        0       0

    Recommended: keep each pass's peak heating from 0.03 to 0.06 W/cm².
    That takes 1.2 weeks and 11.1 kg of fuel on average.
    It failed in 0 of 1,000 campaigns, and 1% may fail.
    Careful: in the median air most passes miss this band, so its numbers aren't for flying inside it.

    How low to dip, in km, if the air is at its median:
    apoapsis  no higher than  no lower than  fails below
        3000           115.2          110.4         94.3
        1887           114.5          109.6         93.6
        1187           113.8          109.0         93.1
         747           113.4          108.6         92.8
         470           113.1          108.3         92.9
    The failures were counted for a first pass at 106 km. Don't start lower without a new run.

    """
  expect_steady_report(plan, "-b 0.03:0.06 -b 0.075:0.3", stdout)
}

test "it warns of a band that goes over the heating limit" with scenarios {
  plan = Plan {
    start_periapsis_km: 110.0,
    start_apoapsis_km: 3250.0,
    target_apoapsis_km: 470.0,
    max_weeks: 10.0,
  }

  stdout = """
    band     weeks  weeks  fuel kg  fuel kg             over-  out of           out of
    W/cm²     mean  worst     mean    worst  finished  heated    fuel  crashed    time
    0.2:0.7  0.668  0.668     12.6     12.6      100%       0       0        0       0  recommended

    Recommended: keep each pass's peak heating from 0.2 to 0.7 W/cm².
    That takes 0.668 weeks and 12.6 kg of fuel on average.
    It failed in 0 of 1,000 campaigns, and 1% may fail.
    Careful: this band goes over the heating limit. No pass may be hotter than 0.6 W/cm².

    How low to dip, in km, if the air is at its median:
    apoapsis  no higher than  no lower than  fails below
        3250           102.1           94.5         94.5
        2004           101.3           93.7         93.7
        1236           100.7           93.1         93.1
         762           100.3           92.8         92.8
         470           100.1           92.9         92.9
    The failures were counted for a first pass at 110 km. Don't start lower without a new run.

    """
  expect_steady_report(plan, "-b 0.2:0.7", stdout)
}

test "that warning comes before the one for a missed band, and the walk-out's line after both"
    with scenarios {
  plan = Plan {
    start_periapsis_km: 106.0,
    start_apoapsis_km: 900.0,
    target_apoapsis_km: 470.0,
    max_weeks: 10.0,
    max_correction_km: 0.01,
    min_lifetime_hours: 24.0,
  }

  stdout = """
    band     weeks  weeks  fuel kg  fuel kg   walk-out     lifetime             over-  out of           out of
    W/cm²     mean  worst     mean    worst  mean days  worst hours  finished  heated    fuel  crashed    time
    0.3:0.7  0.176  0.176     10.7     10.7      0.237         12.1      100%       0       0        0       0  recommended

    Recommended: keep each pass's peak heating from 0.3 to 0.7 W/cm².
    That takes 0.176 weeks and 10.7 kg of fuel on average.
    It failed in 0 of 1,000 campaigns, and 1% may fail.
    Careful: this band goes over the heating limit. No pass may be hotter than 0.6 W/cm².
    Careful: in the median air most passes miss this band, so its numbers aren't for flying inside it.
    Once the lifetime is under 24 hours, only raise the periapsis.

    How low to dip, in km, if the air is at its median:
    apoapsis  no higher than  no lower than  fails below
         900               -          100.4         92.9  walk-out
         765               -          102.2         92.8  walk-out
         650               -          104.2         92.8  walk-out
         553               -          106.4         92.8  walk-out
         470               -          108.8         92.9  walk-out
    The failures were counted for a first pass at 106 km. Don't start lower without a new run.

    """
  expect_steady_report(plan, "-b 0.3:0.7", stdout)
}

test "a refusal says which way to look for other bands" with scenarios {
  plan = Plan {
    start_periapsis_km: 110.0,
    start_apoapsis_km: 3000.0,
    target_apoapsis_km: 470.0,
    max_weeks: 10.0,
  }

  stdout = """
    band       weeks  weeks  fuel kg  fuel kg             over-  out of           out of
    W/cm²       mean  worst     mean    worst  finished  heated    fuel  crashed    time
    0.075:0.3      -      -        -        -         0       0    100%        0       0  too risky
    0.6:0.9        -      -        -        -         0    100%       0        0       0  too risky

    No band is recommended: no campaign finished.
    Other bands may do: try ones wider than 0.075:0.3, with -b.

    """
  expect_steady_report(plan, "-b 0.075:0.3 -b 0.6:0.9", stdout, exit_code: 1, fuel_kg: 5.0)
}

test "it says that the current band is too risky before it says to change" with scenarios {
  plan = Plan {
    start_periapsis_km: 110.0,
    start_apoapsis_km: 3000.0,
    target_apoapsis_km: 470.0,
    max_weeks: 10.0,
  }

  stdout = """
    band       weeks  weeks  fuel kg  fuel kg             over-  out of           out of
    W/cm²       mean  worst     mean    worst  finished  heated    fuel  crashed    time
    0.075:0.3    1.4    1.4     11.3     11.3      100%       0       0        0       0  recommended
    0.6:0.9        -      -        -        -         0    100%       0        0       0  too risky

    The current band, 0.6:0.9, is too risky.
    Change from the current band, 0.6:0.9.
    Recommended: keep each pass's peak heating from 0.075 to 0.3 W/cm².
    That takes 1.4 weeks and 11.3 kg of fuel on average.
    It failed in 0 of 1,000 campaigns, and 1% may fail.

    How low to dip, in km, if the air is at its median:
    apoapsis  no higher than  no lower than  fails below
        3000           108.8           99.2         94.3
        1887           108.1           98.4         93.6
        1187           107.5           97.8         93.1
         747           107.0           97.5         92.8
         470           106.7           97.4         92.9
    The failures were counted for a first pass at 110 km. Don't start lower without a new run.

    """
  expect_steady_report(plan, "-b 0.075:0.3 --current 0.6:0.9", stdout)
}

test "and before it says that no band is recommended" with scenarios {
  plan = Plan {
    start_periapsis_km: 110.0,
    start_apoapsis_km: 3000.0,
    target_apoapsis_km: 470.0,
    max_weeks: 10.0,
  }

  stdout = """
    band     weeks  weeks  fuel kg  fuel kg             over-  out of           out of
    W/cm²     mean  worst     mean    worst  finished  heated    fuel  crashed    time
    0.6:0.9      -      -        -        -         0    100%       0        0       0  too risky
    0.7:0.8      -      -        -        -         0    100%       0        0       0  too risky

    The current band, 0.7:0.8, is too risky.
    No band is recommended: no campaign finished.
    Other bands may do: try ones cooler than 0.6:0.9, with -b.

    """
  expect_steady_report(plan, "-b 0.6:0.9 --current 0.7:0.8", stdout, exit_code: 1)
}
