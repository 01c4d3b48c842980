// These tests run the real main on a simulated machine. One that checks a whole report first
// expects the part that it's about, and then compares all of it with a file in test/expected.
import json
import server/scenarios { CommandResult, run_command, start_command, write_file }
import ./mission { Mission, Plan }
import /test/support/samples { short_mission, steady_mission }

const expected_reports = embed "../test/expected/"

const usual_plan = Plan {
  start_periapsis_km: 110.0,
  start_apoapsis_km: 3000.0,
  target_apoapsis_km: 470.0,
  max_weeks: 10.0,
}

const walk_out_plan = Plan {
  ..usual_plan,
  start_apoapsis_km: 2900.0,
  target_apoapsis_km: 300.0,
  min_lifetime_hours: 48.0,
}

fn with_tool(scene: fn()) {
  scenarios.run(main, autostart: false, () => {
    write_file("short.json", json.encode(short_mission()))
    scene()
  })
}

// Returns what the command prints. It has to exit with this code, and complain of nothing.
fn report_on(given: Mission, options: Str, exit_code: u8 = 0) -> Text {
  var report = ""
  with_tool(() => {
    write_file("mission.json", json.encode(given))
    result = run_command("mission.json {options}")
    expect result == CommandResult { exit_code, stdout: result.stdout }
    report = result.stdout
  })

  report
}

fn expected(name: Str) -> Text {
  file = expected_reports.first_where(it => it.0 == "{name}.txt") else panic("there's such a file")
  file.1.utf8() else panic("it's text")
}

// Returns the cells of a band's first row in the comparison.
fn row_for(band: Str, report: Str) -> List<Text> {
  line = report.lines().first_where(it => it.starts_with("{band} ")) else panic("it has a row")
  line.words().map(word => "{word}")
}

// Returns the table's rows, without their padding or the mark of the recommended one.
fn rows_of(result: CommandResult) -> List<Text> {
  result.stdout.lines()
    .filter(line => line.starts_with("0."))
    .map(line => line.words().filter(word => word != "recommended").join(" "))
}

// ---- Comparing bands

test "it compares the bands, and says how low to dip" with scenarios {
  report = report_on(short_mission(), "-n 40 -b 0.05:0.1 -b 0.1:0.2 -b 0.5:0.6 --allow 10")
  expect row_for("0.1:0.2", report).last() == "recommended"
  expect report.contains("How low to dip")
  expect report == expected("comparison")
}

test "without bands it compares the usual ones, and a seed repeats its answer" with scenarios {
  with_tool(() => {
    first = run_command("short.json -n 3")
    expect first.stdout.lines().count(line => line.starts_with("0.")) == 14
    expect run_command("short.json -n 3 --seed 1") == first
    expect run_command("short.json -n 3 --seed 2") != first
  })
}

test "the usual bands have tops from 20% to 80% of the limit, and two bottoms each" with scenarios {
  plan = Plan {
    ..usual_plan,
    start_periapsis_km: 104.0,
    start_apoapsis_km: 730.0,
    target_apoapsis_km: 550.0,
  }

  report = report_on(steady_mission(plan), "-n 1000")
  expect report.lines()[2].starts_with("0.03:0.12 ")
    and report.lines()[15].starts_with("0.24:0.48 ")
  expect report == expected("usual_bands")
}

test "the first of two equal bands is recommended, and never one that didn't finish"
    with scenarios {
  options = "-n 1000 --allow 100 -b 0.6:0.9 -b 0.075:0.3 -b 0.075:0.3"
  report = report_on(steady_mission(usual_plan), options)
  expect report.lines()[2].ends_with("too risky") and report.lines()[3].ends_with("recommended")
  expect report == expected("repeated_band")
}

test "a mission from standard input is flown with its own drag, impulse and top of the air"
    with scenarios {
  var given =
    steady_mission(Plan { ..usual_plan, start_apoapsis_km: 2000.0, target_apoapsis_km: 440.0 })
  given.craft.drag_coefficient = 1.9
  given.craft.specific_impulse_s = 310.0
  given.air.top_km = 170.0
  with_tool(() => {
    result = run_command("- --campaigns 1000 --band 0.075:0.3", input: json.encode(given))
    expect result.stdout.contains("That takes 0.921 weeks and 5.6 kg of fuel")
    expect result == CommandResult { stdout: expected("optional_fields") }
  })
}

test "the report ends with the altitude that its failures were counted from" with scenarios {
  plan = Plan { ..usual_plan, start_periapsis_km: 112.5 }
  report = report_on(steady_mission(plan), "-n 1000 -b 0.075:0.6")
  expect report.ends_with("a first pass at 112.5 km. Don't start lower without a new run.\n")
  expect report == expected("start_altitude")
}

// ---- Warnings

test "it warns that too few campaigns may hide a share over the allowed one" with scenarios {
  report = report_on(steady_mission(usual_plan), "-n 100 --allow 2.5 -b 0.075:0.3")
  expect report.contains("Careful: with this many campaigns, its true share may be up to 2.635%.")
  expect report == expected("small_sample")
}

test "it warns of a band that goes over the heating limit" with scenarios {
  plan = Plan { ..usual_plan, start_apoapsis_km: 3250.0 }
  report = report_on(steady_mission(plan), "-n 1000 -b 0.2:0.7")
  expect report.contains("Careful: this band goes over the heating limit.")
  expect report == expected("over_the_limit")
}

test "it warns of a band that the craft can't steer to" with scenarios {
  plan = Plan { ..usual_plan, start_periapsis_km: 106.0, max_correction_km: 0.0 }
  report = report_on(steady_mission(plan), "-n 1000 -b 0.03:0.06 -b 0.075:0.3")
  expect report.contains("Careful: in the median air most passes miss this band")
  expect report == expected("missed_band")
}

test "the heating limit's warning comes before a missed band's, and the walk-out's line after both"
    with scenarios {
  plan = Plan {
    ..usual_plan,
    start_periapsis_km: 106.0,
    start_apoapsis_km: 900.0,
    max_correction_km: 0.01,
    min_lifetime_hours: 24.0,
  }

  report = report_on(steady_mission(plan), "-n 1000 -b 0.3:0.7")
  expect report.contains("hotter than 0.6 W/cm².\nCareful: in the median air")
  expect report.contains("flying inside it.\nOnce the lifetime")
  expect report == expected("order_of_warnings")
}

// ---- When no band will do

test "it exits with 1 if no band will do" with scenarios {
  with_tool(() => {
    result = run_command("short.json -n 20 -b 0.5:0.6")
    expect result.exit_code == 1
    expect result.stdout.contains("No band is recommended")
    expect not result.stdout.contains("How low")
  })
}

test "it refuses bands that finish, but fail too often in the air that a seed picks"
    with scenarios {
  var given = short_mission()
  given.plan.start_periapsis_km = 115.0
  given.plan.max_weeks = 10.0
  report = report_on(given, "-n 2000 --seed 7 --allow 0.5 -b 0.3:0.5 -b 0.2:0.4", exit_code: 1)
  expect report.contains("each failed in more than the allowed 0.5% of its campaigns.")
  expect report == expected("seed_and_scatter")
}

test "a refusal says which way to look for other bands" with scenarios {
  var dry = steady_mission(usual_plan)
  dry.craft.fuel_kg = 5.0
  report = report_on(dry, "-n 1000 -b 0.075:0.3 -b 0.6:0.9", exit_code: 1)
  expect report.contains("try ones wider than 0.075:0.3")
  expect report == expected("hint")
}

// ---- The walk-out

// The positions of its columns in a row.
const walk_out_days = 5
const worst_lifetime = 6

test "a walk-out saves a hot band that would crash on the way to a low orbit" with scenarios {
  report = report_on(steady_mission(walk_out_plan), "-n 1000 -b 0.075:0.3 -b 0.15:0.4")
  expect row_for("0.15:0.4", report).last() == "recommended"
  expect report == expected("walk_out")
}

test "a minimum lifetime of 0 is no walk-out" with scenarios {
  plan = Plan { ..walk_out_plan, min_lifetime_hours: 0.0 }
  report = report_on(steady_mission(plan), "-n 1000 -b 0.075:0.3 -b 0.15:0.4")
  expect not report.contains("walk-out")
  expect row_for("0.15:0.4", report).last() == "risky"
  expect report == expected("walk_out_minimum_of_0")
}

test "a minimum lifetime that's never reached is still reported, and changes no flight"
    with scenarios {
  plan = Plan { ..walk_out_plan, target_apoapsis_km: 750.0, min_lifetime_hours: 2.0 }
  report = report_on(steady_mission(plan), "-n 1000 -b 0.15:0.4")
  expect row_for("0.15:0.4", report)[walk_out_days] == "0.000"
  expect report.contains("Once the lifetime is under 2 hours")
  expect report == expected("walk_out_never_begun")
}

test "a walk-out can begin after the first pass" with scenarios {
  plan = Plan {
    ..usual_plan,
    start_periapsis_km: 98.0,
    start_apoapsis_km: 1350.0,
    target_apoapsis_km: 400.0,
    max_correction_km: 10.0,
    min_lifetime_hours: 36.5,
  }

  report = report_on(steady_mission(plan), "-n 1000 -b 0.02:0.08 -b 0.075:0.3")
  expect row_for("0.075:0.3", report)[walk_out_days] == "2.2"  // of the campaign's 2.3
  expect report == expected("walk_out_from_first_pass")
}

test "the largest correction limits a walk-out's burns" with scenarios {
  plan = Plan {
    ..walk_out_plan,
    start_periapsis_km: 104.0,
    start_apoapsis_km: 900.0,
    target_apoapsis_km: 400.0,
    max_correction_km: 0.25,
  }

  report = report_on(steady_mission(plan), "-n 1000 -b 0.075:0.3")
  expect row_for("0.075:0.3", report)[worst_lifetime] == "10.2"  // of the 48 that were asked for
  expect report == expected("walk_out_small_burns")
}

test "a walk-out's time counts toward the deadline" with scenarios {
  plan = Plan {
    ..walk_out_plan,
    start_apoapsis_km: 3400.0,
    target_apoapsis_km: 250.0,
    max_weeks: 1.5,
  }

  report = report_on(steady_mission(plan), "-n 1000 -b 0.075:0.3 -b 0.15:0.4", exit_code: 1)
  expect report.contains("no campaign finished.\nOther bands may do: try ones hotter")
  expect report == expected("walk_out_too_late")
}

// ---- The current band

test "it stays with the current band if a change saves less than a week" with scenarios {
  report =
    report_on(steady_mission(usual_plan), "-n 1000 -b 0.075:0.3 -b 0.15:0.4 --current 0.075:0.3")
  expect report.contains("Stay with the current band.")
  expect report == expected("stay")
}

test "a current band that isn't among those given is the last row, and is left for a larger saving"
    with scenarios {
  plan = Plan { ..usual_plan, start_apoapsis_km: 3150.0, target_apoapsis_km: 460.0 }
  report = report_on(steady_mission(plan), "-n 1000 -b 0.075:0.3 -b 0.15:0.4 --current 0.025:0.1")
  expect report.lines()[4].starts_with("0.025:0.1 ")
  expect report.contains("Change from the current band, 0.025:0.1.")
  expect report == expected("change")
}

test "a larger --worth keeps a current band that takes over a week longer" with scenarios {
  plan = Plan { ..usual_plan, start_apoapsis_km: 3250.0, target_apoapsis_km: 480.0 }
  report = report_on(
    steady_mission(plan),
    "-n 1000 -b 0.075:0.3 -b 0.15:0.4 --current 0.025:0.1 --worth 2.5",
  )
  expect report.contains("Stay with the current band.")
  expect report == expected("stay_for_larger_worth")
}

test "a change of band is worded the same with a walk-out" with scenarios {
  report =
    report_on(steady_mission(walk_out_plan), "-n 1000 -b 0.15:0.4 --current 0.075:0.3 --worth 0.25")
  expect report.contains("Change from the current band, 0.075:0.3.")
  expect report == expected("change_with_walk_out")
}

test "it stays with a current band that comes after one that's too risky" with scenarios {
  report = report_on(
    steady_mission(usual_plan),
    "-n 1000 -b 0.15:0.4 -b 0.6:0.9 --current 0.075:0.3 --worth 0.9",
  )
  expect report.contains("Stay with the current band.")
  expect row_for("0.075:0.3", report).last() == "recommended"
  expect report == expected("stay_after_risky_row")
}

test "it stays with a current band that's the only one that will do" with scenarios {
  with_tool(() => {
    result = run_command("short.json -n 40 -b 0.5:0.6 --current 0.1:0.2 --worth 0")
    expect result.exit_code == 0 and result.stdout.lines()[5] == "Stay with the current band."
  })
}

test "the current band is found by its numbers, however they're spelled" with scenarios {
  plan = Plan { ..usual_plan, start_apoapsis_km: 3150.0, target_apoapsis_km: 460.0 }
  report = report_on(
    steady_mission(plan),
    "-n 1000 -b 0.075:0.3 -b 0.15:0.4 --current 0.1500:0.40 --worth 0",
  )
  expect report.contains("Stay with the current band.")
  expect report.lines().count(line => line.starts_with("0.15:0.4 ")) == 1
  expect report == expected("stay_spelled_otherwise")
}

test "the current band is the first of several with its numbers" with scenarios {
  with_tool(() => {
    result = run_command("short.json -n 3 -b 0.1:0.2 -b 0.05:0.1 -b 0.05:0.1 --current 0.05:0.1")
    expect rows_of(result).size == 3
    expect result.stdout.lines().find_where(line => line.ends_with("recommended")) == 3
  })
}

test "a current band doesn't replace the usual ones, or change their numbers" with scenarios {
  with_tool(() => {
    usual = rows_of(run_command("short.json -n 3"))
    alone = rows_of(run_command("short.json -n 3 -b 0.07:0.2"))
    expect usual.size == 14 and alone.size == 1
    expect rows_of(run_command("short.json -n 3 --current 0.045:0.18")) == usual
    expect rows_of(run_command("short.json -n 3 --current 0.07:0.2")) == usual + alone
  })
}

// ---- A current band that's too risky

test "it says that the current band is too risky before it says to change" with scenarios {
  report = report_on(steady_mission(usual_plan), "-n 1000 -b 0.075:0.3 --current 0.6:0.9")
  expect report.contains("The current band, 0.6:0.9, is too risky.\nChange from")
  expect report == expected("risky_current")
}

test "it changes from a current band that's too risky, though that's the quickest" with scenarios {
  with_tool(() => {
    result = run_command("short.json -n 40 -b 0.1:0.2 --current 0.5:0.6 --worth 100")
    lines = result.stdout.lines()
    expect result.exit_code == 0
    expect lines[2].ends_with("recommended") and lines[3].ends_with("too risky")
    expect lines[5] == "The current band, 0.5:0.6, is too risky."
    expect lines[6] == "Change from the current band, 0.5:0.6."
    expect lines[7] == "Recommended: keep each pass's peak heating from 0.1 to 0.2 W/cm²."
  })
}

test "it says that the current band is too risky before it says that no band is recommended"
    with scenarios {
  report =
    report_on(steady_mission(usual_plan), "-n 1000 -b 0.6:0.9 --current 0.7:0.8", exit_code: 1)
  expect report.contains("The current band, 0.7:0.8, is too risky.\nNo band is recommended")
  expect report == expected("risky_current_and_no_band")
}

test "if no band will do, it says neither to stay nor to change" with scenarios {
  with_tool(() => {
    result = run_command("short.json -n 20 -b 0.5:0.6 --current 0.6:0.9")
    expect result.exit_code == 1
    unnamed = run_command("short.json -n 20 -b 0.5:0.6 -b 0.6:0.9")
    stdout = unnamed.stdout.replace("No band", "The current band, 0.6:0.9, is too risky.\nNo band")
    expect result == CommandResult { ..unnamed, stdout }
  })
}

// ---- Options, bad input and lost output

fn refused(message: Str) -> CommandResult {
  CommandResult { exit_code: 2, stderr: "skim: {message}\n" }
}

test "the help lists --current and --worth" with scenarios {
  with_tool(() => {
    help = run_command("--help").stdout
    expect help.contains("--current LOW:HIGH") and help.contains("--worth WEEKS")
  })
}

test "it exits with 2 for bad input" with scenarios {
  with_tool(() => {
    expect run_command("x") == refused(`"x": no such file or folder`)
    expect run_command("-", input: "\{}") == refused(`"craft": is needed`)
    (option, value) = each(
      ("--campaigns", "0"),
      ("--campaigns", "9223372036854775807"),
      ("--band", "0.3:0.1"),
      ("--allow", "101"),
      ("--allow", "-1"),
    )
    result = run_command("short.json {option} {value}")
    expect result.exit_code == 2 and result.stdout == "" and result.stderr.contains(option)
  })
}

test "a misspelled name, or a start above the air, is bad input that's named" with scenarios {
  given = steady_mission(usual_plan)
  (input, named) = each(
    (json.encode(given).replace("persistence", "persistance"), "persistance"),
    (samples.json_with(given, "start_periapsis_km", "200"), "start_periapsis_km"),
  )
  with_tool(() => {
    result = run_command("-", input: input)
    expect result.exit_code == 2 and result.stdout == "" and result.stderr.contains(named)
  })
}

test "a minimum lifetime outside 0 to 1,000 hours is bad input" with scenarios {
  with_tool(() => {
    input = samples.json_with(short_mission(), "min_lifetime_hours", each("-1", "1000.5"))
    expect run_command("-", input: input)
      == refused(`"plan.min_lifetime_hours": must be 0 to 1,000 hours`)
  })
}

test "a current band that's out of order is bad input, and so is --worth without one"
    with scenarios {
  with_tool(() => {
    (options, named) = each(
      ("--current 0.3:0.075", "LOW:HIGH"),
      ("--worth 2", "--current"),
      ("--worth 1", "--current"),
    )
    result = run_command("- {options}", input: json.encode(steady_mission(usual_plan)))
    expect result.exit_code == 2 and result.stdout == "" and result.stderr.contains(named)
  })
}

test "--worth is 0 to 100 weeks" with scenarios {
  with_tool(() => {
    command = "short.json -n 1 -b 0.1:0.2 --current 0.05:0.1 --worth"
    expect run_command("{command} 100").stdout.contains("Stay with")
    expect run_command("{command} 0.000001").stdout.contains("Change from")
    result = run_command("{command} {each("-0.001", "100.001", "nan", "inf", "soon")}")
    expect result.exit_code == 2 and result.stdout == "" and result.stderr.contains("--worth")
  })
}

test "it exits with 3 if its output is lost" with scenarios {
  with_tool(() => {
    process = start_command("short.json -n 1")
    process.close_output()
    expect process.wait_for_exit(1m) == 3
  })
}
