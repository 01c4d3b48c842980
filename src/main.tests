// These tests run the real main on a simulated machine.
import server/scenarios { CommandResult, run_command, start_command, write_file }
import /test/support/samples

fn with_tool(scene: fn()) {
  scenarios.run(main, autostart: false, () => {
    write_file("short.json", samples.edited_json([("35000", "1000"), ("125", "110")]))
    scene()
  })
}

test "it compares the bands, and says how low to dip" with scenarios {
  with_tool(() => {
    stdout = """
      band      weeks  weeks  fuel kg  fuel kg             over-  out of           out of
      W/cm²      mean  worst     mean    worst  finished  heated    fuel  crashed    time
      0.05:0.1  0.301  0.331     11.9     13.6      100%       0       0        0       0
      0.1:0.2   0.171  0.190     12.1     13.1      100%       0       0        0       0  recommended
      0.5:0.6   0.092  0.108     13.7     14.4    17.50%  70.00%       0   12.50%       0  too risky

      Recommended: keep each pass's peak heating from 0.1 to 0.2 W/cm².
      That takes 0.171 weeks and 12.1 kg of fuel on average.
      It failed in 0 of 40 campaigns, and 10% may fail.

      How low to dip, in km, if the air is at its median:
      apoapsis  no higher than  no lower than  fails below
          1000           105.3          100.5         92.9
           819           105.1          100.3         92.8
           671           104.9          100.2         92.8
           549           104.8          100.1         92.8
           450           104.8          100.1         93.0

      """
    expect run_command("short.json -n 40 -b 0.05:0.1 -b 0.1:0.2 -b 0.5:0.6 --allow 10")
      == CommandResult { stdout }
  })
}

test "without bands it compares the usual ones, and a seed repeats its answer" with scenarios {
  with_tool(() => {
    first = run_command("short.json -n 3")
    expect first.stdout.lines().count(line => line.starts_with("0.")) == 14
    expect run_command("short.json -n 3 --seed 1") == first
    expect run_command("short.json -n 3 --seed 2") != first
  })
}

test "it exits with 1 if no band will do" with scenarios {
  with_tool(() => {
    result = run_command("short.json -n 20 -b 0.5:0.6")
    expect result.exit_code == 1
    expect result.stdout.contains("No band is recommended")
    expect not result.stdout.contains("How low")
  })
}

fn refused(message: Str) -> CommandResult {
  CommandResult { exit_code: 2, stderr: "skim: {message}\n" }
}

test "it exits with 2 for bad input" with scenarios {
  with_tool(() => {
    expect run_command("x") == refused(`"x": no such file or folder`)
    expect run_command("-", input: "\{}") == refused(`"craft": is needed`)
    (option, value) = each(
      ("--campaigns", "0"),
      ("--campaigns", "9223372036854775807"),
      ("--band", "0.3:0.1"),
      ("--allow", "101"),
      ("--allow", "-1"),
    )
    result = run_command("short.json {option} {value}")
    expect result.exit_code == 2 and result.stdout == "" and result.stderr.contains(option)
  })
}

test "it exits with 3 if its output is lost" with scenarios {
  with_tool(() => {
    process = start_command("short.json -n 1")
    process.close_output()
    expect process.wait_for_exit(1m) == 3
  })
}
