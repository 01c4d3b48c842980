import cli
import io
import system
import ./bands { Band }
import ./choice { Percent }
import ./mission
import ./report
import ./study

type Campaigns = Int where 1 <= it <= 1 << 56, "must be from 1 to 2^56"

// Flies a Mars orbiter through uncertain air, and recommends a heating band for its braking passes.
data Options {
  file: cli.FileOrDash,           // the craft, the air and the plan, in JSON
  bands: List<Band>,              // a band to compare, in W/cm², in place of the usual 14
  campaigns: Campaigns = 10_000,  // how many atmospheres each band flies through
  allow: Percent = 1,             // the share of campaigns that may fail
  seed: Int = 1,                  // picks the atmospheres
}

Options is cli.Cli {
  file as "MISSION"
  bands as "-b --band LOW:HIGH"
  campaigns as "-n --campaigns N"
  allow as "--allow PERCENT"
}

const no_band: u8 = 1
const bad_input: u8 = 2
const lost_output: u8 = 3

fn complain(exit_code: u8, message: Str) -> u8 {
  io.report(exit_code, "skim: {system.unquoted_line(message)}")
}

fn main() -> u8 {
  // The report never recommends a band unless enough of the campaigns that were asked for finished.
  claim before report.text(_, shown, chosen, _) {
    any cli.read<Options>(_, _, _, _, _) returned asked {
      if chosen is some(at) {
        at < shown.size
          and shown[at].tally.finished * 1_000_000
            >= asked.campaigns * (1_000_000 - asked.allow.units)
      }
    }
  }

  // The band that it marks is the one that `recommend` chose from the trials that it shows.
  claim before report.text(_, shown, chosen, allowed) {
    last choice.recommend(ranked, limit) returned pick
      and identical(ranked, shown)
      and limit == allowed
      and pick == chosen
  }

  // Those trials are the study's, and the share that they're held to is the one that was asked for.
  claim before report.text(_, shown, _, allowed) {
    (last study.run returned flown and identical(flown, shown))
      and (last cli.read<Options>(_, _, _, _, _) returned asked and allowed == asked.allow)
  }

  // The study is of the mission that was read, with the options that were given.
  claim before study.run(flown, compared, seed, campaigns, allowed) {
    (last mission.read returned parsed and identical(flown, parsed))
      and (last cli.read<Options>(_, _, _, _, _) returned asked
        and (asked.bands.is_empty() or identical(compared, asked.bands[..]))
        and seed == asked.seed
        and campaigns == asked.campaigns
        and allowed == asked.allow)
  }

  // What it writes is that report.
  claim before io.write_stdout(output) { last report.text returned text and output == text.bytes }

  options = cli.read<Options>("skim") catch e { return cli.report(e) }
  given = mission.read(io.reader_or_stdin(options.file.path()).read_all()) catch e {
    return complain(bad_input, "{e}")
  }

  limit = given.craft.heating_limit_w_cm2
  candidates = if options.bands.is_empty() { bands.spread_below(limit) } else { options.bands }
  trials = study.run(given, candidates, options.seed, options.campaigns, options.allow)
  best = choice.recommend(trials, options.allow)
  io.write_stdout(report.text(given, trials, best, options.allow)) catch e {
    return complain(lost_output, "the output is incomplete: {e}")
  }

  if best is none { no_band } else { 0 }
}
