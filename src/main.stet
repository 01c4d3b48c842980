import cli
import io
import system
import ./bands { Band }
import ./choice { Current, Percent, Worth }
import ./mission
import ./report
import ./study

type Campaigns = Int where 1 <= it <= 1 << 56, "must be from 1 to 2^56"

// Flies a Mars orbiter through uncertain air, and recommends a heating band for its braking passes.
data Options {
  file: cli.FileOrDash,           // the craft, the air and the plan, in JSON
  bands: List<Band>,              // a band to compare, in W/cm², in place of the usual 14
  campaigns: Campaigns = 10_000,  // how many atmospheres each band flies through
  allow: Percent = 1,             // the share of campaigns that may fail
  seed: Int = 1,                  // picks the atmospheres
  current: Band?,                 // the band that's flown now, kept unless a change is worth it
  worth: Worth?,                  // the saving that a change of band has to beat (1 by default)
} where worth is none or current is not none, "--worth needs --current"

Options is cli.Cli {
  file as "MISSION"
  bands as "-b --band LOW:HIGH"
  campaigns as "-n --campaigns N"
  allow as "--allow PERCENT"
  current as "--current LOW:HIGH"
  worth as "--worth WEEKS"
}

const usual_worth: Worth = 1.0

const no_band: u8 = 1
const bad_input: u8 = 2
const lost_output: u8 = 3

fn complain(exit_code: u8, message: Str) -> u8 {
  io.report(exit_code, "skim: {system.unquoted_line(message)}")
}

spec fn with_current(given: [Band], current: Band?) -> [Band] {
  if current is some(band) and not given.has(band) { given + [band] } else { given }
}

fn main() -> u8 {
  // The report never recommends a band unless enough of the campaigns that were asked for finished.
  claim before report.text(_, shown, chosen, _, _) {
    any cli.read<Options>(_, _, _, _, _) returned asked {
      if chosen is some(at) {
        at < shown.size
          and shown[at].tally.finished * 1_000_000
            >= asked.campaigns * (1_000_000 - asked.allow.units)
      }
    }
  }

  // The band that it marks is the one that `recommend` chose from the trials that it shows.
  claim before report.text(_, shown, chosen, allowed, current_at) {
    last choice.recommend(ranked, held_to, now) returned pick
      and identical(ranked, shown)
      and held_to == allowed
      and pick == chosen
      and now?.at == current_at
  }

  // The choice is made with the current band that the study was given.
  claim before choice.recommend(_, _, now) {
    last study.run(_, _, _, _, _, studied) returned _ and identical(now, studied)
  }

  // Those trials are the study's, and the share that they're held to is the one that was asked for.
  claim before report.text(_, shown, _, allowed, _) {
    (last study.run returned flown and identical(flown, shown))
      and (last cli.read<Options>(_, _, _, _, _) returned asked and allowed == asked.allow)
  }

  // The report is for the mission that was read, so it warns of that craft's heating limit.
  claim before report.text(reported, _, _, _, _) {
    last mission.read returned parsed and identical(reported, parsed)
  }

  // The study is of the mission that was read, with the options that were given.
  claim before study.run(flown, compared, seed, campaigns, allowed, _) {
    (last mission.read returned parsed and identical(flown, parsed))
      and (last cli.read<Options>(_, _, _, _, _) returned asked
        and (asked.bands.is_empty() or compared == with_current(asked.bands, asked.current))
        and seed == asked.seed
        and campaigns == asked.campaigns
        and allowed == asked.allow)
  }

  // The current band is the first with the numbers that were given, and a change has to beat
  // `--worth`, or else a week.
  claim before study.run(_, compared, _, _, _, named) {
    last cli.read<Options>(_, _, _, _, _) returned asked
      and if asked.current is some(band) {
        named is some(now) and compared.find(band) == now.at and now.worth == (asked.worth else 1.0)
      } else {
        named is none
      }
  }

  // What it writes is that report.
  claim before io.write_stdout(output) { last report.text returned text and output == text.bytes }

  options = cli.read<Options>("skim") catch e { return cli.report(e) }
  given = mission.read(io.reader_or_stdin(options.file.path()).read_all()) catch e {
    return complain(bad_input, "{e}")
  }

  limit = given.craft.heating_limit_w_cm2
  var candidates = if options.bands.is_empty() { bands.spread_below(limit) } else { options.bands }
  current = options.current.map(band => {
    Current { at: bands.find_or_add(edit candidates, band), worth: options.worth else usual_worth }
  })

  trials = study.run(given, candidates, options.seed, options.campaigns, options.allow, current)
  best = choice.recommend(trials, options.allow, current)
  io.write_stdout(report.text(given, trials, best, options.allow, current?.at)) catch e {
    return complain(lost_output, "the output is incomplete: {e}")
  }

  if best is none { no_band } else { 0 }
}
