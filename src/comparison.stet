// The table that begins the report, with a row for each band.
import unicode { Align }
import ./campaign { Ending }
import ./choice { Percent }
import ./figures { amount, share }
import ./trial { Trial }

// `best` is the position of the trial to mark as recommended.
pub fn text(trials: [Trial], best: Size?, allowed: Percent, has_walk_out: Bool) -> Text {
  columns = headings(has_walk_out)
  top = [columns.map(it => it.upper), columns.map(it => it.lower)]
  aligns = [Align.left][..] + List.filled(columns.size - 1, Align.right)
  unicode.format_table(top[..] + rows(trials, best, allowed, has_walk_out), aligns)
}

data Heading { upper: Text, lower: Text }

fn Heading.new(upper: Str, lower: Str) -> Heading { Heading { upper, lower } }

fn headings(has_walk_out: Bool) -> List<Heading> {
  var all: List<Heading> = [
    Heading("band", "W/cm²"),
    Heading("weeks", "mean"),
    Heading("weeks", "worst"),
    Heading("fuel kg", "mean"),
    Heading("fuel kg", "worst"),
  ]
  if has_walk_out {
    all.append([Heading("walk-out", "mean days"), Heading("lifetime", "worst hours")])
  }

  all.append([
    Heading("", "finished"),
    Heading("over-", "heated"),
    Heading("out of", "fuel"),
    Heading("", "crashed"),
    Heading("out of", "time"),
  ])
  all
}

// Returns a row of cells for each trial. The marks come after the cells that have headings.
pub fn rows(
  trials: [Trial],
  best: Size?,
  allowed: Percent,
  has_walk_out: Bool,
) -> List<List<Text>> {
  // Each row names its band. Only the chosen one is marked as recommended, and just those that
  // won't do are marked as too risky.
  spec marks = headings(has_walk_out).size
  claim result.size == trials.size
  claim every at, row in result {
    row.size >= marks
      and row[0] == "{trials[at].band}"
      and row[marks..].has("recommended") == (best == at)
      and row[marks..].has("too risky") == not choice.will_do(trials[at].tally, allowed)
  }

  List.filled_by(trials.size, at => row_of(trials[at], best == at, allowed, has_walk_out))
}

fn row_of(trial: Trial, is_best: Bool, allowed: Percent, has_walk_out: Bool) -> List<Text> {
  spec marks = headings(has_walk_out).size
  claim result.size >= marks and result[0] == "{trial.band}"
  claim result[marks..].has("recommended") == is_best
  claim result[marks..].has("too risky") == not choice.will_do(trial.tally, allowed)

  Trial { band, tally } = trial
  var numbers: List<F64> = [
    tally.mean_weeks(),
    tally.most_weeks,
    tally.mean_fuel(),
    tally.most_fuel,
  ]
  if has_walk_out {
    numbers.append([tally.mean_walk_out_days(), tally.least_lifetime_hours])
  }

  var row: List<Text> = ["{band}"]
  for number in numbers {
    row.push(if tally.finished == 0 { "-" } else { amount(number) })
  }

  for ending in Ending.all { row.push(share(tally.count(ending), tally.flown())) }
  if is_best { row.push("recommended") }
  if not choice.is_acceptable(tally, allowed) { row.push("too risky") }
  row
}
