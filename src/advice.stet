// All that comes under the report's comparison: which band to fly, or why none will do.
//
// A line that isn't always given has a function that decides whether it is, and returns "" if not.
import ./altitudes
import ./bands { Band }
import ./choice { Percent }
import ./figures { amount, percent }
import ./median
import ./mission { Craft, Mission, Plan }
import ./trial { Tally, Trial }

// `best` is the position of the trial to recommend, and `current` that of the band that's flown
// now.
pub fn text(
  mission: Mission,
  trials: [Trial],
  best: Size?,
  allowed: Percent,
  current: Size?,
) -> Text {
  // The advice is for that trial, and nothing is recommended without one.
  claim before recommendation(advised, _) { best is some(at) and identical(advised, trials[at]) }
  claim before sample_warning(tally, _) { best is some(at) and identical(tally, trials[at].tally) }

  // A band that goes over the heating limit is never recommended without its warning.
  claim if best is some(at) and trials[at].band.high > mission.craft.heating_limit_w_cm2 {
    result.contains(heat_warning(mission.craft, trials[at].band))
  }

  // It begins by saying that the current band is too risky exactly when that band's row does.
  claim if current is some(at)
      and at < trials.size
      and not choice.will_do(trials[at].tally, allowed) {
    result.starts_with("The current band, {trials[at].band}, is too risky.\n")
  } else {
    not result.starts_with("The current band")
  }

  var lines = current_warning(trials, allowed, current)
  chosen = trials[best else return lines + refusal(trials, allowed) + hint(trials)]
  lines.add(stay_or_change(trials, best, current))
  lines.add(recommendation(chosen, allowed))
  lines.add(sample_warning(chosen.tally, allowed))
  lines.add(heat_warning(mission.craft, chosen.band))
  lines.add(miss_warning(mission, chosen.band))
  lines.add(walk_out_advice(mission.plan))
  lines.add("\n{altitudes.text(mission, chosen.band)}")
  lines.add(start_warning(mission.plan))
  lines
}

fn current_warning(trials: [Trial], allowed: Percent, current: Size?) -> Text {
  Trial { band, tally } = trials[current else return ""]
  if choice.is_acceptable(tally, allowed) { return "" }
  "The current band, {band}, is too risky.\n"
}

fn refusal(trials: [Trial], allowed: Percent) -> Text {
  if trials.all(it => it.tally.finished == 0) {
    "No band is recommended: no campaign finished.\n"
  } else {
    "No band is recommended: each failed in more than the allowed {percent(allowed)} of its campaigns.\n"
  }
}

// Ties go to the first row, and then to the leftmost column.
fn hint(trials: [Trial]) -> Text {
  Trial { band, tally } = trials.min_by(it => it.tally.failed()) else panic("a study has a band")
  remedies = [
    (tally.overheated, "cooler"),
    (tally.out_of_fuel, "wider"),
    (tally.crashed, "cooler"),
    (tally.out_of_time, "hotter"),
  ]
  (_, remedy) = remedies.max_by(((count, _)) => count) else panic("there are four")
  "Other bands may do: try ones {remedy} than {band}, with -b.\n"
}

fn stay_or_change(trials: [Trial], best: Size?, current: Size?) -> Text {
  at = current else return ""
  if best == at { return "Stay with the current band.\n" }
  "Change from the current band, {trials[at].band}.\n"
}

fn recommendation(chosen: Trial, allowed: Percent) -> Text {
  // This shows that advice which begins here doesn't begin with the current band's warning.
  claim result.starts_with("Recommended:")

  Trial { band, tally } = chosen
  var lines = "Recommended: keep each pass's peak heating from {band.low} to {band.high} W/cm².\n"
  lines.add("That takes {amount(tally.mean_weeks())} weeks ")
  lines.add("and {amount(tally.mean_fuel())} kg of fuel on average.\n")
  lines.add("It failed in {tally.failed().with_commas()} of {tally.flown().with_commas()} ")
  lines.add("campaigns, and {percent(allowed)} may fail.\n")
  lines
}

fn sample_warning(tally: Tally, allowed: Percent) -> Text {
  ceiling = choice.failure_ceiling(tally)
  may_be_over = ceiling * 10_000.0 > F64(allowed.units) and allowed < 100
  if not may_be_over { return "" }
  rounded_up = (ceiling * 1000.0).ceil() / 1000.0
  "Careful: with this many campaigns, its true share may be up to {rounded_up}%.\n"
}

fn heat_warning(craft: Craft, band: Band) -> Text {
  // Any advice contains "", so the claim that it has this warning needs this one too.
  claim result.starts_with("Careful: this band goes over the heating limit.")
    == (band.high > craft.heating_limit_w_cm2)

  limit = craft.heating_limit_w_cm2
  if band.high <= limit { return "" }
  "Careful: this band goes over the heating limit. No pass may be hotter than {limit} W/cm².\n"
}

fn miss_warning(mission: Mission, band: Band) -> Text {
  if not median.mostly_misses(mission, band) { return "" }
  "Careful: in the median air most passes miss this band, so its numbers aren't for flying inside it.\n"
}

fn walk_out_advice(plan: Plan) -> Text {
  if not plan.has_walk_out() { return "" }
  hours = plan.min_lifetime_hours.without_exponent()
  "Once the lifetime is under {hours} hours, only raise the periapsis.\n"
}

// A first pass knows nothing of the air yet, so the first row of altitudes is no place to start.
fn start_warning(plan: Plan) -> Text {
  start = plan.start_periapsis_km.without_exponent()
  "The failures were counted for a first pass at {start} km. Don't start lower without a new run.\n"
}
