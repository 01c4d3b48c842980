// Words the comparison of the bands, and the recommendation.
import ./altitudes
import ./bands { Band }
import ./choice { Percent }
import ./comparison
import ./figures { amount }
import ./median
import ./mission { Craft, Mission, Plan }
import ./trial { Tally, Trial }

// `best` is the position of the trial to recommend, and `current` that of the band that's flown
// now.
pub fn text(
  mission: Mission,
  trials: [Trial],
  best: Size?,
  allowed: Percent,
  current: Size? = none,
) -> Text {
  // The advice and the altitudes are for that trial's band, and there are none without one.
  claim before recommendation(advised, _, _) { best is some(at) and identical(advised, trials[at]) }
  claim before altitudes.text(_, band) { best is some(at) and identical(band, trials[at].band) }
  claim before comparison.rows(shown, marked, judged_by, _) {
    identical(shown, trials) and marked == best and judged_by == allowed
  }

  // The report has the whole advice.
  claim result.ends_with(advice(mission, trials, best, allowed, current))

  table = comparison.text(trials, best, allowed, mission.plan.has_walk_out())
  "{table}\n{advice(mission, trials, best, allowed, current)}"
}

// Returns all that comes under the comparison.
fn advice(
  mission: Mission,
  trials: [Trial],
  best: Size?,
  allowed: Percent,
  current: Size?,
) -> Text {
  // A band that goes over the heating limit is never recommended without its warning.
  claim if best is some(at) and trials[at].band.high > mission.craft.heating_limit_w_cm2 {
    result.contains(heat_warning(mission.craft))
  }

  // It begins by saying that the current band is too risky exactly when that band's row does.
  claim if current is some(at)
      and at < trials.size
      and not choice.will_do(trials[at].tally, allowed) {
    result.starts_with("The current band, {trials[at].band}, is too risky.\n")
  } else {
    not result.starts_with("The current band")
  }

  limit = "{allowed.text().without_trailing_zeros()}%"
  var lines = current_warning(trials, allowed, current)
  chosen = trials[best else return lines + refusal(trials, limit) + hint(trials)]
  lines.add(stay_or_change(trials, best, current))
  lines.add(recommendation(chosen, allowed, limit))
  if chosen.band.high > mission.craft.heating_limit_w_cm2 { lines.add(heat_warning(mission.craft)) }
  lines.add(miss_warning(mission, chosen.band))
  lines.add(walk_out_advice(mission.plan))
  lines.add("\n{altitudes.text(mission, chosen.band)}")
  lines.add(start_warning(mission.plan))
  lines
}

fn current_warning(trials: [Trial], allowed: Percent, current: Size?) -> Text {
  Trial { band, tally } = trials[current else return ""]
  if choice.is_acceptable(tally, allowed) { return "" }
  "The current band, {band}, is too risky.\n"
}

fn refusal(trials: [Trial], limit: Str) -> Text {
  if trials.all(it => it.tally.finished == 0) {
    "No band is recommended: no campaign finished.\n"
  } else {
    "No band is recommended: each failed in more than the allowed {limit} of its campaigns.\n"
  }
}

// Ties go to the first row, and then to the leftmost column.
fn hint(trials: [Trial]) -> Text {
  Trial { band, tally } = trials.min_by(it => it.tally.failed()) else panic("a study has a band")
  remedies = [
    (tally.overheated, "cooler"),
    (tally.out_of_fuel, "wider"),
    (tally.crashed, "cooler"),
    (tally.out_of_time, "hotter"),
  ]
  (_, remedy) = remedies.max_by(((count, _)) => count) else panic("there are four")
  "Other bands may do: try ones {remedy} than {band}, with -b.\n"
}

fn stay_or_change(trials: [Trial], best: Size?, current: Size?) -> Text {
  at = current else return ""
  if best == at { return "Stay with the current band.\n" }
  "Change from the current band, {trials[at].band}.\n"
}

fn recommendation(chosen: Trial, allowed: Percent, limit: Str) -> Text {
  // This shows that advice which begins here doesn't begin with the current band's warning.
  claim result.starts_with("Recommended:")

  Trial { band, tally } = chosen
  var lines = "Recommended: keep each pass's peak heating from {band.low} to {band.high} W/cm².\n"
  lines.add("That takes {amount(tally.mean_weeks())} weeks ")
  lines.add("and {amount(tally.mean_fuel())} kg of fuel on average.\n")
  lines.add("It failed in {tally.failed().with_commas()} of {tally.flown().with_commas()} ")
  lines.add("campaigns, and {limit} may fail.\n")

  ceiling = choice.failure_ceiling(tally)
  if ceiling * 10_000.0 > F64(allowed.units) and allowed < 100 {
    rounded_up = (ceiling * 1000.0).ceil() / 1000.0
    lines.add("Careful: with this many campaigns, its true share may be up to {rounded_up}%.\n")
  }

  lines
}

fn heat_warning(craft: Craft) -> Text {
  limit = craft.heating_limit_w_cm2
  "Careful: this band goes over the heating limit. No pass may be hotter than {limit} W/cm².\n"
}

fn miss_warning(mission: Mission, band: Band) -> Text {
  if not median.mostly_misses(mission, band) { return "" }
  "Careful: in the median air most passes miss this band, so its numbers aren't for flying inside it.\n"
}

fn walk_out_advice(plan: Plan) -> Text {
  if not plan.has_walk_out() { return "" }
  hours = plan.min_lifetime_hours.without_exponent()
  "Once the lifetime is under {hours} hours, only raise the periapsis.\n"
}

// A first pass knows nothing of the air yet, so the first row of altitudes is no place to start.
fn start_warning(plan: Plan) -> Text {
  start = plan.start_periapsis_km.without_exponent()
  "The failures were counted for a first pass at {start} km. Don't start lower without a new run.\n"
}
