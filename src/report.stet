// The report, which is the comparison of the bands and then the advice.
import ./advice
import ./altitudes
import ./choice { Percent }
import ./comparison
import ./mission { Mission }
import ./trial { Trial }

// `best` is the position of the trial to recommend, and `current` that of the band that's flown
// now.
pub fn text(
  mission: Mission,
  trials: [Trial],
  best: Size?,
  allowed: Percent,
  current: Size? = none,
) -> Text {
  // The altitudes are for that trial's band, and there are none without one.
  claim before altitudes.text(_, band) { best is some(at) and identical(band, trials[at].band) }

  // The table is of those trials, and marks that one.
  claim before comparison.rows(shown, marked, judged_by, _) {
    identical(shown, trials) and marked == best and judged_by == allowed
  }

  // The report has the whole advice.
  claim result.ends_with(advice.text(mission, trials, best, allowed, current))

  table = comparison.text(trials, best, allowed, mission.plan.has_walk_out())
  "{table}\n{advice.text(mission, trials, best, allowed, current)}"
}
