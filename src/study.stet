// Flies the bands as quickly as it can, for the report that flying every campaign in full would
// give. A survey's counts and worst cases are exact already. Its means are only close, so a band is
// flown in full after all if that could change a digit that's printed, or which band is chosen.
import parallel
import ./bands { Band }
import ./campaign { Ending }
import ./choice { Current, Percent }
import ./figures { amount }
import ./mission { Mission }
import ./quick_campaign { Course }
import ./survey { Estimate }
import ./trial { Tally, Trial }

const first_sample = 512
const min_finished = 100  // in a sample, for its mean to be about normal

// A campaign's bound is at least four times its error's standard deviation, so this is 16 standard
// errors of a sample's mean. That leaves room for bounds that vary between campaigns.
const sample_margin = 4.0

// The order of adding moves a mean by far less than this share.
const sum_error = 1e-9

pub fn run(
  mission: Mission,
  bands: [Band],
  seed: Int,
  campaigns: Size,
  allowed: Percent,
  current: Current? = none,
) -> List<Trial> {
  require if current is some(now) { now.at < bands.size }

  // Each band gets a trial, in order, whose five counts add up to the campaigns that were asked
  // for.
  claim result.size == bands.size
  claim every at, it in result {
    identical(it.band, bands[at]) and it.tally.flown() == campaigns
  }

  // Without corrections every band flies the same campaigns, so their estimates would only tie.
  must_tie = bands.size > 1 and mission.plan.max_correction_km == 0.0
  courses = bands.map(band => if must_tie { none } else { Course.of(mission, band) })
  covered = List.filled_by(bands.size, at => at).filter(at => courses[at] is not none)
  surveyed =
    survey.run(mission, covered.map(at => bands[at]), courses.filter_map(it => it), seed, campaigns)
  estimates = parallel.filled_by(bands.size, at => {
    if covered.find(at) is some(place) { return surveyed[place] }
    Estimate { tally: trial.run(mission, bands[at], seed, campaigns).tally }
  })

  tied = tied_for_quickest(estimates, allowed) + tied_with_worth(estimates, allowed, current)
  parallel.filled_by(bands.size, at => {
    (band, estimate) = (bands[at], estimates[at])
    course = courses[at] else return Trial { band, tally: estimate.tally }
    if not tied.has(at) and settle(estimate, mission, band, course, seed) is some(tally) {
      return Trial { band, tally }
    }

    trial.run(mission, band, seed, campaigns)
  })
}

// The least and the most that a mean can be.
data Range { low: F64, high: F64 }

fn mean_range(total: F64, error: F64, count: Int) -> Range {
  room = error + sum_error * total
  Range { low: (total - room) / F64(count), high: (total + room) / F64(count) }
}

fn weeks_of(it: Estimate) -> Range {
  mean_range(it.tally.total_weeks, it.weeks_error, it.tally.finished)
}

fn fuel_of(it: Estimate) -> Range {
  mean_range(it.tally.total_fuel, it.fuel_error, it.tally.finished)
}

// Returns the positions of the acceptable bands that could be the quickest.
fn maybe_quickest(estimates: [Estimate], allowed: Percent) -> List<Int> {
  acceptable = List
    .filled_by(estimates.size, at => Int(at))
    .filter(at => choice.is_acceptable(estimates[at].tally, allowed))
  to_beat = acceptable.map(at => weeks_of(estimates[at]).high).min() else return []
  acceptable.filter(at => weeks_of(estimates[at]).low <= to_beat)
}

// Returns those positions if there are several.
fn tied_for_quickest(estimates: [Estimate], allowed: Percent) -> List<Int> {
  rivals = maybe_quickest(estimates, allowed)
  if rivals.size > 1 { rivals } else { [] }
}

// Returns those whose saving could be on either side of what a change is worth, and then the
// current band's position, if there are any.
fn tied_with_worth(estimates: [Estimate], allowed: Percent, current: Current?) -> List<Int> {
  now = current else return []
  if not choice.is_acceptable(estimates[now.at].tally, allowed) { return [] }
  from = weeks_of(estimates[now.at])
  rivals = maybe_quickest(estimates, allowed).filter(at => {
    to = weeks_of(estimates[at])
    at != now.at and from.low - to.high <= now.worth < from.high - to.low
  })

  if rivals.is_empty() { [] } else { rivals + [now.at] }
}

// Says whether both means print the same, wherever they are in their ranges.
fn is_settled(estimate: Estimate) -> Bool {
  estimate.tally.finished == 0
    or [weeks_of(estimate), fuel_of(estimate)].all(it => amount(it.low) == amount(it.high))
}

// Returns a tally whose means print as the true ones do, or none if that takes every campaign.
fn settle(estimate: Estimate, mission: Mission, band: Band, course: Course, seed: Int) -> Tally? {
  // A sample only corrects the means, and is never counted.
  claim if result is some(tally) {
    every ending: Ending { tally.count(ending) == estimate.tally.count(ending) }
  }

  if is_settled(estimate) { return estimate.tally }

  // The bounds suppose that every campaign is off by the most that it can be, and in the same
  // direction. Flying a sample both ways shows what the mean error really is.
  var sample = first_sample
  while sample <= estimate.tally.flown() / 3 {
    quick = survey.run(mission, [band], [course], seed, sample)[0].tally
    if quick.finished >= min_finished {
      better = corrected(estimate, quick, trial.run(mission, band, seed, sample).tally)
      if is_settled(better) { return better.tally }
    }

    sample *= 3
  }

  none
}

fn corrected(estimate: Estimate, quick: Tally, full: Tally) -> Estimate {
  tally = estimate.tally
  scale = F64(tally.finished) / F64(full.finished)
  share = sample_margin / F64(full.finished).sqrt()
  Estimate {
    tally: Tally {
      ..tally,
      total_weeks: tally.total_weeks + scale * (full.total_weeks - quick.total_weeks),
      total_fuel: tally.total_fuel + scale * (full.total_fuel - quick.total_fuel),
    },
    weeks_error: share * estimate.weeks_error,
    fuel_error: share * estimate.fuel_error,
  }
}
