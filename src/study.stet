// Flies the bands as quickly as it can, for the report that flying every campaign in full would
// give. A survey's counts and worst cases are exact already. Its means are only close, so a band is
// flown in full after all if that could change a digit that's printed, or which band is chosen.
import parallel
import ./bands { Band }
import ./campaign { Ending }
import ./choice { Current, Percent }
import ./figures { amount }
import ./mission { Mission }
import ./survey { Estimate }
import ./trial { Tally, Trial }

const first_sample = 512
const min_finished = 100  // in a sample, for its mean to be about normal

// A campaign's bound is at least four times its error's standard deviation, so this is 16 standard
// errors of a sample's mean. That leaves room for bounds that vary between campaigns.
const sample_margin = 4.0

// The order of adding moves a mean by far less than this share.
const sum_error = 1e-9

pub fn run(
  mission: Mission,
  bands: [Band],
  seed: Int,
  campaigns: Size,
  allowed: Percent,
  current: Current? = none,
) -> List<Trial> {
  require if current is some(now) { now.at < bands.size }

  // Each band gets a trial, in order, whose five counts add up to the campaigns that were asked
  // for.
  claim result.size == bands.size
  claim every at, it in result {
    identical(it.band, bands[at]) and it.tally.flown() == campaigns
  }

  findings = first_look(mission, bands, seed, campaigns)
  tied = tied_for_quickest(findings, allowed) + tied_with_worth(findings, allowed, current)
  parallel.filled_by(bands.size, at => {
    band = bands[at]
    match findings[at] {
      :flown(tally) => Trial { band, tally }
      :estimated(estimate) => {
        if not tied.has(at) and settle(estimate, mission, band, seed) is some(tally) {
          return Trial { band, tally }
        }

        trial.run(mission, band, seed, campaigns)
      }
    }
  })
}

// What the first look at a band found. Only an estimate can need a second.
type Finding = flown(Tally) | estimated(Estimate)

fn Finding.tally(self) -> Tally {
  match self {
    :flown(tally) => tally
    :estimated(estimate) => estimate.tally
  }
}

// Estimates the bands that it can, and flies the others in full.
fn first_look(mission: Mission, bands: [Band], seed: Int, campaigns: Size) -> List<Finding> {
  claim result.size == bands.size and every it in result { it.tally().flown() == campaigns }

  estimates: List<Estimate?> = if is_worth_estimating(mission, bands) {
    survey.run(mission, bands, seed, campaigns)
  } else {
    List.filled(bands.size, none)
  }

  parallel.filled_by(bands.size, at => {
    if estimates[at] is some(estimate) { return Finding.estimated(estimate) }
    Finding.flown(trial.run(mission, bands[at], seed, campaigns).tally)
  })
}

// Without corrections every band flies the same campaigns. The estimates of several bands would
// only tie, and they'd be flown in full anyway.
fn is_worth_estimating(mission: Mission, bands: [Band]) -> Bool {
  bands.size == 1 or mission.plan.max_correction_km > 0.0
}

// The least and the most that a mean can be.
data Range { low: F64, high: F64 }

fn mean_range(total: F64, error: F64, count: Int) -> Range {
  room = error + sum_error * total
  Range { low: (total - room) / F64(count), high: (total + room) / F64(count) }
}

fn weeks_of(it: Estimate) -> Range {
  mean_range(it.tally.total_weeks, it.weeks_error, it.tally.finished)
}

fn fuel_of(it: Estimate) -> Range {
  mean_range(it.tally.total_fuel, it.fuel_error, it.tally.finished)
}

fn Finding.weeks(self) -> Range {
  match self {
    :flown(tally) => mean_range(tally.total_weeks, 0.0, tally.finished)
    :estimated(estimate) => weeks_of(estimate)
  }
}

// Returns the positions of the acceptable bands that could be the quickest.
fn maybe_quickest(findings: [Finding], allowed: Percent) -> List<Int> {
  acceptable = List
    .filled_by(findings.size, at => Int(at))
    .filter(at => choice.is_acceptable(findings[at].tally(), allowed))
  to_beat = acceptable.map(at => findings[at].weeks().high).min() else return []
  acceptable.filter(at => findings[at].weeks().low <= to_beat)
}

// Returns the positions of the bands that need full flights to tell which of them is the quickest.
// It's empty if only one band could be.
fn tied_for_quickest(findings: [Finding], allowed: Percent) -> List<Int> {
  rivals = maybe_quickest(findings, allowed)
  if rivals.size > 1 { rivals } else { [] }
}

// Returns the positions of the bands that need full flights to tell whether to stay or to change.
// They're each band that could be the quickest and whose saving could be on either side of what a
// change is worth, and then the current band. It's empty if no saving is that close.
fn tied_with_worth(findings: [Finding], allowed: Percent, current: Current?) -> List<Int> {
  now = current else return []
  if not choice.is_acceptable(findings[now.at].tally(), allowed) { return [] }
  from = findings[now.at].weeks()
  rivals = maybe_quickest(findings, allowed).filter(at => {
    to = findings[at].weeks()
    at != now.at and from.low - to.high <= now.worth < from.high - to.low
  })

  if rivals.is_empty() { [] } else { rivals + [now.at] }
}

// Says whether both means print the same, wherever they are in their ranges.
fn is_settled(estimate: Estimate) -> Bool {
  estimate.tally.finished == 0
    or [weeks_of(estimate), fuel_of(estimate)].all(it => amount(it.low) == amount(it.high))
}

// Returns a tally whose means print as the true ones do, or none if that takes every campaign.
fn settle(estimate: Estimate, mission: Mission, band: Band, seed: Int) -> Tally? {
  // A sample only corrects the means, and is never counted.
  claim if result is some(tally) {
    every ending: Ending { tally.count(ending) == estimate.tally.count(ending) }
  }

  if is_settled(estimate) { return estimate.tally }

  // The bounds suppose that every campaign is off by the most that it can be, and in the same
  // direction. Flying a sample both ways shows what the mean error really is.
  var sample = first_sample
  while sample <= estimate.tally.flown() / 3 {
    quick =
      survey.run(mission, [band], seed, sample)[0]?.tally else panic("it was estimated before")
    if quick.finished >= min_finished {
      better = corrected(estimate, quick, trial.run(mission, band, seed, sample).tally)
      if is_settled(better) { return better.tally }
    }

    sample *= 3
  }

  none
}

fn corrected(estimate: Estimate, quick: Tally, full: Tally) -> Estimate {
  tally = estimate.tally
  scale = F64(tally.finished) / F64(full.finished)
  share = sample_margin / F64(full.finished).sqrt()
  Estimate {
    tally: Tally {
      ..tally,
      total_weeks: tally.total_weeks + scale * (full.total_weeks - quick.total_weeks),
      total_fuel: tally.total_fuel + scale * (full.total_fuel - quick.total_fuel),
    },
    weeks_error: share * estimate.weeks_error,
    fuel_error: share * estimate.fuel_error,
  }
}
