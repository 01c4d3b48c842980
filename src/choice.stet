// Chooses the band to recommend.
import ./campaign { Ending }
import ./trial { Tally, Trial }

pub type FourPlaces = Decimal(4)

// Its units are millionths, so that a share is compared exactly.
pub type Percent = FourPlaces where 0 <= it <= 100, "must be a percentage from 0 to 100"

pub type Worth = F64 where 0.0 <= it <= 100.0, "must be from 0 to 100 weeks"

// The position of the band that's flown now, and the saving in weeks that a change has to beat.
pub data Current { at: Size, worth: Worth }

pub fn is_acceptable(tally: Tally, allowed: Percent) -> Bool {
  claim result == will_do(tally, allowed)

  tally.finished > 0
    and i128(tally.failed()) * 1_000_000 <= i128(tally.flown()) * i128(allowed.units)
}

// Returns the position of the quickest acceptable band, or of the current one if that's acceptable
// too and a change isn't worth it.
pub fn recommend(trials: [Trial], allowed: Percent, current: Current? = none) -> Size? {
  require if current is some(now) { now.at < trials.size }

  // A band that fails more often than is allowed is never recommended, even the current one.
  claim if result is some(best) {
    best < trials.size and is_within(trials[best].tally, allowed)
  }

  // Nor is one that never got there, and allowing no failures means none of any kind.
  claim if result is some(best) { trials[best].tally.finished > 0 }
  claim if allowed == 0 and result is some(best) {
    every ending: Ending { ending == :finished or trials[best].tally.count(ending) == 0 }
  }

  // If some band will do, one is recommended.
  claim if result is none {
    every it in trials { it.tally.finished == 0 or not is_within(it.tally, allowed) }
  }

  // Unless it's the current band, no band that will do is quicker, or as quick on less fuel, or the
  // same in both and earlier.
  claim if result is some(best) and current?.at != best { is_first(trials, allowed, best) }

  // A current band that will do is only left for a saving of more than a change is worth.
  claim if current is some(now) and will_do(trials[now.at].tally, allowed) and result != now.at {
    result is some(best) and saving(trials[now.at].tally, trials[best].tally) > now.worth
  }

  // And it's never kept if the quickest band saves more than that.
  claim if current is some(now) and quickest(trials, allowed) is some(best) {
    if saving(trials[now.at].tally, trials[best].tally) > now.worth { result == best }
  }

  best = try quickest(trials, allowed)
  Current { at, worth } = current else return best
  if not is_acceptable(trials[at].tally, allowed) { return best }
  if trials[at].tally.mean_weeks() - trials[best].tally.mean_weeks() > worth { best } else { at }
}

// Returns the position of the quickest acceptable band. Fuel breaks a tie, and then position.
fn quickest(trials: [Trial], allowed: Percent) -> Size? {
  claim if result is some(best) { is_first(trials, allowed, best) }
  claim if result is none {
    every it in trials { not will_do(it.tally, allowed) }
  }

  var best: Size? = none
  for at, candidate in trials {
    invariant if best is some(leader) { leader < at }
    invariant every earlier in 0..at {
      if will_do(trials[earlier].tally, allowed) {
        best is some(leader) and not outranks(trials, earlier, leader)
      }
    }

    if not is_acceptable(candidate.tally, allowed) { continue }
    if best is some(leader) and not is_better(candidate.tally, trials[leader].tally) { continue }
    best = at
  }

  best
}

// Says that enough campaigns finished, without counting the failures as the code does.
pub spec fn is_within(tally: Tally, allowed: Percent) -> Bool {
  all = tally.finished + tally.overheated + tally.out_of_fuel + tally.crashed + tally.out_of_time
  tally.finished * 1_000_000 >= all * (1_000_000 - allowed.units)
}

pub spec fn will_do(tally: Tally, allowed: Percent) -> Bool {
  tally.finished > 0 and is_within(tally, allowed)
}

// Says that the trial at position `best` will do, and that no other which will do outranks it.
spec fn is_first(trials: [Trial], allowed: Percent, best: Size) -> Bool {
  best < trials.size and will_do(trials[best].tally, allowed) and every at in 0..trials.size {
    if will_do(trials[at].tally, allowed) { not outranks(trials, at, best) }
  }
}

// The weeks that a change of band saves on average.
spec fn saving(from: Tally, to: Tally) -> F64 {
  from.total_weeks / F64(from.finished) - to.total_weeks / F64(to.finished)
}

// Says that the trial at position `a` should be chosen over the one at `b`.
spec fn outranks(trials: [Trial], a: Int, b: Int) -> Bool {
  require 0 <= a < trials.size, 0 <= b < trials.size

  (x, y) = (trials[a].tally, trials[b].tally)
  (x_weeks, y_weeks) = (x.total_weeks / F64(x.finished), y.total_weeks / F64(y.finished))
  (x_fuel, y_fuel) = (x.total_fuel / F64(x.finished), y.total_fuel / F64(y.finished))
  x_weeks < y_weeks or (x_weeks == y_weeks and (x_fuel < y_fuel or (x_fuel == y_fuel and a < b)))
}

fn is_better(a: Tally, b: Tally) -> Bool {
  if a.mean_weeks() == b.mean_weeks() { return a.mean_fuel() < b.mean_fuel() }
  a.mean_weeks() < b.mean_weeks()
}

// The campaigns are only a sample. Returns the percentage that the true failure share is under,
// with 95% confidence, by Wilson's score.
pub fn failure_ceiling(tally: Tally) -> F64 {
  require tally.flown() > 0

  z = 1.645
  (failed, flown) = (F64(tally.failed()), F64(tally.flown()))
  spread = z * (failed * F64(tally.finished) / flown + z * z / 4.0).sqrt()
  100.0 * (failed + z * z / 2.0 + spread) / (flown + z * z)
}
