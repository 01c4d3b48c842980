// Chooses the band to recommend.
import ./campaign { Ending }
import ./trial { Tally, Trial }

pub type FourPlaces = Decimal(4)

// Its units are millionths, so that a share is compared exactly.
pub type Percent = FourPlaces where 0 <= it <= 100, "must be a percentage from 0 to 100"

pub fn is_acceptable(tally: Tally, allowed: Percent) -> Bool {
  claim result == will_do(tally, allowed)

  tally.finished > 0
    and i128(tally.failed()) * 1_000_000 <= i128(tally.flown()) * i128(allowed.units)
}

// Returns the position of the quickest acceptable band. Fuel breaks a tie, and then position.
pub fn recommend(trials: [Trial], allowed: Percent) -> Size? {
  // A band that fails more often than is allowed is never recommended.
  claim if result is some(best) {
    best < trials.size and is_within(trials[best].tally, allowed)
  }

  // Nor is one that never got there, and allowing no failures means none of any kind.
  claim if result is some(best) { trials[best].tally.finished > 0 }
  claim if allowed == 0 and result is some(best) {
    every ending: Ending { ending == :finished or trials[best].tally.count(ending) == 0 }
  }

  // If some band will do, one is recommended.
  claim if result is none {
    every it in trials { it.tally.finished == 0 or not is_within(it.tally, allowed) }
  }

  // No band that will do is quicker, or as quick on less fuel, or the same in both and earlier.
  claim if result is some(best) {
    every at in 0..trials.size {
      if will_do(trials[at].tally, allowed) { not outranks(trials, at, best) }
    }
  }

  var best: Size? = none
  for at, candidate in trials {
    invariant if best is some(leader) { leader < at }
    invariant every earlier in 0..at {
      if will_do(trials[earlier].tally, allowed) {
        best is some(leader) and not outranks(trials, earlier, leader)
      }
    }

    if not is_acceptable(candidate.tally, allowed) { continue }
    if best is some(leader) and not is_better(candidate.tally, trials[leader].tally) { continue }
    best = at
  }

  best
}

// Says that enough campaigns finished, without counting the failures as the code does.
pub spec fn is_within(tally: Tally, allowed: Percent) -> Bool {
  all = tally.finished + tally.overheated + tally.out_of_fuel + tally.crashed + tally.out_of_time
  tally.finished * 1_000_000 >= all * (1_000_000 - allowed.units)
}

pub spec fn will_do(tally: Tally, allowed: Percent) -> Bool {
  tally.finished > 0 and is_within(tally, allowed)
}

// Says that the trial at position `a` should be chosen over the one at `b`.
spec fn outranks(trials: [Trial], a: Int, b: Int) -> Bool {
  require 0 <= a < trials.size, 0 <= b < trials.size

  (x, y) = (trials[a].tally, trials[b].tally)
  (x_weeks, y_weeks) = (x.total_weeks / F64(x.finished), y.total_weeks / F64(y.finished))
  (x_fuel, y_fuel) = (x.total_fuel / F64(x.finished), y.total_fuel / F64(y.finished))
  x_weeks < y_weeks or (x_weeks == y_weeks and (x_fuel < y_fuel or (x_fuel == y_fuel and a < b)))
}

fn is_better(a: Tally, b: Tally) -> Bool {
  if a.mean_weeks() == b.mean_weeks() { return a.mean_fuel() < b.mean_fuel() }
  a.mean_weeks() < b.mean_weeks()
}

// The campaigns are only a sample. Returns the percentage that the true failure share is under,
// with 95% confidence, by Wilson's score.
pub fn failure_ceiling(tally: Tally) -> F64 {
  require tally.flown() > 0

  z = 1.645
  (failed, flown) = (F64(tally.failed()), F64(tally.flown()))
  spread = z * (failed * F64(tally.finished) / flown + z * z / 4.0).sqrt()
  100.0 * (failed + z * z / 2.0 + spread) / (flown + z * z)
}
