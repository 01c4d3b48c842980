// Flies several bands through many atmospheres, on all cores. It estimates every campaign, and then
// flies in full those that were too close to call, or that may be a band's worst.
import parallel
import ./bands { Band }
import ./campaign { ending_of, seconds_per_week }
import ./fleet { Entry, Outcome }
import ./mission { Mission }
import ./quick_campaign { Course, Verdict }
import ./quick_fleet
import ./row { lanes }
import ./trial { Tally }

// A large batch has enough close calls to keep the lanes busy, but a small survey needs small ones
// to keep the cores busy.
const min_batch = 2 * lanes
const max_batch = 32 * lanes
const min_batches = 24
const max_parts = 128

// The tally's counts and its worst weeks and fuel are those of flying every campaign in full. Its
// totals are within these errors of that.
pub data Estimate { tally: Tally = Tally {}, weeks_error: F64 = 0.0, fuel_error: F64 = 0.0 }

fn Estimate.join(edit self, other: Estimate) {
  @tally.join(other.tally)
  @weeks_error += other.weeks_error
  @fuel_error += other.fuel_error
}

// Seconds and kg.
data Cost { seconds: F32 = 0.0, fuel: F32 = 0.0 }

fn Cost.exceeds(self, other: Cost) -> Bool { (@seconds > other.seconds) | (@fuel > other.fuel) }

fn Cost.raise_to(edit self, other: Cost) {
  (@seconds, @fuel) = (max(@seconds, other.seconds), max(@fuel, other.fuel))
}

// One band's part of a batch.
type Sheet {
  estimate: Estimate = Estimate {},
  close_calls: List<Int> = [],

  // The worst of the finished campaigns cost at least this. The contenders might have cost more,
  // though no more than is beside their numbers.
  worst: Cost = Cost {},
  contenders: List<(Int, Cost)> = [],
}

fn Sheet.note_verdict(edit self, number: Int, verdict: Verdict) {
  Verdict { status, seconds, seconds_error, fuel, fuel_error } = verdict
  ending = ending_of(status) else {
    @close_calls.push(number)
    return
  }

  @estimate.tally.add(Outcome { number, ending, seconds, fuel_used: fuel })
  if ending != :finished { return }
  @estimate.weeks_error += seconds_error / seconds_per_week
  @estimate.fuel_error += fuel_error

  most = Cost { seconds: seconds + seconds_error, fuel: fuel + fuel_error }
  if most.exceeds(@worst) {
    @worst.raise_to(Cost { seconds: seconds - seconds_error, fuel: fuel - fuel_error })
    worst = @worst
    @contenders.retain(((_, cost)) => cost.exceeds(worst))
    @contenders.push((number, most))
  }
}

// A campaign to fly in full. A contender has been counted already, and a close call hasn't.
data Recheck { sheet: Size, number: Int, is_counted: Bool }

fn fly_batch(
  mission: Mission,
  bands: [Band],
  courses: [Course],
  seed: Int,
  first: Size,
  end: Size,
) -> List<Estimate> {
  var sheets = List.filled(bands.size, Sheet {})
  quick_fleet.fly(mission.air, courses, seed, first, end, (at, number, verdict) => {
    sheets[at].note_verdict(number, verdict)
  })

  // Cool bands take the most laps, so they go first, and the lanes end at about the same time.
  var rechecks = List<Recheck>()
  rechecks.reserve(sheets.sum(it => it.close_calls.size + it.contenders.size))
  for sheet in List.filled_by(bands.size, at => at).sorted_by(at => bands[at].middle()) {
    for number in sheets[sheet].close_calls {
      rechecks.push(Recheck { sheet, number, is_counted: false })
    }

    for (number, _) in sheets[sheet].contenders {
      rechecks.push(Recheck { sheet, number, is_counted: true })
    }
  }

  entries = rechecks.map(it => Entry { band: bands[it.sheet], number: it.number })
  for at, outcome in fleet.fly_each(mission, seed, entries) {
    edit sheet = sheets[rechecks[at].sheet]
    if not rechecks[at].is_counted { sheet.estimate.tally.add(outcome) }
    if outcome.ending == :finished {
      sheet.worst.raise_to(Cost { seconds: outcome.seconds, fuel: outcome.fuel_used })
    }
  }

  sheets.map(sheet => {
    var estimate = sheet.estimate
    estimate.tally.most_weeks = F64(sheet.worst.seconds) / F64(seconds_per_week)
    estimate.tally.most_fuel = sheet.worst.fuel
    estimate
  })
}

// Returns an estimate for each band, whose course is at the same position.
pub fn run(
  mission: Mission,
  bands: [Band],
  courses: [Course],
  seed: Int,
  campaigns: Int,
) -> List<Estimate> {
  require campaigns >= 0, bands.size == courses.size

  if bands.is_empty() { return [] }
  batch_size = (campaigns / min_batches).clamp(min_batch, max_batch).round_up(lanes)
  parallel.fold(
    campaigns.ceil_div(batch_size),
    max_parts,
    List.filled(bands.size, Estimate {}),
    (edit sums, batch) => {
      first = batch * batch_size
      end = first + min(batch_size, campaigns - first)
      join(edit sums, fly_batch(mission, bands, courses, seed, first, end))
    },
    (edit sums, take later) => join(edit sums, later),
  )
}

fn join(edit sums: [Estimate], later: [Estimate]) {
  for at, estimate in later { sums[at].join(estimate) }
}
