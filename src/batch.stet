// Flies several bands through one batch of atmospheres. It estimates every campaign, and then flies
// in full those that were too close to call, or that may be a band's worst.
import ./air { Air }
import ./bands { Band }
import ./campaign { Ending, ending_of, seconds_per_week }
import ./fleet { Entry, Outcome }
import ./mission { Mission }
import ./quick_campaign { Course, Verdict }
import ./quick_fleet { Flight }
import ./row { lanes }
import ./trial { Ledger }

// Seconds and kg.
pub data Cost { seconds: F32 = 0.0, fuel: F32 = 0.0 }

fn Cost.exceeds(self, other: Cost) -> Bool { (@seconds > other.seconds) | (@fuel > other.fuel) }

fn Cost.raise_to(edit self, other: Cost) {
  (@seconds, @fuel) = (max(@seconds, other.seconds), max(@fuel, other.fuel))
}

// What's been counted of one band's campaigns.
pub data Sums {
  ledger: Ledger = Ledger.new(),
  weeks_error: F64 = 0.0,
  fuel_error: F64 = 0.0,
  worst: Cost = Cost {},  // The worst of the finished campaigns cost at least this.
}

pub fn Sums.join(edit self, other: Sums) {
  @ledger.join(other.ledger)
  @weeks_error += other.weeks_error
  @fuel_error += other.fuel_error
  @worst.raise_to(other.worst)
}

// One band's part of a batch.
type Sheet {
  sums: Sums = Sums {},
  close_calls: List<Size> = [],

  // These have been counted. They might have cost more than the worst so far, though no more than
  // is beside their numbers.
  contenders: List<(Size, Cost)> = [],
}

// Says that each campaign from `first` up to `end` is either counted or a close call, just once.
spec fn Sheet.holds(self, first: Int, end: Int) -> Bool {
  @sums.ledger.tally.flown() + @close_calls.size == end - first and every number: Int {
    @sums.ledger.numbers.count_of(number) + @close_calls.count(it => it == number)
      == Int(first <= number < end)
  }
}

fn Sheet.note_verdict(edit self, number: Size, verdict: Verdict) {
  claim every first: Size {
    if first <= number and (old self).holds(first, number) { @holds(first, number + 1) }
  }

  // It's counted under the verdict's ending, and a close call isn't counted yet.
  claim every ending: Ending {
    @sums.ledger.tally.count(ending)
      == (old self).sums.ledger.tally.count(ending) + Int(ending_of(verdict.status) == ending)
  }

  Verdict { status, seconds, seconds_error, fuel, fuel_error } = verdict
  ending = ending_of(status) else {
    @close_calls.push(number)
    return
  }

  @sums.ledger.add(Outcome { number, ending, seconds, fuel_used: fuel })
  if ending != :finished { return }
  @sums.weeks_error += seconds_error / seconds_per_week
  @sums.fuel_error += fuel_error

  most = Cost { seconds: seconds + seconds_error, fuel: fuel + fuel_error }
  if most.exceeds(@sums.worst) {
    @sums.worst.raise_to(Cost { seconds: seconds - seconds_error, fuel: fuel - fuel_error })
    worst = @sums.worst
    @contenders.retain(((_, cost)) => cost.exceeds(worst))
    @contenders.push((number, most))
  }
}

// Notes the first `count` of a flight's campaigns, which are numbered from `start`.
fn Sheet.note_row(edit self, start: Size, count: Int, flight: Flight) {
  require 0 <= count <= lanes

  claim every first: Size {
    if first <= start and (old self).holds(first, start) { @holds(first, start + count) }
  }

  // Only a campaign that has succeeded is counted as finished.
  claim @sums.ledger.tally.finished - old @sums.ledger.tally.finished
    <= range_list(0, count).count(lane => 0 <= lane < lanes and flight.has_succeeded(lane))

  verdicts = flight.verdicts()
  for lane in 0..count {
    invariant @sums.ledger.tally.finished - old @sums.ledger.tally.finished
      <= range_list(0, lane).count(it => 0 <= it < lanes and flight.has_succeeded(it))

    @note_verdict(start + lane, verdicts.get(lane))
  }
}

// Says that this stretch of the entries begins with the sheet's close calls.
spec fn is_queued(sheet: Sheet, entries: [Entry], place: (Int, Int)) -> Bool {
  0 <= place.0
    and place.0 + sheet.close_calls.size <= place.1 <= entries.size
    and every at, number in sheet.close_calls { entries[place.0 + at].number == number }
}

// Adds the campaigns that have to be flown in full, with the close calls first.
fn Sheet.queue(self, band: Band, edit entries: List<Entry>) {
  claim is_queued(self, entries, (old entries.size, entries.size))
  claim every at, entry in old entries { entries[at].number == entry.number }

  for number in @close_calls { entries.push(Entry { band, number }) }
  for (number, _) in @contenders { entries.push(Entry { band, number }) }
}

// Says that the outcomes begin with those of the close calls.
spec fn Sheet.is_answered_by(self, outcomes: [Outcome]) -> Bool {
  @close_calls.size <= outcomes.size
    and every at, number in @close_calls { outcomes[at].number == number }
}

// Takes the outcomes of the rechecks. A close call is counted now, and a contender isn't again.
fn Sheet.close(self, outcomes: [Outcome]) -> Sums {
  proved require @is_answered_by(outcomes)

  claim every first: Size {
    every end: Size {
      if @holds(first, end) { result.ledger.covers(first, end) }
    }
  }

  var sums = @sums
  for at, outcome in outcomes[..@close_calls.size] {
    invariant every number: Int {
      sums.ledger.numbers.count_of(number)
        == @sums.ledger.numbers.count_of(number) + @close_calls[..at].count(it => it == number)
    }

    sums.ledger.add(outcome)
  }

  for outcome in outcomes {
    if outcome.ending == :finished {
      sums.worst.raise_to(Cost { seconds: outcome.seconds, fuel: outcome.fuel_used })
    }
  }

  sums
}

// Says that each of so many bands has counted each campaign from `first` up to `end` once.
pub spec fn all_cover(all: [Sums], bands: Int, first: Int, end: Int) -> Bool {
  all.size == bands and every sums in all { sums.ledger.covers(first, end) }
}

fn estimate_batch(air: Air, courses: [Course], seed: Int, first: Size, end: Size) -> List<Sheet> {
  require first <= end

  claim result.size == courses.size and every sheet in result { sheet.holds(first, end) }

  var sheets = List.filled(courses.size, Sheet {}), next = first
  while next < end {
    count = min(lanes, end - next)
    for at, flight in quick_fleet.fly(air, courses, seed, next) {
      // The bands before this one have noted the row, and the rest have yet to.
      invariant every i, sheet in sheets {
        sheet.holds(first, if i < at { next + count } else { next })
      }

      sheets[at].note_row(next, count, flight)
    }

    next += count
  }

  sheets
}

// Returns each band's sums for the campaigns from `first` up to `end`.
pub fn fly(
  mission: Mission,
  bands: [Band],
  courses: [Course],
  seed: Int,
  first: Size,
  end: Size,
) -> List<Sums> {
  require first <= end, bands.size == courses.size

  claim all_cover(result, bands.size, first, end)

  sheets = estimate_batch(mission.air, courses, seed, first, end)
  (entries, places) = queue_rechecks(sheets, bands)
  outcomes = fleet.fly_each(mission, seed, entries)
  List.filled_by(bands.size, at => sheets[at].close(outcomes[places[at].0..places[at].1]))
}

// Returns all the sheets' rechecks, and where each sheet's begin and end among them.
fn queue_rechecks(sheets: [Sheet], bands: [Band]) -> (List<Entry>, List<(Int, Int)>) {
  require sheets.size == bands.size

  claim result.1.size == sheets.size
  claim every at, sheet in sheets { is_queued(sheet, result.0, result.1[at]) }

  // Cool bands take the most laps, so they go first, and the lanes end at about the same time.
  order = List.filled_by(bands.size, at => at).sorted_by(at => bands[at].middle())
  var entries = List<Entry>(), places = List.filled(bands.size, (0, 0))
  entries.reserve(sheets.sum(it => it.close_calls.size + it.contenders.size))
  for done, at in order {
    invariant every it in order[..done] { is_queued(sheets[it], entries, places[it]) }

    start = entries.size
    sheets[at].queue(bands[at], edit entries)
    places[at] = (start, entries.size)
  }

  (entries, places)
}
