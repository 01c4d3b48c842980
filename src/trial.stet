// Flies one band through many atmospheres, on all cores, and adds up how its campaigns ended.
import parallel
import ./bands { Band }
import ./campaign { Ending, seconds_per_week }
import ./fleet { Outcome }
import ./mission { Mission }
import ./parts

// Lanes go idle as a batch ends, so a batch has many campaigns for each.
const batch_size = 512
const max_parts = 256

pub data Tally {
  finished: Size = 0,
  overheated: Size = 0,
  out_of_fuel: Size = 0,
  crashed: Size = 0,
  out_of_time: Size = 0,

  // These cover the campaigns that finished.
  total_weeks: F64 = 0.0,
  most_weeks: F64 = 0.0,
  total_fuel: F64 = 0.0,
  most_fuel: F64 = 0.0,
  total_walk_out_days: F64 = 0.0,
  least_lifetime_hours: F64 = F64.infinity(),
}

pub fn Tally.count(self, ending: Ending) -> Size {
  match ending {
    :finished => @finished
    :overheated => @overheated
    :out_of_fuel => @out_of_fuel
    :crashed => @crashed
    :out_of_time => @out_of_time
  }
}

pub fn Tally.failed(self) -> Int { @overheated + @out_of_fuel + @crashed + @out_of_time }
pub fn Tally.flown(self) -> Int { @finished + @failed() }

// The means are NaN if no campaign finished.
pub fn Tally.mean_weeks(self) -> F64 { @total_weeks / F64(@finished) }
pub fn Tally.mean_fuel(self) -> F64 { @total_fuel / F64(@finished) }
pub fn Tally.mean_walk_out_days(self) -> F64 { @total_walk_out_days / F64(@finished) }

pub fn Tally.add(edit self, outcome: Outcome) {
  // A campaign is counted once, under its own ending and no other.
  claim every ending: Ending {
    @count(ending) == (old self).count(ending) + if ending == outcome.ending { 1 } else { 0 }
  }

  match outcome.ending {
    :finished => {
      (weeks, fuel) = (F64(outcome.seconds) / F64(seconds_per_week), F64(outcome.fuel_used))
      @finished += 1
      @total_weeks += weeks
      @most_weeks = max(@most_weeks, weeks)
      @total_fuel += fuel
      @most_fuel = max(@most_fuel, fuel)
      @total_walk_out_days += F64(outcome.walk_out_seconds) / 86_400.0
      @least_lifetime_hours = min(@least_lifetime_hours, F64(outcome.least_lifetime) / 3600.0)
    }
    :overheated => @overheated += 1
    :out_of_fuel => @out_of_fuel += 1
    :crashed => @crashed += 1
    :out_of_time => @out_of_time += 1
  }
}

pub fn Tally.join(edit self, other: Tally) {
  claim every ending: Ending {
    @count(ending) == (old self).count(ending) + other.count(ending)
  }

  @finished += other.finished
  @overheated += other.overheated
  @out_of_fuel += other.out_of_fuel
  @crashed += other.crashed
  @out_of_time += other.out_of_time
  @total_weeks += other.total_weeks
  @most_weeks = max(@most_weeks, other.most_weeks)
  @total_fuel += other.total_fuel
  @most_fuel = max(@most_fuel, other.most_fuel)
  @total_walk_out_days += other.total_walk_out_days
  @least_lifetime_hours = min(@least_lifetime_hours, other.least_lifetime_hours)
}

// A tally, and for proofs, the numbers of the campaigns that are in it.
pub type Ledger {
  pub readonly tally: Tally = Tally {},
  pub readonly numbers: ProofOnly<List<Int>> = proof_only([]),
}
  claim @tally.flown() == @numbers.size

pub fn Ledger.new() -> Ledger { Ledger {} }

// Says that each campaign from `first` up to `end` has been counted once, and no other has.
pub spec fn Ledger.covers(self, first: Int, end: Int) -> Bool {
  @tally.flown() == end - first
    and every number: Int { @numbers.count_of(number) == Int(first <= number < end) }
}

pub fn Ledger.add(edit self, outcome: Outcome) {
  @tally.add(outcome)
  @numbers = proof_only(@numbers + [outcome.number])
}

pub fn Ledger.join(edit self, other: Ledger) {
  @tally.join(other.tally)
  @numbers = proof_only(@numbers + other.numbers)
}

pub data Trial { band: Band, tally: Tally }

pub fn run(mission: Mission, band: Band, seed: Int, campaigns: Size) -> Trial {
  claim identical(result.band, band) and result.tally.flown() == campaigns

  Trial { band, tally: fly_all(mission, band, seed, campaigns).tally }
}

fn fly_all(mission: Mission, band: Band, seed: Int, campaigns: Size) -> Ledger {
  // Every campaign is counted exactly once.
  claim result.covers(0, campaigns)

  bounds = parts.bounds(campaigns, batch_size, max_parts)
  ledgers = parallel.filled_by(
    bounds.size - 1,
    at => fly_part(mission, band, seed, bounds[at], bounds[at + 1]),
  )
  var whole = Ledger.new()
  for at, ledger in ledgers {
    invariant whole.covers(0, bounds[at])

    whole.join(ledger)
  }

  whole
}

fn fly_part(mission: Mission, band: Band, seed: Int, first: Size, end: Size) -> Ledger {
  require first <= end

  claim result.covers(first, end)

  var ledger = Ledger.new(), next = first
  while next < end {
    count = min(batch_size, end - next)
    for at, outcome in fleet.fly(mission, band, seed, next, count) {
      invariant ledger.covers(first, next + at)

      ledger.add(outcome)
    }

    next += count
  }

  ledger
}
