// Flies one band through many atmospheres, on all cores, and adds up how its campaigns ended.
import parallel
import ./bands { Band }
import ./campaign { Ending, seconds_per_week }
import ./fleet { Outcome }
import ./mission { Mission }

// Lanes go idle as a batch ends, so a batch has many campaigns for each.
const batch_size = 512

// This is fixed, so that the sums are the same on any number of cores.
const max_parts = 256

pub data Tally {
  finished: Size = 0,
  overheated: Size = 0,
  out_of_fuel: Size = 0,
  crashed: Size = 0,
  out_of_time: Size = 0,

  // These cover the campaigns that finished.
  total_weeks: F64 = 0.0,
  most_weeks: F64 = 0.0,
  total_fuel: F64 = 0.0,
  most_fuel: F64 = 0.0,
}

pub fn Tally.count(self, ending: Ending) -> Size {
  match ending {
    :finished => @finished
    :overheated => @overheated
    :out_of_fuel => @out_of_fuel
    :crashed => @crashed
    :out_of_time => @out_of_time
  }
}

pub fn Tally.failed(self) -> Int { @overheated + @out_of_fuel + @crashed + @out_of_time }
pub fn Tally.flown(self) -> Int { @finished + @failed() }

// The means are NaN if no campaign finished.
pub fn Tally.mean_weeks(self) -> F64 { @total_weeks / F64(@finished) }
pub fn Tally.mean_fuel(self) -> F64 { @total_fuel / F64(@finished) }

pub fn Tally.add(edit self, outcome: Outcome) {
  // A campaign is counted once, under its own ending and no other.
  claim every ending: Ending {
    @count(ending) == (old self).count(ending) + if ending == outcome.ending { 1 } else { 0 }
  }

  match outcome.ending {
    :finished => {
      (weeks, fuel) = (F64(outcome.seconds) / F64(seconds_per_week), F64(outcome.fuel_used))
      @finished += 1
      @total_weeks += weeks
      @most_weeks = max(@most_weeks, weeks)
      @total_fuel += fuel
      @most_fuel = max(@most_fuel, fuel)
    }
    :overheated => @overheated += 1
    :out_of_fuel => @out_of_fuel += 1
    :crashed => @crashed += 1
    :out_of_time => @out_of_time += 1
  }
}

pub fn Tally.join(edit self, other: Tally) {
  claim every ending: Ending {
    @count(ending) == (old self).count(ending) + other.count(ending)
  }

  @finished += other.finished
  @overheated += other.overheated
  @out_of_fuel += other.out_of_fuel
  @crashed += other.crashed
  @out_of_time += other.out_of_time
  @total_weeks += other.total_weeks
  @most_weeks = max(@most_weeks, other.most_weeks)
  @total_fuel += other.total_fuel
  @most_fuel = max(@most_fuel, other.most_fuel)
}

pub data Trial { band: Band, tally: Tally }

pub fn run(mission: Mission, band: Band, seed: Int, campaigns: Int) -> Trial {
  require campaigns >= 0

  tally = parallel.fold(
    campaigns.ceil_div(batch_size),
    max_parts,
    Tally {},
    (edit sum, batch) => {
      first = batch * batch_size
      count = min(batch_size, campaigns - first)
      for outcome in fleet.fly(mission, band, seed, first, count) { sum.add(outcome) }
    },
    (edit sum, take later) => sum.join(later),
  )

  Trial { band, tally }
}
