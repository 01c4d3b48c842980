// Flies several bands through many atmospheres, a batch at a time on all cores.
import parallel
import ./bands { Band }
import ./batch { Sums, all_cover }
import ./campaign { seconds_per_week }
import ./mission { Mission }
import ./parts
import ./quick_campaign { Course }
import ./row { lanes }
import ./trial { Tally }

// A large batch has enough close calls to keep the lanes busy, but a small survey needs small ones
// to keep the cores busy.
const min_batch = 2 * lanes
const max_batch = 32 * lanes
const min_batches = 24
const max_parts = 128

// The tally's counts and its worst weeks and fuel are those of flying every campaign in full. Its
// totals are within these errors of that.
pub data Estimate { tally: Tally = Tally {}, weeks_error: F64 = 0.0, fuel_error: F64 = 0.0 }

fn Estimate.of(sums: Sums) -> Estimate {
  most_weeks = F64(sums.worst.seconds) / F64(seconds_per_week)
  tally = Tally { ..sums.ledger.tally, most_weeks, most_fuel: sums.worst.fuel }
  Estimate { tally, weeks_error: sums.weeks_error, fuel_error: sums.fuel_error }
}

fn fly_part(
  mission: Mission,
  bands: [Band],
  courses: [Course],
  seed: Int,
  first: Size,
  end: Size,
  batch_size: Int,
) -> List<Sums> {
  require first <= end, bands.size == courses.size, batch_size > 0

  claim all_cover(result, bands.size, first, end)

  var all = List.filled(bands.size, Sums {}), next = first
  while next < end {
    batch_end = next + min(batch_size, end - next)
    join(edit all, batch.fly(mission, bands, courses, seed, next, batch_end))
    next = batch_end
  }

  all
}

fn fly_all(
  mission: Mission,
  bands: [Band],
  courses: [Course],
  seed: Int,
  campaigns: Size,
) -> List<Sums> {
  require bands.size == courses.size

  // Each band counts every campaign exactly once, whether its estimate was sure, was too close to
  // call, or was flown again as a possible worst case.
  claim all_cover(result, bands.size, 0, campaigns)

  batch_size = (campaigns / min_batches).clamp(min_batch, max_batch).round_up(lanes)
  bounds = parts.bounds(campaigns, batch_size, max_parts)
  flown = parallel.filled_by(bounds.size - 1, at => {
    fly_part(mission, bands, courses, seed, bounds[at], bounds[at + 1], batch_size)
  })

  var all = List.filled(bands.size, Sums {})
  for at, part in flown {
    invariant all_cover(all, bands.size, 0, bounds[at])

    join(edit all, part)
  }

  all
}

fn join(edit all: [Sums], later: [Sums]) {
  require all.size == later.size

  claim every at, sums in all {
    sums.ledger.numbers == (old all)[at].ledger.numbers + later[at].ledger.numbers
  }

  for at, sums in later { all[at].join(sums) }
}

// A band that can be estimated, and its position among those that were given.
data Covered { at: Size, band: Band, course: Course }

fn covered_among(bands: [Band], mission: Mission) -> List<Covered> {
  var covered = List<Covered>()
  for at, band in bands {
    if Course.of(mission, band) is some(course) { covered.push(Covered { at, band, course }) }
  }

  covered
}

// Returns each band's estimate, or none for a band that can't be estimated.
pub fn run(mission: Mission, bands: [Band], seed: Int, campaigns: Size) -> List<Estimate?> {
  claim result.size == bands.size
  claim every it in result {
    if it is some(estimate) { estimate.tally.flown() == campaigns }
  }

  var estimates: List<Estimate?> = List.filled(bands.size, none)
  covered = covered_among(bands, mission)
  if covered.is_empty() { return estimates }

  all = fly_all(mission, covered.map(it => it.band), covered.map(it => it.course), seed, campaigns)
  for place, sums in all { estimates[covered[place].at] = Estimate.of(sums) }
  estimates
}
