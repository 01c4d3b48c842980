// Holds the vector code to the plain integrator and the plain campaign, with something different in
// every lane.
import error
import parallel
import random
import /src/bands { Band }
import /src/fleet
import /src/mission { Mission }
import /src/pass { Approaches }
import /src/row { lanes }
import /test/support/plain_campaign
import /test/support/samples
import /test/support/tolerance { approach_of, layer_of }

const rows_of_passes = 100

fn compare_passes(seed: Int) {
  var rng = random.new(seed)
  (top, scale_height) = (u8(rng.below(256)), u8(rng.below(256)))
  laps = List.filled_by(lanes, _ => {
    var draws = [top, 0, 0, 0, 0, scale_height]
    for at in 1..5 { draws[at] = u8(rng.below(256)) }
    tolerance.any_lap(draws)
  })

  flown = pass.fly(Approaches.by(lane => approach_of(laps[lane])), layer_of(laps[0]))
  for lane, lap in laps {
    if tolerance.misfit(lap, flown.get(lane)) is some(misfit) {
      fail error.other("{lap}: {misfit}")
    }
  }
}

fn compare_campaigns(mission: Mission, count: Size, time_share: F64 = 1e-4) {
  band = Band { low: 0.12, high: 0.3 }
  outcomes = fleet.fly(mission, band, 7, 0, count)
  parallel.each_index(count, number => {
    outcome = outcomes[number]
    (ending, seconds, fuel_used) = plain_campaign.fly(mission, band, 7, number)
    is_close = F64(outcome.seconds).is_near(seconds, time_share * seconds)
      and F64(outcome.fuel_used).is_near(fuel_used, 1e-3 * fuel_used)
    if outcome.ending != ending or (ending == :finished and not is_close) {
      fail error.other("{outcome} should be {(ending, seconds, fuel_used)}, in {mission}")
    }
  })
}

fn main() {
  parallel.each_index(rows_of_passes, seed => compare_passes(seed))
  compare_campaigns(samples.tight_mission(), 3 * lanes)
  compare_campaigns(samples.low_top(), 3 * lanes)
  compare_campaigns(samples.orbiter(), 12)

  // This craft brakes in a few hard passes, and often crashes. Their times are only good to 0.5%.
  hard = samples.short_mission([(`"area_m2": 25`, `"area_m2": 250`)])
  compare_campaigns(hard, 3 * lanes, time_share: 0.005)
}
