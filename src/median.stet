// Flights through the median air, which is the mission's air with no scatter of either kind.
import ./air { Air }
import ./bands { Band }
import ./campaign { Campaign }
import ./mission { Mission }
import ./orbit { Orbit }
import ./pass { Departure }
import ./solo { Lap }

// With no scatter, every seed gives the same air.
const any_seed = 0

fn without_scatter(given: Mission) -> Mission {
  Mission { ..given, air: Air { ..given.air, pass_scatter: 0.0, campaign_scatter: 0.0 } }
}

// Flies one pass from this orbit, at the craft's starting mass.
pub fn fly_pass(given: Mission, orbit: Orbit) -> Departure {
  mission = without_scatter(given)
  solo.fly_pass(Campaign { ..Campaign.new(mission, any_seed, 0), orbit }, mission)
}

// Says whether fewer than half of the passes are inside the band, when the craft steers by it.
pub fn mostly_misses(mission: Mission, band: Band) -> Bool {
  Passes { inside, outside } = count_passes(mission, band)
  inside < outside
}

data Passes { inside: Size = 0, outside: Size = 0 }

// A walk-out leaves the band on purpose, so the passes after it has begun aren't counted.
fn count_passes(mission: Mission, band: Band) -> Passes {
  aim = band.aim()
  var passes = Passes {}
  for Lap { flown, after } in solo.laps(without_scatter(mission), band, any_seed) {
    if aim.has(flown.heating) and after.ending() != :crashed {
      passes.inside += 1
    } else {
      passes.outside += 1
    }

    if after.is_walking_out() { break }
  }

  passes
}
