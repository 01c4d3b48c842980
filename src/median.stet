// Flies a band's campaign in the median air, to see whether the craft really keeps to that band.
import ./air { Air }
import ./bands { Band }
import ./campaign { Campaign, layer_of }
import ./mission { Mission }
import ./pass { Approaches }

// Says whether fewer than half of the passes are inside the band.
pub fn mostly_misses(mission: Mission, band: Band) -> Bool {
  Passes { inside, outside } = count_passes(mission, band)
  inside < outside
}

data Passes { inside: Size = 0, outside: Size = 0 }

// A walk-out leaves the band on purpose, so the passes after it has begun aren't counted.
fn count_passes(given: Mission, band: Band) -> Passes {
  mission = Mission { ..given, air: Air { ..given.air, pass_scatter: 0.0, campaign_scatter: 0.0 } }
  aim = band.aim()
  var campaign = Campaign.new(mission, 0, 0), passes = Passes {}
  while campaign.ending() is none and not campaign.is_walking_out() {
    approach = campaign.approach(mission)
    flown = pass.fly(Approaches.by(_ => approach), layer_of(mission)).get(0)
    campaign = campaign.after_lap(flown, mission, aim)
    if aim.has(flown.heating) and campaign.ending() != :crashed {
      passes.inside += 1
    } else {
      passes.outside += 1
    }
  }

  passes
}
