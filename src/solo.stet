// Flies one campaign by itself, for code that looks at each pass. src/fleet.stet is far quicker for
// many, but only says how they ended.
import ./bands { Aim, Band }
import ./campaign { Campaign, layer_of }
import ./mission { Mission }
import ./pass { Approaches, Departure }

// Flies a campaign's next pass. The integrator only takes a whole row of lanes, so every lane gets
// the same pass, and the first one's answer is used. That's just what a fleet would get for it.
pub fn fly_pass(campaign: Campaign, mission: Mission) -> Departure {
  approach = campaign.approach(mission)
  pass.fly(Approaches.by(_ => approach), layer_of(mission)).get(0)
}

// A lap's pass, and the campaign as it is after that lap.
pub data Lap { flown: Departure, after: Campaign }

pub type Laps { mission: Mission, aim: Aim, campaign: Campaign }

// Returns the laps of a seed's first campaign, up to the one that ends it. Each is only flown when
// a loop asks for it.
pub fn laps(mission: Mission, band: Band, seed: Int) -> Laps {
  Laps { mission, aim: band.aim(), campaign: Campaign.new(mission, seed, 0) }
}

pub Laps is Iterator {
  fn next(edit self) -> Lap? {
    if @campaign.ending() is not none { return none }
    flown = fly_pass(@campaign, @mission)
    @campaign = @campaign.after_lap(flown, @mission, @aim)
    Lap { flown, after: @campaign }
  }
}
