// Flies many campaigns side by side, one in each SIMD lane.
import ./air { Weather }
import ./bands { Aim, Band }
import ./campaign { Campaign, Ending, Status, ending_of, flying, layer_of }
import ./mission { Mission }
import ./orbit { Orbit }
import ./pass { Approaches }
import ./row { Lane, Row, lanes, zeros }

pub data Entry { band: Band, number: Int }

// How a campaign ended. For one that failed, the time and the fuel leave out its last lap.
pub data Outcome { number: Int, ending: Ending, seconds: F32, fuel_used: F32 }

// A Campaign and its Aim in each lane, with a row for each of their fields.
type Fleet {
  periapsis: Row = zeros,
  apoapsis: Row = zeros,
  key: [u32; lanes] = [0; lanes],
  counter: [u32; lanes] = [0; lanes],
  bias: Row = zeros,
  scatter: Row = zeros,
  seconds: Row = zeros,
  fuel_used: Row = zeros,
  status: [Status; lanes] = [flying; lanes],
  low: Row = zeros,
  middle: Row = zeros,
  high: Row = zeros,
}

inline fn Fleet.get(self, lane: Lane) -> Campaign {
  Campaign {
    orbit: Orbit { periapsis: @periapsis.at[lane], apoapsis: @apoapsis.at[lane] },
    weather: Weather {
      key: @key[lane],
      counter: @counter[lane],
      bias: @bias.at[lane],
      scatter: @scatter.at[lane],
    },
    seconds: @seconds.at[lane],
    fuel_used: @fuel_used.at[lane],
    status: @status[lane],
  }
}

inline fn Fleet.set(edit self, lane: Lane, value: Campaign) {
  @periapsis.at[lane] = value.orbit.periapsis
  @apoapsis.at[lane] = value.orbit.apoapsis
  @key[lane] = value.weather.key
  @counter[lane] = value.weather.counter
  @bias.at[lane] = value.weather.bias
  @scatter.at[lane] = value.weather.scatter
  @seconds.at[lane] = value.seconds
  @fuel_used.at[lane] = value.fuel_used
  @status[lane] = value.status
}

fn Fleet.set_aim(edit self, lane: Lane, aim: Aim) {
  (@low.at[lane], @middle.at[lane], @high.at[lane]) = (aim.low, aim.middle, aim.high)
}

simd fn Fleet.fly_lap(edit self, mission: Mission) {
  // A campaign that has ended doesn't change while the lanes beside it fly on.
  claim every lane in 0..lanes {
    if (old self).get(lane).ending() is not none { identical(@get(lane), (old self).get(lane)) }
  }

  flown = pass.fly(Approaches.by(lane => @get(lane).approach(mission)), layer_of(mission))
  for lane in 0..lanes {
    aim = Aim { low: @low.at[lane], middle: @middle.at[lane], high: @high.at[lane] }
    @set(lane, @get(lane).after_lap(flown.get(lane), mission, aim))
  }
}

// Flies `count` entries, and passes each one's position and outcome to `note` as it ends. A lane
// takes up the next entry as soon as it's free, so that a long campaign doesn't hold up the rest.
pub fn fly_each(
  mission: Mission,
  seed: Int,
  count: Size,
  entry_at: fn(Size) -> Entry,
  note: fn(Size, Outcome),
) {
  if count == 0 { return }

  // Every lane does the arithmetic, so one that never gets a campaign still needs a real orbit.
  var fleet = Fleet {}
  idle = Campaign { ..Campaign.new(mission, seed, 0), status: Ending.out_of_time.status() }
  for lane in 0..lanes { fleet.set(lane, idle) }

  var positions: [Size?; lanes] = [none; lanes], started: Size = 0, ended = 0
  loop {
    for lane in 0..lanes {
      ending = ending_of(fleet.status[lane]) else continue
      if positions[lane].take() is some(at) {
        Campaign { seconds, fuel_used, .. } = fleet.get(lane)
        note(at, Outcome { number: entry_at(at).number, ending, seconds, fuel_used })
        ended += 1
      }

      if started < count {
        entry = entry_at(started)
        fleet.set(lane, Campaign.new(mission, seed, entry.number))
        fleet.set_aim(lane, entry.band.aim())
        positions[lane] = started
        started += 1
      }
    }

    if ended == count { return }
    fleet.fly_lap(mission)
  }
}

// Flies a band's `count` campaigns that are numbered from `first`, and returns them as they end.
pub fn fly(mission: Mission, band: Band, seed: Int, first: Int, count: Size) -> List<Outcome> {
  var outcomes = List<Outcome>()
  fly_each(
    mission,
    seed,
    count,
    at => Entry { band, number: first + at },
    (_, outcome) => outcomes.push(outcome),
  )
  outcomes
}
