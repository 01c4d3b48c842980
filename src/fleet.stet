// Flies many campaigns side by side, one in each SIMD lane.
import ./air { Weather }
import ./bands { Band }
import ./campaign { Campaign, Ending, Status, ending_of, flying, layer_of }
import ./mission { Mission }
import ./orbit { Orbit }
import ./pass { Approaches }
import ./row { Lane, Row, lanes, zeros }

// How a campaign ended. For one that failed, the time and the fuel leave out its last lap.
pub data Outcome { number: Int, ending: Ending, seconds: F32, fuel_used: F32 }

// A Campaign in each lane, with a row for each of its fields.
type Fleet {
  periapsis: Row = zeros,
  apoapsis: Row = zeros,
  key: [u32; lanes] = [0; lanes],
  counter: [u32; lanes] = [0; lanes],
  bias: Row = zeros,
  scatter: Row = zeros,
  seconds: Row = zeros,
  fuel_used: Row = zeros,
  status: [Status; lanes] = [flying; lanes],
}

inline fn Fleet.get(self, lane: Lane) -> Campaign {
  Campaign {
    orbit: Orbit { periapsis: @periapsis.at[lane], apoapsis: @apoapsis.at[lane] },
    weather: Weather {
      key: @key[lane],
      counter: @counter[lane],
      bias: @bias.at[lane],
      scatter: @scatter.at[lane],
    },
    seconds: @seconds.at[lane],
    fuel_used: @fuel_used.at[lane],
    status: @status[lane],
  }
}

inline fn Fleet.set(edit self, lane: Lane, value: Campaign) {
  @periapsis.at[lane] = value.orbit.periapsis
  @apoapsis.at[lane] = value.orbit.apoapsis
  @key[lane] = value.weather.key
  @counter[lane] = value.weather.counter
  @bias.at[lane] = value.weather.bias
  @scatter.at[lane] = value.weather.scatter
  @seconds.at[lane] = value.seconds
  @fuel_used.at[lane] = value.fuel_used
  @status[lane] = value.status
}

simd fn Fleet.fly_lap(edit self, mission: Mission, band: Band) {
  // A campaign that has ended doesn't change while the lanes beside it fly on.
  claim every lane in 0..lanes {
    if (old self).get(lane).ending() is not none { identical(@get(lane), (old self).get(lane)) }
  }

  flown = pass.fly(Approaches.by(lane => @get(lane).approach(mission)), layer_of(mission))
  for lane in 0..lanes {
    @set(lane, @get(lane).after_lap(flown.get(lane), mission, band))
  }
}

// Flies the `count` campaigns that are numbered from `first`, and returns them as they end. A lane
// takes up the next campaign as soon as it's free, so that a long one doesn't hold up the rest.
pub fn fly(mission: Mission, band: Band, seed: Int, first: Int, count: Size) -> List<Outcome> {
  // Every lane does the arithmetic, so one that never gets a campaign still needs a real orbit.
  var fleet = Fleet {}
  idle = Campaign { ..Campaign.new(mission, seed, first), status: Ending.out_of_time.status() }
  for lane in 0..lanes { fleet.set(lane, idle) }

  var numbers: [Int?; lanes] = [none; lanes], next = first, outcomes = List<Outcome>()
  loop {
    for lane in 0..lanes {
      ending = ending_of(fleet.status[lane]) else continue
      if numbers[lane].take() is some(number) {
        ended = fleet.get(lane)
        outcomes.push(Outcome {
          number,
          ending,
          seconds: ended.seconds,
          fuel_used: ended.fuel_used,
        })
      }

      if next < first + count {
        fleet.set(lane, Campaign.new(mission, seed, next))
        numbers[lane] = next
        next += 1
      }
    }

    if outcomes.size == count { return outcomes }
    fleet.fly_lap(mission, band)
  }
}
