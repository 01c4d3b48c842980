// Flies many campaigns side by side, one in each SIMD lane.
import cpu/simd512
import ./air { Weather }
import ./bands { Aim, Band }
import ./campaign { Campaign, Ending, Status, ending_of, endless, flying, layer_of }
import ./mission { Mission }
import ./orbit { Orbit }
import ./pass { Approaches, Departures }
import ./row { Lane, Row, lanes, zeros }

pub data Entry { band: Band, number: Size }

// How a campaign ended. For one that failed, the time and the fuel leave out its last lap.
pub data Outcome {
  number: Int,
  ending: Ending,
  seconds: F32,
  fuel_used: F32,
  walk_out_seconds: F32 = 0.0,
  least_lifetime: F32 = endless,  // in seconds, if the mission has a walk-out
}

fn Outcome.of(number: Int, ending: Ending, ended: Campaign) -> Outcome {
  Campaign { seconds, fuel_used, walk_out_start, least_lifetime, .. } = ended
  walk_out_seconds = if ended.is_walking_out() { seconds - walk_out_start } else { 0.0 }
  Outcome { number, ending, seconds, fuel_used, walk_out_seconds, least_lifetime }
}

pub spec fn Outcome.keeps_limits(self, mission: Mission) -> Bool {
  @fuel_used <= mission.craft.fuel_kg
    and (@ending != :finished or @seconds <= mission.plan.max_weeks * 604_800.0)
}

// No entry has this number, so a proof can tell it from a real outcome.
const unflown = Outcome { number: -1, ending: :crashed, seconds: 0.0, fuel_used: 0.0 }

// A Campaign and its Aim in each lane, with a row for each of their fields.
type Fleet {
  periapsis: Row = zeros,
  apoapsis: Row = zeros,
  key: [u32; lanes] = [0; lanes],
  counter: [u32; lanes] = [0; lanes],
  bias: Row = zeros,
  scatter: Row = zeros,
  seconds: Row = zeros,
  fuel_used: Row = zeros,
  status: [Status; lanes] = [flying; lanes],
  walk_out_start: Row = Row(endless),
  least_lifetime: Row = Row(endless),
  low: Row = zeros,
  middle: Row = zeros,
  high: Row = zeros,
}

inline fn Fleet.get(self, lane: Lane) -> Campaign {
  Campaign {
    orbit: Orbit { periapsis: @periapsis.at[lane], apoapsis: @apoapsis.at[lane] },
    weather: Weather {
      key: @key[lane],
      counter: @counter[lane],
      bias: @bias.at[lane],
      scatter: @scatter.at[lane],
    },
    seconds: @seconds.at[lane],
    fuel_used: @fuel_used.at[lane],
    status: @status[lane],
    walk_out_start: @walk_out_start.at[lane],
    least_lifetime: @least_lifetime.at[lane],
  }
}

inline fn Fleet.set(edit self, lane: Lane, value: Campaign) {
  claim identical(@get(lane), value)

  @periapsis.at[lane] = value.orbit.periapsis
  @apoapsis.at[lane] = value.orbit.apoapsis
  @key[lane] = value.weather.key
  @counter[lane] = value.weather.counter
  @bias.at[lane] = value.weather.bias
  @scatter.at[lane] = value.weather.scatter
  @seconds.at[lane] = value.seconds
  @fuel_used.at[lane] = value.fuel_used
  @status[lane] = value.status
  @walk_out_start.at[lane] = value.walk_out_start
  @least_lifetime.at[lane] = value.least_lifetime
}

fn Fleet.set_aim(edit self, lane: Lane, aim: Aim) {
  (@low.at[lane], @middle.at[lane], @high.at[lane]) = (aim.low, aim.middle, aim.high)
}

spec fn Fleet.keeps_limits(self, mission: Mission) -> Bool {
  every lane in 0..lanes {
    @fuel_used.at[lane] <= mission.craft.fuel_kg
      and (ending_of(@status[lane]) != :finished
        or @seconds.at[lane] <= mission.plan.max_weeks * 604_800.0)
  }
}

simd fn Fleet.fly_lap(edit self, mission: Mission) {
  claim if (old self).keeps_limits(mission) { @keeps_limits(mission) }

  // A campaign that has ended doesn't change while the lanes beside it fly on.
  claim every lane in 0..lanes {
    if (old self).get(lane).ending() is not none { identical(@get(lane), (old self).get(lane)) }
  }

  // Nor does a lane forget that its campaign is walking out.
  claim every lane in 0..lanes {
    if (old self).get(lane).is_walking_out() { @get(lane).is_walking_out() }
  }

  simd512.enable()
  flown = pass.fly(Approaches.by(lane => @get(lane).approach(mission)), layer_of(mission))

  // This gives each kind of mission its own copy of the loop. Vectors work out both sides of an
  // `if` inside one, so a mission with no walk-out would pay for it.
  if mission.plan.has_walk_out() { @end_lap(flown, mission) } else { @end_lap(flown, mission) }
}

inline fn Fleet.end_lap(edit self, flown: Departures, mission: Mission) {
  for lane in 0..lanes {
    aim = Aim { low: @low.at[lane], middle: @middle.at[lane], high: @high.at[lane] }
    @set(lane, @get(lane).after_lap(flown.get(lane), mission, aim))
  }
}

// Returns each entry's outcome, at the entry's position. A lane takes up the next entry as soon as
// it's free, so that a long campaign doesn't hold up the rest.
pub fn fly_each(mission: Mission, seed: Int, entries: [Entry]) -> List<Outcome> {
  // No entry is skipped.
  claim result.size == entries.size
  claim every at, outcome in result { outcome.number == entries[at].number }

  // None used more fuel than it had, and any that finished was in time.
  claim every outcome in result { outcome.keeps_limits(mission) }

  var outcomes = List.filled(entries.size, unflown)
  if entries.is_empty() { return outcomes }

  // Every lane does the arithmetic, so one that never gets a campaign still needs a real orbit.
  var fleet = Fleet {}
  idle = Campaign { ..Campaign.new(mission, seed, 0), status: Ending.out_of_time.status() }
  for lane in 0..lanes { fleet.set(lane, idle) }

  var positions: [Size?; lanes] = [none; lanes], started: Size = 0
  loop {
    invariant is_accounted_for(entries[..started], outcomes, positions)

    for lane in 0..lanes {
      invariant fleet.keeps_limits(mission) and every it in outcomes { it.keeps_limits(mission) }

      ending = ending_of(fleet.status[lane]) else continue
      if positions[lane] is some(at) {
        outcomes[at] = Outcome.of(entries[at].number, ending, fleet.get(lane))
        positions[lane] = none
      }

      if started < entries.size {
        entry = entries[started]
        fleet.set(lane, Campaign.new(mission, seed, entry.number))
        fleet.set_aim(lane, entry.band.aim())
        positions[lane] = started
        started += 1
      }
    }

    if started == entries.size and positions.all(it => it is none) { return outcomes }
    fleet.fly_lap(mission)
  }
}

// Says that each of the entries that have started has its outcome, or is in a lane.
spec fn is_accounted_for(started: [Entry], outcomes: [Outcome], positions: [Size?]) -> Bool {
  started.size <= outcomes.size and every at, entry in started {
    outcomes[at].number == entry.number or any position in positions { position == at }
  }
}

// Flies a band's `count` campaigns that are numbered from `first`.
pub fn fly(mission: Mission, band: Band, seed: Int, first: Size, count: Size) -> List<Outcome> {
  claim result.size == count
  claim every at, outcome in result { outcome.number == first + at }

  fly_each(mission, seed, List.filled_by(count, at => Entry { band, number: first + at }))
}
