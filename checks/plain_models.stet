// Holds the vector code to the plain integrator and the plain campaign, with something different in
// every lane.
import error
import parallel
import random
import /src/bands { Band }
import /src/fleet
import /src/mission { Mission, Plan }
import /src/pass { Approach, Approaches, Departure }
import /src/row { lanes }
import /test/support/plain { Lap }
import /test/support/plain_campaign
import /test/support/samples
import /test/support/tolerance { approach_of, layer_of }

const rows_of_passes = 100
const sweeps = 100

fn compare_passes(seed: Int, lap_of: fn([u8; 6]) -> Lap) {
  var rng = random.new(seed)
  (top, scale_height) = (u8(rng.below(256)), u8(rng.below(256)))
  laps = List.filled_by(lanes, _ => {
    var draws = [top, 0, 0, 0, 0, scale_height]
    for at in 1..5 { draws[at] = u8(rng.below(256)) }
    lap_of(draws)
  })

  flown = pass.fly(Approaches.by(lane => approach_of(laps[lane])), layer_of(laps[0]))
  for lane, lap in laps {
    if tolerance.misfit(lap, flown.get(lane)) is some(misfit) {
      fail error.other("{lap}: {misfit}")
    }
  }
}

// Says that two passes differ by a good part of the tolerance, for laps that are all but equal.
fn is_jump(lap: Lap, a: Departure, b: Departure) -> Bool {
  (planned, from, to) = (approach_of(lap).orbit, a.orbit, b.orbit)
  (fall, sink) = (planned.apoapsis - from.apoapsis, planned.periapsis - from.periapsis)
  not (b.heating.is_near(a.heating, 5e-4 * a.heating)
    and b.seconds.is_near(a.seconds, 5e-4 * a.seconds)
    and to.apoapsis.is_near(from.apoapsis, 1e-3 * fall + 5e-4 + 2e-7 * planned.apoapsis)
    and to.periapsis.is_near(from.periapsis, 1e-3 * sink + 5e-4))
}

// Flies a lap through thicker and thicker air, and passes on each ln of the density with its
// departure. Returns the first at which it crashes.
fn thicken<E>(lap: Lap, from: F32, step: F32, visit: fn(F32, Departure) fails E) -> F32 {
  (approach, layer) = (approach_of(lap), layer_of(lap))
  var first = from
  loop {
    flown = pass.fly(
      Approaches.by(lane => Approach { ..approach, log_density: first + step * F32(lane) }),
      layer,
    )
    for lane in 0..lanes {
      (log_density, departure) = (first + step * F32(lane), flown.get(lane))
      if not layer.lets_out(departure.orbit) { return log_density }
      visit(log_density, departure)
    }

    first += step * F32(lanes)
  }
}

// Drawn passes would miss a slip at a single density. So this flies one lap through a million and a
// half that are side by side, up to a crash, and holds it to the plain integrator wherever it
// jumps.
fn sweep(seed: Int) {
  var rng = random.new(seed), draws = [u8(0); 6]
  for edit it in draws { it = u8(rng.below(256)) }
  lap = tolerance.any_lap(draws)
  crash = thicken(lap, -30.0, 0.125, (_, _) => {})

  // A pass on the brink of a crash does jump, so that's left to the drawn ones.
  var last: Departure? = none
  _ = thicken(lap, crash - 3.0, 1.0 / 524_288.0, (log_density, departure) => {
    if log_density < crash - 0.15 and last is some(before) and is_jump(lap, before, departure) {
      here = Lap { ..lap, density: F64(log_density).exp() }
      if tolerance.misfit(here, departure) is some(misfit) { fail error.other("{here}: {misfit}") }
    }

    last = departure
  })
}

fn compare_campaigns(
  mission: Mission,
  count: Size,
  time_share: F64 = 1e-4,
  target_room: F32 = 0.0,
) {
  band = Band { low: 0.12, high: 0.3 }
  outcomes = fleet.fly(mission, band, 7, 0, count)
  parallel.each_index(count, number => {
    outcome = outcomes[number]
    ended = plain_campaign.fly(mission, band, 7, number)
    if ended.agrees_with(outcome, mission, time_share) { return }

    plan = Plan {
      ..mission.plan,
      target_apoapsis_km: mission.plan.target_apoapsis_km - target_room,
    }

    lower = plain_campaign.fly(Mission { ..mission, plan }, band, 7, number)
    if not lower.agrees_with(outcome, mission, time_share) {
      fail error.other("{outcome} should be {ended}, in {mission}")
    }
  })
}

fn main() {
  parallel.each_index(rows_of_passes, seed => compare_passes(seed, tolerance.any_lap))
  parallel.each_index(rows_of_passes, seed => compare_passes(seed, tolerance.any_odd_lap))
  parallel.each_index(sweeps, seed => sweep(seed))
  compare_campaigns(samples.tight_mission(), 3 * lanes)
  compare_campaigns(samples.low_top(), 3 * lanes)
  compare_campaigns(samples.orbiter(), 12)

  // With a minimum, some of these never walk out, and some run out of time or reach the air's top.
  compare_campaigns(samples.with_minimum(samples.tight_mission(), 8.0), 3 * lanes)
  compare_campaigns(samples.with_minimum(samples.low_top(), 48.0), 3 * lanes)
  compare_campaigns(samples.with_minimum(samples.orbiter(), 200.0), 12)

  // Campaign 63 ends a lap 1 m above the target, where the plain model is just below it.
  var low = samples.with_minimum(samples.short_mission(), 48.0)
  low.plan.target_apoapsis_km = 300.0
  compare_campaigns(low, 3 * lanes, target_room: 0.002)

  // This craft brakes in a few hard passes, and often crashes. Their times are only good to 0.5%.
  var hard = samples.short_mission()
  hard.craft.area_m2 = 250.0
  compare_campaigns(hard, 3 * lanes, time_share: 0.005)
}
