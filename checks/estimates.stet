// Holds estimates to full flights, in far more campaigns than a test could fly. A random mission
// seldom has a campaign that's just at a limit, so most of these have limits that were moved to
// where one of their campaigns met them.
import error
import parallel
import random { Rng }
import /src/bands { Band }
import /src/campaign { Campaign, Ending, ending_of }
import /src/fleet
import /src/mission { Craft, Mission, Plan }
import /src/quick_campaign { Course }
import /src/quick_fleet
import /src/row { lanes }
import /src/solo { Lap }
import /test/support/in_step
import /test/support/samples { between }

const missions = 30_000
const odd_missions = 100_000

// The bounds take roundings to be random. So one that's nearly reached in the laps that are flown
// here would be passed in the billions that users fly.
const share_of_bounds = 0.8

// A campaign just after one of its laps.
data Snapshot { campaign: Campaign, heating: F32, hottest: F32 }

// Returns the laps that the first campaign survives.
fn history(mission: Mission, band: Band, seed: Int) -> List<Snapshot> {
  var hottest: F32 = 0.0, laps = List<Snapshot>()
  for Lap { flown, after } in solo.laps(mission, band, seed) {
    hottest = max(hottest, flown.heating)
    if after.ending() is none | some(:finished) {
      laps.push(Snapshot { campaign: after, heating: flown.heating, hottest })
    }
  }

  laps
}

// Returns the value itself, the F32 just under it, or one that's a little to either side.
fn near(edit rng: Rng, value: F32) -> F32 {
  gap = between(edit rng, 1e-7, 0.1)
  [value, value.nextafter(0.0), value * (1.0 + gap), value * (1.0 - gap)][rng.below(4)]
}

// Moves some of the limits to about where the first campaign was after one of its laps. They're all
// for the same lap, so that its endings compete.
fn pinch(edit rng: Rng, mission: Mission, laps: [Snapshot]) -> Mission {
  lap = (if rng.below(2) == 0 { laps.last() } else { rng.choice(laps) }) else return mission
  var craft = mission.craft, plan = mission.plan
  top = mission.air.top_km
  heating = near(edit rng, lap.hottest)
  fuel = near(edit rng, lap.campaign.fuel_used)
  weeks = near(edit rng, lap.campaign.seconds / 604_800.0)

  // A target that's barely above the air is overshot, which is how campaigns crash.
  target = if rng.below(4) == 0 {
    top + between(edit rng, 0.01, 50.0)
  } else {
    near(edit rng, lap.campaign.orbit.apoapsis)
  }

  if rng.below(2) == 0 and heating >= 1e-4 { craft.heating_limit_w_cm2 = heating }
  if rng.below(2) == 0 and fuel < craft.mass_kg { craft.fuel_kg = fuel }
  if rng.below(2) == 0 { plan.max_weeks = weeks }
  if rng.below(2) == 0 and top < target < plan.start_apoapsis_km {
    plan.target_apoapsis_km = target
  }

  Mission { ..mission, craft, plan }
}

// Widens or narrows a band, until an edge is at the heating that came closest to one.
fn pinch_band(band: Band, laps: [Snapshot]) -> Band {
  middle = band.middle()
  widths = laps.map(lap => max(lap.heating / middle, middle / lap.heating))
  width = widths.min_by(it => (it - band.high / middle).abs()) else return band
  if 1.001 < width < 100.0 { Band { low: middle / width, high: middle * width } } else { band }
}

// How many campaigns had each ending in full, by whether the estimate was sure of it.
data Seen { sure: [Int; 5] = [0; 5], unsure: [Int; 5] = [0; 5] }

fn compare(edit seen: Seen, seed: Int) {
  var rng = random.new(seed)
  (drawn, drawn_band) = samples.any_likely_mission(edit rng, between(edit rng, 10.0, 2000.0))
  if Course.of(drawn, drawn_band) is none { return }

  laps = history(drawn, drawn_band, seed)
  mission = pinch(edit rng, drawn, laps)
  band = if rng.below(4) == 0 { pinch_band(drawn_band, laps) } else { drawn_band }
  course = Course.of(mission, band) else return
  verdicts = quick_fleet.fly(mission.air, [course], seed, 0)[0].verdicts()
  for lane, outcome in fleet.fly(mission, band, seed, 0, lanes) {
    verdict = verdicts.get(lane)
    ending = ending_of(verdict.status) else {
      seen.unsure[Int(outcome.ending)] += 1
      continue
    }

    seen.sure[Int(ending)] += 1
    is_within_bounds = outcome.seconds.is_near(verdict.seconds, verdict.seconds_error)
      and outcome.fuel_used.is_near(verdict.fuel, verdict.fuel_error)
    if ending != outcome.ending or (ending == :finished and not is_within_bounds) {
      fail error.other("seed {seed}: {outcome} was estimated as {verdict}, in {band} of {mission}")
    }
  }
}

// Returns how many laps it compared.
fn compare_laps(seed: Int) -> Int {
  var rng = random.new(seed)
  laps = between(edit rng, 3.0, if rng.below(100) == 0 { 80_000.0 } else { 300.0 })
  (mission, band) = samples.any_odd_mission(edit rng, laps)
  in_step.compare(mission, band, seed, share_of_bounds) catch e {
    fail error.other("seed {seed}: {e}, in {band} of {mission}")
  }
}

fn main() {
  laps = parallel.filled_by(odd_missions, seed => compare_laps(seed)).sum()
  Console.print("{laps} laps were well within their bounds")
  if laps < 150 * odd_missions { fail error.other("too few laps were compared") }

  seen = parallel.fold(
    missions,
    256,
    Seen {},
    (edit sum, seed) => compare(edit sum, seed),
    (edit sum, take later) => for at in 0..5 {
      sum.sure[at] += later.sure[at]
      sum.unsure[at] += later.unsure[at]
    },
  )

  // An estimate that was never sure would pass, and so would missions that lacked an ending.
  for ending in Ending.all {
    (sure, unsure) = (seen.sure[Int(ending)], seen.unsure[Int(ending)])
    Console.print("{ending}: {sure} sure, {unsure} too close to call")
    is_enough = if ending == :crashed { unsure > 100 } else { sure > max(missions, 3 * unsure) }
    if not is_enough {
      fail error.other("too few campaigns were compared that were {ending}")
    }
  }
}
