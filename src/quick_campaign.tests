import random
import ./air { Air, Weather }
import ./fleet
import /test/support/in_step
import /test/support/samples

// Estimates a campaign in each lane, numbered from 0.
fn estimate(air: Air, course: Course, seed: Int) -> List<Verdict> {
  var progress = course.start(), lap = 1
  var weather = List.filled_by(lanes, number => Weather.new(air, seed, number))
  while progress.fly_lap(course, Row.by(lane => weather[lane].log_factor()), rounding_on(lap)) {
    for edit it in weather { it = it.next(air) }
    lap += 1
  }

  List.filled_by(lanes, lane => progress.verdict(lane, course, rounding_by(lap)))
}

// Flies those campaigns both ways, and returns how many the estimate was sure of.
fn compare(mission: Mission, band: Band, seed: Int) -> Int {
  verdicts = estimate(mission.air, Course.of(mission, band) else return 0, seed)
  var sure = 0
  for outcome in fleet.fly(mission, band, seed, 0, lanes) {
    verdict = verdicts[outcome.number]
    ending = ending_of(verdict.status) else continue
    sure += 1
    expect ending == outcome.ending
    if ending == :finished {
      expect outcome.seconds.is_near(verdict.seconds, verdict.seconds_error)
      expect outcome.fuel_used.is_near(verdict.fuel, verdict.fuel_error)
    }
  }

  sure
}

test "the estimate is sure of most of the example's campaigns, and right about them" {
  set_time_limit(120s)
  (low, high) = each((0.03, 0.12), (0.06, 0.12), (0.075, 0.3), (0.18, 0.36))
  expect compare(samples.orbiter(), Band { low: F32(low), high: F32(high) }, 1) >= lanes * 7 / 8
}

test "it tells the endings apart when several are close" {
  var sure = 0
  for seed in 0..20 {
    sure += compare(samples.tight_mission(), Band { low: 0.12, high: 0.3 }, seed)
  }

  expect sure > 17 * lanes
}

test "what it's sure of in a generated mission is right" (seed: Int) {
  var rng = random.new(seed)
  (mission, band) = samples.any_likely_mission(edit rng, 100.0)
  _ = compare(mission, band, seed)
}

test "the heat, orbit, fuel and time are within their bounds at every lap of the example" {
  set_time_limit(120s)
  expect in_step.compare(samples.orbiter(), Band { low: 0.075, high: 0.3 }, 1) > 300 * lanes
}

test "the heat, orbit, fuel and time are within their bounds in a generated mission" (seed: Int) {
  var rng = random.new(seed)
  (mission, band) = samples.any_likely_mission(edit rng, 100.0)
  _ = in_step.compare(mission, band, seed)
}

test "a heating on the band's edge or at the limit is too close to call" {
  course = Course.of(samples.orbiter(), Band { low: 0.1, high: 0.4 }) else panic("it's covered")
  heat = each(-course.half_width, course.half_width, course.max_heat) + F32(each(-1e-5, 1e-5))
  progress = Progress { ..course.start(), heat: Row(heat) }
  expect not progress.goes_on(course).has_any()
  expect progress.verdict(0, course, 0.0).status == flying
}

test "an estimate that has stopped doesn't change while the lanes beside it fly on" {
  given = samples.tight_mission()
  course = Course.of(given, Band { low: 0.12, high: 0.3 }) else panic("it's covered")
  var progress = course.start(), rng = random.new(1)
  while progress.goes_on(course).has_any() {
    before = copy progress
    _ = progress.fly_lap(course, Row.by(_ => 0.4 * rng.normal32_pair().0), 1e-7)
    went_on = before.goes_on(course)
    for lane in 0..lanes {
      if went_on.at[lane] { continue }
      expect progress.verdict(lane, course, 0.0) == before.verdict(lane, course, 0.0)
      expect not progress.goes_on(course).at[lane]
    }
  }
}

test "air that doesn't scatter isn't estimated, since its roundings wouldn't be independent" {
  given = samples.orbiter()
  air = each(Air { ..given.air, pass_scatter: 0.0 }, Air { ..given.air, persistence: 1.0 })
  expect Course.of(Mission { ..given, air }, Band { low: 0.1, high: 0.4 }) is none
}

test "a mission with a walk-out isn't estimated" {
  given = samples.with_minimum(samples.orbiter(), each(1e-60, 48.0))
  expect Course.of(given, Band { low: 0.1, high: 0.4 }) is none
}

expect is_round(0.0) and is_round(3.0) and is_round(0.25) and is_round(100.0)
expect not is_round(0.01) and not is_round(1e-6)

test "the quick exponential is close to the library's" {
  for i in -2000..=2000 {
    exponent = F32(i) / 100.0
    expect (F64(exp(Row(exponent)).at[0]) / F64(exponent).exp()).is_near(1.0, 3e-7)
  }
}
