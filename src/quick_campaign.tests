import random
import ./air { Air, Weather }
import ./campaign { ending_of }
import ./fleet
import ./samples

fn estimate(mission: Mission, course: Course, seed: Int, number: Int) -> Verdict {
  var progress = course.start(), weather = Weather.new(mission.air, seed, number), laps = 0
  while progress.goes_on(course) {
    laps += 1
    progress = progress.after_lap(course, weather.log_factor(), rounding_on(laps))
    weather = weather.next(mission.air)
  }

  progress.verdict(course, rounding_by(laps))
}

// Flies each campaign both ways, and returns how many the estimate was sure of.
fn compare(mission: Mission, band: Band, seed: Int, count: Size) -> Int {
  course = Course.of(mission, band) else return 0
  var sure = 0
  for outcome in fleet.fly(mission, band, seed, 0, count) {
    verdict = estimate(mission, course, seed, outcome.number)
    ending = ending_of(verdict.status) else continue
    sure += 1
    expect ending == outcome.ending
    if ending == :finished {
      expect outcome.seconds.is_near(verdict.seconds, verdict.seconds_error)
      expect outcome.fuel_used.is_near(verdict.fuel, verdict.fuel_error)
    }
  }

  sure
}

test "the estimate is sure of most of the example's campaigns, and right about them" {
  set_time_limit(120s)
  (low, high) = each((0.03, 0.12), (0.06, 0.12), (0.075, 0.3), (0.18, 0.36))
  expect compare(samples.orbiter(), Band { low: F32(low), high: F32(high) }, 1, 32) >= 28
}

test "it tells the endings apart when several are close" {
  expect compare(samples.tight_mission(), Band { low: 0.12, high: 0.3 }, 7, 1000) > 850
}

test "what it's sure of in a generated mission is right" (seed: Int) {
  var rng = random.new(seed)
  (mission, band) = samples.any_study(edit rng, 100.0)
  _ = compare(mission, band, seed, 32)
}

test "a heating on the band's edge or at the limit is too close to call" {
  course = Course.of(samples.orbiter(), Band { low: 0.1, high: 0.4 }) else panic("it's covered")
  heat = each(-course.half_width, course.half_width, course.max_heat) + F32(each(-1e-5, 1e-5))
  progress = Progress { ..course.start(), heat }
  expect not progress.goes_on(course)
  expect progress.verdict(course, 0.0).status == flying
}

test "air that doesn't scatter isn't estimated, since its roundings wouldn't be independent" {
  given = samples.orbiter()
  air = each(Air { ..given.air, pass_scatter: 0.0 }, Air { ..given.air, persistence: 1.0 })
  expect Course.of(Mission { ..given, air }, Band { low: 0.1, high: 0.4 }) is none
}

test "the quick exponential is close to the library's" {
  for i in -2000..=2000 {
    exponent = F32(i) / 100.0
    expect (F64(exp(exponent)) / F64(exponent).exp()).is_near(1.0, 3e-7)
  }
}
