// Estimates campaigns side by side, with one atmosphere in each SIMD lane. All of the bands fly
// through those atmospheres together, a lap at a time, so each lap's weather is only drawn once.
import ./air { Air, Skies }
import ./campaign { Status, flying }
import ./quick_campaign { Course, Progress, Verdict, rounding_by, rounding_on }
import ./row { Lane, Row, lanes, zeros }

// A Verdict in each lane.
pub type Verdicts {
  status: [Status; lanes] = [flying; lanes],
  seconds: Row = zeros,
  seconds_error: Row = zeros,
  fuel: Row = zeros,
  fuel_error: Row = zeros,
}

simd fn Verdicts.judge(edit self, progress: Progress, course: Course, rounding: F32) {
  for lane in 0..lanes {
    verdict = progress.verdict(lane, course, rounding)
    @status[lane] = verdict.status
    (@seconds.at[lane], @seconds_error.at[lane]) = (verdict.seconds, verdict.seconds_error)
    (@fuel.at[lane], @fuel_error.at[lane]) = (verdict.fuel, verdict.fuel_error)
  }
}

pub inline fn Verdicts.get(self, lane: Lane) -> Verdict {
  Verdict {
    status: @status[lane],
    seconds: @seconds.at[lane],
    seconds_error: @seconds_error.at[lane],
    fuel: @fuel.at[lane],
    fuel_error: @fuel_error.at[lane],
  }
}

// Returns each course's verdicts on the row of campaigns that are numbered from `first`.
pub fn fly(air: Air, courses: [Course], seed: Int, first: Size) -> List<Verdicts> {
  claim result.size == courses.size

  var verdicts = List.filled(courses.size, Verdicts {})
  var progress = courses.map(course => course.start())
  var aloft = List.filled_by(courses.size, at => at), skies = Skies(air, seed, first), lap = 0
  while not aloft.is_empty() {
    lap += 1
    weather = skies.log_factors()
    skies.move_on(air)
    rounding = rounding_on(lap)
    for place in reverse 0..aloft.size {
      at = aloft[place]
      if progress[at].fly_lap(courses[at], weather, rounding) { continue }
      _ = aloft.swap_remove(place)
      verdicts[at].judge(progress[at], courses[at], rounding_by(lap))
    }
  }

  verdicts
}
