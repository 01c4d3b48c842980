// Estimates campaigns side by side, with one atmosphere in each SIMD lane. All of the bands fly
// through those atmospheres together, a lap at a time, so each lap's weather is only drawn once.
import ./air { Air, Skies }
import ./campaign { Status, flying }
import ./quick_campaign { Course, Progress, Verdict, rounding_by, rounding_on }
import ./row { Lane, Row, lanes, zeros }

// A Verdict in each lane.
type Verdicts {
  status: [Status; lanes] = [flying; lanes],
  seconds: Row = zeros,
  seconds_error: Row = zeros,
  fuel: Row = zeros,
  fuel_error: Row = zeros,
}

simd fn Verdicts.judge(edit self, progress: Progress, course: Course, rounding: F32) {
  for lane in 0..lanes {
    verdict = progress.verdict(lane, course, rounding)
    @status[lane] = verdict.status
    (@seconds.at[lane], @seconds_error.at[lane]) = (verdict.seconds, verdict.seconds_error)
    (@fuel.at[lane], @fuel_error.at[lane]) = (verdict.fuel, verdict.fuel_error)
  }
}

inline fn Verdicts.get(self, lane: Lane) -> Verdict {
  Verdict {
    status: @status[lane],
    seconds: @seconds.at[lane],
    seconds_error: @seconds_error.at[lane],
    fuel: @fuel.at[lane],
    fuel_error: @fuel_error.at[lane],
  }
}

// Estimates each course's campaigns from `first` up to `end`, and passes `note` the position of the
// course, the campaign's number and its verdict.
pub fn fly(
  air: Air,
  courses: [Course],
  seed: Int,
  first: Size,
  end: Size,
  note: fn(Size, Size, Verdict),
) {
  var verdicts = Verdicts {}
  var progress = courses.map(course => course.start()), aloft = List<Size>()
  for number in first..end by lanes {
    var skies = Skies(air, seed, number)
    for at in 0..courses.size { aloft.push(at) }

    var lap = 0
    while not aloft.is_empty() {
      lap += 1
      weather = skies.log_factors()
      skies.move_on(air)
      rounding = rounding_on(lap)
      for place in reverse 0..aloft.size {
        at = aloft[place]
        if progress[at].fly_lap(courses[at], weather, rounding) { continue }
        _ = aloft.swap_remove(place)
        verdicts.judge(progress[at], courses[at], rounding_by(lap))
        for lane in 0..min(lanes, end - number) { note(at, number + lane, verdicts.get(lane)) }
        progress[at] = courses[at].start()
      }
    }
  }
}
