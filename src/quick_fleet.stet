// Estimates campaigns side by side, with one atmosphere in each SIMD lane. All of the bands fly
// through those atmospheres together, a lap at a time, so each lap's weather is only drawn once.
import ./air { Air, Weather }
import ./campaign { Status, flying }
import ./quick_campaign { Course, Progress, Verdict, rounding_by, rounding_on }
import ./row { Lane, Row, lanes, zeros }

// A Weather in each lane.
type Skies {
  key: [u32; lanes] = [0; lanes],
  counter: [u32; lanes] = [0; lanes],
  bias: Row = zeros,
  scatter: Row = zeros,
}

inline fn Skies.get(self, lane: Lane) -> Weather {
  Weather {
    key: @key[lane],
    counter: @counter[lane],
    bias: @bias.at[lane],
    scatter: @scatter.at[lane],
  }
}

inline fn Skies.set(edit self, lane: Lane, value: Weather) {
  (@key[lane], @counter[lane]) = (value.key, value.counter)
  (@bias.at[lane], @scatter.at[lane]) = (value.bias, value.scatter)
}

simd fn Skies.start(edit self, air: Air, seed: Int, first: Size) {
  for lane in 0..lanes { @set(lane, Weather.new(air, seed, first + lane)) }
}

// Writes each lane's weather for this lap, and moves on to the next.
simd fn Skies.advance(edit self, air: Air, edit log_factors: Row) {
  for lane in 0..lanes {
    log_factors.at[lane] = @get(lane).log_factor()
    @set(lane, @get(lane).next(air))
  }
}

// A Verdict in each lane.
type Verdicts {
  status: [Status; lanes] = [flying; lanes],
  seconds: Row = zeros,
  seconds_error: Row = zeros,
  fuel: Row = zeros,
  fuel_error: Row = zeros,
}

simd fn Verdicts.judge(edit self, progress: Progress, course: Course, rounding: F32) {
  for lane in 0..lanes {
    verdict = progress.verdict(lane, course, rounding)
    @status[lane] = verdict.status
    (@seconds.at[lane], @seconds_error.at[lane]) = (verdict.seconds, verdict.seconds_error)
    (@fuel.at[lane], @fuel_error.at[lane]) = (verdict.fuel, verdict.fuel_error)
  }
}

inline fn Verdicts.get(self, lane: Lane) -> Verdict {
  Verdict {
    status: @status[lane],
    seconds: @seconds.at[lane],
    seconds_error: @seconds_error.at[lane],
    fuel: @fuel.at[lane],
    fuel_error: @fuel_error.at[lane],
  }
}

// Estimates each course's campaigns from `first` up to `end`, and passes `note` the position of the
// course, the campaign's number and its verdict.
pub fn fly(
  air: Air,
  courses: [Course],
  seed: Int,
  first: Size,
  end: Size,
  note: fn(Size, Size, Verdict),
) {
  var skies = Skies {}, weather = zeros, verdicts = Verdicts {}
  var progress = courses.map(course => course.start()), aloft = List<Size>()
  for number in first..end by lanes {
    skies.start(air, seed, number)
    for at in 0..courses.size { aloft.push(at) }

    var lap = 0
    while not aloft.is_empty() {
      lap += 1
      skies.advance(air, edit weather)
      rounding = rounding_on(lap)
      for place in reverse 0..aloft.size {
        at = aloft[place]
        if progress[at].fly_lap(courses[at], weather, rounding) { continue }
        _ = aloft.swap_remove(place)
        verdicts.judge(progress[at], courses[at], rounding_by(lap))
        for lane in 0..min(lanes, end - number) { note(at, number + lane, verdicts.get(lane)) }
        progress[at] = courses[at].start()
      }
    }
  }
}
