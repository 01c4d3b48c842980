// Estimates campaigns side by side, with one atmosphere in each SIMD lane. All of the bands fly
// through those atmospheres together, a lap at a time, so each lap's weather is only drawn once.
import ./air { Air, Skies }
import ./campaign { Status, ending_of, flying }
import ./quick_campaign { Course, Progress, Verdict, rounding_by, rounding_on }
import ./row { Lane, Row, lanes, zeros }

// A Verdict in each lane.
pub type Verdicts {
  status: [Status; lanes] = [flying; lanes],
  seconds: Row = zeros,
  seconds_error: Row = zeros,
  fuel: Row = zeros,
  fuel_error: Row = zeros,
}

pub inline fn Verdicts.get(self, lane: Lane) -> Verdict {
  Verdict {
    status: @status[lane],
    seconds: @seconds.at[lane],
    seconds_error: @seconds_error.at[lane],
    fuel: @fuel.at[lane],
    fuel_error: @fuel_error.at[lane],
  }
}

// One course's campaigns, with one in each lane.
pub type Flight {
  pub readonly course: Course,
  progress: Progress,
  laps: Int = 0,
  earlier: ProofOnly<List<Progress>> = proof_only([]),  // as it was before each lap
}
  // Once a campaign has stopped, it stays as it was then for the rest of the flight.
  claim every before in @earlier {
    every lane in 0..lanes {
      if not before.is_going(lane, @course) { @progress.is_same_in(lane, before) }
    }
  }

fn Flight.new(course: Course) -> Flight { Flight { course, progress: course.start() } }

// Returns false if every campaign had stopped.
fn Flight.fly_lap(edit self, weather: Row) -> Bool {
  claim identical(@course, old @course)
  claim identical(@earlier, old @earlier + [old @progress])

  @earlier = proof_only(@earlier + [@progress])
  @laps += 1
  @progress.fly_lap(@course, weather, rounding_on(@laps))
}

// Says that every pass of a lane's campaign was under the heating limit, and that it has reached
// its target orbit in time and on its fuel.
pub spec fn Flight.has_succeeded(self, lane: Lane) -> Bool {
  (every before in @earlier { before.is_cool(lane, @course) })
    and @progress.is_cool(lane, @course)
    and @progress.has_arrived(lane, @course)
    and @progress.verdict(lane, @course, rounding_by(@laps)).keeps_limits(@course)
}

pub simd fn Flight.verdicts(self) -> Verdicts {
  // So a campaign with a pass over the limit is never called finished, whichever pass that was.
  claim every lane in 0..lanes {
    if ending_of(result.status[lane]) == :finished { @has_succeeded(lane) }
  }

  claim every lane in 0..lanes {
    identical(result.get(lane), @progress.verdict(lane, @course, rounding_by(@laps)))
  }

  var verdicts = Verdicts {}
  rounding = rounding_by(@laps)
  for lane in 0..lanes {
    verdict = @progress.verdict(lane, @course, rounding)
    verdicts.status[lane] = verdict.status
    (verdicts.seconds.at[lane], verdicts.seconds_error.at[lane]) =
      (verdict.seconds, verdict.seconds_error)
    (verdicts.fuel.at[lane], verdicts.fuel_error.at[lane]) = (verdict.fuel, verdict.fuel_error)
  }

  verdicts
}

// Flies each course through the row of atmospheres that are numbered from `first`, to its end.
pub fn fly(air: Air, courses: [Course], seed: Int, first: Size) -> List<Flight> {
  claim result.size == courses.size
  claim every at, flight in result { identical(flight.course, courses[at]) }

  var flights = courses.map(course => Flight(course))
  var aloft = List.filled_by(courses.size, at => at), skies = Skies(air, seed, first)
  while not aloft.is_empty() {
    weather = skies.log_factors()
    skies.move_on(air)
    for place in reverse 0..aloft.size {
      if not flights[aloft[place]].fly_lap(weather) { _ = aloft.swap_remove(place) }
    }
  }

  flights
}
