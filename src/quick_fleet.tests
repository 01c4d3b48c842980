import ./bands { Band }
import /test/support/samples

fn verdicts_of(courses: [Course], first: Size) -> List<Verdicts> {
  fly(samples.tight_mission().air, courses, 7, first).map(flight => flight.verdicts())
}

fn tight_courses() -> List<Course> {
  [Band { low: 0.12, high: 0.3 }, Band { low: 0.05, high: 0.2 }, Band { low: 0.2, high: 0.3 }].map(
    band => Course.of(samples.tight_mission(), band) else panic("it's covered")
  )
}

// The bounds allow for as many laps as the longest in the row, so only they depend on the others.
test "an estimate is the same alone as among other campaigns and bands" {
  courses = tight_courses()
  first: Size = each(0, 9)
  for at, verdicts in verdicts_of(courses, first) {
    for lane in 0..lanes {
      verdict = verdicts.get(lane)
      alone = verdicts_of(courses[at..at + 1], first + lane)[0].get(0)
      if alone.status == flying or verdict.status == flying { continue }
      expect (alone.status, alone.seconds, alone.fuel)
        == (verdict.status, verdict.seconds, verdict.fuel)
    }
  }
}
