import ./bands { Band }
import /test/support/samples

// Returns each course's verdicts, by campaign.
fn verdicts_of(courses: [Course], first: Size, end: Size) -> List<List<Verdict>> {
  var all = List.filled(courses.size, List<Verdict>())
  fly(samples.tight_mission().air, courses, 7, first, end, (at, number, verdict) => {
    expect number == first + all[at].size
    all[at].push(verdict)
  })

  all
}

fn tight_courses() -> List<Course> {
  [Band { low: 0.12, high: 0.3 }, Band { low: 0.05, high: 0.2 }, Band { low: 0.2, high: 0.3 }].map(
    band => Course.of(samples.tight_mission(), band) else panic("it's covered")
  )
}

test "each course's campaigns get one verdict each, however many there are" {
  count: Size = each(0, 1, lanes, 2 * lanes + 5)
  expect verdicts_of(tight_courses(), 100, 100 + count).map(it => it.size) == [count, count, count]
}

// The bounds allow for as many laps as the longest in the row, so only they depend on the others.
test "an estimate is the same alone as among other campaigns and bands" {
  courses = tight_courses()
  for at, verdicts in verdicts_of(courses, 0, lanes + 9) {
    for number, verdict in verdicts {
      alone = verdicts_of(courses[at..at + 1], number, number + 1)[0][0]
      if alone.status == flying or verdict.status == flying { continue }
      expect (alone.status, alone.seconds, alone.fuel)
        == (verdict.status, verdict.seconds, verdict.fuel)
    }
  }
}
