import /test/support/samples

const some_bands = [
  Band { low: 0.12, high: 0.3 },
  Band { low: 0.05, high: 0.2 },
  Band { low: 0.2, high: 0.3 },
]

test "each band's campaigns are counted once each, however many there are" {
  mission = samples.tight_mission()
  courses = some_bands.map(band => Course.of(mission, band) else panic("it's covered"))
  count: Size = each(0, 1, lanes, 2 * lanes + 5)
  counted =
    fly(mission, some_bands, courses, 7, 100, 100 + count).map(it => it.ledger.tally.flown())
  expect counted == [count, count, count]
}

fn finished_in(seconds: F32, fuel: F32) -> Verdict {
  Verdict { status: Ending.finished.status(), seconds, seconds_error: 1.0, fuel, fuel_error: 0.25 }
}

test "a campaign is only flown again if it's a close call, or could be the worst" {
  var sheet = Sheet {}, entries = List<Entry>()
  sheet.note_verdict(0, finished_in(90.0, 5.0))  // Later ones are clearly worse in both.
  sheet.note_verdict(1, finished_in(98.5, 5.0))  // It may be slower than the next one.
  sheet.note_verdict(2, finished_in(100.0, 5.0))
  sheet.note_verdict(3, finished_in(50.0, 9.0))  // It uses the most fuel.
  sheet.note_verdict(4, Verdict { ..finished_in(10.0, 1.0), status: campaign.flying })
  sheet.note_verdict(5, Verdict { ..finished_in(500.0, 50.0), status: Ending.crashed.status() })
  sheet.queue(some_bands[0], edit entries)
  expect entries.map(it => it.number) == [4, 1, 2, 3]
}
