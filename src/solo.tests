import ./fleet
import /test/support/samples

test "a campaign's last lap ends it just as a fleet does" {
  (given, band, seed) = (samples.tight_mission(), Band { low: 0.12, high: 0.3 }, each(0..20))
  ended = laps(given, band, seed).last()?.after else panic("a campaign has a lap")
  outcome = fleet.fly(given, band, seed, 0, 1)[0]
  expect ended.ending() == outcome.ending
  expect (ended.seconds, ended.fuel_used) == (outcome.seconds, outcome.fuel_used)
}
