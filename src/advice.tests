import random
import ./campaign { Campaign }
import ./report
import /test/support/plain_campaign
import /test/support/samples

// Returns the advice on a band that never failed in so many campaigns, where 1% may.
fn advice_after(finished: Size, min_hours: F64 = 0.0) -> Text {
  trials = [Trial { band: Band { low: 0.1, high: 0.3 }, tally: Tally { finished } }]
  text(samples.with_minimum(samples.orbiter(), min_hours), trials, 0, 1, none)
}

test "a sample that's too small to be sure of gets a warning" {
  expect advice_after(100).contains("its true share may be up to 2.635%")
  expect not advice_after(1000).contains("Careful")
}

test "the minimum lifetime ends the recommendation, after the warning, as it was given" {
  (hours, shown) =
    each((1000.0, "1000"), (36.5, "36.5"), (123.456789, "123.456789"), (1e-7, "0.0000001"))
  lines = advice_after(100, hours).lines()
  expect lines[3].starts_with("Careful")
  expect lines[4] == "Once the lifetime is under {shown} hours, only raise the periapsis."
  expect lines[5] == ""
}

// Returns advice that recommends this band, however it would really fly.
fn recommending(mission: Mission, band: Band, current: Size? = none) -> Text {
  text(mission, [Trial { band, tally: Tally { finished: 1000 } }], 0, 1, current)
}

test "any recommendation ends with just where its campaigns began, in the fewest digits" (
  seed: Int,
) {
  set_time_limit(120s)
  var rng = random.new(seed)
  (drawn, band) = samples.any_mission(edit rng, 10.0)
  mission = samples.with_minimum(drawn, [0.0, 48.0][rng.below(2)])
  last = recommending(mission, band, [none, some(0)][rng.below(2)]).lines().last() else ""
  shown = last.words().get(9) else ""
  expect last
    == "The failures were counted for a first pass at {shown} km. Don't start lower without a new run."

  flown = Campaign.new(mission, seed, 0).orbit.periapsis
  expect shown.to_f32() == flown
  if shown.cut('.').1 is some(places) { expect flown.to_fixed(places.size - 1).to_f32() != flown }
}

const miss_line = "Careful: in the median air most passes miss this band, so its numbers aren't for flying inside it."

// The thinner and the thicker air are the integrator's tolerance, so where they disagree, either
// answer is right.
test "a band is warned of just when most passes miss it, in the plain model's median air" (
  seed: Int,
) {
  set_time_limit(120s)
  var rng = random.new(seed)
  (drawn, band) = samples.any_mission(edit rng, 10.0)
  mission = samples.with_minimum(drawn, [0.0, samples.between(edit rng, 1.0, 999.0)][rng.below(2)])
  verdicts = [0.997, 1.0, 1.003].map(factor => {
    passes = plain_campaign.steady_passes(mission, band, factor)
    2 * passes.count(is_inside => is_inside) < passes.size
  })

  expect verdicts.has(recommending(mission, band).lines().has(miss_line))
}

test "no advice allows more heat than the panels take, and only a band over the limit is warned of" (
  seed: Int,
) {
  set_time_limit(120s)
  var rng = random.new(seed)
  (mission, _) = samples.any_mission(edit rng, 10.0)
  limit = mission.craft.heating_limit_w_cm2
  high = each(limit, limit.nextafter(2000.0), limit * samples.between(edit rng, 0.1, 10.0))
  lines =
    recommending(mission, Band { low: high / 4.0, high }, [none, some(0)][rng.below(2)]).lines()

  // Each of these lines ends with the most heat that it allows.
  tops = lines
    .filter_map(line => line.strip_suffix(" W/cm²."))
    .map(line => line.words().last()?.to_f32() else panic("it's a number"))
  expect tops == if high > limit { [high, limit][..] } else { [high][..] }
}

test "the warnings are of the sample, the limit and the misses in turn, and then comes the walk-out" {
  mission = samples.with_minimum(samples.short_mission(), 1000.0)
  trials = [Trial { band: Band { low: 0.5, high: 0.7 }, tally: Tally { finished: 100 } }]
  expect text(mission, trials, 0, 1, none).lines()[2..8].join("\n") == """
    It failed in 0 of 100 campaigns, and 1% may fail.
    Careful: with this many campaigns, its true share may be up to 2.635%.
    Careful: this band goes over the heating limit. No pass may be hotter than 0.6 W/cm².
    {miss_line}
    Once the lifetime is under 1000 hours, only raise the periapsis.

    """
}

type Few = Int where 0 <= it <= 3

// A band's overheated, out of fuel, crashed and out of time, which are small so that they often
// tie.
type Failures = [Few; 4]

// Each band flies 12 campaigns, and has its own numbers.
fn trials_of(rows: [Failures]) -> List<Trial> {
  List.filled_by(rows.size, at => {
    [overheated, out_of_fuel, crashed, out_of_time] = rows[at]
    tally = Tally { finished: 12 - rows[at].sum(), overheated, out_of_fuel, crashed, out_of_time }
    Trial { band: Band { low: 0.1, high: F32(at + 1) }, tally }
  })
}

test "any refusal ends with a way to mend the commonest failure of the band that failed least" (
  rows: List<Failures>,
) {
  hopeless = [Few(3); 4]  // If it's alone, no campaign finished.
  failing = rows.filter(row => row.sum() > 0) + [hopeless]
  var nearest = 0, commonest = 0
  for at, row in failing {
    if row.sum() < failing[nearest].sum() { nearest = at }
  }

  for column, count in failing[nearest] {
    if count > failing[nearest][commonest] { commonest = column }
  }

  word = ["cooler", "wider", "cooler", "hotter"][commonest]
  lines = text(samples.orbiter(), trials_of(failing), none, 0, none).lines()
  expect lines[lines.size - 2].starts_with("No band is recommended")
  expect lines.last() == "Other bands may do: try ones {word} than 0.1:{nearest + 1}, with -b."
}

test "the advice says that the current band is too risky just when its row does, and says it first" (
  others: List<Failures>,
  now: Failures,
  place: Size,
) {
  set_time_limit(120s)
  at = place % (others.size + 1)
  trials = trials_of(others[..at] + [now] + others[at..])
  allowed: Percent = each(0, 50, 100)
  best = choice.recommend(trials, allowed, choice.Current { at, worth: 1.0 })
  lines = report.text(samples.short_mission(), trials, best, allowed, at).lines()
  under = lines[trials.size + 3..]
  is_risky = lines[2 + at].ends_with("too risky")
  expect under.count(line => line.contains("risky")) == Int(is_risky)
  if is_risky {
    expect under[0] == "The current band, 0.1:{at + 1}, is too risky."
  }
}
