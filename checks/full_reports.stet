// Writes generated studies to the working folder. Study N has its mission in N.json, the command's
// options in N.options, and in N.txt, the report that flying every campaign in full gives.
import io
import json
import parallel
import random
import /src/bands { Band }
import /src/choice { Current, Percent }
import /src/report
import /src/trial { Trial }
import /test/support/samples { between }

const studies = 200
const walk_outs = 50  // more studies, which have a minimum lifetime
const changes = 150   // more again, which have a current band
const shares: List<Percent> = [1, 50, 100]

data Study { mission: Text, options: Text, report: Text }

fn any_study(seed: Int) -> Study {
  var rng = random.new(seed)
  (plain, drawn) = samples.any_study(edit rng, between(edit rng, 10.0, 300.0))
  has_current = seed >= studies + walk_outs
  mission = if seed < studies or has_current {
    plain
  } else {
    samples.with_minimum(plain, between(edit rng, 1.0, 999.0))
  }

  // Some of the bands nearly tie.
  given = List.filled_by(1 + rng.below(4), _ => {
    factor = 1.0 + between(edit rng, 1e-6, 1.0)
    Band { low: drawn.low * factor, high: drawn.high * factor }
  })

  // The current band is cooler than those, so a change usually saves some time.
  var bands = copy given
  if has_current {
    factor = between(edit rng, 0.5, 0.99)
    bands.push(Band { low: drawn.low * factor, high: drawn.high * factor })
  }

  // The largest are enough for a sample to settle a mean.
  campaigns = between(edit rng, 1.0, 20_000.0).to_int_clamped(1, 20_000)
  allowed = shares[rng.below(shares.size)]
  trials = bands.map(band => trial.run(mission, band, seed, campaigns))
  var options = "--seed {seed} -n {campaigns} --allow {allowed}", current: Current? = none
  for band in given { options.add(" -b {band}") }
  if has_current {
    worth = borderline_worth(trials, given.size, allowed, rng.below(2) == 0)
    options.add(" --current {bands[given.size]} --worth {worth}")
    current = Current { at: given.size, worth }
  }

  best = choice.recommend(trials, allowed, current)
  Study {
    mission: json.encode(mission),
    options,
    report: report.text(mission, trials, best, allowed, current?.at),
  }
}

// Returns just what the quickest band saves over the one at `at`, or the next number below that.
fn borderline_worth(trials: [Trial], at: Size, allowed: Percent, is_below: Bool) -> F64 {
  best = choice.recommend(trials, allowed) else return 1.0
  saving = trials[at].tally.mean_weeks() - trials[best].tally.mean_weeks()
  if not (0.0 <= saving <= 100.0) { return 1.0 }
  if is_below { saving.nextafter(0.0) } else { saving }
}

fn main() {
  for at, study in parallel.filled_by(studies + walk_outs + changes, seed => any_study(seed)) {
    io.save("./{at}.json", study.mission, durable: false)
    io.save("./{at}.options", study.options, durable: false)
    io.save("./{at}.txt", study.report, durable: false)
  }
}
