// Writes generated studies to the working folder. Study N has its mission in N.json, the command's
// options in N.options, and in N.txt, the report that flying every campaign in full gives.
import io
import json
import parallel
import random
import /src/bands { Band }
import /src/choice { Percent }
import /src/report
import /src/trial
import /test/support/samples { between }

const studies = 200
const walk_outs = 50  // more studies, which have a minimum lifetime
const shares: List<Percent> = [1, 50, 100]

data Study { mission: Text, options: Text, report: Text }

fn any_study(seed: Int) -> Study {
  var rng = random.new(seed)
  (plain, drawn) = samples.any_study(edit rng, between(edit rng, 10.0, 300.0))
  mission = if seed < studies {
    plain
  } else {
    samples.with_minimum(plain, between(edit rng, 1.0, 999.0))
  }

  // Some of the bands nearly tie.
  bands = List.filled_by(1 + rng.below(4), _ => {
    factor = 1.0 + between(edit rng, 1e-6, 1.0)
    Band { low: drawn.low * factor, high: drawn.high * factor }
  })

  // The largest are enough for a sample to settle a mean.
  campaigns = between(edit rng, 1.0, 20_000.0).to_int_clamped(1, 20_000)
  allowed = shares[rng.below(shares.size)]
  trials = bands.map(band => trial.run(mission, band, seed, campaigns))
  Study {
    mission: json.encode(mission),
    options: "--seed {seed} -n {campaigns} --allow {allowed} {bands.map(it => "-b {it}").join(" ")}",
    report: report.text(mission, trials, choice.recommend(trials, allowed), allowed),
  }
}

fn main() {
  for at, study in parallel.filled_by(studies + walk_outs, seed => any_study(seed)) {
    io.save("./{at}.json", study.mission, durable: false)
    io.save("./{at}.options", study.options, durable: false)
    io.save("./{at}.txt", study.report, durable: false)
  }
}
