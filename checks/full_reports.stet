// Writes generated studies to the working folder. Study N has its mission in N.json, the command's
// options in N.options, and in N.txt, the report that flying every campaign in full gives.
import io
import json
import parallel
import random { Rng }
import /src/bands { Band }
import /src/choice { Current, Percent }
import /src/mission { Mission }
import /src/report
import /src/trial { Trial }
import /test/support/samples { between }

// The kinds of study, and how many there are of each.
table Kind          | studies: Size {
  plain             | 200
  with_walk_out     | 50
  with_current_band | 150
}

const shares: List<Percent> = [1, 50, 100]

// What the command is given, and each band's trial from flying every campaign in full.
data Study {
  mission: Mission,
  seed: Int,
  campaigns: Size,
  allowed: Percent,
  trials: List<Trial>,
  current: Current? = none,
}

fn Study.draw(kind: Kind, seed: Int) -> Study {
  var rng = random.new(seed)
  (mission, band) = samples.any_likely_mission(edit rng, between(edit rng, 10.0, 300.0))
  match kind {
    :plain => plain_study(edit rng, mission, band, seed)
    :with_walk_out => walk_out_study(edit rng, mission, band, seed)
    :with_current_band => current_band_study(edit rng, mission, band, seed)
  }
}

fn plain_study(edit rng: Rng, mission: Mission, band: Band, seed: Int) -> Study {
  bands = hotter_bands(edit rng, band)
  fly_in_full(edit rng, mission, bands, seed)
}

fn walk_out_study(edit rng: Rng, mission: Mission, band: Band, seed: Int) -> Study {
  hours = between(edit rng, 1.0, 999.0)
  plain_study(edit rng, samples.with_minimum(mission, hours), band, seed)
}

// The current band is cooler than the others, so a change usually saves some time.
fn current_band_study(edit rng: Rng, mission: Mission, band: Band, seed: Int) -> Study {
  others = hotter_bands(edit rng, band)
  cooler = scaled(band, between(edit rng, 0.5, 0.99))
  study = fly_in_full(edit rng, mission, others + [cooler], seed)
  worth = borderline_worth(study.trials, others.size, study.allowed, rng.below(2) == 0)
  Study { ..study, current: Current { at: others.size, worth } }
}

// Draws one to four bands, some of which nearly tie.
fn hotter_bands(edit rng: Rng, band: Band) -> List<Band> {
  List.filled_by(1 + rng.below(4), _ => scaled(band, 1.0 + between(edit rng, 1e-6, 1.0)))
}

fn scaled(band: Band, factor: F32) -> Band {
  Band { low: band.low * factor, high: band.high * factor }
}

// The most campaigns that this draws are enough for a sample to settle a mean.
fn fly_in_full(edit rng: Rng, mission: Mission, bands: [Band], seed: Int) -> Study {
  campaigns = between(edit rng, 1.0, 20_000.0).to_int_clamped(1, 20_000)
  allowed = shares[rng.below(shares.size)]
  trials = bands.map(band => trial.run(mission, band, seed, campaigns))
  Study { mission, seed, campaigns, allowed, trials }
}

// Returns just what the quickest band saves over the one at `at`, or the next number below that.
fn borderline_worth(trials: [Trial], at: Size, allowed: Percent, is_below: Bool) -> F64 {
  best = choice.recommend(trials, allowed) else return 1.0
  saving = trials[at].tally.mean_weeks() - trials[best].tally.mean_weeks()
  if not (0.0 <= saving <= 100.0) { return 1.0 }
  if is_below { saving.nextafter(0.0) } else { saving }
}

fn Study.options(self) -> Text {
  var options = "--seed {@seed} -n {@campaigns} --allow {@allowed}"
  for at, Trial { band, .. } in @trials {
    if @current is some(now) and now.at == at {
      options.add(" --current {band} --worth {now.worth}")
    } else {
      options.add(" -b {band}")
    }
  }

  options
}

fn Study.report(self) -> Text {
  best = choice.recommend(@trials, @allowed, @current)
  report.text(@mission, @trials, best, @allowed, @current?.at)
}

fn main() {
  kinds = Kind.all.flat_map(kind => List.filled(kind.studies, kind))
  for study in parallel.filled_by(kinds.size, seed => Study.draw(kinds[seed], seed)) {
    io.save("./{study.seed}.json", json.encode(study.mission), durable: false)
    io.save("./{study.seed}.options", study.options(), durable: false)
    io.save("./{study.seed}.txt", study.report(), durable: false)
  }
}
