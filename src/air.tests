const breezy = Air {
  density_kg_m3: 2e-8,
  at_altitude_km: 110.0,
  scale_height_km: 7.0,
  pass_scatter: 0.3,
}

// Returns ln of the density factor at each of a campaign's passes.
fn history(air: Air, seed: Int, campaign: Int, passes: Size) -> List<F64> {
  var weather = Weather.new(air, seed, campaign), factors = List<F64>()
  for _ in 0..passes {
    factors.push(weather.log_factor())
    weather = weather.next(air)
  }

  factors
}

fn mean_product(a: [F64], b: [F64]) -> F64 {
  var sum = 0.0
  for i, x in a { sum += x * b[i] }
  sum / F64(a.size)
}

test "the density falls by e in a scale height" {
  expect breezy.log_density(110.0).exp().is_near(2e-8, 1e-13)
  expect breezy.log_density(117.0).exp().is_near(2e-8 / 2.7182818, 1e-13)
}

test "the scatter has the size and the persistence that were asked for" {
  persistence = each(0.0, 0.6)
  factors = history(Air { ..breezy, persistence: F32(persistence) }, 1, 0, 100_000)
  variance = mean_product(factors, factors)
  expect (factors.sum() / 100_000.0).is_near(0.0, 0.006)
  expect variance.sqrt().is_near(0.3, 0.004)
  expect (mean_product(factors[1..], factors) / variance).is_near(persistence, 0.01)
}

// Overheating comes from the tail, so its weight matters more than the middle's shape.
test "the tails are a normal distribution's" {
  factors = history(breezy, 2, 0, 400_000)
  expect 8800 < factors.count(x => x > 0.6) < 9400  // 9,100 are expected.
  expect 470 < factors.count(x => x > 0.9) < 610    // 540 are.
  expect 470 < factors.count(x => x < -0.9) < 610
}

test "a campaign's bias lasts, and the first pass is as uncertain as the rest" {
  air = Air { ..breezy, campaign_scatter: 0.4 }
  histories = List.filled_by(20_000, campaign => history(air, 3, campaign, 3))
  (first, last) = (histories.map(it => it[0]), histories.map(it => it[2]))
  expect mean_product(first, first).is_near(0.25, 0.008)
  expect mean_product(last, last).is_near(0.25, 0.008)
  expect mean_product(first, last).is_near(0.16, 0.008)
  expect mean_product(first[1..], first).is_near(0.0, 0.008)
}

test "another seed or another campaign has other weather" {
  expect history(breezy, 1, 1, 5) != history(breezy, 2, 0, 5)
  expect history(breezy, 1, 1, 5) != history(breezy, 2, 1, 5)
  expect history(breezy, 1, 1, 5) != history(breezy, 1, 2, 5)
}

test "the extreme draws are finite" {
  expect normal(0, 0).is_near(6.66, 0.01)
  expect normal(0xffff_ffff, 0xffff_ffff) == 0.0
}

test "each lane of the skies follows its campaign's weather" {
  air = Air { ..breezy, campaign_scatter: 0.4, persistence: F32(each(0.0, 0.9)) }
  histories = List.filled_by(lanes, lane => history(air, 5, 100 + lane, 2000))
  var skies = Skies(air, 5, 100)
  for lap in 0..2000 {
    for lane, factor in skies.log_factors().at { expect histories[lane][lap].is_near(factor, 1e-6) }
    skies.move_on(air)
  }
}
