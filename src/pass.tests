import random
import ./one_lane
import /test/support/plain { Lap }
import /test/support/samples
import /test/support/tolerance { approach_of, layer_of }

// Flies one approach in a given lane, and another in all the rest.
fn fly_among(approach: Approach, at: Lane, others: Approach, layer: Layer) -> Departure {
  fly(Approaches.by(lane => if lane == at { approach } else { others }), layer).get(at)
}

fn fly_alone(lap: Lap) -> Departure {
  fly_among(approach_of(lap), 0, approach_of(lap), layer_of(lap))
}

fn expect_agreement(lap: Lap) { expect tolerance.misfit(lap, fly_alone(lap)) == none }

const usual = Lap {
  periapsis: 105.0,
  apoapsis: 35000.0,
  drag: 0.03,
  density: 3e-8,
  scale_height: 7.0,
  top: 200.0,
}

test "passes agree with the plain integrator, from a graze to a crash" {
  (periapsis, scale_height) = each((105.0, 7.0), (195.0, 7.0), (105.0, 40.0), (60.0, 2.0))
  apoapsis = each(201.0, 450.0, 35000.0, 500000.0)
  density = each(1e-10, 3e-8, 1e-6, 1e-5, 2e-5, 1e-3)
  expect_agreement(Lap { ..usual, periapsis, apoapsis, density, scale_height })
}

test "generated passes agree with the plain integrator" (draws: [u8; 6]) {
  expect_agreement(tolerance.any_lap(draws))
}

test "an ordinary pass is far closer than the tolerance" {
  lap = Lap { ..usual, apoapsis: each(450.0, 3000.0, 35000.0) }
  fast = fly_alone(lap)
  slow = plain.fly(lap) else panic("it doesn't crash")
  expect F64(fast.orbit.apoapsis).is_near(slow.apoapsis, 1e-4 * (lap.apoapsis - slow.apoapsis))
  expect F64(fast.heating).is_near(slow.heating, 1e-4 * slow.heating)
  expect F64(fast.seconds).is_near(slow.seconds, 2e-4 * slow.seconds)
}

test "a nearly round orbit swings around, which shortens its lap" {
  expect_agreement(Lap { ..usual, periapsis: 199.0, apoapsis: 201.0, drag: 0.001, density: 7e-9 })
}

test "a light craft that barely dips in is hottest where it meets the air" {
  expect_agreement(Lap { ..usual, periapsis: 199.0, apoapsis: 3000.0, drag: 0.5, density: 5e-7 })
  expect_agreement(Lap { ..usual, periapsis: 199.0, drag: 1.0, density: 1e-6, scale_height: 40.0 })
}

test "a pass that nearly traps the craft, in very shallow air" {
  expect_agreement(Lap {
    periapsis: 147.25,
    apoapsis: 5020.0,
    drag: 0.085,
    density: 4.4e-6,
    scale_height: 1.08,
    top: 150.0,
  })
}

test "passes that are so hard that they're hottest well before the periapsis" {
  expect_agreement(Lap {
    periapsis: 133.375,
    apoapsis: 71000.0,
    drag: 0.28,
    density: 2.73e-6,
    scale_height: 1.634,
    top: 150.0,
  })

  expect_agreement(Lap {
    periapsis: 139.5625,
    apoapsis: 52000.0,
    drag: 0.177,
    density: 5.2e-6,
    scale_height: 1.047,
    top: 150.0,
  })
}

test "a pass that ends in dense air, partway through a step" {
  expect_agreement(Lap {
    periapsis: 364.66190,
    apoapsis: 21998.838,
    drag: 0.3771122,
    density: 2.5118865e-7,
    scale_height: 42.235836,
    top: 370.38269,
  })
}

test "a pass that only just climbs out of nearly uniform air" {
  expect_agreement(Lap {
    periapsis: 221.125,
    apoapsis: 242.5,
    drag: 0.0015,
    density: 1.03e-8,
    scale_height: 26.25,
    top: 239.75,
  })
}

test "a pass whose two hottest steps are exactly as hot as each other" {
  expect_agreement(Lap {
    periapsis: 114.64530944824219,
    apoapsis: 411.42132568359375,
    drag: 0.03125,
    density: 1.085958018536632e-7,
    scale_height: 9.582690238952637,
    top: 240.5740966796875,
  })
}

test "a slow pass that's less than a meter into the air" {
  expect_agreement(Lap { ..usual, periapsis: 199.999267578125, apoapsis: 217.0, density: 1e-9 })
}

test "a pass at the very top of the air changes nothing" {
  lap = Lap { ..usual, periapsis: 200.0 }
  expect fly_alone(lap).orbit == approach_of(lap).orbit
}

test "the lifetime is endless after a pass that the apoapsis doesn't fall in" {
  lap = Lap { ..usual, periapsis: 200.0, apoapsis: each(200.001, 35000.0) }
  expect layer_of(lap).lifetime_after(fly_alone(lap)) == F32.infinity()
}

// In the last, the apoapsis falls by less than an F32 can show of it.
test "the lifetime agrees with the plain integrator's, however little the apoapsis falls" {
  (apoapsis, density) = each((35000.0, 3e-8), (450.0, 3e-8), (201.0, 1e-12), (200.015625, 1e-15))
  lap = Lap { ..usual, apoapsis, density }
  hours = plain.lifetime(lap, plain.fly(lap) else panic("it doesn't crash"))
  expect (F64(layer_of(lap).lifetime_after(fly_alone(lap))) / 3600.0).is_near(hours, 1e-3 * hours)
}

test "air that overflows an F32 is a crash" {
  lap = Lap { ..usual, density: each(1.0, 1e20, 1e38, 1e100) }
  expect not layer_of(lap).lets_out(fly_alone(lap).orbit)
}

test "a pass is the same in any lane, whatever happens beside it" {
  lap = Lap { ..usual, periapsis: each(105.0, 199.0) }
  others = Lap { ..usual, density: each(1e-5, 1e100) }
  at = each(0, 7, lanes - 1)
  expect fly_among(approach_of(lap), at, approach_of(others), layer_of(lap)) == fly_alone(lap)
}

test "the quick power of two is close to the library's" {
  for i in -10_000..=10_000 {
    exponent = F32(i) / 100.0
    expect (F64(power_of_two(Row(exponent)).at[0]) / F64(exponent).exp2()).is_near(1.0, 4e-6)
  }
}

test "a graze, whose steps are all equally hot, gets the heating of the air's top" {
  lap = Lap { ..usual, periapsis: each(200.0, 199.99998), density: 1e-13 }
  others = Lap { ..usual, density: each(3e-8, 1e-5) }
  expected = 0.5 * 1e-13 * (1000.0 * F64(approach_of(lap).orbit.periapsis_speed())).powi(3) / 1e4
  flown = fly_among(approach_of(lap), 0, approach_of(others), layer_of(usual))
  expect F64(flown.heating).is_near(expected, 1e-4 * expected)
}

test "each lane gets the very bits that the untuned integrator does" (seed: Int) {
  var rng = random.new(seed)
  top = samples.between(edit rng, 50.0, 1000.0)
  layer = Layer { scale_height: samples.between(edit rng, 1.0, 50.0), top }
  approaches = List.filled_by(lanes, _ => Approach {
    orbit: Orbit {
      periapsis: top - samples.between(edit rng, if rng.below(4) == 0 { 1e-6 } else { 10.0 }, top),
      apoapsis: top + samples.between(edit rng, 0.01, 499_000.0),
    },
    drag: samples.between(edit rng, 1e-4, 10.0),
    log_density: if rng.below(8) == 0 {
      F32(rng.below(400) - 200)
    } else {
      samples.between(edit rng, 1e-12, 1e-4).ln()
    },
  })

  flown = fly(Approaches.by(lane => approaches[lane]), layer)
  for lane, approach in approaches {
    // Compared as text, so that a NaN matches a NaN.
    expect "{flown.get(lane)}" == "{one_lane.fly(approach, layer)}"
  }
}
