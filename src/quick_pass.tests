import math { pi, tau }
import random
import ./orbit { Orbit, mars_gravity, mars_radius }
import ./pass { Approach, Approaches, Departure, Layer }
import ./row { lanes }
import /test/support/samples { between }

// Rounding scatters the full integrator's densities by 1.7e-6, and by 1e-5 once in a million.
const noise = 1.25e-5

fn any_approach(edit rng: random.Rng, layer: Layer) -> Approach {
  periapsis = layer.top - layer.scale_height * between(edit rng, min_depth, 14.0)
  Approach {
    orbit: Orbit { periapsis, apoapsis: layer.top + between(edit rng, 30.0, 499_000.0) },
    drag: 0.03,
    log_density: between(edit rng, 2e-9, 4e-6).ln(),
  }
}

fn radius(altitude: F32) -> F64 { F64(mars_radius) + F64(altitude) }

fn half_period(orbit: Orbit) -> F64 {
  pi * ((0.5 * (radius(orbit.periapsis) + radius(orbit.apoapsis))).powi(3) / mars_gravity).sqrt()
}

// Returns false if the pass is too hard for three steps. The room on top of each bound is for the
// F32s that the full integrator takes and returns.
fn expect_within_bounds(approach: Approach, layer: Layer, full: Departure, unit: F64) -> Bool {
  (before, after, height) = (approach.orbit, full.orbit, F64(layer.scale_height))
  density = F64(approach.log_density).exp()
  closeness = F32(0.5 * unit / radius(before.apoapsis))
  ellipse = Ellipse(Row(F32(radius(before.periapsis) / unit)), Row(closeness))
  drag = 2000.0 * F64(approach.drag) * density * (tau * height * unit).sqrt()
  weights = Weights(Row((layer.top - before.periapsis) / layer.scale_height))
  quick = fly(ellipse, weights, F32(height / unit), Row(F32(drag)))
  if not (quick.strain.at[0] < max_strain) { return false }

  bounds = quick.errors(weights)
  error = bounds.sink.at[0]
  closing = 0.5 * unit * (1.0 / radius(after.apoapsis) - 1.0 / radius(before.apoapsis))
  room = closing * (bounds.closing.at[0] + noise) + 6e-8 * closeness
  if not layer.lets_out(after) {
    expect closeness + quick.closing.at[0] + room > 0.5 * unit / radius(layer.top)
    return false
  }

  expect closing.is_near(quick.closing.at[0], room)

  sink = (F64(before.periapsis) - F64(after.periapsis)) / height
  expect sink.is_near(quick.sink.at[0], error + 8e-6 / height)

  speed = (mars_gravity / unit).sqrt()
  heat = (F64(full.heating) / (5e4 * density * speed.powi(3))).ln()
  expect heat.is_near(ellipse.log_speed_cubed.at[0] + quick.heat.at[0], error + noise)

  seconds = half_period(before) + half_period(after) - quick.shortcut.at[0] * unit / speed
  expect seconds.is_near(full.seconds, 8.0 * error * unit / speed + 4e-7 * seconds)
  true
}

// Returns how many of the passes were gentle enough to compare.
fn compare_passes(edit rng: random.Rng) -> Int {
  layer = Layer { scale_height: between(edit rng, 5.0, 16.5), top: 250.0 }
  approaches = List.filled_by(lanes, _ => any_approach(edit rng, layer))
  flown = pass.fly(Approaches.by(lane => approaches[lane]), layer)
  var compared = 0
  for lane, approach in approaches {
    change = F64(max_radius_change) * (2.0 * rng.float() - 1.0)
    unit = radius(approach.orbit.periapsis) / (1.0 + change)
    compared += Int(expect_within_bounds(approach, layer, flown.get(lane), unit))
  }

  compared
}

test "three steps are within their bounds of the full integrator" (seed: Int) {
  var rng = random.new(seed)
  _ = compare_passes(edit rng)
}

test "most of the drawn passes are gentle enough to compare" {
  var rng = random.new(1), compared = 0
  for _ in 0..500 { compared += compare_passes(edit rng) }
  expect compared > 300 * lanes
}
