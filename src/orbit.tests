test "an areostationary orbit takes one Martian day" {
  orbit = Orbit { periapsis: 17038.2, apoapsis: 17038.2 }
  expect (2.0 * orbit.half_period()).is_near(88642.7, 2.0)
  expect orbit.periapsis_speed().is_near(1.448, 0.001)
}

// The vis-viva equation, at a given altitude.
fn plain_speed(periapsis: F64, apoapsis: F64, altitude: F64) -> F64 {
  (42828.37 * (2.0 / (3389.5 + altitude) - 2.0 / (6779.0 + periapsis + apoapsis))).sqrt()
}

test "speeds and burns agree with vis-viva, even for a tiny correction" {
  apoapsis = each(200.0, 450.0, 35000.0, 500000.0)
  to = each(97.0, 100.0, 100.0078125, 200.0)
  orbit = Orbit { periapsis: 100.0, apoapsis: F32(apoapsis) }
  burn = (plain_speed(to, apoapsis, apoapsis) - plain_speed(100.0, apoapsis, apoapsis)).abs()
  expect F64(orbit.burn_to(F32(to))).is_near(burn, burn * 1e-5)
  expect F64(orbit.periapsis_speed()).is_near(plain_speed(100.0, apoapsis, 100.0), 1e-5)
}
