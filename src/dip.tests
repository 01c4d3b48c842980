import /test/support/plain
import /test/support/samples

fn plain_pass(periapsis: F64, apoapsis: F64) -> plain.Flown? {
  density = 2e-8 * ((110.0 - periapsis) / 7.0).exp()
  plain.fly(plain.Lap { periapsis, apoapsis, drag: 0.0275, density, scale_height: 7.0, top: 200.0 })
}

test "a pass at a heating's altitude gets that heating from the plain integrator" {
  apoapsis = each(450.0, 35000.0)
  periapsis = lowest(0.2, F32(apoapsis), samples.orbiter())
  flown = plain_pass(F64(periapsis), apoapsis) else panic("it doesn't crash")
  expect flown.heating.is_near(0.2, 0.0001)
}

test "it stops short of a crash" {
  periapsis = F64(lowest(1e9, 450.0, samples.orbiter()))
  expect plain_pass(periapsis + 0.01, 450.0) is not none
  expect plain_pass(periapsis - 0.01, 450.0) is none
}

expect lowest(1e-9, 450.0, samples.orbiter()) == 200.0
