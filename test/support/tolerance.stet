// How closely a pass has to agree with the plain integrator.
import /src/orbit { Orbit }
import /src/pass { Approach, Departure, Layer }
import ./plain { Lap }

pub fn approach_of(lap: Lap) -> Approach {
  orbit = Orbit { periapsis: F32(lap.periapsis), apoapsis: F32(lap.apoapsis) }
  Approach { orbit, drag: F32(lap.drag), log_density: F32(lap.density.ln()) }
}

pub fn layer_of(lap: Lap) -> Layer {
  Layer { scale_height: F32(lap.scale_height), top: F32(lap.top) }
}

fn is_between(value: F32, a: F64, b: F64, room: F64) -> Bool {
  min(a, b) - room <= F64(value) <= max(a, b) + room
}

// Says how a lap's departure is outside the tolerance, or returns none if it's within it.
//
// A pass that nearly traps the craft magnifies any error, in the air as much as in the integrator.
// So the tolerance is on the air: a pass has to fall between the plain integrator's passes through
// air that's 0.3% thinner and 0.3% thicker. The meters on top of that allow for an F32's rounding.
// The time, and the heating in a pass that takes off 1 km/s, hardly depend on the air, so they have
// some room of their own.
pub fn misfit(lap: Lap, fast: Departure) -> Text? {
  gets_out = layer_of(lap).lets_out(fast.orbit)
  thin = plain.fly(Lap { ..lap, density: lap.density * 0.997 }) else {
    return if gets_out { "{fast} should be a crash" } else { none }
  }

  // On the very brink of a crash, either answer is within the tolerance.
  thick = try plain.fly(Lap { ..lap, density: lap.density * 1.003 })
  meters = 0.001 + 2e-7 * lap.apoapsis
  agrees = gets_out
    and is_between(fast.orbit.apoapsis, thin.apoapsis, thick.apoapsis, meters)
    and is_between(fast.fall, lap.apoapsis - thin.apoapsis, lap.apoapsis - thick.apoapsis, meters)
    and is_between(fast.orbit.periapsis, thin.periapsis, thick.periapsis, 0.001)
    and is_between(fast.heating, thin.heating, thick.heating, 0.002 * thin.heating)
    and is_between(fast.seconds, thin.seconds, thick.seconds, 0.005 * thin.seconds)
  if agrees { none } else { "{fast} should be between {thin} and {thick}" }
}

// Spreads a byte over a range, evenly in the logarithm, and rounds it to an F32.
fn between(low: F64, high: F64, at: u8) -> F64 { F64(F32(low * (high / low).pow(F64(at) / 255.0))) }

// The first draw and the last one decide the layer.
pub fn any_lap(draws: [u8; 6]) -> Lap {
  top = between(150.0, 400.0, draws[0])
  Lap {
    periapsis: F64(F32(top - between(1.0, 140.0, draws[1]))),
    apoapsis: F64(F32(top + between(1.0, 499000.0, draws[2]))),
    drag: between(0.001, 1.0, draws[3]),
    density: between(1e-11, 1e-5, draws[4]),
    scale_height: between(1.0, 50.0, draws[5]),
    top,
  }
}

// The same, for the odder laps that a mission may have: any top, and from a meter under it, where
// corrections can leave a craft, down to the ground.
pub fn any_odd_lap(draws: [u8; 6]) -> Lap {
  (top, drag) = (between(50.0, 1000.0, draws[0]), between(1e-5, 1000.0, draws[3]))
  Lap {
    periapsis: F64(F32(top - between(0.001, 0.999 * top, draws[1]))),
    apoapsis: F64(F32(top + between(0.01, 499000.0, draws[2]))),
    drag,
    density: between(1e-14, 1e-5, draws[4]) / drag,
    scale_height: between(1.0, 50.0, draws[5]),
    top,
  }
}
