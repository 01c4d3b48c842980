// Orbits around a round Mars, by formula. Lengths are in km, and times are in seconds.
import math { pi }

pub const mars_radius: F32 = 3389.5
pub const mars_gravity: F32 = 42828.37  // GM, in km³/s²

// The altitudes of an orbit's lowest and highest points.
pub data Orbit { periapsis: F32, apoapsis: F32 }

// Returns the time that it takes to coast from one end of the orbit to the other.
pub inline fn Orbit.half_period(self) -> F32 {
  axis = mars_radius + 0.5 * (@periapsis + @apoapsis)
  F32(pi) * axis * (axis / mars_gravity).sqrt()
}

// In km/s.
pub inline fn Orbit.periapsis_speed(self) -> F32 {
  low = mars_radius + @periapsis
  high = mars_radius + @apoapsis
  (2.0 * mars_gravity * high / (low * (low + high))).sqrt()
}

// Returns the size of the burn at apoapsis, in km/s, that moves the periapsis to a new altitude.
pub inline fn Orbit.burn_to(self, periapsis: F32) -> F32 {
  high = mars_radius + @apoapsis
  from = mars_radius + @periapsis
  to = mars_radius + periapsis

  // The two speeds are nearly equal, so subtracting them would lose most of an F32's digits. This
  // divides the difference of their squares by their sum.
  sum = (from / (from + high)).sqrt() + (to / (to + high)).sqrt()
  squares = high * (periapsis - @periapsis).abs() / ((from + high) * (to + high))
  (2.0 * mars_gravity / high).sqrt() * squares / sum
}
