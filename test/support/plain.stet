// A plain integrator, which shares nothing with the program: Newton's law in x and y, in meters and
// seconds, by classical Runge-Kutta in F64. It flies from one apoapsis to the next, coast and all.
import math { tau }

const radius = 3389.5e3
const gravity = 42828.37e9

// Altitudes are in km, drag is ½ Cd A / m, and density is at the periapsis.
pub data Lap { periapsis: F64, apoapsis: F64, drag: F64, density: F64, scale_height: F64, top: F64 }
pub data Flown { periapsis: F64, apoapsis: F64, heating: F64, seconds: F64 }

data State { x: F64, y: F64, vx: F64, vy: F64 }

fn State.distance(self) -> F64 { (@x * @x + @y * @y).sqrt() }
fn State.altitude(self) -> F64 { (@distance() - radius) / 1000.0 }
fn State.speed(self) -> F64 { (@vx * @vx + @vy * @vy).sqrt() }
fn State.climb(self) -> F64 { (@x * @vx + @y * @vy) / @distance() }

fn State.plus(self, rate: State, time: F64) -> State {
  State {
    x: @x + rate.x * time,
    y: @y + rate.y * time,
    vx: @vx + rate.vx * time,
    vy: @vy + rate.vy * time,
  }
}

fn Lap.density_at(self, state: State) -> F64 {
  altitude = state.altitude()
  if altitude > @top { 0.0 } else { @density * ((@periapsis - altitude) / @scale_height).exp() }
}

fn Lap.rate(self, state: State) -> State {
  pull = gravity / state.distance().powi(3)
  braking = @drag * @density_at(state) * state.speed()
  State {
    x: state.vx,
    y: state.vy,
    vx: -pull * state.x - braking * state.vx,
    vy: -pull * state.y - braking * state.vy,
  }
}

fn Lap.step(self, state: State, time: F64) -> State {
  a = @rate(state)
  b = @rate(state.plus(a, time / 2.0))
  c = @rate(state.plus(b, time / 2.0))
  d = @rate(state.plus(c, time))
  state.plus(a, time / 6.0).plus(b, time / 3.0).plus(c, time / 3.0).plus(d, time / 6.0)
}

// Steps are short in the air, and shortest at its top, where the drag starts and stops abruptly.
fn Lap.step_time(self, state: State) -> F64 {
  coasting = 0.002 * (state.distance().powi(3) / gravity).sqrt()
  gap = (state.altitude() - @top).abs() * 1000.0

  // Even in level flight, a step's trial points stray up and down by about its time squared.
  to_top = min(gap / state.climb().abs(), gap.sqrt())
  min(max(to_top / 2.0, 0.001), if state.altitude() < @top { 0.5 } else { coasting })
}

// Returns none if the craft turns back down before it has left the air, or its orbit meets the
// ground.
pub fn fly(lap: Lap) -> Flown? {
  if lap.periapsis == lap.top { return graze(lap) }
  speed = apoapsis_speed(lap.periapsis, lap.apoapsis)
  var state = State { x: radius + lap.apoapsis * 1000.0, y: 0.0, vx: 0.0, vy: speed }
  var seconds = 0.0, heating = 0.0
  loop {
    time = lap.step_time(state)
    next = lap.step(state, time)
    heating = max(heating, 0.5 * lap.density_at(next) * next.speed().powi(3) / 1e4)
    is_falling = next.altitude() < lap.top and next.speed() < 1000.0
    if is_falling or next.altitude() <= 0.0 { return none }
    if state.climb() > 0.0 and next.climb() <= 0.0 {
      if next.altitude() < lap.top { return none }
      seconds += time * state.climb() / (state.climb() - next.climb())
      axis = 1.0 / (2.0 / next.distance() - next.speed().powi(2) / gravity)
      momentum = next.x * next.vy - next.y * next.vx
      eccentricity = (1.0 - momentum * momentum / (gravity * axis)).sqrt()
      periapsis = (axis * (1.0 - eccentricity) - radius) / 1000.0
      apoapsis = (axis * (1.0 + eccentricity) - radius) / 1000.0
      if periapsis <= 0.0 { return none }
      return Flown { periapsis, apoapsis, heating, seconds }
    }

    state = next
    seconds += time
  }
}

// Returns the orbit's lifetime after a lap, in hours.
pub fn lifetime(lap: Lap, flown: Flown) -> F64 {
  if flown.apoapsis >= lap.apoapsis { return F64.infinity() }
  flown.seconds / 3600.0 * (flown.apoapsis - lap.top) / (lap.apoapsis - flown.apoapsis)
}

// A craft that only touches the top of the air isn't slowed, but is heated for an instant that
// steps would miss.
fn graze(lap: Lap) -> Flown {
  (low, high) = (radius + lap.periapsis * 1000.0, radius + lap.apoapsis * 1000.0)
  speed = apoapsis_speed(lap.periapsis, lap.apoapsis) * high / low
  Flown {
    periapsis: lap.periapsis,
    apoapsis: lap.apoapsis,
    heating: 0.5 * lap.density * speed.powi(3) / 1e4,
    seconds: tau * ((0.5 * (low + high)).powi(3) / gravity).sqrt(),
  }
}

// In m/s, by vis-viva.
pub fn apoapsis_speed(periapsis: F64, apoapsis: F64) -> F64 {
  low = radius + periapsis * 1000.0
  high = radius + apoapsis * 1000.0
  (gravity * (2.0 / high - 2.0 / (low + high))).sqrt()
}
