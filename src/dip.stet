// Turns a heating into an altitude. That takes the integrator, because on a small orbit the drag
// pulls a craft well below its planned periapsis.
import ./campaign { layer_of }
import ./median
import ./mission { Mission }
import ./orbit { Orbit }

// Returns the lowest periapsis at which a pass through the median air doesn't crash, go over this
// heating or leave fewer seconds of lifetime than this. It's the top of the air if every pass
// would.
pub fn lowest(heating: F32, apoapsis: F32, mission: Mission, lifetime: F32 = 0.0) -> F32 {
  var low: F32 = 0.0, high: F32 = mission.air.top_km
  for _ in 0..20 {
    periapsis = 0.5 * (low + high)
    if is_gentle(heating, lifetime, Orbit { periapsis, apoapsis }, mission) {
      high = periapsis
    } else {
      low = periapsis
    }
  }

  high
}

fn is_gentle(heating: F32, lifetime: F32, orbit: Orbit, mission: Mission) -> Bool {
  (flown, layer) = (median.fly_pass(mission, orbit), layer_of(mission))
  layer.lets_out(flown.orbit)
    and flown.heating <= heating
    and not (layer.lifetime_after(flown) < lifetime)
}
