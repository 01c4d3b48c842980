// What the team tells us. The ranges are far wider than any real mission needs, and are there to
// catch a wrong unit and to keep the arithmetic within an F32.
import json { Json }
import ./air { Air, Altitude }

type Mass = F32 where 0.001 <= it <= 1e7, "must be 0.001 to 10,000,000 kg"
type Fuel = F32 where 0.0 <= it <= 1e7, "must be 0 to 10,000,000 kg"
type Area = F32 where 1e-4 <= it <= 1e6, "must be 0.0001 to 1,000,000 m²"
type DragCoefficient = F32 where 0.1 <= it <= 10.0, "must be 0.1 to 10"
type HeatingLimit = F32 where 1e-4 <= it <= 1000.0, "must be 0.0001 to 1,000 W/cm²"
type Impulse = F32 where 10.0 <= it <= 100_000.0, "must be 10 to 100,000 s"
type Weeks = F32 where 0.0 < it <= 1000.0, "must be more than 0, and at most 1,000"
type Correction = F32 where 0.0 <= it <= 100.0, "must be 0 to 100 km"

// The report repeats this number, so it keeps more digits than an F32 would.
type Hours = F64 where 0.0 <= it <= 1000.0, "must be 0 to 1,000 hours"

pub data Craft {
  mass_kg: Mass,  // at the start, with its fuel
  area_m2: Area,
  drag_coefficient: DragCoefficient = 2.2,
  heating_limit_w_cm2: HeatingLimit,
  fuel_kg: Fuel,
  specific_impulse_s: Impulse = 220.0,
} where fuel_kg < mass_kg, "fuel_kg must be less than mass_kg, which includes it"

pub data Plan {
  start_periapsis_km: Altitude,
  start_apoapsis_km: Altitude,
  target_apoapsis_km: Altitude,
  max_weeks: Weeks,
  max_correction_km: Correction = 3.0,  // the farthest that one burn moves the periapsis
  min_lifetime_hours: Hours = 0.0,      // An orbit with less begins the walk-out.
} where target_apoapsis_km < start_apoapsis_km, "target_apoapsis_km must be below start_apoapsis_km"

pub inline fn Plan.has_walk_out(self) -> Bool { @min_lifetime_hours > 0.0 }
pub inline fn Plan.min_lifetime_seconds(self) -> F32 { F32(3600.0 * @min_lifetime_hours) }

pub data Mission { craft: Craft, air: Air, plan: Plan }
  where 0.0 < plan.start_periapsis_km < air.top_km,
    "plan.start_periapsis_km must be above the ground, and below air.top_km",
    plan.target_apoapsis_km > air.top_km, "plan.target_apoapsis_km must be above air.top_km"

pub Craft is Json
pub Plan is Json
pub Mission is Json

// A misspelled name is an error, since its default might otherwise be flown unnoticed.
pub fn read(text: [u8]) -> Mission { json.decode_strict<Mission>(text) }
