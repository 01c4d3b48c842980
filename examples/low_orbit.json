{
  "craft": {
    "mass_kg": 1000,
    "area_m2": 25,
    "heating_limit_w_cm2": 0.6,
    "fuel_kg": 25
  },
  "air": {
    "density_kg_m3": 2e-8,
    "at_altitude_km": 110,
    "scale_height_km": 7,
    "pass_scatter": 0.3,
    "campaign_scatter": 0.4,
    "persistence": 0.3
  },
  "plan": {
    "start_periapsis_km": 125,
    "start_apoapsis_km": 35000,
    "target_apoapsis_km": 300,
    "max_weeks": 36,
    "min_lifetime_hours": 48
  }
}
