import /test/support/samples

fn complaint_of(text: [u8]) -> Text {
  _ = read(text) catch e { return "{e}" }
  "accepted"
}

// Returns what's wrong with the example, once one of its fields is set to this text.
fn complaint(field: Str, value: Str) -> Text {
  complaint_of(samples.json_with(samples.orbiter(), field, value))
}

test "the example is read, with its defaults" {
  example = samples.orbiter()
  expect example.craft.mass_kg == 1000.0
  expect example.craft.drag_coefficient == 2.2
  expect example.craft.specific_impulse_s == 220.0
  expect example.air.top_km == 200.0
  expect example.plan.max_correction_km == 3.0
  expect example.plan.min_lifetime_hours == 0.0
}

test "each field is read by its name" {
  text = """
    \{
      "craft": \{
        "mass_kg": 900, "area_m2": 20, "drag_coefficient": 1.9, "heating_limit_w_cm2": 0.5,
        "fuel_kg": 30, "specific_impulse_s": 310
      },
      "air": \{
        "density_kg_m3": 3e-08, "at_altitude_km": 105, "scale_height_km": 8, "top_km": 170.9,
        "pass_scatter": 0.1, "campaign_scatter": 0.2, "persistence": 0.3
      },
      "plan": \{
        "start_periapsis_km": 112.5, "start_apoapsis_km": 3000, "target_apoapsis_km": 470,
        "max_weeks": 10, "max_correction_km": 0.25, "min_lifetime_hours": 36.5
      }
    }
    """
  Mission { craft, air, plan } = read(text)
  expect craft == Craft {
    mass_kg: 900.0,
    area_m2: 20.0,
    drag_coefficient: 1.9,
    heating_limit_w_cm2: 0.5,
    fuel_kg: 30.0,
    specific_impulse_s: 310.0,
  }

  expect air == Air {
    density_kg_m3: 3e-8,
    at_altitude_km: 105.0,
    scale_height_km: 8.0,
    top_km: 170.9,
    pass_scatter: 0.1,
    campaign_scatter: 0.2,
    persistence: 0.3,
  }

  expect plan == Plan {
    start_periapsis_km: 112.5,
    start_apoapsis_km: 3000.0,
    target_apoapsis_km: 470.0,
    max_weeks: 10.0,
    max_correction_km: 0.25,
    min_lifetime_hours: 36.5,
  }
}

test "the air's lasting scatter and its persistence are 0 if they're left out" {
  text = """
    \{"density_kg_m3": 2e-08, "at_altitude_km": 110, "scale_height_km": 7, "pass_scatter": 0.3}
    """
  air = json.decode_strict<Air>(text)
  expect air.campaign_scatter == 0.0 and air.persistence == 0.0
}

test "the minimum lifetime is 0 to 1,000 hours" {
  (good, bad) = (each("0", "0.5", "1000"), each("-1", "-1e-60", "1000.00001", `"NaN"`))
  expect complaint("min_lifetime_hours", good) == "accepted"
  expect complaint("min_lifetime_hours", bad)
    == `"plan.min_lifetime_hours": must be 0 to 1,000 hours`
}

test "a bad number is refused by its name" {
  mass = each("0", "-5", "1e30", `"NaN"`, `"Infinity"`)
  expect complaint("mass_kg", mass) == `"craft.mass_kg": must be 0.001 to 10,000,000 kg`
}

test "numbers that contradict each other are refused" {
  expect complaint("fuel_kg", "1000").contains("must be less than mass_kg")
  expect complaint("start_apoapsis_km", "450").contains("must be below start_apoapsis_km")
  expect complaint("target_apoapsis_km", "200").contains("must be above air.top_km")
  expect complaint("start_periapsis_km", each("0", "200"))
    .contains("above the ground, and below air.top_km")
}

test "a misspelled name isn't skipped" {
  expect complaint_of(samples.orbiter_json.replace("persistence", "persistance"))
    .contains("persistance")
}

test "damaged input is refused or read, and never panics" (position: u16, new_byte: u8?) {
  var text = copy samples.orbiter_json
  at = Int(position) % text.size
  if new_byte is some(byte) { text[at] = byte } else { text.truncate(at) }
  _ = read(text) catch _ {}
}
