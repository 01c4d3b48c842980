import /test/support/samples

fn complaint(from: Str, to: Str) -> Text {
  _ = read(samples.edited_json([(from, to)])) catch e { return "{e}" }
  "accepted"
}

test "the example is read, with its defaults" {
  example = samples.orbiter()
  expect example.craft.mass_kg == 1000.0
  expect example.craft.drag_coefficient == 2.2
  expect example.craft.specific_impulse_s == 220.0
  expect example.air.top_km == 200.0
  expect example.plan.max_correction_km == 3.0
  expect example.plan.min_lifetime_hours == 0.0
}

test "the minimum lifetime is 0 to 1,000 hours" {
  (good, bad) = (each("0", "0.5", "1000"), each("-1", "-1e-60", "1000.00001", `"NaN"`))
  expect complaint(`"max_weeks"`, `"min_lifetime_hours": ` + good + `, "max_weeks"`) == "accepted"
  expect complaint(`"max_weeks"`, `"min_lifetime_hours": ` + bad + `, "max_weeks"`)
    == `"plan.min_lifetime_hours": must be 0 to 1,000 hours`
}

test "a bad number is refused by its name" {
  mass = each("0", "-5", "1e30", `"NaN"`, `"Infinity"`)
  expect complaint("1000", mass) == `"craft.mass_kg": must be 0.001 to 10,000,000 kg`
}

test "numbers that contradict each other are refused" {
  expect complaint(`"fuel_kg": 25`, `"fuel_kg": 1000`).contains("must be less than mass_kg")
  expect complaint("35000", "450").contains("must be below start_apoapsis_km")
  expect complaint("450", "200").contains("must be above air.top_km")
  expect complaint("125", each("0", "200")).contains("above the ground, and below air.top_km")
}

test "a misspelled name isn't skipped" {
  expect complaint("persistence", "persistance").contains("persistance")
}

test "damaged input is refused or read, and never panics" (position: u16, new_byte: u8?) {
  var text = copy samples.orbiter_json
  at = Int(position) % text.size
  if new_byte is some(byte) { text[at] = byte } else { text.truncate(at) }
  _ = read(text) catch _ {}
}
