// Missions for the tests to fly.
import ./mission { Mission }

pub const orbiter_json: [u8] = embed "../examples/orbiter.json"

// Returns the example's JSON, with each of these texts replaced by the one beside it.
pub fn edited_json(edits: [(Str, Str)]) -> List<u8> {
  var text = copy orbiter_json
  for (from, to) in edits {
    if not text.contains(from) { panic("the example doesn't have the text to replace") }
    text = text.replace(from, to)
  }

  text
}

pub fn orbiter() -> Mission {
  mission.read(orbiter_json) catch _ { panic("the example is valid") }
}

// The example, cut short to some 15 laps.
pub fn short_mission(edits: [(Str, Str)]) -> Mission {
  text = edited_json([("35000", "1000"), ("125", "110")][..] + edits)
  mission.read(text) catch _ { panic("the edits are valid") }
}

// Tight enough that all of overheating, the fuel and the deadline end some campaigns.
pub fn tight_mission() -> Mission {
  short_mission([("0.6", "0.35"), (`"fuel_kg": 25`, `"fuel_kg": 11.8`), ("36", "0.15")])
}
