// Missions for the tests to fly.
import ./mission { Mission }

pub const orbiter_json: [u8] = embed "../examples/orbiter.json"

// Returns the example's JSON, with each of these texts replaced by the one beside it.
pub fn edited_json(edits: [(Str, Str)]) -> List<u8> {
  var text = copy orbiter_json
  for (from, to) in edits {
    if not text.contains(from) { panic("the example doesn't have the text to replace") }
    text = text.replace(from, to)
  }

  text
}

pub fn orbiter() -> Mission {
  mission.read(orbiter_json) catch _ { panic("the example is valid") }
}
