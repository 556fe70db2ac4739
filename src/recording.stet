// A flat recording, as CSV. The header is `pattern,frames` and then the names of the settings.
import big { Integer, Nat }

// A stretch of frames that show one pattern. `values` has a number for each setting.
pub data Row { pattern: Text, frames: Nat, values: List<Integer> }

pub fn header_line(settings: [Text]) -> Text {
  var line = "pattern,frames"
  for name in settings { line.add(",{name}") }

  line + "\n"
}

pub fn Row.line(self) -> Text {
  var line = "{@pattern},{@frames}"
  for value in @values { line.add(",{value}") }

  line + "\n"
}
