// A flat recording, as CSV. The header is `pattern,frames` and then the names of the settings.
part proofs/recording

import big { Integer, Nat }
import system
import ./meaning { Show, as_numbers }
import ./tokens { Mistake, is_name }

// A stretch of frames that show one pattern. `values` has a number for each setting.
pub data Row { pattern: Text, frames: Nat, values: List<Integer> }

pub data Recording { settings: List<Text>, rows: List<Row> }

// The format, for claims.
pub spec fn csv(settings: [Text], shows: [Show]) -> [u8] {
  csv_header(settings) + shows.flat_map(show => csv_row(show))
}

pub spec fn csv_header(settings: [Text]) -> [u8] {
  "pattern,frames".bytes + settings.flat_map(name => [','] + name.bytes) + ['\n']
}

pub spec fn csv_row(show: Show) -> [u8] {
  show.pattern.bytes
    + [',']
    + signed_decimal(show.frames)
    + show.values.flat_map(value => [','] + signed_decimal(value))
    + ['\n']
}

pub spec fn as_show(row: Row) -> Show {
  Show { pattern: row.pattern, frames: row.frames.value(), values: as_numbers(row.values) }
}

pub spec fn as_csv(recording: Recording) -> [u8] {
  csv(recording.settings, recording.rows.map(row => as_show(row)))
}

// The text with an LF after each line, and no byte-order mark.
pub spec fn with_plain_line_ends(text: Str) -> [u8] {
  text.lines().flat_map(line => line.bytes + ['\n'])
}

// A text that's like that already isn't changed at all.
pub proof fn plain_text_is_kept(text: Str) {
  require text.ends_with("\n") and not text.has('\r') and not text.starts_with("\u{feff}")
  claim with_plain_line_ends(text) == text.bytes

  lines_rejoin(text.bytes)
}

pub fn header_line(settings: [Text]) -> Text {
  claim result == csv_header(settings)

  var line = "pattern,frames"
  for name in settings { line.add(",{name}") }

  line + "\n"
}

pub fn Row.line(self) -> Text {
  claim result == csv_row(as_show(self))

  var line = "{@pattern},{@frames}"
  for value in @values { line.add(",{value}") }

  line + "\n"
}

// Accepts only lines that would be written back just as they are. Otherwise a folded recording
// couldn't expand to exactly what it came from.
pub fn parse(text: Str) -> Recording {
  claim if succeeds { as_csv(result) == with_plain_line_ends(text) }

  lines = text.lines()
  settings = parse_header(lines.first() else "")
  var rows = List<Row>()
  for index in 1..lines.size {
    invariant csv(settings, rows.map(row => as_show(row)))
      == lines[..index].flat_map(line => line.bytes + ['\n'])

    rows.push(parse_row(lines[index], settings, line: index + 1))
  }

  Recording { settings, rows }
}

// Returns the number of the last line, if it has no line end. That's the only sign that its last
// number or name may have been cut off.
pub fn unended_line(text: Str) -> Int? {
  if text.ends_with("\n") { none } else { text.count("\n") + 1 }
}

fn parse_header(text: Str) -> List<Text> {
  claim if succeeds { csv_header(result) == text.bytes + ['\n'] }

  cells = text.split(',').list()
  if cells is not ["pattern", "frames", ..] {
    fail Mistake { line: 1, message: "a recording has to begin with the header pattern,frames" }
  }

  var settings = List<Text>(), seen = Set<Text>()
  for index, name in cells[2..] {
    invariant settings.flat_map(setting => [','] + setting.bytes)
      == after_commas(cells[2..][..index])

    if not is_name(name) { fail bad_cell(1, "a setting's name", name) }
    if seen.has(name) {
      fail Mistake { line: 1, message: "\"{name}\" is listed twice" }
    }

    seen.add(name)
    settings.push(name)
  }

  proof cells_rejoin(text, cells)
  settings
}

fn parse_row(text: Str, settings: [Text], line: Int) -> Row {
  claim if succeeds { csv_row(as_show(result)) == text.bytes + ['\n'] }

  if text.is_empty() {
    fail Mistake { line, message: "a recording can't have a blank line" }
  }

  cells = text.split(',').list()
  if cells.size != settings.size + 2 {
    fail Mistake { line, message: "expected {settings.size + 2} cells, but found {cells.size}" }
  }

  if not is_name(cells[0]) { fail bad_cell(line, "a pattern's name", cells[0]) }

  frames = parse_number(cells[1], line)
  if frames.sign() <= 0 { fail bad_cell(line, "at least one frame", cells[1]) }

  var values = List<Integer>()
  for index, cell in cells[2..] {
    invariant as_numbers(values).flat_map(value => [','] + signed_decimal(value))
      == after_commas(cells[2..][..index])

    values.push(parse_number(cell, line))
  }

  proof cells_rejoin(text, cells)
  Row { pattern: cells[0], frames: frames.magnitude, values }
}

fn parse_number(cell: Str, line: Int) -> Integer {
  claim if succeeds { signed_decimal(result.value()) == cell.bytes }
  claim every written: Integer {
    if cell == signed_decimal(written.value()) { succeeds }
  }

  number =
    Integer.parse_decimal(cell, system.no_limit) else fail bad_cell(line, "a whole number", cell)
  if number.decimal() != cell { fail bad_cell(line, "the plain form {number}", cell) }

  number
}

fn bad_cell(line: Int, wanted: Str, cell: Str) -> Mistake {
  Mistake { line, message: "expected {wanted}, but found \"{cell}\"" }
}
