// Turns a flat recording into nested repeats.
import big { Integer }
import ./expand
import ./loops
import ./outline { Statement, Step, WrittenRate }
import ./parser
import ./recording { Recording, as_csv, as_show }
import ./sheet { Cell, Loop, Sheet }

// Takes the text of a recording, and returns that of a sequence file. With a rate, its lengths are
// written as times.
pub fn fold(csv: Str, rate: WrittenRate? = none) -> Text {
  claim if succeeds {
    parser.parse(result) returns plan
      and expand.expansion(plan) == recording.with_plain_line_ends(csv)
  }

  recorded = recording.parse(csv)
  text = propose(recorded, rate)
  if not expands_to(text, recorded) { panic("the folded sequence doesn't match the recording") }

  text
}

// Reads and plays the text just as the expand command would.
fn expands_to(text: Str, recording: Recording) -> Bool {
  claim if result {
    parser.parse(text) returns plan and expand.expansion(plan) == as_csv(recording)
  }

  plan = parser.parse(text) catch _ { return false }
  if plan.settings.map(setting => setting.name) != recording.settings { return false }

  var player = expand.Player(plan)
  for index, row in recording.rows {
    invariant expand.shows(plan)
      == recording.rows[..index].map(done => as_show(done)) + player.remaining()

    if player.next() != row { return false }
  }

  player.next() is none
}

fn propose(recording: Recording, rate: WrittenRate?) -> Text {
  // With no rows, any values will do.
  initial_values =
    recording.rows.first()?.values else List.filled(recording.settings.size, Integer.from_int(0))
  cells = initial_values.map(value => Cell { value, is_relative: false })
  var sheet = Sheet(recording)
  statements = fold_block(edit sheet, 0, recording.rows.size, cells)
  outline.write(recording.settings, initial_values, statements, rate)
}

// A block that's being written.
type Block {
  statements: List<Statement> = [],
  current: List<Cell>,        // what each setting is after those statements
  relative_until: List<Int>,  // for each setting, the row after the last one where it's relative
}

// A loop's body has at most half of its rows, so this recursion is shallow.
fn fold_block(edit sheet: Sheet, start: Int, end: Int, take outer: List<Cell>) -> List<Statement> {
  var block = Block { current: outer, relative_until: List.filled(sheet.settings.size, start) }
  for row in start..end {
    for setting in 0..sheet.settings.size {
      if sheet.is_relative(row, setting) { block.relative_until[setting] = row + 1 }
    }
  }

  var next_row = start
  for passes in loops.choose(sheet, start, end) {
    for row in next_row..passes.start { block.add_row(sheet, row) }
    block.add_loop(edit sheet, passes)
    next_row = passes.end()
  }

  for row in next_row..end { block.add_row(sheet, row) }

  block.statements
}

fn Block.add_row(edit self, sheet: Sheet, row: Int) {
  var scoped = List<Statement>()
  for setting, name in sheet.settings {
    cell = sheet.cell(row, setting)
    if @can_change(setting, cell, row) {
      @change(setting, name, cell)
    } else {
      scoped.push(:set(name, cell.value))
    }
  }

  show: Statement = :show(sheet.rows[row].pattern, sheet.rows[row].frames)
  @statements.push(if scoped.is_empty() { show } else { :block(scoped + [show]) })
}

fn Block.add_loop(edit self, edit sheet: Sheet, passes: Loop) {
  body_end = passes.start + passes.period
  var steps = List<Step>(), inner = List<Cell>()
  for setting, name in sheet.settings {
    if passes.ramps[setting] is some(ramp) {
      if ramp.first.is_relative { @change(setting, name, ramp.first) }
      start = if ramp.first.is_relative { none } else { some(ramp.first.value) }
      steps.push(Step { setting: name, start, amount: ramp.amount })
      inner.push(Cell { value: ramp.first.value, is_relative: true })
    } else {
      // A value that holds for the whole loop reads best above it.
      cell = sheet.cell(passes.start, setting)
      is_constant = sheet.holds(cell, setting, passes.start, body_end)
      if is_constant and @can_change(setting, cell, passes.start) { @change(setting, name, cell) }
      inner.push(@current[setting])
    }
  }

  sheet.enter(passes)
  body = fold_block(edit sheet, passes.start, body_end, inner)
  @statements.push(:repeat(passes.count, steps, body))
}

// A `set` loses the stepped value for the rest of the block, which a later row may still need.
fn Block.can_change(self, setting: Int, cell: Cell, row: Int) -> Bool {
  cell.is_relative or @relative_until[setting] <= row
}

fn Block.change(edit self, setting: Int, name: Str, cell: Cell) {
  if @current[setting] == cell { return }

  @statements.push(
    if cell.is_relative {
      :add(name, cell.value.sub(@current[setting].value))
    } else {
      :set(name, cell.value)
    }
  )
  @current[setting] = cell
}
