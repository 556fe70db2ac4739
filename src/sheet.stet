// A recording's rows while they're being folded, and which stretches of them can be a repeat.
import big { Integer }
import ./fingerprint { Fingerprint, Fingerprints }
import ./recording { Recording, Row }

// One setting's value in one row. It's relative if a repeat around the row steps it, and then it
// can't be written with a `set`, which would give every pass the first one's value.
pub data Cell { value: Integer, is_relative: Bool }

// `count` passes of `period` rows. `ramps` has an entry for each setting, if the loop steps it.
pub data Loop { start: Int, period: Int, count: Int, ramps: List<Ramp?> }

// `first` is the first cell that steps.
pub data Ramp { first: Cell, amount: Integer }

pub fn Loop.end(self) -> Int { @start + @period * @count }

pub type Sheet {
  pub readonly settings: [Text],
  pub readonly rows: [Row],
  pub readonly fingerprints: List<Fingerprints>,  // of each row, marked for its relative cells
  relative_cells: List<Bool>,                     // row by row
}

pub fn Sheet.new(recording: Recording) -> Sheet {
  weights = List.filled_by(recording.settings.size, index => fingerprint.of_label("value {index}"))
  Sheet {
    settings: recording.settings,
    rows: recording.rows,
    fingerprints: recording.rows.map(row => row_fingerprints(row, weights)),
    relative_cells: List.filled(recording.rows.size * recording.settings.size, false),
  }
}

// The linear one is linear in the values, which may step, but not in the pattern or the frames,
// which can't.
fn row_fingerprints(row: Row, weights: [Fingerprint]) -> Fingerprints {
  var sum = fingerprint.of_label("{row.pattern},{row.frames}")
  for setting, value in row.values {
    sum = fingerprint.add(sum, fingerprint.multiply(weights[setting], fingerprint.of_number(value)))
  }

  Fingerprints { linear: sum, scrambled: fingerprint.of_label(row.line()) }
}

pub fn Sheet.is_relative(self, row: Int, setting: Int) -> Bool {
  @relative_cells[row * @settings.size + setting]
}

pub fn Sheet.cell(self, row: Int, setting: Int) -> Cell {
  Cell { value: @rows[row].values[setting], is_relative: @is_relative(row, setting) }
}

// Whether a setting has this cell in every row from `start` up to `end`.
pub fn Sheet.holds(self, cell: Cell, setting: Int, start: Int, end: Int) -> Bool {
  for row in start..end {
    if @cell(row, setting) != cell { return false }
  }

  true
}

// Returns these rows as a loop, or none if no repeat would play exactly them.
pub fn Sheet.loop_at(self, start: Int, period: Int, count: Int) -> Loop? {
  require count >= 2

  // This comes first because it's what turns a run down, and usually within a few rows. The rest
  // reads every row, and only fails if the fingerprints that found the run collided.
  found = Loop { start, period, count, ramps: try @ramps(start, period) }

  for row in start..found.end() - period {
    (this, next) = (@rows[row], @rows[row + period])
    if this.pattern != next.pattern or this.frames != next.frames { return none }
  }

  for row in start..start + period {
    for setting in 0..@settings.size {
      if not @is_steady(found, row, setting) { return none }
    }
  }

  found
}

// How much a setting rises from a row to the same row of the next pass.
fn Sheet.rise(self, row: Int, period: Int, setting: Int) -> Integer {
  @rows[row + period].values[setting].sub(@rows[row].values[setting])
}

// Returns how each setting steps from the first pass to the second, or none if a repeat can't do
// that. It has just one step and one starting point for a setting. A row can stay out of the step
// with a `set`, but not if it's relative, since that takes it out of all outer steps too.
fn Sheet.ramps(self, start: Int, period: Int) -> List<Ramp?>? {
  var ramps = List<Ramp?>.filled(@settings.size, none)
  for row in start..start + period {
    for setting, edit ramp in ramps {
      amount = @rise(row, period, setting)
      is_relative = @is_relative(row, setting)
      if amount.is_zero() and not is_relative { continue }

      if ramp is some(earlier) {
        if amount != earlier.amount or is_relative != earlier.first.is_relative { return none }
      } else {
        ramp = Ramp { first: @cell(row, setting), amount }
      }
    }
  }

  ramps.map(ramp => if ramp is some(step) and step.amount.is_zero() { none } else { ramp })
}

// Whether a cell of the first pass changes in the same way on every pass.
fn Sheet.is_steady(self, passes: Loop, first_row: Int, setting: Int) -> Bool {
  rise = @rise(first_row, passes.period, setting)
  for row in first_row..passes.end() - passes.period by passes.period {
    if @rise(row, passes.period, setting) != rise
        or @is_relative(row + passes.period, setting) != @is_relative(row, setting) {
      return false
    }
  }

  true
}

// Marks the cells that a loop steps, before its first pass is folded as its body.
pub fn Sheet.enter(edit self, passes: Loop) {
  for setting, ramp in passes.ramps {
    if ramp is none { continue }

    mark = fingerprint.of_label("relative {setting}")
    for row in passes.start..passes.start + passes.period {
      if @is_relative(row, setting) or @rise(row, passes.period, setting).is_zero() { continue }

      @relative_cells[row * @settings.size + setting] = true
      @fingerprints[row].add_mark(mark)
    }
  }
}
