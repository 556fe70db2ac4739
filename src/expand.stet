// Plays a plan from its start. This is the only code that unrolls repeats.
import big { Integer, Nat }
import ./plan { Plan, Repeat }
import ./recording { Row }

// A repeat that's being played.
type Level {
  repeat: Repeat,
  outer_values: List<Integer>,
  pass: Nat = Nat.zero(),
  next_item: Size = 0,
}

// Passes the recording's lines to `add` one by one, so that a test of any length can be streamed.
pub fn write_recording<E>(plan: Plan, add: fn([u8]) fails E) {
  add(recording.header_line(plan.settings.map(setting => setting.name)))
  each_row(plan, row => add(row.line()))
}

// Visits a row for each `show` that's played, in order.
pub fn each_row<E>(plan: Plan, visit: fn(Row) fails E) {
  one = Nat.from_u64(1)
  var values = plan.initial_values()
  whole_test = Repeat { body: plan.blocks.size - 1, count: one }
  var levels: List<Level> = [Level { repeat: whole_test, outer_values: values }]
  while not levels.is_empty() {
    edit level = levels[levels.size - 1]
    item = plan.blocks[level.repeat.body].items.get(level.next_item) else {
      values = level.outer_values
      level.pass = level.pass.add(one)
      level.next_item = 0
      if level.pass == level.repeat.count {
        _ = levels.pop()
      } else {
        level.repeat.begin_pass(edit values, level.pass)
      }

      continue
    }

    level.next_item += 1
    match item {
      :show(pattern, frames) => visit(Row { pattern, frames, values: copy values })
      :change(change) => change.apply(edit values)
      // A repeat with no frames is skipped, since it may still have any number of passes.
      :repeat(repeat) => if not plan.length_of(item).is_zero() {
        levels.push(Level { repeat, outer_values: values })
        repeat.begin_pass(edit values, Nat.zero())
      }
    }
  }
}
