// A repeat as a split sees it. Only the columns matter, which are the settings that it's split by.
import big { Integer, Nat }
import /src/plan { Change, Repeat }

const one = Nat.from_u64(1)

// A block's index in the plan.
pub type BlockId = distinct Int

// Each column's position, by its setting.
pub type Columns = Map<Size, Size>

// The columns' values at some point in a block's tallied play. Each takes at least `others` other
// values there in other plays, and that's zero only if it takes none.
pub data Point { values: List<Integer>, others: List<Nat> }

// A column that has the same value in every play needs no tallies of its own.
pub fn Point.moves(self) -> List<Bool> { @others.map(count => not count.is_zero()) }

pub fn Point.apply(edit self, change: Change, columns: Columns) {
  match change {
    :set(setting, value) => if columns.get(setting) is some(column) {
      @values[column] = value
      @others[column] = Nat.zero()
    }
    :add(setting, amount) => if columns.get(setting) is some(column) {
      @values[column] = @values[column].add(amount)
    }
  }
}

// A use of the block `body` is a repeat of it, whose frames go to the tallies of the block `owner`.
// `first_pass` is a point in the owner, and not in the body. If no column steps, the use has one
// pass, and the repeat's passes are copies of it.
pub data Use {
  owner: BlockId,
  body: BlockId,
  first_pass: Point,
  passes: Nat,
  stride: List<Integer>,
}

pub fn Use.new(repeat: Repeat, owner: BlockId, outside: Point, columns: Columns) -> Use {
  var first_pass = outside, stride = List.filled(columns.size, Integer.from_int(0))
  skipped = repeat.skipped.to_integer()
  for step in repeat.steps {
    column = columns.get(step.setting) else continue
    if step.start is some(start) { first_pass.apply(:set(step.setting, start), columns) }
    first_pass.apply(:add(step.setting, step.amount.mul(skipped)), columns)
    if repeat.count != one { stride[column] = step.amount }
  }

  passes = if stride.all(amount => amount.is_zero()) { one } else { repeat.count }
  Use { owner, body: BlockId(repeat.body), first_pass, passes, stride }
}

pub fn Use.is_ramp(self) -> Bool { @passes != one }

// Widens the start of a block to allow for the values that this use of it starts it with.
pub fn Point.add_starts(edit self, use: Use) {
  later_passes = use.passes.checked_sub(one) else panic("a repeat that's played has a pass")
  for column, edit others in @others {
    // However the passes overlap, each one reaches a value beyond all those before it.
    var found = use.first_pass.others[column]
    if not use.stride[column].is_zero() { found = found.add(later_passes) }
    if found.is_zero() and use.first_pass.values[column] != @values[column] { found = one }

    if found.compare(others) > 0 { others = found }
  }
}
