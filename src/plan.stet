// A test plan: its blocks, and how long each one lasts.
//
// The blocks are kept in one list, where each refers only to earlier ones. So a named sequence is
// stored once however often it's run, and nothing has to recurse however deeply blocks nest.
import big { Integer, Nat }
import ./meaning { as_numbers }
import ./timing { Rate }

pub data Setting { name: Text, initial: Integer }

pub type Frames = Nat where not it.is_zero()

pub type Item = show(pattern: Text, frames: Frames) | change(Change) | repeat(Repeat)

// Changes a setting for the rest of its block. Here and below, a setting is given by its index.
pub type Change = set(setting: Size, value: Integer) | add(setting: Size, amount: Integer)

// Plays the block at the index `body`, `count` times. Running a named sequence is a repeat of one
// pass, and so is a plain block.
pub data Repeat {
  body: Size,
  count: Nat,
  steps: List<Step> = [],
  origin: Origin = :plain_block,
  skipped: Nat = Nat.zero(),  // earlier passes that a window cut off, whose steps still count
}

// Each pass starts with this setting `amount` higher than the pass before it did. The first has
// the value `start`, or else the one from outside the repeat.
pub data Step { setting: Size, start: Integer?, amount: Integer }

// How the user wrote a Repeat.
pub type Origin = repeat(line: Int) | run(line: Int, name: Text) | plain_block

pub data Block { items: List<Item>, length: Nat }

// The last block is the whole test.
pub type Plan {
  pub rate: Rate? = none,
  pub readonly settings: List<Setting> = [],
  pub readonly blocks: List<Block>,
} where blocks.size > 0
  claim every index, block in @blocks {
    every item in block.items { refers_below(item, index) }
  }
  claim every block in @blocks {
    block.length.value() == block.items.sum(item => frames_in(@blocks, item))
  }

pub spec fn refers_below(item: Item, index: Int) -> Bool {
  if item is :repeat(repeat) { repeat.body < index } else { true }
}

// An item's length, going by the lengths that the blocks store.
pub spec fn frames_in(blocks: [Block], item: Item) -> Int {
  claim result >= 0

  match item {
    :show(_, frames) => frames.value()
    :change(_) => 0
    :repeat(repeat) => if repeat.body < blocks.size {
      blocks[repeat.body].length.value() * repeat.count.value()
    } else {
      0
    }
  }
}

// Returns a test with no frames.
pub fn Plan.new() -> Plan { Plan { blocks: [Block { items: [], length: Nat.zero() }] } }

// Adds a setting, and returns its index.
pub fn Plan.add_setting(edit self, take setting: Setting) -> Size {
  @settings.push(setting)
  @settings.size - 1
}

// Adds a block, which may repeat any earlier one, and returns its index.
pub fn Plan.add_block(edit self, take items: List<Item>) -> Size {
  claim @blocks.size == (old @blocks).size + 1 and @blocks[..result] == old @blocks
  claim result == @blocks.size - 1 and @blocks[result].items == items
  claim every item in items { refers_below(item, result) }

  var length = Nat.zero()
  for index, item in items {
    invariant length.value() == items[..index].sum(each_item => frames_in(@blocks, each_item))
    invariant every done in items[..index] { refers_below(done, @blocks.size) }

    length = length.add(@length_of(item))
  }

  @blocks.push(Block { items, length })
  @blocks.size - 1
}

// Returns the number of frames in the whole test.
pub fn Plan.length(self) -> Nat {
  claim result.value() == meaning.unrolled(self).size

  proof meaning.size_of_play(self, @blocks.size - 1, 0, meaning.first_values(self), [])
  @blocks[@blocks.size - 1].length
}

pub fn Plan.initial_values(self) -> List<Integer> { @settings.map(setting => setting.initial) }

pub fn Plan.length_of(self, item: Item) -> Nat {
  claim result.value() == frames_in(@blocks, item)
  claim refers_below(item, @blocks.size)

  match item {
    :show(_, frames) => frames
    :change(_) => Nat.zero()
    :repeat(repeat) => @blocks[repeat.body].length.mul(repeat.count)
  }
}

pub fn Change.apply(self, edit values: List<Integer>) {
  claim as_numbers(values) == meaning.changed(as_numbers(old values), self)

  match self {
    :set(setting, value) => values[setting] = value
    :add(setting, amount) => values[setting] = values[setting].add(amount)
  }
}

// Turns the values from outside the repeat into those of a pass that has `passes` others before it.
pub fn Repeat.begin_pass(self, edit values: List<Integer>, passes: Nat) {
  claim as_numbers(values) == meaning.in_pass(as_numbers(old values), self, passes.value())

  times = @skipped.add(passes).to_integer()
  for index, step in @steps {
    invariant as_numbers(values)
      == meaning.stepped(as_numbers(old values), @steps[..index], times.value())

    if step.start is some(start) { values[step.setting] = start }
    if not times.is_zero() {
      values[step.setting] = values[step.setting].add(step.amount.mul(times))
    }
  }
}

test "a length is exact far beyond 64 bits" {
  var plan = Plan.new()
  expect plan.length().is_zero()

  var body = plan.add_block([:show("red", Nat.from_u64(2)), :show("rest", Nat.from_u64(1))])
  for _ in 0..10 {
    body = plan.add_block([:repeat(Repeat { body, count: Nat.from_u64(1000) })])
  }

  expect "{plan.length()}" == "3" + "000".repeat(10)
}
