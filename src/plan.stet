// A test plan: its blocks, and how long each one lasts.
//
// The blocks are kept in one list, where each refers only to earlier ones. So a named sequence is
// stored once however often it's run, and nothing has to recurse however deeply blocks nest.
import big { Nat }

pub type Item = show(pattern: Text, frames: Nat) | repeat(Repeat)

// Plays the block at the index `body`, `count` times. Running a named sequence is a repeat of one
// pass.
pub data Repeat { body: Size, count: Nat }

pub data Block { items: List<Item>, length: Nat }

// The last block is the whole test.
pub type Plan { pub readonly blocks: List<Block> } where blocks.size > 0

// Returns a test with no frames.
pub fn Plan.new() -> Plan { Plan { blocks: [Block { items: [], length: Nat.zero() }] } }

// Adds a block, which may repeat any earlier one, and returns its index.
pub fn Plan.add_block(edit self, take items: List<Item>) -> Size {
  var length = Nat.zero()
  for item in items { length = length.add(@length_of(item)) }

  @blocks.push(Block { items, length })
  @blocks.size - 1
}

// Returns the number of frames in the whole test.
pub fn Plan.length(self) -> Nat { @blocks[@blocks.size - 1].length }

fn Plan.length_of(self, item: Item) -> Nat {
  match item {
    :show(_, frames) => frames
    :repeat(repeat) => @blocks[repeat.body].length.mul(repeat.count)
  }
}

test "a length is exact far beyond 64 bits" {
  var plan = Plan.new()
  expect plan.length().is_zero()

  var body = plan.add_block([:show("red", Nat.from_u64(2)), :show("rest", Nat.from_u64(1))])
  for _ in 0..10 {
    body = plan.add_block([:repeat(Repeat { body, count: Nat.from_u64(1000) })])
  }

  expect "{plan.length()}" == "3" + "000".repeat(10)
}
