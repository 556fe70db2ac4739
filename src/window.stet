// Cuts a window out of a test. The result is a plan too, so whatever reports on a whole test can
// report on a window. Only the blocks that hold one of its two edges are rewritten.
part proofs/window, proofs/window_path, proofs/window_states

import big { Nat }
import ./meaning { State, after_own_changes, first_values, states, unrolled }
import ./plan { Block, Frames, Item, Plan, Repeat, Step, frames_in, refers_below }

const one = Nat.from_u64(1)

// What's kept of a test that's cut at a frame. That frame is the first of the tail.
type Side = head | tail

// The item that holds a frame, and how many of its passes are over by then, or else of its frames.
data Place { block: Size, index: Size, done: Nat }

// Returns a test that plays just the frames from `start` up to, but not including, `end`.
pub fn between(take plan: Plan, start: Nat, end: Nat) -> Plan {
  require start.compare(end) <= 0 and end.compare(plan.length()) <= 0
  claim states(unrolled(result)) == states(unrolled(old plan))[start.value()..end.value()]
  claim result.rate == (old plan).rate and result.settings == (old plan).settings

  if end.compare(plan.length()) < 0 { cut(edit plan, end, :head) }
  if start.compare(end) == 0 {
    _ = plan.add_block([])
  } else if not start.is_zero() {
    cut(edit plan, start, :tail)
  }

  plan
}

// Windows that meet play the window that spans them, with no frame lost or played twice.
pub proof fn windows_that_meet_add_up(plan: Plan, start: Nat, middle: Nat, end: Nat) {
  require start.value() <= middle.value() <= end.value() <= unrolled(plan).size
  claim if between(plan, start, middle) returns first
      and between(plan, middle, end) returns second
      and between(plan, start, end) returns both {
    states(unrolled(first)) + states(unrolled(second)) == states(unrolled(both))
  }
}

// Adds a cut copy of each block that holds the frame, from the innermost out. So the last is the
// new whole test.
fn cut(edit plan: Plan, frame: Nat, side: Side) {
  claim states(unrolled(plan)) == side_of(states(unrolled(old plan)), frame.value(), side)
  claim plan.rate == (old plan).rate and plan.settings == (old plan).settings

  spec whole = plan
  path = path_to(plan, frame)
  for at, place in reverse path {
    invariant plan.rate == whole.rate and plan.settings == whole.settings
    invariant extends(plan.blocks, whole.blocks)
    invariant at == path.size or is_cut_at(whole, plan.blocks, path, at, side)

    spec before = plan.blocks
    items = plan.blocks[place.block].items
    middle = cut_item(items[place.index], place.done, plan.blocks.size - 1, side)
    spec item_side = middle
    kept = match side {
      :head => items[..place.index] + middle
      // A change that was made before the cut still holds after it.
      :tail =>
        items[..place.index].filter(item => item is :change(_)) + middle + items[place.index + 1..]
    }

    _ = plan.add_block(kept)
    proof cut_one_more(whole, before, plan.blocks, path, at, side, item_side)
  }

  proof states_of_test(whole)
  proof states_of_test(plan)
}

// Returns one side of an item. If it's a repeat, `cut_body` is that side of the pass that's cut.
fn cut_item(item: Item, done: Nat, cut_body: Size, side: Side) -> List<Item> {
  claim is_side_of(result, item, done.value(), cut_body, side)

  match item {
    :show(pattern, frames) => {
      kept = Frames.of(if side is :head { done } else { minus(frames, done) }) else return []
      [:show(pattern, kept)]
    }
    :change(_) => panic("a change has no frames")
    :repeat(repeat) => {
      cut_pass = passes_of(Repeat { ..repeat, body: cut_body }, done, one)
      next = done.add(one)
      match side {
        :head => [passes_of(repeat, Nat.zero(), done), cut_pass]
        :tail => [cut_pass, passes_of(repeat, next, minus(repeat.count, next))]
      }
    }
  }
}

fn passes_of(repeat: Repeat, first: Nat, count: Nat) -> Item {
  :repeat(Repeat { ..repeat, count, skipped: repeat.skipped.add(first) })
}

// Returns a frame's place in each block that holds it, outermost first.
fn path_to(plan: Plan, frame: Nat) -> List<Place> {
  claim is_path(plan, result) and frames_before(plan, result) == frame.value()

  var path = List<Place>(), block = plan.blocks.size - 1, offset = frame
  loop {
    invariant 0 <= block < plan.blocks.size and leads_to(plan, path, block)
    invariant frames_before(plan, path) + offset.value() == frame.value()

    index = skip_items(plan, block, edit offset)
    :repeat(repeat) = plan.blocks[block].items[index] else {
      path.push(Place { block, index, done: offset })
      return path
    }

    division = offset.div_rem(plan.blocks[repeat.body].length)
      else panic("a block that holds a frame isn't empty")
    path.push(Place { block, index, done: division.quotient })
    block = repeat.body
    offset = division.remainder
  }
}

// Returns the index of the item that holds the frame at `offset`, and makes that an offset in it.
fn skip_items(plan: Plan, block: Size, edit offset: Nat) -> Size {
  proved require block < plan.blocks.size

  spec items = plan.blocks[block].items
  claim result < items.size and offset.value() < frames_in(plan.blocks, items[result])
  claim total_length(plan, items[..result]) + offset.value() == (old offset).value()

  for index, item in plan.blocks[block].items {
    offset = offset.checked_sub(plan.length_of(item)) else return index
  }

  panic("the frame is within the block")
}

fn minus(whole: Nat, part: Nat) -> Nat {
  whole.checked_sub(part) else panic("a cut is within its item")
}
