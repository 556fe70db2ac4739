// Finds what happens at a frame. It goes down through the blocks that hold the frame, and picks
// each one's pass by dividing, so its work doesn't depend on how many passes there are.
import big { Integer, Nat }
import ./meaning { Show, as_numbers, play, unrolled }
import ./plan { Origin, Plan, frames_in }

// The state at a frame. Claims compare it with a `meaning.Frame`.
pub data Frame {
  pattern: Text,
  values: List<Integer>,  // of each of the plan's settings
  frames_shown: Nat,      // by this `show`, before this frame
  frames: Nat,            // of this `show` in all
  passes: List<Pass>,     // that the frame is in, outermost first
}

// `index` counts from 0.
pub data Pass { origin: Origin, index: Nat, count: Nat }

pub spec fn as_frame(frame: Frame) -> meaning.Frame {
  show = Show {
    pattern: frame.pattern,
    frames: frame.frames.value(),
    values: as_numbers(frame.values),
  }

  meaning.Frame { show, frames_shown: frame.frames_shown.value(), passes: as_passes(frame.passes) }
}

pub spec fn as_passes(passes: [Pass]) -> [meaning.Pass] {
  passes.map(pass => meaning.Pass {
    origin: pass.origin,
    index: pass.index.value(),
    count: pass.count.value(),
  })
}

// Returns none if the test has ended by then. The first frame is 0.
pub fn state_at(plan: Plan, number: Nat) -> Frame? {
  claim (result is not none) == (number.value() < unrolled(plan).size)
  claim if result is some(frame) { as_frame(frame) == unrolled(plan)[number.value()] }

  claim terminates

  if number.compare(plan.length()) >= 0 { return none }

  var block = plan.blocks.size - 1, offset = number
  var values = plan.initial_values(), passes = List<Pass>()
  prove as_numbers(values) == meaning.first_values(plan)
  loop {
    invariant 0 <= block < plan.blocks.size
    invariant offset.value() < play(plan, block, 0, as_numbers(values), as_passes(passes)).size
    invariant play(plan, block, 0, as_numbers(values), as_passes(passes))[offset.value()]
      == unrolled(plan)[number.value()]
    decreases block

    index = skip_items(plan, block, passes, edit offset, edit values)
    match plan.blocks[block].items[index] {
      :show(pattern, frames) => return Frame {
        pattern,
        values,
        frames_shown: offset,
        frames,
        passes,
      }
      :change(_) => panic("a change has no frames")
      :repeat(repeat) => {
        division = offset.div_rem(plan.blocks[repeat.body].length)
          else panic("a block that holds a frame isn't empty")
        proof meaning.frame_of_pass(
          plan,
          repeat,
          repeat.count.value(),
          as_numbers(values),
          as_passes(passes),
          division.quotient.value(),
          division.remainder.value(),
        )
        repeat.begin_pass(edit values, division.quotient)
        passes.push(Pass { origin: repeat.origin, index: division.quotient, count: repeat.count })
        block = repeat.body
        offset = division.remainder
      }
    }
  }
}

// Returns the index of the item that holds the frame at `offset`, and leaves `offset` and `values`
// as they are for that item. Only the claims use `passes`.
fn skip_items(
  plan: Plan,
  block: Size,
  passes: [Pass],
  edit offset: Nat,
  edit values: List<Integer>,
) -> Size {
  proved require block < plan.blocks.size
  proved require offset.value() < play(plan, block, 0, as_numbers(values), as_passes(passes)).size
  claim result < plan.blocks[block].items.size
  claim offset.value() < frames_in(plan.blocks, plan.blocks[block].items[result])
  claim offset.value() < play(plan, block, result, as_numbers(values), as_passes(passes)).size
  claim play(plan, block, result, as_numbers(values), as_passes(passes))[offset.value()]
    == play(plan, block, 0, as_numbers(old values), as_passes(passes))[(old offset).value()]

  for index, item in plan.blocks[block].items {
    invariant offset.value() < play(plan, block, index, as_numbers(values), as_passes(passes)).size

    prove if item is :repeat(repeat) {
      meaning.play_passes(
        plan,
        repeat,
        repeat.count.value(),
        as_numbers(values),
        as_passes(passes),
      ).size == frames_in(plan.blocks, item)
    } by {
      if item is :repeat(repeat) {
        meaning.size_of_passes(
          plan,
          repeat,
          repeat.count.value(),
          as_numbers(values),
          as_passes(passes),
        )
      }
    }

    offset = offset.checked_sub(plan.length_of(item)) else return index
    if item is :change(change) { change.apply(edit values) }
  }

  panic("the frame is within the block")
}
