// What a plan means: the list of all of its frames, with every repeat unrolled. Only claims use
// this, so the list is never built.
import big { Integer }
import ./plan { Change, Plan, Repeat, Step, frames_in }

pub spec data Frame { pattern: Text, values: List<Int> }

pub spec fn unrolled(plan: Plan) -> [Frame] {
  play(plan, plan.blocks.size - 1, 0, plan.settings.map(setting => setting.initial.value()))
}

// The frames of a block, from the item at `index` on, given the settings' values there.
pub spec fn play(plan: Plan, block: Int, index: Int, values: [Int]) -> [Frame] {
  decreases (max(block, 0), 0, max(item_count(plan, block) - index, 0))

  if not 0 <= index < item_count(plan, block) { return [] }

  match plan.blocks[block].items[index] {
    :show(pattern, frames) =>
      held(Frame { pattern, values }, frames.value()) + play(plan, block, index + 1, values)
    :change(change) => play(plan, block, index + 1, changed(values, change))
    // What follows a repeat gets the values from before it, whatever it changed.
    :repeat(repeat) =>
      play_passes(plan, repeat, repeat.count.value(), values) + play(plan, block, index + 1, values)
  }
}

// The frames of a repeat's first `count` passes.
pub spec fn play_passes(plan: Plan, repeat: Repeat, count: Int, values: [Int]) -> [Frame] {
  decreases (repeat.body, 1, max(count, 0))

  if count <= 0 { return [] }

  play_passes(plan, repeat, count - 1, values)
    + play(plan, repeat.body, 0, stepped(values, repeat.steps, count - 1))
}

pub spec fn held(frame: Frame, count: Int) -> [Frame] {
  claim result.size == max(count, 0)
  claim every each_frame in result { each_frame == frame }

  if count <= 0 { [] } else { held(frame, count - 1) + [frame] }
}

pub spec fn changed(values: [Int], change: Change) -> [Int] {
  match change {
    :set(setting, value) => replaced(values, setting, value.value())
    :add(setting, amount) => raised(values, setting, amount.value())
  }
}

// The values at the start of a pass that has `passes` others before it.
pub spec fn stepped(values: [Int], steps: [Step], passes: Int) -> [Int] {
  last = steps.last() else return values
  outer = stepped(values, steps[..steps.size - 1], passes)
  first = if last.start is some(start) {
    replaced(outer, last.setting, start.value())
  } else {
    outer
  }

  raised(first, last.setting, last.amount.value() * passes)
}

// A pass starts with the outer value of each setting that its repeat doesn't step. One that it
// steps once has risen by a step for each earlier pass, from its `from` or else its outer value.
pub proof fn value_in_pass(values: [Int], steps: [Step], passes: Int, setting: Size) {
  require setting < values.size

  spec in_pass = stepped(values, steps, passes)
  spec own_steps = steps.filter(step => step.setting == setting)
  claim in_pass.size == values.size
  claim if own_steps.is_empty() { in_pass[setting] == values[setting] }
  claim if own_steps is [step] {
    in_pass[setting] == (step.start?.value() else values[setting]) + passes * step.amount.value()
  }

  if not steps.is_empty() {
    value_in_pass(values, steps[..steps.size - 1], passes, setting)
  }
}

pub spec fn replaced(values: [Int], setting: Size, value: Int) -> [Int] {
  if setting < values.size { values.with_item_at(setting, value) } else { values }
}

pub spec fn raised(values: [Int], setting: Size, amount: Int) -> [Int] {
  if setting < values.size {
    values.with_item_at(setting, values[setting] + amount)
  } else {
    values
  }
}

pub spec fn item_count(plan: Plan, block: Int) -> Int {
  if 0 <= block < plan.blocks.size { plan.blocks[block].items.size } else { 0 }
}

pub spec fn as_numbers(values: [Integer]) -> [Int] { values.map(value => value.value()) }

// The lengths that a plan stores are those of its unrolled blocks.
pub proof fn size_of_play(plan: Plan, block: Int, index: Int, values: [Int]) {
  require 0 <= block < plan.blocks.size and 0 <= index <= item_count(plan, block)
  decreases (block, 0, item_count(plan, block) - index)
  claim play(plan, block, index, values).size
    == plan.blocks[block].items[index..].sum(item => frames_in(plan.blocks, item))

  if index < item_count(plan, block) {
    size_of_play(plan, block, index + 1, values)
    match plan.blocks[block].items[index] {
      :show(_, _) => {}
      :change(change) => size_of_play(plan, block, index + 1, changed(values, change))
      :repeat(repeat) => size_of_passes(plan, repeat, repeat.count.value(), values)
    }
  }
}

pub proof fn size_of_passes(plan: Plan, repeat: Repeat, count: Int, values: [Int]) {
  require repeat.body < plan.blocks.size and count >= 0
  decreases (repeat.body, 1, count)
  claim play_passes(plan, repeat, count, values).size
    == plan.blocks[repeat.body].length.value() * count

  if count > 0 {
    size_of_passes(plan, repeat, count - 1, values)
    size_of_play(plan, repeat.body, 0, stepped(values, repeat.steps, count - 1))
  }
}

// A frame of a repeat can be found by dividing by the length of its body.
pub proof fn frame_of_pass(
  plan: Plan,
  repeat: Repeat,
  count: Int,
  values: [Int],
  pass: Int,
  offset: Int,
) {
  require repeat.body < plan.blocks.size
  require 0 <= pass < count and 0 <= offset < plan.blocks[repeat.body].length.value()
  decreases count

  spec frames = play_passes(plan, repeat, count, values)
  spec body = play(plan, repeat.body, 0, stepped(values, repeat.steps, pass))
  spec at = plan.blocks[repeat.body].length.value() * pass + offset
  claim at < frames.size and offset < body.size and frames[at] == body[offset]

  size_of_passes(plan, repeat, count - 1, values)
  size_of_play(plan, repeat.body, 0, stepped(values, repeat.steps, pass))
  if pass < count - 1 { frame_of_pass(plan, repeat, count - 1, values, pass, offset) }
}
