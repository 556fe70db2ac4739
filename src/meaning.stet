// What a plan means: the list of all of its frames, with every repeat unrolled. Only claims use
// this, so the list is never built.
import big { Integer }
import ./plan { Change, Item, Origin, Plan, Repeat, Step, frames_in }

// One play of a `show` statement.
pub spec data Show { pattern: Text, frames: Int, values: List<Int> }

// `index` counts from 0.
pub spec data Pass { origin: Origin, index: Int, count: Int }

// A frame comes after `frames_shown` others of its show, and is inside `passes`, outermost first.
pub spec data Frame { show: Show, frames_shown: Int, passes: List<Pass> }

pub spec fn unrolled(plan: Plan) -> [Frame] {
  play(plan, plan.blocks.size - 1, 0, first_values(plan), [])
}

// What the panel goes through in a frame, wherever in the file that comes from.
pub spec data State { pattern: Text, values: List<Int> }

pub spec fn states(frames: [Frame]) -> [State] {
  frames.map(frame => State { pattern: frame.show.pattern, values: frame.show.values })
}

pub spec fn first_values(plan: Plan) -> [Int] {
  plan.settings.map(setting => setting.initial.value())
}

// The frames of a block, from the item at `index` on, given the settings' values there and the
// passes that the block is inside.
pub spec fn play(plan: Plan, block: Int, index: Int, values: [Int], passes: [Pass]) -> [Frame] {
  decreases (max(block, 0), 0, max(item_count(plan, block) - index, 0))
  claim every frame in result { frame.passes.size >= passes.size }

  if not 0 <= index < item_count(plan, block) { return [] }

  match plan.blocks[block].items[index] {
    :show(pattern, frames) => held(
      Show { pattern, frames: frames.value(), values },
      passes,
      frames.value(),
    ) + play(plan, block, index + 1, values, passes)
    :change(change) => play(plan, block, index + 1, changed(values, change), passes)
    // What follows a repeat gets the values from before it, whatever it changed.
    :repeat(repeat) => play_passes(plan, repeat, repeat.count.value(), values, passes)
      + play(plan, block, index + 1, values, passes)
  }
}

// The frames of a repeat's first `count` passes.
pub spec fn play_passes(
  plan: Plan,
  repeat: Repeat,
  count: Int,
  values: [Int],
  passes: [Pass],
) -> [Frame] {
  decreases (repeat.body, 1, max(count, 0))
  claim every frame in result { frame.passes.size > passes.size }

  if count <= 0 { return [] }

  play_passes(plan, repeat, count - 1, values, passes) + play(
    plan,
    repeat.body,
    0,
    in_pass(values, repeat, count - 1),
    inside(passes, repeat, count - 1),
  )
}

pub spec fn inside(passes: [Pass], repeat: Repeat, index: Int) -> [Pass] {
  passes + [Pass { origin: repeat.origin, index, count: repeat.count.value() }]
}

// The first `count` frames of a show.
pub spec fn held(show: Show, passes: [Pass], count: Int) -> [Frame] {
  claim result.size == max(count, 0)
  claim every frames_shown, frame in result { frame == Frame { show, frames_shown, passes } }

  if count <= 0 { return [] }

  held(show, passes, count - 1) + [Frame { show, frames_shown: count - 1, passes }]
}

pub spec fn changed(values: [Int], change: Change) -> [Int] {
  match change {
    :set(setting, value) => replaced(values, setting, value.value())
    :add(setting, amount) => raised(values, setting, amount.value())
  }
}

// The values at the start of a repeat's pass. A repeat that's read from a file has skipped none.
pub spec fn in_pass(values: [Int], repeat: Repeat, index: Int) -> [Int] {
  stepped(values, repeat.steps, repeat.skipped.value() + index)
}

// The values at the start of a pass that has `passes` others before it.
pub spec fn stepped(values: [Int], steps: [Step], passes: Int) -> [Int] {
  last = steps.last() else return values
  outer = stepped(values, steps[..steps.size - 1], passes)
  first = if last.start is some(start) {
    replaced(outer, last.setting, start.value())
  } else {
    outer
  }

  raised(first, last.setting, last.amount.value() * passes)
}

// A pass starts with the outer value of each setting that its repeat doesn't step. One that it
// steps once has risen by a step for each earlier pass, from its `from` or else its outer value.
pub proof fn value_in_pass(values: [Int], steps: [Step], passes: Int, setting: Size) {
  require setting < values.size

  spec at_start = stepped(values, steps, passes)
  spec own_steps = steps.filter(step => step.setting == setting)
  claim at_start.size == values.size
  claim if own_steps.is_empty() { at_start[setting] == values[setting] }
  claim if own_steps is [step] {
    at_start[setting] == (step.start?.value() else values[setting]) + passes * step.amount.value()
  }

  if not steps.is_empty() {
    value_in_pass(values, steps[..steps.size - 1], passes, setting)
  }
}

pub spec fn replaced(values: [Int], setting: Size, value: Int) -> [Int] {
  if setting < values.size { values.with_item_at(setting, value) } else { values }
}

pub spec fn raised(values: [Int], setting: Size, amount: Int) -> [Int] {
  if setting < values.size {
    values.with_item_at(setting, values[setting] + amount)
  } else {
    values
  }
}

pub spec fn item_count(plan: Plan, block: Int) -> Int {
  if 0 <= block < plan.blocks.size { plan.blocks[block].items.size } else { 0 }
}

pub spec fn as_numbers(values: [Integer]) -> [Int] { values.map(value => value.value()) }

// Nothing that's done in an inner block leaks out. If a block doesn't change a setting itself, then
// each frame that it shows itself has the value that the block began with.
pub proof fn inner_changes_stay_inside(
  plan: Plan,
  block: Int,
  index: Int,
  values: [Int],
  passes: [Pass],
  setting: Size,
) {
  require 0 <= block < plan.blocks.size and index >= 0 and setting < values.size
  require every item in plan.blocks[block].items {
    if item is :change(:set(other, _) | :add(other, _)) { other != setting }
  }

  decreases max(item_count(plan, block) - index, 0)
  claim every frame in play(plan, block, index, values, passes) {
    if frame.passes.size == passes.size { frame.show.values.get(setting) == values[setting] }
  }

  if index < item_count(plan, block) {
    inner_changes_stay_inside(plan, block, index + 1, values, passes, setting)
    match plan.blocks[block].items[index] {
      :show(_, _) => {}
      :change(change) =>
        inner_changes_stay_inside(plan, block, index + 1, changed(values, change), passes, setting)
      :repeat(_) => {}
    }
  }
}

// The values after these items, going by their own `set` and `add` alone. It never looks inside a
// repeat, a run or an inner block.
pub spec fn after_own_changes(values: [Int], items: [Item]) -> [Int] {
  first = items.first() else return values
  after_own_changes(
    if first is :change(change) { changed(values, change) } else { values },
    items[1..],
  )
}

// The same holds if the block does change the setting, and for the inner blocks that come later:
// from any `later` item on, a block plays just as if only its own changes had come before.
pub proof fn outer_values_return(
  plan: Plan,
  block: Int,
  index: Int,
  later: Int,
  values: [Int],
  passes: [Pass],
) {
  require 0 <= block < plan.blocks.size and 0 <= index <= later <= item_count(plan, block)
  decreases later - index

  spec own_values = after_own_changes(values, plan.blocks[block].items[index..later])
  spec frames = play(plan, block, index, values, passes)
  spec rest = play(plan, block, later, own_values, passes)
  claim rest.size <= frames.size and frames[frames.size - rest.size..] == rest

  if index < later {
    match plan.blocks[block].items[index] {
      :change(change) =>
        outer_values_return(plan, block, index + 1, later, changed(values, change), passes)
      :show(_, _) | :repeat(_) => outer_values_return(plan, block, index + 1, later, values, passes)
    }
  }
}

// The lengths that a plan stores are those of its unrolled blocks.
pub proof fn size_of_play(plan: Plan, block: Int, index: Int, values: [Int], passes: [Pass]) {
  require 0 <= block < plan.blocks.size and 0 <= index <= item_count(plan, block)
  decreases (block, 0, item_count(plan, block) - index)
  claim play(plan, block, index, values, passes).size
    == plan.blocks[block].items[index..].sum(item => frames_in(plan.blocks, item))

  if index < item_count(plan, block) {
    size_of_play(plan, block, index + 1, values, passes)
    match plan.blocks[block].items[index] {
      :show(_, _) => {}
      :change(change) => size_of_play(plan, block, index + 1, changed(values, change), passes)
      :repeat(repeat) => size_of_passes(plan, repeat, repeat.count.value(), values, passes)
    }
  }
}

pub proof fn size_of_passes(plan: Plan, repeat: Repeat, count: Int, values: [Int], passes: [Pass]) {
  require repeat.body < plan.blocks.size and count >= 0
  decreases (repeat.body, 1, count)
  claim play_passes(plan, repeat, count, values, passes).size
    == plan.blocks[repeat.body].length.value() * count

  if count > 0 {
    size_of_passes(plan, repeat, count - 1, values, passes)
    size_of_play(
      plan,
      repeat.body,
      0,
      in_pass(values, repeat, count - 1),
      inside(passes, repeat, count - 1),
    )
  }
}

// A frame of a repeat can be found by dividing by the length of its body.
pub proof fn frame_of_pass(
  plan: Plan,
  repeat: Repeat,
  count: Int,
  values: [Int],
  passes: [Pass],
  pass: Int,
  offset: Int,
) {
  require repeat.body < plan.blocks.size
  require 0 <= pass < count and 0 <= offset < plan.blocks[repeat.body].length.value()
  decreases count

  spec frames = play_passes(plan, repeat, count, values, passes)
  spec body =
    play(plan, repeat.body, 0, in_pass(values, repeat, pass), inside(passes, repeat, pass))
  spec at = plan.blocks[repeat.body].length.value() * pass + offset
  claim at < frames.size and offset < body.size and frames[at] == body[offset]

  size_of_passes(plan, repeat, count - 1, values, passes)
  size_of_play(plan, repeat.body, 0, in_pass(values, repeat, pass), inside(passes, repeat, pass))
  if pass < count - 1 {
    frame_of_pass(plan, repeat, count - 1, values, passes, pass, offset)
  }
}
