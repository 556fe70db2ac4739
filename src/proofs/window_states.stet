// The states that blocks, items and passes play. These are steps 1 and 2 of proofs/window.stet.
part of window

// The states of one play of a block. Unlike `play`, it only looks at the blocks up to that one, so
// adding more doesn't change it.
spec fn of_block(blocks: [Block], block: Int, values: [Int]) -> [State] {
  decreases (blocks.size, 0, 0)

  if 0 <= block < blocks.size { of_items(blocks[..block], blocks[block].items, values) } else { [] }
}

spec fn of_items(blocks: [Block], items: [Item], values: [Int]) -> [State] {
  decreases (blocks.size, 3, items.size)

  first = items.first() else return []
  next_values = if first is :change(change) { meaning.changed(values, change) } else { values }
  of_item(blocks, first, values) + of_items(blocks, items[1..], next_values)
}

spec fn of_item(blocks: [Block], item: Item, values: [Int]) -> [State] {
  decreases (blocks.size, 2, 0)

  match item {
    :show(pattern, frames) => copies(State { pattern, values }, frames.value())
    :change(_) => []
    :repeat(repeat) => of_passes(
      blocks,
      repeat.body,
      repeat.steps,
      repeat.skipped.value(),
      repeat.count.value(),
      values,
    )
  }
}

spec fn of_passes(
  blocks: [Block],
  body: Int,
  steps: [Step],
  first: Int,
  count: Int,
  values: [Int],
) -> [State] {
  decreases (blocks.size, 1, max(count, 0))

  if count <= 0 { return [] }

  of_passes(blocks, body, steps, first, count - 1, values)
    + of_block(blocks, body, meaning.stepped(values, steps, first + count - 1))
}

spec fn copies(state: State, count: Int) -> [State] {
  claim result.size == max(count, 0)
  claim every each_state in result { each_state == state }

  if count <= 0 { [] } else { copies(state, count - 1) + [state] }
}

spec fn extends(blocks: [Block], earlier: [Block]) -> Bool {
  earlier.size <= blocks.size and blocks[..earlier.size] == earlier
}

spec fn total_length(plan: Plan, items: [Item]) -> Int {
  items.sum(item => frames_in(plan.blocks, item))
}

proof fn states_of_test(plan: Plan) {
  claim states(unrolled(plan)) == of_block(plan.blocks, plan.blocks.size - 1, first_values(plan))

  states_of_play(plan, plan.blocks.size - 1, 0, first_values(plan), [])
}

proof fn states_of_play(plan: Plan, block: Int, index: Int, values: [Int], passes: [meaning.Pass]) {
  require 0 <= block < plan.blocks.size and 0 <= index <= plan.blocks[block].items.size
  decreases (block, 0, plan.blocks[block].items.size - index)
  claim states(meaning.play(plan, block, index, values, passes))
    == of_items(plan.blocks[..block], plan.blocks[block].items[index..], values)

  if index < plan.blocks[block].items.size {
    states_of_play(plan, block, index + 1, values, passes)
    match plan.blocks[block].items[index] {
      :show(pattern, frames) => prove states(meaning.held(meaning.Show { pattern, frames: frames.value(), values }, passes, frames.value())) == copies(State { pattern, values }, frames.value())
      :change(change) =>
        states_of_play(plan, block, index + 1, meaning.changed(values, change), passes)
      :repeat(repeat) => {
        states_of_passes(plan, repeat, repeat.count.value(), values, passes)
        same_passes(
          plan.blocks,
          plan.blocks[..block],
          repeat.body,
          repeat.steps,
          repeat.skipped.value(),
          repeat.count.value(),
          values,
        )
      }
    }
  }
}

proof fn states_of_passes(
  plan: Plan,
  repeat: Repeat,
  count: Int,
  values: [Int],
  passes: [meaning.Pass],
) {
  require repeat.body < plan.blocks.size and count >= 0
  decreases (repeat.body, 1, count)
  claim states(meaning.play_passes(plan, repeat, count, values, passes))
    == of_passes(plan.blocks, repeat.body, repeat.steps, repeat.skipped.value(), count, values)

  if count > 0 {
    states_of_passes(plan, repeat, count - 1, values, passes)
    states_of_play(
      plan,
      repeat.body,
      0,
      meaning.in_pass(values, repeat, count - 1),
      meaning.inside(passes, repeat, count - 1),
    )
  }
}

// Later blocks make no difference to passes of an earlier one.
proof fn same_passes(
  blocks: [Block],
  earlier: [Block],
  body: Int,
  steps: [Step],
  first: Int,
  count: Int,
  values: [Int],
) {
  require extends(blocks, earlier) and 0 <= body < earlier.size
  decreases max(count, 0)
  claim of_passes(blocks, body, steps, first, count, values)
    == of_passes(earlier, body, steps, first, count, values)

  if count > 0 {
    same_passes(blocks, earlier, body, steps, first, count - 1, values)
  }
}

proof fn same_items(blocks: [Block], earlier: [Block], items: [Item], values: [Int]) {
  require extends(blocks, earlier) and every item in items { refers_below(item, earlier.size) }
  decreases items.size
  claim of_items(blocks, items, values) == of_items(earlier, items, values)

  if items.first() is some(first) {
    same_items(
      blocks,
      earlier,
      items[1..],
      if first is :change(change) { meaning.changed(values, change) } else { values },
    )
    if first is :repeat(repeat) {
      same_passes(
        blocks,
        earlier,
        repeat.body,
        repeat.steps,
        repeat.skipped.value(),
        repeat.count.value(),
        values,
      )
    }
  }
}

proof fn joined_items(blocks: [Block], items: [Item], more: [Item], values: [Int]) {
  decreases items.size
  claim of_items(blocks, items + more, values)
    == of_items(blocks, items, values) + of_items(blocks, more, after_own_changes(values, items))

  if items.first() is some(first) {
    joined_items(
      blocks,
      items[1..],
      more,
      if first is :change(change) { meaning.changed(values, change) } else { values },
    )
  }
}

proof fn joined_passes(
  blocks: [Block],
  body: Int,
  steps: [Step],
  first: Int,
  count: Int,
  more: Int,
  values: [Int],
) {
  require count >= 0 and more >= 0
  decreases more
  claim of_passes(blocks, body, steps, first, count + more, values)
    == of_passes(blocks, body, steps, first, count, values)
      + of_passes(blocks, body, steps, first + count, more, values)

  if more > 0 {
    joined_passes(blocks, body, steps, first, count, more - 1, values)
  }
}

// The changes that a tail keeps from before the cut play nothing, and leave the same values.
proof fn only_changes(blocks: [Block], items: [Item], values: [Int]) {
  decreases items.size

  spec changes = items.filter(item => item is :change(_))
  claim of_items(blocks, changes, values).is_empty()
  claim after_own_changes(values, changes) == after_own_changes(values, items)

  if items.first() is some(first) {
    only_changes(
      blocks,
      items[1..],
      if first is :change(change) { meaning.changed(values, change) } else { values },
    )
  }
}

proof fn state_count_of_passes(
  plan: Plan,
  body: Int,
  steps: [Step],
  first: Int,
  count: Int,
  values: [Int],
) {
  require 0 <= body < plan.blocks.size and count >= 0
  decreases count
  claim of_passes(plan.blocks, body, steps, first, count, values).size
    == count * plan.blocks[body].length.value()

  if count > 0 {
    state_count_of_passes(plan, body, steps, first, count - 1, values)
    meaning.size_of_play(plan, body, 0, meaning.stepped(values, steps, first + count - 1), [])
    states_of_play(plan, body, 0, meaning.stepped(values, steps, first + count - 1), [])
  }
}

proof fn state_count_of_items(plan: Plan, items: [Item], values: [Int]) {
  require every item in items { refers_below(item, plan.blocks.size) }
  decreases items.size
  claim of_items(plan.blocks, items, values).size == total_length(plan, items)

  if items.first() is some(first) {
    state_count_of_items(
      plan,
      items[1..],
      if first is :change(change) { meaning.changed(values, change) } else { values },
    )
    if first is :repeat(repeat) {
      state_count_of_passes(
        plan,
        repeat.body,
        repeat.steps,
        repeat.skipped.value(),
        repeat.count.value(),
        values,
      )
    }
  }
}
