// Why cutting the blocks that hold a frame cuts the unrolled test at that frame.
part of window

// The states of one play of a block. Unlike `play`, it only looks at the blocks up to that one, so
// adding more doesn't change it.
spec fn of_block(blocks: [Block], block: Int, values: [Int]) -> [State] {
  decreases (blocks.size, 0, 0)

  if 0 <= block < blocks.size { of_items(blocks[..block], blocks[block].items, values) } else { [] }
}

spec fn of_items(blocks: [Block], items: [Item], values: [Int]) -> [State] {
  decreases (blocks.size, 3, items.size)

  first = items.first() else return []
  next_values = if first is :change(change) { meaning.changed(values, change) } else { values }
  of_item(blocks, first, values) + of_items(blocks, items[1..], next_values)
}

spec fn of_item(blocks: [Block], item: Item, values: [Int]) -> [State] {
  decreases (blocks.size, 2, 0)

  match item {
    :show(pattern, frames) => copies(State { pattern, values }, frames.value())
    :change(_) => []
    :repeat(repeat) => of_passes(
      blocks,
      repeat.body,
      repeat.steps,
      repeat.skipped.value(),
      repeat.count.value(),
      values,
    )
  }
}

spec fn of_passes(
  blocks: [Block],
  body: Int,
  steps: [Step],
  first: Int,
  count: Int,
  values: [Int],
) -> [State] {
  decreases (blocks.size, 1, max(count, 0))

  if count <= 0 { return [] }

  of_passes(blocks, body, steps, first, count - 1, values)
    + of_block(blocks, body, meaning.stepped(values, steps, first + count - 1))
}

spec fn copies(state: State, count: Int) -> [State] {
  claim result.size == max(count, 0)
  claim every each_state in result { each_state == state }

  if count <= 0 { [] } else { copies(state, count - 1) + [state] }
}

spec fn side_of(all: [State], frame: Int, side: Side) -> [State] {
  if not 0 <= frame <= all.size { return [] }

  if side is :head { all[..frame] } else { all[frame..] }
}

spec fn extends(blocks: [Block], earlier: [Block]) -> Bool {
  earlier.size <= blocks.size and blocks[..earlier.size] == earlier
}

spec fn length_of(plan: Plan, items: [Item]) -> Int {
  items.sum(item => frames_in(plan.blocks, item))
}

// The item at a place, if the place is inside it.
spec fn item_at(plan: Plan, place: Place) -> Item? {
  item = try (try plan.blocks.get(place.block)).items.get(place.index)
  match item {
    :show(_, frames) if place.done.value() < frames.value() => item
    :repeat(repeat) if place.done.value() < repeat.count.value() => item
    else => none
  }
}

spec fn enters(plan: Plan, place: Place, block: Int) -> Bool {
  item_at(plan, place) is some(:repeat(repeat)) and repeat.body == block
}

// Whether these places go down from the whole test, through repeats, to this block.
spec fn leads_to(plan: Plan, path: [Place], block: Int) -> Bool {
  last = path.last() else return block == plan.blocks.size - 1
  path[0].block == plan.blocks.size - 1
    and enters(plan, last, block)
    and every at in 1..path.size { enters(plan, path[at - 1], path[at].block) }
}

spec fn is_path(plan: Plan, path: [Place]) -> Bool {
  last = path.last() else return false
  leads_to(plan, path[..path.size - 1], last.block) and item_at(plan, last) is some(:show(_, _))
}

spec fn frames_before(plan: Plan, path: [Place]) -> Int {
  path.sum(place => frames_passed(plan, place))
}

// The frames of a block that come before a place in it.
spec fn frames_passed(plan: Plan, place: Place) -> Int {
  item = item_at(plan, place) else return 0
  each_length = if item is :repeat(repeat) { plan.blocks[repeat.body].length.value() } else { 1 }
  length_of(plan, plan.blocks[place.block].items[..place.index]) + place.done.value() * each_length
}

// The values that the pass at the end of these places starts with.
spec fn values_inside(plan: Plan, path: [Place]) -> [Int] {
  last = path.last() else return first_values(plan)
  some(:repeat(repeat)) = item_at(plan, last) else return []
  earlier = plan.blocks[last.block].items[..last.index]
  outside = after_own_changes(values_inside(plan, path[..path.size - 1]), earlier)
  meaning.in_pass(outside, repeat, last.done.value())
}

// Whether the last of `blocks` plays one side of the block that's at this depth of the path.
spec fn is_cut_at(plan: Plan, blocks: [Block], path: [Place], at: Int, side: Side) -> Bool {
  if not 0 <= at < path.size { return false }

  values = values_inside(plan, path[..at])
  all = of_block(plan.blocks, path[at].block, values)
  frame = frames_before(plan, path[at..])
  0 <= frame < all.size and of_block(blocks, blocks.size - 1, values) == side_of(all, frame, side)
}

spec fn is_passes(item: Item, repeat: Repeat, body: Int, first: Int, count: Int) -> Bool {
  item is :repeat(part)
    and part.body == body
    and part.steps == repeat.steps
    and part.skipped.value() == repeat.skipped.value() + first
    and part.count.value() == count
}

spec fn is_side_of(kept: [Item], item: Item, done: Int, cut_body: Int, side: Side) -> Bool {
  match item {
    :show(pattern, frames) => {
      count = if side is :head { done } else { frames.value() - done }
      if count == 0 { return kept.is_empty() }

      kept is [:show(name, part)] and name == pattern and part.value() == count
    }
    :change(_) => false
    :repeat(repeat) => kept is [first, second]
      and if side is :head {
        is_passes(first, repeat, repeat.body, 0, done)
          and is_passes(second, repeat, cut_body, done, 1)
      } else {
        is_passes(first, repeat, cut_body, done, 1)
          and is_passes(second, repeat, repeat.body, done + 1, repeat.count.value() - done - 1)
      }
  }
}

proof fn states_of_test(plan: Plan) {
  claim states(unrolled(plan)) == of_block(plan.blocks, plan.blocks.size - 1, first_values(plan))

  states_of_play(plan, plan.blocks.size - 1, 0, first_values(plan), [])
}

proof fn states_of_play(plan: Plan, block: Int, index: Int, values: [Int], passes: [meaning.Pass]) {
  require 0 <= block < plan.blocks.size and 0 <= index <= plan.blocks[block].items.size
  decreases (block, 0, plan.blocks[block].items.size - index)
  claim states(meaning.play(plan, block, index, values, passes))
    == of_items(plan.blocks[..block], plan.blocks[block].items[index..], values)

  if index < plan.blocks[block].items.size {
    states_of_play(plan, block, index + 1, values, passes)
    match plan.blocks[block].items[index] {
      :show(pattern, frames) => prove states(meaning.held(meaning.Show { pattern, frames: frames.value(), values }, passes, frames.value())) == copies(State { pattern, values }, frames.value())
      :change(change) =>
        states_of_play(plan, block, index + 1, meaning.changed(values, change), passes)
      :repeat(repeat) => {
        states_of_passes(plan, repeat, repeat.count.value(), values, passes)
        same_passes(
          plan.blocks,
          plan.blocks[..block],
          repeat.body,
          repeat.steps,
          repeat.skipped.value(),
          repeat.count.value(),
          values,
        )
      }
    }
  }
}

proof fn states_of_passes(
  plan: Plan,
  repeat: Repeat,
  count: Int,
  values: [Int],
  passes: [meaning.Pass],
) {
  require repeat.body < plan.blocks.size and count >= 0
  decreases (repeat.body, 1, count)
  claim states(meaning.play_passes(plan, repeat, count, values, passes))
    == of_passes(plan.blocks, repeat.body, repeat.steps, repeat.skipped.value(), count, values)

  if count > 0 {
    states_of_passes(plan, repeat, count - 1, values, passes)
    states_of_play(
      plan,
      repeat.body,
      0,
      meaning.in_pass(values, repeat, count - 1),
      meaning.inside(passes, repeat, count - 1),
    )
  }
}

// Later blocks make no difference to passes of an earlier one.
proof fn same_passes(
  blocks: [Block],
  earlier: [Block],
  body: Int,
  steps: [Step],
  first: Int,
  count: Int,
  values: [Int],
) {
  require extends(blocks, earlier) and 0 <= body < earlier.size
  decreases max(count, 0)
  claim of_passes(blocks, body, steps, first, count, values)
    == of_passes(earlier, body, steps, first, count, values)

  if count > 0 {
    same_passes(blocks, earlier, body, steps, first, count - 1, values)
  }
}

proof fn same_items(blocks: [Block], earlier: [Block], items: [Item], values: [Int]) {
  require extends(blocks, earlier) and every item in items { refers_below(item, earlier.size) }
  decreases items.size
  claim of_items(blocks, items, values) == of_items(earlier, items, values)

  if items.first() is some(first) {
    same_items(
      blocks,
      earlier,
      items[1..],
      if first is :change(change) { meaning.changed(values, change) } else { values },
    )
    if first is :repeat(repeat) {
      same_passes(
        blocks,
        earlier,
        repeat.body,
        repeat.steps,
        repeat.skipped.value(),
        repeat.count.value(),
        values,
      )
    }
  }
}

proof fn joined_items(blocks: [Block], items: [Item], more: [Item], values: [Int]) {
  decreases items.size
  claim of_items(blocks, items + more, values)
    == of_items(blocks, items, values) + of_items(blocks, more, after_own_changes(values, items))

  if items.first() is some(first) {
    joined_items(
      blocks,
      items[1..],
      more,
      if first is :change(change) { meaning.changed(values, change) } else { values },
    )
  }
}

proof fn joined_passes(
  blocks: [Block],
  body: Int,
  steps: [Step],
  first: Int,
  count: Int,
  more: Int,
  values: [Int],
) {
  require count >= 0 and more >= 0
  decreases more
  claim of_passes(blocks, body, steps, first, count + more, values)
    == of_passes(blocks, body, steps, first, count, values)
      + of_passes(blocks, body, steps, first + count, more, values)

  if more > 0 {
    joined_passes(blocks, body, steps, first, count, more - 1, values)
  }
}

proof fn only_changes(blocks: [Block], items: [Item], values: [Int]) {
  decreases items.size

  spec changes = items.filter(item => item is :change(_))
  claim of_items(blocks, changes, values).is_empty()
  claim after_own_changes(values, changes) == after_own_changes(values, items)

  if items.first() is some(first) {
    only_changes(
      blocks,
      items[1..],
      if first is :change(change) { meaning.changed(values, change) } else { values },
    )
  }
}

proof fn size_of_passes(
  plan: Plan,
  body: Int,
  steps: [Step],
  first: Int,
  count: Int,
  values: [Int],
) {
  require 0 <= body < plan.blocks.size and count >= 0
  decreases count
  claim of_passes(plan.blocks, body, steps, first, count, values).size
    == count * plan.blocks[body].length.value()

  if count > 0 {
    size_of_passes(plan, body, steps, first, count - 1, values)
    meaning.size_of_play(plan, body, 0, meaning.stepped(values, steps, first + count - 1), [])
    states_of_play(plan, body, 0, meaning.stepped(values, steps, first + count - 1), [])
  }
}

proof fn size_of_items(plan: Plan, items: [Item], values: [Int]) {
  require every item in items { refers_below(item, plan.blocks.size) }
  decreases items.size
  claim of_items(plan.blocks, items, values).size == length_of(plan, items)

  if items.first() is some(first) {
    size_of_items(
      plan,
      items[1..],
      if first is :change(change) { meaning.changed(values, change) } else { values },
    )
    if first is :repeat(repeat) {
      size_of_passes(
        plan,
        repeat.body,
        repeat.steps,
        repeat.skipped.value(),
        repeat.count.value(),
        values,
      )
    }
  }
}

proof fn cut_show(
  blocks: [Block],
  item: Item,
  done: Int,
  side: Side,
  middle: [Item],
  values: [Int],
) {
  require item is :show(_, frames) and 0 <= done < frames.value()
  require is_side_of(middle, item, done, blocks.size - 1, side)
  claim done < of_item(blocks, item, values).size
  claim of_items(blocks, middle, values) == side_of(of_item(blocks, item, values), done, side)
  claim after_own_changes(values, middle) == values
}

// `offset` is where the pass is cut.
proof fn cut_repeat(
  plan: Plan,
  blocks: [Block],
  repeat: Repeat,
  done: Int,
  offset: Int,
  side: Side,
  middle: [Item],
  values: [Int],
) {
  require extends(blocks, plan.blocks) and repeat.body < plan.blocks.size
  require 0 <= done < repeat.count.value()
  require is_side_of(middle, :repeat(repeat), done, blocks.size - 1, side)

  spec inside = meaning.in_pass(values, repeat, done)
  spec pass = of_block(plan.blocks, repeat.body, inside)

  require 0 <= offset < pass.size
  require of_block(blocks, blocks.size - 1, inside) == side_of(pass, offset, side)

  spec all = of_item(blocks, :repeat(repeat), values)
  spec frame = done * plan.blocks[repeat.body].length.value() + offset
  claim 0 <= frame < all.size and of_items(blocks, middle, values) == side_of(all, frame, side)
  claim after_own_changes(values, middle) == values

  spec first = repeat.skipped.value()
  spec rest = repeat.count.value() - done - 1
  spec earlier = of_passes(blocks, repeat.body, repeat.steps, first, done, values)
  spec later = of_passes(blocks, repeat.body, repeat.steps, first + done + 1, rest, values)
  prove of_block(blocks, repeat.body, inside) == pass by {
    prove blocks[..repeat.body] == plan.blocks[..repeat.body]
      and blocks[repeat.body] == plan.blocks[repeat.body]
  }

  prove all == earlier + pass + later by {
    joined_passes(blocks, repeat.body, repeat.steps, first, done + 1, rest, values)
  }

  prove earlier.size + offset == frame by {
    same_passes(blocks, plan.blocks, repeat.body, repeat.steps, first, done, values)
    size_of_passes(plan, repeat.body, repeat.steps, first, done, values)
  }

  prove of_passes(blocks, blocks.size - 1, repeat.steps, first + done, 1, values)
    == side_of(pass, offset, side)

  prove of_items(blocks, middle, values)
    == of_item(blocks, middle[0], values) + of_item(blocks, middle[1], values)
}

proof fn cut_between(earlier: [State], middle: [State], later: [State], offset: Int, side: Side) {
  require 0 <= offset < middle.size
  claim side_of(earlier + middle + later, earlier.size + offset, side)
    == if side is :head {
      earlier + side_of(middle, offset, side)
    } else {
      side_of(middle, offset, side) + later
    }
}

spec fn around(items: [Item], index: Int, middle: [Item], side: Side) -> [Item] {
  if not 0 <= index < items.size { return [] }

  match side {
    :head => items[..index] + middle
    :tail => items[..index].filter(item => item is :change(_)) + middle + items[index + 1..]
  }
}

// `offset` is where the item at `index` is cut.
proof fn cut_items(
  blocks: [Block],
  items: [Item],
  index: Int,
  offset: Int,
  side: Side,
  middle: [Item],
  values: [Int],
) {
  require 0 <= index < items.size and items[index] is not :change(_)

  spec there = after_own_changes(values, items[..index])
  spec item = of_item(blocks, items[index], there)

  require 0 <= offset < item.size and of_items(blocks, middle, there) == side_of(item, offset, side)
  require after_own_changes(there, middle) == there

  spec all = of_items(blocks, items, values)
  spec earlier = of_items(blocks, items[..index], values)
  claim earlier.size + offset < all.size
  claim of_items(blocks, around(items, index, middle, side), values)
    == side_of(all, earlier.size + offset, side)

  spec later = of_items(blocks, items[index + 1..], there)
  prove all == earlier + item + later by {
    joined_items(blocks, items[..index], items[index..], values)
  }

  cut_between(earlier, item, later, offset, side)
  if side is :tail {
    spec changes = items[..index].filter(each_item => each_item is :change(_))
    only_changes(blocks, items[..index], values)
    joined_items(blocks, changes, middle + items[index + 1..], values)
    joined_items(blocks, middle, items[index + 1..], there)
  }
}

// `blocks` has the cuts below this depth of the path, and `with_cut` has this one too.
proof fn cut_one_more(
  plan: Plan,
  blocks: [Block],
  with_cut: [Block],
  path: [Place],
  at: Int,
  side: Side,
  middle: [Item],
) {
  require is_path(plan, path) and 0 <= at < path.size and extends(blocks, plan.blocks)
  require at + 1 == path.size or is_cut_at(plan, blocks, path, at + 1, side)
  require item_at(plan, path[at]) is not none

  spec place = path[at]
  spec items = plan.blocks[place.block].items

  require is_side_of(middle, items[place.index], place.done.value(), blocks.size - 1, side)
  require with_cut.size == blocks.size + 1 and extends(with_cut, blocks)
  require with_cut[blocks.size].items == around(items, place.index, middle, side)

  claim is_cut_at(plan, with_cut, path, at, side)

  spec values = values_inside(plan, path[..at])
  spec there = after_own_changes(values, items[..place.index])
  spec below = frames_before(plan, path[at + 1..])
  spec offset = frames_passed(plan, place) - length_of(plan, items[..place.index]) + below
  prove frames_before(plan, path[at..]) == frames_passed(plan, place) + below
  if items[place.index] is :repeat(repeat) {
    prove at + 1 < path.size and enters(plan, place, path[at + 1].block)
    prove values_inside(plan, path[..at + 1]) == meaning.in_pass(there, repeat, place.done.value())
    cut_repeat(plan, blocks, repeat, place.done.value(), below, side, middle, there)
  } else {
    prove at + 1 == path.size
    cut_show(blocks, items[place.index], place.done.value(), side, middle, there)
  }

  cut_items(blocks, items, place.index, offset, side, middle, values)
  same_items(blocks, plan.blocks[..place.block], items, values)
  same_items(blocks, plan.blocks, items[..place.index], values)
  size_of_items(plan, items[..place.index], values)
}
