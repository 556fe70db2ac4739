// Why cutting the blocks that hold a frame cuts the unrolled test at that frame.
//
// 1. `of_block` gives the states that a block plays. For the last block, they're those of the
//    unrolled test (`states_of_test`), and adding blocks changes no earlier one's (`same_items`).
// 2. Items or passes play the same when they're divided in two (`joined_items`, `joined_passes`),
//    and have as many states as the plan's lengths say (`state_count_of_items`).
// 3. A path goes down from the whole test, through repeats, to a show (`is_path`). `path_to` finds
//    one that has just the earlier frames before it (`frames_before`).
// 4. The show at the end of the path is cut by shortening it (`cut_show`).
// 5. A repeat is cut by keeping the whole passes on one side, and the cut pass (`cut_repeat`).
// 6. A block is cut by keeping the whole items on one side, and the cut item (`cut_items`).
// 7. So each block that `cut` adds is the cut of the next block out (`cut_one_more`). That's its
//    loop's invariant (`is_cut_at`), and the last block is the cut of the whole test.
//
// Steps 1 and 2 are in window_states.stet, step 3 is in window_path.stet, and the rest are here.
part of window

spec fn side_of(all: [State], frame: Int, side: Side) -> [State] {
  if not 0 <= frame <= all.size { return [] }

  if side is :head { all[..frame] } else { all[frame..] }
}

// Whether the last of `blocks` plays one side of the block that's at this depth of the path.
spec fn is_cut_at(plan: Plan, blocks: [Block], path: [Place], at: Int, side: Side) -> Bool {
  if not 0 <= at < path.size { return false }

  values = values_inside(plan, path[..at])
  all = of_block(plan.blocks, path[at].block, values)
  frame = frames_before(plan, path[at..])
  0 <= frame < all.size and of_block(blocks, blocks.size - 1, values) == side_of(all, frame, side)
}

// Whether the item plays `count` of the repeat's passes, from `first` on, with this body.
spec fn is_passes(item: Item, repeat: Repeat, body: Int, first: Int, count: Int) -> Bool {
  item is :repeat(part)
    and part.body == body
    and part.steps == repeat.steps
    and part.skipped.value() == repeat.skipped.value() + first
    and part.count.value() == count
}

// Whether `kept` is one side of an item that's cut after `done` of its frames or whole passes.
spec fn is_side_of(kept: [Item], item: Item, done: Int, cut_body: Int, side: Side) -> Bool {
  match item {
    :show(pattern, frames) => {
      count = if side is :head { done } else { frames.value() - done }
      if count == 0 { return kept.is_empty() }

      kept is [:show(name, part)] and name == pattern and part.value() == count
    }
    :change(_) => false
    :repeat(repeat) => kept is [first, second]
      and if side is :head {
        is_passes(first, repeat, repeat.body, 0, done)
          and is_passes(second, repeat, cut_body, done, 1)
      } else {
        is_passes(first, repeat, cut_body, done, 1)
          and is_passes(second, repeat, repeat.body, done + 1, repeat.count.value() - done - 1)
      }
  }
}

proof fn cut_show(
  blocks: [Block],
  item: Item,
  done: Int,
  side: Side,
  middle: [Item],
  values: [Int],
) {
  require item is :show(_, frames) and 0 <= done < frames.value()
  require is_side_of(middle, item, done, blocks.size - 1, side)
  claim done < of_item(blocks, item, values).size
  claim of_items(blocks, middle, values) == side_of(of_item(blocks, item, values), done, side)
  claim after_own_changes(values, middle) == values
}

// `offset` is where the pass is cut.
proof fn cut_repeat(
  plan: Plan,
  blocks: [Block],
  repeat: Repeat,
  done: Int,
  offset: Int,
  side: Side,
  middle: [Item],
  values: [Int],
) {
  require extends(blocks, plan.blocks) and repeat.body < plan.blocks.size
  require 0 <= done < repeat.count.value()
  require is_side_of(middle, :repeat(repeat), done, blocks.size - 1, side)

  spec inside = meaning.in_pass(values, repeat, done)
  spec pass = of_block(plan.blocks, repeat.body, inside)

  require 0 <= offset < pass.size
  require of_block(blocks, blocks.size - 1, inside) == side_of(pass, offset, side)

  spec all = of_item(blocks, :repeat(repeat), values)
  spec frame = done * plan.blocks[repeat.body].length.value() + offset
  claim 0 <= frame < all.size and of_items(blocks, middle, values) == side_of(all, frame, side)
  claim after_own_changes(values, middle) == values

  spec first = repeat.skipped.value()
  spec rest = repeat.count.value() - done - 1
  spec earlier = of_passes(blocks, repeat.body, repeat.steps, first, done, values)
  spec later = of_passes(blocks, repeat.body, repeat.steps, first + done + 1, rest, values)
  prove of_block(blocks, repeat.body, inside) == pass by {
    prove blocks[..repeat.body] == plan.blocks[..repeat.body]
      and blocks[repeat.body] == plan.blocks[repeat.body]
  }

  prove all == earlier + pass + later by {
    joined_passes(blocks, repeat.body, repeat.steps, first, done + 1, rest, values)
  }

  prove earlier.size + offset == frame by {
    same_passes(blocks, plan.blocks, repeat.body, repeat.steps, first, done, values)
    state_count_of_passes(plan, repeat.body, repeat.steps, first, done, values)
  }

  prove of_passes(blocks, blocks.size - 1, repeat.steps, first + done, 1, values)
    == side_of(pass, offset, side)

  prove of_items(blocks, middle, values)
    == of_item(blocks, middle[0], values) + of_item(blocks, middle[1], values)
}

proof fn cut_between(earlier: [State], middle: [State], later: [State], offset: Int, side: Side) {
  require 0 <= offset < middle.size
  claim side_of(earlier + middle + later, earlier.size + offset, side)
    == if side is :head {
      earlier + side_of(middle, offset, side)
    } else {
      side_of(middle, offset, side) + later
    }
}

// One side of a block's items, with `middle` in place of the one that's cut.
spec fn around(items: [Item], index: Int, middle: [Item], side: Side) -> [Item] {
  if not 0 <= index < items.size { return [] }

  match side {
    :head => items[..index] + middle
    :tail => items[..index].filter(item => item is :change(_)) + middle + items[index + 1..]
  }
}

// `offset` is where the item at `index` is cut.
proof fn cut_items(
  blocks: [Block],
  items: [Item],
  index: Int,
  offset: Int,
  side: Side,
  middle: [Item],
  values: [Int],
) {
  require 0 <= index < items.size and items[index] is not :change(_)

  spec there = after_own_changes(values, items[..index])
  spec item = of_item(blocks, items[index], there)

  require 0 <= offset < item.size and of_items(blocks, middle, there) == side_of(item, offset, side)
  require after_own_changes(there, middle) == there

  spec all = of_items(blocks, items, values)
  spec earlier = of_items(blocks, items[..index], values)
  claim earlier.size + offset < all.size
  claim of_items(blocks, around(items, index, middle, side), values)
    == side_of(all, earlier.size + offset, side)

  spec later = of_items(blocks, items[index + 1..], there)
  prove all == earlier + item + later by {
    joined_items(blocks, items[..index], items[index..], values)
  }

  cut_between(earlier, item, later, offset, side)
  if side is :tail {
    spec changes = items[..index].filter(each_item => each_item is :change(_))
    only_changes(blocks, items[..index], values)
    joined_items(blocks, changes, middle + items[index + 1..], values)
    joined_items(blocks, middle, items[index + 1..], there)
  }
}

// `blocks` has the cuts below this depth of the path, and `with_cut` has this one too.
proof fn cut_one_more(
  plan: Plan,
  blocks: [Block],
  with_cut: [Block],
  path: [Place],
  at: Int,
  side: Side,
  middle: [Item],
) {
  require is_path(plan, path) and 0 <= at < path.size and extends(blocks, plan.blocks)
  require at + 1 == path.size or is_cut_at(plan, blocks, path, at + 1, side)
  require item_at(plan, path[at]) is not none

  spec place = path[at]
  spec items = plan.blocks[place.block].items

  require is_side_of(middle, items[place.index], place.done.value(), blocks.size - 1, side)
  require with_cut.size == blocks.size + 1 and extends(with_cut, blocks)
  require with_cut[blocks.size].items == around(items, place.index, middle, side)

  claim is_cut_at(plan, with_cut, path, at, side)

  spec values = values_inside(plan, path[..at])
  spec there = after_own_changes(values, items[..place.index])
  spec below = frames_before(plan, path[at + 1..])
  spec offset = frames_passed(plan, place) - total_length(plan, items[..place.index]) + below
  prove frames_before(plan, path[at..]) == frames_passed(plan, place) + below
  if items[place.index] is :repeat(repeat) {
    prove at + 1 < path.size and enters(plan, place, path[at + 1].block)
    prove values_inside(plan, path[..at + 1]) == meaning.in_pass(there, repeat, place.done.value())
    cut_repeat(plan, blocks, repeat, place.done.value(), below, side, middle, there)
  } else {
    prove at + 1 == path.size
    cut_show(blocks, items[place.index], place.done.value(), side, middle, there)
  }

  cut_items(blocks, items, place.index, offset, side, middle, values)
  same_items(blocks, plan.blocks[..place.block], items, values)
  same_items(blocks, plan.blocks, items[..place.index], values)
  state_count_of_items(plan, items[..place.index], values)
}
