// Why counting how often each block is played gives the totals of the unrolled test.
part of totals

// The frames of a pattern in one play of a block, from the item at `index` on.
spec fn shown(plan: Plan, block: Int, index: Int, pattern: Text) -> Int {
  decreases (max(block, 0) + 1, 0, max(item_count(plan, block) - index, 0))

  if not 0 <= index < item_count(plan, block) { return 0 }

  shown_by(plan, plan.blocks[block].items[index], pattern) + shown(plan, block, index + 1, pattern)
}

spec fn shown_by(plan: Plan, item: Item, pattern: Text) -> Int {
  decreases (if item is :repeat(repeat) { repeat.body + 1 } else { 0 }, 1, 0)

  match item {
    :show(name, frames) => if name == pattern { frames.value() } else { 0 }
    :change(_) => 0
    :repeat(repeat) => repeat.count.value() * shown(plan, repeat.body, 0, pattern)
  }
}

// The frames of a pattern that the first `blocks` blocks have yet to add to the totals.
spec fn pending(plan: Plan, plays: [Nat], blocks: Int, pattern: Text) -> Int {
  if not 0 < blocks <= plays.size { return 0 }

  pending(plan, plays, blocks - 1, pattern)
    + plays[blocks - 1].value() * shown(plan, blocks - 1, 0, pattern)
}

proof fn none_pending(plan: Plan, plays: [Nat], blocks: Int) {
  require every times in plays { times.value() == 0 }
  claim every pattern: Text { pending(plan, plays, blocks, pattern) == 0 }

  if blocks > 0 { none_pending(plan, plays, blocks - 1) }
}

proof fn pending_after_change(plan: Plan, before: [Nat], after: [Nat], block: Int, blocks: Int) {
  require before.size == after.size and 0 <= block < after.size and 0 <= blocks <= after.size
  require every other in 0..after.size { other == block or after[other] == before[other] }

  spec added = if block < blocks { after[block].value() - before[block].value() } else { 0 }
  claim every pattern: Text {
    pending(plan, after, blocks, pattern)
      == pending(plan, before, blocks, pattern) + added * shown(plan, block, 0, pattern)
  }

  if blocks > 0 { pending_after_change(plan, before, after, block, blocks - 1) }
}

proof fn count_in_play(
  plan: Plan,
  block: Int,
  index: Int,
  values: [Int],
  passes: [Pass],
  pattern: Text,
) {
  require 0 <= block < plan.blocks.size and 0 <= index <= item_count(plan, block)
  decreases (block, 0, item_count(plan, block) - index)
  claim play(plan, block, index, values, passes).count(frame => frame.show.pattern == pattern)
    == shown(plan, block, index, pattern)

  if index < item_count(plan, block) {
    count_in_play(plan, block, index + 1, values, passes, pattern)
    match plan.blocks[block].items[index] {
      :show(_, _) => {}
      :change(change) =>
        count_in_play(plan, block, index + 1, meaning.changed(values, change), passes, pattern)
      :repeat(repeat) =>
        count_in_passes(plan, repeat, repeat.count.value(), values, passes, pattern)
    }
  }
}

proof fn count_in_passes(
  plan: Plan,
  repeat: Repeat,
  count: Int,
  values: [Int],
  passes: [Pass],
  pattern: Text,
) {
  require repeat.body < plan.blocks.size and count >= 0
  decreases (repeat.body, 1, count)
  claim play_passes(plan, repeat, count, values, passes)
      .count(frame => frame.show.pattern == pattern)
    == count * shown(plan, repeat.body, 0, pattern)

  if count > 0 {
    count_in_passes(plan, repeat, count - 1, values, passes, pattern)
    count_in_play(
      plan,
      repeat.body,
      0,
      in_pass(values, repeat, count - 1),
      inside(passes, repeat, count - 1),
      pattern,
    )
  }
}
