// Why the rows of a Player are those of the unrolled test.
part of expand

// The shows of a block, from the item at `index` on, given the settings' values there.
spec fn shows_in(plan: Plan, block: Int, index: Int, values: [Int]) -> [Show] {
  decreases (max(block, 0), 0, max(item_count(plan, block) - index, 0))
  claim every show in result { show.frames > 0 }

  if not 0 <= index < item_count(plan, block) { return [] }

  match plan.blocks[block].items[index] {
    :show(pattern, frames) =>
      [Show { pattern, frames: frames.value(), values }] + shows_in(plan, block, index + 1, values)
    :change(change) => shows_in(plan, block, index + 1, changed(values, change))
    :repeat(repeat) =>
      shows_from_pass(plan, repeat, 0, values) + shows_in(plan, block, index + 1, values)
  }
}

// The shows of a repeat, from this pass on.
spec fn shows_from_pass(plan: Plan, repeat: Repeat, pass: Int, values: [Int]) -> [Show] {
  decreases (repeat.body, 1, max(repeat.count.value() - pass, 0))
  claim every show in result { show.frames > 0 }

  if pass >= repeat.count.value() { return [] }

  shows_in(plan, repeat.body, 0, in_pass(values, repeat, pass))
    + shows_from_pass(plan, repeat, pass + 1, values)
}

spec fn still_to_show(plan: Plan, levels: [Level], values: [Int]) -> [Show] {
  decreases (levels.size, 1)

  level = levels.last() else return []
  shows_in(plan, level.repeat.body, level.next_item, values) + after_this_pass(plan, levels)
}

spec fn after_this_pass(plan: Plan, levels: [Level]) -> [Show] {
  decreases (levels.size, 0)

  level = levels.last() else return []
  outer_values = as_numbers(level.outer_values)
  shows_from_pass(plan, level.repeat, level.pass.value() + 1, outer_values)
    + still_to_show(plan, levels[..levels.size - 1], outer_values)
}

proof fn frames_of_shows(
  plan: Plan,
  block: Int,
  index: Int,
  values: [Int],
  passes: [meaning.Pass],
) {
  decreases (max(block, 0), 0, max(item_count(plan, block) - index, 0))
  claim shows_in(plan, block, index, values).flat_map(show => copies(show, show.frames))
    == play(plan, block, index, values, passes).map(frame => frame.show)

  if 0 <= index < item_count(plan, block) {
    frames_of_shows(plan, block, index + 1, values, passes)
    match plan.blocks[block].items[index] {
      :show(_, _) => {}
      :change(change) => frames_of_shows(plan, block, index + 1, changed(values, change), passes)
      :repeat(repeat) => frames_of_passes(plan, repeat, 0, values, passes)
    }
  }
}

proof fn frames_of_passes(
  plan: Plan,
  repeat: Repeat,
  pass: Int,
  values: [Int],
  passes: [meaning.Pass],
) {
  require 0 <= pass <= repeat.count.value()
  decreases (repeat.body, 1, repeat.count.value() - pass)
  claim play_passes(plan, repeat, pass, values, passes).map(frame => frame.show)
      + shows_from_pass(plan, repeat, pass, values).flat_map(show => copies(show, show.frames))
    == play_passes(plan, repeat, repeat.count.value(), values, passes).map(frame => frame.show)

  if pass < repeat.count.value() {
    frames_of_passes(plan, repeat, pass + 1, values, passes)
    frames_of_shows(
      plan,
      repeat.body,
      0,
      in_pass(values, repeat, pass),
      meaning.inside(passes, repeat, pass),
    )
  }
}

proof fn no_frames_no_shows(plan: Plan, repeat: Repeat, values: [Int]) {
  require repeat.body < plan.blocks.size
  require plan.blocks[repeat.body].length.value() * repeat.count.value() == 0
  claim shows_from_pass(plan, repeat, 0, values).is_empty()

  meaning.size_of_passes(plan, repeat, repeat.count.value(), values, [])
  frames_of_passes(plan, repeat, 0, values, [])
}
