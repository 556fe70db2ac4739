// What a path to a frame is. This is step 3 of proofs/window.stet.
part of window

// The item at a place, if the place is inside it.
spec fn item_at(plan: Plan, place: Place) -> Item? {
  item = try (try plan.blocks.get(place.block)).items.get(place.index)
  match item {
    :show(_, frames) if place.done.value() < frames.value() => item
    :repeat(repeat) if place.done.value() < repeat.count.value() => item
    else => none
  }
}

spec fn enters(plan: Plan, place: Place, block: Int) -> Bool {
  item_at(plan, place) is some(:repeat(repeat)) and repeat.body == block
}

// Whether these places go down from the whole test, through repeats, to this block.
spec fn leads_to(plan: Plan, path: [Place], block: Int) -> Bool {
  last = path.last() else return block == plan.blocks.size - 1
  path[0].block == plan.blocks.size - 1
    and enters(plan, last, block)
    and every at in 1..path.size { enters(plan, path[at - 1], path[at].block) }
}

spec fn is_path(plan: Plan, path: [Place]) -> Bool {
  last = path.last() else return false
  leads_to(plan, path[..path.size - 1], last.block) and item_at(plan, last) is some(:show(_, _))
}

spec fn frames_before(plan: Plan, path: [Place]) -> Int {
  path.sum(place => frames_passed(plan, place))
}

// The frames of a block that come before a place in it.
spec fn frames_passed(plan: Plan, place: Place) -> Int {
  item = item_at(plan, place) else return 0
  each_length = if item is :repeat(repeat) { plan.blocks[repeat.body].length.value() } else { 1 }
  total_length(plan, plan.blocks[place.block].items[..place.index])
    + place.done.value() * each_length
}

// The values that the pass at the end of these places starts with.
spec fn values_inside(plan: Plan, path: [Place]) -> [Int] {
  last = path.last() else return first_values(plan)
  some(:repeat(repeat)) = item_at(plan, last) else return []
  earlier = plan.blocks[last.block].items[..last.index]
  outside = after_own_changes(values_inside(plan, path[..path.size - 1]), earlier)
  meaning.in_pass(outside, repeat, last.done.value())
}
