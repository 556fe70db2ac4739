// Adds up the frames spent on each pattern, by working out how often each block is played.
part proofs/totals

import big { Nat }
import ./meaning { Pass, in_pass, inside, item_count, play, play_passes, unrolled }
import ./plan { Item, Plan, Repeat }

pub spec fn total_of(totals: Map<Text, Nat>, pattern: Text) -> Int {
  if totals.get(pattern) is some(total) { total.value() } else { 0 }
}

// A pattern that's never played may be listed, with no frames.
pub fn frames_by_pattern(plan: Plan) -> Map<Text, Nat> {
  claim every pattern: Text {
    total_of(result, pattern) == unrolled(plan).count(frame => frame.show.pattern == pattern)
  }

  var totals = Map<Text, Nat>(), plays = List.filled(plan.blocks.size, Nat.zero())
  spec last = plan.blocks.size - 1
  spec unplayed = plays
  plays[plays.size - 1] = Nat.from_u64(1)
  proof none_pending(plan, unplayed, plays.size)

  // So at first, all that's pending is one play of the whole test.
  proof pending_after_change(plan, unplayed, plays, last, plays.size)

  // Only later blocks repeat a block, so its count is complete by the time that it's reached.
  for block in reverse 0..plan.blocks.size {
    // Every frame is either counted already, or in a play of a block that's still to come.
    invariant every pattern: Text {
      total_of(totals, pattern) + pending(plan, plays, block, pattern)
        == shown(plan, last, 0, pattern)
    }

    spec with_this_block = plays
    times = replace(edit plays[block], Nat.zero())  // In a deep plan, the counts are large to keep.
    proof pending_after_change(plan, with_this_block, plays, block, block)

    for index in 0..plan.blocks[block].items.size {
      invariant every pattern: Text {
        total_of(totals, pattern)
            + pending(plan, plays, block, pattern)
            + times.value() * shown(plan, block, index, pattern)
          == shown(plan, last, 0, pattern)
      }

      count_item(plan, block, index, times, edit totals, edit plays)
    }
  }

  prove every pattern: Text {
    unrolled(plan).count(frame => frame.show.pattern == pattern) == shown(plan, last, 0, pattern)
  } by {
    count_in_play(plan, last, 0, meaning.first_values(plan), [], pattern)
  }

  totals
}

// Counts one item of a block that's played this many times.
fn count_item(
  plan: Plan,
  block: Size,
  index: Size,
  times: Nat,
  edit totals: Map<Text, Nat>,
  edit plays: List<Nat>,
) {
  proved require plays.size == plan.blocks.size and index < item_count(plan, block)
  claim plays.size == plan.blocks.size
  claim every pattern: Text {
    total_of(totals, pattern) + pending(plan, plays, block, pattern)
      == total_of(old totals, pattern)
        + pending(plan, old plays, block, pattern)
        + times.value() * shown_by(plan, plan.blocks[block].items[index], pattern)
  }

  match plan.blocks[block].items[index] {
    :show(pattern, frames) => {
      edit total = totals.get_or_insert(pattern, Nat.zero())
      total = total.add(frames.mul(times))
    }
    :change(_) => {}
    :repeat(repeat) => {
      plays[repeat.body] = plays[repeat.body].add(repeat.count.mul(times))
      proof pending_after_change(plan, old plays, plays, repeat.body, block)
    }
  }
}
