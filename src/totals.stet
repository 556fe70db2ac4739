// Adds up the frames spent on each pattern, by working out how often each block is played.
part proofs/totals

import big { Nat }
import ./meaning { item_count, play, play_passes, stepped, unrolled }
import ./plan { Plan, Repeat }

pub spec fn total_of(totals: Map<Text, Nat>, pattern: Text) -> Int {
  if totals.get(pattern) is some(total) { total.value() } else { 0 }
}

// A pattern that's never played may be listed, with no frames.
pub fn frames_by_pattern(plan: Plan) -> Map<Text, Nat> {
  claim every pattern: Text {
    total_of(result, pattern) == unrolled(plan).count(frame => frame.pattern == pattern)
  }

  var totals = Map<Text, Nat>(), plays = List.filled(plan.blocks.size, Nat.zero())
  spec last = plan.blocks.size - 1
  prove every pattern: Text { pending(plan, plays, plays.size, pattern) == 0 } by {
    none_pending(plan, plays, plays.size, pattern)
  }

  spec unplayed = plays
  plays[plays.size - 1] = Nat.from_u64(1)
  prove every pattern: Text {
    pending(plan, plays, plays.size, pattern) == shown(plan, last, 0, pattern)
  } by {
    pending_after_change(plan, unplayed, plays, last, plays.size, pattern)
  }

  // Only later blocks repeat a block, so its count is complete by the time that it's reached.
  for block in reverse 0..plan.blocks.size {
    invariant plays.size == plan.blocks.size
    invariant every pattern: Text {
      total_of(totals, pattern) + pending(plan, plays, block, pattern)
        == shown(plan, last, 0, pattern)
    }

    spec with_this_block = plays
    times = replace(edit plays[block], Nat.zero())  // In a deep plan, the counts are large to keep.
    prove every pattern: Text {
      pending(plan, plays, block, pattern) == pending(plan, with_this_block, block, pattern)
    } by {
      pending_after_change(plan, with_this_block, plays, block, block, pattern)
    }

    for index, item in plan.blocks[block].items {
      invariant plays.size == plan.blocks.size
      invariant every pattern: Text {
        total_of(totals, pattern)
            + pending(plan, plays, block, pattern)
            + times.value() * shown(plan, block, index, pattern)
          == shown(plan, last, 0, pattern)
      }

      spec earlier_plays = plays
      match item {
        :show(pattern, frames) => {
          edit total = totals.get_or_insert(pattern, Nat.zero())
          total = total.add(frames.mul(times))
        }
        :change(_) => {}
        :repeat(repeat) => {
          plays[repeat.body] = plays[repeat.body].add(repeat.count.mul(times))
          prove every pattern: Text {
            pending(plan, plays, block, pattern)
              == pending(plan, earlier_plays, block, pattern)
                + times.value() * (repeat.count.value() * shown(plan, repeat.body, 0, pattern))
          } by {
            pending_after_change(plan, earlier_plays, plays, repeat.body, block, pattern)
          }
        }
      }
    }
  }

  prove every pattern: Text {
    unrolled(plan).count(frame => frame.pattern == pattern) == shown(plan, last, 0, pattern)
  } by {
    count_in_play(plan, last, 0, plan.settings.map(setting => setting.initial.value()), pattern)
  }

  totals
}
