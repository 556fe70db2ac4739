// Adds up the frames spent on each pattern, by working out how often each block is played.
import big { Nat }
import ./plan { Plan }

// A pattern that's never played may be listed, with no frames.
pub fn frames_by_pattern(plan: Plan) -> Map<Text, Nat> {
  var totals = Map<Text, Nat>(), plays = List.filled(plan.blocks.size, Nat.zero())
  plays[plays.size - 1] = Nat.from_u64(1)

  // Only later blocks repeat a block, so its count is complete by the time that it's reached.
  for index, block in reverse plan.blocks {
    times = replace(edit plays[index], Nat.zero())
    for item in block.items {
      match item {
        :show(pattern, frames) => {
          edit total = totals.get_or_insert(pattern, Nat.zero())
          total = total.add(frames.mul(times))
        }
        :change(_) => {}
        :repeat(repeat) => plays[repeat.body] = plays[repeat.body].add(repeat.count.mul(times))
      }
    }
  }

  totals
}
