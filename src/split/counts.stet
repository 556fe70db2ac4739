// Counts a split's frames, in tallies for each block that owns some.
//
// A block is tallied for the values that one real play of it starts with. Another play gives the
// same lines, except that a value moves with the start unless a `set` or a `from` inside has fixed
// it. So a block has a tally for each choice of columns that move, and a ramp in a column that
// doesn't move only multiplies the frames.
import big { Integer, Nat }
import /src/tally { Line, Lines, Tally }
import ./uses { BlockId, Point, Use }

const zero = Integer.from_int(0)
const one = Nat.from_u64(1)

// A block's tallies, by which columns move.
type Tallies = Map<List<Bool>, Tally>

pub type Counts { lines: Lines, by_owner: Map<BlockId, Tallies> = Map() }

// Counting fails once it's known that there are more than `limit` lines.
pub fn Counts.new(limit: Size) -> Counts { Counts { lines: Lines(limit) } }

pub fn Counts.add_show(edit self, owner: BlockId, point: Point, pattern: Text, frames: Nat) {
  // Deeply nested ramps are refused here, since tallying up to the limit would take long.
  for others in point.others { @lines.expect_room(others.add(one)) }

  edit own = @by_owner.get_or_insert(owner, Map()).get_or_insert(point.moves(), Tally())
  own.count(Line { pattern, values: copy point.values }, frames, edit @lines)
}

// Adds copies of a use to its owner's tallies. Its body was tallied from `body_start`. If this is
// the body's last use, its tallies are moved, and not copied.
pub fn Counts.add_use(edit self, use: Use, copies: Nat, body_start: Point, is_last: Bool) {
  tallies = if is_last {
    @by_owner.swap_remove(use.body) else panic("a block that's used has frames")
  } else {
    copy @by_owner[use.body]
  }

  shift = List.filled_by(
    body_start.values.size,
    column => use.first_pass.values[column].sub(body_start.values[column]),
  )

  for (moves, first) in take tallies.into_list() {
    var played = first
    played.multiply(copies)
    played.shift(only(moves, shift), edit @lines)
    played.repeat(use.passes, only(moves, use.stride), edit @lines)
    still_moves = List.filled_by(
      moves.size,
      column => moves[column] and not use.first_pass.others[column].is_zero(),
    )
    @by_owner.get_or_insert(use.owner, Map()).get_or_insert(still_moves, Tally()).merge(played)
  }
}

// Returns the amounts for the columns that move, and zero for the others.
fn only(moves: [Bool], amounts: [Integer]) -> List<Integer> {
  List.filled_by(moves.size, column => if moves[column] { amounts[column] } else { zero })
}

pub fn Counts.has_large_tally(self, block: BlockId) -> Bool {
  @by_owner.get(block) is some(tallies) and tallies.any((_, tally) => tally.is_large(@lines))
}

// Returns the lines of a block that only ever starts at this point, with their frames.
pub fn Counts.entries(self, block: BlockId, start: Point) -> List<(Line, Nat)> {
  @by_owner.get(block)?.get(start.moves())?.entries(@lines) else []
}
