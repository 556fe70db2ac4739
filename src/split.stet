// Adds up the frames for each combination of a pattern and some settings' values.
//
// Each block is tallied once, for the values that one real play of it starts with. Another play
// gives the same lines, except that a value moves with the start unless a `set` or a `from` inside
// has fixed it. So a block keeps a tally for each choice of columns that move, and a ramp in a
// column that doesn't move only multiplies the frames.
//
// Blocks share tallies where they can, so that runs which play the same lines are counted together,
// whatever braces are around them.
import big { Integer, Nat }
import ./meaning { unrolled }
import ./plan { Change, Plan, Repeat }
import ./tally { Line, Lines, Tally }
import ./totals { total_of }

pub const max_lines = 100_000

const zero = Integer.from_int(0)
const one = Nat.from_u64(1)

// The columns' values at some point in a block's tallied play. Each takes at least `others` other
// values there in other plays, and that's zero only if it takes none.
data Point { values: List<Integer>, others: List<Nat> }

// A column that has the same value in every play needs no tallies of its own.
fn Point.moves(self) -> List<Bool> { @others.map(count => not count.is_zero()) }

// A repeat that's counted in the tallies of the block `user`. `first_pass` is a point in that
// block, and not in the body. If no column steps, it has one pass, and the others count as copies
// of it.
data Use { user: Size, body: Size, first_pass: Point, passes: Nat, stride: List<Integer> }

fn Use.is_ramp(self) -> Bool { @passes != one }

// A block that's played. A use is given by its position in `Splitter.uses`.
type Summary {
  start: Point,
  tallies: Map<List<Bool>, Tally> = Map(),  // by which columns move
  uses: Deque<Size> = Deque(),              // that haven't been followed yet
  missing: Size = 0,                        // how many uses have yet to be added to its tallies
  users: Set<Size> = Set(),                 // the uses of this block that still need its tallies
}

type Splitter {
  columns: Map<Size, Size>,  // by setting
  summaries: Map<Size, Summary> = Map(),  // by block
  uses: Map<Use, Nat> = Map(),  // how many copies there are of each
  hosts: Map<List<(Use, Nat)>, Size> = Map(),  // the first block that's used in each way
  kept: Set<Size> = Set(),  // the blocks whose large tallies wait to be used again
  lines: Lines,
}

// What the table of patterns shows: each pattern's total, and the lines that it's split into, with
// their frames, in no particular order.
pub data Breakdown { totals: Map<Text, Nat>, lines: List<(Line, Nat)> }

pub fn unsplit(plan: Plan) -> Breakdown {
  Breakdown { totals: totals.frames_by_pattern(plan), lines: [] }
}

// Fails if more than `limit` lines are played. No setting may be given twice.
pub fn by_settings(plan: Plan, settings: [Size], limit: Size = max_lines) -> Breakdown {
  claim if succeeds {
    every pattern: Text {
      frames_of(result.lines, pattern)
        == unrolled(plan).count(frame => frame.show.pattern == pattern)
    }
  }

  lines = find_lines(plan, settings, limit)
  by_pattern = totals.frames_by_pattern(plan)
  if not adds_up(lines, by_pattern) { panic("a split loses no frame, and counts none twice") }

  Breakdown { totals: by_pattern, lines }
}

pub spec fn frames_of(lines: [(Line, Nat)], pattern: Text) -> Int {
  lines.sum(((line, frames)) => if line.pattern == pattern { frames.value() } else { 0 })
}

// Whether the lines of each pattern add up to its total.
fn adds_up(lines: [(Line, Nat)], by_pattern: Map<Text, Nat>) -> Bool {
  claim if result {
    every pattern: Text { frames_of(lines, pattern) == total_of(by_pattern, pattern) }
  }

  var left = copy by_pattern
  for index, (line, frames) in lines {
    invariant every pattern: Text {
      frames_of(lines[..index], pattern) + total_of(left, pattern) == total_of(by_pattern, pattern)
    }

    edit total = left.get(line.pattern) else return false
    total = total.checked_sub(frames) else return false
  }

  left.all((_, total) => total.is_zero())
}

fn find_lines(plan: Plan, settings: [Size], limit: Size) -> List<(Line, Nat)> {
  var splitter = Splitter { columns: Map(), lines: Lines(limit) }
  for column, setting in settings { splitter.columns[setting] = column }

  whole_test = plan.blocks.size - 1
  values = settings.map(setting => plan.settings[setting].initial)
  start = Point { values, others: List.filled(settings.size, Nat.zero()) }
  splitter.summaries[whole_test] = Summary { start }

  // Only later blocks repeat a block, so all of its starts are known by the time that it's reached.
  for block in reverse 0..plan.blocks.size {
    if splitter.summaries.has(block) { splitter.read_block(plan, block) }
  }

  splitter.add_all_uses(whole_test)
  splitter.summaries[whole_test].tallies.get(start.moves())?.entries(splitter.lines) else []
}

// Tallies a block's own shows, and lists its repeats.
fn Splitter.read_block(edit self, plan: Plan, block: Size) {
  home = @find_home(block)
  var point = copy @summaries[block].start, uses = Set<Size>()
  for item in plan.blocks[block].items {
    match item {
      :show(pattern, frames) => {
        // Deeply nested ramps are refused here, since tallying up to the limit would take long.
        for others in point.others { @lines.expect_room(others.add(one)) }

        edit own = @summaries[home.user].tallies.get_or_insert(point.moves(), Tally())
        own.count(Line { pattern, values: copy point.values }, frames.mul(home.plays), edit @lines)
      }
      :change(change) => point.apply(change, @columns)
      :repeat(repeat) => if not plan.length_of(item).is_zero() {
        use = use_of(repeat, home.user, point, @columns)
        uses.add(@note_use(use, home.plays.mul(if use.is_ramp() { one } else { repeat.count })))
      }
    }
  }

  for number in reverse uses.into_list() { @summaries[home.follower].uses.push_front(number) }
}

// A block's items are counted `plays` times in the tallies of `user`. Its uses are followed along
// with those of `follower`.
data Home { user: Size, plays: Nat, follower: Size }

// A block whose plays are all alike is counted in its user. Any other is counted in the first block
// that's used in the same ways, or in a multiple of them.
fn Splitter.find_home(edit self, block: Size) -> Home {
  numbers = @summaries[block].users.keys()

  // A count of many digits is left to multiply the finished tallies, since it slows each sum.
  if numbers.is_empty() or @uses.value_at(numbers[0]).bit_length() > 128 {
    return Home { user: block, plays: one, follower: block }
  }

  if numbers is [number] and not @uses.key_at(number).is_ramp() {
    plays = @take_copies(number) else panic("a block is read before it's counted")
    return Home { user: @uses.key_at(number).user, plays, follower: block }
  }

  var plays = Nat.zero()
  for number in numbers { plays = plays.gcd(@uses.value_at(number)) }
  for number in numbers {
    edit copies = @uses.value_at(number)
    copies = copies.div_rem(plays)?.quotient else panic("a use has a copy")
  }

  ways = numbers.map(number => (Use { ..@uses.key_at(number), body: 0 }, @uses.value_at(number)))
  host = @hosts.get_or_insert(ways, block)
  if host != block {
    for number in numbers { _ = @take_copies(number) }
  }

  Home { user: host, plays, follower: host }
}

fn Point.apply(edit self, change: Change, columns: Map<Size, Size>) {
  match change {
    :set(setting, value) => if columns.get(setting) is some(column) {
      @values[column] = value
      @others[column] = Nat.zero()
    }
    :add(setting, amount) => if columns.get(setting) is some(column) {
      @values[column] = @values[column].add(amount)
    }
  }
}

fn use_of(repeat: Repeat, user: Size, outside: Point, columns: Map<Size, Size>) -> Use {
  var first_pass = outside, stride = List.filled(columns.size, zero)
  skipped = repeat.skipped.to_integer()
  for step in repeat.steps {
    column = columns.get(step.setting) else continue
    if step.start is some(start) { first_pass.apply(:set(step.setting, start), columns) }
    first_pass.apply(:add(step.setting, step.amount.mul(skipped)), columns)
    if repeat.count != one { stride[column] = step.amount }
  }

  passes = if stride.all(amount => amount.is_zero()) { one } else { repeat.count }
  Use { user, body: repeat.body, first_pass, passes, stride }
}

// Adds copies of a use, and returns its position.
fn Splitter.note_use(edit self, use: Use, copies: Nat) -> Size {
  number = @uses.position_or_insert(use, Nat.zero())
  edit total = @uses.value_at(number)
  is_new = total.is_zero()
  total = total.add(copies)
  if is_new {
    @note_starts(use)
    @summaries[use.body].users.add(number)
    @summaries[use.user].missing += 1
  }

  number
}

// Marks a use as counted, and returns its copies. Returns none if it's been counted already.
fn Splitter.take_copies(edit self, number: Size) -> Nat? {
  (user, body) = (@uses.key_at(number).user, @uses.key_at(number).body)
  if not @summaries[body].users.swap_remove(number) { return none }

  @summaries[user].missing -= 1
  replace(edit @uses.value_at(number), Nat.zero())
}

// The first use of a block gives the play that's tallied. Each may start it at other values too.
fn Splitter.note_starts(edit self, use: Use) {
  edit body = @summaries.get_or_insert(use.body, Summary { start: use.first_pass })
  later_passes = use.passes.checked_sub(one) else panic("a repeat that's played has a pass")
  for column, edit others in body.start.others {
    // However the passes overlap, each one reaches a value beyond all those before it.
    var found = use.first_pass.others[column]
    if not use.stride[column].is_zero() { found = found.add(later_passes) }
    if found.is_zero() and use.first_pass.values[column] != body.start.values[column] {
      found = one
    }

    if found.compare(others) > 0 { others = found }
  }
}

// This goes depth first, so that few tallies are waiting to be used at any time.
fn Splitter.add_all_uses(edit self, whole_test: Size) {
  var unfinished: List<Size> = [whole_test]
  while unfinished.last() is some(block) {
    number = @summaries[block].uses.pop_back() else {
      _ = unfinished.pop()
      continue
    }

    body = @uses.key_at(number).body
    if @summaries[body].uses.is_empty() {
      @add_use(number)
      @keep_or_hand_on(body)
    } else {
      unfinished.push(body)
      @summaries[block].uses.push_back(number)
    }
  }
}

// A complete block's tallies can wait for its other users, or be added to them all now and dropped.
// That may start a tally in each user, so it's only done once as many blocks are waiting already.
// Then one sweep waits for a thousand days, but the days don't all wait to be played again.
fn Splitter.keep_or_hand_on(edit self, block: Size) {
  var complete: List<Size> = [block]
  while complete.pop() is some(body) {
    if not @summaries[body].tallies.any((_, tally) => tally.is_large(@lines)) { continue }

    if @summaries[body].users.size > @kept.size {
      @kept.add(body)
      continue
    }

    for number in @summaries[body].users.keys() {
      @add_use(number)
      user = @uses.key_at(number).user
      if @summaries[user].missing == 0 { complete.push(user) }
    }
  }
}

// Adds a repeat's frames to its user's tallies, unless they're there. Its body has to be complete.
fn Splitter.add_use(edit self, number: Size) {
  copies = @take_copies(number) else return
  use = @uses.key_at(number)
  edit body = @summaries[use.body]
  if body.users.is_empty() { _ = @kept.swap_remove(use.body) }

  tallies = if body.users.is_empty() {
    replace(edit body.tallies, Map())
  } else {
    copy body.tallies
  }

  shift = List.filled_by(
    @columns.size,
    column => use.first_pass.values[column].sub(body.start.values[column]),
  )

  for (moves, first) in take tallies.into_list() {
    var played = first
    played.multiply(copies)
    played.shift(only(moves, shift), edit @lines)
    played.repeat(use.passes, only(moves, use.stride), edit @lines)
    still_moves = List.filled_by(
      moves.size,
      column => moves[column] and not use.first_pass.others[column].is_zero(),
    )
    @summaries[use.user].tallies.get_or_insert(still_moves, Tally()).merge(played)
  }
}

// Returns the amounts for the columns that move, and zero for the others.
fn only(moves: [Bool], amounts: [Integer]) -> List<Integer> {
  List.filled_by(moves.size, column => if moves[column] { amounts[column] } else { zero })
}
