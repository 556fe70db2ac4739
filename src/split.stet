// Adds up the frames for each combination of a pattern and some settings' values.
//
// Blocks share tallies where they can, so that runs which play the same lines are counted together,
// whatever braces are around them.
import big { Nat }
import ./meaning { unrolled }
import ./plan { Plan }
import ./split/counts { Counts }
import ./split/uses { BlockId, Columns, Point, Use }
import ./tally { Line }
import ./totals { total_of }

pub const max_lines = 100_000

const one = Nat.from_u64(1)

// A block that's played. A use is given by its position in `Splitter.uses`.
type Summary {
  start: Point,
  uses: Deque<Size> = Deque(),  // that haven't been followed yet
  missing: Size = 0,            // how many uses have yet to be added to its tallies
  users: Set<Size> = Set(),     // the uses of this block that still need its tallies
}

type Splitter {
  columns: Columns,
  summaries: Map<BlockId, Summary> = Map(),
  uses: Map<Use, Nat> = Map(),  // how many copies there are of each
  hosts: Map<List<(Use, Nat)>, BlockId> = Map(),  // the first block that's used in each way
  kept: Set<BlockId> = Set(),  // the blocks whose large tallies wait to be used again
  counts: Counts,
}

// What the table of patterns shows: each pattern's total, and the lines that it's split into, with
// their frames, in no particular order.
pub data Breakdown { totals: Map<Text, Nat>, lines: List<(Line, Nat)> }

pub fn unsplit(plan: Plan) -> Breakdown {
  Breakdown { totals: totals.frames_by_pattern(plan), lines: [] }
}

// Fails if more than `limit` lines are played. No setting may be given twice.
pub fn by_settings(plan: Plan, settings: [Size], limit: Size = max_lines) -> Breakdown {
  claim if succeeds {
    every pattern: Text {
      frames_of(result.lines, pattern)
        == unrolled(plan).count(frame => frame.show.pattern == pattern)
    }
  }

  lines = find_lines(plan, settings, limit)
  by_pattern = totals.frames_by_pattern(plan)
  if not adds_up(lines, by_pattern) { panic("a split loses no frame, and counts none twice") }

  Breakdown { totals: by_pattern, lines }
}

pub spec fn frames_of(lines: [(Line, Nat)], pattern: Text) -> Int {
  lines.sum(((line, frames)) => if line.pattern == pattern { frames.value() } else { 0 })
}

// Whether the lines of each pattern add up to its total.
fn adds_up(lines: [(Line, Nat)], by_pattern: Map<Text, Nat>) -> Bool {
  claim if result {
    every pattern: Text { frames_of(lines, pattern) == total_of(by_pattern, pattern) }
  }

  var left = copy by_pattern
  for index, (line, frames) in lines {
    invariant every pattern: Text {
      frames_of(lines[..index], pattern) + total_of(left, pattern) == total_of(by_pattern, pattern)
    }

    edit total = left.get(line.pattern) else return false
    total = total.checked_sub(frames) else return false
  }

  left.all((_, total) => total.is_zero())
}

fn find_lines(plan: Plan, settings: [Size], limit: Size) -> List<(Line, Nat)> {
  var splitter = Splitter { columns: Map(), counts: Counts(limit) }
  for column, setting in settings { splitter.columns[setting] = column }

  whole_test = BlockId(plan.blocks.size - 1)
  values = settings.map(setting => plan.settings[setting].initial)
  start = Point { values, others: List.filled(settings.size, Nat.zero()) }
  splitter.summaries[whole_test] = Summary { start }

  // Only later blocks repeat a block, so all of its starts are known by the time that it's reached.
  for block in reverse BlockId(0)..=whole_test {
    if splitter.summaries.has(block) { splitter.read_block(plan, block) }
  }

  splitter.add_all_uses(whole_test)
  splitter.counts.entries(whole_test, start)
}

// Tallies a block's own shows, and lists its repeats.
fn Splitter.read_block(edit self, plan: Plan, block: BlockId) {
  home = @find_home(block)
  var point = copy @summaries[block].start, uses = Set<Size>()
  for item in plan.blocks[Int(block)].items {
    match item {
      :show(pattern, frames) => @counts.add_show(home.owner, point, pattern, frames.mul(home.plays))
      :change(change) => point.apply(change, @columns)
      :repeat(repeat) => if not plan.length_of(item).is_zero() {
        use = Use(repeat, home.owner, point, @columns)
        uses.add(@note_use(use, home.plays.mul(if use.is_ramp() { one } else { repeat.count })))
      }
    }
  }

  for number in reverse uses.into_list() { @summaries[home.follower].uses.push_front(number) }
}

// A block's items are counted `plays` times in the tallies of `owner`. Its uses are followed along
// with those of `follower`.
data Home { owner: BlockId, plays: Nat, follower: BlockId }

// A block whose plays are all alike is counted in its owner. Any other is counted in the first
// block that's used in the same ways, or in a multiple of them.
fn Splitter.find_home(edit self, block: BlockId) -> Home {
  numbers = @summaries[block].users.keys()

  // A count of many digits is left to multiply the finished tallies, since it slows each sum.
  if numbers.is_empty() or @uses.value_at(numbers[0]).bit_length() > 128 {
    return Home { owner: block, plays: one, follower: block }
  }

  if numbers is [number] and not @uses.key_at(number).is_ramp() {
    plays = @take_copies(number) else panic("a block is read before it's counted")
    return Home { owner: @uses.key_at(number).owner, plays, follower: block }
  }

  var plays = Nat.zero()
  for number in numbers { plays = plays.gcd(@uses.value_at(number)) }
  for number in numbers {
    edit copies = @uses.value_at(number)
    copies = copies.div_rem(plays)?.quotient else panic("a use has a copy")
  }

  ways = numbers.map(number => (Use { ..@uses.key_at(number), body: 0 }, @uses.value_at(number)))
  host = @hosts.get_or_insert(ways, block)
  if host != block {
    for number in numbers { _ = @take_copies(number) }
  }

  Home { owner: host, plays, follower: host }
}

// Adds copies of a use, and returns its position.
fn Splitter.note_use(edit self, use: Use, copies: Nat) -> Size {
  number = @uses.position_or_insert(use, Nat.zero())
  edit total = @uses.value_at(number)
  is_new = total.is_zero()
  total = total.add(copies)
  if is_new {
    @note_starts(use)
    @summaries[use.body].users.add(number)
    @summaries[use.owner].missing += 1
  }

  number
}

// Marks a use as counted, and returns its copies. Returns none if it's been counted already.
fn Splitter.take_copies(edit self, number: Size) -> Nat? {
  (owner, body) = (@uses.key_at(number).owner, @uses.key_at(number).body)
  if not @summaries[body].users.swap_remove(number) { return none }

  @summaries[owner].missing -= 1
  replace(edit @uses.value_at(number), Nat.zero())
}

// The first use of a block gives the play that's tallied. Each may start it at other values too.
fn Splitter.note_starts(edit self, use: Use) {
  edit body = @summaries.get_or_insert(use.body, Summary { start: use.first_pass })
  body.start.add_starts(use)
}

// This goes depth first, so that few tallies are waiting to be used at any time.
fn Splitter.add_all_uses(edit self, whole_test: BlockId) {
  var unfinished: List<BlockId> = [whole_test]
  while unfinished.last() is some(block) {
    number = @summaries[block].uses.pop_back() else {
      _ = unfinished.pop()
      continue
    }

    body = @uses.key_at(number).body
    if @summaries[body].uses.is_empty() {
      @add_use(number)
      @keep_or_hand_on(body)
    } else {
      unfinished.push(body)
      @summaries[block].uses.push_back(number)
    }
  }
}

// A complete block's tallies can wait for its other users, or be added to them all now and dropped.
// That may start a tally in each owner, so it's only done once as many blocks are waiting already.
// Then one sweep waits for a thousand days, but the days don't all wait to be played again.
fn Splitter.keep_or_hand_on(edit self, block: BlockId) {
  var complete: List<BlockId> = [block]
  while complete.pop() is some(body) {
    if not @counts.has_large_tally(body) { continue }

    if @summaries[body].users.size > @kept.size {
      @kept.add(body)
      continue
    }

    for number in @summaries[body].users.keys() {
      @add_use(number)
      owner = @uses.key_at(number).owner
      if @summaries[owner].missing == 0 { complete.push(owner) }
    }
  }
}

// Adds a repeat's frames to its owner's tallies, unless they're there. Its body has to be complete.
fn Splitter.add_use(edit self, number: Size) {
  copies = @take_copies(number) else return
  use = @uses.key_at(number)
  body = @summaries[use.body]
  if body.users.is_empty() { _ = @kept.swap_remove(use.body) }

  @counts.add_use(use, copies, body.start, is_last: body.users.is_empty())
}
