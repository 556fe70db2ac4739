// Adds up the frames for each combination of a pattern and some settings' values.
//
// Blocks share tallies where they can, so that runs which play the same lines are counted together,
// whatever braces are around them.
import big { Nat }
import ./meaning { unrolled }
import ./plan { Plan }
import ./split/counts { Counts }
import ./split/graph { Graph, UseId }
import ./split/sharing { Assignment, Pools }
import ./split/uses { BlockId, Columns, Point, Use }
import ./tally { Line }
import ./totals { total_of }

pub const max_lines = 100_000

const one = Nat.from_u64(1)

type Splitter {
  columns: Columns,
  graph: Graph,
  to_follow: List<Deque<UseId>>,  // by block
  pools: Pools = Pools(),
  kept: Set<BlockId> = Set(),  // the blocks whose large tallies wait to be used again
  counts: Counts,
}

// What the table of patterns shows: each pattern's total, and the lines that it's split into, with
// their frames, in no particular order.
pub data Breakdown { totals: Map<Text, Nat>, lines: List<(Line, Nat)> }

pub fn unsplit(plan: Plan) -> Breakdown {
  Breakdown { totals: totals.frames_by_pattern(plan), lines: [] }
}

// Fails if more than `limit` lines are played. No setting may be given twice.
pub fn by_settings(plan: Plan, settings: [Size], limit: Size = max_lines) -> Breakdown {
  claim if succeeds {
    every pattern: Text {
      frames_of(result.lines, pattern)
        == unrolled(plan).count(frame => frame.show.pattern == pattern)
    }
  }

  lines = find_lines(plan, settings, limit)
  by_pattern = totals.frames_by_pattern(plan)
  if not adds_up(lines, by_pattern) { panic("a split loses no frame, and counts none twice") }

  Breakdown { totals: by_pattern, lines }
}

pub spec fn frames_of(lines: [(Line, Nat)], pattern: Text) -> Int {
  lines.sum(((line, frames)) => if line.pattern == pattern { frames.value() } else { 0 })
}

// Whether the lines of each pattern add up to its total.
fn adds_up(lines: [(Line, Nat)], by_pattern: Map<Text, Nat>) -> Bool {
  claim if result {
    every pattern: Text { frames_of(lines, pattern) == total_of(by_pattern, pattern) }
  }

  var left = copy by_pattern
  for index, (line, frames) in lines {
    invariant every pattern: Text {
      frames_of(lines[..index], pattern) + total_of(left, pattern) == total_of(by_pattern, pattern)
    }

    edit total = left.get(line.pattern) else return false
    total = total.checked_sub(frames) else return false
  }

  left.all((_, total) => total.is_zero())
}

fn find_lines(plan: Plan, settings: [Size], limit: Size) -> List<(Line, Nat)> {
  var columns = Columns()
  for column, setting in settings { columns[setting] = column }

  whole_test = BlockId(plan.blocks.size - 1)
  values = settings.map(setting => plan.settings[setting].initial)
  start = Point { values, others: List.filled(settings.size, Nat.zero()) }
  to_follow = List.filled(plan.blocks.size, Deque<UseId>())
  var splitter = Splitter {
    columns,
    graph: Graph(whole_test, start),
    to_follow,
    counts: Counts(limit),
  }

  // Only later blocks repeat a block, so all of its uses are known by the time that it's reached.
  for block in reverse BlockId(0)..=whole_test {
    if splitter.graph.is_played(block) { splitter.read_block(plan, block) }
  }

  splitter.add_all_uses(whole_test)
  splitter.counts.entries(whole_test, start)
}

// Counts a block's own shows, and lists its repeats as uses.
fn Splitter.read_block(edit self, plan: Plan, block: BlockId) {
  Assignment { strategy, owner, plays } = sharing.assign_owner(block, edit @graph, edit @pools)
  var point = copy @graph.start(block), repeats = Set<UseId>()
  for item in plan.blocks[Int(block)].items {
    match item {
      :show(pattern, frames) => @counts.add_show(owner, point, pattern, frames.mul(plays))
      :change(change) => point.apply(change, @columns)
      :repeat(repeat) => if not plan.length_of(item).is_zero() {
        use = Use(repeat, owner, point, @columns)
        repeats.add(@graph.add(use, plays.mul(if use.is_ramp() { one } else { repeat.count })))
      }
    }
  }

  listed_under = if strategy is :pooled { owner } else { block }
  for id in reverse repeats.into_list() { @to_follow[Int(listed_under)].push_front(id) }
}

// This goes depth first, so that few tallies are waiting to be used at any time.
fn Splitter.add_all_uses(edit self, whole_test: BlockId) {
  var unfinished: List<BlockId> = [whole_test]
  while unfinished.last() is some(block) {
    id = @to_follow[Int(block)].pop_back() else {
      _ = unfinished.pop()
      continue
    }

    body = @graph.use(id).body
    if @to_follow[Int(body)].is_empty() {
      @add_use(id)
      @keep_or_hand_on(body)
    } else {
      unfinished.push(body)
      @to_follow[Int(block)].push_back(id)
    }
  }
}

// A complete block's tallies can wait for its other users, or be added to them all now and dropped.
// That may start a tally in each owner, so it's only done once as many blocks are waiting already.
// Then one sweep waits for a thousand days, but the days don't all wait to be played again.
fn Splitter.keep_or_hand_on(edit self, block: BlockId) {
  var complete: List<BlockId> = [block]
  while complete.pop() is some(body) {
    if not @counts.has_large_tally(body) { continue }

    if @graph.pending(body).size > @kept.size {
      @kept.add(body)
      continue
    }

    for id in @graph.pending(body).keys() {
      @add_use(id)
      owner = @graph.use(id).owner
      if @graph.is_complete(owner) { complete.push(owner) }
    }
  }
}

// Adds a use's frames to its owner's tallies, unless they're there. Its body has to be complete.
fn Splitter.add_use(edit self, id: UseId) {
  copies = @graph.take_copies(id) else return
  use = @graph.use(id)
  is_last = @graph.pending(use.body).is_empty()
  if is_last { _ = @kept.swap_remove(use.body) }

  @counts.add_use(use, copies, @graph.start(use.body), is_last)
}
