// Adds up the frames for each combination of a pattern and some settings' values.
//
// Each block is read once, however often it's played. Its shows go straight into the tallies of its
// owner, which is the block itself unless it shares another's. Its repeats become uses, which are
// counted once all the blocks have been read. Each part of that has a module in split/:
// - uses says what a repeat does to the settings that the table is split by.
// - graph keeps the uses that have yet to be counted.
// - sharing gives each block its owner, which saves time.
// - order decides when each use is counted, which saves memory.
// - counts keeps the tallies, and adds shows and uses to them.
import big { Nat }
import ./meaning { unrolled }
import ./plan { Plan }
import ./split/counts { Counts }
import ./split/graph { Graph, UseId }
import ./split/order { Walk }
import ./split/sharing { Assignment, Pools }
import ./split/uses { BlockId, Columns, Point, Use }
import ./tally { Line }
import ./totals { total_of }

pub const max_lines = 100_000

const one = Nat.from_u64(1)

// What the table of patterns shows: each pattern's total, and the lines that it's split into, with
// their frames, in no particular order.
pub data Breakdown { totals: Map<Text, Nat>, lines: List<(Line, Nat)> }

pub fn unsplit(plan: Plan) -> Breakdown {
  Breakdown { totals: totals.frames_by_pattern(plan), lines: [] }
}

// Fails if more than `limit` lines are played. No setting may be given twice.
pub fn by_settings(plan: Plan, settings: [Size], limit: Size = max_lines) -> Breakdown {
  claim if succeeds {
    every pattern: Text {
      frames_of(result.lines, pattern)
        == unrolled(plan).count(frame => frame.show.pattern == pattern)
    }
  }

  lines = find_lines(plan, settings, limit)
  by_pattern = totals.frames_by_pattern(plan)
  if not adds_up(lines, by_pattern) { panic("a split loses no frame, and counts none twice") }

  Breakdown { totals: by_pattern, lines }
}

pub spec fn frames_of(lines: [(Line, Nat)], pattern: Text) -> Int {
  lines.sum(((line, frames)) => if line.pattern == pattern { frames.value() } else { 0 })
}

// Whether the lines of each pattern add up to its total.
fn adds_up(lines: [(Line, Nat)], by_pattern: Map<Text, Nat>) -> Bool {
  claim if result {
    every pattern: Text { frames_of(lines, pattern) == total_of(by_pattern, pattern) }
  }

  var left = copy by_pattern
  for index, (line, frames) in lines {
    invariant every pattern: Text {
      frames_of(lines[..index], pattern) + total_of(left, pattern) == total_of(by_pattern, pattern)
    }

    edit total = left.get(line.pattern) else return false
    total = total.checked_sub(frames) else return false
  }

  left.all((_, total) => total.is_zero())
}

type Splitter { columns: Columns, graph: Graph, pools: Pools, walk: Walk, counts: Counts }

fn find_lines(plan: Plan, settings: [Size], limit: Size) -> List<(Line, Nat)> {
  var columns = Columns()
  for column, setting in settings { columns[setting] = column }

  whole_test = BlockId(plan.blocks.size - 1)
  values = settings.map(setting => plan.settings[setting].initial)
  start = Point { values, others: List.filled(settings.size, Nat.zero()) }
  var splitter = Splitter {
    columns,
    graph: Graph(whole_test, start),
    pools: Pools(),
    walk: Walk(plan.blocks.size),
    counts: Counts(limit),
  }

  // Only later blocks repeat a block, so all of its uses are known by the time that it's reached.
  for block in reverse BlockId(0)..=whole_test {
    if splitter.graph.is_played(block) { splitter.read_block(plan, block) }
  }

  ids = (take splitter.walk).depth_first(splitter.graph, whole_test)
  order.count_uses(ids, edit splitter.graph, edit splitter.counts)
  splitter.counts.entries(whole_test, start)
}

// Counts a block's own shows, and lists its repeats as uses.
fn Splitter.read_block(edit self, plan: Plan, block: BlockId) {
  assignment = sharing.assign_owner(block, edit @graph, edit @pools)
  Assignment { owner, plays, .. } = assignment
  var point = copy @graph.start(block), repeats = Set<UseId>()
  for item in plan.blocks[Int(block)].items {
    match item {
      :show(pattern, frames) => @counts.add_show(owner, point, pattern, frames.mul(plays))
      :change(change) => point.apply(change, @columns)
      :repeat(repeat) => if not plan.length_of(item).is_zero() {
        use = Use(repeat, owner, point, @columns)
        repeats.add(@graph.add(use, plays.mul(if use.is_ramp() { one } else { repeat.count })))
      }
    }
  }

  @walk.add_block(block, assignment, repeats.into_list())
}
