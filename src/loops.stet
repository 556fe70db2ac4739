// Chooses the outermost loops in a stretch of rows. It's greedy: the run that saves the most rows
// is taken first, and the others make do with the rows that are left.
//
// Where a short cycle slips once, there's a long run for nearly every period, and they all overlap.
// So turning a run down mustn't take a step for each of its rows.
import sorted { SortedMap }
import ./runs { Run }
import ./sheet { Loop, Sheet }

// The start of each loop that's been chosen, by its end.
type Taken = SortedMap<Int, Int>

// Returns loops that don't overlap, in order.
pub fn choose(sheet: Sheet, start: Int, end: Int) -> List<Loop> {
  found = runs.find(sheet.fingerprints[start..end])
  crossings = count_crossings(found, end - start)
  var waiting = Heap<Run>(), chosen = List<Loop>(), taken = Taken()
  for run in found { waiting.push(run, is_better) }

  while waiting.pop(is_better) is some(run) {
    parts = free_parts(run, taken)
    if parts != [run] {
      for part in parts { waiting.push(part, is_better) }
      continue
    }

    first = best_start(run, crossings)
    passes = sheet.loop_at(start + first, run.period, run.passes()) else continue
    _ = taken.put(passes.end() - start, first)
    chosen.push(passes)
  }

  chosen.sort_by(passes => passes.start)
  chosen
}

fn is_better(a: Run, b: Run) -> Bool {
  (-rows_saved(a), a.period, a.start) < (-rows_saved(b), b.period, b.start)
}

fn rows_saved(run: Run) -> Int { (run.passes() - 1) * run.period }

// Returns the parts of a run that no loop has taken, and that still have enough passes. Only a few
// loops can overlap it, since each saved at least as many rows as it would.
fn free_parts(run: Run, taken: Taken) -> List<Run> {
  var parts = List<Run>(), start = run.start
  for entry in taken.iter().greater_than(run.start) {
    (loop_start, loop_end) = (entry.value, entry.key)
    if loop_start >= run.end { break }

    if start < loop_start { parts.push(Run { ..run, start, end: loop_start }) }
    start = loop_end
  }

  if start < run.end { parts.push(Run { ..run, start }) }

  parts.filter(part => part.passes() >= run.kind.fewest_passes)
}

// For each position, counts the runs that a cut just before it would split.
fn count_crossings(all: [Run], size: Int) -> List<Int> {
  var crossings = List.filled(size + 1, 0)
  for run in all {
    crossings[run.start + 1] += 1
    crossings[run.end] -= 1
  }

  for at in 1..=size { crossings[at] += crossings[at - 1] }

  crossings
}

// A run that ends partway through a pass leaves a choice of where its loop starts. This picks the
// start that splits the fewest other runs, at the loop's ends and between its passes.
fn best_start(run: Run, crossings: [Int]) -> Int {
  size = run.passes() * run.period
  var best = run.start, fewest = Int.max_value()
  for start in run.start..=run.end - size {
    splits = crossings[start] + crossings[start + run.period] + crossings[start + size]
    if splits < fewest { (best, fewest) = (start, splits) }
  }

  best
}
