// Chooses the outermost loops in a stretch of rows. It's greedy: the run that saves the most rows
// is taken first, and the others make do with the rows that are left.
import ./runs { Run }
import ./sheet { Loop, Sheet }

// Returns loops that don't overlap, in order.
pub fn choose(sheet: Sheet, start: Int, end: Int) -> List<Loop> {
  found = runs.find(sheet.fingerprints[start..end])
  crossings = count_crossings(found, end - start)
  var waiting = Heap<Run>(), is_taken = List.filled(end - start, false), chosen = List<Loop>()
  for run in found { waiting.push(run, is_better) }

  while waiting.pop(is_better) is some(run) {
    if is_taken[run.start..run.end].has(true) {
      for part in free_parts(run, is_taken) { waiting.push(part, is_better) }
      continue
    }

    first = best_start(run, crossings)
    passes = sheet.loop_at(start + first, run.period, run.passes()) else continue
    is_taken[first..passes.end() - start].fill(true)
    chosen.push(passes)
  }

  chosen.sort_by(passes => passes.start)
  chosen
}

fn is_better(a: Run, b: Run) -> Bool {
  (-rows_saved(a), a.period, a.start) < (-rows_saved(b), b.period, b.start)
}

fn rows_saved(run: Run) -> Int { (run.passes() - 1) * run.period }

// Returns the parts of a run that no loop has taken, and that still have enough passes.
fn free_parts(run: Run, is_taken: [Bool]) -> List<Run> {
  var parts = List<Run>(), start = run.start
  for end in run.start..=run.end {
    if end < run.end and not is_taken[end] { continue }

    part = Run { ..run, start, end }
    if part.passes() >= run.kind.fewest_passes { parts.push(part) }
    start = end + 1
  }

  parts
}

// For each position, counts the runs that a cut just before it would split.
fn count_crossings(all: [Run], size: Int) -> List<Int> {
  var crossings = List.filled(size + 1, 0)
  for run in all {
    crossings[run.start + 1] += 1
    crossings[run.end] -= 1
  }

  for at in 1..=size { crossings[at] += crossings[at - 1] }

  crossings
}

// A run that ends partway through a pass leaves a choice of where its loop starts. This picks the
// start that splits the fewest other runs, at the loop's ends and between its passes.
fn best_start(run: Run, crossings: [Int]) -> Int {
  size = run.passes() * run.period
  var best = run.start, fewest = Int.max_value()
  for start in run.start..=run.end - size {
    splits = crossings[start] + crossings[start + run.period] + crossings[start + size]
    if splits < fewest { (best, fewest) = (start, splits) }
  }

  best
}
