// Finds the stretches of a list that repeat, in about n log n steps. It only sees fingerprints, so
// what it finds has to be confirmed against the rows.
import ./fingerprint { Fingerprint, Fingerprints, add, multiply, subtract }

// In an exact run, each item equals the one a period before it. In a stepping run, it differs from
// that one by as much as that one did from the one before. Any two passes would do that, so it
// takes three.
pub table Kind | fewest_passes: Int {
  exact        | 2
  stepping     | 3
}

fn Kind.fingerprint_of(self, item: Fingerprints) -> Fingerprint {
  match self {
    :exact => item.scrambled
    :stepping => item.linear
  }
}

// The items from `start` up to `end`. The last pass may be incomplete.
pub data Run { start: Int, end: Int, period: Int, kind: Kind }

pub fn Run.passes(self) -> Int { (@end - @start) / @period }

// Returns each run that can't be made longer, unless it only groups the passes of another. So the
// same items may be a run at two periods, since a repeat may be able to play only one of them.
pub fn find(items: [Fingerprints]) -> List<Run> {
  var found = Map<(Int, Int), List<Run>>()

  // Exact runs come first, so that no step that's a false match can hide one.
  for kind in Kind.all {
    prefixes = Prefixes(items, kind)
    for period in 1..=items.size / 2 {
      prefixes.each_run(period, kind, run => {
        edit same_items = found.get_or_insert((run.start, run.end), [])
        if not same_items.any(other => period % other.period == 0) { same_items.push(run) }
      })
    }
  }

  found.values().join([])
}

// `sums[n]` is the fingerprint of the first n items, as the digits of a number in the base `base`.
type Prefixes { sums: List<Fingerprint>, powers: List<Fingerprint> }

const base: Fingerprint = 0x0b5a_d4ec_eda1_ce2b

fn Prefixes.new(items: [Fingerprints], kind: Kind) -> Prefixes {
  var sums: List<Fingerprint> = [0], powers: List<Fingerprint> = [1]
  for index, item in items {
    sums.push(add(multiply(sums[index], base), kind.fingerprint_of(item)))
    powers.push(multiply(powers[index], base))
  }

  Prefixes { sums, powers }
}

// A run has at least `period` positions in a row that agree with the passes after them. So it's
// enough to probe windows of half that width, since one of them has to lie among those positions.
fn Prefixes.each_run(self, period: Int, kind: Kind, visit: fn(Run)) {
  lookahead = period * (kind.fewest_passes - 1)
  limit = @sums.size - 1 - lookahead
  width = period.ceil_div(2)
  var probe = 0
  while probe + width <= limit {
    if not @agrees(probe, probe + width, period, kind) {
      probe += width
      continue
    }

    start = probe - longest(probe, size => @agrees(probe - size, probe, period, kind))
    end = probe + longest(limit - probe, size => @agrees(probe, probe + size, period, kind))
    if end - start >= period { visit(Run { start, end: end + lookahead, period, kind }) }

    probe = end + 1
  }
}

// Whether the items from `start` up to `end` agree with the passes after them.
fn Prefixes.agrees(self, start: Int, end: Int, period: Int, kind: Kind) -> Bool {
  @difference(end, period, kind) == multiply(@difference(start, period, kind), @powers[end - start])
}

fn Prefixes.difference(self, at: Int, period: Int, kind: Kind) -> Fingerprint {
  first_step = subtract(@sums[at + period], @sums[at])
  match kind {
    :exact => first_step
    :stepping => subtract(subtract(@sums[at + 2 * period], @sums[at + period]), first_step)
  }
}

// Returns the largest size up to `most` that `holds`, given that all smaller ones do too.
fn longest(most: Int, holds: fn(Int) -> Bool) -> Int {
  var size = 0, stride = 1
  while size + stride <= most and holds(size + stride) {
    size += stride
    stride *= 2
  }

  while stride > 1 {
    stride /= 2
    if size + stride <= most and holds(size + stride) { size += stride }
  }

  size
}
