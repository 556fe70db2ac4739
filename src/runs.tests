// Tries every period at every position.
fn plain_runs(items: [Int]) -> Set<Run> {
  var found = List<Run>()
  for period in 1..=items.size {
    for kind in Kind.all {
      lookahead = if kind == :exact { period } else { 2 * period }
      var start = 0
      for at in 0..=items.size - lookahead {
        if at + lookahead < items.size and agrees_at(items, at, period, kind) { continue }

        end = at + lookahead
        if at - start >= period
            and not found.any(
              run => run.start == start and run.end == end and period % run.period == 0
            ) {
          found.push(Run { start, end, period, kind })
        }

        start = at + 1
      }
    }
  }

  Set.of(found)
}

fn agrees_at(items: [Int], at: Int, period: Int, kind: Kind) -> Bool {
  match kind {
    :exact => items[at] == items[at + period]
    :stepping => items[at + period] - items[at] == items[at + 2 * period] - items[at + period]
  }
}

fn runs_in(items: [Int]) -> Set<Run> {
  prints = items.map(item => Fingerprint(item))
  Set.of(find(prints.map(print => Fingerprints { linear: print, scrambled: print })))
}

test "a run is found with its whole extent and its shortest period" {
  expect runs_in([9, 1, 5, 1, 5, 1, 5, 1, 5, 1, 7])
    == Set.of([Run { start: 1, end: 10, period: 2, kind: :exact }])
  expect runs_in([10, 0, 20, 0, 30, 0, 7])
    == Set.of([Run { start: 0, end: 6, period: 2, kind: :stepping }])
  expect runs_in([]).is_empty()
}

test "the same items are a run at each period that isn't a multiple of another" {
  expect runs_in([12, 5, 6, 15, 0, 9, 10, 3, 12, 5, 6, 15, 0, 9, 10, 3]) == Set.of([
    Run { start: 0, end: 16, period: 5, kind: :stepping },
    Run { start: 0, end: 16, period: 8, kind: :exact },
    Run { start: 2, end: 14, period: 3, kind: :stepping },
  ])
}

test "every list of eight items of three kinds has the runs that a plain search finds" {
  for code in 0..3.pow(8) {
    items = List.filled_by(8, place => code / 3.pow(place) % 3)
    expect runs_in(items) == plain_runs(items)
  }
}

// It has runs at every scale.
test "the Thue-Morse sequence has the runs that a plain search finds" {
  items = List.filled_by(300, index => Int(u64(index).count_ones()) % 2)
  expect runs_in(items) == plain_runs(items)
}

type Digit = Int where 0 <= it <= 2

test "longer lists with repeats in them have the runs that a plain search finds" (
  pieces: List<(List<Digit>, Digit, Digit)>,
) {
  var items = List<Int>()
  for (piece, extra_passes, step) in pieces.first_items(4) {
    for pass in 0..=extra_passes {
      items.append(piece.first_items(12).map(item => item + pass * step))
    }
  }

  expect runs_in(items) == plain_runs(items)
}
