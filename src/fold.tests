import ./helpers { expanded, frame_of }
import ./model { Hold }
import ./recording
import ./timing
import ./tokens

fn flattened(source: Str) -> Text { expanded(parser.parse(source)) }

// Expects that a sequence, once it's flattened, folds back into these same lines.
fn expect_recovered(lines: [Str]) {
  source = lines.join("\n") + "\n"
  expect fold(flattened(source)) == source
}

fn expect_round_trip(csv: Str) { expect flattened(fold(csv)) == csv }

test "nested repeats are recovered" {
  expect_recovered([
    `show white 5`,
    `repeat 4 {`,
    `  repeat 60 { show red 1 }`,
    `  repeat 3 {`,
    `    show green 2`,
    `    show blue 2`,
    `  }`,
    `  rest 9`,
    `}`,
  ])
}

test "steps are recovered, within other steps and around rows that don't follow them" {
  expect_recovered([
    `setting level 10`,
    `setting heat 20`,
    "",
    `repeat 3 step level from 10 by 100 step heat from 20 by -1 {`,
    `  repeat 4 step level by 2 { show red 1 }`,
    `  { set level 0; rest 1 }`,
    `  repeat 2 {`,
    `    add level 50`,
    `    show green 1`,
    `    set level 7`,
    `    show blue 1`,
    `  }`,
    `  repeat 5 step level from 1 by 1 { show white 1 }`,
    `}`,
    `set level 99`,
    `repeat 2 { rest 3 }`,
  ])
}

test "odd recordings expand to what they were" {
  expect_round_trip(
    each(
      "pattern,frames\n",
      "pattern,frames,level\n",
      "pattern,frames,from,by,step,\{ #\n},1,1,1,1,1\n},1,2,2,2,2\n},1,3,3,3,3\n rest,1,3,3,3,3\n",
      // These values differ by multiples of 2^61 - 1, so the rows' linear fingerprints are equal.
      "pattern,frames,n\na,1,0\na,1,2305843009213693951\na,1,0\na,1,0\na,1,4611686018427387902\n",
    )
  )
}

// The rows make the fold write the name in each kind of statement.
fn expect_name_survives(name: Str) {
  rows = [1, 0, 2, 3, 4, 0, 5, 6, 7, 8, 0, 9, 10, 11, 11].map(value => "{name},1,{value}\n")
  passes = [0, 100, 200].flat_map(base => ["{name},2,{base}\n", "{name},3,7\n", "a,4,{base + 1}\n"])
  expect_round_trip("pattern,frames,{name}\n{rows.join("")}{passes.join("")}")
}

test "a name comes back even if it's a word or a sign of the language" {
  expect_name_survives(
    each(
      `show rest repeat sequence run rate setting set add step from by 5 -5 1s # ; { } a#b a;b`.words()
        .list()
    )
  )
  expect_name_survives(each(" ", " a", "a ", "\u{feff}", "\u{a0}", "grün"))
}

test "any name is either refused or comes back" (name: Text) {
  if tokens.is_name(name) {
    expect_name_survives(name)
  } else if not name.has('\n') {
    expect fold("pattern,frames\n{name},1\n") fails tokens.Mistake { line: 2, .. }
  }
}

test "only a recording's line ends and byte-order mark don't come back" {
  expect flattened(fold("\u{feff}pattern,frames\r\nred,1\nred,1\r\nred,1"))
    == "pattern,frames\nred,1\nred,1\nred,1\n"
  expect fold("pattern,frames\nred,1\rred,1\n") fails tokens.Mistake { line: 2, .. }
}

test "whatever a sequence plays expands back from its fold" (statements: List<model.Statement>) {
  expect_round_trip(model.csv(model.holds(statements)))
}

test "every short recording of three levels expands back from its fold" {
  for code in 0..3.pow(7) {
    holds = List.filled_by(7, place => {
      Hold { pattern: "red", frames: 1, level: code / 3.pow(place) % 3, heat: place / 2 }
    })

    expect_round_trip(model.csv(holds))
  }
}

// Each cell rises at its own rate in an inner and an outer loop, which often can't be written.
test "every mix of rows that do and don't follow two nested steps expands back from its fold" {
  for code in 0..3.pow(4) {
    rates = List.filled_by(4, place => code / 3.pow(place) % 3)
    var holds = List<Hold>()
    for outer in 0..3 {
      for inner in 0..3 {
        for row, pattern in ["red", "rest"] {
          level = 100 * outer * rates[row] + inner * rates[2 + row]
          holds.push(Hold { pattern, frames: 1, level, heat: 0 })
        }
      }
    }

    expect_round_trip(model.csv(holds))
  }
}

fn with_levels(levels: [Int]) -> Text {
  "pattern,frames,level\n" + levels.map(level => "gray,60,{level}\n").join("")
}

// These rows also make three passes of five, but with two slopes, which no repeat can play.
test "two identical passes are a repeat, even if they fit a shorter period too" {
  later = [5, 6, 15, 0, 9, 10, 3].map(level => "  set level {level}\n  show gray 60\n")
  expect fold(with_levels([12, 5, 6, 15, 0, 9, 10, 3, 12, 5, 6, 15, 0, 9, 10, 3]))
    == "setting level 12\n\nrepeat 2 \{\n  show gray 60\n{later.join("")}}\n"
}

test "three passes with a step are a repeat, even if they fit a shorter period too" {
  folded = fold(with_levels([2, 1, 0, 5, 4, 3, 2, 1, 3, 5, 4, 3, 2, 1, 6, 5, 4, 3]))
  expect folded.lines()[2] == `repeat 3 step level from 0 by 3 {`
}

test "two identical rows are a repeat, even before one with the same linear fingerprint" {
  expect fold(with_levels([0, 0, (1 << 61) - 1])).lines()[2] == `repeat 2 { show gray 60 }`
}

// Goes by the printed sequence alone, and tries every stretch of the rows that no repeat plays.
fn expect_no_repeat_missed(levels: [Int]) {
  plan = parser.parse(fold(with_levels(levels)))
  var missed = List<List<Int>>()
  var start = 0  // of the rows that have been outside any repeat, up to here
  for end in 1..=levels.size {
    frame = frame_of(plan, 60 * (end - 1))
    if frame.passes.any(pass => pass.origin is :repeat(_)) { start = end }

    for size in 1..=(end - start) / 2 {
      if levels[end - 2 * size..end - size] == levels[end - size..end] {
        missed.push(copy levels[end - size..end])
      }
    }
  }

  expect missed == []
}

// A rise and a fall, whose rows are taken at a stride, fit steps at many periods at once.
test "no two identical stretches are left outside a repeat, however else their rows line up" {
  size = each(2..=11)
  for peak in 1..size {
    for stride in 1..size {
      for first in 0..size {
        expect_no_repeat_missed(List.filled_by(2 * size, row => {
          place = (first + row * stride) % size
          min(place * (size - peak), (size - place) * peak)
        }))
      }
    }
  }
}

// Levels that differ by a multiple of the fingerprints' modulus have the same linear fingerprint.
data Level { low: model.Count, moduli: model.Amount }
data Stretch { levels: List<Level>, passes: model.Count, step: Level? }

test "no identical stretches are missed among repeats, steps and equal linear fingerprints" (
  stretches: List<Stretch>,
) {
  var levels = List<Int>()
  for stretch in stretches.first_items(5) {
    for pass in 0..stretch.passes {
      for level in stretch.levels.first_items(5) {
        step = stretch.step else Level { low: 0, moduli: 0 }
        moduli = (level.moduli + pass * step.moduli) % 4
        levels.push(level.low + pass * step.low + moduli * ((1 << 61) - 1))
      }
    }
  }

  expect_no_repeat_missed(levels)
}

fn written(text: Str) -> WrittenRate {
  WrittenRate { value: timing.parse_rate(text) else panic("a bad rate in a test"), text }
}

test "a rate puts times in every kind of block, and leaves other numbers alone" {
  lines = [
    `rate 60`,
    `setting 60 60`,
    "",
    `repeat 60 step 60 from 60 by 60 {`,
    `  repeat 60 { show 60 1s }`,
    `  { set 60 0; rest 1m }`,
    `  show 1s 61`,
    `  add 60 6000`,
    `  show rate 1h`,
    `}`,
  ]
  source = lines.join("\n") + "\n"
  expect fold(flattened(source), written("60")) == source
}

// The holds get lengths that no other number in the fold has, so that `replace` finds just those.
fn expect_only_lengths_change(holds: [Hold]) {
  lengths = [90_001, 90_030, 432_000]
  csv = model.csv(holds.map(hold => Hold { ..hold, frames: lengths[hold.frames - 1] }))
  expect fold(csv, written("60"))
    == "rate 60\n" + fold(csv).replace("90030", "1500500ms").replace("432000", "2h")
}

test "a rate changes only a fold's lengths" (statements: List<model.Statement>) {
  expect_only_lengths_change(model.holds(statements))
}

test "a rate changes only a fold's lengths, however blocks nest" {
  for statements in model.nestings() { expect_only_lengths_change(model.holds(statements)) }
}

test "the final check rejects a sequence that differs in any way" {
  two_rows = recording.parse("pattern,frames,n\nred,1,5\nred,1,5\n")
  expect expands_to(`setting n 5; repeat 2 { show red 1 }`, two_rows)
  expect not expands_to(
    each(
      `setting n 5; show red 1`,
      `setting n 5; show red 2`,
      `setting n 5; repeat 1_000_000_000_000 { show red 1 }`,
      `setting n 5; repeat 2 { show blue 1 }`,
      `setting n 5; repeat 2 step n by 1 { show red 1 }`,
      `setting m 5; repeat 2 { show red 1 }`,
      `setting n 5; repeat 2 { show red 1`,
    ),
    two_rows,
  )
}

// Work that grows with the square of the rows would run into the limit on a test's steps.
test "a long flicker that drops one frame is folded without a long wait" {
  half = "red,1\ngreen,1\n".repeat(100_000) + "red,1\n"
  expect fold("pattern,frames\n{half}{half}").lines() == [
    `repeat 2 {`,
    `  repeat 100000 {`,
    `    show red 1`,
    `    show green 1`,
    `  }`,
    `  show red 1`,
    `}`,
  ]
}
