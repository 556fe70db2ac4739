import ./model { Hold }
import ./recording

fn expanded(source: Str) -> Text {
  var written = List<u8>()
  expand.write_recording(parser.parse(source), line => written.extend(line))
  written.utf8_lossy()
}

// Expects that a sequence, once it's flattened, folds back into these same lines.
fn expect_recovered(lines: [Str]) {
  source = lines.join("\n") + "\n"
  expect fold(recording.parse(expanded(source))) == source
}

fn expect_round_trip(csv: Str) { expect expanded(fold(recording.parse(csv))) == csv }

test "nested repeats are recovered" {
  expect_recovered([
    `show white 5`,
    `repeat 4 {`,
    `  repeat 60 { show red 1 }`,
    `  repeat 3 {`,
    `    show green 2`,
    `    show blue 2`,
    `  }`,
    `  rest 9`,
    `}`,
  ])
}

test "steps are recovered, within other steps and around rows that don't follow them" {
  expect_recovered([
    `setting level 10`,
    `setting heat 20`,
    "",
    `repeat 3 step level from 10 by 100 step heat from 20 by -1 {`,
    `  repeat 4 step level by 2 { show red 1 }`,
    `  { set level 0; rest 1 }`,
    `  repeat 2 {`,
    `    add level 50`,
    `    show green 1`,
    `    set level 7`,
    `    show blue 1`,
    `  }`,
    `  repeat 5 step level from 1 by 1 { show white 1 }`,
    `}`,
    `set level 99`,
    `repeat 2 { rest 3 }`,
  ])
}

test "odd recordings expand to what they were" {
  expect_round_trip(
    each(
      "pattern,frames\n",
      "pattern,frames,level\n",
      "pattern,frames,from,by,step,\{ #\n},1,1,1,1,1\n},1,2,2,2,2\n},1,3,3,3,3\n rest,1,3,3,3,3\n",
      // These values differ by the fingerprints' modulus, so the rows look alike.
      "pattern,frames,n\na,1,0\na,1,2305843009213693951\na,1,0\na,1,0\na,1,4611686018427387902\n",
    )
  )
}

test "whatever a sequence plays expands back from its fold" (statements: List<model.Statement>) {
  expect_round_trip(model.csv(model.holds(statements)))
}

test "so does every short recording of three levels" {
  for code in 0..3.pow(7) {
    holds = List.filled_by(7, place => {
      Hold { pattern: "red", frames: 1, level: code / 3.pow(place) % 3, heat: place / 2 }
    })

    expect_round_trip(model.csv(holds))
  }
}

// Each cell rises at its own rate in an inner and an outer loop, which often can't be written.
test "so does every mix of rows that do and don't follow two nested steps" {
  for code in 0..3.pow(4) {
    rates = List.filled_by(4, place => code / 3.pow(place) % 3)
    var holds = List<Hold>()
    for outer in 0..3 {
      for inner in 0..3 {
        for row, pattern in ["red", "rest"] {
          level = 100 * outer * rates[row] + inner * rates[2 + row]
          holds.push(Hold { pattern, frames: 1, level, heat: 0 })
        }
      }
    }

    expect_round_trip(model.csv(holds))
  }
}

test "the final check rejects a sequence that differs in any way" {
  two_rows = recording.parse("pattern,frames,n\nred,1,5\nred,1,5\n")
  expect expands_to(`setting n 5; repeat 2 { show red 1 }`, two_rows)
  expect not expands_to(
    each(
      `setting n 5; show red 1`,
      `setting n 5; show red 2`,
      `setting n 5; repeat 1_000_000_000_000 { show red 1 }`,
      `setting n 5; repeat 2 { show blue 1 }`,
      `setting n 5; repeat 2 step n by 1 { show red 1 }`,
      `setting m 5; repeat 2 { show red 1 }`,
      `setting n 5; repeat 2 { show red 1`,
    ),
    two_rows,
  )
}
