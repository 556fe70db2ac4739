import ./helpers { nat }
import ./numbers
import ./parser

// Returns the pattern and the settings at a frame, as in "red 50".
fn shown(text: Str, frame: Str) -> Text {
  number = numbers.parse_count(frame) else panic("a bad frame in a test")
  state = state_at(parser.parse(text), number) else return "ended"
  "{state.pattern} {state.values.map(value => "{value}").join(" ")}"
}

// Returns the value of the one setting at each frame. It starts at 50.
fn levels(statements: Str) -> Text {
  plan = parser.parse("setting level 50 {statements}")
  var all = List<Text>()
  while state_at(plan, nat(all.size)) is some(state) { all.push("{state.values[0]}") }

  all.join(" ")
}

test "a change ends with its block, whatever kind that is" {
  expect levels(`rest 1 { set level 7; rest 1 } rest 1`) == "50 7 50"
  expect levels(`repeat 2 { rest 1; add level 1; rest 1 } rest 1`) == "50 51 50 51 50"
  expect levels(`sequence a { rest 1; set level 7; rest 1 } set level 9; run a; rest 1`) == "9 7 9"
  expect levels(`repeat 3 step level by 5 { rest 1 } rest 1`) == "50 55 60 50"
  expect levels(`repeat 3 step level from 1 by -1 { rest 1 } rest 1`) == "1 0 -1 50"
}

test "nested steps add up, unless a set or a from starts again" {
  expect levels(`repeat 2 step level by 10 { repeat 2 step level by 1 { rest 1 } }`)
    == "50 51 60 61"
  expect levels(`repeat 2 step level by 10 { rest 1; repeat 2 step level from 0 by 1 { rest 1 } }`)
    == "50 0 1 60 0 1"
  expect levels(`repeat 2 step level by 10 { rest 1; set level 0; rest 1 }`) == "50 0 60 0"
}

test "a frame is found among more passes than could ever be unrolled" {
  text = `setting n 0; repeat 1_000_000_000_000_000_000_000 step n by 7 { show red 2; rest 1 }`
  expect shown(text, "2999999999999999999998") == "red 6999999999999999999993"
  expect shown(text, "2999999999999999999999") == "rest 6999999999999999999993"
  expect shown(text, "3000000000000000000000") == "ended"
}

expect shown("", "0") == "ended"
expect levels(`repeat 9 {} repeat 0 { set level 1; rest 1 } rest 1`) == "50"
