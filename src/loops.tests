import ./recording

// Each letter is a row. Returns them with the loops that were chosen, as in "x3(ab)y".
fn looped(letters: Str) -> Text {
  rows = letters.char_list().map(letter => "{letter},1\n")
  all = recording.parse("pattern,frames\n{rows.join("")}")
  var text = "", at = 0
  for passes in choose(Sheet(all), 0, rows.size) {
    body = letters[passes.start..passes.start + passes.period]
    text.add("{letters[at..passes.start]}{passes.count}({body})")
    at = passes.end()
  }

  text + letters[at..]
}

test "the outermost loops are chosen" {
  expect looped("") == "" and looped("abc") == "abc"
  expect looped("xabababyccz") == "x3(ab)y2(c)z"
  expect looped("abaabaaba") == "3(aba)"
}

test "a run that overlaps a better one keeps the rest of its rows" {
  expect looped("abcabcabccc") == "3(abc)2(c)"
}

test "a loop starts where it doesn't split an inner one" {
  expect looped("bbaaaabbbbaaaabbbbaaaabbbbaa") == "2(b)3(aaaabbbb)2(a)"
}
