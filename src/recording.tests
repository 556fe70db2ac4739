fn rewritten(text: Str) -> Text {
  recording = parse(text) catch e { return "{e.line}: {e.message}" }
  header_line(recording.settings) + recording.rows.map(row => row.line()).join("")
}

test "a recording is written back as it was read" {
  text = each(
    "pattern,frames\n",
    "pattern,frames,z,a (%)\n#f00 full,99999999999999999999,-99999999999999999999,0\nrest,1,2,3\n",
  )
  expect rewritten(text) == text
}

test "lines may end with CR LF, and the last needn't end" {
  expect rewritten("pattern,frames\r\nred,1\r\nred,2") == "pattern,frames\nred,1\nred,2\n"
}

test "a bad header is refused" {
  expect rewritten(each("", "red,1", "pattern", "frames,pattern"))
    == "1: a recording has to begin with the header pattern,frames"
  expect rewritten("pattern,frames,a,a") == `1: "a" is listed twice`
  expect rewritten("pattern,frames,") == `1: expected a setting's name, but found ""`
}

test "a row that wouldn't be written back as it is, is refused" {
  start = "pattern,frames,level\nred,1,1\n"
  expect rewritten("{start}\nred,1,1") == "3: a recording can't have a blank line"
  expect rewritten("{start}red,1") == "3: expected 3 cells, but found 2"
  expect rewritten("{start}red,1,1,1") == "3: expected 3 cells, but found 4"
  expect rewritten("{start}\"red\",1,1") == `3: expected a pattern's name, but found ""red""`
  expect rewritten("{start}red,0,1") == `3: expected at least one frame, but found "0"`
  expect rewritten("{start}red,-1,1") == `3: expected at least one frame, but found "-1"`
  expect rewritten("{start}red,1,3.3") == `3: expected a whole number, but found "3.3"`
  cell = each("00", "+0", "-0")
  expect rewritten("{start}red,1,{cell}") == "3: expected the plain form 0, but found \"{cell}\""
}
