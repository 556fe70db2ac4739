import ./model { Statement }

fn length(text: Str) -> Text { "{parse(text).length()}" }

fn mistake(text: Str) -> Text {
  _ = parse(text) catch e { return "{e.line}: {e.message}" }
  "no mistake"
}

test "repeats multiply, and a sequence only plays when it's run" {
  expect length("") == "0"
  expect length("show red 60\nrest 30") == "90"
  expect length(`repeat 1_000 { show red 2; repeat 3 { rest 1 } }`) == "5000"
  expect length(`repeat 0 { show red 2 } repeat 5 {}`) == "0"
  expect length(`sequence a { rest 7 }`) == "0"
  expect length(`sequence a { rest 7 } sequence b { run a; run a } repeat 3 { run b }`) == "42"
}

test "comments, quoted names and keywords as names" {
  expect length("# rest 5\r\nrest 1 # }\r\nrest 2# the end") == "3"
  expect length(`show "#FF0000; {full}" 1 show repeat 2 show grün 4`) == "7"
}

test "a tab separates words, a comma doesn't, and a quoted word is never a part of the syntax" {
  expect length("\tshow\tred\t5\t") == "5"
  expect mistake("show red , 5") == `1: expected a number of frames or a time, but found ","`
  expect mistake(`repeat 2 "{" }`) == `1: expected an opening brace, but found "{"`
  expect mistake(`{ rest 1 "}"`)
    == `1: expected a statement, such as show, rest, repeat or run, but found "}"`
}

test "the innermost block that's left open is refused, on the line where it begins" {
  opening = each("\{", "repeat 2\n\{")
  expect mistake("\{\n\n{opening}\nrest 1\n") == "3: this block is never closed"
  expect mistake("\n\nsequence a\n\{\nrest 1\n") == "3: this block is never closed"
}

test "LF, CR LF and CR each end one line, and any comment or quote on it" {
  end = each("\n", "\r\n", "\r")
  expect length("show red 1 # c{end}show green 5{end}") == "6"
  expect mistake("# c{end}{end}rest 1{end}}") == "4: this brace has no block to close"
  expect mistake("rest 1{end}show \"a{end}b\" 1") == "2: this quote is never closed"
}

test "no other kind of line break can hide a statement in a comment" {
  end = each("\u{b}", "\u{c}", "\u{85}", "\u{2028}", "\u{2029}")
  expect mistake("\nshow red 1 # c{end}show green 5")
    == "2: this comment has a line break that isn't LF, CR LF or CR"
  expect length("show red 1 # c{end}\nshow green 5") == "6"
}

test "a mistake is refused with its line" {
  expect mistake("rest 1\n\nshwo red 1")
    == `3: expected a statement, such as show, rest, repeat or run, but found "shwo"`
  expect mistake("show red\n") == "1: expected a number of frames or a time, but the file ends"
  expect mistake("rest -1") == `1: expected a number of frames or a time, but found "-1"`
  expect mistake("rest 0") == "1: a pattern has to show for at least one frame"
  expect mistake("show a,b 1") == `1: expected a pattern's name, but found "a,b"`
  expect mistake("show \"red 1\n\"") == "1: this quote is never closed"
  expect mistake(`repeat { }`) == `1: expected a number of passes, but found "{"`
  expect mistake("repeat 2 rest 1") == `1: expected an opening brace, but found "rest"`
  expect mistake("rest 1\nrepeat 2 \{\nrest 1") == "2: this block is never closed"
  expect mistake("rest 1\n}") == "2: this brace has no block to close"
}

test "a sequence is defined once, at the top level, before it's run" {
  expect mistake(each(`run a; sequence a {}`, `sequence a { run a }`))
    == `1: there's no finished sequence "a" above this line`
  expect mistake(`sequence a {} sequence a {}`) == `1: the sequence "a" is already defined`
  expect mistake(`repeat 2 { sequence a {} }`) == "1: a sequence can't be defined inside a block"
}

test "a setting is defined once, at the top level, before it's changed" {
  expect mistake(each("set level 1", "add level 1", `repeat 2 step level by 1 {}`))
    == `1: there's no setting "level" above this line`
  expect mistake("setting a 1\nsetting a 2") == `2: the setting "a" is already defined`
  expect mistake(`{ setting a 1 }`) == "1: a setting can't be defined inside a block"
  expect mistake("setting volts 3.3") == `1: expected a whole number, but found "3.3"`
  expect mistake(`setting a 1 repeat 2 step a by 1 step a by 2 {}`)
    == `1: this repeat already steps "a"`
  expect mistake(`setting a 1 setting b 1 repeat 2 step a by 1 step b by 1 step a by 2 {}`)
    == `1: this repeat already steps "a"`
  expect mistake(`setting a 1 repeat 2 step a from 1 {}`)
    == `1: expected "by" and the size of the step, but found "{"`
}

test "a time needs a rate, and has to be a whole number of frames" {
  expect length("rate 60; show red 1.5s; rest 1h; rest 1") == "216091"
  expect mistake("rest 1s\nrate 60") == "1: a time needs a rate above it"
  expect mistake("rate 60\nrest 110ms")
    == "2: this time is between 6 frames and the next whole number"
  expect mistake("rate 60\nrate 50") == "2: the rate is already defined"
  expect mistake(`{ rate 60 }`) == "1: the rate can't be defined inside a block"
  expect mistake("rate 0") == `1: expected a rate such as 60, 59.94 or 60000/1001, but found "0"`
}

const definitions = `setting a 0; setting rest 0; sequence s {}`

const statements: List<Text> = [
  "show red 5",
  "rest 5",
  "set a 1",
  "add a 1",
  "run s",
  "setting b 1",
  "rate 60",
  `sequence t {`,
  `repeat 2 step a from 1 by 1 step rest by 1 {`,
]

test "a statement that breaks off is refused on its own line, and not on the next one's" {
  expect mistake("show red\n\n# c\n\nshow green 5")
    == `1: expected a number of frames or a time, but found "show" on line 5`

  words = each(statements).words().list()
  broken = words[..each(1..words.size)].join(" ")
  next = each("", "show green 5", "rest 3", `repeat 3 { rest 1 }`, `}`)
  text = "{definitions}\n{broken}\n\n# c\n{next}"
  expect mistake(text).starts_with("2: ")
}

test "a statement that lacks its name doesn't take the next statement's first word for it" {
  expect mistake("show #ff0000 5\nrest 3")
    == `1: expected a pattern's name, but found "rest" on line 2`
  expect mistake("show; rest 3") == `1: expected a pattern's name, but found "rest"`
  expect length("show rest 3; show\n\"rest\" 4") == "7"
}

test "a statement may go on over several lines" {
  expect length("setting a 0\nrepeat 2\nstep a\nfrom 1\nby 1\n\{\nshow\nred\n3\n}") == "6"
  expect mistake("setting a 0\nrepeat 2\nstep a by x \{}")
    == `3: expected a whole number, but found "x"`
}

const bad_lines: List<Text> = [
  "shwo red 1",
  "show",
  "show red",
  "show red 0",
  "show red 1.5",
  "show red 1 000",
  "show red 1s",
  `show "red 1`,
  "set level",
  "set level 0.5",
  "add depth 1",
  "run nothing",
  "setting level 1",
  "repeat",
  "repeat 2 rest 1",
  "repeat 2 step level from 1",
  "repeat -1 \{}",
  `"rest" 1`,
]

test "a bad line anywhere in a good file is refused with its number" (
  good: List<Statement>,
  place: u16,
) {
  lines = model.source(good).lines()

  // A repeat or a run takes two lines in the model, and a new line can't go between those.
  places = List
    .filled_by(lines.size - 1, index => index + 2)
    .filter(index => lines[index - 1].words().first() is not some("repeat" | "run"))
  at = places[Int(place) % places.size]
  for bad in bad_lines {
    text = "{lines[..at].join("\n")}\n{bad}\n\n{lines[at..].join("\n")}"
    expect mistake(text).starts_with("{at + 1}: ")
  }
}
