import ./helpers { nat }

type Small = Int where -6 <= it <= 6
type Positive = Int where 1 <= it <= 6
data Entry { is_red: Bool, level: Small, heat: Small, frames: Positive }

fn integers(numbers: [Int]) -> List<Integer> { numbers.map(number => Integer.from_int(number)) }

fn line(is_red: Bool, values: [Int]) -> Line {
  Line { pattern: if is_red { "red" } else { "rest" }, values: integers(values) }
}

fn tally_of(entries: [Entry], edit lines: Lines) -> Tally {
  var tally = Tally()
  for entry in entries {
    tally.count(line(entry.is_red, [entry.level, entry.heat]), nat(entry.frames), edit lines)
  }

  tally
}

test "a repeat counts the same as its passes one by one" (
  entries: List<Entry>,
  passes: Positive,
  level_step: Small,
  heat_step: Small,
) {
  var lines = Lines(100_000), expected = Tally()
  for pass in 0..passes {
    var one_pass = tally_of(entries, edit lines)
    one_pass.shift(integers([level_step * pass, heat_step * pass]), edit lines)
    expected.merge(one_pass)
  }

  var tally = tally_of(entries, edit lines)
  tally.repeat(nat(passes), integers([level_step, heat_step]), edit lines)
  expect tally == expected and lines.numbers.size == expected.frames.size
}

test "passes that overlap add up, and a gap between lines isn't walked" {
  var lines = Lines(7), tally = Tally()
  far = 1_000_000_000_000_000
  for level in [0, -2, far] { tally.count(line(true, [level]), nat(5), edit lines) }

  tally.repeat(nat(3), integers([-2]), edit lines)
  expected = [(0, 5), (-2, 10), (-4, 10), (-6, 5), (far, 5), (far - 2, 5), (far - 4, 5)]
  expect Map.of_pairs(tally.entries(lines))
    == Map.of(expected, ((level, frames)) => (line(true, [level]), nat(frames)))
}

test "a ramp stops at the first line over the limit" {
  var lines = Lines(7), tally = Tally()
  tally.count(line(true, [0]), nat(1), edit lines)
  expect tally.repeat(nat(10).pow(30), integers([1]), edit lines) fails TooManyLines {}
  expect lines.numbers.size == 8
}
