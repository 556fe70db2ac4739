import ./helpers { nat }
import ./parser

test "a sequence that's run 2^100 times is counted without following each run" {
  var text = `sequence s0 { show red 3; rest 1 }`
  for level in 1..=100 {
    text.add(" sequence s{level} \{ run s{level - 1}; run s{level - 1} }")
  }

  totals = frames_by_pattern(parser.parse("{text} run s100; show red 1"))
  runs = nat(2).pow(100)
  expect totals["rest"] == runs
  expect totals["red"] == runs.mul(nat(3)).add(nat(1))
}
