fn spelled(count: u64, per_second: Str) -> Text {
  spelled_length(Nat.from_u64(count), rate(per_second))
}

test "a length is spelled in the largest unit that gives a whole number, up to hours" {
  expect spelled(30, "60") == "500ms"
  expect spelled(90, "60") == "1500ms"
  expect spelled(5400, "60") == "90s"
  expect spelled(7200, each("60", "60.00", "120/2")) == "2m"
  expect spelled(10_368_000, "60") == "48h"
  expect spelled(60, "60000/1001") == "1001ms"
  expect spelled(215_784, "59.94") == "1h"
  expect spelled(1, "1/7200") == "2h"
  expect spelled_length(times(Nat.from_u64(10).pow(6000), 216_000), rate("60"))
    == "1{"0".repeat(6000)}h"
}

test "a length that's no whole number of milliseconds stays in frames" {
  expect spelled(1, each("60", "80", "2000")) == "1"
  expect spelled(432_001, "60") == "432001"
  expect spelled(60, "59.94") == "60"
  expect spelled(30, "60000/1001") == "30"
}

test "a spelled length is read back as the same frames" (
  count: Positive,
  top: Positive,
  bottom: Positive,
) {
  // Few counts are whole times, so these factors reach each unit.
  length = count * each(1, top, top * 60, top * 3600)
  expect frames(spelled(u64(length), "{top}/{bottom}"), "{top}/{bottom}") == "{length}"
}
