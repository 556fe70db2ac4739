test "a time is turned into frames without rounding" {
  expect frames(each("2d", "48h", "2_880m", "172800.000s", "172800000ms"), "60") == "10368000"
  expect frames("0.05s", "60") == "3"
  expect frames("100s", "59.94") == "5994"
  expect frames("1001s", "60000/1001") == "60000"
  expect frames("1s", "60000/1001") == "over 59"
  expect frames("7", "60") == "7"
}

expect frames(each("", "s", "1.s", ".5s", "1.5", "-1s", "1sm", "1h30m", "1x"), "60") == "refused"
expect parse_rate(each("0", "0.0", "0/1", "1/0", "1/", "-60", "60Hz")) is none

test "a clock time is read exactly, however many digits its hours and decimals have" {
  expect frames(each("312:47:15", "000312:47:15.000"), "60") == "67562100"
  expect frames("0:00:02.75", "59.94") == "over 164"
  expect frames("0:59:59.99999999999999999999999", "60") == "over 215999"
  expect frames("1{"0".repeat(6000)}:00:00", "1") == "36{"0".repeat(6002)}"
}

test "a malformed clock time is refused" {
  for shape in ["1:00", "1:00:00:00", ":00:00", "1::00", "1:00:", "::", "1:00:00s", " 1:00:00"] {
    expect parse_position(shape) is none
  }

  expect parse_position("{each("-1", "+1", "1_000", "1.5", "1h")}:00:00") is none
  for part in ["60", "99", "5", "005", "+5", "-5", "1_0", "5 "] {
    expect parse_position("1:{part}:00") is none and parse_position("1:00:{part}") is none
  }

  expect parse_position("1:00:00{each(".", ".5.5", ".5_0", ".-5", ",5")}") is none
  expect parse_position("1:00.5:00") is none
}

type Small = Int where 0 <= it <= 9999

test "times and frames agree with plain arithmetic" (
  whole: Small,
  part: Small,
  top: Positive,
  bottom: Positive,
) {
  (unit, per_day) = each(("d", 1), ("h", 24), ("m", 1440), ("s", 86_400), ("ms", 86_400_000))
  numerator = (whole * 10_000 + part) * 86_400 * top
  denominator = 10_000 * per_day * bottom
  expect frames("{whole}.{part.zero_pad(4)}{unit}", "{top}/{bottom}")
    == "{if numerator % denominator == 0 { "" } else { "over " }}{numerator / denominator}"
}

type Sixtieth = Int where 0 <= it < 60

test "a clock time is the same as its seconds" (
  hours: Small,
  minutes: Sixtieth,
  seconds: Sixtieth,
  part: Small?,
  top: Positive,
  bottom: Positive,
) {
  decimals = if part is some(digits) { ".0{digits}" } else { "" }
  expect frames("{hours}:{minutes.zero_pad(2)}:{seconds.zero_pad(2)}{decimals}", "{top}/{bottom}")
    == frames("{hours * 3600 + minutes * 60 + seconds}{decimals}s", "{top}/{bottom}")
}
