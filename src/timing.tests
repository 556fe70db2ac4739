fn rate(text: Str) -> Rate { parse_rate(text) else panic("a bad rate in a test") }

fn frames(position: Str, per_second: Str) -> Text {
  count = parse_position(position)?.frame_count(rate(per_second)) else return "refused"
  if count.is_exact { "{count.whole}" } else { "over {count.whole}" }
}

test "a time is turned into frames without rounding" {
  expect frames(each("2d", "48h", "2_880m", "172800.000s", "172800000ms"), "60") == "10368000"
  expect frames("0.05s", "60") == "3"
  expect frames("100s", "59.94") == "5994"
  expect frames("1001s", "60000/1001") == "60000"
  expect frames("1s", "60000/1001") == "over 59"
  expect frames("7", "60") == "7"
}

expect frames(each("", "s", "1.s", ".5s", "1.5", "-1s", "1sm", "1h30m", "1x"), "60") == "refused"
expect parse_rate(each("0", "0.0", "0/1", "1/0", "1/", "-60", "60Hz")) is none

test "a clock time is read exactly, however many digits its hours and decimals have" {
  expect frames(each("312:47:15", "000312:47:15.000"), "60") == "67562100"
  expect frames("0:00:02.75", "59.94") == "over 164"
  expect frames("0:59:59.99999999999999999999999", "60") == "over 215999"
  expect frames("1{"0".repeat(6000)}:00:00", "1") == "36{"0".repeat(6002)}"
}

test "a malformed clock time is refused" {
  for shape in ["1:00", "1:00:00:00", ":00:00", "1::00", "1:00:", "::", "1:00:00s", " 1:00:00"] {
    expect parse_position(shape) is none
  }

  expect parse_position("{each("-1", "+1", "1_000", "1.5", "1h")}:00:00") is none
  for part in ["60", "99", "5", "005", "+5", "-5", "1_0", "5 "] {
    expect parse_position("1:{part}:00") is none and parse_position("1:00:{part}") is none
  }

  expect parse_position("1:00:00{each(".", ".5.5", ".5_0", ".-5", ",5")}") is none
  expect parse_position("1:00.5:00") is none
}

test "frames are shown as a time, rounded up" {
  expect clock_time(Nat.zero(), rate("60")) == "0:00:00.000"
  expect clock_time(Nat.from_u64(215_999), rate("60")) == "0:59:59.984"
  expect clock_time(Nat.from_u64(216_000_000), rate("60000/1001")) == "1001:00:00.000"
}

test "a time has three decimals at rates up to 1,000, and another for each power of ten" {
  expect clock_time(Nat.from_u64(1), rate("1/7200")) == "2:00:00.000"
  for zeros in [3, 4, 5, 19, 20, 6000] {
    (power, last_place) = ("1{"0".repeat(zeros)}", "0:00:00.{"0".repeat(zeros - 1)}1")
    expect clock_time(Nat.from_u64(1), rate(power)) == last_place
    expect clock_time(Nat.from_u64(1), rate("{power}0/10")) == last_place
    expect clock_time(Nat.from_u64(1), rate("{power}.001")) == "{last_place}0"
  }
}

type Small = Int where 0 <= it <= 9999
type Positive = Int where 1 <= it <= 9999

test "times and frames agree with plain arithmetic" (
  whole: Small,
  part: Small,
  top: Positive,
  bottom: Positive,
) {
  (unit, per_day) = each(("d", 1), ("h", 24), ("m", 1440), ("s", 86_400), ("ms", 86_400_000))
  numerator = (whole * 10_000 + part) * 86_400 * top
  denominator = 10_000 * per_day * bottom
  expect frames("{whole}.{part.zero_pad(4)}{unit}", "{top}/{bottom}")
    == "{if numerator % denominator == 0 { "" } else { "over " }}{numerator / denominator}"
}

type Sixtieth = Int where 0 <= it < 60

test "a clock time is the same as its seconds" (
  hours: Small,
  minutes: Sixtieth,
  seconds: Sixtieth,
  part: Small?,
  top: Positive,
  bottom: Positive,
) {
  decimals = if part is some(digits) { ".0{digits}" } else { "" }
  expect frames("{hours}:{minutes.zero_pad(2)}:{seconds.zero_pad(2)}{decimals}", "{top}/{bottom}")
    == frames("{hours * 3600 + minutes * 60 + seconds}{decimals}s", "{top}/{bottom}")
}

test "a clock time is rounded up at its last decimal" (
  count: u32,
  top: Positive,
  bottom: Positive,
) {
  shown = clock_time(Nat.from_u64(count), rate("{top}/{bottom}"))
  [hours, minutes, seconds, decimals] = shown.split_in(ascii_set(":."))
      .filter_map(part => part.to_int())
    else panic("{shown} isn't a clock time")
  places = if top <= 1000 * bottom { 3 } else { 4 }
  expect minutes < 60 and seconds < 60 and shown.size == "{hours}:00:00.".size + places
  expect ((hours * 60 + minutes) * 60 + seconds) * 10.pow(places) + decimals
    == (Int(count) * 10.pow(places) * bottom).ceil_div(top)
}

type Zeros = Int where 0 <= it <= 30

test "a printed time is read back as the same frames, at any rate" (
  count: u64,
  top: Positive,
  bottom: Positive,
  zeros: Zeros,
) {
  power = "0".repeat(zeros)
  per_second = each("{top}{power}/{bottom}", "{top}/{bottom}{power}", "1{power}.{top}", "1{power}")
  shown = clock_time(Nat.from_u64(count), rate(per_second))
  expect frames(shown, per_second).trim_prefix("over ") == "{count}"
}

fn spelled(count: u64, per_second: Str) -> Text {
  spelled_length(Nat.from_u64(count), rate(per_second))
}

test "a length is spelled in the largest unit that gives a whole number, up to hours" {
  expect spelled(30, "60") == "500ms"
  expect spelled(90, "60") == "1500ms"
  expect spelled(5400, "60") == "90s"
  expect spelled(7200, each("60", "60.00", "120/2")) == "2m"
  expect spelled(10_368_000, "60") == "48h"
  expect spelled(60, "60000/1001") == "1001ms"
  expect spelled(215_784, "59.94") == "1h"
  expect spelled(1, "1/7200") == "2h"
  expect spelled_length(times(Nat.from_u64(10).pow(6000), 216_000), rate("60"))
    == "1{"0".repeat(6000)}h"
}

test "a length that's no whole number of milliseconds stays in frames" {
  expect spelled(1, each("60", "80", "2000")) == "1"
  expect spelled(432_001, "60") == "432001"
  expect spelled(60, "59.94") == "60"
  expect spelled(30, "60000/1001") == "30"
}

test "a spelled length is read back as the same frames" (
  count: Positive,
  top: Positive,
  bottom: Positive,
) {
  // Few counts are whole times, so these factors reach each unit.
  length = count * each(1, top, top * 60, top * 3600)
  expect frames(spelled(u64(length), "{top}/{bottom}"), "{top}/{bottom}") == "{length}"
}
