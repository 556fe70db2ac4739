test "frames are shown as a time, rounded up" {
  expect clock_time(Nat.zero(), rate("60")) == "0:00:00.000"
  expect clock_time(Nat.from_u64(215_999), rate("60")) == "0:59:59.984"
  expect clock_time(Nat.from_u64(216_000_000), rate("60000/1001")) == "1001:00:00.000"
}

test "a time has three decimals at rates up to 1,000, and another for each power of ten" {
  expect clock_time(Nat.from_u64(1), rate("1/7200")) == "2:00:00.000"
  for zeros in [3, 4, 5, 19, 20, 6000] {
    (power, last_place) = ("1{"0".repeat(zeros)}", "0:00:00.{"0".repeat(zeros - 1)}1")
    expect clock_time(Nat.from_u64(1), rate(power)) == last_place
    expect clock_time(Nat.from_u64(1), rate("{power}0/10")) == last_place
    expect clock_time(Nat.from_u64(1), rate("{power}.001")) == "{last_place}0"
  }
}

test "a clock time is rounded up at its last decimal" (
  count: u32,
  top: Positive,
  bottom: Positive,
) {
  shown = clock_time(Nat.from_u64(count), rate("{top}/{bottom}"))
  [hours, minutes, seconds, decimals] = shown.split_in(ascii_set(":."))
      .filter_map(part => part.to_int())
    else panic("{shown} isn't a clock time")
  places = if top <= 1000 * bottom { 3 } else { 4 }
  expect minutes < 60 and seconds < 60 and shown.size == "{hours}:00:00.".size + places
  expect ((hours * 60 + minutes) * 60 + seconds) * 10.pow(places) + decimals
    == (Int(count) * 10.pow(places) * bottom).ceil_div(top)
}

type Zeros = Int where 0 <= it <= 30

test "a printed time is read back as the same frames, at any rate" (
  count: u64,
  top: Positive,
  bottom: Positive,
  zeros: Zeros,
) {
  power = "0".repeat(zeros)
  per_second = each("{top}{power}/{bottom}", "{top}/{bottom}{power}", "1{power}.{top}", "1{power}")
  shown = clock_time(Nat.from_u64(count), rate(per_second))
  expect frames(shown, per_second).trim_prefix("over ") == "{count}"
}
