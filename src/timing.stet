// Converts between frames and time, in exact fractions.
part proofs/timing

import big { Nat }
import system
import ./numbers

pub data Fraction { numerator: Nat, denominator: Nat } where not denominator.is_zero()

// Frames per second.
pub type Rate = Fraction where not it.numerator.is_zero()

table Unit | milliseconds: u64 {
  d        | 86_400_000
  h        | 3_600_000
  m        | 60_000
  s        | 1000
  ms       | 1
}

// A length of time as the user wrote it, such as 600 or 10s.
pub type Span = frames(Nat) | milliseconds(Fraction)

// Reads a rate such as 60, 59.94 or 60000/1001.
pub fn parse_rate(text: Str) -> Rate? {
  (top, some(bottom)) = text.cut('/') else return Rate.of(try parse_decimal(text))
  denominator = try numbers.parse_count(bottom)
  if denominator.is_zero() { return none }

  Rate.of(Fraction { numerator: try numbers.parse_count(top), denominator })
}

const unit_letters = ascii_set("dhms")

// Reads a number of frames, or a number with a unit.
pub fn parse_span(text: Str) -> Span? {
  unit_start = text.find_in(unit_letters) else return :frames(try numbers.parse_count(text))
  unit = try Unit.from_name(text[unit_start..])
  number = try parse_decimal(text[..unit_start])
  :milliseconds(Fraction { ..number, numerator: times(number.numerator, unit.milliseconds) })
}

// Reads a place in a test, as the command line gives it: a span from the start, or a clock time.
pub fn parse_position(text: Str) -> Span? {
  if text.has(':') { :milliseconds(try parse_clock_time(text)) } else { parse_span(text) }
}

// Reads a time such as 312:47:15 or 0:00:02.75, and returns its milliseconds.
fn parse_clock_time(text: Str) -> Fraction? {
  [hours, minutes, seconds] = text.split(':').list() else return none
  if not is_sixtieth(minutes) or not is_sixtieth(seconds.cut('.').0) { return none }

  whole_minutes =
    times(try Nat.parse_decimal(hours, system.no_limit), 60).add(try Nat.parse_decimal(minutes))
  rest = try parse_decimal(seconds)
  all_seconds = times(whole_minutes, 60).mul(rest.denominator).add(rest.numerator)
  in_milliseconds(Fraction { ..rest, numerator: all_seconds })
}

fn is_sixtieth(text: Str) -> Bool { text.bytes is ['0'..='5', '0'..='9'] }

fn parse_decimal(text: Str) -> Fraction? {
  (before, after) = text.cut('.')
  whole = try numbers.parse_count(before)
  places = after else return Fraction { numerator: whole, denominator: Nat.from_u64(1) }
  denominator = Nat.from_u64(10).pow(places.size)
  part = try Nat.parse_decimal(places, system.no_limit)
  Fraction { numerator: whole.mul(denominator).add(part), denominator }
}

// The whole frames in a span, and whether nothing is left over.
pub data FrameCount { whole: Nat, is_exact: Bool }

// Whether this is the count of whole frames in a time, and says truly if any time is left over.
pub spec fn is_count_of(count: FrameCount, milliseconds: Fraction, rate: Rate) -> Bool {
  // Both of these are in the same small unit of time.
  time = milliseconds.numerator.value() * rate.numerator.value()
  one_frame = 1000 * rate.denominator.value() * milliseconds.denominator.value()
  count.whole.value() * one_frame <= time < (count.whole.value() + 1) * one_frame
    and count.is_exact == (count.whole.value() * one_frame == time)
}

// Returns none for a time, if there's no rate.
pub fn Span.frame_count(self, rate: Rate?) -> FrameCount? {
  claim (result is none) == (self is :milliseconds(_) and rate is none)
  claim if self is :frames(whole) { result == FrameCount { whole, is_exact: true } }
  claim if self is :milliseconds(time) and rate is some(known_rate) {
    result is some(count) and is_count_of(count, time, known_rate)
  }

  match self {
    :frames(whole) => FrameCount { whole, is_exact: true }
    :milliseconds(time) => count_frames(time, try rate)
  }
}

fn count_frames(milliseconds: Fraction, rate: Rate) -> FrameCount {
  claim is_count_of(result, milliseconds, rate)

  divisor = times(milliseconds.denominator.mul(rate.denominator), 1000)
  division = divide(milliseconds.numerator.mul(rate.numerator), divisor)
  FrameCount { whole: division.quotient, is_exact: division.remainder.is_zero() }
}

// Returns a length as a sequence file takes it: a time such as 90s, if a whole number of some unit
// is exactly these frames, and otherwise their count.
pub fn spelled_length(frames: Nat, rate: Rate) -> Text {
  time = whole_time(frames, rate) else return "{frames}"
  "{time.count}{time.unit.name}"
}

data WholeTime { count: Nat, unit: Unit }

// Whether these frames take a whole number of a unit that has this many milliseconds.
spec fn fills_units(frames: Nat, rate: Rate, milliseconds: Int) -> Bool {
  require milliseconds > 0

  frames.value() * rate.denominator.value() * 1000 % (rate.numerator.value() * milliseconds) == 0
}

// Whether the time is exactly as long as the frames, with nothing rounded.
spec fn is_as_long(time: WholeTime, frames: Nat, rate: Rate) -> Bool {
  time.count.value() * time.unit.milliseconds * rate.numerator.value()
    == frames.value() * rate.denominator.value() * 1000
}

// Uses the largest unit that gives a whole number. Aging is counted in hours, so that's never days.
fn whole_time(frames: Nat, rate: Rate) -> WholeTime? {
  claim result?.unit
    == if fills_units(frames, rate, 3_600_000) {
      some(Unit.h)
    } else if fills_units(frames, rate, 60_000) {
      some(Unit.m)
    } else if fills_units(frames, rate, 1000) {
      some(Unit.s)
    } else if fills_units(frames, rate, 1) {
      some(Unit.ms)
    } else {
      none
    }

  claim if result is some(time) { is_as_long(time, frames, rate) }

  in_unit(frames, rate, :h)
    else in_unit(frames, rate, :m)
    else in_unit(frames, rate, :s)
    else in_unit(frames, rate, :ms)
}

fn in_unit(frames: Nat, rate: Rate, unit: Unit) -> WholeTime? {
  claim (result is not none) == fills_units(frames, rate, Int(unit.milliseconds))
  claim if result is some(time) { time.unit == unit and is_as_long(time, frames, rate) }

  division =
    divide(times(frames.mul(rate.denominator), 1000), times(rate.numerator, unit.milliseconds))
  if division.remainder.is_zero() { WholeTime { count: division.quotient, unit } } else { none }
}

// Returns how long these frames take, as hours:minutes:seconds, rounded up.
pub fn clock_time(frames: Nat, rate: Rate) -> Text {
  time = printed_seconds(frames, rate)
  seconds = divide(time.numerator, time.denominator)
  hours = divide(seconds.quotient, Nat.from_u64(3600))
  rest = Int(hours.remainder.to_u64() else panic("it's less than an hour"))
  decimals = seconds.remainder.decimal().pad_start(time.denominator.decimal().size - 1, '0')
  "{hours.quotient}:{(rest / 60).zero_pad(2)}:{(rest % 60).zero_pad(2)}.{decimals}"
}

// The denominator is a power of ten, with a zero for each decimal that's printed.
fn printed_seconds(frames: Nat, rate: Rate) -> Fraction {
  // Typed back in, the time means these same frames.
  claim count_frames(in_milliseconds(result), rate).whole.value() == frames.value() by {
    read_within(frames, result, rate)
  }

  denominator = Nat.from_u64(10).pow(decimal_places(rate))
  numerator = divide_up(frames.mul(rate.denominator).mul(denominator), rate.numerator)
  Fraction { numerator, denominator }
}

fn in_milliseconds(seconds: Fraction) -> Fraction {
  Fraction { ..seconds, numerator: times(seconds.numerator, Unit.s.milliseconds) }
}

// Returns three for rates up to 1,000, four up to 10,000, and so on.
fn decimal_places(rate: Rate) -> Size {
  // The last place is no longer than a frame, so rounding up can't reach the next frame.
  claim rate.numerator.value() <= big.power(10, result) * rate.denominator.value()

  below_rate = divide_up(rate.numerator, rate.denominator).checked_sub(Nat.from_u64(1))
    else panic("no rate is zero")
  proof digits_bound(below_rate.value(), max(3, decimal(below_rate.value()).size))
  max(3, below_rate.decimal().size)
}

fn times(number: Nat, factor: u64) -> Nat { number.mul(Nat.from_u64(factor)) }

fn divide(number: Nat, divisor: Nat) -> big.NatDivision {
  number.div_rem(divisor) else panic("no rate or denominator is zero")
}

fn divide_up(number: Nat, divisor: Nat) -> Nat {
  claim number.value() <= result.value() * divisor.value() < number.value() + divisor.value()

  division = divide(number, divisor)
  if division.remainder.is_zero() {
    division.quotient
  } else {
    division.quotient.add(Nat.from_u64(1))
  }
}
