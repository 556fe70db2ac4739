// Converts between frames and time, in exact fractions.
part timing/reading, timing/lengths, timing/clock, proofs/timing

import big { Nat }
import system
import ./numbers

pub data Fraction { numerator: Nat, denominator: Nat } where not denominator.is_zero()

// Frames per second.
pub type Rate = Fraction where not it.numerator.is_zero()

table Unit | milliseconds: u64 {
  d        | 86_400_000
  h        | 3_600_000
  m        | 60_000
  s        | 1000
  ms       | 1
}

// A length of time as the user wrote it, such as 600 or 10s.
pub type Span = frames(Nat) | milliseconds(Fraction)

// The whole frames in a span, and whether nothing is left over.
pub data FrameCount { whole: Nat, is_exact: Bool }

// Whether this is the count of whole frames in a time, and says truly if any time is left over.
pub spec fn is_count_of(count: FrameCount, milliseconds: Fraction, rate: Rate) -> Bool {
  // Both of these are in the same small unit of time.
  time = milliseconds.numerator.value() * rate.numerator.value()
  one_frame = 1000 * rate.denominator.value() * milliseconds.denominator.value()
  count.whole.value() * one_frame <= time < (count.whole.value() + 1) * one_frame
    and count.is_exact == (count.whole.value() * one_frame == time)
}

// Returns none for a time, if there's no rate.
pub fn Span.frame_count(self, rate: Rate?) -> FrameCount? {
  claim (result is none) == (self is :milliseconds(_) and rate is none)
  claim if self is :frames(whole) { result == FrameCount { whole, is_exact: true } }
  claim if self is :milliseconds(time) and rate is some(known_rate) {
    result is some(count) and is_count_of(count, time, known_rate)
  }

  match self {
    :frames(whole) => FrameCount { whole, is_exact: true }
    :milliseconds(time) => count_frames(time, try rate)
  }
}

fn count_frames(milliseconds: Fraction, rate: Rate) -> FrameCount {
  claim is_count_of(result, milliseconds, rate)

  divisor = times(milliseconds.denominator.mul(rate.denominator), Unit.s.milliseconds)
  division = divide(milliseconds.numerator.mul(rate.numerator), divisor)
  FrameCount { whole: division.quotient, is_exact: division.remainder.is_zero() }
}

fn in_milliseconds(seconds: Fraction) -> Fraction {
  Fraction { ..seconds, numerator: times(seconds.numerator, Unit.s.milliseconds) }
}

fn times(number: Nat, factor: u64) -> Nat { number.mul(Nat.from_u64(factor)) }

fn divide(number: Nat, divisor: Nat) -> big.NatDivision {
  number.div_rem(divisor) else panic("no rate or denominator is zero")
}
