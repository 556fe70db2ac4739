// Prints frames as a clock time that can be typed back in.
part of timing

// Returns how long these frames take, as hours:minutes:seconds, rounded up.
pub fn clock_time(frames: Nat, rate: Rate) -> Text {
  time = printed_seconds(frames, rate)
  seconds = divide(time.numerator, time.denominator)
  hours = divide(seconds.quotient, Nat.from_u64(3600))
  rest = Int(hours.remainder.to_u64() else panic("it's less than an hour"))
  decimals = seconds.remainder.decimal().pad_start(time.denominator.decimal().size - 1, '0')
  "{hours.quotient}:{(rest / 60).zero_pad(2)}:{(rest % 60).zero_pad(2)}.{decimals}"
}

// The denominator is a power of ten, with a zero for each decimal that's printed.
fn printed_seconds(frames: Nat, rate: Rate) -> Fraction {
  // Typed back in, the time means these same frames.
  claim count_frames(in_milliseconds(result), rate).whole.value() == frames.value() by {
    read_within(frames, result, rate)
  }

  denominator = Nat.from_u64(10).pow(decimal_places(rate))
  numerator = divide_up(frames.mul(rate.denominator).mul(denominator), rate.numerator)
  Fraction { numerator, denominator }
}

// Returns three for rates up to 1,000, four up to 10,000, and so on.
fn decimal_places(rate: Rate) -> Size {
  // The last place is no longer than a frame, so rounding up can't reach the next frame.
  claim rate.numerator.value() <= big.power(10, result) * rate.denominator.value()

  // So this needs the first power of ten that's at least the rate. That has a zero for each digit
  // of the last whole number below the rate. At 1,000 that's 999, and at 1,000.5 it's 1,000.
  below_rate = divide_up(rate.numerator, rate.denominator).checked_sub(Nat.from_u64(1))
    else panic("no rate is zero")
  proof digits_bound(below_rate.value(), max(3, decimal(below_rate.value()).size))
  max(3, below_rate.decimal().size)
}

fn divide_up(number: Nat, divisor: Nat) -> Nat {
  claim number.value() <= result.value() * divisor.value() < number.value() + divisor.value()

  division = divide(number, divisor)
  if division.remainder.is_zero() {
    division.quotient
  } else {
    division.quotient.add(Nat.from_u64(1))
  }
}
