// Why a printed time is read back as the same frames.
part of timing

// A time that falls within a frame is read as that frame.
proof fn read_within(frame: Nat, seconds: Fraction, rate: Rate) {
  spec time = seconds.numerator.value() * rate.numerator.value()
  spec one_frame = rate.denominator.value() * seconds.denominator.value()

  require frame.value() * one_frame <= time < (frame.value() + 1) * one_frame

  claim count_frames(in_milliseconds(seconds), rate).whole.value() == frame.value()

  spec typed = in_milliseconds(seconds)
  prove typed.numerator.value() * rate.numerator.value() == 1000 * time
  prove 1000 * rate.denominator.value() * typed.denominator.value() == 1000 * one_frame
}

proof fn digits_bound(number: Int, digits: Int) {
  require number >= 0 and decimal(number).size <= digits
  decreases number
  claim number < big.power(10, digits)

  if number >= 10 { digits_bound(number / 10, digits - 1) }
}
