// Spells a length as an exact time, for `fold --rate`.
part of timing

// Returns a length as a sequence file takes it: a time such as 90s, if a whole number of some unit
// is exactly these frames, and otherwise their count.
pub fn spelled_length(frames: Nat, rate: Rate) -> Text {
  time = whole_time(frames, rate) else return "{frames}"
  "{time.count}{time.unit.name}"
}

data WholeTime { count: Nat, unit: Unit }

// Whether these frames take a whole number of a unit that has this many milliseconds.
spec fn fills_units(frames: Nat, rate: Rate, milliseconds: Int) -> Bool {
  require milliseconds > 0

  frames.value() * rate.denominator.value() * 1000 % (rate.numerator.value() * milliseconds) == 0
}

// Whether the time is exactly as long as the frames, with nothing rounded.
spec fn is_as_long(time: WholeTime, frames: Nat, rate: Rate) -> Bool {
  time.count.value() * time.unit.milliseconds * rate.numerator.value()
    == frames.value() * rate.denominator.value() * 1000
}

// Uses the largest unit that gives a whole number. Aging is counted in hours, so that's never days.
fn whole_time(frames: Nat, rate: Rate) -> WholeTime? {
  claim result?.unit
    == if fills_units(frames, rate, 3_600_000) {
      some(Unit.h)
    } else if fills_units(frames, rate, 60_000) {
      some(Unit.m)
    } else if fills_units(frames, rate, 1000) {
      some(Unit.s)
    } else if fills_units(frames, rate, 1) {
      some(Unit.ms)
    } else {
      none
    }

  claim if result is some(time) { is_as_long(time, frames, rate) }

  in_unit(frames, rate, :h)
    else in_unit(frames, rate, :m)
    else in_unit(frames, rate, :s)
    else in_unit(frames, rate, :ms)
}

fn in_unit(frames: Nat, rate: Rate, unit: Unit) -> WholeTime? {
  claim (result is not none) == fills_units(frames, rate, Int(unit.milliseconds))
  claim if result is some(time) { time.unit == unit and is_as_long(time, frames, rate) }

  division = divide(
    times(frames.mul(rate.denominator), Unit.s.milliseconds),
    times(rate.numerator, unit.milliseconds),
  )
  if division.remainder.is_zero() { WholeTime { count: division.quotient, unit } } else { none }
}
