// Reads rates, lengths and clock times.
part of timing

// Reads a rate such as 60, 59.94 or 60000/1001.
pub fn parse_rate(text: Str) -> Rate? {
  (top, some(bottom)) = text.cut('/') else return Rate.of(try parse_decimal(text))
  denominator = try numbers.parse_count(bottom)
  if denominator.is_zero() { return none }

  Rate.of(Fraction { numerator: try numbers.parse_count(top), denominator })
}

const unit_letters = ascii_set("dhms")

// Reads a number of frames, or a number with a unit.
pub fn parse_span(text: Str) -> Span? {
  unit_start = text.find_in(unit_letters) else return :frames(try numbers.parse_count(text))
  unit = try Unit.from_name(text[unit_start..])
  number = try parse_decimal(text[..unit_start])
  :milliseconds(Fraction { ..number, numerator: times(number.numerator, unit.milliseconds) })
}

// Reads a place in a test, as the command line gives it: a span from the start, or a clock time.
pub fn parse_position(text: Str) -> Span? {
  if text.has(':') { :milliseconds(try parse_clock_time(text)) } else { parse_span(text) }
}

// Reads a time such as 312:47:15 or 0:00:02.75, and returns its milliseconds.
fn parse_clock_time(text: Str) -> Fraction? {
  [hours, minutes, seconds] = text.split(':').list() else return none
  if not is_sixtieth(minutes) or not is_sixtieth(seconds.cut('.').0) { return none }

  whole_minutes =
    times(try Nat.parse_decimal(hours, system.no_limit), 60).add(try Nat.parse_decimal(minutes))
  rest = try parse_decimal(seconds)
  all_seconds = times(whole_minutes, 60).mul(rest.denominator).add(rest.numerator)
  in_milliseconds(Fraction { ..rest, numerator: all_seconds })
}

fn is_sixtieth(text: Str) -> Bool { text.bytes is ['0'..='5', '0'..='9'] }

fn parse_decimal(text: Str) -> Fraction? {
  (before, after) = text.cut('.')
  whole = try numbers.parse_count(before)
  places = after else return Fraction { numerator: whole, denominator: Nat.from_u64(1) }
  denominator = Nat.from_u64(10).pow(places.size)
  part = try Nat.parse_decimal(places, system.no_limit)
  Fraction { numerator: whole.mul(denominator).add(part), denominator }
}
