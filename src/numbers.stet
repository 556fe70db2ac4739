// Reads the numbers that people write, which may be of any size.
import big { Integer, Nat }
import system

// Whether the text is this number's digits, with nothing else but underscores.
pub spec fn is_written(number: Int, text: [u8]) -> Bool {
  digits = text.replace("_", "")
  is_digits(digits) and number == value_of_digits(digits, 10)
}

pub spec fn is_digits(text: [u8]) -> Bool {
  text.size > 0 and text.all(digit => '0' <= digit <= '9')
}

// Reads digits, which may be grouped as in 1_000_000.
pub fn parse_count(text: Str) -> Nat? {
  claim if result is some(count) { is_written(count.value(), text) }
  claim if is_digits(text) { result is not none }

  if text.split('_').any(group => group.is_empty()) { return none }
  Nat.parse_decimal(text.replace("_", ""), system.no_limit)
}

// Reads a count that may have a sign.
pub fn parse_value(text: Str) -> Integer? {
  claim if result is some(number) {
    if text.starts_with("-") {
      is_written(-number.value(), text.bytes[1..])
    } else {
      is_written(number.value(), text.trim_prefix("+"))
    }
  }

  claim if is_digits(text.trim_prefix("-")) { result is not none }

  if text.strip_prefix("-") is some(digits) { return (try parse_count(digits)).to_integer().neg() }
  (try parse_count(text.trim_prefix("+"))).to_integer()
}

expect parse_value("-1_000") == Integer.from_int(-1000) and parse_value("+5") == Integer.from_int(5)
expect parse_value(each("", "-", "+-1", "-+1", "++1", "3.3")) is none
expect parse_count("1_000") == Nat.from_u64(1000)
expect parse_count(each("", "_1", "1_", "1__0", "-1", "+1", "1.0", "1e3")) is none
