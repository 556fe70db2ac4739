// Reads the numbers that people write, which may be of any size.
import big { Integer, Nat }
import system

// Reads digits, which may be grouped as in 1_000_000.
pub fn parse_count(text: Str) -> Nat? {
  if text.split('_').any(group => group.is_empty()) { return none }
  Nat.parse_decimal(text.replace("_", ""), system.no_limit)
}

// Reads a count that may have a sign.
pub fn parse_value(text: Str) -> Integer? {
  if text.strip_prefix("-") is some(digits) { return (try parse_count(digits)).to_integer().neg() }
  (try parse_count(text.trim_prefix("+"))).to_integer()
}

expect parse_value("-1_000") == Integer.from_int(-1000) and parse_value("+5") == Integer.from_int(5)
expect parse_value(each("", "-", "+-1", "-+1", "++1", "3.3")) is none
expect parse_count("1_000") == Nat.from_u64(1000)
expect parse_count(each("", "_1", "1_", "1__0", "-1", "+1", "1.0", "1e3")) is none
