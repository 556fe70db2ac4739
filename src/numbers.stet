// Reads the numbers that people write, which may be of any size.
import big { Nat }
import system

// Reads digits, which may be grouped as in 1_000_000.
pub fn parse_count(text: Str) -> Nat? {
  if text.split('_').any(group => group.is_empty()) { return none }
  Nat.parse_decimal(text.replace("_", ""), system.no_limit)
}

expect parse_count("1_000") == Nat.from_u64(1000)
expect parse_count(each("", "_1", "1_", "1__0", "-1", "+1", "1.0", "1e3")) is none
