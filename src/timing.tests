// What the tests in timing/ share.

fn rate(text: Str) -> Rate { parse_rate(text) else panic("a bad rate in a test") }

fn frames(position: Str, per_second: Str) -> Text {
  count = parse_position(position)?.frame_count(rate(per_second)) else return "refused"
  if count.is_exact { "{count.whole}" } else { "over {count.whole}" }
}

type Positive = Int where 1 <= it <= 9999
