// Lengths of time, and waits, in words.

// Gives the two largest units, as in "1 day 6 hours" or "3 hours 20 minutes".
pub fn length(time: Duration) -> Text {
  (days, hours, minutes) = (time / 24h, time / 1h % 24, time / 1m % 60)
  if days > 0 { return pair(days.with_noun("day", "days"), hours, "hour") }
  if hours > 0 {
    return pair(hours.with_noun("hour", "hours"), minutes, "minute")
  }

  if minutes > 0 { minutes.with_noun("minute", "minutes") } else { "less than a minute" }
}

fn pair(larger: Str, count: Int, unit: Str) -> Text {
  if count == 0 { larger } else { "{larger} {count.with_noun(unit, "{unit}s")}" }
}

expect length(59s) == "less than a minute"
expect length(1m) == "1 minute"
expect length(200m) == "3 hours 20 minutes"
expect length(24h + 59m) == "1 day"
expect length(49h) == "2 days 1 hour"

// Says what a sealed note still lacks. Neither amount is positive once it's been reached.
pub fn wait(time_left: Duration, confirmations_left: Int) -> Text {
  more = confirmations_left.with_noun("more confirmation", "more confirmations")
  match (time_left > 0s, confirmations_left > 0) {
    (true, true) => "Needs {more}, and {length(time_left)} to pass"
    (true, false) => "Opens in {length(time_left)}"
    (false, true) => "Needs {more}"
    (false, false) => "Opening now"
  }
}
