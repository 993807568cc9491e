// A correspondent's watch is her latest check-in, and the editors who are waiting for her next.
// These functions are told the time and who is acting, and touch nothing else.
import calls

pub type Remark = Text where it.char_count() <= 280, "Keep this to 280 characters."

// Check-ins are numbered from 1, and a round is the time from one to the next.
pub data CheckIn { round: Int, at: Moment, deadline: Moment, message: Remark }

pub data Watch { latest: CheckIn? = none }

// This catches a mistyped year, which would leave her unwatched.
const longest_wait = 24h * 365

pub fn Watch.round(self) -> Int { @latest?.round else 0 }

// `seen_round` is the round that her screen was showing, so that a check-in which has been held up
// can't replace the deadline of a later one.
pub fn Watch.check_in(edit self, seen_round: Int, now: Moment, deadline: Moment, message: Remark) {
  claim succeeds == (seen_round == old @round() and now < deadline <= now + 24h * 365)
  claim if succeeds {
    @latest == CheckIn { round: @round(), at: now, deadline, message }
      and @round() == seen_round + 1
  }

  if seen_round != @round() {
    fail calls.invalid(
      "You've checked in from another screen since this one loaded, so this check-in didn't count. Look at your deadline, and check in again to change it."
    )
  }

  if deadline <= now {
    fail calls.invalid("That time has already passed. Choose a later one.")
  }

  if deadline > now + longest_wait { fail calls.invalid("Choose a deadline within a year.") }

  @latest = CheckIn { round: seen_round + 1, at: now, deadline, message }
}
