// Moments in words, in the reader's own time zone.
import locale

// As in "Tue, Mar 2, 9:00 AM".
pub fn day_and_time(at: Moment) -> Text {
  (weekday, day) = (locale.moment_date(at, :short_weekday), locale.moment_date(at, :month_and_day))
  "{weekday}, {day}, {locale.moment_time(at)}"
}
