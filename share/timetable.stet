// Departure times, which the page and the server both compare.
import time

// A timetable has no seconds.
pub fn to_the_minute(departs: time.TimeOfDay) -> time.TimeOfDay {
  time.TimeOfDay { ..departs, second: 0, ms: 0 }
}
