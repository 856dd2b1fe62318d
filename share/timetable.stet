// Departure times, which the page and the server both compare.
import time

// A timetable has no seconds.
pub fn to_the_minute(departs: time.TimeOfDay) -> time.TimeOfDay {
  time.TimeOfDay { ..departs, second: 0, ms: 0 }
}

pub fn is_same_minute(a: time.TimeOfDay, b: time.TimeOfDay) -> Bool {
  to_the_minute(a) == to_the_minute(b)
}
