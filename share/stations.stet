// A line's list of stations, which the page and the server both check.
import unicode
import ./names { is_blank_as_read, is_name_as_saved, max_name_length, repeated_name_as_read }

pub const max_stations = 40

// Reads a list that has a station on each row, as it's typed or pasted from a timetable.
pub fn read_names(typed: Str) -> List<Text> {
  typed.lines().map(row => Text(unicode.trim(row))).filter(name => not is_blank_as_read(name))
}

expect read_names(" Ash \r\n\n\u{a0}\nBirch Vale\n") == ["Ash", "Birch Vale"]

// Says what's wrong with a line's stations, if anything is.
pub fn problem_with(stations: [Text]) -> Text? {
  if stations.size < 2 {
    return "List at least two stations, each on a row of its own."
  }

  if stations.size > max_stations { return "A line can have up to {max_stations} stations." }
  if not stations.all(name => is_name_as_saved(name)) {
    return "Keep each station's name to {max_name_length} characters."
  }

  repeated_name_as_read(stations).map(name => "{name} is listed twice.")
}

test "a line has from 2 to 40 stations" {
  size = each(0, 1, 2, 40, 41)
  expect (problem_with(List.filled_by(size, i => "Stop {i}")) is none) == (size is 2 | 40)
}

expect problem_with(["Ash", "x".repeat(60)]) is none
expect problem_with(["Ash", "x".repeat(61)]) == "Keep each station's name to 60 characters."
