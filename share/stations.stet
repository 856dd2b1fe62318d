// The names of a line's stations, which the page and the server both check.
import calls
import unicode

pub const max_stations = 40
pub const max_name_length = 60

// Saved names have to go on passing this and `repeated_name`, so neither can be made stricter. A
// name that's typed is also checked as it reads.
pub fn is_name(text: Str) -> Bool {
  not unicode.trim(text).is_empty() and text.char_count() <= max_name_length
}

// Leaves out what can't be seen, such as a zero-width space, and has one plain space between words.
pub fn as_read(name: Str) -> Text {
  var visible = ""
  for char in name.chars {
    if not unicode.is_default_ignorable(char) { visible.push_char(char) }
  }

  unicode.words(visible).join(" ")
}

expect as_read("\u{200b} St\u{a0}\u{200b} I\u{feff}ves\u{2060}") == "St Ives"

// The names of lines, stations and studies are all compared and sorted by this.
pub fn name_key(name: Str) -> Text { unicode.name_key(as_read(name)) }

pub fn is_same_name(a: Str, b: Str) -> Bool { name_key(a) == name_key(b) }

pub fn check_is_not_blank(name: Str) {
  if as_read(name).is_empty() {
    fail calls.invalid("Enter a name of up to {max_name_length} characters.", field: "name")
  }
}

// Returns the first name that's been used earlier in the list, in any mix of capitals.
pub fn repeated_name(names: [Text]) -> Text? {
  var seen = Set<Text>()
  for name in names {
    if not seen.add(unicode.name_key(name)) { return name }
  }

  none
}

expect repeated_name(["Élan", "Moor", "élan"]) == "élan"
expect repeated_name(["Moor", "Moor End"]) is none

// Reads a list that has a station on each row, as it's typed or pasted from a timetable.
pub fn read_names(typed: Str) -> List<Text> {
  typed.lines().map(row => Text(unicode.trim(row))).filter(name => not as_read(name).is_empty())
}

expect read_names(" Ash \r\n\n\u{a0}\nBirch Vale\n") == ["Ash", "Birch Vale"]

// Says what's wrong with a line's stations, if anything is.
pub fn problem_with(names: [Text]) -> Text? {
  if names.size < 2 {
    return "List at least two stations, each on a row of its own."
  }

  if names.size > max_stations { return "A line can have up to {max_stations} stations." }
  if not names.all(name => is_name(name)) {
    return "Keep each station's name to {max_name_length} characters."
  }

  repeated_name(names.map(name => as_read(name))).map(name => "{name} is listed twice.")
}

test "a line has from 2 to 40 stations" {
  size = each(0, 1, 2, 40, 41)
  expect (problem_with(List.filled_by(size, i => "Stop {i}")) is none) == (size is 2 | 40)
}

expect problem_with(["Ash", "x".repeat(60)]) is none
expect problem_with(["Ash", "x".repeat(61)]) == "Keep each station's name to 60 characters."
