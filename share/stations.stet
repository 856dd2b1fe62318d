// The names of a line's stations, which the page and the server both check.
import unicode

pub const max_stations = 40
pub const max_name_length = 60

pub fn is_name(text: Str) -> Bool {
  not unicode.trim(text).is_empty() and text.char_count() <= max_name_length
}

// Returns the first name that's been used earlier in the list, in any mix of capitals.
pub fn repeated_name(names: [Text]) -> Text? {
  var seen = Set<Text>()
  for name in names {
    if not seen.add(unicode.name_key(name)) { return name }
  }

  none
}

expect repeated_name(["Élan", "Moor", "élan"]) == "élan"
expect repeated_name(["Moor", "Moor End"]) is none
