// The names of lines, stations and studies, which the page and the server both check.
//
// There are two sets of rules. Those that end in `_as_saved` are the older and looser ones, which
// the types of saved data require. A name that's typed also has to pass those that end in
// `_as_read`, and names are always compared and sorted by those.
import calls
import unicode

pub const max_name_length = 60

// ## As they're saved
// Saved names have to go on passing these, so they can't be made stricter.

pub fn is_name_as_saved(text: Str) -> Bool {
  not unicode.trim(text).is_empty() and text.char_count() <= max_name_length
}

// Returns the first name that's been used earlier in the list, in any mix of capitals.
pub fn repeated_name_as_saved(names: [Text]) -> Text? {
  var seen = Set<Text>()
  for name in names {
    if not seen.add(unicode.name_key(name)) { return name }
  }

  none
}

expect repeated_name_as_saved(["Élan", "Moor", "élan"]) == "élan"
expect repeated_name_as_saved(["Moor", "Moor End"]) is none

// ## As they read

// Leaves out what can't be seen, such as a zero-width space, and has one plain space between words.
pub fn as_read(name: Str) -> Text {
  var visible = ""
  for char in name.chars {
    if not unicode.is_default_ignorable(char) { visible.push_char(char) }
  }

  unicode.words(visible).join(" ")
}

expect as_read("\u{200b} St\u{a0}\u{200b} I\u{feff}ves\u{2060}") == "St Ives"

// Names are compared and sorted by this, which ignores capitals too.
pub fn key_as_read(name: Str) -> Text { unicode.name_key(as_read(name)) }

pub fn is_same_as_read(a: Str, b: Str) -> Bool { key_as_read(a) == key_as_read(b) }

pub fn is_blank_as_read(name: Str) -> Bool { as_read(name).is_empty() }

pub fn repeated_name_as_read(names: [Text]) -> Text? {
  repeated_name_as_saved(names.map(name => as_read(name)))
}

// ## In a form's "name" field

// A `where` can't take its message from a constant, so `read_name` has to repeat this one.
pub type Name = Text where is_name_as_saved(it), "Enter a name of up to 60 characters."

// Returns what's to be saved, which has no spaces at its ends. A blank one is refused.
pub fn read_name(typed: Name) -> Name {
  if is_blank_as_read(typed) {
    fail calls.invalid("Enter a name of up to 60 characters.", field: "name")
  }

  Text(unicode.trim(typed))
}

// `others` has the names of the rest of its `kind`, which is "line" or "study".
pub fn check_name_is_free(name: Str, kind: Str, others: [Text]) {
  wanted = key_as_read(name)
  if others.first_where(other => key_as_read(other) == wanted) is some(taken) {
    fail calls.invalid("There's already a {kind} called {taken}.", field: "name")
  }
}
