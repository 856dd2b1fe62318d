// Which surveys fit what a planner has typed.
import text_search
import time
import ../../share/names { as_read }

// A survey as it's searched. `names` has its line and its stops, each on a row between two spaces.
pub type Entry { date: time.Date, label: Text, names: Text }

pub fn entry(date: time.Date, label: Str, names: [Text]) -> Entry {
  Entry { date, label: folded(label), names: names.map(name => " {folded(name)} ").join("\n") }
}

// A month that has a day beside it is one term, and `typed` has both its words.
pub type Term = word(Text) | day(month: Int, day: Int, typed: Text)

pub fn read_terms(typed: Str) -> List<Term> {
  words = folded(typed.replace(",", " ")).words().list().map(word => Text(word))
  var terms = List<Term>(), at = 0
  while at < words.size {
    if day_at(words[at..]) is some((month, day)) {
      terms.push(:day(month, day, "{words[at]} {words[at + 1]}"))
      at += 2
    } else {
      terms.push(:word(words[at]))
      at += 1
    }
  }

  terms
}

pub fn Entry.fits(self, term: Term) -> Bool {
  match term {
    // A line or a station may be named for a day, as 1 May Square is.
    :day(month, day, typed) =>
      (@date.month == month and @date.day == day) or @names.contains(" {typed} ")
    :word(word) => @label.contains(word)
      or @names.contains(word)
      or months[@date.month - 1].starts_with(word)
      or weekdays[@date.weekday() - 1].starts_with(word)
      or "{@date}".starts_with(word)
  }
}

const months: List<Text> = time.month_names.map(name => name.lower_ascii())
const weekdays = ["monday", "tuesday", "wednesday", "thursday", "friday", "saturday", "sunday"]

fn folded(text: Str) -> Text { text_search.fold(as_read(text)) }

// The month and day that these words begin with. In "Line 2 March 3", the day is the 3.
fn day_at(words: [Text]) -> (Int, Int)? {
  [first, second, ..] = words else return none
  if month_of(first) is some(month) { return (month, try day_of(second)) }
  if words.get(2) is some(third) and day_of(third) is not none { return none }
  (try month_of(second), try day_of(first))
}

// It takes three or more of a month's first letters, as in "mar", "mar." and "sept".
fn month_of(word: Str) -> Int? {
  letters = word.strip_suffix(".") else word
  if letters.size < 3 { return none }
  months.find_where(name => name.starts_with(letters)).map(index => index + 1)
}

fn day_of(word: Str) -> Int? { time.Day.of(try word.parse_digits(10)).map(day => Int(day)) }
