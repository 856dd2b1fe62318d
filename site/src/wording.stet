// How every screen names a train and its stretches, and says how sure a figure is.
import locale
import time
import ../../share/figures { Stretch }
import ../../src/surveys { Survey, Train }

// As in "07:42 Ash to Elm". Times are written as a timetable has them.
pub fn train_name(survey: Survey) -> Text {
  train_between(survey.train, survey.stops.first() else "", survey.stops.last() else "")
}

pub fn train_between(train: Train, first: Str, last: Str) -> Text {
  "{train.departs.hour.zero_pad(2)}:{train.departs.minute.zero_pad(2)} {first} to {last}"
}

pub fn line_and_date(survey: Survey) -> Text {
  "{survey.line_name} · {locale.date(survey.train.date, :full)}"
}

// As in "Mon, Mar 1, 2027".
pub fn day(date: time.Date) -> Text { "{locale.date(date, :short_weekday)}, {locale.date(date)}" }

// As in "3 mornings, Mar 1, 2027 to Mar 3, 2027".
pub fn mornings(count: Int, first: time.Date, last: time.Date) -> Text {
  dates = if first == last {
    locale.date(first)
  } else {
    "{locale.date(first)} to {locale.date(last)}"
  }

  "{count.with_noun("morning", "mornings")}, {dates}"
}

// As in "Birch to Cedar". Stretches that tie are all named, and neighbors are named as one.
pub fn most_crowded(stops: [Text], stretches: [Stretch]) -> Text {
  var runs = List<Text>(), start = 0
  for stop, stretch in stretches {
    if not stretch.is_most_crowded {
      start = stop + 1
    } else if stretches.get(stop + 1)?.is_most_crowded != true {
      runs.push("{stops[start]} to {stops[stop + 1]}")
    }
  }

  locale.list(runs)
}

// Lists the stations at these positions in a sentence, or returns none if there aren't any.
pub fn stations(stops: [Text], positions: [Int]) -> Text? {
  if positions.is_empty() { none } else { locale.list(positions.map(stop => copy stops[stop])) }
}

// A figure `opens` a sentence or a cell, comes `within` a sentence, or is `on_card` in a list.
pub type Place = opens | within | on_card

// What goes before a figure, which `is_minimum` if riders may be missing from it.
pub table hedge(is_minimum: Bool, place: Place) -> Str {
  true  | :within => "at least "
  true  | _       => "At least "
  false | :opens  => "About "
  false | _       => ""
}
