// How every screen names a train.
import locale
import ../../src/surveys { Survey }

// As in "07:42 Ash to Elm". Times are written as a timetable has them.
pub fn train_name(survey: Survey) -> Text {
  departs = survey.train.departs
  (first, last) = (survey.stops.first() else "", survey.stops.last() else "")
  "{departs.hour.zero_pad(2)}:{departs.minute.zero_pad(2)} {first} to {last}"
}

pub fn line_and_date(survey: Survey) -> Text {
  "{survey.line_name} · {locale.date(survey.train.date, :full)}"
}
