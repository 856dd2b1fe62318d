// What a study is, and which surveys can be its mornings.
part of state

pub const max_mornings = 20

pub type StudyName = Text where is_name(it), "Enter a name of up to 60 characters."
pub type SurveyIds = List<Int> where 1 <= it.size <= max_mornings

// Several mornings of one train. They're in no order, since a survey's date can be corrected.
pub data Study { name: StudyName, survey_ids: SurveyIds }

// Why some surveys can't be one study's mornings.
pub table Clash | rule: Str {
  no_survey     | "A study's mornings have to be surveys."
  other_time    | "A study's mornings have to leave at the same time."
  other_stops   | "A study's mornings have to make the same stops, in the same order."
  same_date     | "A study's mornings have to be on different dates."
}

pub fn Survey.clash_with(self, other: Survey) -> Clash? {
  if not @train.leaves_with(other.train) { return :other_time }
  if not are_same_stops(@stops, other.stops) { return :other_stops }
  if @train.date == other.train.date { return :same_date }
  none
}

fn are_same_stops(a: [Text], b: [Text]) -> Bool {
  if a.size != b.size { return false }
  for stop, name in a {
    if name != b[stop] and not is_same_name(name, b[stop]) { return false }
  }

  true
}

pub fn State.clash_in(self, study: Study) -> Clash? {
  var earlier = List<Survey>()
  for id in study.survey_ids {
    survey = @surveys.get(id) else return :no_survey
    for other in earlier {
      if survey.clash_with(other) is some(clash) { return clash }
    }

    earlier.push(survey)
  }

  none
}

pub fn State.studies_with(self, survey_id: Int) -> List<(Text, Study)> {
  @studies.all().to_list().filter(((_, study)) => study.survey_ids.has(survey_id))
}

// Whether every survey, count and reply is as it was in `before`.
pub spec fn State.differs_only_in_studies(self, before: State) -> Bool {
  identical(self, State { ..before, studies: @studies })
}

// The same, apart from one survey that's new.
pub spec fn State.only_adds_survey(self, before: State, id: Int) -> Bool {
  before.surveys.row(id) is none
    and @surveys.differs_only_at(before.surveys, id)
    and identical(self, State {
      ..before,
      studies: @studies,
      surveys: @surveys,
      last_survey_id: id,
    })
}
