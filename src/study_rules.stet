// What a study is, and which surveys can be its mornings.
part of state

pub const max_mornings = 20

pub type StudyName = Name
pub type SurveyIds = List<Int> where 1 <= it.size <= max_mornings

// Several mornings of one train. They're in no order, since a survey's date can be corrected.
pub data Study { name: StudyName, survey_ids: SurveyIds }

// Why some surveys can't be one study's mornings.
pub table Clash | rule: Str {
  no_survey     | "A study's mornings have to be surveys."
  other_time    | "A study's mornings have to leave at the same time."
  other_stops   | "A study's mornings have to make the same stops, in the same order."
  same_date     | "A study's mornings have to be on different dates."
}

pub fn Survey.clash_with(self, other: Survey) -> Clash? {
  claim (result is none) == are_two_mornings(self, other)

  if not is_same_minute(@train.departs, other.train.departs) { return :other_time }
  if not are_same_stops(@stops, other.stops) { return :other_stops }
  if @train.date == other.train.date { return :same_date }
  none
}

fn are_same_stops(a: [Text], b: [Text]) -> Bool {
  if a.size != b.size { return false }
  for stop, name in a {
    if name != b[stop] and not is_same_as_read(name, b[stop]) { return false }
  }

  true
}

pub fn State.clash_among(self, ids: [Int]) -> Clash? {
  claim (result is none) == @is_one_train(ids)

  var earlier = List<Survey>()
  for done, id in ids {
    invariant earlier.size == done
    invariant every i in 0..done { identical(@surveys.row(ids[i]), some(earlier[i])) }

    invariant every i in 0..done {
      every j in 0..i { are_two_mornings(earlier[i], earlier[j]) }
    }

    survey = @surveys.get(id) else return :no_survey
    for checked, other in earlier {
      invariant every j in 0..checked { are_two_mornings(survey, earlier[j]) }

      if survey.clash_with(other) is some(clash) { return clash }
    }

    earlier.push(survey)
  }

  none
}

fn State.all_studies_fit(self) -> Bool {
  claim if result { @has_sound_studies() }

  for (_, study) in @studies.all().to_list() {
    if @clash_among(study.survey_ids) is not none { return false }
  }

  true
}

pub fn State.studies_with(self, survey_id: Int) -> List<(Text, Study)> {
  claim every id: Text {
    if @studies.row(id) is some(study) and study.survey_ids.has(survey_id) {
      result.has((id, study))
    }
  }

  claim every (id, study) in result {
    identical(@studies.row(id), some(study)) and study.survey_ids.has(survey_id)
  }

  @studies.all().to_list().filter(((_, study)) => study.survey_ids.has(survey_id))
}

pub fn Survey.leaving_at(self, departs: MorningTime) -> Survey {
  Survey { ..self, train: Train { ..@train, departs } }
}

pub fn State.set_departures(edit self, ids: [Int], departs: MorningTime) {
  claim @has_set_departures(old self, ids, departs)

  for done, id in ids {
    invariant @has_set_departures(old self, ids[..done], departs)

    survey = @surveys.get(id) else panic("a study's mornings are surveys")
    @surveys.put(id, survey.leaving_at(departs))
  }
}

// ## For claims

// Rule 11 in NOTES.md.
pub spec fn State.has_sound_studies(self) -> Bool {
  every id: Text {
    if @studies.row(id) is some(study) { @is_one_train(study.survey_ids) }
  }
}

pub proof fn new_state_has_sound_studies() { claim State {}.has_sound_studies() }

// Correcting a survey can only break the studies that it's in.
pub proof fn correcting_keeps_studies_sound(before: State, after: State, survey_id: Int) {
  require identical(after.studies, before.studies)
  require after.surveys.differs_only_at(before.surveys, survey_id)
  require after.fits_its_studies(survey_id)
  claim if before.has_sound_studies() { after.has_sound_studies() }
}

pub spec fn State.fits_its_studies(self, survey_id: Int) -> Bool {
  every id: Text {
    if @studies.row(id) is some(study) and study.survey_ids.has(survey_id) {
      @is_one_train(study.survey_ids)
    }
  }
}

spec fn State.is_one_train(self, ids: [Int]) -> Bool {
  every i, id in ids {
    @surveys.row(id) is some(survey) and every j in 0..i {
      @surveys.row(ids[j]) is some(other) and are_two_mornings(survey, other)
    }
  }
}

spec fn are_two_mornings(a: Survey, b: Survey) -> Bool {
  a.train.date != b.train.date
    and a.train.departs.hour == b.train.departs.hour
    and a.train.departs.minute == b.train.departs.minute
    and a.stops.size == b.stops.size
    and every stop, name in a.stops {
      // Comparing names builds texts, so a proof can't take it for granted that there's room.
      if is_same_as_read(name, b.stops[stop]) returns is_same { is_same }
    }
}

// Whether every survey, count and reply is as it was in `before`.
pub spec fn State.differs_only_in_studies(self, before: State) -> Bool {
  identical(self, State { ..before, studies: @studies })
}

// The same, apart from one survey that's new. No other study has changed either.
pub spec fn State.only_adds_morning(self, before: State, study_id: Text, survey_id: Int) -> Bool {
  @studies.differs_only_at(before.studies, study_id)
    and @only_adds_survey(State { ..before, studies: @studies }, survey_id)
}

// Whether each of the study's mornings leaves in that minute.
pub spec fn State.study_leaves_at(self, study_id: Text, departs: MorningTime) -> Bool {
  @studies.row(study_id) is some(study) and every id in study.survey_ids {
    @surveys.row(id) is some(survey)
      and survey.train.departs.hour == departs.hour
      and survey.train.departs.minute == departs.minute
  }
}

// Whether everything is as it was in `before`, apart from when that study's mornings leave.
pub spec fn State.differs_only_in_times(self, before: State, study_id: Text) -> Bool {
  identical(self, State { ..before, surveys: @surveys }) and every id: Int {
    identical(@surveys.row(id), before.surveys.row(id))
      or (before.studies.row(study_id) is some(study)
        and study.survey_ids.has(id)
        and before.surveys.row(id) is some(was)
        and @surveys.row(id) is some(now)
        and identical(now, Survey {
          ..was,
          train: Train { ..was.train, departs: now.train.departs },
        }))
  }
}

spec fn State.has_set_departures(self, before: State, ids: [Int], departs: MorningTime) -> Bool {
  identical(self, State { ..before, surveys: @surveys }) and every id: Int {
    was = before.surveys.row(id)
    identical(
      @surveys.row(id),
      if ids.has(id) { was.map(it => it.leaving_at(departs)) } else { was },
    )
  }
}
