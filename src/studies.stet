// Setting up a study, which is several mornings' surveys of one train.
import calls { Edit, Seen }
import time
import server/backend { Tx, User }
import ../share/names { check_name_is_free, key_as_read, read_name }
import ../share/timetable { is_same_minute, to_the_minute }
import ./access
import ./roles { Role }
import ./state { State, max_mornings }
import ./surveys
import ./surveys { Survey }

pub type StudyName = state.StudyName
pub type MorningTime = state.MorningTime

pub data NameForm { name: StudyName }

pub data Study { key id: Text, name: StudyName, survey_ids: List<Int> }

pub data ListedStudy { study: Study, first_date: time.Date, latest: Survey }

// A survey that a planner may pick.
pub data Choice {
  survey_id: Int,
  line_name: Text,
  train: surveys.Train,
  first_stop: Text,
  stops_between: List<Text>,
  last_stop: Text,
}

pub fn shown(id: Str, saved: state.Study) -> Study {
  Study { id, name: saved.name, survey_ids: saved.survey_ids }
}

export query list(user: User, db: State) -> List<ListedStudy> {
  listed = access.studies(db, user).map(((id, saved)) => {
    mornings = access.mornings(db, user, saved)
    (latest_id, latest) = mornings[mornings.size - 1]
    ListedStudy {
      study: shown(id, saved),
      first_date: mornings[0].1.train.date,
      latest: surveys.shown(latest_id, latest),
    }
  })

  listed.sorted_by(it => key_as_read(it.study.name))
}

export query of_survey(user: User, db: State, survey_id: Int) -> List<Study> {
  found = access.studies_with(db, user, survey_id).map(((id, saved)) => shown(id, saved))
  found.sorted_by(study => key_as_read(study.name))
}

// The surveys that would fit a study, or with no `id`, all of them. The latest come first.
export query choices(user: User, db: State, id: Text?) -> List<Choice> {
  mornings = id.map(it => access.mornings(db, user, access.study(db, user, it))) else []
  access.all_surveys(db, user)
    .filter(((_, survey)) => mornings.all(((_, morning)) => survey.clash_with(morning) is none))
    .map(((survey_id, survey)) => Choice {
      survey_id,
      line_name: survey.line_name,
      train: survey.train,
      first_stop: survey.stops[0],
      stops_between: survey.stops[1..survey.stops.size - 1],
      last_stop: survey.stops[survey.stops.size - 1],
    })
}

// Makes a study of one morning, and returns its id.
export mutation add(
  user: User,
  edit db: State,
  edit tx: Tx,
  name: StudyName,
  survey_id: Int,
) -> Text {
  claim db.differs_only_in_studies(old db)

  access.permit(tx, :study)
  _ = access.survey(db, user, survey_id)
  id = tx.new_id()
  study = state.Study { name: read_name(name), survey_ids: [survey_id] }
  check_name_is_free(study.name, "study", other_names(db, user, id))
  save(edit db, id, study)
  id
}

export mutation rename(
  user: User,
  edit db: State,
  edit tx: Tx,
  id: Text,
  change: Edit<NameForm>,
) -> NameForm {
  claim db.differs_only_in_studies(old db)

  access.permit(tx, :study)
  var study = access.study(db, user, id)
  study.name = read_name(change.over(NameForm { name: study.name }).name)
  check_name_is_free(study.name, "study", other_names(db, user, id))
  save(edit db, id, study)
  NameForm { name: study.name }
}

export mutation put_in(user: User, edit db: State, edit tx: Tx, id: Text, survey_id: Int) {
  claim db.differs_only_in_studies(old db)

  access.permit(tx, :study)
  study = access.study(db, user, id)
  _ = access.survey(db, user, survey_id)
  if study.survey_ids.has(survey_id) { fail calls.invalid("That survey is already in this study.") }
  survey_ids = state.SurveyIds.of(study.survey_ids + [survey_id])
    else fail calls.invalid("A study can have up to {max_mornings} mornings.")
  save(edit db, id, state.Study { ..study, survey_ids })
}

// Adds a planned survey that's like the latest morning, and returns its id. If it can't be put in,
// it isn't saved either, since the call is one transaction.
export mutation add_morning(
  user: User,
  edit db: State,
  edit tx: Tx,
  id: Text,
  date: time.Date,
) -> Int {
  claim if succeeds { db.only_adds_morning(old db, id, result) }

  access.permit(tx, :study)
  mornings = access.mornings(db, user, access.study(db, user, id))
  (_, latest) = mornings[mornings.size - 1]
  train = state.Train { ..latest.train, date }
  survey_id = surveys.save_new(edit db, state.Survey { ..latest, train, stage: :planned })
  put_in(user, edit db, edit tx, id, survey_id)
  survey_id
}

// This succeeds if a colleague has already taken it out.
export mutation take_out(user: User, edit db: State, edit tx: Tx, id: Text, survey_id: Int) {
  claim db.differs_only_in_studies(old db)

  access.permit(tx, :study)
  study = access.study(db, user, id)
  survey_ids = state.SurveyIds.of(study.survey_ids.filter(other => other != survey_id))
    else fail calls.invalid("A study needs at least one morning. Delete the study instead.")
  save(edit db, id, state.Study { ..study, survey_ids })
}

// Gives every morning a new departure time. `seen` is the present one, to the minute. If it's
// refused, none of them changes, since the call is one transaction.
export mutation correct_time(
  user: User,
  edit db: State,
  edit tx: Tx,
  id: Text,
  seen: Seen<MorningTime>,
  departs: MorningTime,
) {
  claim if succeeds { old tx.role >= Role.planner.rank() }

  // Every morning gets the new time, and nothing else changes.
  claim if succeeds and (old db).has_sound_studies() { db.study_leaves_at(id, departs) }
  claim db.differs_only_in_times(old db, id)

  // A time that the planner hasn't seen isn't overwritten, and the same one changes nothing.
  claim if succeeds and (old db).has_sound_studies() { (old db).study_leaves_at(id, seen.value) }
  claim if (old db).study_leaves_at(id, departs) { identical(db, old db) }

  // No other study is left with two times.
  claim if succeeds {
    every survey_id: Int {
      identical(db.surveys.row(survey_id), old db.surveys.row(survey_id))
        or db.fits_its_studies(survey_id)
    }
  }

  access.permit(tx, :study)
  study = access.study(db, user, id)
  mornings = access.mornings(db, user, study)
  present: MorningTime = to_the_minute(mornings[0].1.train.departs)
  seen.check_unchanged(present)
  if is_same_minute(departs, present) { return }

  // They're in date order, so a refusal names the earliest.
  for (survey_id, morning) in mornings {
    if db.has_twin(survey_id, morning.leaving_at(departs)) {
      fail calls.invalid("That train already has a survey on {in_words(morning.train.date)}.")
    }
  }

  db.set_departures(study.survey_ids, departs)
  check_still_fit(db, user, study.survey_ids, subject: "These mornings")
}

export mutation delete(user: User, edit db: State, edit tx: Tx, seen: Seen<Study>) {
  claim db.differs_only_in_studies(old db)

  access.permit(tx, :study)
  id = seen.value.id
  seen.check_unchanged(shown(id, access.study(db, user, id)))
  db.studies.remove(id)
}

fn other_names(db: State, user: User, id: Str) -> List<Text> {
  access.studies(db, user).filter_map(((other_id, other)) => {
    if other_id == id { none } else { Text(other.name) }
  })
}

// As in "March 2, 2027".
fn in_words(date: time.Date) -> Text {
  "{time.month_names[date.month - 1]} {date.day}, {date.year}"
}

// ## Refusing what would break a study
// study_rules.stet says which surveys fit together, and the store checks that again by itself.

fn save(edit db: State, id: Str, study: state.Study) {
  if db.clash_among(study.survey_ids) is some(clash) { fail calls.invalid(clash.rule) }
  db.studies.put(id, study)
}

// For surveys whose trains have just been corrected, which the refusal calls `subject`. Failing
// undoes that, since a call is one transaction.
pub fn check_still_fit(db: State, user: User, corrected: [Int], subject: Str) {
  claim if succeeds {
    every id in corrected { db.fits_its_studies(id) }
  }

  broken = access.studies(db, user).filter(((_, study)) => {
    study.survey_ids.any(id => corrected.has(id)) and db.clash_among(study.survey_ids) is not none
  })

  if broken.first() is some((_, study)) and db.clash_among(study.survey_ids) is some(clash) {
    fail calls.invalid("{subject} would no longer fit {named(broken)}. {clash.rule}")
  }
}

// For a survey that's about to be deleted.
pub fn check_is_in_none(db: State, user: User, survey_id: Int) {
  holding = access.studies_with(db, user, survey_id)
  if not holding.is_empty() {
    fail calls.invalid("This survey is in {named(holding)}. Take it out first.")
  }
}

// As in "the study “March”".
fn named(studies: [(Text, state.Study)]) -> Text {
  names = studies.map(((_, study)) => "“{study.name}”").join(", ")
  if studies.size == 1 { "the study {names}" } else { "the studies {names}" }
}
