// Setting up a survey of one morning train, and taking it through its stages.
import calls { Edit, Seen }
import server/backend { Tx, User }
import ./access
import ./results
import ./results { Summary }
import ./state { State }
import ./studies

pub type Train = state.Train
pub type Stage = state.Stage

pub data Survey { key id: Int, line_name: Text, stops: List<Text>, train: Train, stage: Stage }

pub data ListedSurvey { survey: Survey, summary: Summary }

// `next` is the cursor of the following page, if there is one.
pub data SurveyPage { surveys: List<ListedSurvey>, next: Text? }

pub fn shown(id: Int, saved: state.Survey) -> Survey {
  Survey {
    id,
    line_name: saved.line_name,
    stops: saved.stops,
    train: saved.train,
    stage: saved.stage,
  }
}

export query list(user: User, db: State, cursor: Text?) -> SurveyPage {
  // Each summary is that of the survey beside it.
  claim if succeeds {
    every listed in result.surveys {
      if results.of_survey(user, db, listed.survey.id) returns found {
        identical(listed.summary, found.summary)
      }
    }
  }

  page = access.surveys(db, user, cursor else "")
  surveys = page.items.map(((id, saved)) => ListedSurvey {
    survey: shown(id, saved),
    summary: results.of_survey(user, db, id).summary,
  })

  SurveyPage { surveys, next: page.next }
}

export query one(user: User, db: State, id: Int) -> Survey {
  shown(id, access.survey(db, user, id))
}

// `stops` names the stations that the train calls at, in order. A form whose boxes follow the line
// also sends the revision that its planner last checked. Returns the new survey's id.
export mutation add(
  user: User,
  edit db: State,
  edit tx: Tx,
  line_id: Text,
  stops: List<Text>,
  train: Train,
  is_open: Bool,
  checked_revision: Int? = none,
) -> Int {
  // The stops are saved as they were sent, from stations that nobody has edited since they were
  // checked.
  claim if succeeds { db.surveys.row(result)?.stops == stops }
  claim if succeeds and checked_revision is some(checked) {
    old db.lines.row(line_id)?.revision == checked
  }

  claim if succeeds { db.only_adds_survey(old db, result) }
  claim if succeeds and is_open { db.surveys.row(result)?.stage is some(:open) }

  access.permit(tx, :plan)
  line = access.line(db, user, line_id)
  is_stale = checked_revision is some(checked) and checked != line.revision
  if is_stale or not runs_along(stops, line.stations) {
    fail calls.invalid("The line's stations have changed. Check the stops.", field: "stops")
      .with_code("stations_changed")
  }

  if stops.size < 2 {
    fail calls.invalid("Tick at least two stops.", field: "stops")
  }

  stage: Stage = if is_open { :open } else { :planned }
  save_new(edit db, state.Survey { line_id, line_name: line.name, stops, train, stage })
}

// Gives the survey the next number, and returns that.
pub fn save_new(edit db: State, survey: state.Survey) -> Int {
  id = db.last_survey_id + 1
  check_is_only_survey(db, id, survey)
  db.surveys.insert(id, survey)
  db.last_survey_id = id
  id
}

export mutation correct_train(
  user: User,
  edit db: State,
  edit tx: Tx,
  id: Int,
  change: Edit<Train>,
) -> Train {
  claim if succeeds and (old db).has_sound_studies() { db.has_sound_studies() }

  access.permit(tx, :plan)
  was = access.survey(db, user, id)
  survey = state.Survey { ..was, train: change.over(was.train) }
  db.surveys.put(id, survey)
  studies.check_still_fit(db, user, [id], subject: "This survey")
  proof state.correcting_keeps_studies_sound(old db, db, id)

  // An earlier release may have let it have a twin, which is no reason to refuse its seats.
  if not survey.train.is_same_departure(was.train) { check_is_only_survey(db, id, survey) }
  survey.train
}

export mutation set_open(
  user: User,
  edit db: State,
  edit tx: Tx,
  seen: Seen<Survey>,
  is_open: Bool,
) {
  access.permit(tx, :plan)
  var survey = as_seen(db, user, seen)
  survey.stage = if is_open { :open } else { :closed }
  db.surveys.put(seen.value.id, survey)
}

export mutation delete(user: User, edit db: State, edit tx: Tx, seen: Seen<Survey>) {
  claim if succeeds { db.surveys.row(seen.value.id) is none }
  claim db.has_same_other_surveys(old db, seen.value.id)

  access.permit(tx, :plan)
  survey = as_seen(db, user, seen)
  studies.check_is_in_none(db, user, seen.value.id)
  if survey.stage is :open {
    fail calls.invalid("Riders may be replying to this survey. Close it first.")
  }

  db.remove_survey(seen.value.id)
}

// Returns the saved survey, unless it has changed since the planner saw it.
fn as_seen(db: State, user: User, seen: Seen<Survey>) -> state.Survey {
  saved = access.survey(db, user, seen.value.id)
  seen.check_unchanged(shown(seen.value.id, saved))
  saved
}

// Whether a train could make these stops, by running one way or the other.
fn runs_along(stops: [Text], stations: [Text]) -> Bool {
  called_at = stations.filter(station => stops.has(station))
  stops == called_at or stops == called_at.reversed()
}

fn check_is_only_survey(db: State, id: Int, survey: state.Survey) {
  if db.has_twin(id, survey) { fail calls.invalid("That train already has a survey.") }
}
