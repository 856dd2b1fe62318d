// Who may see and do what. Queries and mutations get their rows from these functions, and don't
// test the user themselves. One that takes a `User` can only be called for someone on the team,
// since nobody else has an account. Riders' replies have their own door, in replies.stet.
import calls
import server/backend { Tx, User }
import server/store
import ./roles { Role }
import ./state { HeadCount, Line, Sending, State, Study, Survey }

// `invite` only tells the page what to offer. The exports in people.stet take a `Staff`, so Stet
// refuses anyone else before they run.
pub table Action | least_role: Role {
  count          | :staff
  invite         | :staff
  plan           | :planner
  moderate       | :planner
  study          | :planner
  give_roles     | :admin
  let_back_in    | :admin
}

table refusal(action: Action) -> Str {
  :count                 => "Only staff can enter head counts."
  :plan                  => "Only a planner can change lines and surveys."
  :moderate              => "Only a planner can set replies aside or put them back."
  :study                 => "Only a planner can change studies."
  :let_back_in           => "Only an admin can let a disabled person back in."
  :invite or :give_roles => "You aren't allowed to do that."
}

pub fn may(rank: Int, action: Action) -> Bool { rank >= action.least_role.rank() }

// This asks the transaction who is calling, since that's what `State.rules` goes by.
pub fn permit(tx: Tx, action: Action) { permit_rank(tx.role, action) }

fn permit_rank(rank: Int, action: Action) {
  if not may(rank, action) { fail calls.forbidden(refusal(action)) }
}

// ## Lines

pub fn lines(db: State, _user: User) -> List<(Text, Line)> { db.lines.all().to_list() }

pub fn line(db: State, _user: User, id: Str) -> Line {
  db.lines.get(id) else fail calls.not_found("There's no such line. It may have been deleted.")
}

// ## Surveys

const surveys_per_page = 12

pub fn survey(db: State, _user: User, id: Int) -> Survey { public_survey(db, id) }

// A survey's own row is only its train and its stops, which anyone may see.
pub fn public_survey(db: State, id: Int) -> Survey {
  db.surveys.get(id) else fail calls.not_found("There's no such survey. It may have been deleted.")
}

pub fn open_surveys(db: State) -> List<(Int, Survey)> {
  db.surveys.all_with_key(it => it.stage, state.Stage.open.name).to_list()
}

// The latest dates come first, and within a day, the surveys that were added last.
pub fn surveys(db: State, _user: User, cursor: Str) -> store.Page<(Int, Survey)> {
  latest_first = db.surveys.all_by(it => it.date).reversed()
  latest_first.page(cursor, surveys_per_page, (id, saved) => some((id, copy saved)))
}

// In the same order.
pub fn all_surveys(db: State, _user: User) -> List<(Int, Survey)> {
  db.surveys.all_by(it => it.date).reversed().to_list()
}

pub fn head_count(db: State, _user: User, survey_id: Int, stop: Int) -> HeadCount? {
  db.counts.get((survey_id, stop))
}

// Even without their journeys, the times of replies are only for those who may set them aside.
pub fn sendings(db: State, user: User, survey_id: Int) -> List<Sending> {
  claim if succeeds { user.role >= Role.planner.rank() }

  permit_rank(user.role, :moderate)  // A query has no transaction.
  _ = survey(db, user, survey_id)
  db.all_sendings(user, survey_id)
}

// ## Studies

pub fn studies(db: State, _user: User) -> List<(Text, Study)> { db.studies.all().to_list() }

pub fn study(db: State, _user: User, id: Str) -> Study {
  db.studies.get(id) else fail calls.not_found("There's no such study. It may have been deleted.")
}

pub fn studies_with(db: State, _user: User, survey_id: Int) -> List<(Text, Study)> {
  db.studies_with(survey_id)
}

// A study's surveys, in date order.
pub fn mornings(db: State, user: User, saved: Study) -> List<(Int, Survey)> {
  claim if succeeds { is_permutation(result.map(it => it.0), saved.survey_ids) }
  claim if succeeds {
    every (id, it) in result { identical(db.surveys.row(id), some(it)) }
  }

  claim if succeeds {
    every i in 1..result.size { result[i - 1].1.train.date <= result[i].1.train.date }
  }

  var found = saved.survey_ids.map(id => (id, survey(db, user, id)))
  prove found.map(it => it.0) == saved.survey_ids
  found.sort_by(((_, it)) => it.train.date)
  found
}
