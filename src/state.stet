// What the server saves, and the rules that it follows. Rows are held in memory, and each change is
// synced to a log on disk before the reply is sent.
part proofs/replies
part replies
part study_rules
part twins

import codec
import sha256
import time
import server/backend { User }
import server/members
import server/private_rows { Private }
import server/saved_state
import server/store
import ../share/names { Name, is_name_as_saved, is_same_as_read, repeated_name_as_saved }
import ../share/stations { max_stations }
import ../share/timetable { is_same_minute }
import ./roles { Role }

// A form shows the message that follows each `where`.
pub type UserName = Text
  where not it.is_blank() and it.char_count() <= 100, "Enter a name of up to 100 characters."

pub type LineName = Name

// In the order that a train passes them.
pub type Stations = List<Text>
  where 2 <= it.size <= max_stations
    and it.all(name => is_name_as_saved(name))
    and repeated_name_as_saved(it) is none

// `revision` counts the edits of its stations, so that even one that's been undone can be noticed.
pub data Line { name: LineName, stations: Stations, revision: Int = 0 }

pub type MorningTime = time.TimeOfDay where it.hour < 12, "Pick a train that leaves before noon."
pub type Seats = Int where 1 <= it <= 9_999, "Enter a number from 1 to 9,999, or leave it blank."

// `departs` is when it leaves its first stop, by the station's clock.
pub data Train { date: time.Date, departs: MorningTime, seats: Seats? = none }

// Whether they leave on the same day, in the same minute.
pub fn Train.is_same_departure(self, other: Train) -> Bool {
  @date == other.date and is_same_minute(@departs, other.departs)
}

pub type Stage = planned | open | closed

// A survey has its own copy of the stops, in the order that the train makes them. Replies and head
// counts refer to those by position, so editing the line can't give them another meaning.
pub data Survey { line_id: Text, line_name: LineName, stops: Stations, train: Train, stage: Stage }

pub fn Survey.boards_at(self, stop: Int) -> Bool { 0 <= stop < @stops.size - 1 }

pub data SurveyIndexes { date: store.Index<time.Date>, stage: store.Index<Text> }

pub SurveyIndexes is store.Indexes<Int, Survey> {
  fn add_keys(edit self, _id: Int, survey: Survey) {
    @date.add(survey.train.date)
    @stage.add(survey.stage.name)
  }
}

pub type Riders = Int where 0 <= it <= 9_999, "Enter a whole number from 0 to 9,999."

pub data HeadCount { riders: Riders, counted_by: Text, counted_at: Moment }

// Where a rider boarded and got off, as positions among the survey's stops.
pub data Reply { from: Size, to: Size } where from < to

// When a reply was last sent, and whether a planner has set it aside since. It's saved apart from
// the reply, so that doing so has no need to read or write a journey.
pub data Sending { at: Moment, is_set_aside: Bool = false }

data SendingIndexes { set_aside: store.Index<Int> }  // by survey

SendingIndexes is store.Indexes<(Int, Text), Sending> {
  fn add_keys(edit self, key: (Int, Text), sending: Sending) {
    if sending.is_set_aside { @set_aside.add(key.0) }
  }
}

pub type State {
  // By user id. Show these to others, and not email addresses.
  pub names: store.Table<Text, UserName> = store.Table(),
  pub lines: store.Table<Text, Line> = store.Table(),             // by id
  deleted_lines: store.Table<Text, DeletedLine> = store.Table(),  // by the id that each had

  // Surveys are numbered, so that a link to one is short enough to put on a poster.
  pub surveys: store.Table<Int, Survey, store.InMemory, SurveyIndexes> = store.Table(),
  pub last_survey_id: Int = 0,
  pub counts: store.Table<(Int, Int), HeadCount> = store.Table(),  // by survey and stop
  pub studies: store.Table<Text, Study> = store.Table(),           // by id

  // By survey and rider, who is also the row's owner. It's private, so use replies.stet.
  replies: store.Table<(Int, Text), Private<Reply>> = store.Table(),

  // By the keys of their replies, and private too. A reply that's older than this table has no row,
  // and so always counts.
  sendings: store.Table<(Int, Text), Sending, store.InMemory, SendingIndexes> = store.Table(),

  // The tickets that have been shown in the change that's under way, by the keys of their replies.
  shown_tickets: store.Table<(Int, Text), Ticket, store.Unsaved> = store.Table(),
}

pub State is store.Tables

pub const database = saved_state.Database<State>.new()

// Users sign in with an email address that they've shown is theirs. Their session is in a cookie.
pub const store_options: saved_state.Options = saved_state.Options {
  members: members.Options {
    token_transport: :cookie,
    names: :confirmed_emails,
    // So that an admin who leaves can be removed by another.
    top_role: Role.admin.rank(),
  },
}

pub State is saved_state.Stored {
  keeps_members = true
  keeps_jobs = true
  staff_role = Role.staff.rank()  // The lowest rank for an export that takes `Staff`.

  // This runs just before `rules`, after every change. Its rules are here and not there because it
  // ends by forgetting the tickets, so that a later change can't use them.
  fn add_to_change(before: State, edit after: State, edit tx: saved_state.Tx) {
    only_own_reply = after.replies.all_changes(before.replies, (key, _, _) => {
      not after.surveys.has(key.0) or after.was_shown_ticket(key)
    })

    kept_only_own_reply =
      tx.keeps_rule("a reply only changes for whoever shows its ticket", only_own_reply)
    proved require kept_only_own_reply

    only_own_time = after.sendings.all_changes(before.sendings, (key, was, now) => {
      was?.at == now?.at or not after.surveys.has(key.0) or after.was_shown_ticket(key)
    })

    kept_only_own_time =
      tx.keeps_rule("a reply's time only changes for whoever shows its ticket", only_own_time)
    proved require kept_only_own_time

    // A rider may still replace or withdraw a reply that's set aside.
    planners_set_aside = after.sendings.all_changes(before.sendings, (key, was, now) => {
      (was_aside, is_aside) = (was?.is_set_aside == true, now?.is_set_aside == true)
      was_aside == is_aside
        or tx.role >= Role.planner.rank()
        or (not is_aside and after.was_shown_ticket(key))
    })

    kept_planners_set_aside =
      tx.keeps_rule("only a planner can set a reply aside or put it back", planners_set_aside)
    proved require kept_planners_set_aside

    _ = after.shown_tickets.remove_range(:all)
  }

  // This runs after every change, whichever mutation, job or sign-up made it. If a rule is broken,
  // nothing is saved. state.tests breaks them on purpose.
  fn rules(before: State, after: State, edit tx: saved_state.Tx) {
    // A new table won't compile until it's listed here, so that it isn't left without a rule.
    State {
      names: _,
      lines: _,
      deleted_lines: _,
      surveys: _,
      last_survey_id: _,
      counts: _,
      studies: _,
      replies: _,
      sendings: _,
      shown_tickets,
    } = after

    // Only a slip in `add_to_change` could break this one, so it has no test.
    kept_no_tickets =
      tx.keeps_rule("a ticket isn't kept after its change", shown_tickets.size() == 0)
    proved require kept_no_tickets

    rules_for_people(before, after, edit tx)
    rules_for_planning(before, after, edit tx)
    rules_for_surveys(before, after, edit tx)
    rules_for_figures(before, after, edit tx)
  }

  // These are true of all the rows. A new release also tests them on those that it starts with.
  fn invariants(before: State, after: State, edit checks: saved_state.Checks) {
    State { surveys, counts, studies, replies, sendings, .. } = after

    counts_fit = counts.all_changes(before.counts, ((id, stop), _, count) => {
      count is none or (surveys.get(id) is some(survey) and survey.boards_at(stop))
    })

    kept_counts_fit = checks.keeps_rule("a head count is for a stop where people board", counts_fit)
    proved require kept_counts_fit

    journeys_fit = replies.all_changes(before.replies, ((id, _), _, reply) => {
      stored = reply else return true
      journey = stored.read(private_rows.read_as(stored.owner)) else return false
      surveys.get(id) is some(survey) and journey.to < survey.stops.size
    })

    kept_journeys_fit =
      checks.keeps_rule("a journey is between two of its train's stops", journeys_fit)
    proved require kept_journeys_fit

    times_have_replies = sendings.all_changes(
      before.sendings,
      (key, was, now) => was is not none or now is none or replies.has(key),
    )
      and replies.all_changes(
        before.replies,
        (key, _, reply) => reply is not none or not sendings.has(key),
      )
    kept_times_have_replies =
      checks.keeps_rule("a time is only kept with its reply", times_have_replies)
    proved require kept_times_have_replies

    nothing_left = surveys.all_changes(before.surveys, (id, _, survey) => {
      survey is not none or (counts.count_under(id) == 0 and replies.count_under(id) == 0)
    })

    kept_nothing_left = checks.keeps_rule("a deleted survey leaves nothing behind", nothing_left)
    proved require kept_nothing_left

    // It can be broken by saving a study, or by correcting or deleting one of its surveys.
    one_train = studies.all_new_values(
      before.studies,
      study => study.survey_ids,
      ids => after.clash_among(ids) is none,
    )
      and surveys.all_changes(before.surveys, (id, was, now) => {
        was is none
          or (was?.train == now?.train and was?.stops == now?.stops)
          or after.studies_with(id).all(((_, study)) => after.clash_among(study.survey_ids) is none)
      })

    kept_one_train = checks.keeps_rule("a study has different mornings of one train", one_train)
    proved require kept_one_train

    // A start tests the rows that it finds by running this with an empty `before`. The proof can't
    // follow the rule above through those, so this walks them. It's skipped once `before` has a
    // study, since it would otherwise walk them all on every save. It has no test, since the rule
    // above refuses the same rows first.
    may_be_starting = before.studies.size() == 0
    checks.guard_rule(
      "each saved study has mornings of one train",
      not may_be_starting or after.all_studies_fit(),
    )
    proved require if before.has_sound_studies() and checks.have_passed() {
      after.has_sound_studies()
    }
  }
}

fn State.was_shown_ticket(self, key: (Int, Text)) -> Bool {
  @shown_tickets.get(key) is some(ticket) and rider_id(key.0, ticket) == key.1
}

// ## The parts of `State.rules`
// Every rule is checked on each save. One that says `keeps_rule` is also proved of all the code.

fn rules_for_people(before: State, after: State, edit tx: saved_state.Tx) {
  only_own_name = tx.role >= Role.staff.rank()
    or after.names.all_changes(before.names, (member_id, _, _) => member_id == tx.user_id)
  kept_only_own_name = tx.keeps_rule("only staff can set someone else's name", only_own_name)
  proved require kept_only_own_name
}

// Who may change lines, surveys and studies.
fn rules_for_planning(before: State, after: State, edit tx: saved_state.Tx) {
  State { lines, deleted_lines, surveys, studies, .. } = after

  is_planner = tx.role >= Role.planner.rank()
  planners_change_setup = lines.all_changes(before.lines, (_, _, _) => is_planner)
    and surveys.all_changes(before.surveys, (_, _, _) => is_planner)
  kept_planners_change_setup =
    tx.keeps_rule("only a planner can change a line or a survey", planners_change_setup)
  proved require kept_planners_change_setup

  // A start may add a line that an earlier release deleted, but can't change one.
  planners_change_deleted =
    deleted_lines.all_changes(before.deleted_lines, (_, was, _) => is_planner or was is none)
  kept_planners_change_deleted =
    tx.keeps_rule("only a planner can change a deleted line", planners_change_deleted)
  proved require kept_planners_change_deleted

  planners_change_studies = studies.all_changes(before.studies, (_, _, _) => is_planner)
  kept_planners_change_studies =
    tx.keeps_rule("only a planner can change a study", planners_change_studies)
  proved require kept_planners_change_studies
}

// What can't be done to a survey, even by a planner.
fn rules_for_surveys(before: State, after: State, edit tx: saved_state.Tx) {
  same_stops = after.surveys.all_changes(before.surveys, (_, old_survey, new_survey) => {
    old_survey is none or new_survey is none or old_survey?.stops == new_survey?.stops
  })

  kept_same_stops = tx.keeps_rule("a survey's stops never change", same_stops)
  proved require kept_same_stops

  // This is only guarded. `has_twin` has no claims about how it compares names and follows deleted
  // lines, so the prover can't tell that a mutation's own test still holds after its save. Nor is
  // it an invariant, since an earlier release may have saved twins.
  no_new_twins = after.surveys.all_changes(before.surveys, (id, was, now) => {
    survey = now else return true
    (was is some(earlier) and survey.has_same_line_and_departure(earlier))
      or not after.has_twin(id, survey)
  })

  tx.guard_rule("no change gives a train a second survey", no_new_twins)

  // Deleting a survey is the one way to remove replies without their tickets.
  open_ones_stay = after.surveys.all_changes(before.surveys, (_, old_survey, new_survey) => {
    new_survey is not none or old_survey?.stage is not some(:open)
  })

  kept_open_ones_stay = tx.keeps_rule("an open survey isn't deleted", open_ones_stay)
  proved require kept_open_ones_stay
}

// Who may change head counts, and when those and the replies may change.
fn rules_for_figures(before: State, after: State, edit tx: saved_state.Tx) {
  State { counts, replies, sendings, .. } = after

  staff_change_counts = counts.all_changes(before.counts, (_, _, _) => tx.role >= Role.staff.rank())
  kept_staff_change_counts =
    tx.keeps_rule("only staff can change a head count", staff_change_counts)
  proved require kept_staff_change_counts

  only_while_open = counts.all_changes(
    before.counts,
    ((id, _), _, _) => may_change_figures(before, after, id),
  )
    and replies.all_changes(
      before.replies,
      ((id, _), _, _) => may_change_figures(before, after, id),
    )
    and sendings.all_changes(
      before.sendings,
      ((id, _), _, _) => may_change_figures(before, after, id),
    )
  kept_only_while_open =
    tx.keeps_rule("figures only change while their survey is open", only_while_open)
  proved require kept_only_while_open
}

// A survey's figures go when it does. Otherwise it has to be open throughout the change, or made by
// it, so opening one can't alter them.
fn may_change_figures(before: State, after: State, survey_id: Int) -> Bool {
  now = after.surveys.get(survey_id) else return true
  now.stage is :open and before.surveys.get(survey_id)?.stage is some(:open) | none
}

// ## For claims

// Whether everything is as it was in `before`, apart from one survey that's new.
pub spec fn State.only_adds_survey(self, before: State, id: Int) -> Bool {
  before.surveys.row(id) is none
    and @surveys.differs_only_at(before.surveys, id)
    and identical(self, State { ..before, surveys: @surveys, last_survey_id: id })
}
