import ./helpers { train_at }

// These tests break each rule in `State.rules` on purpose. The mutations never do, so nothing else
// would notice if a rule were weakened or removed.

fn a_line(name: LineName) -> Line { Line { name, stations: ["Ash", "Birch", "Cedar"] } }

pub fn a_survey(stage: Stage) -> Survey {
  date = time.Date.parse("2027-03-01") else panic("that's a date")
  departs = time.TimeOfDay.of(7, 42, 0) else panic("that's a time")
  Survey {
    line_id: "wood",
    line_name: "Wood Line",
    stops: ["Ash", "Birch", "Cedar"],
    train: Train { date, departs },
    stage,
  }
}

pub fn empty_state() -> State { State {} }

const open_id = 1
const closed_id = 2
const planned_id = 3
const tuesday_id = 4
const wednesday_id = 5

fn a_morning(date: Str, departs: Str = "07:42") -> Survey {
  Survey { ..a_survey(:planned), train: train_at(departs, date) }
}

fn on_other_line(survey: Survey) -> Survey {
  Survey { ..survey, line_id: "moor", line_name: "Moor Line" }
}

fn a_count(riders: Riders) -> HeadCount {
  HeadCount { riders, counted_by: "ann", counted_at: Moment.epoch() }
}

const rider = "0123456789abcdef0123456789abcdef"
const stranger = "fedcba9876543210fedcba9876543210"

fn key_of(id: Int, ticket: Ticket) -> (Int, Text) { (id, rider_id(id, ticket)) }

fn a_reply(id: Int, to: Size) -> Private<Reply> {
  Private(rider_id(id, rider), Reply { from: 0, to })
}

fn send(edit db: State, id: Int, to: Size) {
  expect db.save_journey(id, rider, Reply { from: 0, to }, Moment.from_seconds(120))
}

fn sample_state() -> State {
  var sample = State {}
  sample.lines.insert("wood", a_line("Wood Line"))
  sample.surveys.insert(open_id, a_survey(:open))
  sample.surveys.insert(closed_id, a_survey(:closed))
  sample.surveys.insert(planned_id, a_survey(:planned))
  sample.surveys.insert(tuesday_id, a_morning("2027-03-02"))
  sample.surveys.insert(wednesday_id, a_morning("2027-03-03"))
  sample.studies.insert("march", Study { name: "March", survey_ids: [tuesday_id, wednesday_id] })
  for id in [open_id, closed_id] {
    sample.counts.insert((id, 0), a_count(50))
    sample.replies.insert(key_of(id, rider), a_reply(id, 1))
    sample.sendings.insert(key_of(id, rider), Sending { at: Moment.from_seconds(60) })
  }

  // The stranger's reply has been set aside.
  sample.replies.insert(key_of(open_id, stranger), a_reply(open_id, 1))
  sample.sendings.insert(key_of(open_id, stranger), Sending {
    at: Moment.from_seconds(60),
    is_set_aside: true,
  })

  sample
}

// Returns the rule that stops Ann from making this edit to the sample, if she has that role. The
// tests name it, or one rule could hide the loss of another.
fn broken_by(role: Role, make_edit: fn(edit State)) -> Text? {
  before = sample_state()
  var after = copy before, tx = saved_state.fake_tx("ann", Moment.epoch(), role.rank())
  make_edit(edit after)
  saved_state.run_rules(before, after, edit tx)
  tx.broken_rule.map(failure => "{failure.text()}")
}

test "only staff can set someone else's name" {
  rule = "only staff can set someone else's name"
  expect broken_by(:viewer, db => db.names.put("ann", "Ann")) is none
  expect broken_by(:viewer, db => db.names.put("bo", "Bo")) == rule
  expect broken_by(:staff, db => db.names.put("bo", "Bo")) is none
}

test "only a planner can change a line" {
  (rule, id) = ("only a planner can change a line or a survey", each("wood", "new"))
  expect broken_by(:planner, db => db.lines.put(id, a_line("Forest Line"))) is none
  expect broken_by(:staff, db => db.lines.put(id, a_line("Forest Line"))) == rule
  expect broken_by(:staff, db => db.lines.remove("wood")) == rule
}

test "only a planner can change a survey" {
  rule = "only a planner can change a line or a survey"
  expect broken_by(:planner, db => db.surveys.put(open_id, a_survey(:closed))) is none
  expect broken_by(:staff, db => db.surveys.put(each(open_id, 9), a_survey(:closed))) == rule
  expect broken_by(:staff, db => db.surveys.remove(planned_id)) == rule
}

test "a survey's stops never change" {
  reversed = Survey { ..a_survey(:open), stops: ["Cedar", "Birch", "Ash"] }
  expect broken_by(:admin, db => db.surveys.put(open_id, reversed))
    == "a survey's stops never change"
}

test "no change gives a train a second survey, though the sample's twins can still be changed" {
  rule = "no change gives a train a second survey"
  expect broken_by(:planner, db => db.surveys.put(9, a_morning("2027-03-02", "07:43"))) is none
  expect broken_by(:planner, db => db.surveys.put(planned_id, a_morning("2027-03-01"))) is none
  expect broken_by(:admin, db => db.surveys.put(each(9, planned_id), a_morning("2027-03-02")))
    == rule
}

test "an open survey isn't deleted" {
  expect broken_by(:planner, db => db.remove_survey(each(closed_id, planned_id))) is none
  expect broken_by(:admin, db => db.remove_survey(open_id)) == "an open survey isn't deleted"
}

test "only a planner can make, change or delete a study" {
  (rule, id) = ("only a planner can change a study", each("march", "new"))
  study = Study { name: "April", survey_ids: [open_id] }
  expect broken_by(:planner, db => db.studies.put(id, study)) is none
  expect broken_by(:staff, db => db.studies.put(id, study)) == rule
  expect broken_by(:staff, db => db.studies.remove("march")) == rule
}

test "a study is only given different mornings of one train" {
  rule = "a study has different mornings of one train"
  (stops, date, departs, fits) = each(
    ("ASH birch Cedar", "2027-03-05", "07:42:30", true),
    ("Ash Birch Cedar", "2027-03-03", "07:42", false),
    ("Ash Birch Cedar", "2027-03-05", "07:43", false),
    ("Ash Birch Cedar", "2027-03-05", "08:42", false),
    ("Ash Birch", "2027-03-05", "07:42", false),
    ("Ash Birch Dale", "2027-03-05", "07:42", false),
    ("Cedar Birch Ash", "2027-03-05", "07:42", false),
  )

  broken = broken_by(:planner, db => {
    survey = on_other_line(a_morning(date, departs))
    db.surveys.put(9, Survey { ..survey, stops: stops.words().list().map(name => Text(name)) })
    db.studies.put("march", Study { name: "March", survey_ids: [tuesday_id, wednesday_id, 9] })
  })

  expect if fits { broken is none } else { broken == rule }
  with_bad_id = Study { name: "April", survey_ids: [tuesday_id, each(tuesday_id, 9)] }
  expect broken_by(:planner, db => db.studies.put("new", with_bad_id)) == rule
}

test "a study's survey isn't deleted, or corrected so that it no longer fits" {
  rule = "a study has different mornings of one train"
  expect broken_by(:planner, db => db.surveys.put(tuesday_id, a_morning("2027-03-09"))) is none
  misfit = each(on_other_line(a_morning("2027-03-03")), a_morning("2027-03-02", "07:45"))
  expect broken_by(:admin, db => db.surveys.put(tuesday_id, misfit)) == rule
  expect broken_by(:admin, db => db.remove_survey(tuesday_id)) == rule
}

test "only staff can enter, change or clear a head count" {
  (rule, stop) = ("only staff can change a head count", each(0, 1))
  expect broken_by(:staff, db => db.counts.put((open_id, stop), a_count(7))) is none
  expect broken_by(:viewer, db => db.counts.put((open_id, stop), a_count(7))) == rule
  expect broken_by(:viewer, db => db.counts.remove((open_id, 0))) == rule
}

test "a head count only changes while its survey is open" {
  (rule, id) = ("figures only change while their survey is open", each(closed_id, planned_id))
  expect broken_by(:admin, db => db.counts.put((id, 0), a_count(7))) == rule
  expect broken_by(:admin, db => db.counts.remove((closed_id, 0))) == rule
}

test "opening a survey can't change its figures" {
  broken = broken_by(:admin, db => {
    db.surveys.put(closed_id, a_survey(:open))
    if each(true, false) { db.counts.remove((closed_id, 0)) } else { send(edit db, closed_id, 2) }
  })

  expect broken == "figures only change while their survey is open"
}

test "a head count is for a stop where people board" {
  key = each((open_id, -1), (open_id, 2), (9, 0))
  expect broken_by(:admin, db => db.counts.put(key, a_count(7)))
    == "a head count is for a stop where people board"
}

test "not even an admin can rewrite or remove a reply without its ticket" {
  (rule, key) = ("a reply only changes for whoever shows its ticket", key_of(open_id, rider))
  expect broken_by(:viewer, db => send(edit db, open_id, 2)) is none
  expect broken_by(:viewer, db => db.remove_journey(open_id, rider)) is none
  expect broken_by(:admin, db => db.replies.put(key, a_reply(open_id, 2))) == rule
  expect broken_by(:admin, db => db.replies.remove(key)) == rule

  // Someone else's ticket won't do, even if it's passed off as this rider's.
  shown_as = each(key_of(open_id, stranger), key_of(open_id, rider))
  with_wrong_ticket = broken_by(:admin, db => {
    db.shown_tickets.put(shown_as, stranger)
    db.replies.remove(key)
  })

  expect with_wrong_ticket == rule
}

test "not even an admin can change or remove a reply's time without its ticket" {
  (rule, key) = ("a reply's time only changes for whoever shows its ticket", key_of(open_id, rider))
  expect broken_by(:admin, db => db.sendings.put(key, Sending { at: Moment.epoch() })) == rule
  expect broken_by(:admin, db => db.sendings.remove(key)) == rule
}

fn mark(edit db: State, id: Int, is_set_aside: Bool) {
  expect db.mark_replies(id, Moment.epoch(), Moment.from_seconds(60), is_set_aside) is not none
}

test "only a planner can set a reply aside or put it back" {
  (rule, is_set_aside) = ("only a planner can set a reply aside or put it back", each(true, false))
  expect broken_by(:planner, db => mark(edit db, open_id, is_set_aside)) is none
  expect broken_by(:staff, db => mark(edit db, open_id, is_set_aside)) == rule

  // A ticket lets a rider replace a reply that's set aside, but not set one aside.
  expect broken_by(
    :viewer,
    db => expect db.save_journey(open_id, stranger, Reply { from: 0, to: 2 }, Moment.epoch()),
  ) is none
  with_own_ticket = broken_by(:viewer, db => {
    db.shown_tickets.put(key_of(open_id, rider), rider)
    mark(edit db, open_id, true)
  })

  expect with_own_ticket == rule
}

test "a time is only kept with its reply" {
  (ticket, is_new) = each((rider, false), ("0".repeat(32), true))
  key = key_of(open_id, ticket)
  broken = broken_by(:viewer, db => {
    db.shown_tickets.put(key, ticket)
    if is_new {
      db.sendings.put(key, Sending { at: Moment.epoch() })
    } else {
      db.replies.remove(key)
    }
  })

  expect broken == "a time is only kept with its reply"
}

// The proofs go by whatever `rider_id` returns, so they'd pass if it gave two tickets one id. And
// if it changed, every rider would lose their saved reply. This hash is from Python's hashlib.
test "a rider is known by the SHA-256 of their survey and their whole ticket" {
  expect rider_id(12, rider) == "7c7665ecfecaa3c957e44f24fab3aadefa9487f90d5da5079e00139fd75707fa"
}

test "a reply only changes while its survey is open" {
  rule = "figures only change while their survey is open"
  expect broken_by(:admin, db => send(edit db, each(closed_id, planned_id), 2)) == rule
  expect broken_by(:admin, db => db.remove_journey(closed_id, rider)) == rule
  expect broken_by(:admin, db => mark(edit db, closed_id, true)) == rule
}

test "a journey is between two of its train's stops" {
  rule = "a journey is between two of its train's stops"
  expect broken_by(:viewer, db => send(edit db, open_id, 3)) == rule
  expect broken_by(:viewer, db => send(edit db, 9, 2)) == rule
}

test "a deleted survey leaves nothing behind" {
  (removes_count, removes_reply) = (each(true, false), each(true, false))
  broken = broken_by(:planner, db => {
    db.surveys.remove(closed_id)
    if removes_count { db.counts.remove((closed_id, 0)) }
    db.sendings.remove(key_of(closed_id, rider))
    if removes_reply { db.replies.remove(key_of(closed_id, rider)) }
  })

  if removes_count and removes_reply {
    expect broken is none
  } else {
    expect broken == "a deleted survey leaves nothing behind"
  }
}

test "only a planner can change a deleted line" {
  var before = sample_state()
  before.delete_line("wood", "Wood Line")
  var after = copy before, tx = saved_state.fake_tx("ann", Moment.epoch(), Role.staff.rank())
  after.deleted_lines.put("wood", DeletedLine { last_name: "Wood Line", listed_again_as: "moor" })
  saved_state.run_rules(before, after, edit tx)
  expect tx.broken_rule.map(it => "{it.text()}") == "only a planner can change a deleted line"
}

test "names that an earlier release saved still open, though they're now blank or the same" {
  var saved = State {}
  stops = Stations.of(["St Ives", "St  Ives", "\u{200b}"]) else panic("those were allowed")
  for id, typed in ["Wood Line", "Wood  Line", "\u{200b}"] {
    name = LineName.of(typed) else panic("that was allowed")
    saved.lines.put("{id}", Line { name, stations: stops })
    saved.surveys.put(id, Survey { ..a_survey(:open), line_id: "{id}", line_name: name, stops })
    saved.studies.put("{id}", Study { name, survey_ids: [id] })
  }

  expect saved.has_twin(0, saved.surveys.get(0) else panic("it was just saved"))
  var after = copy saved, tx = saved_state.fake_tx("ann", Moment.epoch(), Role.planner.rank())
  after.counts.put((0, 1), a_count(7))
  _ = after.surveys.update(1, survey => { survey.train.seats = 80 })
  saved_state.run_rules(saved, after, edit tx)
  expect tx.broken_rule is none
}

test "a reply that has no time always counts" {
  var db = sample_state()
  db.sendings.remove(key_of(open_id, rider))
  mark(edit db, open_id, true)
  expect not db.is_set_aside(key_of(open_id, rider)) and db.room_left(open_id) == 9_999
}

test "only replies that count fill a survey, and none comes back beyond the limit" {
  var db = State {}
  (journey, later) = (Reply { from: 0, to: 1 }, Moment.from_seconds(120))
  for ticket in [rider, stranger] { expect db.save_journey(1, ticket, journey, Moment.epoch()) }
  mark(edit db, 1, true)
  for i in 0..10_000 { expect db.save_journey(1, i.zero_pad(32), journey, later) }
  expect not db.save_journey(1, rider, Reply { from: 0, to: 2 }, later)
  expect db.own_journey(1, rider) == journey and db.is_set_aside(key_of(1, rider))

  db.remove_journey(1, 0.zero_pad(32))
  expect db.mark_replies(1, Moment.epoch(), later, false) is none and db.room_left(1) == 1
  db.remove_journey(1, stranger)
  expect db.mark_replies(1, Moment.epoch(), later, false) == 1 and db.room_left(1) == 0
}
