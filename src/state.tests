// These tests break each rule in `State.rules` on purpose. The mutations never do, so nothing else
// would notice if a rule were weakened or removed.

fn a_line(name: LineName) -> Line { Line { name, stations: ["Ash", "Birch", "Cedar"] } }

pub fn a_survey(stage: Stage) -> Survey {
  date = time.Date.parse("2027-03-01") else panic("that's a date")
  departs = time.TimeOfDay.of(7, 42, 0) else panic("that's a time")
  Survey {
    line_id: "wood",
    line_name: "Wood Line",
    stops: ["Ash", "Birch", "Cedar"],
    train: Train { date, departs },
    stage,
  }
}

pub fn empty_state() -> State { State {} }

const open_id = 1
const closed_id = 2
const planned_id = 3

fn a_count(riders: Riders) -> HeadCount {
  HeadCount { riders, counted_by: "ann", counted_at: Moment.epoch() }
}

fn a_reply(to: Size) -> Private<Reply> { Private("rider", Reply { from: 0, to }) }

fn sample_state() -> State {
  var sample = State {}
  sample.lines.insert("wood", a_line("Wood Line"))
  sample.surveys.insert(open_id, a_survey(:open))
  sample.surveys.insert(closed_id, a_survey(:closed))
  sample.surveys.insert(planned_id, a_survey(:planned))
  for id in [open_id, closed_id] {
    sample.counts.insert((id, 0), a_count(50))
    sample.replies.insert((id, "rider"), a_reply(1))
  }

  sample
}

// Returns whether the rules let Ann make this edit to the sample, if she has that role.
fn is_allowed(role: Role, make_edit: fn(edit State)) -> Bool {
  before = sample_state()
  var after = copy before, tx = saved_state.fake_tx("ann", Moment.epoch(), role.rank())
  make_edit(edit after)
  saved_state.run_rules(before, after, edit tx)
  tx.broken_rule is none
}

test "only staff can set someone else's name" {
  expect is_allowed(:viewer, db => db.names.put("ann", "Ann"))
  expect not is_allowed(:viewer, db => db.names.put("bo", "Bo"))
  expect is_allowed(:staff, db => db.names.put("bo", "Bo"))
}

test "only a planner can change a line" {
  id = each("wood", "new")
  expect is_allowed(:planner, db => db.lines.put(id, a_line("Forest Line")))
  expect not is_allowed(:staff, db => db.lines.put(id, a_line("Forest Line")))
  expect not is_allowed(:staff, db => db.lines.remove("wood"))
}

test "only a planner can change a survey" {
  expect is_allowed(:planner, db => db.surveys.put(open_id, a_survey(:closed)))
  expect not is_allowed(:staff, db => db.surveys.put(each(open_id, 9), a_survey(:closed)))
  expect not is_allowed(:staff, db => db.surveys.remove(planned_id))
}

test "a survey's stops never change" {
  reversed = Survey { ..a_survey(:open), stops: ["Cedar", "Birch", "Ash"] }
  expect not is_allowed(:admin, db => db.surveys.put(open_id, reversed))
}

test "only staff can enter, change or clear a head count" {
  stop = each(0, 1)
  expect is_allowed(:staff, db => db.counts.put((open_id, stop), a_count(7)))
  expect not is_allowed(:viewer, db => db.counts.put((open_id, stop), a_count(7)))
  expect not is_allowed(:viewer, db => db.counts.remove((open_id, 0)))
}

test "a head count only changes while its survey is open" {
  expect not is_allowed(:admin, db => db.counts.put((each(closed_id, planned_id), 0), a_count(7)))
  expect not is_allowed(:admin, db => db.counts.remove((closed_id, 0)))
}

test "a head count is for a stop where people board" {
  key = each((open_id, -1), (open_id, 2), (9, 0))
  expect not is_allowed(:admin, db => db.counts.put(key, a_count(7)))
}

test "a reply only changes while its survey is open" {
  expect is_allowed(:viewer, db => db.replies.put((open_id, "rider"), a_reply(2)))
  expect not is_allowed(
    :admin,
    db => db.replies.put((each(closed_id, planned_id), "rider"), a_reply(2)),
  )
  expect not is_allowed(:admin, db => db.replies.remove((closed_id, "rider")))
}

test "a journey is between two of its train's stops" {
  expect not is_allowed(:viewer, db => db.replies.put((open_id, "rider"), a_reply(3)))
  expect not is_allowed(:viewer, db => db.replies.put((9, "rider"), a_reply(2)))
}

test "a deleted survey leaves nothing behind" {
  (removes_count, removes_reply) = (each(true, false), each(true, false))
  is_deleted = is_allowed(:planner, db => {
    db.surveys.remove(closed_id)
    if removes_count { db.counts.remove((closed_id, 0)) }
    if removes_reply { db.replies.remove((closed_id, "rider")) }
  })

  expect is_deleted == (removes_count and removes_reply)
}
