// These tests break each rule in `State.rules` on purpose. The mutations never do, so nothing else
// would notice if a rule were weakened or removed.

fn a_line(name: LineName) -> Line { Line { name, stations: ["Ash", "Birch", "Cedar"] } }

fn sample_state() -> State {
  var sample = State {}
  sample.lines.insert("wood", a_line("Wood Line"))
  sample
}

// Returns whether the rules let Ann make this edit to the sample, if she has that role.
fn is_allowed(role: Role, make_edit: fn(edit State)) -> Bool {
  before = sample_state()
  var after = copy before, tx = saved_state.fake_tx("ann", Moment.epoch(), role.rank())
  make_edit(edit after)
  saved_state.run_rules(before, after, edit tx)
  tx.broken_rule is none
}

test "only staff can set someone else's name" {
  expect is_allowed(:viewer, db => db.names.put("ann", "Ann"))
  expect not is_allowed(:viewer, db => db.names.put("bo", "Bo"))
  expect is_allowed(:staff, db => db.names.put("bo", "Bo"))
}

test "only a planner can change a line" {
  id = each("wood", "new")
  expect is_allowed(:planner, db => db.lines.put(id, a_line("Forest Line")))
  expect not is_allowed(:staff, db => db.lines.put(id, a_line("Forest Line")))
  expect not is_allowed(:staff, db => db.lines.remove("wood"))
}
