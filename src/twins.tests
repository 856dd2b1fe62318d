import ./helpers { train_at }

// Ids sort in the order that they were made, so these tests' lines are "1", "2" and so on.
fn survey_of(line_id: Str, line_name: LineName, departs: Str = "08:10") -> Survey {
  Survey { ..a_survey(:open), line_id, line_name, train: train_at(departs) }
}

test "a line that an earlier release deleted is known again, before or after the upgrade" {
  var db = State {}
  db.surveys.put(1, survey_of("1", "Fen Line"))
  db.surveys.put(2, survey_of("1", "Moor Line", "07:00"))
  db.lines.put("0", a_line("Wood Line"))
  was_listed_again = each(true, false)
  if was_listed_again { db.lines.put("2", a_line("Moor Line")) }
  db.recall_deleted_lines()
  if not was_listed_again { db.add_line("2", a_line("Moor Line")) }

  db.lines.put("2", a_line("Heath Line"))
  db.recall_deleted_lines()  // Every start does this.
  expect db.has_twin(9, survey_of("2", "Heath Line"))
  expect not db.has_twin(9, survey_of("0", "Wood Line"))
}

test "so is one that it had listed again, surveyed and renamed" {
  var db = State {}
  db.surveys.put(1, survey_of("1", "Moor Line"))
  db.surveys.put(2, survey_of("2", "Moor Line", "07:00"))
  db.lines.put("2", a_line("Heath Line"))
  db.lines.put("3", a_line("Moor Line"))
  db.recall_deleted_lines()
  expect db.has_twin(9, survey_of("2", "Heath Line"))
  expect not db.has_twin(9, survey_of("3", "Fen Line"))
}

test "a line that's listed under two deleted lines' name is both, and they stay apart" {
  var db = State {}
  db.surveys.put(1, survey_of("1", "Moor Line"))
  db.surveys.put(2, survey_of("2", "Wood Line", "07:00"))
  for id in ["1", "2"] { db.delete_line(id, "Heath Line") }
  db.add_line("3", a_line("Heath Line"))
  expect db.has_twin(9, survey_of("3", "Heath Line", each("08:10", "07:00")))
  expect not db.has_twin(9, survey_of("2", "Wood Line"))
}

test "a deleted line is only listed again once" {
  var db = State {}
  db.surveys.put(1, survey_of("1", "Moor Line"))
  db.delete_line("1", "Heath Line")
  db.add_line("2", a_line("Heath Line"))
  db.lines.put("2", a_line("Fen Line"))
  db.add_line("3", a_line("Heath Line"))
  expect db.has_twin(9, survey_of("2", "Fen Line"))
  expect not db.has_twin(9, survey_of("3", "Heath Line"))
}
