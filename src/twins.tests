import calls { Edit, Seen }
import tasks
import test_tabs { css, open_tab }
import server/scenarios { kill, start }
import ./helpers {
  add_line, add_survey, become_heath_line, correcting_time, delete_line, every_stop, invited,
  rename_line, restation, signed_in, study_of, train_at,
}
import ./main { play }
import ./studies
import ./surveys

test "of two planners who pick the same train at once, one is told so" with scenarios {
  play(() => {
    planners = [signed_in("admin"), invited("pat", :planner)]
    adding = Server.surveys.add(add_line(planners[0]), every_stop, train_at("07:42"), true)
    replies = tasks.map_index(2, i => planners[i].post_call(adding))
    expect replies.count(reply => reply.status() == 200) == 1
    expect replies.any(reply => reply.contains("That train already has a survey."))
  })
}

test "a train is known by its line, date, time and first stop" with scenarios {
  play(() => {
    admin = signed_in("admin")
    line_id = add_line(admin)
    _ = add_survey(admin, line_id)
    _ = add_survey(admin, add_line(admin, "Other Line"))
    _ = add_survey(admin, line_id, stops: every_stop.reversed())
    _ = add_survey(admin, line_id, day: 2)
    later = add_survey(admin, line_id, "08:10")
    onto_the_first = Edit.of(train_at("08:10"), train_at("07:42"))
    expect admin.send(Server.surveys.correct_train(later, onto_the_first)) fails e
      and e.message == "That train already has a survey."
  })
}

test "a train can't get a second survey when its line is deleted and listed again" with scenarios {
  play(() => {
    admin = signed_in("admin")
    line_id = add_line(admin)
    _ = add_survey(admin, line_id)
    delete_line(admin, line_id)
    expect add_survey(admin, add_line(admin)) fails e
      and e.message == "That train already has a survey."
  })
}

test "a train can't get a second survey when its line is both renamed and listed again"
    with scenarios {
  play(() => {
    admin = signed_in("admin")
    moor = add_line(admin, "Moor Line")
    _ = add_survey(admin, moor, "08:10", day: 10)
    heath = become_heath_line(admin, moor, is_renamed_first: each(true, false))
    if each(false, true) {
      kill()
      start([])
    }

    for stops in [every_stop, every_stop.filter(stop => stop != "Birch")] {
      expect add_survey(admin, heath, "08:10", day: 10, stops: stops) fails e
        and e.message == "That train already has a survey."
    }

    _ = add_survey(admin, heath, "08:11", day: 10)
  })
}

test "a line that's only renamed to a deleted line's last name has trains of its own"
    with scenarios {
  play(() => {
    admin = signed_in("admin")
    (wood, moor) = (add_line(admin), add_line(admin, "Moor Line"))
    first = add_survey(admin, moor, "08:10", day: 10)
    rename_line(admin, moor, "Heath Line")
    delete_line(admin, moor)
    rename_line(admin, wood, "Heath Line")
    expect add_survey(admin, wood, "08:10", day: 10) == first + 1
  })
}

test "a second survey is taken just when riders could tell its train from the first's"
    with scenarios, test_tabs {
  set_time_limit(2m)
  play(() => {
    admin = signed_in("admin")
    var line_id = add_line(admin)
    _ = add_survey(admin, line_id)

    (name, first_stop) = (each("Wood Line", "WOOD LINE", "Moor Line"), each("Ash", "ASH", "Birch"))
    is_new_line = each(true, false)
    if is_new_line {
      delete_line(admin, line_id)
      line_id = add_line(admin, name, stations: [first_stop, "Elm"])
    } else {
      rename_line(admin, line_id, name)
      restation(admin, line_id, "{first_stop}, Elm")
    }

    departs = each("07:42", "07:42:30", "07:43")
    adding = Server.surveys.add(line_id, [first_stop, "Elm"], train_at(departs), true)

    // A line that has only been renamed still has the same trains.
    is_another =
      (is_new_line and name == "Moor Line") or first_stop == "Birch" or departs == "07:43"
    expect (admin.post_call(adding).status() == 200) == is_another
    offered = open_tab("/").texts(css("article")).map(card => card.lower_ascii())
    expect Set.of(offered).size == offered.size
  })
}

// ## Against a plain model of which trains are the same

type LineNumber = Int where 0 <= it <= 1
type NameNumber = Int where 0 <= it <= 3
type SurveyNumber = Int where 0 <= it <= 7

// There are just two days and two times, so that steps often meet.
data Slot { is_second_day: Bool, is_later: Bool }

type SetupStep =
  | rename(LineNumber, NameNumber)
  | delete_or_list_again(LineNumber)
  | relist(LineNumber)
  | survey(LineNumber, Slot)
  | correct_train(SurveyNumber, Slot)
  | correct_time(SurveyNumber)  // in a study of that survey alone
  | add_morning(SurveyNumber)   // likewise, on the other day
  | restart

type SetupSteps = List<SetupStep> where it.size <= 16

// `id` is none while it's deleted.
data ModelLine { id: Text?, name: LineName }
data ModelSurvey { line: Int, line_name: Text, slot: Slot }

fn Slot.departs(self) -> Text {
  if @is_later { "08:10" } else { "07:42" }
}

fn Slot.train(self) -> Train {
  train_at(@departs(), if @is_second_day { "2027-03-02" } else { "2027-03-01" })
}

// Has the server save `wanted` as the survey at that position, unless its train has another.
fn expect_only_survey(
  edit model: List<ModelSurvey>,
  position: Int,
  wanted: ModelSurvey,
  save: fn() -> scenarios.Reply,
) {
  var is_taken = false
  for i, other in model {
    is_same_line = other.line == wanted.line or other.line_name == wanted.line_name
    if i != position and is_same_line and other.slot == wanted.slot { is_taken = true }
  }

  reply = save()
  if is_taken {
    expect reply.contains("That train already has a survey")
    return
  }

  expect reply.status() == 200
  if position == model.size { model.push(wanted) } else { model[position] = wanted }
}

test "whatever becomes of its line, a train is refused just when it already has a survey" (
  steps: SetupSteps,
) with scenarios {
  set_time_limit(5m)
  play(() => {
    admin = signed_in("admin")
    names: List<LineName> = ["Moor Line", "Wood Line", "Heath Line", "Fen Line"]
    var lines = names[..2].map(name => ModelLine { id: add_line(admin, name), name })
    var model = List<ModelSurvey>()

    // So that even a short run ends by trying a train that has a survey, under another name.
    first = Slot { is_second_day: false, is_later: false }
    opening: List<SetupStep> = [:survey(0, first)]
    ending: List<SetupStep> = [:relist(0), :rename(0, 3), :survey(0, first), :survey(1, first)]
    for number, step in opening + steps + ending {
      match step {
        :rename(line, to) => if lines[line].id is some(id)
            and lines.all(it => it.name != names[to]) {
          rename_line(admin, id, names[to])
          lines[line].name = names[to]
        }
        :delete_or_list_again(line) | :relist(line) => {
          was = copy lines[line]
          if was.id is some(id) { delete_line(admin, id) }
          is_listed = step is :relist(_) or was.id is none
          lines[line].id = if is_listed { add_line(admin, was.name) } else { none }
        }
        :survey(line, slot) => if lines[line].id is some(id) {
          wanted = ModelSurvey { line, line_name: lines[line].name, slot }
          expect_only_survey(edit model, model.size, wanted, () => {
            admin.post_call(Server.surveys.add(id, every_stop, slot.train(), true))
          })
        }
        :correct_train(survey, slot) => {
          position = survey % model.size
          was = copy model[position]
          change = Edit.of(was.slot.train(), slot.train())
          expect_only_survey(edit model, position, ModelSurvey { ..was, slot }, () => {
            admin.post_call(Server.surveys.correct_train(position + 1, change))
          })
        }
        :correct_time(survey) | :add_morning(survey) => {
          position = survey % model.size
          was = copy model[position]
          id = admin.send(Server.studies.add("Study {number}", position + 1))
          if step is :correct_time(_) {
            slot = Slot { ..was.slot, is_later: not was.slot.is_later }
            expect_only_survey(edit model, position, ModelSurvey { ..was, slot }, () => {
              admin.post_call(correcting_time(id, was.slot.departs(), slot.departs()))
            })
          } else {
            slot = Slot { ..was.slot, is_second_day: not was.slot.is_second_day }
            expect_only_survey(edit model, model.size, ModelSurvey { ..was, slot }, () => {
              admin.post_call(Server.studies.add_morning(id, slot.train().date))
            })
          }

          admin.send(Server.studies.delete(Seen.of(study_of(id))))
        }
        :restart => {
          kill()
          start([])
        }
      }
    }
  })
}

// ## Deleted lines, in the saved rows

// Ids sort in the order that they were made, so these tests' lines are "1", "2" and so on.
fn survey_of(line_id: Str, line_name: LineName, departs: Str = "08:10") -> Survey {
  Survey { ..a_survey(:open), line_id, line_name, train: train_at(departs) }
}

test "a line that an earlier release deleted is known again, before or after the upgrade" {
  var db = State {}
  db.surveys.put(1, survey_of("1", "Fen Line"))
  db.surveys.put(2, survey_of("1", "Moor Line", "07:00"))
  db.lines.put("0", a_line("Wood Line"))
  was_listed_again = each(true, false)
  if was_listed_again { db.lines.put("2", a_line("Moor Line")) }
  db.recall_deleted_lines()
  if not was_listed_again { db.add_line("2", a_line("Moor Line")) }

  db.lines.put("2", a_line("Heath Line"))
  db.recall_deleted_lines()  // Every start does this.
  expect db.has_twin(9, survey_of("2", "Heath Line"))
  expect not db.has_twin(9, survey_of("0", "Wood Line"))
}

test "a line that an earlier release listed again, surveyed and renamed keeps its trains" {
  var db = State {}
  db.surveys.put(1, survey_of("1", "Moor Line"))
  db.surveys.put(2, survey_of("2", "Moor Line", "07:00"))
  db.lines.put("2", a_line("Heath Line"))
  db.lines.put("3", a_line("Moor Line"))
  db.recall_deleted_lines()
  expect db.has_twin(9, survey_of("2", "Heath Line"))
  expect not db.has_twin(9, survey_of("3", "Fen Line"))
}

test "a line that's listed under two deleted lines' name is both, and they stay apart" {
  var db = State {}
  db.surveys.put(1, survey_of("1", "Moor Line"))
  db.surveys.put(2, survey_of("2", "Wood Line", "07:00"))
  for id in ["1", "2"] { db.delete_line(id, "Heath Line") }
  db.add_line("3", a_line("Heath Line"))
  expect db.has_twin(9, survey_of("3", "Heath Line", each("08:10", "07:00")))
  expect not db.has_twin(9, survey_of("2", "Wood Line"))
}

test "a deleted line is only listed again once" {
  var db = State {}
  db.surveys.put(1, survey_of("1", "Moor Line"))
  db.delete_line("1", "Heath Line")
  db.add_line("2", a_line("Heath Line"))
  db.lines.put("2", a_line("Fen Line"))
  db.add_line("3", a_line("Heath Line"))
  expect db.has_twin(9, survey_of("2", "Fen Line"))
  expect not db.has_twin(9, survey_of("3", "Heath Line"))
}
