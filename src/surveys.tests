import tasks
import test_tabs { BrowserTab, css, open_tab, wait }
import server/scenarios { Reply, TestClient, kill, start }
import ./helpers {
  add_line, add_survey, become_heath_line, correcting_time, delete_line, every_stop, invited,
  open_survey, rename_line, restation, seen_by, set_open_as_admin, signed_in, study_of, train_at,
}
import ./lines { LineName }
import ./main { play }
import ./studies

test "a train may run either way and skip stations, but can't double back or leave the line" {
  expect runs_along(["Ash", "Cedar", "Elm"], every_stop)
  expect runs_along(["Dale", "Birch"], every_stop)
  expect not runs_along(["Ash", "Dale", "Birch"], every_stop)
  expect not runs_along(["Ash", "Ash"], every_stop)
  expect not runs_along(["Ash", "Fir"], every_stop)
}

test "a survey needs two stops" with scenarios {
  play(() => {
    admin = signed_in("admin")
    expect add_survey(admin, add_line(admin), stops: ["Ash"]) fails e
      and e.message == "Tick at least two stops."
  })
}

test "a survey keeps its stops when its line is edited or deleted" with scenarios {
  play(() => {
    admin = signed_in("admin")
    line_id = add_line(admin)
    id = add_survey(admin, line_id)
    restation(admin, line_id, "Elm, Ash")
    expect add_survey(admin, line_id, "08:10") fails e
      and e.message.contains("stations have changed")
    delete_line(admin, line_id)
    expect admin.send(Server.surveys.one(id)).stops == every_stop
  })
}

test "of two planners who pick the same train at once, one is told so" with scenarios {
  play(() => {
    planners = [signed_in("admin"), invited("pat", :planner)]
    adding = Server.surveys.add(add_line(planners[0]), every_stop, train_at("07:42"), true)
    replies = tasks.map_index(2, i => planners[i].post_call(adding))
    expect replies.count(reply => reply.status() == 200) == 1
    expect replies.any(reply => reply.contains("That train already has a survey."))
  })
}

test "a train is known by its line, date, time and first stop" with scenarios {
  play(() => {
    admin = signed_in("admin")
    line_id = add_line(admin)
    _ = add_survey(admin, line_id)
    _ = add_survey(admin, add_line(admin, "Other Line"))
    _ = add_survey(admin, line_id, stops: every_stop.reversed())
    _ = add_survey(admin, line_id, day: 2)
    later = add_survey(admin, line_id, "08:10")
    onto_the_first = Edit.of(train_at("08:10"), train_at("07:42"))
    expect admin.send(Server.surveys.correct_train(later, onto_the_first)) fails e
      and e.message == "That train already has a survey."
  })
}

test "a train can't get a second survey when its line is deleted and listed again" with scenarios {
  play(() => {
    admin = signed_in("admin")
    line_id = add_line(admin)
    _ = add_survey(admin, line_id)
    delete_line(admin, line_id)
    expect add_survey(admin, add_line(admin)) fails e
      and e.message == "That train already has a survey."
  })
}

test "a train can't get a second survey when its line is both renamed and listed again"
    with scenarios {
  play(() => {
    admin = signed_in("admin")
    moor = add_line(admin, "Moor Line")
    _ = add_survey(admin, moor, "08:10", day: 10)
    heath = become_heath_line(admin, moor, is_renamed_first: each(true, false))
    if each(false, true) {
      kill()
      start([])
    }

    for stops in [every_stop, every_stop.filter(stop => stop != "Birch")] {
      expect add_survey(admin, heath, "08:10", day: 10, stops: stops) fails e
        and e.message == "That train already has a survey."
    }

    _ = add_survey(admin, heath, "08:11", day: 10)
  })
}

test "a second survey is taken just when riders could tell its train from the first's"
    with scenarios, test_tabs {
  set_time_limit(2m)
  play(() => {
    admin = signed_in("admin")
    var line_id = add_line(admin)
    _ = add_survey(admin, line_id)

    (name, first_stop) = (each("Wood Line", "WOOD LINE", "Moor Line"), each("Ash", "ASH", "Birch"))
    is_new_line = each(true, false)
    if is_new_line {
      delete_line(admin, line_id)
      line_id = add_line(admin, name, stations: [first_stop, "Elm"])
    } else {
      rename_line(admin, line_id, name)
      restation(admin, line_id, "{first_stop}, Elm")
    }

    departs = each("07:42", "07:42:30", "07:43")
    adding = Server.surveys.add(line_id, [first_stop, "Elm"], train_at(departs), true)

    // A line that has only been renamed still has the same trains.
    is_another =
      (is_new_line and name == "Moor Line") or first_stop == "Birch" or departs == "07:43"
    expect (admin.post_call(adding).status() == 200) == is_another
    offered = open_tab("/").texts(css("article")).map(card => card.lower_ascii())
    expect Set.of(offered).size == offered.size
  })
}

// ## Against a plain model of which trains are the same

type LineNumber = Int where 0 <= it <= 1
type NameNumber = Int where 0 <= it <= 3
type SurveyNumber = Int where 0 <= it <= 7

// There are just two days and two times, so that steps often meet.
data Slot { is_second_day: Bool, is_later: Bool }

type SetupStep =
  | rename(LineNumber, NameNumber)
  | delete_or_list_again(LineNumber)
  | relist(LineNumber)
  | survey(LineNumber, Slot)
  | correct_train(SurveyNumber, Slot)
  | correct_time(SurveyNumber)  // in a study of that survey alone
  | add_morning(SurveyNumber)   // likewise, on the other day
  | restart

type SetupSteps = List<SetupStep> where it.size <= 16

// `id` is none while it's deleted.
data ModelLine { id: Text?, name: LineName }
data ModelSurvey { line: Int, line_name: Text, slot: Slot }

fn Slot.departs(self) -> Text {
  if @is_later { "08:10" } else { "07:42" }
}

fn Slot.train(self) -> Train {
  train_at(@departs(), if @is_second_day { "2027-03-02" } else { "2027-03-01" })
}

// Has the server save `wanted` as the survey at that position, unless its train has another.
fn expect_only_survey(
  edit model: List<ModelSurvey>,
  position: Int,
  wanted: ModelSurvey,
  save: fn() -> Reply,
) {
  var is_taken = false
  for i, other in model {
    is_same_line = other.line == wanted.line or other.line_name == wanted.line_name
    if i != position and is_same_line and other.slot == wanted.slot { is_taken = true }
  }

  reply = save()
  if is_taken {
    expect reply.contains("That train already has a survey")
    return
  }

  expect reply.status() == 200
  if position == model.size { model.push(wanted) } else { model[position] = wanted }
}

test "whatever becomes of its line, a train is refused just when it already has a survey" (
  steps: SetupSteps,
) with scenarios {
  set_time_limit(5m)
  play(() => {
    admin = signed_in("admin")
    names: List<LineName> = ["Moor Line", "Wood Line", "Heath Line", "Fen Line"]
    var lines = names[..2].map(name => ModelLine { id: add_line(admin, name), name })
    var model = List<ModelSurvey>()

    // So that even a short run ends by trying a train that has a survey, under another name.
    first = Slot { is_second_day: false, is_later: false }
    opening: List<SetupStep> = [:survey(0, first)]
    ending: List<SetupStep> = [:relist(0), :rename(0, 3), :survey(0, first), :survey(1, first)]
    for number, step in opening + steps + ending {
      match step {
        :rename(line, to) => if lines[line].id is some(id)
            and lines.all(it => it.name != names[to]) {
          rename_line(admin, id, names[to])
          lines[line].name = names[to]
        }
        :delete_or_list_again(line) | :relist(line) => {
          was = copy lines[line]
          if was.id is some(id) { delete_line(admin, id) }
          is_listed = step is :relist(_) or was.id is none
          lines[line].id = if is_listed { add_line(admin, was.name) } else { none }
        }
        :survey(line, slot) => if lines[line].id is some(id) {
          wanted = ModelSurvey { line, line_name: lines[line].name, slot }
          expect_only_survey(edit model, model.size, wanted, () => {
            admin.post_call(Server.surveys.add(id, every_stop, slot.train(), true))
          })
        }
        :correct_train(survey, slot) => {
          position = survey % model.size
          was = copy model[position]
          change = Edit.of(was.slot.train(), slot.train())
          expect_only_survey(edit model, position, ModelSurvey { ..was, slot }, () => {
            admin.post_call(Server.surveys.correct_train(position + 1, change))
          })
        }
        :correct_time(survey) | :add_morning(survey) => {
          position = survey % model.size
          was = copy model[position]
          id = admin.send(Server.studies.add("Study {number}", position + 1))
          if step is :correct_time(_) {
            slot = Slot { ..was.slot, is_later: not was.slot.is_later }
            expect_only_survey(edit model, position, ModelSurvey { ..was, slot }, () => {
              admin.post_call(correcting_time(id, was.slot.departs(), slot.departs()))
            })
          } else {
            slot = Slot { ..was.slot, is_second_day: not was.slot.is_second_day }
            expect_only_survey(edit model, model.size, ModelSurvey { ..was, slot }, () => {
              admin.post_call(Server.studies.add_morning(id, slot.train().date))
            })
          }

          admin.send(Server.studies.delete(Seen.of(study_of(id))))
        }
        :restart => {
          kill()
          start([])
        }
      }
    }
  })
}

// ## Stages, and the list

test "a survey is only deleted once it's closed, and its number isn't used again" with scenarios {
  play(() => {
    admin = signed_in("admin")
    line_id = add_line(admin)
    id = add_survey(admin, line_id)
    expect admin.send(Server.surveys.delete(seen_by(admin, id))) fails e
      and e.message.contains("Close it first")
    set_open_as_admin(id, false)
    admin.send(Server.surveys.delete(seen_by(admin, id)))
    expect admin.send(Server.surveys.one(id)) fails e and e.kind is :not_found
    expect add_survey(admin, line_id) == id + 1
  })
}

test "a survey isn't opened from a screen that's out of date" with scenarios {
  play(() => {
    admin = signed_in("admin")
    id = add_survey(admin, add_line(admin), is_open: false)
    while_planned = seen_by(admin, id)
    set_open_as_admin(id, true)
    set_open_as_admin(id, false)
    expect admin.send(Server.surveys.set_open(while_planned, true)) fails e
      and e.code == "changed_elsewhere"
  })
}

test "the list has the latest trains first, a page at a time" with scenarios {
  play(() => {
    admin = signed_in("admin")
    line_id = add_line(admin)
    for day in reverse 1..=13 { _ = add_survey(admin, line_id, day: day) }

    first = admin.send(Server.surveys.list(none))
    second = admin.send(Server.surveys.list(first.next))
    expect first.surveys.map(it => it.survey.train.date.day) == List.filled_by(12, i => 13 - i)
    expect second.surveys.map(it => it.survey.train.date.day) == [1] and second.next is none
  })
}

// ## Through the page

test "a planner picks a morning train that runs back up the line and skips a station"
    with scenarios, test_tabs {
  play(() => {
    pat = invited("pat", :planner)
    _ = (add_line(pat, "Another Line"), add_line(pat))
    tab = pat.open_tab("/lines")
    tab.click("Survey a train on Another Line")
    tab.click("Birch")
    tab.type("Line", "Wood Line")
    tab.type("Direction", "Toward Ash")
    tab.click("Cedar")
    tab.type("Date", "2027-03-02")
    tab.type("Leaves its first stop at", "12:00")
    tab.click("Create survey")
    expect tab.is_visible("Pick a train that leaves before noon.")

    tab.type("Leaves its first stop at", "08:05")
    tab.click("Create survey")
    expect tab.texts(css("h1")) == ["08:05 Elm to Ash"]
    expect tab.is_visible("Wood Line · Tuesday, March 2, 2027") and tab.is_visible("Open")
    expect pat.send(Server.surveys.one(1)).stops == ["Elm", "Dale", "Birch", "Ash"]
  })
}

fn type_train(tab: BrowserTab) {
  tab.type("Date", "2027-03-02")
  tab.type("Leaves its first stop at", "08:05")
}

test "a new survey stays on its line when a colleague adds one that's listed first"
    with scenarios, test_tabs {
  play(() => {
    (admin, pat) = (signed_in("admin"), invited("pat", :planner))
    _ = add_line(pat)
    tab = pat.open_tab("/new-survey")
    type_train(tab)
    _ = add_line(admin, "Coast Line")
    wait(3s)
    tab.click("Create survey")
    expect pat.send(Server.surveys.one(1)).line_name == "Wood Line"
  })
}

type Arrival = by_default | by_link | by_choice
type LineChange = add | rename | delete

test "whatever a colleague does to the lines, a survey is of the one that its planner chose"
    with scenarios, test_tabs {
  set_time_limit(2m)
  play(() => {
    (admin, pat) = (signed_in("admin"), invited("pat", :planner))
    ids = [add_line(pat, "Moor Line"), add_line(pat, "Wood Line")]
    arrival = each(Arrival.all)
    tab = pat.open_tab(
      if arrival is :by_link { "/new-survey?line={ids[1]}" } else { "/new-survey" }
    )
    if arrival is :by_choice { tab.type("Line", "Wood Line") }
    chosen = if arrival is :by_default { 0 } else { 1 }
    type_train(tab)

    // The new name moves a line to the other end of the list.
    (change, changed) = (each(LineChange.all), each(0, 1))
    name: LineName = if changed == 0 { "Yew Line" } else { "Coast Line" }
    match change {
      :add => _ = add_line(admin, name)
      :rename => rename_line(admin, ids[changed], name)
      :delete => delete_line(admin, ids[changed])
    }

    wait(3s)
    if each(false, true) { tab.reload() }
    if change is :delete and changed == chosen {
      expect tab.is_visible("That line has been deleted") and not tab.is_visible("Create survey")
      tab.click("Pick another line")
      expect tab.value("Line") == ids[1 - chosen]
      return
    }

    type_train(tab)
    tab.click("Create survey")
    expect pat.send(Server.surveys.one(1)).line_name
      == pat.send(Server.lines.form_for(ids[chosen])).name
  })
}

const stations_changed = "The line's stations have changed. Check the stops."

// Fills in the form for the Wood Line's 08:05 toward Elm, which skips Birch.
fn skipping_birch(planner: TestClient) -> BrowserTab {
  tab = planner.open_tab("/new-survey")
  type_train(tab)
  tab.type("Seats (optional)", "120")
  tab.click("Birch")
  tab
}

fn saved_stops(client: TestClient) -> List<Text> {
  client.send(Server.surveys.list(none)).surveys.map(it => it.survey.stops.join(", "))
}

test "a planner is told that the line's stations have changed, and can then press again"
    with scenarios, test_tabs {
  play(() => {
    (admin, pat) = (signed_in("admin"), invited("pat", :planner))
    line_id = add_line(pat)
    tab = skipping_birch(pat)
    (stations, unwanted, stops): (Text, Text, Text) = each(
      ("Ash, Birch Vale, Cedar, Dale, Elm", "Birch Vale", "Ash, Cedar, Dale, Elm"),
      ("Ash, Birch, Cedar, Dale, Elm, Fir", "Fir", "Ash, Cedar, Dale, Elm"),
      ("Elm, Dale, Cedar, Birch, Ash", "Dale", "Elm, Cedar, Ash"),
    )

    restation(admin, line_id, stations)
    wait(3s)
    tab.click("Create survey")
    expect saved_stops(pat).is_empty() and tab.is_visible(stations_changed)
    expect ["Date", "Leaves its first stop at", "Seats (optional)"].map(field => tab.value(field))
      == ["2027-03-02", "08:05", "120"]

    tab.click(unwanted)
    tab.click("Create survey")
    expect saved_stops(pat) == [stops]
    expect pat.send(Server.surveys.one(1)).train == train_at("08:05", "2027-03-02")
  })
}

test "renaming the line doesn't stop a new survey" with scenarios, test_tabs {
  play(() => {
    (admin, pat) = (signed_in("admin"), invited("pat", :planner))
    line_id = add_line(pat)
    tab = skipping_birch(pat)
    rename_line(admin, line_id, "Forest Line")
    wait(3s)
    tab.click("Create survey")
    expect saved_stops(pat) == ["Ash, Cedar, Dale, Elm"]
  })
}

test "edits to a line from before it was picked, or to another, don't stop a new survey"
    with scenarios, test_tabs {
  play(() => {
    (admin, pat) = (signed_in("admin"), invited("pat", :planner))
    (moor, wood) = (add_line(pat, "Moor Line"), add_line(pat))
    tab = skipping_birch(pat)
    restation(admin, wood, "Ash, Birch, Fir")
    wait(3s)
    tab.type("Line", "Wood Line")
    for stations in ["Ash, Elm", "Elm, Ash"] { restation(admin, moor, stations) }
    wait(3s)
    tab.click("Create survey")
    expect saved_stops(pat) == ["Ash, Birch, Fir"]
  })
}

type Position = Int where 0 <= it <= 4

type StationEdit =
  | respell(Position)
  | insert(Position)
  | append
  | remove(Position)
  | swap(Position, Position)
  | reverse
  | undo_all
  | rename_line

// A planner's press comes after each round of a colleague's edits, and this says how.
type Press = once_shown | already_on_its_way | after_reload | after_back
type Round { edits: List<StationEdit>, press: Press } where 1 <= edits.size <= 3
type Rounds = List<Round> where 1 <= it.size <= 2

// `spare` is a name that hasn't been used.
fn edited(stations: [Text], change: StationEdit, spare: Str) -> List<Text> {
  var names: List<Text> = stations
  size = names.size
  match change {
    :respell(at) => names[at % size] = spare
    :insert(at) => names.insert(at % size, spare)
    :append => names.push(spare)
    :remove(at) => if size > 3 { _ = names.remove(at % size) }
    :swap(a, b) => names.swap(a % size, b % size)
    :reverse => names.reverse()
    :undo_all => names = every_stop
    :rename_line => {}
  }

  names
}

fn ticked(tab: BrowserTab) -> Text {
  tab.texts(css("fieldset label")).filter(station => tab.is_checked(station)).join(", ")
}

test "however its line is edited, a survey only gets the stops that its planner last checked" (
  rounds: Rounds,
  skipped: Position,
  is_reversed: Bool,
) with scenarios, test_tabs {
  set_time_limit(5m)
  play(() => {
    (admin, pat) = (signed_in("admin"), invited("pat", :planner))
    line_id = add_line(pat)
    tab = pat.open_tab("/new-survey")
    type_train(tab)
    if is_reversed { tab.type("Direction", "Toward Ash") }
    tab.click(every_stop[skipped])

    var stations = every_stop, checked = ticked(tab)
    for number, round in rounds {
      if round.press is :already_on_its_way {
        tab.set_network(:late_request(3s), only: "surveys/add")
        tab.click("Create survey")
      }

      if round.press is :after_back { tab.click("Lines") }
      var has_changed = false
      for step, change in round.edits {
        next = edited(stations, change, "Halt {number}.{step}")
        has_changed = has_changed or next != stations
        stations = next
        restation(admin, line_id, stations.join(", "))
        if change is :rename_line { rename_line(admin, line_id, "Line {number}.{step}") }
        wait(500ms)
      }

      wait(3s)
      if round.press is :after_reload { tab.reload() }
      if round.press is :after_back { tab.back() }

      // If a box that they'd unticked has gone while they were away, Stet only quotes their typing.
      if has_changed and tab.screen().contains("You had typed") { type_train(tab) }
      if round.press is not :already_on_its_way { tab.click("Create survey") }
      if not has_changed {
        expect saved_stops(pat) == [checked]
        return
      }

      expect saved_stops(pat).is_empty() and tab.is_visible(stations_changed)
      checked = ticked(tab)
    }

    tab.click("Create survey")
    expect saved_stops(pat) == [checked]
  })
}

test "a planner opens a survey, corrects its train, closes it and deletes it"
    with scenarios, test_tabs {
  play(() => {
    admin = signed_in("admin")
    _ = add_survey(admin, add_line(admin), is_open: false)
    tab = admin.open_tab("/surveys")
    expect tab.is_visible("Planned")
    tab.click("07:42 Ash to Elm")
    tab.click("Open survey")
    tab.click("Train")
    tab.type("Leaves its first stop at", "07:45")
    tab.click("Save train")
    expect tab.is_visible("07:45 Ash to Elm") and tab.is_disabled("Delete survey")
    tab.click("Close survey")
    tab.click("Delete survey")
    tab.click("Delete")
    expect tab.is_visible("No surveys yet")
  })
}

test "staff aren't offered a planner's buttons, and can't make their calls"
    with scenarios, test_tabs {
  play(() => {
    (id, sam) = (open_survey(), invited("sam", :staff))
    tab = sam.open_tab("/surveys")
    expect not tab.is_visible("New survey")
    tab.click("07:42 Ash to Elm")
    expect not tab.is_visible("Close survey") and not tab.is_visible("Train")

    (seen, line_id) = (seen_by(sam, id), copy sam.send(Server.lines.list())[0].id)
    correction = Edit.of(train_at("07:42"), train_at("07:45"))
    expect add_survey(sam, line_id, "08:10") fails e and e.kind is :forbidden
    expect sam.send(Server.surveys.correct_train(id, correction)) fails e and e.kind is :forbidden
    expect sam.send(Server.surveys.set_open(seen, false)) fails e and e.kind is :forbidden
    expect sam.send(Server.surveys.delete(seen)) fails e and e.kind is :forbidden
  })
}
