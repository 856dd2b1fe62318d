import tasks
import test_tabs { BrowserTab, css, wait }
import server/scenarios { TestClient }
import ./helpers {
  add_line, add_survey, delete_line, every_stop, invited, open_survey, rename_line, restation,
  seen_by, set_open_as_admin, signed_in, train_at,
}
import ./lines { LineName }
import ./main { play }

test "a train may run either way and skip stations, but can't double back or leave the line" {
  expect runs_along(["Ash", "Cedar", "Elm"], every_stop)
  expect runs_along(["Dale", "Birch"], every_stop)
  expect not runs_along(["Ash", "Dale", "Birch"], every_stop)
  expect not runs_along(["Ash", "Ash"], every_stop)
  expect not runs_along(["Ash", "Fir"], every_stop)
}

test "a survey needs two stops" with scenarios {
  play(() => {
    admin = signed_in("admin")
    expect add_survey(admin, add_line(admin), stops: ["Ash"]) fails e
      and e.message == "Tick at least two stops."
  })
}

test "a survey keeps its stops when its line is edited or deleted" with scenarios {
  play(() => {
    admin = signed_in("admin")
    line_id = add_line(admin)
    id = add_survey(admin, line_id)
    restation(admin, line_id, "Elm, Ash")
    expect add_survey(admin, line_id, "08:10") fails e
      and e.message.contains("stations have changed")
    delete_line(admin, line_id)
    expect admin.send(Server.surveys.one(id)).stops == every_stop
  })
}

test "a survey is only deleted once it's closed, and its number isn't used again" with scenarios {
  play(() => {
    admin = signed_in("admin")
    line_id = add_line(admin)
    id = add_survey(admin, line_id)
    expect admin.send(Server.surveys.delete(seen_by(admin, id))) fails e
      and e.message.contains("Close it first")
    set_open_as_admin(id, false)
    admin.send(Server.surveys.delete(seen_by(admin, id)))
    expect admin.send(Server.surveys.one(id)) fails e and e.kind is :not_found
    expect add_survey(admin, line_id) == id + 1
  })
}

test "a survey isn't opened from a screen that's out of date" with scenarios {
  play(() => {
    admin = signed_in("admin")
    id = add_survey(admin, add_line(admin), is_open: false)
    while_planned = seen_by(admin, id)
    set_open_as_admin(id, true)
    set_open_as_admin(id, false)
    expect admin.send(Server.surveys.set_open(while_planned, true)) fails e
      and e.code == "changed_elsewhere"
  })
}

test "the list has the latest trains first, a page at a time" with scenarios {
  play(() => {
    admin = signed_in("admin")
    line_id = add_line(admin)
    for day in reverse 1..=13 { _ = add_survey(admin, line_id, day: day) }

    first = admin.send(Server.surveys.list(none))
    second = admin.send(Server.surveys.list(first.next))
    expect first.surveys.map(it => it.survey.train.date.day) == List.filled_by(12, i => 13 - i)
    expect second.surveys.map(it => it.survey.train.date.day) == [1] and second.next is none
  })
}

// ## Through the page

test "a planner picks a morning train that runs back up the line and skips a station"
    with scenarios, test_tabs {
  play(() => {
    pat = invited("pat", :planner)
    _ = (add_line(pat, "Another Line"), add_line(pat))
    tab = pat.open_tab("/lines")
    tab.click("Survey a train on Another Line")
    tab.click("Birch")
    tab.type("Line", "Wood Line")
    tab.type("Direction", "Toward Ash")
    tab.click("Cedar")
    tab.type("Date", "2027-03-02")
    tab.type("Leaves its first stop at", "12:00")
    tab.click("Create survey")
    expect tab.is_visible("Pick a train that leaves before noon.")

    tab.type("Leaves its first stop at", "08:05")
    tab.click("Create survey")
    expect tab.texts(css("h1")) == ["08:05 Elm to Ash"]
    expect tab.is_visible("Wood Line · Tuesday, March 2, 2027") and tab.is_visible("Open")
    expect pat.send(Server.surveys.one(1)).stops == ["Elm", "Dale", "Birch", "Ash"]
  })
}

fn type_train(tab: BrowserTab) {
  tab.type("Date", "2027-03-02")
  tab.type("Leaves its first stop at", "08:05")
}

test "a new survey stays on its line when a colleague adds one that's listed first"
    with scenarios, test_tabs {
  play(() => {
    (admin, pat) = (signed_in("admin"), invited("pat", :planner))
    _ = add_line(pat)
    tab = pat.open_tab("/new-survey")
    type_train(tab)
    _ = add_line(admin, "Coast Line")
    wait(3s)
    tab.click("Create survey")
    expect pat.send(Server.surveys.one(1)).line_name == "Wood Line"
  })
}

type Arrival = by_default | by_link | by_choice
type LineChange = add | rename | delete

test "whatever a colleague does to the lines, a survey is of the one that its planner chose"
    with scenarios, test_tabs {
  set_time_limit(2m)
  play(() => {
    (admin, pat) = (signed_in("admin"), invited("pat", :planner))
    ids = [add_line(pat, "Moor Line"), add_line(pat, "Wood Line")]
    arrival = each(Arrival.all)
    tab = pat.open_tab(
      if arrival is :by_link { "/new-survey?line={ids[1]}" } else { "/new-survey" }
    )
    if arrival is :by_choice { tab.type("Line", "Wood Line") }
    chosen = if arrival is :by_default { 0 } else { 1 }
    type_train(tab)

    // The new name moves a line to the other end of the list.
    (change, changed) = (each(LineChange.all), each(0, 1))
    name: LineName = if changed == 0 { "Yew Line" } else { "Coast Line" }
    match change {
      :add => _ = add_line(admin, name)
      :rename => rename_line(admin, ids[changed], name)
      :delete => delete_line(admin, ids[changed])
    }

    wait(3s)
    if each(false, true) { tab.reload() }
    if change is :delete and changed == chosen {
      expect tab.is_visible("That line has been deleted") and not tab.is_visible("Create survey")
      tab.click("Pick another line")
      expect tab.value("Line") == ids[1 - chosen]
      return
    }

    type_train(tab)
    tab.click("Create survey")
    expect pat.send(Server.surveys.one(1)).line_name
      == pat.send(Server.lines.form_for(ids[chosen])).name
  })
}

const stations_changed = "The line's stations have changed. Check the stops."

// Fills in the form for the Wood Line's 08:05 toward Elm, which skips Birch.
fn skipping_birch(planner: TestClient) -> BrowserTab {
  tab = planner.open_tab("/new-survey")
  type_train(tab)
  tab.type("Seats (optional)", "120")
  tab.click("Birch")
  tab
}

fn saved_stops(client: TestClient) -> List<Text> {
  client.send(Server.surveys.list(none)).surveys.map(it => it.survey.stops.join(", "))
}

test "a planner is told that the line's stations have changed, and can then press again"
    with scenarios, test_tabs {
  play(() => {
    (admin, pat) = (signed_in("admin"), invited("pat", :planner))
    line_id = add_line(pat)
    tab = skipping_birch(pat)
    (stations, unwanted, stops): (Text, Text, Text) = each(
      ("Ash, Birch Vale, Cedar, Dale, Elm", "Birch Vale", "Ash, Cedar, Dale, Elm"),
      ("Ash, Birch, Cedar, Dale, Elm, Fir", "Fir", "Ash, Cedar, Dale, Elm"),
      ("Elm, Dale, Cedar, Birch, Ash", "Dale", "Elm, Cedar, Ash"),
    )

    restation(admin, line_id, stations)
    wait(3s)
    tab.click("Create survey")
    expect saved_stops(pat).is_empty() and tab.is_visible(stations_changed)
    expect ["Date", "Leaves its first stop at", "Seats (optional)"].map(field => tab.value(field))
      == ["2027-03-02", "08:05", "120"]

    tab.click(unwanted)
    tab.click("Create survey")
    expect saved_stops(pat) == [stops]
    expect pat.send(Server.surveys.one(1)).train == train_at("08:05", "2027-03-02")
  })
}

test "renaming the line doesn't stop a new survey" with scenarios, test_tabs {
  play(() => {
    (admin, pat) = (signed_in("admin"), invited("pat", :planner))
    line_id = add_line(pat)
    tab = skipping_birch(pat)
    rename_line(admin, line_id, "Forest Line")
    wait(3s)
    tab.click("Create survey")
    expect saved_stops(pat) == ["Ash, Cedar, Dale, Elm"]
  })
}

test "edits to a line from before it was picked, or to another, don't stop a new survey"
    with scenarios, test_tabs {
  play(() => {
    (admin, pat) = (signed_in("admin"), invited("pat", :planner))
    (moor, wood) = (add_line(pat, "Moor Line"), add_line(pat))
    tab = skipping_birch(pat)
    restation(admin, wood, "Ash, Birch, Fir")
    wait(3s)
    tab.type("Line", "Wood Line")
    for stations in ["Ash, Elm", "Elm, Ash"] { restation(admin, moor, stations) }
    wait(3s)
    tab.click("Create survey")
    expect saved_stops(pat) == ["Ash, Birch, Fir"]
  })
}

type Position = Int where 0 <= it <= 4

type StationEdit =
  | respell(Position)
  | insert(Position)
  | append
  | remove(Position)
  | swap(Position, Position)
  | reverse
  | undo_all
  | rename_line

// A planner's press comes after each round of a colleague's edits, and this says how.
type Press = once_shown | already_on_its_way | after_reload | after_back
type Round { edits: List<StationEdit>, press: Press } where 1 <= edits.size <= 3
type Rounds = List<Round> where 1 <= it.size <= 2

// `spare` is a name that hasn't been used.
fn edited(stations: [Text], change: StationEdit, spare: Str) -> List<Text> {
  var names: List<Text> = stations
  size = names.size
  match change {
    :respell(at) => names[at % size] = spare
    :insert(at) => names.insert(at % size, spare)
    :append => names.push(spare)
    :remove(at) => if size > 3 { _ = names.remove(at % size) }
    :swap(a, b) => names.swap(a % size, b % size)
    :reverse => names.reverse()
    :undo_all => names = every_stop
    :rename_line => {}
  }

  names
}

fn ticked(tab: BrowserTab) -> Text {
  tab.texts(css("fieldset label")).filter(station => tab.is_checked(station)).join(", ")
}

test "however its line is edited, a survey only gets the stops that its planner last checked" (
  rounds: Rounds,
  skipped: Position,
  is_reversed: Bool,
) with scenarios, test_tabs {
  set_time_limit(5m)
  play(() => {
    (admin, pat) = (signed_in("admin"), invited("pat", :planner))
    line_id = add_line(pat)
    tab = pat.open_tab("/new-survey")
    type_train(tab)
    if is_reversed { tab.type("Direction", "Toward Ash") }
    tab.click(every_stop[skipped])

    var stations = every_stop, checked = ticked(tab)
    for number, round in rounds {
      if round.press is :already_on_its_way {
        tab.set_network(:late_request(3s), only: "surveys/add")
        tab.click("Create survey")
      }

      if round.press is :after_back { tab.click("Lines") }
      var has_changed = false
      for step, change in round.edits {
        next = edited(stations, change, "Halt {number}.{step}")
        has_changed = has_changed or next != stations
        stations = next
        restation(admin, line_id, stations.join(", "))
        if change is :rename_line { rename_line(admin, line_id, "Line {number}.{step}") }
        wait(500ms)
      }

      wait(3s)
      if round.press is :after_reload { tab.reload() }
      if round.press is :after_back { tab.back() }

      // If a box that they'd unticked has gone while they were away, Stet only quotes their typing.
      if has_changed and tab.screen().contains("You had typed") { type_train(tab) }
      if round.press is not :already_on_its_way { tab.click("Create survey") }
      if not has_changed {
        expect saved_stops(pat) == [checked]
        return
      }

      expect saved_stops(pat).is_empty() and tab.is_visible(stations_changed)
      checked = ticked(tab)
    }

    tab.click("Create survey")
    expect saved_stops(pat) == [checked]
  })
}

test "the team's list has twelve cards to a page, and links to the earlier or the latest"
    with scenarios, test_tabs {
  play(() => {
    admin = signed_in("admin")
    line_id = add_line(admin)
    for day in 1..=12 { _ = add_survey(admin, line_id, day: day) }
    _ = add_survey(admin, line_id, "06:15", day: 12)
    tab = admin.open_tab("/surveys")
    cards = tab.texts(css("article hgroup"))
    expect cards.size == 12
      and cards[..2] == [
        "06:15 Ash to Elm Wood Line · Friday, March 12, 2027",
        "07:42 Ash to Elm Wood Line · Friday, March 12, 2027",
      ]
    expect tab.texts(css("main nav a")) == ["Earlier trains"]

    tab.click("Earlier trains")
    expect tab.texts(css("article hgroup"))
      == ["07:42 Ash to Elm Wood Line · Monday, March 1, 2027"]
    expect tab.texts(css("main nav a")) == ["Latest trains"]
  })
}

test "a planner opens a survey, corrects its train, closes it and deletes it"
    with scenarios, test_tabs {
  play(() => {
    admin = signed_in("admin")
    _ = add_survey(admin, add_line(admin), is_open: false)
    tab = admin.open_tab("/surveys")
    expect tab.is_visible("Planned")
    tab.click("07:42 Ash to Elm")
    tab.click("Open survey")
    tab.click("Train")
    tab.type("Leaves its first stop at", "07:45")
    tab.click("Save train")
    expect tab.is_visible("07:45 Ash to Elm") and tab.is_disabled("Delete survey")
    tab.click("Close survey")
    tab.click("Delete survey")
    tab.click("Delete")
    expect tab.is_visible("No surveys yet")
  })
}

test "staff aren't offered a planner's buttons, and can't make their calls"
    with scenarios, test_tabs {
  play(() => {
    (id, sam) = (open_survey(), invited("sam", :staff))
    tab = sam.open_tab("/surveys")
    expect not tab.is_visible("New survey")
    tab.click("07:42 Ash to Elm")
    expect not tab.is_visible("Close survey") and not tab.is_visible("Train")

    (seen, line_id) = (seen_by(sam, id), copy sam.send(Server.lines.list())[0].id)
    correction = Edit.of(train_at("07:42"), train_at("07:45"))
    expect add_survey(sam, line_id, "08:10") fails e and e.kind is :forbidden
    expect sam.send(Server.surveys.correct_train(id, correction)) fails e and e.kind is :forbidden
    expect sam.send(Server.surveys.set_open(seen, false)) fails e and e.kind is :forbidden
    expect sam.send(Server.surveys.delete(seen)) fails e and e.kind is :forbidden
  })
}
