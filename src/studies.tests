import tasks
import test_tabs { BrowserTab, css, open_tab, role }
import server/scenarios { StoredRow, TestClient, anonymous, kill, start, stored_rows, wait }
import ./helpers {
  March, add_line, add_survey, adding_morning, become_heath_line, correct_seats, correcting_time,
  delete_line, every_stop, invited, journey_of, march, march_at_every_stage, march_day,
  reply_by_form, results_of, seen_by, set_open_as_admin, signed_in, study_of, train_at,
  withdraw_reply,
}
import ./main { play }
import ./study_results { Stood }
import ./surveys

fn saved_setup() -> List<StoredRow> {
  stored_rows().filter(row => row.table is "studies" | "surveys")
}

// Returns why the call was refused, once it has checked that nothing changed.
fn refusal_of<T: Owned>(client: TestClient, call: calls.ExportCall<T>) -> Text {
  before = saved_setup()
  expect not before.is_empty()
  reply = client.post_call(call)
  expect reply.status() is 400 | 401 | 403 | 404 and saved_setup() == before
  copy reply.body
}

fn renaming(id: Str, was: StudyName, name: StudyName) -> calls.ExportCall<NameForm> {
  Server.studies.rename(id, Edit.of(NameForm { name: was }, NameForm { name }))
}

fn correcting(id: Int, day: Int, departs: Str, new_day: Int) -> calls.ExportCall<surveys.Train> {
  change = Edit.of(train_at("07:42", march_day(day)), train_at(departs, march_day(new_day)))
  Server.surveys.correct_train(id, change)
}

test "studies are listed by name, and no two have the same one" with scenarios {
  play(() => {
    (study, pat) = (march(), invited("pat", :planner))
    other = pat.send(Server.studies.add(" early March ", study.tuesday))
    listed = invited("vi").send(Server.studies.list())
    expect listed.map(it => "{it.study.name}: {it.first_date} to {it.latest.train.date}")
      == ["early March: 2027-03-02 to 2027-03-02", "March: 2027-03-01 to 2027-03-03"]

    taken = "There's already a study called March."
    expect refusal_of(pat, Server.studies.add("march", study.monday)).contains(taken)
    expect refusal_of(pat, renaming(other, "early March", "MARCH ")).contains(taken)
    _ = pat.send(renaming(study.id, "March", "MARCH"))
    expect study_of(study.id).name == "MARCH"
    expect pat.send(renaming(study.id, "March", "Spring")) fails e and e.code == "changed_elsewhere"
  })
}

test "odd spaces don't make a study's name another, or a name at all" with scenarios {
  play(() => {
    (study, admin) = (march(), signed_in("admin"))
    _ = admin.send(Server.studies.add("Early March", study.monday))
    (name, refusal): (StudyName, Text) = each(
      ("Early  March", "There's already a study called Early March."),
      ("\u{200b}", "Enter a name of up to 60 characters."),
    )

    expect refusal_of(admin, Server.studies.add(name, study.monday)).contains(refusal)
    expect refusal_of(admin, renaming(study.id, "March", name)).contains(refusal)
  })
}

expect StudyName.of("é".repeat(60)) is not none
expect StudyName.of("x".repeat(61)) is none and StudyName.of(" ") is none

test "a survey is only put in if it's another morning of the same train" with scenarios {
  play(() => {
    (study, admin) = (march(), signed_in("admin"))
    other_line = add_line(admin, "Other Line")
    misfits: List<(Text, List<Text>, Text, Int, Text)> = [
      (study.line_id, every_stop, "07:43", 4, "leave at the same time"),
      (study.line_id, ["Ash", "Birch", "Dale", "Elm"], "07:42", 4, "make the same stops"),
      (study.line_id, every_stop.reversed(), "07:42", 4, "in the same order"),
      (other_line, every_stop, "07:42", 1, "on different dates"),
    ]

    for (line_id, stops, departs, day, reason) in misfits {
      id = add_survey(admin, line_id, departs, day, stops)
      expect refusal_of(admin, Server.studies.put_in(study.id, id)).contains(reason)
    }

    expect refusal_of(admin, Server.studies.put_in(study.id, study.monday)).contains("already in")
    expect refusal_of(admin, Server.studies.put_in(study.id, 99)).contains("no such survey")
    expect refusal_of(admin, Server.studies.add("April", 99)).contains("no such survey")

    stops = every_stop.map(name => name.upper_ascii())
    loud = add_line(admin, "Loud Line", stops)
    planned = add_survey(admin, loud, day: 5, stops: stops, is_open: false)
    admin.send(Server.studies.put_in(study.id, planned))
    expect study_of(study.id).survey_ids.has(planned)
  })
}

test "a morning's train is only corrected while it still fits each of its studies" with scenarios {
  play(() => {
    (study, admin) = (march(), signed_in("admin"))
    _ = admin.send(Server.studies.add("Tuesdays", study.tuesday))
    for (departs, day) in [("07:45", 2), ("07:42", 1)] {
      expect refusal_of(admin, correcting(study.tuesday, 2, departs, day))
        .contains("would no longer fit the study “March”.")
    }

    _ = admin.send(correcting(study.tuesday, 2, "07:42", 9))
    admin.send(Server.studies.take_out(study.id, study.tuesday))
    _ = admin.send(correcting(study.tuesday, 9, "07:45", 9))  // It's alone in the other study.
  })
}

test "a survey is only deleted once it's out of every study, and outlasts its study"
    with scenarios {
  play(() => {
    (study, admin) = (march(), signed_in("admin"))
    before = [study.monday, study.wednesday].map(id => (seen_by(admin, id).value, results_of(id)))
    other = admin.send(Server.studies.add("Tuesdays", study.tuesday))
    set_open_as_admin(study.tuesday, false)
    deleting = Server.surveys.delete(seen_by(admin, study.tuesday))
    expect refusal_of(admin, deleting).contains("is in the studies “March”, “Tuesdays”.")
    admin.send(Server.studies.delete(Seen.of(study_of(other))))
    expect refusal_of(admin, deleting).contains("is in the study “March”.")

    with_three = Seen.of(study_of(study.id))
    admin.send(Server.studies.take_out(study.id, study.tuesday))
    admin.send(deleting)
    admin.send(Server.studies.take_out(study.id, study.wednesday))
    expect refusal_of(admin, Server.studies.take_out(study.id, study.monday))
      .contains("at least one morning")

    expect admin.send(Server.studies.delete(with_three)) fails e and e.code == "changed_elsewhere"
    admin.send(Server.studies.delete(Seen.of(study_of(study.id))))
    expect admin.send(Server.studies.list()).is_empty()
    expect [study.monday, study.wednesday].map(id => (seen_by(admin, id).value, results_of(id)))
      == before
  })
}

test "an added morning is a planned survey like the latest, even once the line has gone"
    with scenarios {
  play(() => {
    (study, admin) = (march(), signed_in("admin"))
    seats: state.Seats? = each(120, 80, none)
    correct_seats(study.wednesday, seats)
    delete_line(admin, study.line_id)
    id = admin.send(adding_morning(study.id, 4))
    train = surveys.Train { ..train_at("07:42", march_day(4)), seats }
    expect admin.send(Server.surveys.one(id))
      == Survey { id, line_name: "Wood Line", stops: every_stop, train, stage: :planned }
    expect study_of(study.id).survey_ids.has(id)
    found = results_of(id)
    expect found.summary.replies == 0 and found.origins.all(origin => origin.counted is none)
  })
}

test "a morning that's refused leaves no survey behind" with scenarios {
  play(() => {
    (study, admin) = (march(), signed_in("admin"))
    friday = add_survey(admin, study.line_id, day: 5)
    for day in [2, 5] {
      expect refusal_of(admin, adding_morning(study.id, day)).contains("already has a survey")
    }

    admin.send(Server.studies.put_in(study.id, friday))
    admin.send(Server.studies.put_in(study.id, add_survey(admin, add_line(admin, "Twin"), day: 4)))
    expect refusal_of(admin, adding_morning(study.id, 4)).contains("on different dates")

    for day in 6..=20 { _ = admin.send(adding_morning(study.id, day)) }
    expect refusal_of(admin, adding_morning(study.id, 21)).contains("up to 20 mornings")
    expect refusal_of(
      admin,
      Server.studies.put_in(study.id, add_survey(admin, study.line_id, day: 21)),
    ).contains("up to 20 mornings")
  })
}

test "viewers and staff can't change a study, and a visitor can't list them" with scenarios {
  play(() => {
    (study, sam) = (march(), invited("sam", each(:viewer, :staff)))
    thursday = add_survey(signed_in("admin"), study.line_id, day: 4)
    refusals = [
      refusal_of(sam, Server.studies.add("April", thursday)),
      refusal_of(sam, renaming(study.id, "March", "April")),
      refusal_of(sam, Server.studies.put_in(study.id, thursday)),
      refusal_of(sam, adding_morning(study.id, 5)),
      refusal_of(sam, Server.studies.take_out(study.id, study.monday)),
      refusal_of(sam, correcting_time(study.id, "07:42", "07:24")),
      refusal_of(sam, Server.studies.delete(Seen.of(study_of(study.id)))),
    ]

    expect refusals.all(refusal => refusal.contains("Only a planner can change studies."))
    expect anonymous().send(Server.studies.list()) fails e and e.kind is :signed_out
    expect anonymous().send(correcting_time(study.id, "07:42", "07:24")) fails e
      and e.kind is :signed_out
  })
}

type Rival = put_in_same_date | correct | delete

test "of two planners whose changes can't both fit a study, just one gets their way"
    with scenarios {
  play(() => {
    (admin, pat) = (signed_in("admin"), invited("pat", :planner))
    line_id = add_line(admin)
    id = admin.send(Server.studies.add("March", add_survey(admin, line_id, day: 1)))
    (tuesday, twin) =
      (add_survey(admin, line_id, day: 2), add_survey(admin, add_line(admin, "Twin"), day: 2))
    set_open_as_admin(tuesday, false)
    (seen, rival, goes_first) = (seen_by(admin, tuesday), each(Rival.all), each(0, 1))
    statuses = simulate(only: [], () => tasks.map_index(2, i => {
      if i != goes_first {
        return admin.post_call(Server.studies.put_in(id, tuesday)).status()
      }

      match rival {
        :put_in_same_date => pat.post_call(Server.studies.put_in(id, twin)).status()
        :correct => pat.post_call(correcting(tuesday, 2, "07:45", 2)).status()
        :delete => pat.post_call(Server.surveys.delete(seen)).status()
      }
    }))

    expect statuses.count(it => it == 200) == 1 and statuses.all(it => it is 200 | 400 | 404)
    expect study_of(id).survey_ids.has(tuesday) == (statuses[goes_first] != 200)
  })
}

// ## Correcting the time

fn mornings_of(id: Str) -> List<Survey> {
  signed_in("admin").send(Server.study_results.of_study(id)).mornings.map(it => copy it.survey)
}

fn all_leave_at(id: Str, departs: Str) -> Bool {
  mornings_of(id).all(survey => survey.train.departs == train_at(departs).departs)
}

fn saved_figures() -> List<StoredRow> {
  stored_rows().filter(row => row.table is "counts" | "replies" | "sendings")
}

test "correcting a study's time changes that alone, at every stage, and lasts" with scenarios {
  play(() => {
    (study, pat) = (march_at_every_stage(), invited("pat", :planner))
    correct_seats(study.wednesday, 110)
    (before, figures) = (mornings_of(study.id), saved_figures())
    expect before.map(it => it.stage) == [:closed, :open, :open, :planned]
    expect figures.size == 11 + 6 + 6

    pat.send(correcting_time(study.id, "07:42", "07:24"))
    if each(false, true) {
      kill()
      start([])
    }

    departs = train_at("07:24").departs
    expect mornings_of(study.id)
      == before.map(it => Survey { ..it, train: surveys.Train { ..it.train, departs } })
    expect saved_figures() == figures
    found = pat.send(Server.study_results.of_study(study.id))
    expect found.typical.summary.stretches.map(it => it.load) == [104, 109, 83, 68]
    expect found.stood == Stood { mornings: 1, out_of: 3, is_minimum: false }

    friday = pat.send(adding_morning(study.id, 5))
    expect pat.send(Server.surveys.one(friday)).train == train_at("07:24", march_day(5))
  })
}

test "a new time can't give a train two surveys, and the earliest date is named" with scenarios {
  play(() => {
    (study, admin) = (march_at_every_stage(), signed_in("admin"))
    correction = correcting_time(study.id, "07:42", "07:24")
    thursday = add_survey(admin, study.line_id, "07:24", day: 4, is_open: false)
    tuesday =
      add_survey(admin, study.line_id, "07:24", day: 2, stops: ["Ash", "Elm"], is_open: false)
    monday = add_survey(admin, study.line_id, "07:24", day: 1, is_open: false)

    // These two are other trains.
    _ = add_survey(
      admin,
      study.line_id,
      "07:24",
      day: 3,
      stops: every_stop.reversed(),
      is_open: false,
    )
    _ = add_survey(admin, add_line(admin, "Other Line"), "07:24", day: 3, is_open: false)
    for (in_the_way, day) in [(monday, 1), (tuesday, 2), (thursday, 4)] {
      expect refusal_of(admin, correction)
        .contains("That train already has a survey on March {day}, 2027.")
      admin.send(Server.surveys.delete(seen_by(admin, in_the_way)))
    }

    admin.send(correction)
    expect all_leave_at(study.id, "07:24")
  })
}

test "nor can it once the line has been both renamed and listed again" with scenarios {
  play(() => {
    admin = signed_in("admin")
    moor = add_line(admin, "Moor Line")
    id = admin.send(
      Server.studies.add("March", add_survey(admin, moor, "08:10", day: 10, is_open: false))
    )
    _ = admin.send(adding_morning(id, 11))
    heath = become_heath_line(admin, moor, is_renamed_first: each(true, false))
    _ = add_survey(admin, heath, "08:01", day: 11, is_open: false)
    expect refusal_of(admin, correcting_time(id, "08:10", "08:01"))
      .contains("That train already has a survey on March 11, 2027.")
    expect all_leave_at(id, "08:10")
  })
}

test "surveys outside the study keep their times, and then only the new one's fits" with scenarios {
  play(() => {
    (study, admin) = (march_at_every_stage(), signed_in("admin"))
    fridays = ["07:42", "07:24"].map(
      departs => add_survey(admin, study.line_id, departs, day: 5, is_open: false)
    )
    before = fridays.map(id => seen_by(admin, id).value)
    admin.send(correcting_time(study.id, "07:42", "07:24"))
    expect fridays.map(id => seen_by(admin, id).value) == before

    expect refusal_of(admin, Server.studies.put_in(study.id, fridays[0])).contains("same time")
    admin.send(Server.studies.put_in(study.id, fridays[1]))
  })
}

test "a new time is refused if it would split another study" with scenarios {
  play(() => {
    (study, admin) = (march_at_every_stage(), signed_in("admin"))
    correction = correcting_time(study.id, "07:42", "07:24")
    within = admin.send(Server.studies.add("Midweek", study.tuesday))
    admin.send(Server.studies.put_in(within, study.wednesday))
    across = admin.send(Server.studies.add("Mondays", study.monday))
    next_monday = admin.send(adding_morning(across, 8))
    expect refusal_of(admin, correction).contains("would no longer fit the study “Mondays”.")

    admin.send(Server.studies.take_out(across, next_monday))
    admin.send(correction)
    expect [study.id, within, across].all(id => all_leave_at(id, "07:24"))
  })
}

test "any time before noon is taken, and the one that it has changes nothing" with scenarios {
  play(() => {
    (study, admin) = (march_at_every_stage(), signed_in("admin"))
    _ = admin.send(correcting(study.monday, 1, "07:42:30", 1))  // Its seconds don't count.
    before = saved_setup()
    for same in ["07:42", "07:42:59"] { admin.send(correcting_time(study.id, "07:42", same)) }
    expect saved_setup() == before

    for i, (departs, status) in [(`"12:00"`, 400), (`""`, 400), ("null", 400), (`"11:59"`, 200)] {
      expect saved_setup() == before
      body = "\{\"id\":\"{study.id}\",\"seen\":\"07:42\",\"departs\":{departs}}"
      forger = admin.with_header("idempotency-key", "forged-call-{i}")
      expect forger.post("/_calls/studies/correct_time", body).status() == status
    }

    expect all_leave_at(study.id, "11:59")
    admin.send(correcting_time(study.id, "11:59", "00:00"))
    expect all_leave_at(study.id, "00:00")
  })
}

test "of two planners who correct the time at once, one is told, and the other's stands"
    with scenarios {
  play(() => {
    study = march_at_every_stage()
    planners = [signed_in("admin"), invited("pat", :planner)]
    times = ["07:24", "07:30"]
    replies = simulate(only: [], () => tasks.map_index(2, i => {
      planners[i].post_call(correcting_time(study.id, "07:42", times[i]))
    }))

    winner = replies.find_where(it => it.status() == 200) else panic("neither was taken")
    expect replies[1 - winner].contains("changed_elsewhere")
    expect all_leave_at(study.id, times[winner])
  })
}

test "a morning that's added while the time is being corrected has the new one" with scenarios {
  play(() => {
    (study, admin, pat) = (march(), signed_in("admin"), invited("pat", :planner))
    goes_first = each(0, 1)
    _ = simulate(only: [], () => tasks.map_index(2, i => {
      if i == goes_first { return admin.send(adding_morning(study.id, 5)) }
      pat.send(correcting_time(study.id, "07:42", "07:30"))
      0
    }))

    expect mornings_of(study.id).size == 4 and all_leave_at(study.id, "07:30")
  })
}

// ## Through the page

fn offered(tab: BrowserTab, typed: Str) -> List<Text> {
  tab.type("Survey", typed)
  tab.texts(css("[role=option]"))
}

fn listed_mornings(tab: BrowserTab) -> List<Text> { tab.texts(css("aside li a")) }

test "a planner makes a study, and adds, puts in and takes out its mornings"
    with scenarios, test_tabs {
  play(() => {
    pat = invited("pat", :planner)
    line_id = add_line(pat)
    _ = (
      add_survey(pat, line_id, day: 1),
      add_survey(pat, line_id, day: 5),
      add_survey(pat, line_id, "08:10"),
    )
    (monday, friday) = (
      "Mon, Mar 1, 2027 · 07:42 Ash to Elm · Wood Line",
      "Fri, Mar 5, 2027 · 07:42 Ash to Elm · Wood Line",
    )
    tab = pat.open_tab("/studies")
    tab.click("New study")
    tab.type("Name", "March")
    expect offered(tab, "elm").size == 3 and offered(tab, "wood 07:42") == [friday, monday]
    tab.click(css("[role=option]", text: monday))
    tab.click("Create study")
    expect listed_mornings(tab) == ["Mon, Mar 1, 2027"]
    expect tab.is_disabled("Take out Mon, Mar 1, 2027")

    tab.type("Date", march_day(5))
    tab.click("Add morning")
    expect tab.is_visible("That train already has a survey.")
    tab.type("Date", march_day(4))
    tab.click("Add morning")
    expect offered(tab, "elm") == [friday]
    tab.click(css("[role=option]", text: friday))
    tab.click("Put in")
    tab.click("Take out Mon, Mar 1, 2027")
    expect listed_mornings(tab) == ["Thu, Mar 4, 2027", "Fri, Mar 5, 2027"]
    expect tab.texts(css("aside .badge")) == ["Planned", "Open"] and offered(tab, "elm") == [monday]
  })
}

// As in "Mar 3".
fn days_offered(tab: BrowserTab, typed: Str) -> Text {
  offered(tab, typed).map(label => Text(label.split_text(", ").list()[1])).join(", ")
}

test "a survey is found by its date, its weekday or any of its stops" with scenarios, test_tabs {
  play(() => {
    admin = signed_in("admin")
    line_id = add_line(admin)
    for day in [1, 2, 3, 4, 11, 13] { _ = add_survey(admin, line_id, day: day) }
    tab = admin.open_tab("/new-study")
    if each(false, true) {
      id = admin.send(Server.studies.add("March", add_survey(admin, line_id, day: 31)))
      tab.visit("/studies/{id}?tab=setup")
    }

    for typed in ["March 3", "3 March", "mar 3", "Wednesday", "2027-03-03", "March 3 birch 07:42"] {
      expect days_offered(tab, typed) == "Mar 3"
    }

    for typed in ["Mar 1", "Mar 2"] { expect days_offered(tab, typed) == typed }
    expect days_offered(tab, "Thursday") == "Mar 11, Mar 4"
    for typed in ["Birch", "March", "wood 07:42"] { expect offered(tab, typed).size == 6 }
    expect offered(tab, "March 5").is_empty()
  })
}

const weekdays = ["Monday", "Tuesday", "Wednesday", "Thursday", "Friday", "Saturday", "Sunday"]

// A list this long needs Chromium, so survey_search.tests has the rest of the year's days.
test "however a date is written, it finds just its own surveys" with scenarios, test_tabs {
  set_time_limit(2m)
  play(() => {
    // The stops' names and the time look like parts of dates, and so do the other dates.
    stops: List<Text> = ["Market Street", "March", "Junction 12", "Mayfield 30", "Augusta"]
    admin = signed_in("admin")
    line_id = add_line(admin, stations: stops)
    date = train_at("10:23", each("2027-03-02", "2027-06-12")).date
    dates = [365, 31, 30, 20, 10, 7, 1, 0, -10, -31].filter_map(days => date.plus_days(days))
    for it in dates {
      _ = admin.send(Server.surveys.add(line_id, stops, train_at("10:23", "{it}"), true))
    }

    tab = admin.open_tab("/new-study")
    labels = offered(tab, "wood")
    expect labels.size == dates.size
    (month, day, weekday) =
      (time.month_names[date.month - 1], date.day, weekdays[date.weekday() - 1])
    same_day = labels_where(labels, dates, it => it.month == date.month and it.day == day)
    for name in [Text(month), month[..3], month.upper_ascii()] {
      for typed in [
        "{name} {day}",
        "{day} {name}",
        "10:23 {name}\u{a0}{day.zero_pad(2)} junction",
      ] {
        expect offered(tab, typed) == same_day
      }
    }

    own = labels_where(labels, dates, it => it == date)
    for typed in ["{date}", "{weekday}, {month} {day}, 2027", "{day} {month} 2027", copy own[0]] {
      expect offered(tab, typed) == own
    }

    expect offered(tab, weekday)
      == labels_where(labels, dates, it => it.weekday() == date.weekday())
    for stop in stops { expect offered(tab, stop) == labels }
    for typed in ["{month} {day} birch", "{date} 10:24"] { expect offered(tab, typed).is_empty() }
  })
}

fn labels_where(
  labels: [Text],
  dates: [time.Date],
  is_wanted: fn(time.Date) -> Bool,
) -> List<Text> {
  var wanted = List<Text>()
  for i, date in dates {
    if is_wanted(date) { wanted.push(labels[i]) }
  }

  wanted
}

test "a planner renames a study, is told that it holds a survey, and deletes it"
    with scenarios, test_tabs {
  play(() => {
    (study, admin) = (march(), signed_in("admin"))
    tab = admin.open_tab("/studies/{study.id}?tab=setup")
    tab.type("Name", "Spring")
    tab.click("Save name")
    expect tab.texts(css("h1")) == ["Spring"]

    set_open_as_admin(study.tuesday, false)
    tab.click("Tue, Mar 2, 2027")
    tab.click("Train")
    tab.type("Leaves its first stop at", "07:45")
    tab.click("Save train")
    expect tab.screen().contains("This survey would no longer fit the study “Spring”.")
    tab.click("Delete survey")
    tab.click("Delete")
    expect tab.screen().contains("This survey is in the study “Spring”. Take it out first.")

    tab.visit("/studies/{study.id}?tab=setup")
    tab.click("Take out Mon, Mar 1, 2027")
    tab.click("Delete study")
    tab.click("Delete")
    expect tab.is_visible("No studies yet")
      and admin.send(Server.surveys.list(none)).surveys.size == 3
  })
}

test "staff aren't offered a way to change a study, and are told if it's deleted"
    with scenarios, test_tabs {
  play(() => {
    (study, sam) = (march(), invited("sam", :staff))
    expect not sam.open_tab("/studies").is_visible("New study")
    tab = sam.open_tab("/studies/{study.id}?tab=setup")
    expect not tab.is_visible(role(:tab, "Set up")) and tab.is_visible("Birch to Cedar")
    signed_in("admin").send(Server.studies.delete(Seen.of(study_of(study.id))))
    wait(3s)
    expect tab.is_visible("There's no such study. It may have been deleted.")
  })
}

const time_field = "Leaves its first stop at"

fn save_time(tab: BrowserTab, departs: Str) {
  tab.type(time_field, departs)
  tab.click("Save time")
}

test "a planner corrects a study's time, and is told why one is refused" with scenarios, test_tabs {
  play(() => {
    (study, pat) = (march_at_every_stage(), invited("pat", :planner))
    _ = pat.send(correcting(study.monday, 1, "07:42:30", 1))
    _ = add_survey(pat, study.line_id, "07:30", day: 2, is_open: false)
    before = saved_setup()
    tab = pat.open_tab("/studies/{study.id}?tab=setup")
    expect tab.is_visible("Correct the time") and tab.value(time_field) == "07:42"
    tab.click("Save time")
    expect tab.is_visible("The time has been saved for every morning.")

    save_time(tab, "12:00")
    expect tab.is_visible("Pick a train that leaves before noon.")
    save_time(tab, "07:30")
    expect tab.is_visible("That train already has a survey on March 2, 2027.")
    save_time(tab, "")
    expect tab.count(css(".field-error")) == 1 and saved_setup() == before

    // Their own corrections don't count as a colleague's.
    for departs in ["11:59", "00:00", "07:24"] {
      save_time(tab, departs)
      expect tab.screen().contains("{departs} Ash to Elm") and tab.value(time_field) == departs
      expect all_leave_at(study.id, departs)
    }

    signed_in("admin").send(correcting_time(study.id, "07:24", "07:25"))
    wait(3s)
    expect tab.value(time_field) == "07:25"
    tab.click("Surveys")
    expect tab.texts(css("article h2")).count(name => name == "07:25 Ash to Elm") == 4
  })
}

// When the colleague's correction is saved.
type Meanwhile = before_typing | after_typing | while_sending

test "a planner is told of a colleague's correction, and doesn't overwrite it"
    with scenarios, test_tabs {
  play(() => {
    (study, pat) = (march_at_every_stage(), invited("pat", :planner))
    address = "/studies/{study.id}?tab=setup"
    (first, second) = (signed_in("admin").open_tab(address), pat.open_tab(address))
    meanwhile = each(Meanwhile.all)
    if meanwhile is not :before_typing { second.type(time_field, "07:30") }
    if meanwhile is :while_sending {
      second.set_network(:late_request(2s), only: "correct_time")
      second.click("Save time")
    }

    save_time(first, "07:24")
    wait(3s)
    if meanwhile is :before_typing { second.type(time_field, "07:30") }
    if meanwhile is not :while_sending { second.click("Save time") }

    // The server words its refusal a little differently from the page.
    since = if meanwhile is :while_sending { "saw" } else { "opened" }
    expect second.has_text(css(".form-error"), "this has changed since you {since} it")
    expect second.screen().contains("07:24 Ash to Elm") and all_leave_at(study.id, "07:24")

    // Now that they know, they may insist.
    second.click("Save time")
    expect all_leave_at(study.id, "07:30")
  })
}

test "a colleague's correction isn't overwritten when it lands while a morning is being added"
    with scenarios, test_tabs {
  play(() => {
    (study, pat) = (march(), invited("pat", :planner))
    tab = pat.open_tab("/studies/{study.id}?tab=setup")
    tab.type(time_field, "07:30")
    tab.type("Date", march_day(5))
    tab.set_network(:late_request(2s), only: "add_morning")
    tab.click("Add morning")
    signed_in("admin").send(correcting_time(study.id, "07:42", "07:24"))
    wait(5s)
    tab.click("Save time")
    expect mornings_of(study.id).size == 4 and all_leave_at(study.id, "07:24")
    expect tab.has_text(css(".form-error"), "this has changed since you opened it")

    tab.click("Save time")
    expect all_leave_at(study.id, "07:30")
  })
}

// Everything that a planner can save from the study's tab, and a save that's refused.
table OwnSave | button: Str                 | export_name: Str {
  add_morning | "Add morning"               | "add_morning"
  refused     | "Add morning"               | "add_morning"
  rename      | "Save name"                 | "rename"
  put_in      | "Put in"                    | "put_in"
  take_out    | "Take out Mon, Mar 1, 2027" | "take_out"
  time        | "Save time"                 | "correct_time"
}

fn time_of(id: Str) -> Text {
  departs = mornings_of(id)[0].train.departs
  "{departs.hour.zero_pad(2)}:{departs.minute.zero_pad(2)}"
}

fn is_told(tab: BrowserTab) -> Bool {
  tab.count(css(".form-error"), showing: "this has changed since you") == 1
}

test "whatever else they're saving, a planner is told just once, and only of a colleague's time"
    with scenarios, test_tabs {
  set_time_limit(5m)
  play(() => {
    (study, admin, pat) = (march(), signed_in("admin"), invited("pat", :planner))
    _ = add_survey(admin, study.line_id, day: 4)
    tab = pat.open_tab("/studies/{study.id}?tab=setup")
    tab.type(time_field, "07:35")
    save = each(OwnSave.all)
    match save {
      :add_morning => tab.type("Date", march_day(5))
      :refused => tab.type("Date", march_day(4))
      :rename => tab.type("Name", "Spring")
      :put_in => tab.click(css("[role=option]", text: offered(tab, "wood")[0]))
      :take_out | :time => {}
    }

    tab.set_network(each(:late_request(2s), :late_reply(2s), :lost_reply(1)), save.export_name)
    tab.click(save.button)
    is_corrected = each(true, false)
    if is_corrected {
      admin.send(correcting_time(study.id, time_of(study.id), "07:24"))
    }

    wait(15s)

    // If their own time arrived second, its refusal has told them already.
    if is_corrected and not is_told(tab) { save_time(tab, "07:30") }
    expect is_told(tab) == is_corrected
    if is_corrected { expect all_leave_at(study.id, "07:24") }
    save_time(tab, "07:30")
    expect all_leave_at(study.id, "07:30")
  })
}

test "nor is a colleague's time overwritten after a reload, or a look at another tab"
    with scenarios, test_tabs {
  play(() => {
    (study, pat) = (march(), invited("pat", :planner))
    tab = pat.open_tab("/studies/{study.id}?tab=setup")
    tab.type(time_field, "07:30")
    away = each("reload", "Trips", "Lines")
    if away != "reload" { tab.click(away) }
    signed_in("admin").send(correcting_time(study.id, "07:42", "07:24"))
    wait(3s)
    match away {
      "reload" => tab.reload()
      "Trips" => tab.click("Set up")
      else => tab.back()
    }

    tab.click("Save time")
    expect all_leave_at(study.id, "07:24")
  })
}

test "nor from a survey's own form, while the survey is being closed" with scenarios, test_tabs {
  play(() => {
    (admin, pat) = (signed_in("admin"), invited("pat", :planner))
    survey_id = add_survey(admin, add_line(admin), day: 1)
    id = admin.send(Server.studies.add("March", survey_id))
    tab = pat.open_tab("/surveys/{survey_id}?tab=train")
    tab.type(time_field, "07:30")
    tab.set_network(each(:late_request(2s), :late_reply(2s)), only: "set_open")
    tab.click("Close survey")
    admin.send(correcting_time(id, "07:42", "07:24"))
    wait(5s)
    tab.click("Save train")
    expect all_leave_at(id, "07:24")
  })
}

test "a morning that's added after the form was opened gets the new time too"
    with scenarios, test_tabs {
  play(() => {
    (study, pat) = (march_at_every_stage(), invited("pat", :planner))
    tab = pat.open_tab("/studies/{study.id}?tab=setup")
    tab.type(time_field, "07:30")
    _ = signed_in("admin").send(adding_morning(study.id, 5))
    wait(3s)
    tab.click("Save time")
    expect mornings_of(study.id).size == 5 and all_leave_at(study.id, "07:30")
  })
}

test "viewers, staff and visitors aren't offered a way to correct the time"
    with scenarios, test_tabs {
  play(() => {
    address = "/studies/{march().id}?tab=setup"
    for client in [invited("vi"), invited("sam", :staff), anonymous()] {
      tab = client.open_tab(address)
      expect tab.is_visible("Birch to Cedar") or tab.is_visible("Team sign-in")
      expect not tab.is_visible("Correct the time") and not tab.is_visible("Save time")
    }
  })
}

test "open pages show the new time, and a rider still has their reply" with scenarios, test_tabs {
  play(() => {
    study = march_at_every_stage()
    withdraw_reply(study.wednesday, "ann")  // She sends it again, from her own browser.
    ann = open_tab("/ride/{study.wednesday}")
    reply_by_form(ann, "Ash", "Birch")
    halfway = open_tab("/ride/{study.tuesday}", browser: "phone")
    halfway.click("Boarded at Birch")
    picking = open_tab("/", browser: "tablet")
    viewer = invited("vi").open_tab("/studies/{study.id}")

    signed_in("admin").send(correcting_time(study.id, "07:42", "07:24"))
    wait(3s)
    for tab in [ann, halfway, picking, viewer] {
      expect tab.screen().contains("07:24 Ash to Elm") and not tab.screen().contains("07:42")
    }

    expect ann.title() == "07:24 Ash to Elm" and halfway.is_checked("Boarded at Birch")
    expect ann.texts(css(".journey")) == ["Ash to Birch"]
    ann.click("Change")
    ann.click("Got off at Cedar")
    ann.click("Send")
    expect ann.texts(css(".journey")) == ["Ash to Cedar"]
    expect results_of(study.wednesday).summary.replies == 2
    expect journey_of(study.monday, "ann") == (0, 2)
  })
}
