// Correcting the departure time of all of a study's mornings.
import tasks
import test_tabs { BrowserTab, css, open_tab }
import server/scenarios { StoredRow, anonymous, kill, start, stored_rows, wait }
import ./helpers {
  March, add_line, add_survey, adding_morning, become_heath_line, correct_seats, correcting_time,
  correcting_train, every_stop, invited, journey_of, march, march_at_every_stage, march_day,
  offered, refusal_of, reply_by_form, results_of, saved_setup, seen_by, signed_in, train_at,
  withdraw_reply,
}
import ./main { play }
import ./studies
import ./study_results { Stood }
import ./surveys { Survey, Train }

fn mornings_of(id: Str) -> List<Survey> {
  signed_in("admin").send(Server.study_results.of_study(id)).mornings.map(it => copy it.survey)
}

fn all_leave_at(id: Str, departs: Str) -> Bool {
  mornings_of(id).all(survey => survey.train.departs == train_at(departs).departs)
}

fn saved_figures() -> List<StoredRow> {
  stored_rows().filter(row => row.table is "counts" | "replies" | "sendings")
}

test "correcting a study's time changes that alone, at every stage, and lasts" with scenarios {
  play(() => {
    (study, pat) = (march_at_every_stage(), invited("pat", :planner))
    correct_seats(study.wednesday, 110)
    (before, figures) = (mornings_of(study.id), saved_figures())
    expect before.map(it => it.stage) == [:closed, :open, :open, :planned]
    expect figures.size == 11 + 6 + 6

    pat.send(correcting_time(study.id, "07:42", "07:24"))
    if each(false, true) {
      kill()
      start([])
    }

    departs = train_at("07:24").departs
    expect mornings_of(study.id)
      == before.map(it => Survey { ..it, train: Train { ..it.train, departs } })
    expect saved_figures() == figures
    found = pat.send(Server.study_results.of_study(study.id))
    expect found.typical.summary.stretches.map(it => it.load) == [104, 109, 83, 68]
    expect found.stood == Stood { mornings: 1, out_of: 3, is_minimum: false }

    friday = pat.send(adding_morning(study.id, 5))
    expect pat.send(Server.surveys.one(friday)).train == train_at("07:24", march_day(5))
  })
}

test "a new time can't give a train two surveys, and the earliest date is named" with scenarios {
  play(() => {
    (study, admin) = (march_at_every_stage(), signed_in("admin"))
    correction = correcting_time(study.id, "07:42", "07:24")
    thursday = add_survey(admin, study.line_id, "07:24", day: 4, is_open: false)
    tuesday =
      add_survey(admin, study.line_id, "07:24", day: 2, stops: ["Ash", "Elm"], is_open: false)
    monday = add_survey(admin, study.line_id, "07:24", day: 1, is_open: false)

    // These two are other trains.
    _ = add_survey(
      admin,
      study.line_id,
      "07:24",
      day: 3,
      stops: every_stop.reversed(),
      is_open: false,
    )
    _ = add_survey(admin, add_line(admin, "Other Line"), "07:24", day: 3, is_open: false)
    for (in_the_way, day) in [(monday, 1), (tuesday, 2), (thursday, 4)] {
      expect refusal_of(admin, correction)
        .contains("That train already has a survey on March {day}, 2027.")
      admin.send(Server.surveys.delete(seen_by(admin, in_the_way)))
    }

    admin.send(correction)
    expect all_leave_at(study.id, "07:24")
  })
}

test "a new time can't give a train two surveys once its line is renamed and listed again"
    with scenarios {
  play(() => {
    admin = signed_in("admin")
    moor = add_line(admin, "Moor Line")
    id = admin.send(
      Server.studies.add("March", add_survey(admin, moor, "08:10", day: 10, is_open: false))
    )
    _ = admin.send(adding_morning(id, 11))
    heath = become_heath_line(admin, moor, is_renamed_first: each(true, false))
    _ = add_survey(admin, heath, "08:01", day: 11, is_open: false)
    expect refusal_of(admin, correcting_time(id, "08:10", "08:01"))
      .contains("That train already has a survey on March 11, 2027.")
    expect all_leave_at(id, "08:10")
  })
}

test "surveys outside a study keep their times, and only one at its new time can be put in"
    with scenarios {
  play(() => {
    (study, admin) = (march_at_every_stage(), signed_in("admin"))
    fridays = ["07:42", "07:24"].map(
      departs => add_survey(admin, study.line_id, departs, day: 5, is_open: false)
    )
    before = fridays.map(id => seen_by(admin, id).value)
    admin.send(correcting_time(study.id, "07:42", "07:24"))
    expect fridays.map(id => seen_by(admin, id).value) == before

    expect refusal_of(admin, Server.studies.put_in(study.id, fridays[0])).contains("same time")
    admin.send(Server.studies.put_in(study.id, fridays[1]))
  })
}

test "a new time is refused if it would split another study" with scenarios {
  play(() => {
    (study, admin) = (march_at_every_stage(), signed_in("admin"))
    correction = correcting_time(study.id, "07:42", "07:24")
    within = admin.send(Server.studies.add("Midweek", study.tuesday))
    admin.send(Server.studies.put_in(within, study.wednesday))
    across = admin.send(Server.studies.add("Mondays", study.monday))
    next_monday = admin.send(adding_morning(across, 8))
    expect refusal_of(admin, correction).contains("would no longer fit the study “Mondays”.")

    admin.send(Server.studies.take_out(across, next_monday))
    admin.send(correction)
    expect [study.id, within, across].all(id => all_leave_at(id, "07:24"))
  })
}

test "a study takes any time before noon, and the one that it has changes nothing" with scenarios {
  play(() => {
    (study, admin) = (march_at_every_stage(), signed_in("admin"))
    _ = admin.send(correcting_train(study.monday, 1, "07:42:30", 1))  // Its seconds don't count.
    before = saved_setup()
    for same in ["07:42", "07:42:59"] { admin.send(correcting_time(study.id, "07:42", same)) }
    expect saved_setup() == before

    for i, (departs, status) in [(`"12:00"`, 400), (`""`, 400), ("null", 400), (`"11:59"`, 200)] {
      expect saved_setup() == before
      body = "\{\"id\":\"{study.id}\",\"seen\":\"07:42\",\"departs\":{departs}}"
      forger = admin.with_header("idempotency-key", "forged-call-{i}")
      expect forger.post("/_calls/studies/correct_time", body).status() == status
    }

    expect all_leave_at(study.id, "11:59")
    admin.send(correcting_time(study.id, "11:59", "00:00"))
    expect all_leave_at(study.id, "00:00")
  })
}

test "of two planners who correct the time at once, one is told, and the other's stands"
    with scenarios {
  play(() => {
    study = march_at_every_stage()
    planners = [signed_in("admin"), invited("pat", :planner)]
    times = ["07:24", "07:30"]
    replies = simulate(only: [], () => tasks.map_index(2, i => {
      planners[i].post_call(correcting_time(study.id, "07:42", times[i]))
    }))

    winner = replies.find_where(it => it.status() == 200) else panic("neither was taken")
    expect replies[1 - winner].contains("changed_elsewhere")
    expect all_leave_at(study.id, times[winner])
  })
}

test "a morning that's added while the time is being corrected has the new one" with scenarios {
  play(() => {
    (study, admin, pat) = (march(), signed_in("admin"), invited("pat", :planner))
    goes_first = each(0, 1)
    _ = simulate(only: [], () => tasks.map_index(2, i => {
      if i == goes_first { return admin.send(adding_morning(study.id, 5)) }
      pat.send(correcting_time(study.id, "07:42", "07:30"))
      0
    }))

    expect mornings_of(study.id).size == 4 and all_leave_at(study.id, "07:30")
  })
}

// ## Through the page

const time_field = "Leaves its first stop at"

fn save_time(tab: BrowserTab, departs: Str) {
  tab.type(time_field, departs)
  tab.click("Save time")
}

test "a planner corrects a study's time, and is told why one is refused" with scenarios, test_tabs {
  play(() => {
    (study, pat) = (march_at_every_stage(), invited("pat", :planner))
    _ = pat.send(correcting_train(study.monday, 1, "07:42:30", 1))
    _ = add_survey(pat, study.line_id, "07:30", day: 2, is_open: false)
    before = saved_setup()
    tab = pat.open_tab("/studies/{study.id}?tab=setup")
    expect tab.is_visible("Correct the time") and tab.value(time_field) == "07:42"
    tab.click("Save time")
    expect tab.is_visible("The time has been saved for every morning.")

    save_time(tab, "12:00")
    expect tab.is_visible("Pick a train that leaves before noon.")
    save_time(tab, "07:30")
    expect tab.is_visible("That train already has a survey on March 2, 2027.")
    save_time(tab, "")
    expect tab.count(css(".field-error")) == 1 and saved_setup() == before

    // Their own corrections don't count as a colleague's.
    for departs in ["11:59", "00:00", "07:24"] {
      save_time(tab, departs)
      expect tab.screen().contains("{departs} Ash to Elm") and tab.value(time_field) == departs
      expect all_leave_at(study.id, departs)
    }

    signed_in("admin").send(correcting_time(study.id, "07:24", "07:25"))
    wait(3s)
    expect tab.value(time_field) == "07:25"
    tab.click("Surveys")
    expect tab.texts(css("article h2")).count(name => name == "07:25 Ash to Elm") == 4
  })
}

// When the colleague's correction is saved.
type Meanwhile = before_typing | after_typing | while_sending

test "a planner is told of a colleague's correction, and doesn't overwrite it"
    with scenarios, test_tabs {
  play(() => {
    (study, pat) = (march_at_every_stage(), invited("pat", :planner))
    address = "/studies/{study.id}?tab=setup"
    (first, second) = (signed_in("admin").open_tab(address), pat.open_tab(address))
    meanwhile = each(Meanwhile.all)
    if meanwhile is not :before_typing { second.type(time_field, "07:30") }
    if meanwhile is :while_sending {
      second.set_network(:late_request(2s), only: "correct_time")
      second.click("Save time")
    }

    save_time(first, "07:24")
    wait(3s)
    if meanwhile is :before_typing { second.type(time_field, "07:30") }
    if meanwhile is not :while_sending { second.click("Save time") }

    // The server words its refusal a little differently from the page.
    since = if meanwhile is :while_sending { "saw" } else { "opened" }
    expect second.has_text(css(".form-error"), "this has changed since you {since} it")
    expect second.screen().contains("07:24 Ash to Elm") and all_leave_at(study.id, "07:24")

    // Now that they know, they may insist.
    second.click("Save time")
    expect all_leave_at(study.id, "07:30")
  })
}

test "a colleague's correction isn't overwritten when it lands while a morning is being added"
    with scenarios, test_tabs {
  play(() => {
    (study, pat) = (march(), invited("pat", :planner))
    tab = pat.open_tab("/studies/{study.id}?tab=setup")
    tab.type(time_field, "07:30")
    tab.type("Date", march_day(5))
    tab.set_network(:late_request(2s), only: "add_morning")
    tab.click("Add morning")
    signed_in("admin").send(correcting_time(study.id, "07:42", "07:24"))
    wait(5s)
    tab.click("Save time")
    expect mornings_of(study.id).size == 4 and all_leave_at(study.id, "07:24")
    expect tab.has_text(css(".form-error"), "this has changed since you opened it")

    tab.click("Save time")
    expect all_leave_at(study.id, "07:30")
  })
}

// Everything that a planner can save from the study's tab, and a save that's refused.
table OwnSave | button: Str                 | export_name: Str {
  add_morning | "Add morning"               | "add_morning"
  refused     | "Add morning"               | "add_morning"
  rename      | "Save name"                 | "rename"
  put_in      | "Put in"                    | "put_in"
  take_out    | "Take out Mon, Mar 1, 2027" | "take_out"
  time        | "Save time"                 | "correct_time"
}

fn time_of(id: Str) -> Text {
  departs = mornings_of(id)[0].train.departs
  "{departs.hour.zero_pad(2)}:{departs.minute.zero_pad(2)}"
}

fn is_told(tab: BrowserTab) -> Bool {
  tab.count(css(".form-error"), showing: "this has changed since you") == 1
}

test "whatever else they're saving, a planner is told just once, and only of a colleague's time"
    with scenarios, test_tabs {
  set_time_limit(5m)
  play(() => {
    (study, admin, pat) = (march(), signed_in("admin"), invited("pat", :planner))
    _ = add_survey(admin, study.line_id, day: 4)
    tab = pat.open_tab("/studies/{study.id}?tab=setup")
    tab.type(time_field, "07:35")
    save = each(OwnSave.all)
    match save {
      :add_morning => tab.type("Date", march_day(5))
      :refused => tab.type("Date", march_day(4))
      :rename => tab.type("Name", "Spring")
      :put_in => tab.click(css("[role=option]", text: offered(tab, "wood")[0]))
      :take_out | :time => {}
    }

    tab.set_network(each(:late_request(2s), :late_reply(2s), :lost_reply(1)), save.export_name)
    tab.click(save.button)
    is_corrected = each(true, false)
    if is_corrected {
      admin.send(correcting_time(study.id, time_of(study.id), "07:24"))
    }

    wait(15s)

    // If their own time arrived second, its refusal has told them already.
    if is_corrected and not is_told(tab) { save_time(tab, "07:30") }
    expect is_told(tab) == is_corrected
    if is_corrected { expect all_leave_at(study.id, "07:24") }
    save_time(tab, "07:30")
    expect all_leave_at(study.id, "07:30")
  })
}

test "a colleague's time isn't overwritten after a reload, or a look at another tab"
    with scenarios, test_tabs {
  play(() => {
    (study, pat) = (march(), invited("pat", :planner))
    tab = pat.open_tab("/studies/{study.id}?tab=setup")
    tab.type(time_field, "07:30")
    away = each("reload", "Trips", "Lines")
    if away != "reload" { tab.click(away) }
    signed_in("admin").send(correcting_time(study.id, "07:42", "07:24"))
    wait(3s)
    match away {
      "reload" => tab.reload()
      "Trips" => tab.click("Set up")
      else => tab.back()
    }

    tab.click("Save time")
    expect all_leave_at(study.id, "07:24")
  })
}

test "a colleague's time isn't overwritten from a survey's own form while it's being closed"
    with scenarios, test_tabs {
  play(() => {
    (admin, pat) = (signed_in("admin"), invited("pat", :planner))
    survey_id = add_survey(admin, add_line(admin), day: 1)
    id = admin.send(Server.studies.add("March", survey_id))
    tab = pat.open_tab("/surveys/{survey_id}?tab=train")
    tab.type(time_field, "07:30")
    tab.set_network(each(:late_request(2s), :late_reply(2s)), only: "set_open")
    tab.click("Close survey")
    admin.send(correcting_time(id, "07:42", "07:24"))
    wait(5s)
    tab.click("Save train")
    expect all_leave_at(id, "07:24")
  })
}

test "a morning that's added after the form was opened gets the new time too"
    with scenarios, test_tabs {
  play(() => {
    (study, pat) = (march_at_every_stage(), invited("pat", :planner))
    tab = pat.open_tab("/studies/{study.id}?tab=setup")
    tab.type(time_field, "07:30")
    _ = signed_in("admin").send(adding_morning(study.id, 5))
    wait(3s)
    tab.click("Save time")
    expect mornings_of(study.id).size == 5 and all_leave_at(study.id, "07:30")
  })
}

test "viewers, staff and visitors aren't offered a way to correct the time"
    with scenarios, test_tabs {
  play(() => {
    address = "/studies/{march().id}?tab=setup"
    for client in [invited("vi"), invited("sam", :staff), anonymous()] {
      tab = client.open_tab(address)
      expect tab.is_visible("Birch to Cedar") or tab.is_visible("Team sign-in")
      expect not tab.is_visible("Correct the time") and not tab.is_visible("Save time")
    }
  })
}

test "open pages show the new time, and a rider still has their reply" with scenarios, test_tabs {
  play(() => {
    study = march_at_every_stage()
    withdraw_reply(study.wednesday, "ann")  // She sends it again, from her own browser.
    ann = open_tab("/ride/{study.wednesday}")
    reply_by_form(ann, "Ash", "Birch")
    halfway = open_tab("/ride/{study.tuesday}", browser: "phone")
    halfway.click("Boarded at Birch")
    picking = open_tab("/", browser: "tablet")
    viewer = invited("vi").open_tab("/studies/{study.id}")

    signed_in("admin").send(correcting_time(study.id, "07:42", "07:24"))
    wait(3s)
    for tab in [ann, halfway, picking, viewer] {
      expect tab.screen().contains("07:24 Ash to Elm") and not tab.screen().contains("07:42")
    }

    expect ann.title() == "07:24 Ash to Elm" and halfway.is_checked("Boarded at Birch")
    expect ann.texts(css(".journey")) == ["Ash to Birch"]
    ann.click("Change")
    ann.click("Got off at Cedar")
    ann.click("Send")
    expect ann.texts(css(".journey")) == ["Ash to Cedar"]
    expect results_of(study.wednesday).summary.replies == 2
    expect journey_of(study.monday, "ann") == (0, 2)
  })
}
