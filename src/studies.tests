// Setting up a study. study_time.tests corrects its time, and survey_picker.tests searches for its
// surveys.
import tasks
import test_tabs { BrowserTab, css, role }
import server/scenarios { anonymous, wait }
import ./helpers {
  add_line, add_survey, adding_morning, correct_seats, correcting_time, correcting_train,
  delete_line, every_stop, invited, march, march_day, offered, refusal_of, results_of, seen_by,
  set_open_as_admin, signed_in, study_of, train_at,
}
import ./main { play }
import ./surveys

fn renaming(id: Str, was: StudyName, name: StudyName) -> calls.ExportCall<NameForm> {
  Server.studies.rename(id, Edit.of(NameForm { name: was }, NameForm { name }))
}

test "studies are listed by name, and no two have the same one" with scenarios {
  play(() => {
    (study, pat) = (march(), invited("pat", :planner))
    other = pat.send(Server.studies.add(" early March ", study.tuesday))
    listed = invited("vi").send(Server.studies.list())
    expect listed.map(it => "{it.study.name}: {it.first_date} to {it.latest.train.date}")
      == ["early March: 2027-03-02 to 2027-03-02", "March: 2027-03-01 to 2027-03-03"]

    taken = "There's already a study called March."
    expect refusal_of(pat, Server.studies.add("march", study.monday)).contains(taken)
    expect refusal_of(pat, renaming(other, "early March", "MARCH ")).contains(taken)
    _ = pat.send(renaming(study.id, "March", "MARCH"))
    expect study_of(study.id).name == "MARCH"
    expect pat.send(renaming(study.id, "March", "Spring")) fails e and e.code == "changed_elsewhere"
  })
}

test "odd spaces don't make a study's name another, or a name at all" with scenarios {
  play(() => {
    (study, admin) = (march(), signed_in("admin"))
    _ = admin.send(Server.studies.add("Early March", study.monday))
    (name, refusal): (StudyName, Text) = each(
      ("Early  March", "There's already a study called Early March."),
      ("\u{200b}", "Enter a name of up to 60 characters."),
    )

    expect refusal_of(admin, Server.studies.add(name, study.monday)).contains(refusal)
    expect refusal_of(admin, renaming(study.id, "March", name)).contains(refusal)
  })
}

expect StudyName.of("é".repeat(60)) is not none
expect StudyName.of("x".repeat(61)) is none and StudyName.of(" ") is none

test "a survey is only put in if it's another morning of the same train" with scenarios {
  play(() => {
    (study, admin) = (march(), signed_in("admin"))
    other_line = add_line(admin, "Other Line")
    misfits: List<(Text, List<Text>, Text, Int, Text)> = [
      (study.line_id, every_stop, "07:43", 4, "leave at the same time"),
      (study.line_id, ["Ash", "Birch", "Dale", "Elm"], "07:42", 4, "make the same stops"),
      (study.line_id, every_stop.reversed(), "07:42", 4, "in the same order"),
      (other_line, every_stop, "07:42", 1, "on different dates"),
    ]

    for (line_id, stops, departs, day, reason) in misfits {
      id = add_survey(admin, line_id, departs, day, stops)
      expect refusal_of(admin, Server.studies.put_in(study.id, id)).contains(reason)
    }

    expect refusal_of(admin, Server.studies.put_in(study.id, study.monday)).contains("already in")
    expect refusal_of(admin, Server.studies.put_in(study.id, 99)).contains("no such survey")
    expect refusal_of(admin, Server.studies.add("April", 99)).contains("no such survey")

    stops = every_stop.map(name => name.upper_ascii())
    loud = add_line(admin, "Loud Line", stops)
    planned = add_survey(admin, loud, day: 5, stops: stops, is_open: false)
    admin.send(Server.studies.put_in(study.id, planned))
    expect study_of(study.id).survey_ids.has(planned)
  })
}

test "a morning's train is only corrected while it still fits each of its studies" with scenarios {
  play(() => {
    (study, admin) = (march(), signed_in("admin"))
    _ = admin.send(Server.studies.add("Tuesdays", study.tuesday))
    for (departs, day) in [("07:45", 2), ("07:42", 1)] {
      expect refusal_of(admin, correcting_train(study.tuesday, 2, departs, day))
        .contains("would no longer fit the study “March”.")
    }

    _ = admin.send(correcting_train(study.tuesday, 2, "07:42", 9))
    admin.send(Server.studies.take_out(study.id, study.tuesday))

    // It's alone in the other study.
    _ = admin.send(correcting_train(study.tuesday, 9, "07:45", 9))
  })
}

test "a refused correction names just the studies that it would break, and says why"
    with scenarios {
  play(() => {
    (study, pat) = (march(), invited("pat", :planner))
    others: List<(StudyName, Int)> = [("Mondays", 8), ("Early week", 9)]
    for (name, day) in others {
      _ = pat.send(adding_morning(pat.send(Server.studies.add(name, study.monday)), day))
    }

    expect pat.send(correcting_time(study.id, "07:42", "07:24")) fails e
      and e.message
        == "These mornings would no longer fit the studies “Mondays”, “Early week”. A study's mornings have to leave at the same time."
    expect pat.send(correcting_train(study.monday, 1, "07:45", 1)) fails e
      and e.message
        == "This survey would no longer fit the studies “March”, “Mondays”, “Early week”. A study's mornings have to leave at the same time."
    expect pat.send(correcting_train(study.monday, 1, "07:42", 8)) fails e
      and e.message
        == "This survey would no longer fit the study “Mondays”. A study's mornings have to be on different dates."
  })
}

test "a survey is only deleted once it's out of every study, and outlasts its study"
    with scenarios {
  play(() => {
    (study, admin) = (march(), signed_in("admin"))
    before = [study.monday, study.wednesday].map(id => (seen_by(admin, id).value, results_of(id)))
    other = admin.send(Server.studies.add("Tuesdays", study.tuesday))
    set_open_as_admin(study.tuesday, false)
    deleting = Server.surveys.delete(seen_by(admin, study.tuesday))
    expect refusal_of(admin, deleting).contains("is in the studies “March”, “Tuesdays”.")
    admin.send(Server.studies.delete(Seen.of(study_of(other))))
    expect refusal_of(admin, deleting).contains("is in the study “March”.")

    with_three = Seen.of(study_of(study.id))
    admin.send(Server.studies.take_out(study.id, study.tuesday))
    admin.send(deleting)
    admin.send(Server.studies.take_out(study.id, study.wednesday))
    expect refusal_of(admin, Server.studies.take_out(study.id, study.monday))
      .contains("at least one morning")

    expect admin.send(Server.studies.delete(with_three)) fails e and e.code == "changed_elsewhere"
    admin.send(Server.studies.delete(Seen.of(study_of(study.id))))
    expect admin.send(Server.studies.list()).is_empty()
    expect [study.monday, study.wednesday].map(id => (seen_by(admin, id).value, results_of(id)))
      == before
  })
}

test "an added morning is a planned survey like the latest, even once the line has gone"
    with scenarios {
  play(() => {
    (study, admin) = (march(), signed_in("admin"))
    seats: state.Seats? = each(120, 80, none)
    correct_seats(study.wednesday, seats)
    delete_line(admin, study.line_id)
    id = admin.send(adding_morning(study.id, 4))
    train = surveys.Train { ..train_at("07:42", march_day(4)), seats }
    expect admin.send(Server.surveys.one(id))
      == Survey { id, line_name: "Wood Line", stops: every_stop, train, stage: :planned }
    expect study_of(study.id).survey_ids.has(id)
    found = results_of(id)
    expect found.summary.replies == 0 and found.origins.all(origin => origin.counted is none)
  })
}

test "a morning that's refused leaves no survey behind" with scenarios {
  play(() => {
    (study, admin) = (march(), signed_in("admin"))
    friday = add_survey(admin, study.line_id, day: 5)
    for day in [2, 5] {
      expect refusal_of(admin, adding_morning(study.id, day)).contains("already has a survey")
    }

    admin.send(Server.studies.put_in(study.id, friday))
    admin.send(Server.studies.put_in(study.id, add_survey(admin, add_line(admin, "Twin"), day: 4)))
    expect refusal_of(admin, adding_morning(study.id, 4)).contains("on different dates")

    for day in 6..=20 { _ = admin.send(adding_morning(study.id, day)) }
    expect refusal_of(admin, adding_morning(study.id, 21)).contains("up to 20 mornings")
    expect refusal_of(
      admin,
      Server.studies.put_in(study.id, add_survey(admin, study.line_id, day: 21)),
    ).contains("up to 20 mornings")
  })
}

test "viewers and staff can't change a study, and a visitor can't list them" with scenarios {
  play(() => {
    (study, sam) = (march(), invited("sam", each(:viewer, :staff)))
    thursday = add_survey(signed_in("admin"), study.line_id, day: 4)
    refusals = [
      refusal_of(sam, Server.studies.add("April", thursday)),
      refusal_of(sam, renaming(study.id, "March", "April")),
      refusal_of(sam, Server.studies.put_in(study.id, thursday)),
      refusal_of(sam, adding_morning(study.id, 5)),
      refusal_of(sam, Server.studies.take_out(study.id, study.monday)),
      refusal_of(sam, correcting_time(study.id, "07:42", "07:24")),
      refusal_of(sam, Server.studies.delete(Seen.of(study_of(study.id)))),
    ]

    expect refusals.all(refusal => refusal.contains("Only a planner can change studies."))
    expect anonymous().send(Server.studies.list()) fails e and e.kind is :signed_out
    expect anonymous().send(correcting_time(study.id, "07:42", "07:24")) fails e
      and e.kind is :signed_out
  })
}

type Rival = put_in_same_date | correct | delete

test "of two planners whose changes can't both fit a study, just one gets their way"
    with scenarios {
  play(() => {
    (admin, pat) = (signed_in("admin"), invited("pat", :planner))
    line_id = add_line(admin)
    id = admin.send(Server.studies.add("March", add_survey(admin, line_id, day: 1)))
    (tuesday, twin) =
      (add_survey(admin, line_id, day: 2), add_survey(admin, add_line(admin, "Twin"), day: 2))
    set_open_as_admin(tuesday, false)
    (seen, rival, goes_first) = (seen_by(admin, tuesday), each(Rival.all), each(0, 1))
    statuses = simulate(only: [], () => tasks.map_index(2, i => {
      if i != goes_first {
        return admin.post_call(Server.studies.put_in(id, tuesday)).status()
      }

      match rival {
        :put_in_same_date => pat.post_call(Server.studies.put_in(id, twin)).status()
        :correct => pat.post_call(correcting_train(tuesday, 2, "07:45", 2)).status()
        :delete => pat.post_call(Server.surveys.delete(seen)).status()
      }
    }))

    expect statuses.count(it => it == 200) == 1 and statuses.all(it => it is 200 | 400 | 404)
    expect study_of(id).survey_ids.has(tuesday) == (statuses[goes_first] != 200)
  })
}

// ## Through the page

fn listed_mornings(tab: BrowserTab) -> List<Text> { tab.texts(css("aside li a")) }

test "a planner makes a study, and adds, puts in and takes out its mornings"
    with scenarios, test_tabs {
  play(() => {
    pat = invited("pat", :planner)
    line_id = add_line(pat)
    _ = (
      add_survey(pat, line_id, day: 1),
      add_survey(pat, line_id, day: 5),
      add_survey(pat, line_id, "08:10"),
    )
    (monday, friday) = (
      "Mon, Mar 1, 2027 · 07:42 Ash to Elm · Wood Line",
      "Fri, Mar 5, 2027 · 07:42 Ash to Elm · Wood Line",
    )
    tab = pat.open_tab("/studies")
    tab.click("New study")
    tab.type("Name", "March")
    expect offered(tab, "elm").size == 3 and offered(tab, "wood 07:42") == [friday, monday]
    tab.click(css("[role=option]", text: monday))
    tab.click("Create study")
    expect listed_mornings(tab) == ["Mon, Mar 1, 2027"]
    expect tab.is_disabled("Take out Mon, Mar 1, 2027")

    tab.type("Date", march_day(5))
    tab.click("Add morning")
    expect tab.is_visible("That train already has a survey.")
    tab.type("Date", march_day(4))
    tab.click("Add morning")
    expect offered(tab, "elm") == [friday]
    tab.click(css("[role=option]", text: friday))
    tab.click("Put in")
    tab.click("Take out Mon, Mar 1, 2027")
    expect listed_mornings(tab) == ["Thu, Mar 4, 2027", "Fri, Mar 5, 2027"]
    expect tab.texts(css("aside .badge")) == ["Planned", "Open"] and offered(tab, "elm") == [monday]
  })
}

test "a planner renames a study, is told that it holds a survey, and deletes it"
    with scenarios, test_tabs {
  play(() => {
    (study, admin) = (march(), signed_in("admin"))
    tab = admin.open_tab("/studies/{study.id}?tab=setup")
    tab.type("Name", "Spring")
    tab.click("Save name")
    expect tab.texts(css("h1")) == ["Spring"]

    set_open_as_admin(study.tuesday, false)
    tab.click("Tue, Mar 2, 2027")
    tab.click("Train")
    tab.type("Leaves its first stop at", "07:45")
    tab.click("Save train")
    expect tab.screen().contains("This survey would no longer fit the study “Spring”.")
    tab.click("Delete survey")
    tab.click("Delete")
    expect tab.screen().contains("This survey is in the study “Spring”. Take it out first.")

    tab.visit("/studies/{study.id}?tab=setup")
    tab.click("Take out Mon, Mar 1, 2027")
    tab.click("Delete study")
    tab.click("Delete")
    expect tab.is_visible("No studies yet")
      and admin.send(Server.surveys.list(none)).surveys.size == 3
  })
}

test "staff aren't offered a way to change a study, and are told if it's deleted"
    with scenarios, test_tabs {
  play(() => {
    (study, sam) = (march(), invited("sam", :staff))
    expect not sam.open_tab("/studies").is_visible("New study")
    tab = sam.open_tab("/studies/{study.id}?tab=setup")
    expect not tab.is_visible(role(:tab, "Set up")) and tab.is_visible("Birch to Cedar")
    signed_in("admin").send(Server.studies.delete(Seen.of(study_of(study.id))))
    wait(3s)
    expect tab.is_visible("There's no such study. It may have been deleted.")
  })
}
