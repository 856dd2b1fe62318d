import tasks
import test_tabs { css }
import server/scenarios { anonymous, becomes_true, kill, start }
import ./helpers {
  enter_count, first_count, id_of, invited, open_survey, set_open_as_admin, signed_in,
}
import ./main { play }
import ./people
import ./results

fn saved_counts(survey_id: Int) -> List<Int?> {
  signed_in("admin")
    .send(Server.counts.list(survey_id))
    .map(stop => stop.count.riders.map(n => Int(n)))
}

test "staff enter, correct and clear head counts, and zero is a count" with scenarios, test_tabs {
  play(() => {
    (id, sam) = (open_survey(), invited("sam", :staff))
    tab = sam.open_tab("/surveys/{id}?tab=counts")
    for (station, typed) in [
      ("Ash", "1200"), ("Birch", "0"), ("Dale", "35"), ("Cedar", "9"), ("Dale", "53"),
      ("Cedar", ""),
    ] {
      tab.type("Boarded at {station}", typed)
      tab.click("Save {station}")
    }

    expect saved_counts(id) == [1200, 0, none, 53]
    expect tab.is_visible("3 of 4 counted · 1,253 riders so far")
    expect tab.count(css("li"), showing: "Counted by sam") == 3
    expect tab.count(css("main input")) == 4
  })
}

test "a count that isn't a whole number in range is explained" with scenarios, test_tabs {
  play(() => {
    id = open_survey()
    tab = signed_in("admin").open_tab("/surveys/{id}?tab=counts")
    tab.type("Boarded at Ash", each("-1", "10000", "12.5", "lots"))
    tab.click("Save Ash")
    expect tab.has_text(css(".field-error"), "Enter a whole number")
    expect saved_counts(id) == [none, none, none, none]
  })
}

test "neither a visitor nor a viewer can enter a head count" with scenarios, test_tabs {
  play(() => {
    (id, vi) = (open_survey(), invited("vi"))
    enter_count(signed_in("admin"), id, 0, 77)
    tab = vi.open_tab("/surveys/{id}?tab=counts")
    expect tab.is_visible("77") and tab.count(css("main input")) == 0
    expect enter_count(vi, id, 1, 5) fails e and e.message == "Only staff can enter head counts."
    expect enter_count(anonymous(), id, 1, 5) fails e and e.kind is :signed_out
    expect anonymous().send(Server.counts.list(id)) fails e and e.kind is :signed_out
  })
}

test "a count is refused at the last stop, off the line, and once the survey is closed"
    with scenarios, test_tabs {
  play(() => {
    (id, admin) = (open_survey(), signed_in("admin"))
    for stop in [-1, 4, 5] {
      expect enter_count(admin, id, stop, 5) fails e
        and e.message == "Nobody boards this train there."
    }

    set_open_as_admin(id, false)
    expect enter_count(admin, id, 0, 5) fails e and e.message.contains("isn't open")
    expect admin.open_tab("/surveys/{id}?tab=counts").count(css("main input")) == 0
  })
}

test "staff on different platforms all save at once, but only one of two at the same stop"
    with scenarios {
  play(() => {
    id = open_survey()
    staff = ["sam", "sue", "sid"].map(name => invited(name, :staff))
    counting = [first_count(id, 0, 10), first_count(id, 1, 20), first_count(id, 1, 30)]
    statuses = tasks.map_index(3, i => staff[i].post_call(counting[i]).status())
    expect statuses[0] == 200 and (statuses[1] == 200) != (statuses[2] == 200)
    expect saved_counts(id) == [10, if statuses[1] == 200 { 20 } else { 30 }, none, none]
  })
}

test "a colleague's count isn't overwritten until the person says so" with scenarios, test_tabs {
  play(() => {
    id = open_survey()
    tab = invited("sam", :staff).open_tab("/surveys/{id}?tab=counts")
    tab.type("Boarded at Ash", "80")
    enter_count(signed_in("admin"), id, 0, 75)
    expect becomes_true(5s, () => tab.has_text(css("main"), "Counted by Admin"))
    test_tabs.wait(1s)
    tab.click("Save Ash")
    expect saved_counts(id)[0] == 75
    tab.click("Keep mine")
    tab.click("Save Ash")
    expect saved_counts(id)[0] == 80
  })
}

test "a count survives a lost reply and a restart" with scenarios, test_tabs {
  play(() => {
    id = open_survey()
    tab = signed_in("admin").open_tab("/surveys/{id}?tab=counts")
    tab.type("Boarded at Birch", "64")
    tab.set_network(:lost_reply(1))
    tab.click("Save Birch")
    expect becomes_true(10s, () => tab.is_visible("The count for Birch has been saved."))
    kill()
    start([])
    expect saved_counts(id) == [none, 64, none, none]
  })
}

test "a count that's been typed is still there after a look at the results"
    with scenarios, test_tabs {
  play(() => {
    tab = signed_in("admin").open_tab("/surveys/{open_survey()}?tab=counts")
    tab.type("Boarded at Birch", "64")
    tab.click("Results")
    tab.click("Head counts")
    expect tab.value("Boarded at Birch") == "64"
  })
}

test "someone who has been demoted or disabled can't go on counting" with scenarios {
  play(() => {
    (id, admin, sam) = (open_survey(), signed_in("admin"), invited("sam", :staff))
    admin.send(Server.people.set_role(id_of("sam"), :viewer))
    expect enter_count(sam, id, 0, 5) fails e and e.kind is :forbidden
    admin.send(Server.people.set_disabled(id_of("sam"), true))
    expect sam.send(Server.results.of_survey(id)) fails e and e.kind is :signed_out
  })
}
