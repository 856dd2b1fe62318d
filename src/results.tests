import calls
import tasks
import test_tabs { BrowserTab, css, open_tab, role }
import server/scenarios { anonymous, becomes_true, wait }
import ./helpers {
  add_line, add_survey, correct_seats, downloaded_rows, enter_count, expect_bars_fill_chart,
  first_count, id_of, invited, open_survey, recount, reply_by_form, results_of, seen_by, send_reply,
  set_open_as_admin, signed_in, survey_with, ticket_of, withdraw_reply, worked_example,
}
import ./main { play }
import ./people
import ./rides { Journey }
import ./surveys
import ./studies

test "the team gets a survey's results, and a visitor doesn't" with scenarios {
  play(() => {
    id = worked_example()
    summary = invited("vi").send(Server.results.of_survey(id)).summary
    expect summary.stretches.map(stretch => stretch.load) == [100, 131, 109, 37]
    expect (summary.riders, summary.replies, summary.unallocated) == (213, 10, 60)
    expect anonymous().send(Server.results.of_survey(id)) fails e and e.kind is :signed_out
  })
}

test "one survey's figures never reach another's, and deleting it leaves the other's alone"
    with scenarios {
  play(() => {
    (first, admin) = (worked_example(), signed_in("admin"))
    before = results_of(first)
    second = add_survey(admin, add_line(admin, "Other Line"))
    send_reply(second, "0", 2, 4)
    enter_count(admin, second, 2, 5)
    expect results_of(second).summary.stretches.map(stretch => stretch.load) == [0, 0, 5, 5]
    expect results_of(second).origins.map(origin => origin.counted is none)
      == [true, true, false, true]

    set_open_as_admin(second, false)
    admin.send(Server.surveys.delete(seen_by(admin, second)))
    expect results_of(first) == before
  })
}

test "riders who reply at once are each counted once" with scenarios {
  play(() => {
    id = open_survey()
    _ = tasks.map_index(20, i => {
      anonymous()
        .post_call(Server.rides.reply(id, ticket_of("{i % 12}"), Journey { from: 0, to: 2 }))
    })

    expect results_of(id).origins[0].replies == [0, 0, 12, 0, 0]
  })
}

test "replies and a count that arrive as a survey closes are either in its results or refused"
    with scenarios {
  play(() => {
    (id, admin) = (open_survey(), signed_in("admin"))
    closing = Server.surveys.set_open(seen_by(admin, id), false)
    closes_at = each(0, 2, 4)
    statuses = simulate(only: [], () => tasks.map_index(5, i => {
      if i == closes_at { return admin.post_call(closing).status() }
      if i == 1 { return admin.post_call(first_count(id, 0, 30)).status() }
      anonymous()
        .post_call(Server.rides.reply(id, ticket_of("{i}"), Journey { from: 0, to: 2 }))
        .status()
    }))

    expect statuses[closes_at] == 200 and statuses.all(status => status is 200 | 400)
    replies = [0, 2, 3, 4].count(i => i != closes_at and statuses[i] == 200)
    summary = results_of(id).summary
    expect summary.replies == replies
      and summary.riders == (if statuses[1] == 200 { 30 } else { 0 })
  })
}

test "a reply counts once, whatever the network does" with scenarios, test_tabs {
  play(() => {
    id = open_survey()
    tab = open_tab("/ride/{id}")
    tab.set_network(each(:lost_request(1), :lost_reply(1), :repeat(5s)))
    reply_by_form(tab, "Birch", "Elm")
    wait(45s)
    expect tab.is_visible("Thank you. Your journey is in.")
    expect results_of(id).origins[1].replies == [0, 0, 0, 0, 1]
  })
}

test "a reply counts once, even if the server crashes or its disk fails" with scenarios {
  play(() => {
    id = open_survey()
    replying = Server.rides.reply(id, ticket_of("ann"), Journey { from: 0, to: 2 })
    _ = simulate(() => anonymous().post_call(replying))
    anonymous().send(replying)
    expect results_of(id).summary.replies == 1
  })
}

// ## Through the page

// The width of each bar of this kind, as a percentage of the chart's.
fn bar_widths(tab: BrowserTab, kind: Str) -> List<Text> {
  List.filled_by(4, stop => {
    style = tab.attribute(css(".chart > :nth-child({2 * stop + 2}) .{kind}"), "style") else ""
    Text(style.replace("width:", "").replace(";", "").trim())
  })
}

test "the results name the most crowded stretch, and chart each load" with scenarios, test_tabs {
  play(() => {
    tab = invited("vi").open_tab("/surveys/{worked_example()}")
    expect tab.texts(css(".finding h2")) == ["Cedar to Dale"]
    expect tab.is_visible("At least 169 riders for 120 seats, so at least 49 standing.")
    expect tab.texts(css(".headline dl > div"))
      == ["Riders counted 213", "Replies 10", "Unallocated 60"]
    expect tab.texts(css(".results > .alert")) == [
      "Nobody has replied from Cedar, which leaves 60 riders unallocated. They aren't in the loads, but each is surely aboard as far as the next stop. They may ride on, so the train may be fuller, or fullest somewhere else.",
    ]

    expect tab.texts(css(".stop strong")) == ["Ash", "Birch", "Cedar", "Dale", "Elm"]
    expect tab.texts(css(".stop small"))
      == ["100 on", "45 on · 14 off", "60 unallocated · 22 off", "8 on · 80 off", "37 off"]
    expect tab.texts(css(".figure strong")) == ["100", "131", "109", "37"]
    expect tab.texts(css(".figure small")) == ["+ 60 surely", "+ up to 60"]
    expect tab.texts(css(".stretch.peak")) == ["Aboard from Cedar to Dale: 109 + 60 surely"]

    // The longest bar is the third, with 109 + 60 = 169 riders.
    expect bar_widths(tab, "load") == ["59.2%", "77.5%", "64.5%", "21.9%"]
    expect bar_widths(tab, "surely") == ["0%", "0%", "35.5%", "0%"]
    expect bar_widths(tab, "unallocated") == ["0%", "0%", "0%", "35.5%"]
    expect bar_widths(tab, "seats")[0].contains(" 71%")
  })
}

test "the chart is long enough for the seats, and nobody stands until they're all taken"
    with scenarios, test_tabs {
  play(() => {
    (id, admin) = (open_survey(), signed_in("admin"))
    for stop in [0, 1] { send_reply(id, "{stop}", stop, 2) }
    enter_count(admin, id, 0, 30)
    tab = admin.open_tab("/surveys/{id}")
    expect bar_widths(tab, "load") == ["25%", "25%", "0%", "0%"]
    enter_count(admin, id, 1, 90)
    tab.reload()
    expect tab.is_visible("At least 120 riders for 120 seats.")
  })
}

test "the chart follows one station's riders down the line" with scenarios, test_tabs {
  play(() => {
    tab = invited("vi").open_tab("/surveys/{worked_example()}")
    tab.type("Follow riders", "Riders from Birch")
    expect tab.texts(css(".figure strong")) == ["0", "45", "23", "0"]
    expect tab.texts(css(".figure small")) == ["of 100", "of 131", "of 109", "of 37"]
    expect bar_widths(tab, "followed") == ["0%", "26.6%", "13.6%", "0%"]
    expect bar_widths(tab, "load") == ["59.2%", "50.9%", "50.9%", "21.9%"]
  })
}

test "the chart stops following a station whose only reply is withdrawn" with scenarios, test_tabs {
  play(() => {
    id = worked_example()
    tab = invited("vi").open_tab("/surveys/{id}")
    tab.type("Follow riders", "Riders from Dale")
    withdraw_reply(id, "9")
    wait(3s)
    expect tab.texts(css(".figure strong")) == ["100", "131", "109", "29"]
  })
}

test "a viewer who is sent the link to a planner's tab gets the results" with scenarios, test_tabs {
  play(() => {
    tab = invited("vi").open_tab("/surveys/{worked_example()}?tab=train")
    expect tab.is_visible("Cedar to Dale")
  })
}

type Loss = reply_withdrawn | reply_moved | count_cleared | count_zeroed | role_lowered

// Someone who opens the screen afresh can only choose from what it offers now.
test "a screen that's left open shows what a new one would, whatever was chosen on it"
    with scenarios, test_tabs {
  set_time_limit(2m)
  play(() => {
    (id, admin, pat) = (worked_example(), signed_in("admin"), invited("pat", :planner))
    choice: Text =
      each("Riders from Ash", "Riders from Dale", "Trips", "Head counts", "Reply times", "Train")
    left_open = pat.open_tab("/surveys/{id}")
    choose_if_offered(left_open, choice)

    match each(Loss.all) {
      :reply_withdrawn => withdraw_reply(id, "9")
      :reply_moved => send_reply(id, "9", 2, 4)
      :count_cleared => recount(id, 3, 8, none)
      :count_zeroed => recount(id, 3, 8, 0)
      :role_lowered => admin.send(Server.people.set_role(id_of("pat"), :viewer))
    }

    wait(3s)
    fresh = pat.open_tab("/surveys/{id}", browser: "phone")
    choose_if_offered(fresh, choice)
    for part in ["main", "[aria-selected=true]"] {
      expect left_open.texts(css(part)) == fresh.texts(css(part))
    }
  })
}

fn choose_if_offered(tab: BrowserTab, choice: Str) {
  if tab.count(css("option", text: choice)) > 0 { tab.type("Follow riders", choice) }
  if tab.is_visible(role(:tab, choice)) { tab.click(role(:tab, choice)) }
}

test "a new reply allocates its station's riders on a screen that's open"
    with scenarios, test_tabs {
  play(() => {
    id = worked_example()
    tab = invited("vi").open_tab("/surveys/{id}")
    reply_by_form(open_tab("/ride/{id}", browser: "phone"), "Cedar", "Dale")
    expect becomes_true(5s, () => tab.is_visible("About 169 riders for 120 seats, so 49 standing."))
    expect tab.texts(css(".finding h2")) == ["Cedar to Dale"]
    expect tab.texts(css(".figure")) == ["100", "131", "169", "37"]
      and tab.count(css(".results > .alert")) == 0
  })
}

test "the results say what's missing or doubtful, and name stretches that tie"
    with scenarios, test_tabs {
  play(() => {
    (id, admin) = (open_survey(), signed_in("admin"))
    tab = admin.open_tab("/surveys/{id}")
    expect tab.is_visible("Not known yet") and tab.count(css(".stretch.peak")) == 0
    expect tab.is_visible("This shows once riders have been counted.")

    for stop in [0, 3] { enter_count(admin, id, stop, 1) }
    for rider, (from, to) in [(0, 2), (3, 4), (3, 4), (1, 4)] {
      send_reply(id, "{rider}", from, to)
    }

    tab.reload()
    expect tab.texts(css(".finding h2")) == ["Ash to Cedar and Dale to Elm"]
    expect tab.is_visible("At least 1 rider for 120 seats.")
      and tab.is_visible("not counted · 0 off")
    expect tab.has_text(css(".results > .alert"), "There's no head count for Birch and Cedar,")
    expect tab.has_text(css(".results > .alert"), "There are more replies than riders at Dale.")
    expect tab.is_visible("Every station that's been counted has enough replies.")
    tab.click("Trips")
    expect trip_rows(tab)[1] == "Birch not counted 0 0 0 0"
    tab.click("Download CSV")
    expect downloaded_rows(tab).has("Birch,Elm,1,")
  })
}

test "riders with no reply make the stretch where they board the most crowded"
    with scenarios, test_tabs {
  play(() => {
    (id, vi) = (survey_with([100, 0, 0, 500], [(0, 1)]), invited("vi"))
    (tab, list) = (vi.open_tab("/surveys/{id}"), vi.open_tab("/surveys"))
    expect tab.texts(css(".finding h2")) == ["Dale to Elm"]
    expect tab.is_visible("At least 500 riders for 120 seats, so at least 380 standing.")
    expect list.is_visible("At least 500 at the fullest, Dale to Elm")
    summary = results_of(id).summary
    expect summary.stretches.map(it => it.load) == [100, 0, 0, 0] and summary.unallocated == 500

    // They can only be going to the terminus, so nothing is left in doubt.
    expect tab.texts(css(".figure")) == ["100", "0", "0", "0 + 500 surely"]
    expect not tab.screen().contains("may be")

    send_reply(id, "ann", 3, 4)
    wait(3s)
    expect tab.is_visible("About 500 riders for 120 seats, so 380 standing.")
    expect list.is_visible("500 at the fullest, Dale to Elm")
  })
}

test "a partly counted train says \"at least\", until every station but the last has a count"
    with scenarios, test_tabs {
  play(() => {
    (id, admin, vi) = (survey_with([130], [(0, 2)]), signed_in("admin"), invited("vi"))
    study_id = admin.send(Server.studies.add("March", id))
    headlines = [vi.open_tab("/surveys/{id}"), vi.open_tab("/studies/{study_id}")]
    list = vi.open_tab("/surveys")
    for stop in 1..=3 {
      for tab in headlines {
        expect tab.is_visible("At least 130 riders for 120 seats, so at least 10 standing.")
      }

      expect list.is_visible("At least 130 at the fullest, Ash to Cedar")
      enter_count(admin, id, stop, 0)
      wait(3s)
    }

    for tab in headlines {
      expect tab.is_visible("About 130 riders for 120 seats, so 10 standing.")
    }

    expect list.is_visible("130 at the fullest, Ash to Cedar")
  })
}

test "a train with no seats says how many are aboard, and has no seats in its legend"
    with scenarios, test_tabs {
  play(() => {
    (id, admin) = (survey_with([130, 0, 0], [(0, 2)]), signed_in("admin"))
    correct_seats(id, none)
    tab = admin.open_tab("/surveys/{id}")
    expect tab.is_visible("At least 130 riders aboard.")
    expect tab.texts(css(".legend li")) == ["Estimated riders", "Most crowded"]
    enter_count(admin, id, 3, 0)
    wait(3s)
    expect tab.is_visible("About 130 riders aboard.")
  })
}

test "stretches that tie on known riders are named together" with scenarios, test_tabs {
  (at_birch, named, riders) =
    each((50, "Ash to Cedar", 100), (51, "Birch to Cedar", 101), (49, "Ash to Birch", 100))
  play(() => {
    tab = invited("vi").open_tab("/surveys/{survey_with([100, at_birch, 0, 0], [(0, 1), (0, 3)])}")
    expect tab.texts(css(".finding h2")) == [Text(named)]
    expect tab.is_visible("At least {riders} riders for 120 seats.")
  })
}

test "unallocated riders are only known on their first stretch, and can't mark one by themselves"
    with scenarios, test_tabs {
  play(() => {
    id = survey_with([10, 60, 70, 0], [(0, 4)])
    tab = invited("vi").open_tab("/surveys/{id}")
    expect results_of(id).summary.stretches.map(it => it.known) == [10, 70, 80, 10]
    expect tab.texts(css(".finding h2")) == ["Cedar to Dale"]
    expect tab.is_visible("At least 80 riders for 120 seats.")
    expect tab.texts(css(".figure"))
      == ["10", "10 + 60 surely", "10 + 70 surely + up to 60", "10 + up to 130"]

    withdraw_reply(id, "0")
    wait(3s)
    expect tab.is_visible("Not known yet") and tab.count(css(".stretch.peak")) == 0
  })
}

test "the stations that need replies are ranked, each with a link for its riders"
    with scenarios, test_tabs {
  play(() => {
    id = worked_example()
    tab = invited("vi").open_tab("/surveys/{id}")
    expect tab.texts(css(".needs li strong")) == ["Cedar", "Birch", "Ash"]
    expect tab.texts(css(".needs li .badge")) == ["6 more", "3 more", "3 more"]
    expect tab.texts(css(".needs li small"))
      == ["No replies for 60 riders", "2 replies for 45 riders", "7 replies for 100 riders"]
    expect (tab.attribute(css(".needs li:last-child .meter span"), "style") else "").contains(
      " 70%"
    )

    tab.click("Copy the link for Cedar")
    expect (tab.copied() else "").ends_with("/ride/{id}?from=2")
    tab.click("Copy riders' link")
    expect (tab.copied() else "").ends_with("/ride/{id}")
  })
}

test "the table has each station's trips beside its head count, or else its replies"
    with scenarios, test_tabs {
  play(() => {
    tab = invited("vi").open_tab("/surveys/{worked_example()}")
    tab.click("Trips")
    expect tab.texts(css("thead th"))
      == ["From ↓ To →", "Head count", "Unallocated", "Birch", "Cedar", "Dale", "Elm"]
    expect trip_rows(tab)
      == ["Ash 100 0 14 0 57 29", "Birch 45 0 22 23 0", "Cedar 60 60 0 0", "Dale 8 0 8"]
    tab.click("Replies")
    expect trip_rows(tab) == ["Ash 7 1 0 4 2", "Birch 2 1 1 0", "Cedar 0 0 0", "Dale 1 1"]
  })
}

fn trip_rows(tab: BrowserTab) -> List<Text> { tab.texts(css("tbody tr")) }

test "the download has every trip, and the unallocated riders" with scenarios, test_tabs {
  play(() => {
    tab = invited("vi").open_tab("/surveys/{worked_example()}?tab=trips")
    tab.click("Download CSV")
    expect downloaded_rows(tab) == [
      "Boarded at,Got off at,Replies,Estimated riders",
      "Ash,Birch,1,14",
      "Ash,Cedar,0,0",
      "Ash,Dale,4,57",
      "Ash,Elm,2,29",
      "Birch,Cedar,1,22",
      "Birch,Dale,1,23",
      "Birch,Elm,0,0",
      "Cedar,Dale,0,0",
      "Cedar,Elm,0,0",
      "Cedar,(unallocated),0,60",
      "Dale,Elm,1,8",
    ]
  })
}

test "the list of surveys sums each one up" with scenarios, test_tabs {
  play(() => {
    _ = worked_example()
    tab = invited("vi").open_tab("/surveys")
    expect tab.is_visible("At least 169 at the fullest, Cedar to Dale")
    expect tab.is_visible("213 riders · 10 replies · 60 unallocated")
    expect (tab.attribute(css(".profile .peak:nth-child(3)"), "style") else "").contains(" 100%")
  })
}

test "on a phone, a survey's bars take the room that its figures don't need"
    with scenarios, test_tabs {
  set_time_limit(2m)
  play(() => {
    id = worked_example()
    tab = invited("vi").open_tab("/surveys/{id}")
    tab.resize(390, 800)
    expect_bars_fill_chart(tab)

    // With nobody unallocated, the figures are only numbers.
    narrow = tab.bounding_boxes(css(".bars"))[0].width
    send_reply(id, "cy", 2, 3)
    wait(3s)
    expect_bars_fill_chart(tab)
    expect tab.bounding_boxes(css(".bars"))[0].width > narrow + 30.0
    tab.type("Follow riders", "Riders from Ash")
    expect_bars_fill_chart(tab)
  })
}

test "the longest line has all its rows, and fits on a phone" with scenarios, test_tabs {
  set_time_limit(2m)
  play(() => {
    admin = signed_in("admin")
    stops: List<Text> =
      List.filled_by(40, i => "Llanfairpwllgwyngyll International Airport Terminal {i}")
    line_id = add_line(admin, "Long Line", stops)
    id = add_survey(admin, line_id, stops: stops)
    for stop in 0..3 { enter_count(admin, id, stop, 9_999) }
    send_reply(id, "ann", 0, 39)
    study_id = admin.send(Server.studies.add("W".repeat(60), id))

    tab = admin.open_tab("/surveys/{id}?tab=trips")
    tab.resize(360, 740)
    expect trip_rows(tab).size == 39
    expect tab.bounding_boxes(css("tbody tr > :first-child"))[0].width < 180.0  // It's pinned.
    for address in [
      "/surveys/{id}?tab=trips",
      "/surveys/{id}",
      "/surveys/{id}?tab=counts",
      "/surveys/{id}?tab=times",
      "/surveys",
      "/new-survey",
      "/ride/{id}",
      "/studies",
      "/studies/{study_id}",
      "/studies/{study_id}?tab=mornings",
      "/studies/{study_id}?tab=setup",
    ] {
      tab.visit(address)
      expect not tab.overflows_horizontally(css("html"))
    }

    tab.visit("/surveys/{id}")
    expect_bars_fill_chart(tab)
  })
}
