import calls
import test_tabs { BrowserTab, css, open_tab }
import server/scenarios { anonymous, kill, start, wait }
import ./helpers {
  add_line, add_survey, adding_morning, confirmed, correct_seats, downloaded_rows, enter_count,
  expect_bars_fill_chart, invited, march, march_at_every_stage, picked, recount, results_of,
  send_reply, set_open_as_admin, signed_in, withdraw_reply,
}
import ./main { play }
import ./results
import ./studies

fn found_in(id: Str) -> StudyResults { signed_in("admin").send(Server.study_results.of_study(id)) }

fn loads(summary: results.Summary) -> List<Int> { summary.stretches.map(it => it.load) }

fn wanted(found: Results) -> List<(Int, Int)> { found.needs.map(it => (it.stop, it.more_wanted)) }

fn set_all_aside(id: Int) { _ = confirmed(picked(id, :set_aside, none, "08:00")) }

test "the typical morning spreads the mean counts by all the replies, even after a restart"
    with scenarios {
  play(() => {
    study = march()
    found = invited("vi").send(Server.study_results.of_study(study.id))
    (origins, summary) = (found.typical.origins, found.typical.summary)
    expect origins.map(it => it.counted) == [104, 31, 0, 0] and found.seats == 120
    expect (summary.riders, summary.replies, summary.unallocated) == (135, 6, 0)
    expect origins[0].trips == [0, 26, 26, 0, 52] and origins[1].trips == [0, 0, 0, 15, 16]
    expect loads(summary) == [104, 109, 83, 68] and wanted(found.typical) == [(0, 7), (1, 2)]

    kill()
    start([])
    expect found_in(study.id) == found
    monday = results_of(study.monday).summary
    expect monday.stretches.map(it => it.known) == [100, 140, 0, 0] and monday.unallocated == 40
    expect anonymous().send(Server.study_results.of_study(study.id)) fails e
      and e.kind is :signed_out
  })
}

test "a typical count takes zero as a count, and leaves out a blank" with scenarios {
  play(() => {
    study = march()
    recount(study.tuesday, 1, none, 0)
    expect loads(found_in(study.id).typical.summary) == [104, 98, 72, 62]
    recount(study.tuesday, 1, 0, none)
    recount(study.monday, 1, 40, 46)
    for id in [study.monday, study.tuesday, study.wednesday] { recount(id, 2, 0, none) }
    expect found_in(study.id).typical.origins.map(it => it.counted) == [104, 34, none, 0]
  })
}

test "replies that are set aside or withdrawn leave the pool" with scenarios {
  play(() => {
    study = march()
    set_all_aside(study.tuesday)
    summary = found_in(study.id).typical.summary
    expect (summary.replies, summary.set_aside) == (3, 3) and loads(summary) == [104, 83, 31, 31]

    withdraw_reply(study.wednesday, "cy")
    found = found_in(study.id).typical
    expect loads(found.summary) == [104, 52, 0, 0] and found.origins[1].unallocated == 31
    expect wanted(found) == [(1, 4), (0, 9)]
    set_all_aside(study.monday)
    expect found_in(study.id).typical.summary.set_aside == 4
  })
}

test "the seats are the latest that are given, and an empty morning changes nothing"
    with scenarios {
  play(() => {
    study = march()
    before = found_in(study.id).typical
    correct_seats(study.monday, 60)
    correct_seats(study.wednesday, 80)
    expect found_in(study.id).seats == 80
    correct_seats(study.wednesday, none)
    _ = signed_in("admin").send(adding_morning(study.id, 4))
    expect found_in(study.id).seats == 120 and found_in(study.id).typical == before
    for id in [study.monday, study.tuesday] { correct_seats(id, none) }
    expect found_in(study.id).seats is none
  })
}

test "a study of one morning has that survey's own figures" with scenarios {
  play(() => {
    (study, admin) = (march(), signed_in("admin"))
    admin.send(Server.studies.take_out(study.id, study.tuesday))
    expect loads(found_in(study.id).typical.summary) == [95, 79, 31, 31]
    admin.send(Server.studies.take_out(study.id, study.wednesday))
    expect found_in(study.id).typical == results_of(study.monday)
  })
}

test "there are only more replies than riders where one morning has more" with scenarios {
  play(() => {
    admin = signed_in("admin")
    line_id = add_line(admin)
    (first, second) = (add_survey(admin, line_id, day: 1), add_survey(admin, line_id, day: 2))
    id = admin.send(Server.studies.add("Quiet days", first))
    admin.send(Server.studies.put_in(id, second))
    for (survey, to) in [(first, 1), (second, 4)] {
      for stop, riders in [2, 0, 0, 0] { enter_count(admin, survey, stop, riders) }
      for rider in ["ann", "bo"] { send_reply(survey, rider, 0, to) }
    }

    found = found_in(id).typical
    expect found.origins[0].trips == [0, 1, 0, 0, 1] and found.doubtful.is_empty()
    send_reply(first, "cy", 0, 1)
    expect found_in(id).typical.doubtful == [0]

    // A busy morning doesn't explain a quiet one's replies.
    recount(second, 0, 2, 100)
    expect found_in(id).typical.doubtful == [0]
  })
}

// ## Morning by morning

// The known riders at each morning's fullest, and how many of them stood.
fn peaks(found: StudyResults) -> List<(Int?, Int?)> {
  found.mornings.map(it => (it.peak?.riders, it.peak?.standing))
}

fn busiest(found: StudyResults) -> List<Int> {
  found.mornings.filter(it => it.is_busiest).map(it => it.survey.id)
}

test "each morning spreads its own counts by the pooled replies, and has its own seats"
    with scenarios {
  play(() => {
    study = march()
    found = found_in(study.id)
    expect found.mornings.map(row => row.stretches.map(it => it.load))
      == [[100, 115, 90, 70], [121, 91, 61, 61], [90, 89, 66, 56]]
    expect found.mornings.map(it => (it.riders, it.is_minimum))
      == [(140, false), (121, true), (111, false)]
    expect peaks(found) == [(115, 0), (121, 1), (90, 0)] and busiest(found) == [study.tuesday]
    expect found.stood == Stood { mornings: 1, out_of: 3, is_minimum: false }

    correct_seats(study.monday, 115)
    correct_seats(study.tuesday, 121)
    correct_seats(study.wednesday, none)
    expect peaks(found_in(study.id)) == [(115, 0), (121, 0), (90, none)]
    expect found_in(study.id).stood == Stood { mornings: 0, out_of: 2, is_minimum: true }
    for id in [study.monday, study.tuesday] { correct_seats(id, none) }
    expect found_in(study.id).stood is none
  })
}

test "a morning whose loads are all zero isn't the busiest, whoever is unallocated" with scenarios {
  play(() => {
    (study, admin) = (march(), signed_in("admin"))
    thursday = add_survey(admin, study.line_id, day: 4)
    admin.send(Server.studies.put_in(study.id, thursday))
    enter_count(admin, thursday, 2, 500)
    found = found_in(study.id)
    expect found.mornings[3].peak is none and busiest(found) == [study.tuesday]
    expect found.stood == Stood { mornings: 1, out_of: 3, is_minimum: false }

    // One rider from Ash to Elm joins Cedar's 500.
    enter_count(admin, thursday, 0, 1)
    expect peaks(found_in(study.id))[3] == (501, 381) and busiest(found_in(study.id)) == [thursday]
  })
}

// ## Through the page

fn headline(tab: BrowserTab) -> Text { tab.texts(css(".finding > :not(:first-child)")).join(": ") }

test "a viewer reads a study's typical morning, which has no riders' links"
    with scenarios, test_tabs {
  play(() => {
    tab = invited("vi").open_tab("/surveys")
    tab.click("Studies")
    expect tab.is_visible("No studies yet")
    _ = march()
    wait(3s)
    expect tab.texts(css("article"))
      == ["March 07:42 Ash to Elm · Wood Line 3 mornings, Mar 1, 2027 to Mar 3, 2027"]

    tab.click("March")
    expect headline(tab) == "Birch to Cedar: About 109 riders for 120 seats."
    expect tab.texts(css(".headline dl > div"))
      == ["Riders counted 135", "Replies 6", "Unallocated 0"]
    expect tab.texts(css(".figure")) == ["104", "109", "83", "68"]
    expect tab.texts(css(".needs li")).size == 2 and tab.count(css(".results > .alert")) == 0
    expect tab.texts(css(".needs li strong, .needs .badge")) == ["Ash", "7 more", "Birch", "2 more"]
    expect not tab.screen().contains("link")

    tab.click("Trips")
    expect tab.texts(css("tbody tr"))
      == ["Ash 104 0 26 26 0 52", "Birch 31 0 0 15 16", "Cedar 0 0 0 0", "Dale 0 0 0"]
    tab.click("Download CSV")
    expect downloaded_rows(tab).filter(row => not row.ends_with(",0,0")) == [
      "Boarded at,Got off at,Replies,Estimated riders",
      "Ash,Birch,1,26",
      "Ash,Cedar,1,26",
      "Ash,Elm,2,52",
      "Birch,Dale,1,15",
      "Birch,Elm,1,16",
    ]
  })
}

test "on a phone, the line for the seats is at least half the chart's width from the track"
    with scenarios, test_tabs {
  set_time_limit(2m)
  play(() => {
    tab = invited("vi").open_tab("/studies/{march_at_every_stage().id}")
    tab.resize(390, 800)
    expect_bars_fill_chart(tab)
    (bars, seats) = (tab.bounding_boxes(css(".bars")), tab.bounding_boxes(css(".bars .seats")))
    expect seats[0].x - bars[0].x >= tab.bounding_box(css(".chart")).width / 2.0
  })
}

test "the typical morning follows its surveys on a screen that's open" with scenarios, test_tabs {
  play(() => {
    study = march()
    tab = invited("vi").open_tab("/studies/{study.id}")
    correct_seats(study.wednesday, 80)
    wait(3s)
    expect headline(tab) == "Birch to Cedar: About 109 riders for 80 seats, so 29 standing."

    correct_seats(study.wednesday, none)
    set_all_aside(study.tuesday)
    withdraw_reply(study.wednesday, "cy")
    send_reply(study.monday, "di", 3, 4)
    wait(3s)
    expect headline(tab) == "Ash to Birch: At least 104 riders for 120 seats."
    expect tab.texts(css(".headline dl > div"))
      == ["Riders counted 135", "Replies 3", "Replies set aside 3", "Unallocated 31"]
    expect tab.has_text(css(".results > .alert"), "No reply that counts is from Birch,")
    expect tab.has_text(
      css(".results > .alert"),
      "There are more replies than riders at Dale, in a morning's own survey.",
    )
  })
}

test "a survey links to its studies, which a visitor can't open" with scenarios, test_tabs {
  play(() => {
    study = march()
    _ = signed_in("admin").send(Server.studies.add("Mondays", study.monday))
    tab = invited("vi").open_tab("/surveys/{study.tuesday}")
    expect tab.texts(css(".in-studies a")) == ["March"]
    tab.visit("/surveys/{study.monday}")
    expect tab.texts(css(".in-studies a")) == ["March", "Mondays"]
    expect headline(tab)
      == "Birch to Cedar: At least 140 riders for 120 seats, so at least 20 standing."
    tab.click("Mondays")
    expect tab.is_visible("07:42 Ash to Elm · Wood Line · 1 morning, Mar 1, 2027")

    for address in [Text("/studies"), "/studies/{study.id}", "/studies/none"] {
      expect open_tab(address, browser: "phone").is_visible("Team sign-in")
    }
  })
}

fn open_mornings(id: Str) -> BrowserTab { invited("vi").open_tab("/studies/{id}?tab=mornings") }

// Each row's cells, with a bar between them.
fn morning_rows(tab: BrowserTab) -> List<Text> {
  wait(3s)
  tab.texts(css(".mornings tbody td, .mornings tbody th")).chunks(7).map(cells => cells.join("|"))
}

fn how_often(tab: BrowserTab) -> Text { tab.texts(css(".mornings h2")).join("") }

test "each morning has a row that links to its survey, and a row in the download for each stretch"
    with scenarios, test_tabs {
  play(() => {
    study = march()
    tab = open_mornings(study.id)
    expect morning_rows(tab) == [
      "Mon, Mar 1, 2027|140|Birch to Cedar|About 115|120|None|",
      "Tue, Mar 2, 2027 Busiest|121|Ash to Birch|At least 121|120|At least 1|Birch not counted.",
      "Wed, Mar 3, 2027|111|Ash to Birch|About 90|120|None|",
    ]

    expect how_often(tab) == "Riders stood on 1 of 3 mornings"
    expect tab.screen().contains("own head counts by the pooled replies")
    tab.click("Download CSV")
    expect downloaded_rows(tab) == [
      "Date,From,To,Load,Known riders,Seats",
      "2027-03-01,Ash,Birch,100,100,120",
      "2027-03-01,Birch,Cedar,115,115,120",
      "2027-03-01,Cedar,Dale,90,90,120",
      "2027-03-01,Dale,Elm,70,70,120",
      "2027-03-02,Ash,Birch,121,121,120",
      "2027-03-02,Birch,Cedar,91,91,120",
      "2027-03-02,Cedar,Dale,61,61,120",
      "2027-03-02,Dale,Elm,61,61,120",
      "2027-03-03,Ash,Birch,90,90,120",
      "2027-03-03,Birch,Cedar,89,89,120",
      "2027-03-03,Cedar,Dale,66,66,120",
      "2027-03-03,Dale,Elm,56,56,120",
    ]

    tab.click("Tue, Mar 2, 2027")
    expect tab.address().ends_with("/surveys/{study.tuesday}")
  })
}

test "each download is named for its survey or study, and begins with a byte order mark"
    with scenarios, test_tabs {
  play(() => {
    (study, vi) = (march(), invited("vi"))
    (address, name): (Text, Text) = each(
      ("/surveys/{study.monday}?tab=trips", "trips-2027-03-01-survey-3.csv"),
      ("/studies/{study.id}?tab=trips", "trips-study-March.csv"),
      ("/studies/{study.id}?tab=mornings", "mornings-study-March.csv"),
    )

    tab = vi.open_tab(address)
    tab.click("Download CSV")
    expect tab.downloads().map(file => copy file.name) == [name]
    expect tab.downloads()[0].text().starts_with("\u{feff}")
  })
}

test "the rows follow staff's counts, and mornings that tie are all the busiest"
    with scenarios, test_tabs {
  play(() => {
    study = march()
    tab = open_mornings(study.id)
    recount(study.tuesday, 1, none, 0)
    expect morning_rows(tab)[1]
      == "Tue, Mar 2, 2027 Busiest|121|Ash to Birch|About 121|120|About 1|"
    tab.click("Typical morning")
    expect headline(tab) == "Ash to Birch: About 104 riders for 120 seats."

    tab.click("Morning by morning")
    recount(study.tuesday, 1, 0, none)
    recount(study.monday, 1, 40, 46)
    expect morning_rows(tab)[0]
      == "Mon, Mar 1, 2027 Busiest|146|Birch to Cedar|About 121|120|About 1|"
    expect morning_rows(tab).map(row => row.contains("Busiest")) == [true, true, false]
    expect how_often(tab) == "Riders stood on 2 of 3 mornings"
  })
}

test "a row names the stations whose riders are unallocated, and they may have stood"
    with scenarios, test_tabs {
  play(() => {
    study = march()
    set_all_aside(study.tuesday)
    withdraw_reply(study.wednesday, "cy")
    tab = open_mornings(study.id)
    expect morning_rows(tab)[0]
      == "Mon, Mar 1, 2027|140|Ash to Birch|At least 100|120|None known|Riders from Birch unallocated."
    expect how_often(tab) == "Riders stood on at least 1 of 3 mornings"
    tab.click("Download CSV")
    expect downloaded_rows(tab).has("2027-03-01,Birch,Cedar,50,90,120")
  })
}

test "a morning with no seats or no counts isn't among those that riders may have stood on"
    with scenarios, test_tabs {
  play(() => {
    study = march()
    tab = open_mornings(study.id)
    _ = signed_in("admin").send(adding_morning(study.id, 4))
    expect morning_rows(tab)[3] == "Thu, Mar 4, 2027||Not known yet||120||No head counts."
    expect how_often(tab) == "Riders stood on 1 of 3 mornings"

    correct_seats(study.wednesday, 80)
    expect morning_rows(tab)[2] == "Wed, Mar 3, 2027|111|Ash to Birch|About 90|80|About 10|"
    expect how_often(tab) == "Riders stood on 2 of 3 mornings"
    correct_seats(study.wednesday, none)
    expect morning_rows(tab)[2] == "Wed, Mar 3, 2027|111|Ash to Birch|About 90|Not given||"
    expect how_often(tab) == "Riders stood on 1 of 2 mornings"

    tab.click("Download CSV")
    expect downloaded_rows(tab)[12..14]
      == ["2027-03-03,Dale,Elm,56,56,", "2027-03-04,Ash,Birch,,,120"]
    for id in [study.monday, study.tuesday] { correct_seats(id, none) }
    expect morning_rows(tab).size == 4 and not tab.screen().contains("Riders stood")
  })
}

test "a morning's riders counted are blank until a station has a count, even of zero"
    with scenarios, test_tabs {
  play(() => {
    study = march_at_every_stage()
    (tab, thursday) = (open_mornings(study.id), found_in(study.id).mornings[3].survey.id)
    expect riders_counted(tab) == ["140", "121", "111", ""]
    set_open_as_admin(thursday, true)
    for stop in 0..4 {
      recount(thursday, stop, none, 0)
      expect riders_counted(tab) == ["140", "121", "111", "0"]
    }
  })
}

fn riders_counted(tab: BrowserTab) -> List<Text> {
  morning_rows(tab).map(row => Text(row.split('|').list()[1]))
}
