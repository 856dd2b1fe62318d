import tasks
import test_tabs { BrowserTab, css, open_blank_tab, role }
import server/scenarios { anonymous, kill, move_clock, start, wait }
import ./helpers {
  add_line, add_survey, ask_to, at, confirmed, downloaded_rows, invited, journey_of, open_survey,
  picked, results_of, send_reply, set_clock, set_open_as_admin, sign_in_by_form, signed_in,
  survey_with, ticket_of, withdraw_reply,
}
import ./main { play, play_with }
import ./rides { Journey }

fn minutes_of(id: Int) -> List<Minute> { signed_in("admin").send(Server.moderation.by_minute(id)) }

// From Ash, one rider replies to each of the other stations, on either side of two minutes.
fn reply_around_two_minutes(id: Int) {
  for to, clock in ["08:00:59", "08:01:00", "08:02:59", "08:03:00"] {
    set_clock(clock)
    send_reply(id, "{to + 1}", 0, to + 1)
  }
}

test "a reply is listed once, in the minute when it was last sent" with scenarios {
  play(() => {
    (id, admin) = (open_survey(), signed_in("admin"))
    expect minutes_of(id).is_empty()
    reply_around_two_minutes(id)
    send_reply(id, "1", 0, 1)
    withdraw_reply(id, "3")
    send_reply(add_survey(admin, add_line(admin, "Other Line")), "2", 0, 1)
    kill()
    start([])
    expect minutes_of(id)
      == [Minute { start: at("08:01"), replies: 1 }, Minute { start: at("08:03"), replies: 2 }]
  })
}

// The trips from Ash to each of the other stations, and the number of replies that are set aside.
fn trips_and_set_aside(id: Int) -> (List<Size>, Int) {
  found = results_of(id)
  (copy found.origins[0].trips[1..], found.summary.set_aside)
}

test "a flood is set aside, and can only be put back while there's room" with scenarios {
  set_time_limit(5m)
  play_with(["STET_BEHIND_PROXY=http", "HOSTS=localhost"], () => {
    id = survey_with([300], [])
    set_clock("07:50")
    for rider in 0..30 { send_reply(id, "{rider}", 0, 4) }
    for network in 0..11 {
      set_clock(if network < 6 { "09:00" } else { "09:01" })
      flooder = anonymous().with_header("x-forwarded-for", "10.0.1.{network + 1}")
      for rider in network..9_970 by 11 {
        flooder.send(Server.rides.reply(id, ticket_of("mal{rider}"), Journey { from: 0, to: 1 }))
      }
    }

    set_clock("09:10")
    expect trips_and_set_aside(id) == ([299, 0, 0, 1], 0)
    expect send_reply(id, "new", 0, 4) fails e and e.message.contains("all the replies")
    batch = picked(id, :set_aside, "09:00", "09:01")
    expect batch.replies == 9_970 and confirmed(batch) == 9_970
    expect trips_and_set_aside(id) == ([0, 0, 0, 300], 9_970)
    expect results_of(id).summary.replies == 30 and results_of(id).needs.is_empty()
    send_reply(id, "new", 0, 4)

    (before, back) = (results_of(id), picked(id, :put_back, "09:00", "09:01"))
    expect confirmed(back) fails e and e.message.contains("More than 10,000")
    expect results_of(id) == before
    withdraw_reply(id, "new")
    expect confirmed(back) == 9_970 and trips_and_set_aside(id) == ([299, 0, 0, 1], 0)
  })
}

test "a span includes both its minutes, and a rider can still read and replace a reply in it"
    with scenarios {
  play(() => {
    id = survey_with([10], [])
    reply_around_two_minutes(id)
    batch = picked(id, :set_aside, "08:01", "08:02")
    expect batch.replies == 2 and confirmed(batch) == 2
    expect trips_and_set_aside(id) == ([5, 0, 0, 5], 2)
    kill()
    start([])
    expect trips_and_set_aside(id) == ([5, 0, 0, 5], 2)
    expect minutes_of(id).map(it => (it.replies, it.set_aside)) == [(1, 0), (1, 1), (1, 1), (1, 0)]

    expect journey_of(id, "2") == (0, 2)
    set_clock("08:10")
    send_reply(id, "2", 0, 4)
    expect trips_and_set_aside(id) == ([3, 0, 0, 7], 1)
    expect confirmed(picked(id, :put_back, "08:01", "08:02")) == 1
    expect trips_and_set_aside(id) == ([2, 0, 3, 5], 0)
  })
}

test "only a planner moves replies, in a span that runs forward, and in one open survey"
    with scenarios {
  play(() => {
    (id, admin, pat) = (survey_with([40], []), signed_in("admin"), invited("pat", :planner))
    other = add_survey(admin, add_line(admin, "Other Line"))
    outsiders = [anonymous(), invited("vi"), invited("sam", :staff)]
    set_clock("08:00")
    for survey in [id, other] { send_reply(survey, "ann", 0, 2) }

    for act in Act.all {
      (batch, before) = (picked(id, act, "08:00", "08:00"), results_of(id))
      for i, outsider in outsiders {
        statuses = [
          outsider.post_call(Server.moderation.by_minute(id)).status(),
          outsider.post_call(Server.moderation.pick(id, act, at("08:00"), at("08:00"))).status(),
          outsider.post_call(Server.moderation.confirm(batch)).status(),
        ]

        expect statuses.all(status => status == (if i == 0 { 401 } else { 403 }))
      }

      backward = "The last minute can't be before the first."
      expect picked(id, act, "08:01", "08:00") fails e and e.message == backward
      expect confirmed(Batch { ..batch, first: at("08:01") }) fails e and e.message == backward
      set_open_as_admin(id, false)
      expect pat.send(Server.moderation.confirm(batch)) fails e and e.message.contains("isn't open")
      expect results_of(id) == before

      set_open_as_admin(id, true)
      expect pat.send(Server.moderation.confirm(batch)) == 1
      found = results_of(id)
      expect (found.summary.unallocated, found.needs[0].more_wanted)
        == (if act is :set_aside { (40, 4) } else { (0, 3) })
      expect results_of(other).summary.replies == 1 and results_of(other).summary.set_aside == 0
    }
  })
}

test "a flood can't hold up a confirmation, and replies that arrive later are left alone"
    with scenarios {
  play(() => {
    id = survey_with([10], [])
    set_clock("08:00:10")
    for rider in ["ann", "bo", "cy"] { send_reply(id, rider, 0, 1) }
    batch = picked(id, :set_aside, "08:00", "08:30")

    set_clock("08:00:20")
    withdraw_reply(id, "ann")
    for rider in ["bo", "di"] { send_reply(id, rider, 0, 4) }
    expect batch.replies == 3 and confirmed(batch) == 1
    send_reply(id, "ed", 0, 4)
    expect minutes_of(id) == [Minute { start: at("08:00"), replies: 4, set_aside: 1 }]
    expect trips_and_set_aside(id) == ([0, 0, 0, 10], 1)
  })
}

test "a confirmation is refused if a colleague has made it larger" with scenarios {
  play(() => {
    id = survey_with([10], [])
    reply_around_two_minutes(id)
    _ = confirmed(picked(id, :set_aside, "08:02", "08:02"))
    batch = picked(id, :put_back, "08:00", "08:03")
    _ = confirmed(picked(id, :set_aside, "08:01", "08:01"))
    expect confirmed(batch) fails e
      and e.message.contains("more replies to move than you were told")
    expect trips_and_set_aside(id) == ([5, 0, 0, 5], 2)
  })
}

test "two planners and some riders who act at once lose nothing" with scenarios {
  play(() => {
    id = survey_with([10], [])
    planners = [signed_in("admin"), invited("pat", :planner)]
    reply_around_two_minutes(id)
    confirming = Server.moderation.confirm(picked(id, :set_aside, "08:00", "08:59"))
    set_clock("08:05")
    calls = [
      Server.rides.reply(id, ticket_of("1"), Journey { from: 0, to: 4 }),
      Server.rides.reply(id, ticket_of("new"), Journey { from: 0, to: 4 }),
      Server.rides.withdraw(id, ticket_of("2")),
    ]

    order = each(0..5)
    statuses = simulate(only: [], () => tasks.map_index(5, i => {
      turn = (i + order) % 5
      if turn < 2 { return planners[turn].post_call(confirming).status() }
      anonymous().post_call(calls[turn - 2]).status()
    }))

    expect statuses.all(status => status == 200)
    expect results_of(id).origins[0].replies == [0, 0, 0, 0, 2]
    expect trips_and_set_aside(id) == ([0, 0, 0, 10], 2)
    expect journey_of(id, "3") == (0, 3) and journey_of(id, "4") == (0, 4)
  })
}

// ## Through the page

fn minute_rows(tab: BrowserTab) -> List<Text> {
  tab.texts(css("tbody tr")).map(row => row.replace("Mar 2, 2027, ", "").replace(" First Last", ""))
}

test "a planner picks a span, is told how many replies it has, and confirms"
    with scenarios, test_tabs {
  play(() => {
    (id, pat, vi) = (survey_with([10], []), invited("pat", :planner), invited("vi"))
    reply_around_two_minutes(id)
    send_reply(id, "ann", 0, 4)
    (tab, watching) = (pat.open_tab("/surveys/{id}"), vi.open_tab("/surveys/{id}"))
    tab.click("Reply times")
    expect minute_rows(tab) == ["8:00 AM 1 0", "8:01 AM 1 0", "8:02 AM 1 0", "8:03 AM 2 0"]
    expect not tab.screen().contains("always count")

    tab.click("First minute: Mar 2, 2027, 8:01 AM")
    tab.click("Last minute: Mar 2, 2027, 8:03 AM")
    tab.click("Set aside…")
    expect tab.is_visible("Set aside 4 replies?")
    tab.click("Cancel")
    expect results_of(id).summary.set_aside == 0
    for other_tab in ["Results", "Reply times"] { tab.click(other_tab) }  // The span stays.
    tab.click("Set aside…")
    tab.click(css("dialog button", text: "Set aside"))
    expect tab.is_visible("4 replies were set aside.")
    expect minute_rows(tab) == ["8:00 AM 1 0", "8:01 AM 1 1", "8:02 AM 1 1", "8:03 AM 2 2"]

    ask_to(tab, "Put back", "08:02", "08:02")
    expect tab.is_visible("Put back 1 reply?")
    tab.click("Put back")
    wait(3s)
    expect watching.texts(css(".headline dl > div"))
      == ["Riders counted 10", "Replies 2", "Replies set aside 3", "Unallocated 0"]
    watching.click("Trips")
    watching.click("Download CSV")
    expect downloaded_rows(watching)[1..5]
      == ["Ash,Birch,1,5", "Ash,Cedar,0,0", "Ash,Dale,1,5", "Ash,Elm,0,0"]
    watching.visit("/surveys")
    expect watching.is_visible("10 riders · 2 replies · 3 set aside")
  })
}

test "the page says why a span can't be moved" with scenarios, test_tabs {
  play(() => {
    id = survey_with([40], [])
    tab = signed_in("admin").open_tab("/surveys/{id}?tab=times")
    expect tab.is_visible("No replies to list.") and tab.is_disabled("Set aside…")
    set_clock("08:00")
    send_reply(id, "ann", 0, 2)
    ask_to(tab, "Set aside", "08:01", "08:00")
    expect tab.is_visible("The last minute can't be before the first.")
    ask_to(tab, "Put back", "08:00", "08:00")
    expect tab.is_visible("Those minutes have no replies to be put back.")

    tab.click("Close survey")
    expect not tab.is_visible("Set aside…") and tab.screen().contains("isn't open")
    tab.click("Reopen survey")
    ask_to(tab, "Set aside", "08:00", "08:00")
    tab.click(css("dialog button", text: "Set aside"))
    tab.click("Results")
    expect tab.has_text(
      css(".results > .alert"),
      "No reply that counts is from Ash, which leaves 40 riders unallocated.",
    )
    expect tab.texts(css(".needs li .badge")) == ["4 more"]
  })
}

fn times_tab_in(zone: Str, id: Int) -> BrowserTab {
  tab = open_blank_tab()
  tab.set_time_zone(zone)
  tab.visit("/surveys/{id}?tab=times")
  sign_in_by_form(tab, "admin", "a-password")
  tab
}

test "minutes are shown and typed in the planner's time zone" with scenarios, test_tabs {
  play(() => {
    id = survey_with([10], [])
    reply_around_two_minutes(id)
    tab = times_tab_in("Asia/Kolkata", id)
    ask_to(tab, "Set aside", "13:31", "13:32")
    tab.click(css("dialog button", text: "Set aside"))
    expect minute_rows(tab) == ["1:30 PM 1 0", "1:31 PM 1 1", "1:32 PM 1 1", "1:33 PM 1 0"]
  })
}

test "a minute that comes twice as the clocks go back can be picked from its row"
    with scenarios, test_tabs {
  play(() => {
    id = survey_with([10], [])
    set_clock("15:30")
    move_clock(24h * 32)  // It's 02:30 on April 4 in Sydney, and will be again in an hour.
    send_reply(id, "ann", 0, 1)
    move_clock(1h)
    send_reply(id, "bo", 0, 4)
    tab = times_tab_in("Australia/Sydney", id)
    expect minute_rows(tab) == ["Apr 4, 2027, 2:30 AM 1 0", "Apr 4, 2027, 2:30 AM 1 0"]
    for end in ["First", "Last"] { tab.click(css("tbody tr:last-child button", text: end)) }
    tab.click("Set aside…")
    tab.click(css("dialog button", text: "Set aside"))
    expect trips_and_set_aside(id) == ([10, 0, 0, 0], 1)
  })
}

test "staff aren't offered the reply times, even by a link" with scenarios, test_tabs {
  play(() => {
    tab = invited("sam", :staff).open_tab("/surveys/{open_survey()}?tab=times")
    expect tab.texts(role(:tab)) == ["Results", "Trips", "Head counts"]
    expect tab.is_visible("Not known yet")
  })
}
