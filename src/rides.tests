import test_tabs { BrowserTab, css, open_blank_tab, open_tab }
import server/scenarios { anonymous, checkpoint, count_writes_containing, kill, start, wait }
import ./helpers {
  add_line, add_survey, id_of, invited, journey_of, open_survey, reply_by_form, send_into_tunnel,
  send_reply, set_open_as_admin, signed_in, ticket_of, withdraw_reply,
}
import ./main { play }
import ./people
import ./state { a_survey, empty_state }

test "a ticket reads, changes and withdraws its own reply, and nobody else's" with scenarios {
  play(() => {
    id = open_survey()
    send_reply(id, "ann", 0, 2)
    expect journey_of(id, "bo") is none
    withdraw_reply(id, "bo")
    send_reply(id, "bo", 1, 3)
    send_reply(id, "bo", 1, 4)
    kill()
    start([])
    expect journey_of(id, "ann") == (0, 2) and journey_of(id, "bo") == (1, 4)
    withdraw_reply(id, "bo")
    expect journey_of(id, "ann") == (0, 2) and journey_of(id, "bo") is none
  })
}

test "a ticket is never written to the disk or the log" with scenarios, test_tabs {
  play(() => {
    (id, since) = (open_survey(), checkpoint())
    send_reply(id, "ann", 0, 2)
    expect journey_of(id, "ann") == (0, 2)
    withdraw_reply(id, "ann")

    // An open page sends it too, each time it asks for changes.
    tab = open_blank_tab()
    tab.store(:device, "ticket-{id}", "\"{ticket_of("ann")}\"")
    tab.visit("/ride/{id}")
    send_reply(id, "ann", 1, 3)
    wait(1m)
    expect tab.is_visible("Birch to Dale")
    expect count_writes_containing("Wood Line") > 0  // So it would find a text that was saved.
    expect count_writes_containing(ticket_of("ann")) == 0
    expect since.places_reached(ticket_of("ann")).is_empty()
  })
}

test "a journey has to go forward, between two of the train's stops" with scenarios {
  play(() => {
    id = open_survey()
    expect send_reply(id, "ann", 3, 5) fails e and e.message == "This train doesn't go that far."
    client = anonymous().with_header("idempotency-key", "forged-call")
    for (from, to, is_taken) in [(2, 2, false), (3, 1, false), (-1, 2, false), (3, 4, true)] {
      body = "\{\"survey_id\":{id},\"ticket\":\"{ticket_of("ann")}\",\"journey\":\{\"from\":{from},\"to\":{to}}}"
      _ = client.post("/_calls/rides/reply", body)
      expect (journey_of(id, "ann") is not none) == is_taken
    }
  })
}

test "replies only change while the survey is open" with scenarios {
  play(() => {
    admin = signed_in("admin")
    id = add_survey(admin, add_line(admin), is_open: false)
    expect send_reply(id, "ann", 0, 2) fails e and e.message == "This survey hasn't opened yet."
    set_open_as_admin(id, true)
    wait(72h)  // The train's date passes, which doesn't close it.
    send_reply(id, "ann", 0, 2)
    set_open_as_admin(id, false)
    expect send_reply(id, "ann", 0, 3) fails e and e.message.contains("has closed")
    expect withdraw_reply(id, "ann") fails e and e.message.contains("has closed")
    expect journey_of(id, "ann") == (0, 2)
    expect send_reply(id + 1, "ann", 0, 2) fails e and e.kind is :not_found
  })
}

test "a flood of replies from one address is stopped for a while" with scenarios {
  set_time_limit(2m)
  play(() => {
    (id, flooder) = (open_survey(), anonymous())
    replying = Server.rides.reply(id, ticket_of("mal"), Journey { from: 0, to: 1 })
    for _ in 0..1_000 { flooder.send(replying) }
    expect flooder.send(replying) fails e and e.message.contains("Try again in a few minutes.")
    wait(11m)
    flooder.send(replying)
  })
}

test "a flood of withdrawals from one address is stopped for a while" with scenarios {
  set_time_limit(2m)
  play(() => {
    id = open_survey()
    for _ in 0..1_000 { withdraw_reply(id, "mal") }
    expect withdraw_reply(id, "mal") fails e and e.message.contains("Try again in a few minutes.")
    wait(11m)
    withdraw_reply(id, "mal")
  })
}

test "a full survey takes no new rider, but lets one change their reply" {
  var db = empty_state()
  db.surveys.insert(1, a_survey(:open))
  (journey, now) = (Journey { from: 0, to: 1 }, Moment.epoch())
  for rider in 0..10_000 { reply(edit db, now, 1, ticket_of("{rider}"), journey) }
  expect reply(edit db, now, 1, ticket_of("late"), journey) fails calls.CallError(e)
    and e.message.contains("all the replies")
  reply(edit db, now, 1, ticket_of("7"), Journey { from: 0, to: 2 })
}

// ## Through the page

test "a rider picks an open train, replies, changes their reply and withdraws it"
    with scenarios, test_tabs {
  play(() => {
    tab = open_tab("/")
    expect tab.has_text(css("main"), "No train is being surveyed")
    admin = signed_in("admin")
    line_id = add_line(admin)
    _ = (
      add_survey(admin, line_id, "08:10"),
      add_survey(admin, line_id),
      add_survey(admin, line_id, "09:00", is_open: false),
    )
    tab.reload()
    expect tab.texts(css("article a")) == ["08:10 Ash to Elm", "07:42 Ash to Elm"]

    tab.click("07:42 Ash to Elm")
    reply_by_form(tab, "Birch", "Dale")
    tab.reload()
    expect tab.is_visible("Birch to Dale")
      and tab.texts(css(".receipt li")) == ["Birch", "Cedar", "Dale"]

    tab.click("Change")
    expect tab.is_checked("Boarded at Birch") and tab.is_checked("Got off at Dale")
    tab.click("Got off at Elm")
    tab.click("Send")
    expect tab.texts(css(".receipt .journey")) == ["Birch to Elm"]

    tab.click("Withdraw")
    tab.reload()
    expect tab.is_visible("Mark where you boarded.")
  })
}

test "the form can't send a journey that goes backward" with scenarios, test_tabs {
  play(() => {
    tab = open_tab("/ride/{open_survey()}")
    tab.click("Got off at Cedar")
    tab.click("Boarded at Cedar")
    expect tab.is_disabled("Send") and tab.is_visible("Now mark where you got off.")
    expect tab.is_disabled("Got off at Cedar") and tab.is_enabled("Got off at Dale")
  })
}

test "a station's link marks where the rider boarded, unless nobody boards there"
    with scenarios, test_tabs {
  play(() => {
    id = open_survey()
    expect open_tab("/ride/{id}?from=3").is_checked("Boarded at Dale")
    expect open_tab("/ride/{id}?from=4").is_visible("Mark where you boarded.")
  })
}

test "a journey isn't shown in another browser, or once the device is handed over"
    with scenarios, test_tabs {
  play(() => {
    address = "/ride/{open_survey()}"
    tab = open_tab(address)
    reply_by_form(tab, "Birch", "Dale")
    expect open_tab(address).is_visible("Birch to Dale")
    expect open_tab(address, browser: "phone").is_visible("Mark where you boarded.")
    tab.click("Reply for another rider")
    tab.click("Start")
    tab.reload()
    expect tab.is_visible("Mark where you boarded.")
  })
}

test "handing a device over for one train keeps its owner's reply for another"
    with scenarios, test_tabs {
  play(() => {
    admin = signed_in("admin")
    line_id = add_line(admin)
    (early, late) = (add_survey(admin, line_id), add_survey(admin, line_id, "08:10"))
    tab = open_tab("/ride/{early}")
    reply_by_form(tab, "Ash", "Dale")
    tab.visit("/ride/{late}")
    reply_by_form(tab, "Birch", "Cedar")
    tab.click("Reply for another rider")
    tab.click("Start")
    tab.visit("/ride/{early}")
    expect tab.is_visible("Ash to Dale")
  })
}

test "a rider can reply from a browser that stores nothing" with scenarios, test_tabs {
  play(() => {
    (id, tab) = (open_survey(), open_blank_tab())
    tab.set_storage_full(true)
    tab.visit("/ride/{id}")
    reply_by_form(tab, "Ash", "Elm")
    expect tab.is_visible("Thank you. Your journey is in.")
  })
}

test "a rider gets no form until a survey opens, and can only read their reply once it closes"
    with scenarios, test_tabs {
  play(() => {
    admin = signed_in("admin")
    id = add_survey(admin, add_line(admin), is_open: false)
    tab = open_tab("/ride/{id}")
    expect tab.is_visible(
      "This survey hasn't opened yet. Please come back when you've made the trip."
    )
    expect tab.count(css("form")) == 0

    set_open_as_admin(id, true)
    wait(3s)
    reply_by_form(tab, "Birch", "Dale")
    expect tab.is_visible("Change") and tab.is_visible("Withdraw")
    set_open_as_admin(id, false)
    wait(3s)
    expect tab.texts(css(".journey")) == ["Birch to Dale"]
    expect tab.is_visible("This survey has closed, so your reply can't be changed.")
    expect not tab.is_visible("Change") and not tab.is_visible("Withdraw")
  })
}

test "a rider is told if the survey closed while their page was open" with scenarios, test_tabs {
  play(() => {
    id = open_survey()
    tab = open_tab("/ride/{id}")
    set_open_as_admin(id, false)
    reply_by_form(tab, "Ash", "Elm")
    expect tab.is_visible("This survey has closed. Thank you to everyone who replied.")
    expect tab.has_text(css("body"), "its replies can't change any more")
  })
}

test "a rider's page still follows its train once their team session has ended"
    with scenarios, test_tabs {
  play(() => {
    (id, sam) = (open_survey(), invited("sam", :staff))
    tab = sam.open_tab("/ride/{id}")
    signed_in("admin").send(Server.people.set_disabled(id_of("sam"), true))
    wait(1m)
    set_open_as_admin(id, false)
    wait(3s)
    expect not tab.is_visible("Your session has ended.")
    expect tab.is_visible("This survey has closed. Thank you to everyone who replied.")
  })
}

// The page may stop the first press, if it can't tell what became of an earlier one.
fn insist_on_sending(tab: BrowserTab) {
  for _ in 0..2 {
    if tab.is_visible("Send") { tab.click("Send") }
    wait(2s)
  }
}

test "a reply that was held up in a tunnel doesn't replace a later one" with scenarios, test_tabs {
  play(() => {
    tab = open_tab("/ride/{open_survey()}")
    tab.click("Boarded at Ash")
    tab.click("Got off at Birch")
    send_into_tunnel(tab, "Send")
    tab.click("Got off at Elm")
    insist_on_sending(tab)
    expect tab.texts(css(".journey")) == ["Ash to Elm"]
    wait(1m)
    tab.reload()
    expect tab.texts(css(".journey")) == ["Ash to Elm"]
  })
}
