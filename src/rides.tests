import server/scenarios { anonymous, kill, start, wait }
import ./account { signed_in }
import ./lines { add_line }
import ./main { play }
import ./state { a_survey }
import ./surveys { add_survey, open_survey, set_open_as_admin }

pub fn ticket_of(rider: Str) -> Ticket { rider.pad_start(32, '0') }

pub fn send_reply(survey_id: Int, rider: Str, from: Size, to: Size) {
  anonymous().send(Server.rides.reply(survey_id, ticket_of(rider), Journey { from, to }))
}

fn withdraw_reply(survey_id: Int, rider: Str) {
  anonymous().send(Server.rides.withdraw(survey_id, ticket_of(rider)))
}

fn journey_of(survey_id: Int, rider: Str) -> (Size, Size)? {
  anonymous().send(Server.rides.my_journey(survey_id, ticket_of(rider))).map(it => (it.from, it.to))
}

test "a ticket reads, changes and withdraws its own reply, and nobody else's" with scenarios {
  play(() => {
    id = open_survey()
    send_reply(id, "ann", 0, 2)
    expect journey_of(id, "bo") is none
    withdraw_reply(id, "bo")
    send_reply(id, "bo", 1, 3)
    send_reply(id, "bo", 1, 4)
    kill()
    start([])
    expect journey_of(id, "ann") == (0, 2) and journey_of(id, "bo") == (1, 4)
    withdraw_reply(id, "bo")
    expect journey_of(id, "ann") == (0, 2) and journey_of(id, "bo") is none
  })
}

test "a journey has to go forward, between two of the train's stops" with scenarios {
  play(() => {
    id = open_survey()
    expect send_reply(id, "ann", 3, 5) fails e and e.message == "This train doesn't go that far."
    client = anonymous().with_header("idempotency-key", "forged-call")
    for (from, to, is_taken) in [(2, 2, false), (3, 1, false), (-1, 2, false), (3, 4, true)] {
      body = "\{\"survey_id\":{id},\"ticket\":\"{ticket_of("ann")}\",\"journey\":\{\"from\":{from},\"to\":{to}}}"
      _ = client.post("/_calls/rides/reply", body)
      expect (journey_of(id, "ann") is not none) == is_taken
    }
  })
}

test "replies only change while the survey is open" with scenarios {
  play(() => {
    admin = signed_in("admin")
    id = add_survey(admin, add_line(admin), is_open: false)
    expect send_reply(id, "ann", 0, 2) fails e and e.message == "This survey hasn't opened yet."
    set_open_as_admin(id, true)
    wait(72h)  // The train's date passes, which doesn't close it.
    send_reply(id, "ann", 0, 2)
    set_open_as_admin(id, false)
    expect send_reply(id, "ann", 0, 3) fails e and e.message.contains("has closed")
    expect withdraw_reply(id, "ann") fails e and e.message.contains("has closed")
    expect journey_of(id, "ann") == (0, 2)
    expect send_reply(id + 1, "ann", 0, 2) fails e and e.kind is :not_found
  })
}

test "a flood of replies from one address is stopped for a while" with scenarios {
  set_time_limit(2m)
  play(() => {
    (id, flooder) = (open_survey(), anonymous())
    replying = Server.rides.reply(id, ticket_of("mal"), Journey { from: 0, to: 1 })
    for _ in 0..1_000 { flooder.send(replying) }
    expect flooder.send(replying) fails e and e.message.contains("Try again in a few minutes.")
    wait(11m)
    flooder.send(replying)
  })
}

test "a full survey takes no new rider, but lets one change their reply" {
  var db = State {}
  db.surveys.insert(1, a_survey(:open))
  journey = Journey { from: 0, to: 1 }
  for rider in 0..10_000 { save_reply(edit db, 1, ticket_of("{rider}"), journey) }
  expect save_reply(edit db, 1, ticket_of("late"), journey) fails e
    and e.message.contains("all the replies")
  save_reply(edit db, 1, ticket_of("7"), Journey { from: 0, to: 2 })
}
