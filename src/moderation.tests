import tasks
import time
import server/scenarios { anonymous, checkpoint, kill, move_clock, start }
import ./account { joined, signed_in }
import ./lines { add_line }
import ./main { play }
import ./people { invited }
import ./results { results_of, survey_with }
import ./rides { Journey, journey_of, send_reply, ticket_of, withdraw_reply }
import ./surveys { add_survey, open_survey, set_open_as_admin }

// A time on the morning after a scene starts, in UTC, as in "08:01" or "08:00:59".
fn at(clock: Str) -> Moment {
  seconds = if clock.size == 5 { ":00" } else { "" }
  time.parse("2027-03-02T{clock}{seconds}Z") else panic("that isn't a time")
}

fn set_clock(clock: Str) { move_clock(at(clock) - Moment.from_ms(checkpoint().at)) }

fn minutes_of(id: Int) -> List<Minute> { signed_in("admin").send(Server.moderation.by_minute(id)) }

// From Ash, one rider replies to each of the other stations, on either side of two minutes.
fn reply_around_two_minutes(id: Int) {
  for to, clock in ["08:00:59", "08:01:00", "08:02:59", "08:03:00"] {
    set_clock(clock)
    send_reply(id, "{to + 1}", 0, to + 1)
  }
}

test "a reply is listed once, in the minute when it was last sent" with scenarios {
  play(() => {
    (id, admin) = (open_survey(), signed_in("admin"))
    expect minutes_of(id).is_empty()
    reply_around_two_minutes(id)
    send_reply(id, "1", 0, 1)
    withdraw_reply(id, "3")
    send_reply(add_survey(admin, add_line(admin, "Other Line")), "2", 0, 1)
    kill()
    start([])
    expect minutes_of(id)
      == [Minute { start: at("08:01"), replies: 1 }, Minute { start: at("08:03"), replies: 2 }]
  })
}

fn picked(id: Int, act: Act, first: Str, last: Str) -> Batch {
  signed_in("admin").send(Server.moderation.pick(id, act, at(first), at(last)))
}

fn confirmed(batch: Batch) -> Int { signed_in("admin").send(Server.moderation.confirm(batch)) }

// The trips from Ash to each of the other stations, and the number of replies that are set aside.
fn trips_and_set_aside(id: Int) -> (List<Size>, Int) {
  found = results_of(id)
  (copy found.origins[0].trips[1..], found.summary.set_aside)
}

test "a span includes both its minutes, and a rider can still read and replace a reply in it"
    with scenarios {
  play(() => {
    id = survey_with([10], [])
    reply_around_two_minutes(id)
    batch = picked(id, :set_aside, "08:01", "08:02")
    expect batch.replies == 2 and confirmed(batch) == 2
    expect trips_and_set_aside(id) == ([5, 0, 0, 5], 2)
    kill()
    start([])
    expect trips_and_set_aside(id) == ([5, 0, 0, 5], 2)
    expect minutes_of(id).map(it => (it.replies, it.set_aside)) == [(1, 0), (1, 1), (1, 1), (1, 0)]

    expect journey_of(id, "2") == (0, 2)
    set_clock("08:10")
    send_reply(id, "2", 0, 4)
    expect trips_and_set_aside(id) == ([3, 0, 0, 7], 1)
    expect confirmed(picked(id, :put_back, "08:01", "08:02")) == 1
    expect trips_and_set_aside(id) == ([2, 0, 3, 5], 0)
  })
}

test "only a planner moves replies, in a span that runs forward, and in one open survey"
    with scenarios {
  play(() => {
    (id, admin, (pat, _)) = (survey_with([40], []), signed_in("admin"), invited("pat", :planner))
    other = add_survey(admin, add_line(admin, "Other Line"))
    outsiders = [anonymous(), joined("vi"), invited("sam", :staff).0]
    set_clock("08:00")
    for survey in [id, other] { send_reply(survey, "ann", 0, 2) }

    for act in Act.all {
      (batch, before) = (picked(id, act, "08:00", "08:00"), results_of(id))
      for i, outsider in outsiders {
        statuses = [
          outsider.post_call(Server.moderation.by_minute(id)).status(),
          outsider.post_call(Server.moderation.pick(id, act, at("08:00"), at("08:00"))).status(),
          outsider.post_call(Server.moderation.confirm(batch)).status(),
        ]

        expect statuses.all(status => status == (if i == 0 { 401 } else { 403 }))
      }

      backward = "The last minute can't be before the first."
      expect picked(id, act, "08:01", "08:00") fails e and e.message == backward
      expect confirmed(Batch { ..batch, first: at("08:01") }) fails e and e.message == backward
      set_open_as_admin(id, false)
      expect pat.send(Server.moderation.confirm(batch)) fails e and e.message.contains("isn't open")
      expect results_of(id) == before

      set_open_as_admin(id, true)
      expect pat.send(Server.moderation.confirm(batch)) == 1
      found = results_of(id)
      expect (found.summary.unallocated, found.needs[0].more_wanted)
        == (if act is :set_aside { (40, 4) } else { (0, 3) })
      expect results_of(other).summary.replies == 1 and results_of(other).summary.set_aside == 0
    }
  })
}

test "a flood can't hold up a confirmation, and replies that arrive later are left alone"
    with scenarios {
  play(() => {
    id = survey_with([10], [])
    set_clock("08:00:10")
    for rider in ["ann", "bo", "cy"] { send_reply(id, rider, 0, 1) }
    batch = picked(id, :set_aside, "08:00", "08:30")

    set_clock("08:00:20")
    withdraw_reply(id, "ann")
    for rider in ["bo", "di"] { send_reply(id, rider, 0, 4) }
    expect batch.replies == 3 and confirmed(batch) == 1
    send_reply(id, "ed", 0, 4)
    expect minutes_of(id) == [Minute { start: at("08:00"), replies: 4, set_aside: 1 }]
    expect trips_and_set_aside(id) == ([0, 0, 0, 10], 1)
  })
}

test "a confirmation is refused if a colleague has made it larger" with scenarios {
  play(() => {
    id = survey_with([10], [])
    reply_around_two_minutes(id)
    _ = confirmed(picked(id, :set_aside, "08:02", "08:02"))
    batch = picked(id, :put_back, "08:00", "08:03")
    _ = confirmed(picked(id, :set_aside, "08:01", "08:01"))
    expect confirmed(batch) fails e
      and e.message.contains("more replies to move than you were told")
    expect trips_and_set_aside(id) == ([5, 0, 0, 5], 2)
  })
}

test "two planners and some riders who act at once lose nothing" with scenarios {
  play(() => {
    id = survey_with([10], [])
    planners = [signed_in("admin"), invited("pat", :planner).0]
    reply_around_two_minutes(id)
    confirming = Server.moderation.confirm(picked(id, :set_aside, "08:00", "08:59"))
    set_clock("08:05")
    calls = [
      Server.rides.reply(id, ticket_of("1"), Journey { from: 0, to: 4 }),
      Server.rides.reply(id, ticket_of("new"), Journey { from: 0, to: 4 }),
      Server.rides.withdraw(id, ticket_of("2")),
    ]

    order = each(0..5)
    statuses = simulate(only: [], () => tasks.map_index(5, i => {
      turn = (i + order) % 5
      if turn < 2 { return planners[turn].post_call(confirming).status() }
      anonymous().post_call(calls[turn - 2]).status()
    }))

    expect statuses.all(status => status == 200)
    expect results_of(id).origins[0].replies == [0, 0, 0, 0, 2]
    expect trips_and_set_aside(id) == ([0, 0, 0, 10], 2)
    expect journey_of(id, "3") == (0, 3) and journey_of(id, "4") == (0, 4)
  })
}
