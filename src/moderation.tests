import time
import server/scenarios { anonymous, checkpoint, kill, move_clock, start }
import ./account { joined, signed_in }
import ./lines { add_line }
import ./main { play }
import ./people { invited }
import ./rides { send_reply, ticket_of }
import ./surveys { add_survey, open_survey }

// A time on the morning after a scene starts, in UTC, as in "08:01" or "08:00:59".
fn at(clock: Str) -> Moment {
  seconds = if clock.size == 5 { ":00" } else { "" }
  time.parse("2027-03-02T{clock}{seconds}Z") else panic("that isn't a time")
}

fn set_clock(clock: Str) { move_clock(at(clock) - Moment.from_ms(checkpoint().at)) }

fn minutes_of(id: Int) -> List<Minute> { signed_in("admin").send(Server.moderation.by_minute(id)) }

// From Ash, one rider replies to each of the other stations, on either side of two minutes.
fn reply_around_two_minutes(id: Int) {
  for to, clock in ["08:00:59", "08:01:00", "08:02:59", "08:03:00"] {
    set_clock(clock)
    send_reply(id, "{to + 1}", 0, to + 1)
  }
}

test "a reply is listed once, in the minute when it was last sent" with scenarios {
  play(() => {
    (id, admin) = (open_survey(), signed_in("admin"))
    expect minutes_of(id).is_empty()
    reply_around_two_minutes(id)
    send_reply(id, "1", 0, 1)
    anonymous().send(Server.rides.withdraw(id, ticket_of("3")))
    send_reply(add_survey(admin, add_line(admin, "Other Line")), "2", 0, 1)
    kill()
    start([])
    expect minutes_of(id)
      == [Minute { start: at("08:01"), replies: 1 }, Minute { start: at("08:03"), replies: 2 }]
  })
}

test "only planners and admins see the replies by minute" with scenarios {
  play(() => {
    listing = Server.moderation.by_minute(open_survey())
    expect invited("pat", :planner).0.send(listing).is_empty()
    expect anonymous().send(listing) fails e and e.kind is :signed_out
    for colleague in [joined("vi"), invited("sam", :staff).0] {
      expect colleague.send(listing) fails e and e.kind is :forbidden
    }
  })
}
