import tasks
import test_tabs { open_tab }
import server/scenarios { anonymous, wait }
import ./account { joined, signed_in }
import ./counts { enter_count }
import ./lines { add_line }
import ./main { play }
import ./rides { Journey, reply_by_form, send_reply, ticket_of }
import ./surveys { add_survey, open_survey, seen_by, set_open_as_admin }

// Opens a survey whose results were worked out by hand:
//
//     Boarded      Replies                      Trips
//     Ash   100    Birch 1, Dale 4, Elm 2       Birch 14, Dale 57, Elm 29
//     Birch  45    Cedar 1, Dale 1              Cedar 22, Dale 23
//     Cedar  60    none                         60 unallocated
//     Dale    8    Elm 1                        Elm 8
//
// So the loads are 100, 131, 109 and 37.
pub fn worked_example() -> Int {
  (id, admin) = (open_survey(), signed_in("admin"))
  for stop, riders in [100, 45, 60, 8] { enter_count(admin, id, stop, riders) }
  journeys = [(0, 1), (0, 3), (0, 3), (0, 3), (0, 3), (0, 4), (0, 4), (1, 2), (1, 3), (3, 4)]
  for rider, (from, to) in journeys { send_reply(id, "{rider}", from, to) }
  id
}

fn results_of(id: Int) -> Results { signed_in("admin").send(Server.results.of_survey(id)) }

test "the team gets a survey's results, and a visitor doesn't" with scenarios {
  play(() => {
    id = worked_example()
    summary = joined("vi").send(Server.results.of_survey(id)).summary
    expect summary.stretches.map(stretch => stretch.load) == [100, 131, 109, 37]
    expect (summary.riders, summary.replies, summary.unallocated) == (213, 10, 60)
    expect anonymous().send(Server.results.of_survey(id)) fails e and e.kind is :signed_out
  })
}

test "one survey's figures never reach another's, and deleting it leaves the other's alone"
    with scenarios {
  play(() => {
    (first, admin) = (worked_example(), signed_in("admin"))
    before = results_of(first)
    second = add_survey(admin, add_line(admin, "Other Line"))
    send_reply(second, "0", 2, 4)
    enter_count(admin, second, 2, 5)
    expect results_of(second).summary.stretches.map(stretch => stretch.load) == [0, 0, 5, 5]
    expect results_of(second).summary.uncounted_stops == [0, 1, 3]

    set_open_as_admin(second, false)
    admin.send(Server.surveys.delete(seen_by(admin, second)))
    expect results_of(first) == before
  })
}

test "riders who reply at once are each counted once" with scenarios {
  play(() => {
    id = open_survey()
    _ = tasks.map_index(20, i => {
      anonymous()
        .post_call(Server.rides.reply(id, ticket_of("{i % 12}"), Journey { from: 0, to: 2 }))
    })

    expect results_of(id).origins[0].replies == [0, 0, 12, 0, 0]
  })
}

test "a reply counts once, whatever the network does" with scenarios, test_tabs {
  play(() => {
    id = open_survey()
    tab = open_tab("/ride/{id}")
    tab.set_network(each(:lost_request(1), :lost_reply(1), :repeat(5s)))
    reply_by_form(tab, "Birch", "Elm")
    wait(45s)
    expect tab.is_visible("Thank you. Your journey is in.")
    expect results_of(id).origins[1].replies == [0, 0, 0, 0, 1]
  })
}

test "a reply counts once, even if the server crashes or its disk fails" with scenarios {
  play(() => {
    id = open_survey()
    replying = Server.rides.reply(id, ticket_of("ann"), Journey { from: 0, to: 2 })
    _ = simulate(() => anonymous().post_call(replying))
    anonymous().send(replying)
    expect results_of(id).summary.replies == 1
  })
}
