import server/access_test { Customer }
import server/scenarios { anonymous }
import server/two_worlds
import ./account { joined, signed_in }
import ./counts { enter_count, first_count }
import ./lines { add_line }
import ./main { play }
import ./people { invited }
import ./rides { Journey, send_reply, ticket_of }
import ./surveys { add_survey, open_survey }

// This fails if someone can use what's above their role, or what they've lost by leaving. It finds
// each export by itself. The team all work on the same lines and surveys, so those are shared.
test "each route keeps users apart" with scenarios {
  set_time_limit(5m)
  access_test.run(play, set_up_users, [
    :shared("/_calls/account/join"),
    :shared("/_calls/account/allowed"),  // Everyone who has the same role gets the same answer.
    :shared("/_calls/reset/*"),
    :shared("/_calls/counts/*"),
    :shared("/_calls/lines/*"),
    :shared("/_calls/results/*"),
    :shared("/_calls/surveys/*"),
    :shared("/_calls/rides/*"),  // These go by a ticket and not an account, and are tested below.
  ])
}

// The test above lets a `:shared` route send anything. This one plays a scene twice, changing only
// a secret, and fails if any route then sends an outsider something different.
test "only staff can tell what a member's email address is" with scenarios {
  set_time_limit(5m)
  two_worlds.run(play, worlds => {
    (admin, (bo, _)) = (signed_in("admin"), invited("bo"))
    _ = worlds.secretly_either(
      owner: admin,
      outsiders: [bo, anonymous()],
      () => admin.post_call(Server.people.invite("Ann", "ann@example.com", :viewer)),
      () => admin.post_call(Server.people.invite("Ann", "amy@example.com", :viewer)),
    )
  })
}

test "a visitor can't tell what a head count is" with scenarios {
  set_time_limit(5m)
  two_worlds.run(play, worlds => {
    (id, admin) = (open_survey(), signed_in("admin"))
    send_reply(id, "bo", 0, 2)
    _ = worlds.secretly(
      owner: admin,
      outsiders: [anonymous()],
      () => admin.post_call(first_count(id, 0, 40)),
    )
  })
}

// two_worlds can't test this one. It gives its outsiders every word in the scene, which would
// include Ann's ticket, and whoever has that is Ann.
test "a visitor can't tell whether someone else has replied" with scenarios {
  play(() => {
    id = open_survey()
    before = all_that_bo_is_told(id)
    send_reply(id, "ann", 1, 3)
    expect all_that_bo_is_told(id) == before
  })
}

fn all_that_bo_is_told(id: Int) -> List<Text> {
  (bo, ticket) = (anonymous(), ticket_of("bo"))
  replies = [
    bo.post_call(Server.rides.open_trains()),
    bo.post_call(Server.rides.train(id)),
    bo.post_call(Server.rides.my_journey(id, ticket)),
    bo.post_call(Server.rides.reply(id, ticket, Journey { from: 1, to: 3 })),
    bo.post_call(Server.rides.my_journey(id, ticket)),
    bo.post_call(Server.rides.withdraw(id, ticket)),
  ]

  replies.map(reply => "{reply.status()} {reply.body}")
}

// List what a lower role may use after `except`, so that a route that's added later is refused too.
const only_for_admins = """
  /_calls/people/* except /_calls/people/list /_calls/people/invite /_calls/people/withdraw
  /_calls/people/set_disabled
  """

const only_for_planners = """
  /_calls/lines/* /_calls/sample/* /_calls/surveys/* except /_calls/lines/list /_calls/lines/form_for
  /_calls/surveys/list /_calls/surveys/one
  """

// This is called for each of two users, on one server. If the test can't make an export work, it
// prints a line to add here, and a release waits for that.
fn set_up_users(name: Str) -> Customer {
  (user, signed_out, admin) = (joined(name), joined("old-{name}"), signed_in("admin"))
  expect signed_out.post("/_calls/sign_out", "").status() == 204
  ((clerk, _), (leaver, leaver_id)) =
    (invited("clerk-{name}", :staff), invited("left-{name}", :staff))
  (planner, _) = invited("planner-{name}", :planner)
  line_id = add_line(planner, "{name} line")
  _ = add_survey(planner, line_id, "08:10", is_open: false)
  survey_id = add_survey(planner, line_id)
  enter_count(clerk, survey_id, 0, 40)
  send_reply(survey_id, name, 0, 2)
  _ = user.send(Server.rides.my_journey(survey_id, ticket_of(name)))
  Customer {
    people: [user],
    staff: [copy admin, copy planner, copy clerk],  // They may see every user's data.
    staff_only: ["/_calls/people/*", "/_calls/counts/save", only_for_planners],
    refused: [
      (signed_out, "/_calls/account/my_name"),
      (copy clerk, only_for_planners),
      (clerk, only_for_admins),
      (planner, only_for_admins),
    ],
    leavers: [(leaver, admin.new_call(Server.people.set_disabled(leaver_id, true)))],
  }
}
