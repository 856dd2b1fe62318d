import test_tabs { open_tab }
import server/access_test { Customer }
import server/scenarios { TestClient, anonymous, served_routes, stored_rows, wait }
import server/two_worlds
import ./helpers {
  add_line, add_survey, at, correcting_time, enter_count, every_stop, first_count, id_of, invited,
  open_survey, reply_by_form, send_reply, signed_in, ticket_of, train_at,
}
import ./main { play }
import ./moderation
import ./people
import ./rides { Journey }
import ./surveys
import ./studies

// This fails if someone can use what's above their role, or what they've lost by leaving. It finds
// each export by itself. The team all work on the same lines and surveys, so those are shared.
test "each route keeps users apart" with scenarios {
  set_time_limit(5m)
  access_test.run(play, set_up_users, [
    :shared("/_calls/account/join"),
    :shared("/_calls/account/allowed"),  // Everyone who has the same role gets the same answer.
    :shared("/_calls/reset/*"),
    :shared("/_calls/counts/*"),
    :shared("/_calls/lines/*"),
    :shared("/_calls/moderation/*"),
    :shared("/_calls/results/*"),
    :shared("/_calls/studies/*"),
    :shared("/_calls/study_results/*"),
    :shared("/_calls/surveys/*"),
    // These go by a ticket and not an account, and are tested below.
    :shared(for_riders.join(" ")),
  ])
}

// src/privacy.stet proves that none of these gives away another rider's reply. Before you list one
// more, add it to that proof.
const for_riders: List<Text> = [
  "/_calls/rides/open_trains",
  "/_calls/rides/train",
  "/_calls/rides/my_journey",
  "/_calls/rides/reply",
  "/_calls/rides/withdraw",
]

const for_accounts: List<Text> = [
  "/_calls/account/join",
  "/_calls/account/sign_in",
  "/_calls/reset/send_link",
  "/_calls/reset/set_password",
]

// These serve the page, and run its queries again as whoever is looking at it.
const for_the_page: List<Text> = ["/*", "/assets/*", "/_calls/live", "/healthz"]

// This asks the server for its routes, so it covers those that are added later.
fn routes_open_to(client: TestClient) -> List<Text> {
  caller = client.with_header("idempotency-key", "any-call")
  open =
    served_routes().filter(((method, path)) => caller.call(method, path, "\{}").status() != 401)
  open.map(((_, path)) => copy path).sorted()
}

test "a visitor is refused by every route but these" with scenarios {
  play(() => {
    _ = open_survey()
    expect routes_open_to(anonymous()) == (for_riders + for_accounts + for_the_page).sorted()
  })
}

test "someone who has been disabled can only use a visitor's routes" with scenarios {
  play(() => {
    (_, leaver) = (open_survey(), invited("al", :admin))
    signed_in("admin").send(Server.people.set_disabled(id_of("al"), true))

    // Their cookie gets a rider's writes refused too, and the page sends those again without it.
    writes: List<Text> = ["/_calls/rides/reply", "/_calls/rides/withdraw"]
    expect routes_open_to(leaver)
      == routes_open_to(anonymous()).filter(path => not writes.has(path))
  })
}

// Even a call that changes nothing is saved, so that a repeat of it can be recognized.
test "once a network has used its allowance, nothing that a visitor sends from it is saved"
    with scenarios, test_tabs {
  set_time_limit(5m)
  play(() => {
    id = open_survey()
    tab = open_tab("/ride/{id}")
    reply_by_form(tab, "Ash", "Elm")
    for _ in 1..1_000 { send_reply(id, "mal", 0, 1) }
    rows_before = stored_rows().size

    (survey, ticket) = ("\"survey_id\":{id}", "\"ticket\":\"{ticket_of("mal")}\"")
    journey = `"journey":{"from":0,"to":2}`
    bodies: List<Text> = ["", survey, "{survey},{ticket}", "{survey},{ticket},{journey}"]
    for route, (method, path) in served_routes() {
      for i, body in bodies {
        visitor = anonymous().with_header("idempotency-key", "call-{route}-{i}")
        _ = visitor.call(method, path, "\{{body}}")
      }
    }

    expect stored_rows().size == rows_before

    // A page that gets no answer cancels its call, and a cancellation is saved too.
    tab.set_network(:lost_request(1_000))
    tab.click("Withdraw")
    wait(40s)
    tab.set_network(:ok)
    wait(20s)
    expect stored_rows().size == rows_before

    // Riders on that network can still read, and staff can still sign in and count.
    tab.reload()
    expect tab.is_visible("Thank you. Your journey is in.")
    enter_count(signed_in("admin"), id, 0, 40)
  })
}

// The first test lets a `:shared` route send anything. This one plays a scene twice, changing only
// a secret, and fails if any route then sends an outsider something different.
test "only staff can tell what a member's email address is" with scenarios {
  set_time_limit(5m)
  two_worlds.run(play, worlds => {
    (admin, bo) = (signed_in("admin"), invited("bo"))
    id = open_survey()  // So that the outsiders have counts and replies to try.
    enter_count(admin, id, 0, 40)
    send_reply(id, "cy", 0, 2)
    study_id = admin.send(Server.studies.add("March", id))
    _ = bo.post_call(correcting_time(study_id, "07:42", "07:24"))
    _ = worlds.secretly_either(
      owner: admin,
      outsiders: [bo, anonymous()],
      () => admin.post_call(Server.people.invite("Ann", "ann@example.com", :viewer)),
      () => admin.post_call(Server.people.invite("Ann", "amy@example.com", :viewer)),
    )
  })
}

test "no route tells a visitor that a study has been made, or given a survey" with scenarios {
  set_time_limit(5m)
  is_new = each(true, false)
  two_worlds.run(play, worlds => {
    pat = invited("pat", :planner)
    line_id = add_line(pat)
    (monday, tuesday) = (add_survey(pat, line_id, day: 1), add_survey(pat, line_id, day: 2))
    id = pat.send(Server.studies.add("March", monday))
    _ = worlds.secretly(owner: pat, outsiders: [anonymous()], () => {
      if is_new { return pat.post_call(Server.studies.add("April", tuesday)) }
      pat.post_call(Server.studies.put_in(id, tuesday))
    })
  })
}

test "a visitor can't tell what a head count is" with scenarios {
  set_time_limit(5m)
  two_worlds.run(play, worlds => {
    (id, admin, sam) = (open_survey(), signed_in("admin"), invited("sam", :staff))
    send_reply(id, "bo", 0, 2)
    _ = worlds.secretly(
      owner: admin,
      outsiders: [anonymous()],
      () => sam.post_call(first_count(id, 0, 40)),
    )
  })
}

// two_worlds gives its outsiders every word in the scene, and whoever has Ann's ticket is Ann. So
// hers is all spaces, which has no word in it.
test "no route tells a visitor that someone else has replied, changed a reply or withdrawn it"
    with scenarios {
  set_time_limit(5m)
  (ann, had_replied) = (" ".repeat(32), each(false, true))
  is_withdrawing = had_replied and each(false, true)
  two_worlds.run(play, worlds => {
    (id, admin, sam) = (open_survey(), signed_in("admin"), invited("sam", :staff))
    enter_count(sam, id, 1, 40)
    send_reply(id, "bo", 0, 2)
    if had_replied {
      anonymous().send(Server.rides.reply(id, ann, Journey { from: 1, to: 2 }))
    }

    secret = if is_withdrawing {
      Server.rides.withdraw(id, ann)
    } else {
      Server.rides.reply(id, ann, Journey { from: 1, to: 3 })
    }

    _ = worlds.secretly(owner: admin, outsiders: [anonymous()], () => anonymous().post_call(secret))
  })
}

test "a visitor can't tell whether someone else has replied" with scenarios {
  play(() => {
    id = open_survey()
    before = all_that_bo_is_told(id)
    send_reply(id, "ann", 1, 3)
    expect all_that_bo_is_told(id) == before
  })
}

test "a rider's open page is sent nothing when others reply, count or make a study"
    with scenarios, test_tabs {
  play(() => {
    (id, admin) = (open_survey(), signed_in("admin"))
    tab = open_tab(each(Text("/"), "/ride/{id}"))
    wait(3s)
    before = tab.received_text()
    send_reply(id, "ann", 1, 3)
    enter_count(admin, id, 1, 40)
    study_id = admin.send(Server.studies.add("March", id))
    wait(3s)
    expect tab.received_text() == before

    admin.send(correcting_time(study_id, "07:42", "07:24"))
    wait(3s)
    expect tab.received_text().contains("07:24") and not tab.received_text().contains(study_id)
  })
}

fn all_that_bo_is_told(id: Int) -> List<Text> {
  (bo, ticket) = (anonymous(), ticket_of("bo"))
  replies = [
    bo.post_call(Server.rides.open_trains()),
    bo.post_call(Server.rides.train(id)),
    bo.post_call(Server.rides.my_journey(id, ticket)),
    bo.post_call(Server.rides.reply(id, ticket, Journey { from: 1, to: 3 })),
    bo.post_call(Server.rides.my_journey(id, ticket)),
    bo.post_call(Server.rides.withdraw(id, ticket)),
  ]

  replies.map(reply => "{reply.status()} {reply.body}")
}

// List what a lower role may use after `except`, so that a route that's added later is refused too.
const only_for_admins = """
  /_calls/people/* except /_calls/people/list /_calls/people/invite /_calls/people/withdraw
  /_calls/people/set_disabled
  """

const only_for_planners = """
  /_calls/lines/* /_calls/moderation/* /_calls/sample/* /_calls/studies/* /_calls/surveys/* except
  /_calls/lines/list /_calls/lines/form_for /_calls/studies/list /_calls/studies/of_survey
  /_calls/studies/choices /_calls/surveys/list /_calls/surveys/one
  """

// This is called for each of two users, on one server. If the test can't make an export work, it
// prints a line to add here, and a release waits for that.
fn set_up_users(name: Str) -> Customer {
  (user, signed_out, admin) = (invited(name), invited("old-{name}"), signed_in("admin"))
  expect signed_out.post("/_calls/sign_out", "").status() == 204
  (clerk, leaver) = (invited("clerk-{name}", :staff), invited("left-{name}", :staff))
  planner = invited("planner-{name}", :planner)
  line_id = add_line(planner, "{name} line")
  _ = planner.send(Server.surveys.add(line_id, every_stop, train_at("08:10"), false, 0))
  survey_id = add_survey(planner, line_id)
  study_id = planner.send(Server.studies.add("{name} study", survey_id))
  planner.send(correcting_time(study_id, "07:42", "07:42"))
  enter_count(clerk, survey_id, 0, 40)
  send_reply(survey_id, name, 0, 2)
  batch = planner.send(Server.moderation.pick(survey_id, :put_back, Moment.epoch(), at("08:00")))
  _ = planner.send(Server.moderation.confirm(batch))
  _ = user.send(Server.rides.my_journey(survey_id, ticket_of(name)))
  Customer {
    people: [user],
    staff: [copy admin, copy planner, copy clerk],  // They may see every user's data.
    staff_only: ["/_calls/people/*", "/_calls/counts/save", only_for_planners],
    refused: [
      (signed_out, "/_calls/account/my_name"),
      (copy clerk, only_for_planners),
      (clerk, only_for_admins),
      (planner, only_for_admins),
    ],
    leavers: [(leaver, admin.new_call(Server.people.set_disabled(id_of("left-{name}"), true)))],
  }
}
