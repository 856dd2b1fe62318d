// The steps that scenes share. A helper that only one file needs stays in that file, and `play`,
// which starts a scene, is in main.tests.
//
// `Server.FILE.NAME(…)` makes the call that the page would. A client's `send` sends it and returns
// the result, or fails as it would on the page. `post_call` returns the whole reply.
import calls { Edit, Seen }
import test_tabs { BoundingBox, BrowserTab, css }
import time
import server/scenarios {
  Checkpoint, StoredRow, TestClient, anonymous, as_user, becomes_true, checkpoint, last_as_reply,
  move_clock, stored_rows, wait,
}
import ./account
import ./counts { CountForm, Riders }
import ./lines { LineForm, LineName }
import ./moderation { Act, Batch }
import ./people
import ./reset
import ./results { Results }
import ./rides { Journey, Ticket }
import ./roles { Role }
import ./state { Seats }
import ./studies { Study }
import ./surveys { Survey, Train }

// ## People

// The settings in `play` add an admin, who is `signed_in("admin")`.
pub fn signed_in(name: Str) -> TestClient {
  signing_in = Server.account.sign_in("{name}@example.com", "a-password")
  as_user(name).with_login(anonymous().post_call(signing_in))
}

// Has the admin invite someone, and signs them in. That's the only way to get an account.
pub fn invited(name: Str, role: Role = :viewer) -> TestClient {
  (admin, since) = (signed_in("admin"), checkpoint())
  admin.send(Server.people.invite(name, "{name}@example.com", role))
  anonymous().send(Server.reset.set_password(mailed_code(name, since), "a-password"))
  signed_in(name)
}

// Returns their account's id.
pub fn id_of(name: Str) -> Text {
  everyone = signed_in("admin").send(Server.people.list())
  copy (everyone.first_where(it => it.email == "{name}@example.com") else panic("not listed")).id
}

// Returns the code in the newest mail to them, which starts with a link that ends in it.
pub fn mailed_code(name: Str, since: Checkpoint) -> Text {
  to_them: Text = "MAIL {name.lower_ascii()}@example.com"
  expect becomes_true(20s, () => not since.outgoing_calls(to_them).is_empty())
  line = copy last_as_reply(since.outgoing_calls(to_them)).body.lines()[0]
  Text(line.cut('#').1 else panic("the mail has no link"))
}

pub fn sign_in_by_form(tab: BrowserTab, name: Str, password: Str) {
  tab.type("Email", "{name}@example.com")
  tab.type("Password", password)
  tab.click("Sign in")
}

// ## Lines

pub const every_stop: List<Text> = ["Ash", "Birch", "Cedar", "Dale", "Elm"]

// Returns the new line's id.
pub fn add_line(
  planner: TestClient,
  name: LineName = "Wood Line",
  stations: [Text] = every_stop,
) -> Text {
  planner.send(Server.lines.add(LineForm { name, stations: stations.join("\n") }))
}

pub fn rename_line(planner: TestClient, id: Str, name: LineName) {
  was = planner.send(Server.lines.form_for(id))
  _ = planner.send(Server.lines.update(id, Edit.of(was, LineForm { ..was, name })))
}

// `stations` are separated by commas.
pub fn restation(planner: TestClient, id: Str, stations: Str) {
  was = planner.send(Server.lines.form_for(id))
  now = LineForm { ..was, stations: stations.replace(", ", "\n") }
  _ = planner.send(Server.lines.update(id, Edit.of(was, now)))
}

pub fn delete_line(planner: TestClient, id: Str) {
  line = planner.send(Server.lines.list()).first_where(it => it.id == id) else panic("no such line")
  planner.send(Server.lines.delete(Seen.of(line)))
}

// Makes a line the Heath Line, and lists it again before or after that. Returns its new id.
pub fn become_heath_line(planner: TestClient, id: Str, is_renamed_first: Bool) -> Text {
  if is_renamed_first { rename_line(planner, id, "Heath Line") }
  name: LineName = planner.send(Server.lines.form_for(id)).name
  delete_line(planner, id)
  new_id = add_line(planner, name)
  if not is_renamed_first { rename_line(planner, new_id, "Heath Line") }
  new_id
}

// ## Surveys

pub fn march_day(day: Int) -> Text { "2027-03-{day.zero_pad(2)}" }

pub fn train_at(departs: Str, date: Str = "2027-03-01") -> Train {
  Train {
    date: time.Date.parse(date) else panic("that isn't a date"),
    departs: time.TimeOfDay.parse(departs) else panic("that isn't a time"),
    seats: 120,
  }
}

// Adds a survey of a train that has 120 seats, on that `day` of March 2027, and returns its id.
pub fn add_survey(
  planner: TestClient,
  line_id: Str,
  departs: Str = "07:42",
  day: Int = 1,
  stops: [Text] = every_stop,
  is_open: Bool = true,
) -> Int {
  planner.send(Server.surveys.add(line_id, stops, train_at(departs, march_day(day)), is_open))
}

// Has the admin add a line and open a survey on it.
pub fn open_survey() -> Int {
  admin = signed_in("admin")
  add_survey(admin, add_line(admin))
}

pub fn seen_by(client: TestClient, id: Int) -> Seen<Survey> {
  Seen.of(client.send(Server.surveys.one(id)))
}

pub fn set_open_as_admin(id: Int, is_open: Bool) {
  admin = signed_in("admin")
  admin.send(Server.surveys.set_open(seen_by(admin, id), is_open))
}

pub fn correct_seats(survey_id: Int, seats: Seats?) {
  admin = signed_in("admin")
  was = admin.send(Server.surveys.one(survey_id)).train
  _ = admin.send(Server.surveys.correct_train(survey_id, Edit.of(was, Train { ..was, seats })))
}

// The call that moves the 07:42's survey on that `day` of March to a new time and day.
pub fn correcting_train(id: Int, day: Int, departs: Str, new_day: Int) -> calls.ExportCall<Train> {
  change = Edit.of(train_at("07:42", march_day(day)), train_at(departs, march_day(new_day)))
  Server.surveys.correct_train(id, change)
}

// ## Head counts

// The call that gives a stop its first count.
pub fn first_count(survey_id: Int, stop: Int, riders: Riders) -> calls.ExportCall<CountForm> {
  Server.counts.save(survey_id, stop, Edit.of(CountForm { riders: none }, CountForm { riders }))
}

pub fn enter_count(staff: TestClient, survey_id: Int, stop: Int, riders: Riders) {
  _ = staff.send(first_count(survey_id, stop, riders))
}

// Has the admin change or clear a count.
pub fn recount(survey_id: Int, stop: Int, was: Riders?, now: Riders?) {
  change = Edit.of(CountForm { riders: was }, CountForm { riders: now })
  _ = signed_in("admin").send(Server.counts.save(survey_id, stop, change))
}

// ## Replies

pub fn ticket_of(rider: Str) -> Ticket { rider.pad_start(32, '0') }

pub fn send_reply(survey_id: Int, rider: Str, from: Size, to: Size) {
  anonymous().send(Server.rides.reply(survey_id, ticket_of(rider), Journey { from, to }))
}

pub fn withdraw_reply(survey_id: Int, rider: Str) {
  anonymous().send(Server.rides.withdraw(survey_id, ticket_of(rider)))
}

pub fn journey_of(survey_id: Int, rider: Str) -> (Size, Size)? {
  anonymous().send(Server.rides.my_journey(survey_id, ticket_of(rider))).map(it => (it.from, it.to))
}

pub fn reply_by_form(tab: BrowserTab, boarded: Str, got_off: Str) {
  tab.click("Boarded at {boarded}")
  tab.click("Got off at {got_off}")
  tab.click("Send")
}

// ## Setting replies aside

// A time on the morning after a scene starts, in UTC, as in "08:01" or "08:00:59".
pub fn at(clock: Str) -> Moment {
  seconds = if clock.size == 5 { ":00" } else { "" }
  time.parse("2027-03-02T{clock}{seconds}Z") else panic("that isn't a time")
}

pub fn set_clock(clock: Str) { move_clock(at(clock) - Moment.from_ms(checkpoint().at)) }

// With no `first` minute, the span takes in every earlier reply.
pub fn picked(id: Int, act: Act, first: Text?, last: Str) -> Batch {
  from = first.map(clock => at(clock)) else Moment.epoch()
  signed_in("admin").send(Server.moderation.pick(id, act, from, at(last)))
}

pub fn confirmed(batch: Batch) -> Int { signed_in("admin").send(Server.moderation.confirm(batch)) }

pub fn ask_to(tab: BrowserTab, button: Str, first: Str, last: Str) {
  tab.type("First minute", "2027-03-02T{first}")
  tab.type("Last minute", "2027-03-02T{last}")
  tab.click("{button}…")
}

// ## A survey's results

// Opens a survey with these head counts, and a reply for each of these journeys. Their riders are
// "0", "1" and so on.
pub fn survey_with(counts: [Int], journeys: [(Size, Size)]) -> Int {
  (id, admin) = (open_survey(), signed_in("admin"))
  for stop, riders in counts { enter_count(admin, id, stop, riders) }
  for rider, (from, to) in journeys { send_reply(id, "{rider}", from, to) }
  id
}

// Opens a survey whose results were worked out by hand:
//
//     Boarded      Replies                      Trips
//     Ash   100    Birch 1, Dale 4, Elm 2       Birch 14, Dale 57, Elm 29
//     Birch  45    Cedar 1, Dale 1              Cedar 22, Dale 23
//     Cedar  60    none                         60 unallocated
//     Dale    8    Elm 1                        Elm 8
//
// So the loads are 100, 131, 109 and 37, and Cedar's 60 make 169 known riders on the third stretch.
pub fn worked_example() -> Int {
  survey_with(
    [100, 45, 60, 8],
    [(0, 1), (0, 3), (0, 3), (0, 3), (0, 3), (0, 4), (0, 4), (1, 2), (1, 3), (3, 4)],
  )
}

pub fn results_of(id: Int) -> Results { signed_in("admin").send(Server.results.of_survey(id)) }

// ## Studies

pub data March { id: Text, line_id: Text, monday: Int, tuesday: Int, wednesday: Int }

// Makes a study of three open surveys, whose results were worked out by hand. The train has 120
// seats, and Cedar and Dale are counted as 0.
//
//     Morning       Ash   Birch         Replies
//     Monday 1      100   40            Ash to Cedar
//     Tuesday 2     121   not counted   Ash to Elm twice, Birch to Dale
//     Wednesday 3    90   21            Ash to Birch, Birch to Elm
pub fn march() -> March {
  admin = signed_in("admin")
  line_id = add_line(admin)

  // Neither their numbers nor the order that they're put in is that of their dates.
  tuesday = add_survey(admin, line_id, day: 2)
  wednesday = add_survey(admin, line_id, day: 3)
  monday = add_survey(admin, line_id, day: 1)
  id = admin.send(Server.studies.add("March", wednesday))
  for survey in [monday, tuesday] { admin.send(Server.studies.put_in(id, survey)) }
  for (survey, at_ash) in [(monday, 100), (tuesday, 121), (wednesday, 90)] {
    for (stop, riders) in [(0, at_ash), (2, 0), (3, 0)] { enter_count(admin, survey, stop, riders) }
  }

  enter_count(admin, monday, 1, 40)
  enter_count(admin, wednesday, 1, 21)
  send_reply(monday, "ann", 0, 2)
  for (rider, from, to) in [("ann", 0, 4), ("bo", 0, 4), ("cy", 1, 3)] {
    send_reply(tuesday, rider, from, to)
  }

  send_reply(wednesday, "ann", 0, 1)
  send_reply(wednesday, "cy", 1, 4)
  March { id, line_id, monday, tuesday, wednesday }
}

// `march`, with Monday closed, and a planned morning on Thursday 4.
pub fn march_at_every_stage() -> March {
  study = march()
  set_open_as_admin(study.monday, false)
  _ = signed_in("admin").send(adding_morning(study.id, 4))
  study
}

pub fn study_of(id: Str) -> Study {
  listed = signed_in("admin").send(Server.studies.list())
  copy (listed.first_where(it => it.study.id == id) else panic("there's no such study")).study
}

pub fn adding_morning(id: Str, day: Int) -> calls.ExportCall<Int> {
  Server.studies.add_morning(id, train_at("07:42", march_day(day)).date)
}

pub fn correcting_time(id: Str, was: Str, departs: Str) -> calls.ExportCall<()> {
  Server.studies.correct_time(id, Seen.of(train_at(was).departs), train_at(departs).departs)
}

pub fn saved_setup() -> List<StoredRow> {
  stored_rows().filter(row => row.table is "studies" | "surveys")
}

// Returns why the call was refused, once it has checked that nothing changed.
pub fn refusal_of<T: Owned>(client: TestClient, call: calls.ExportCall<T>) -> Text {
  before = saved_setup()
  expect not before.is_empty()
  reply = client.post_call(call)
  expect reply.status() is 400 | 401 | 403 | 404 and saved_setup() == before
  copy reply.body
}

// ## Any page

// The train is in a tunnel for 40 seconds, and what was sent as it went in arrives after a minute.
pub fn send_into_tunnel(tab: BrowserTab, button: Str) {
  tab.set_network(:late_request(60s))
  tab.click(button)
  wait(1s)
  tab.set_network(:offline)
  wait(40s)
  tab.set_network(:ok)
  wait(6s)
}

// Types in the field that picks a survey, and returns what it then lists.
pub fn offered(tab: BrowserTab, typed: Str) -> List<Text> {
  tab.type("Survey", typed)
  tab.texts(css("[role=option]"))
}

pub fn downloaded_rows(tab: BrowserTab) -> List<Text> {
  tab.downloads()[0].text().replace("\"", "").replace("\u{feff}", "").lines().map(row => Text(row))
}

// Checks that the bars all have one scale, and take the room that the widest figure leaves, and
// that no name or figure is cut off or covered.
pub fn expect_bars_fill_chart(tab: BrowserTab) {
  (chart, bars) = (tab.bounding_box(css(".chart")), tab.bounding_boxes(css(".bars")))
  expect bars.all(bar => (bar.x, bar.width) == (bars[0].x, bars[0].width))
  figures = tab.bounding_boxes(css(".figure > *"))
  gap = (figures.map(it => it.x).min() else panic("there are no figures")) - right_edge(bars[0])
  expect 0.0 < gap <= 10.0
  expect not tab.overflows_horizontally(css(".chart"))

  words = figures + tab.bounding_boxes(css(".stop > *"))
  for i, box in words {
    expect chart.x <= box.x and right_edge(box) <= right_edge(chart)
    expect not (bars + words[..i]).any(other => other.overlaps(box))
  }
}

fn right_edge(box: BoundingBox) -> F64 { box.x + box.width }
