// Scenes run the real main on a simulated network, disk and clock.
import calls { Edit, Seen }
import test_tabs { BrowserTab, css, open_tab }
import server/scenarios
import server/scenarios { StoredRow, TestClient, anonymous, kill, start, stored_rows, wait }
import ../share/figures { Origin, Stretch }
import ./apportion { one_at_a_time }
import ./counts { CountForm }
import ./helpers {
  add_line, add_survey, ask_to, at, correcting_time, invited, march_day, open_survey, reply_by_form,
  seen_by, send_into_tunnel, send_reply, set_clock, signed_in, ticket_of, train_at, withdraw_reply,
}
import ./moderation { Act, Minute }
import ./rides
import ./studies
import ./study_results { Stood }
import ./surveys

// Starts the server and runs a scene. Put any settings that the server needs here, as in "LIMIT=5".
pub fn play(scene: fn()) {
  mail: List<Text> = [
    "SMTP={scenarios.mail_relay_address("smtp")}",
    "MAIL_FROM=app@example.com",
    "SITE_URL=https://app.example",
  ]

  play_with(mail, scene)
}

pub fn play_with(settings: List<Text>, scene: fn()) {
  all = settings + ["ADMIN_EMAIL=admin@example.com", "ADMIN_PASSWORD=a-password"]
  scenarios.run(main, settings: all.map(setting => setting[..]), scene)
}

// ## On a bad network

type Save =
  | reply
  | changed_reply
  | withdrawal
  | head_count
  | setting_aside
  | closing
  | line
  | added_morning
  | corrected_time
  | invitation

// Returns a page that's ready to make this save, and the button that makes it.
fn ready_for(save: Save) -> (BrowserTab, Text) {
  (id, admin) = (open_survey(), signed_in("admin"))
  match save {
    :reply | :changed_reply | :withdrawal => {
      tab = open_tab("/ride/{id}")
      if save is not :reply { reply_by_form(tab, "Ash", "Elm") }
      if save is :withdrawal { return (tab, "Withdraw") }
      if save is :changed_reply { tab.click("Change") }
      tab.click("Boarded at Birch")
      tab.click("Got off at Dale")
      (tab, "Send")
    }
    :head_count => {
      tab = admin.open_tab("/surveys/{id}?tab=counts")
      tab.type("Boarded at Ash", "40")
      (tab, "Save Ash")
    }
    :setting_aside => {
      set_clock("08:00")
      send_reply(id, "ann", 0, 2)
      tab = admin.open_tab("/surveys/{id}?tab=times")
      ask_to(tab, "Set aside", "08:00", "08:00")
      (tab, css("dialog button", text: "Set aside"))
    }
    :closing => (admin.open_tab("/surveys/{id}"), "Close survey")
    :line => {
      tab = admin.open_tab("/new-line")
      tab.type("Name", "Coast Line")
      tab.type("Stations", "Bay\nCove")
      (tab, "Save line")
    }
    :added_morning => {
      tab = admin.open_tab("/studies/{admin.send(Server.studies.add("March", id))}?tab=setup")
      tab.type("Date", "2027-03-02")
      (tab, "Add morning")
    }
    :corrected_time => {
      tab = admin.open_tab("/studies/{admin.send(Server.studies.add("March", id))}?tab=setup")
      tab.type("Leaves its first stop at", "07:24")
      (tab, "Save time")
    }
    :invitation => {
      tab = admin.open_tab("/people")
      tab.type("Their name", "ann")
      tab.type("Their email", "ann@example.com")
      (tab, "Invite")
    }
  }
}

// Leaves out sessions, since the server notes when each was last used in its own time.
fn saved_rows() -> List<StoredRow> {
  stored_rows().filter(row => not row.table.starts_with("kit_member_sessions"))
}

// Otherwise it could undo whatever the person did next.
test "a save that the page has given up on changes nothing when it arrives"
    with scenarios, test_tabs {
  play(() => {
    (tab, button) = ready_for(each(Save.all))
    send_into_tunnel(tab, button)
    rows_before = saved_rows()
    wait(1m)
    expect saved_rows() == rows_before
  })
}

// ## Against a plain model

// Two mornings of a train with five stops, and three riders, so that steps often meet.
type SurveyId = Int where 1 <= it <= 2
type Rider = ann | bo | cy
type Stop = Int where 0 <= it <= 4
type Hops = Int where 1 <= it <= 3

// Each step is taken in a minute of its own, counting from 08:00.
type StepMinute = Int where 0 <= it <= 31

type Step =
  | reply(Rider, Stop, Hops)
  | withdraw(Rider)
  | count(Stop, u8?)
  | count_as_viewer(Stop)
  | move(Act, StepMinute, StepMinute)
  | set_open(Bool)
  | put_in
  | take_out
  | correct_time  // of the study, from 07:42 to 07:24 or back
  | delete
  | crash

type Steps = List<(SurveyId, Step)> where it.size <= 24

data ModelSurvey {
  is_open: Bool = true,
  is_deleted: Bool = false,
  is_in_study: Bool = false,
  departs: Text = "07:42",
  counts: List<Int?> = [none, none, none, none],
  journeys: Map<Rider, (Int, Int)> = Map(),
  sent_in: Map<Rider, Int> = Map(),
  set_aside: Set<Rider> = Set(),
}

fn clock_at(minute: Int) -> Text { "08:{minute.zero_pad(2)}" }

data Team { planner: TestClient, staff: TestClient, viewer: TestClient }

test "the server agrees with a plain model of two surveys and their study" (steps: Steps)
    with scenarios {
  set_time_limit(5m)
  play(() => {
    team = Team {
      planner: invited("pat", :planner),
      staff: invited("sam", :staff),
      viewer: invited("vi"),
    }

    line_id = add_line(team.planner)
    _ = (add_survey(team.planner, line_id, day: 1), add_survey(team.planner, line_id, day: 2))
    var model = [ModelSurvey {}, ModelSurvey {}]

    // Each survey begins with figures of its own, which a short run could then lose or mix up.
    opening: List<(SurveyId, Step)> = [
      (1, :reply(:ann, 0, 2)), (1, :reply(:bo, 0, 3)), (1, :count(0, 7)), (1, :count(1, 5)),
      (2, :reply(:ann, 1, 3)), (2, :count(1, 9)), (1, :reply(:cy, 1, 1)),
      (1, :move(:set_aside, 1, 4)),
    ]

    // So that every run ends by pooling what's left, even if their times have come to differ.
    ending: List<(SurveyId, Step)> = [
      (2, :put_in), (1, :put_in), (1, :correct_time), (2, :put_in), (1, :put_in),
    ]

    for minute, (id, step) in opening + steps + ending {
      set_clock("{clock_at(minute)}:30")
      is_taken = send_step(team, id, step, model[id - 1])
      expect is_taken == take_step(edit model, id, step, minute)
      for index, survey in model { compare(team, index + 1, survey) }
      compare_study(team, model.filter(survey => survey.is_in_study))
    }
  })
}

fn other_time(departs: Str) -> Text {
  if departs == "07:42" { "07:24" } else { "07:42" }
}

// Returns whether NOTES.md allows the step.
fn take_step(edit model: [ModelSurvey], id: Int, step: Step, minute: Int) -> Bool {
  departs = copy model[id - 1].departs
  match step {
    :correct_time => {
      for edit survey in model {
        if survey.is_in_study { survey.departs = other_time(survey.departs) }
      }

      model.any(survey => survey.is_in_study)
    }
    :put_in if model.any(it => it.is_in_study and it.departs != departs) => false
    else => model[id - 1].take_step(step, minute)
  }
}

// The same, for what depends on this survey alone.
fn ModelSurvey.take_step(edit self, step: Step, minute: Int) -> Bool {
  match step {
    :crash => {}
    :take_out => @is_in_study = false
    _ if @is_deleted => return false
    :reply(rider, from, hops) if @is_open and from + hops <= 4 => {
      @journeys[rider] = (from, from + hops)
      @sent_in[rider] = minute
      _ = @set_aside.swap_remove(rider)
    }
    :withdraw(rider) if @is_open =>
      _ = (@journeys.swap_remove(rider), @sent_in.swap_remove(rider), @set_aside.swap_remove(rider))
    :move(act, first, last) if @is_open and first <= last => for rider, sent in @sent_in {
      if not (first <= sent <= last) { continue }
      _ = if act is :set_aside { @set_aside.add(rider) } else { @set_aside.swap_remove(rider) }
    }
    :count(stop, riders) if @is_open and stop < 4 => @counts[stop] = riders.map(n => Int(n))
    :set_open(is_open) => @is_open = is_open
    :put_in if not @is_in_study => @is_in_study = true
    :delete if not @is_open and not @is_in_study => self = ModelSurvey { is_deleted: true }
    else => return false
  }

  true
}

// Returns whether the server took the step.
fn send_step(team: Team, id: Int, step: Step, survey: ModelSurvey) -> Bool {
  {
    match step {
      :reply(rider, from, hops) => send_reply(id, rider.name, from, from + hops)
      :withdraw(rider) => withdraw_reply(id, rider.name)
      :count(stop, riders) =>
        _ = team.staff.send(Server.counts.save(id, stop, count_edit(survey, stop, riders)))
      :count_as_viewer(stop) =>
        _ = team.viewer.send(Server.counts.save(id, stop, count_edit(survey, stop, 3)))
      :move(act, first, last) => {
        batch = team.planner.send(
          Server.moderation.pick(id, act, at(clock_at(first)), at(clock_at(last)))
        )
        expect batch.replies == survey.sent_in.count((rider, sent) => {
          first <= sent <= last and survey.set_aside.has(rider) == (act is :put_back)
        })

        moved = team.planner.send(Server.moderation.confirm(batch))
        expect moved == batch.replies
      }
      :set_open(is_open) =>
        team.planner.send(Server.surveys.set_open(seen_by(team.planner, id), is_open))
      // The study is made with its first morning, and deleted with its last.
      :put_in => match only_study(team) {
        some(study) => team.planner.send(Server.studies.put_in(study.id, id))
        none => _ = team.planner.send(Server.studies.add("March", id))
      }
      :take_out => match only_study(team) {
        some(study) if study.survey_ids == [id] =>
          team.planner.send(Server.studies.delete(Seen.of(study)))
        some(study) => team.planner.send(Server.studies.take_out(study.id, id))
        none => {}
      }
      :correct_time => {
        listed = team.viewer.send(Server.studies.list()).first() else return false
        was: Text = if listed.latest.train.departs.minute == 42 { "07:42" } else { "07:24" }
        team.planner.send(correcting_time(listed.study.id, was, other_time(was)))
      }
      :delete => team.planner.send(Server.surveys.delete(seen_by(team.planner, id)))
      :crash => {
        kill()
        start([])
      }
    }
  } catch refusal {
    expect refusal.kind is :invalid | :forbidden | :not_found
    return false
  }

  true
}

fn only_study(team: Team) -> studies.Study? {
  team.viewer.send(Server.studies.list()).first().map(listed => copy listed.study)
}

fn count_edit(survey: ModelSurvey, stop: Int, riders: u8?) -> Edit<CountForm> {
  was = survey.counts.get(stop) else none
  Edit.of(
    CountForm { riders: was.map(n => state.Riders(n)) },
    CountForm { riders: riders.map(n => state.Riders(n)) },
  )
}

fn compare(team: Team, id: Int, survey: ModelSurvey) {
  for rider in Rider.all {
    shown = anonymous().send(Server.rides.my_journey(id, ticket_of(rider.name)))
    expect shown.map(it => (Int(it.from), Int(it.to))) == survey.journeys.get(rider)
  }

  if survey.is_deleted {
    expect team.viewer.send(Server.results.of_survey(id)) fails e and e.kind is :not_found
    return
  }

  train = anonymous().send(Server.rides.train(id))
  expect train.train == train_at(survey.departs, march_day(id))
  expect (train.stage is :open) == survey.is_open

  minutes = survey.sent_in.map((rider, sent) => Minute {
    start: at(clock_at(sent)),
    replies: 1,
    set_aside: if survey.set_aside.has(rider) { 1 } else { 0 },
  })

  expect team.planner.send(Server.moderation.by_minute(id)) == minutes.sorted_by(it => it.start)

  found = team.viewer.send(Server.results.of_survey(id))
  expect found.summary.set_aside == survey.set_aside.size
  compare_results(found, survey.counts, survey.counting())
  expect found.doubtful == [0, 1, 2, 3].filter(stop => survey.is_doubtful(stop))
}

fn ModelSurvey.counting(self) -> List<(Int, Int)> {
  @journeys.keys().filter(rider => not @set_aside.has(rider)).filter_map(it => @journeys.get(it))
}

fn ModelSurvey.is_doubtful(self, stop: Int) -> Bool {
  @counts[stop] is some(riders) and @counting().count(((from, _)) => from == stop) > riders
}

data ModelEstimate {
  origins: List<Origin>,
  stretches: List<(Int, Int, Bool)>,  // the load, the known riders, and whether it's marked
  peak: Int?,
}

fn model_estimate(counts: [Int?], journeys: [(Int, Int)]) -> ModelEstimate {
  var loads = [0, 0, 0, 0], origins = List<Origin>()
  for from, counted in counts {
    replies: List<Size> = List.filled_by(5, to => journeys.count(journey => journey == (from, to)))
    riders = counted else 0
    allocated = if replies.sum() > 0 { riders } else { 0 }
    trips = one_at_a_time(allocated, replies)
    for to, on_trip in trips {
      for stop in from..to { loads[stop] += on_trip }
    }

    origins.push(Origin {
      counted: counted.map(n => Size(n)),
      replies,
      trips,
      unallocated: riders - allocated,
    })
  }

  known = List.filled_by(4, stop => loads[stop] + origins[stop].unallocated)
  peak: Int? = if loads == [0, 0, 0, 0] { none } else { known.max() }
  stretches = List.filled_by(4, stop => (loads[stop], known[stop], known[stop] == peak))
  ModelEstimate { origins, stretches, peak }
}

fn figures_of(stretches: [Stretch]) -> List<(Int, Int, Bool)> {
  stretches.map(stretch => (stretch.load, stretch.known, stretch.is_most_crowded))
}

fn compare_results(found: results.Results, counts: [Int?], journeys: [(Int, Int)]) {
  expected = model_estimate(counts, journeys)
  expect found.origins == expected.origins
    and figures_of(found.summary.stretches) == expected.stretches
  expect found.summary.is_minimum
    == (counts.has(none) or expected.origins.any(origin => origin.unallocated > 0))
}

// Both mornings have 120 seats.
fn compare_study(team: Team, mornings: [ModelSurvey]) {
  study = only_study(team)
  expect (study is none) == mornings.is_empty()
  found = team.viewer.send(Server.study_results.of_study(study?.id else return))
  pooled = mornings.flat_map(morning => morning.counting())
  typical_counts: List<Int?> = List.filled_by(4, stop => {
    counted = mornings.filter_map(morning => morning.counts[stop])
    if counted.is_empty() {
      none
    } else {
      (F64(counted.sum()) / F64(counted.size)).round().to_int()
    }
  })

  compare_results(found.typical, typical_counts, pooled)
  expect found.typical.summary.set_aside == mornings.sum(morning => morning.set_aside.size)
  expect found.typical.doubtful
    == [0, 1, 2, 3].filter(stop => mornings.any(morning => morning.is_doubtful(stop)))

  rows = mornings.map(morning => model_estimate(morning.counts, pooled))
  expect found.mornings.map(it => figures_of(it.stretches)) == rows.map(row => copy row.stretches)
  var stood = Stood { mornings: 0, out_of: 0, is_minimum: false }
  for i, row in rows {
    shown = found.mornings[i]
    is_minimum = row.origins.any(origin => origin.counted is none or origin.unallocated > 0)
    expect shown.peak?.riders == row.peak and shown.is_minimum == is_minimum
    expect shown.is_busiest == (row.peak is some(most) and rows.all(it => (it.peak else 0) <= most))
    peak = row.peak else continue
    stood.out_of += 1
    if peak > 120 { stood.mornings += 1 } else if is_minimum { stood.is_minimum = true }
  }

  expect found.stood == (if stood.out_of > 0 { some(stood) } else { none })
}
