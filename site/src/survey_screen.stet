// One survey, as the team sees it.
import calls
import icons { Icon }
import widgets/tabs
import widgets/toasts
import ../../src/account
import ../../src/counts
import ../../src/results
import ../../src/studies
import ../../src/surveys { Survey }
import ./counts_panel { CountsPanel }
import ./layout { TeamLayout }
import ./reply_times_panel { ReplyTimesPanel }
import ./results_panel { ResultsPanel }
import ./sharing
import ./stage_badge { StageBadge }
import ./train_panel { TrainPanel }
import ./trips_panel { TripsPanel }
import ./wording

table Tab | label: Str {
  results | "Results"
  trips   | "Trips"
  counts  | "Head counts"
  times   | "Reply times"
  train   | "Train"
}

view SurveyScreen(id: Int, edit tab: Tab = :results) at "/surveys/{id}" in TeamLayout {
  live survey = await Server.surveys.one(id)
  live allowed = await Server.account.allowed()
  live stop_counts = await Server.counts.list(id)
  live found = await Server.results.of_survey(id)
  live in_studies = await Server.studies.of_survey(id)
  live offered = Tab.all.filter(it => match it {
    :times => @allowed.has(:moderate)
    :train => @allowed.has(:plan)
    else => true
  })

  live shown: Tab = if @offered.has(@tab) { @tab } else { :results }

  // These are kept here, so that a planner can look at the results and come back to the same span.
  var first_minute: Moment? = none
  var last_minute: Moment? = none

  <title>{wording.train_name(@survey)}</title>
  <header>
    <hgroup>
      <h1>{wording.train_name(@survey)}</h1>
      <p class="row">
        <span>{wording.line_and_date(@survey)}</span><StageBadge stage={@survey.stage}/>
      </p>
      if not @in_studies.is_empty() {
        <p class="row in-studies">
          if @in_studies.size == 1 { "In the study" } else { "In the studies" }
          for study in @in_studies { <a href="/studies/{study.id}">{study.name}</a> }
        </p>
      }
    </hgroup>
    <div class="row">
      if @survey.stage is not :closed {
        <button on.click={await sharing.copy_link(id)}>
          <Icon name={icons.link}/>"Copy riders' link"
        </button>
      }
      if @allowed.has(:plan) { <StageButton survey={@survey}/> }
    </div>
  </header>
  <tabs.Tabs
    id="survey"
    aria-label="Parts of this survey"
    items={@offered}
    selected={@shown}
    on.select={@tab = value}
  >
    view label(item) { {item.label} }
  </tabs.Tabs>
  <tabs.Panel id="survey">
    match @shown {
      :results => <ResultsPanel
        stops={@survey.stops}
        seats={@survey.train.seats}
        found={@found}
        open_survey_id={if @survey.stage is :open { id } else { none }}
      />
      :trips => <TripsPanel
        stops={@survey.stops}
        origins={@found.origins}
        file_name="trips-{@survey.train.date}-survey-{id}.csv"
      />
      :counts => {}
      :times => <ReplyTimesPanel
        survey={@survey}
        summary={@found.summary}
        first={edit @first_minute}
        last={edit @last_minute}
      />
      :train => <TrainPanel survey={@survey}/>
    }

    // This is only hidden, so that a count that hasn't been saved outlasts a look at another tab.
    <div hidden={@shown is not :counts}>
      <CountsPanel survey={@survey} stops={@stop_counts} may_count={@allowed.has(:count)}/>
    </div>
  </tabs.Panel>
}

view StageButton(survey: Survey) {
  live decision = calls.deciding_on(survey)

  fn set_open(is_open: Bool) {
    await Server.surveys.set_open(@decision.seen, is_open)
    toasts.show(
      if is_open { "Riders can reply now." } else { "Replies and head counts have stopped." }
    )
  }

  match survey.stage {
    :planned => <button class="primary" on.click={await set_open(true)}>"Open survey"</button>
    :open => <button on.click={await set_open(false)}>"Close survey"</button>
    :closed => <button on.click={await set_open(true)}>"Reopen survey"</button>
  }
}
