// One study, as the team sees it.
import widgets/tabs
import ../../src/account
import ../../src/study_results
import ./layout { TeamLayout }
import ./mornings_panel { MorningsPanel }
import ./results_panel { ResultsPanel }
import ./study_setup_panel { StudySetupPanel }
import ./trips_panel { TripsPanel }
import ./wording

table Tab  | label: Str {
  typical  | "Typical morning"
  trips    | "Trips"
  mornings | "Morning by morning"
  setup    | "Set up"
}

view StudyScreen(id: Text, edit tab: Tab = :typical) at "/studies/{id}" in TeamLayout {
  live found = await Server.study_results.of_study(id)
  live allowed = await Server.account.allowed()
  live offered = Tab.all.filter(it => it is not :setup or @allowed.has(:study))
  live shown: Tab = if @offered.has(@tab) { @tab } else { :typical }
  live latest = @found.latest
  live first_date = @found.mornings[0].survey.train.date

  <title>{@found.study.name}</title>
  <hgroup>
    <h1 class="study-name">{@found.study.name}</h1>
    <p>
      "{wording.train_name(@latest)} · {@latest.line_name} · "
      {wording.mornings(@found.mornings.size, @first_date, @latest.train.date)}
    </p>
  </hgroup>
  <tabs.Tabs
    id="study"
    aria-label="Parts of this study"
    items={@offered}
    selected={@shown}
    on.select={@tab = value}
  >
    view label(item) { {item.label} }
  </tabs.Tabs>
  <tabs.Panel id="study">
    match @shown {
      :typical => <div class="stack">
        <p class="muted">
          "Each station's count is the mean of the mornings when it was counted. All the mornings' replies are pooled."
        </p>
        <ResultsPanel stops={@latest.stops} seats={@found.seats} found={@found.typical} is_pooled/>
      </div>
      :trips => <TripsPanel
        stops={@latest.stops}
        origins={@found.typical.origins}
        file_name="trips-study-{@found.study.name}.csv"
      />
      :mornings => <MorningsPanel found={@found}/>
      :setup => <StudySetupPanel
        study={@found.study}
        mornings={@found.mornings.map(it => copy it.survey)}
      />
    }
  </tabs.Panel>
}
