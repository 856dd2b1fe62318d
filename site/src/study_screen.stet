// One study, as the team sees it.
import widgets/tabs
import ../../src/study_results
import ./layout { TeamLayout }
import ./mornings_panel { MorningsPanel }
import ./results_panel { ResultsPanel }
import ./trips_panel { TripsPanel }
import ./wording

table Tab  | label: Str {
  typical  | "Typical morning"
  trips    | "Trips"
  mornings | "Morning by morning"
}

view StudyScreen(id: Text, edit tab: Tab = :typical) at "/studies/{id}" in TeamLayout {
  live found = await Server.study_results.of_study(id)
  live latest = @found.latest
  live first_date = @found.mornings[0].survey.train.date

  <title>{@found.study.name}</title>
  <hgroup>
    <h1>{@found.study.name}</h1>
    <p>
      "{wording.train_name(@latest)} · {@latest.line_name} · "
      {wording.mornings(@found.mornings.size, @first_date, @latest.train.date)}
    </p>
  </hgroup>
  <tabs.Tabs
    id="study"
    aria-label="Parts of this study"
    items={Tab.all}
    selected={@tab}
    on.select={@tab = value}
  >
    view label(item) { {item.label} }
  </tabs.Tabs>
  <tabs.Panel id="study">
    match @tab {
      :typical => <div class="stack">
        <p class="muted">
          "Each station's count is the mean of the mornings when it was counted. All the mornings' replies are pooled."
        </p>
        <ResultsPanel stops={@latest.stops} seats={@found.seats} found={@found.typical} is_pooled/>
      </div>
      :trips => <TripsPanel
        stops={@latest.stops}
        origins={@found.typical.origins}
        file_name="trips-study-{@found.study.name}.csv"
      />
      :mornings => <MorningsPanel found={@found}/>
    }
  </tabs.Panel>
}
