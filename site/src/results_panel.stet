// What a survey or a study has found: the most crowded stretch, how far to trust that, the chart,
// and where to ask for more replies.
import ../../share/figures
import ../../src/results { Results, Summary }
import ./load_chart { LoadChart }
import ./needs_card { NeedsCard }
import ./wording

// Riders' links are only offered if there's an `open_survey_id`.
pub view ResultsPanel(
  stops: [Text],
  seats: Int?,
  found: Results,
  open_survey_id: Int? = none,
  is_pooled: Bool = false,
) {
  <div class="stack results">
    <Headline stops={stops} seats={seats} summary={found.summary}/>
    <Caveats stops={stops} found={found} is_pooled={is_pooled}/>
    <div class="chart-and-needs">
      <LoadChart stops={stops} seats={seats} found={found}/>
      <NeedsCard stops={stops} found={found} open_survey_id={open_survey_id}/>
    </div>
  </div>
}

view Headline(stops: [Text], seats: Int?, summary: Summary) {
  <div class="headline">
    <div class="finding">
      <p>"Most crowded stretch"</p>
      if figures.peak_riders(summary.stretches) is some(known) {
        <h2>{wording.most_crowded(stops, summary.stretches)}</h2>
        <p>{crowding(known, seats, is_minimum: summary.is_minimum)}</p>
      } else {
        <h2>"Not known yet"</h2>
        <p>"It shows once a station has both riders counted and a reply."</p>
      }
    </div>
    <dl>
      <div><dt>"Riders counted"</dt><dd>{summary.riders.with_commas()}</dd></div>
      <div><dt>"Replies"</dt><dd>{summary.replies.with_commas()}</dd></div>
      if summary.set_aside > 0 {
        <div><dt>"Replies set aside"</dt><dd>{summary.set_aside.with_commas()}</dd></div>
      }
      <div><dt>"Unallocated"</dt><dd>{summary.unallocated.with_commas()}</dd></div>
    </dl>
  </div>
}

fn crowding(known: Int, seats: Int?, is_minimum: Bool) -> Text {
  aboard = "{wording.hedge(is_minimum, :opens)}{known.with_noun("rider", "riders")}"
  count = seats else return "{aboard} aboard."
  against = "{aboard} for {count.with_noun("seat", "seats")}"
  if known <= count { return "{against}." }
  "{against}, so {wording.hedge(is_minimum, :within)}{(known - count).with_commas()} standing."
}

// What the chart leaves out, and figures that can't both be right.
view Caveats(stops: [Text], found: Results, is_pooled: Bool) {
  live unallocated = wording.stations(stops, figures.unallocated_stops(found.origins))
  live uncounted = wording.stations(stops, figures.uncounted_stops(found.origins))
  live doubtful = wording.stations(stops, found.doubtful)

  if @unallocated is some(stations) {
    <p class="alert warning">
      // Their replies may be among those that are set aside.
      if found.summary.set_aside > 0 {
        "No reply that counts is from"
      } else {
        "Nobody has replied from"
      }
      " {stations}, which leaves {found.summary.unallocated.with_noun("rider", "riders")} unallocated. They aren't in the loads, but each is surely aboard as far as the next stop."
      if found.summary.stretches.any(stretch => figures.maybe_aboard(stretch) > 0) {
        " They may ride on, so the train may be fuller, or fullest somewhere else."
      }
    </p>
  }
  if @uncounted is some(stations) {
    <p class="alert warning">
      "There's no head count for {stations}, so whoever boarded there is missing from the loads."
    </p>
  }
  if @doubtful is some(stations) {
    <p class="alert warning">
      "There are more replies than riders at {stations}"
      if is_pooled { ", in a morning's own survey" }
      ". The head count may be too low, or someone may have replied twice."
    </p>
  }
}
