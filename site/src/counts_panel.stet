// Where staff enter how many people boarded at each stop.
import editing { Draft }
import widgets/relative_time { RelativeTime }
import widgets/toasts
import ../../src/counts { StopCount }
import ../../src/surveys { Survey }

pub view CountsPanel(survey: Survey, stops: [StopCount], may_count: Bool) {
  live counted = stops.filter_map(stop => stop.count.riders)

  <div class="stack counts">
    <hgroup>
      <h2>"How many boarded at each station?"</h2>
      <p>
        "{@counted.size} of {stops.size} counted · {@counted.sum().with_noun("rider", "riders")} so far"
      </p>
    </hgroup>
    if not may_count {
      <p class="alert">"Only staff can enter head counts."</p>
    } else if survey.stage is not :open {
      <p class="alert">"This survey isn't open. Counts can be entered once a planner opens it."</p>
    }
    <ol class="route">
      for stop in stops {
        <li>
          <div class="count-station">
            <strong>{stop.station}</strong>
            <small class="muted"><CountedBy stop={stop}/></small>
          </div>
          if may_count and survey.stage is :open {
            <CountEditor survey_id={survey.id} stop={stop}/>
          } else if stop.count.riders is some(riders) {
            <strong class="number">{riders.with_commas()}</strong>
          }
        </li>
      }
      <li>
        <div class="count-station">
          <strong>{survey.stops.last() else ""}</strong>
          <small class="muted">"Last stop, so nobody boards"</small>
        </div>
      </li>
    </ol>
  </div>
}

view CountedBy(stop: StopCount) {
  if stop.counted_by is some(name) and stop.counted_at is some(at) {
    "Counted by {name}, "
    <RelativeTime at={at} is_past={true}/>
  } else {
    "Not counted yet"
  }
}

// Each stop has a form of its own, so that staff on different platforms never get in each other's
// way.
view CountEditor(survey_id: Int, stop: StopCount) {
  var draft = Draft.of(stop.count)

  <form
    class="count-form"
    edits={edit @draft}
    key={stop.stop}
    on.submit={
      await Server.counts.save(survey_id, stop.stop, form)
      toasts.show("The count for {stop.station} has been saved.", kind: :success)
    }
  >
    <input
      inputmode="numeric"
      autocomplete="off"
      aria-label="Boarded at {stop.station}"
      value={edit @draft.riders}
    />
    <button class.primary={@draft.value() != stop.count} aria-label="Save {stop.station}">
      "Save"
    </button>
  </form>
}
