// Where a planner picks a train to study.
import editing { Draft }
import router
import ../../src/lines { Line }
import ../../src/surveys { Train }
import ./layout { TeamLayout }
import ./train_fields { TrainFields }

// `checked` is the revision of the line that the planner began with, or was last told of. It's in
// the address, since what they've typed comes back after a reload or Back, and a var wouldn't.
view NewSurveyScreen(
  edit line: Text = "",
  edit checked: Int? = none,
) at "/new-survey" in TeamLayout {
  live all_lines = await Server.lines.list()
  live chosen = @all_lines.first_where(it => @line.is_empty() or it.id == @line)

  // The default goes in the address, since a colleague may put another line first at any time.
  task keep_default {
    run while @line.is_empty() and @chosen is not none

    if @chosen is some(first) { @line = first.id }
  }

  task keep_revision {
    run while @checked is none and @chosen is not none

    @checked = @chosen?.revision
  }

  <title>"New survey"</title>
  <h1>"Pick a train to study"</h1>
  if @chosen is some(chosen) {
    <NewSurveyForm line={chosen} checked={edit @checked}>
      <label>
        "Line"
        <select
          value={chosen.id}
          on.change={
            @line = value
            @checked = none
          }
        >
          for choice in @all_lines { <option value={choice.id}>{choice.name}</option> }
        </select>
      </label>
    </NewSurveyForm>
  } else if not @all_lines.is_empty() {
    <div class="empty">
      <h2>"That line has been deleted"</h2>
      <a class="button primary" href="/new-survey">"Pick another line"</a>
    </div>
  } else {
    <div class="empty">
      <h2>"There's no line to survey yet"</h2>
      <a class="button primary" href="/new-line">"Add a line"</a>
    </div>
  }
}

// `children` is the field that picks the line.
view NewSurveyForm(line: Line, edit checked: Int?, children: view()) {
  var draft = Draft<Train>.blank()
  var is_reversed = false
  live stations = if @is_reversed { line.stations.reversed() } else { copy line.stations }

  <form
    class="form-with-map"
    edits={edit @draft}
    key={1}
    on.submit={
      id = await Server.surveys.add(line.id, form, checked_revision: @checked) catch refusal {
        // Now that they've been told, they may go on with the stations that are shown.
        if refusal.code == "stations_changed" { @checked = none }
        fail refusal
      }

      router.push("/surveys/{id}")
    }
  >
    <div class="stack">
      children()
      <label>
        "Direction"
        <select value={@is_reversed} on.change={@is_reversed = value}>
          <option value="false">"Toward {line.stations.last() else ""}"</option>
          <option value="true">"Toward {line.stations.first() else ""}"</option>
        </select>
      </label>
      <TrainFields train={edit @draft}/>
      <label>
        <input type="checkbox" name="is_open" checked/> "Open it for replies and head counts now"
      </label>
    </div>
    <fieldset name="stops" key={line.id}>
      <legend>"Calls at"</legend>
      for station in @stations key station {
        <label><input type="checkbox" name="stops" value={station} checked/> {station}</label>
      }
      <p class="muted">"Untick any that the train skips. The stops can't be changed later."</p>
    </fieldset>
    <div class="row">
      <button class="primary">"Create survey"</button>
      <button type="button" on.click={router.push("/surveys")}>"Cancel"</button>
    </div>
  </form>
}
