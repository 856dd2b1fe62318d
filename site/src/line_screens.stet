// The list of lines, and the screens where a planner adds or edits one.
import calls
import editing { Draft }
import icons { Icon }
import router
import widgets/dialog
import ../../share/stations
import ../../src/account
import ../../src/lines { Line, LineForm }
import ./layout { Field, TeamLayout }
import ./route { Route }

view LinesScreen() at "/lines" in TeamLayout {
  live all_lines = await Server.lines.list()
  live allowed = await Server.account.allowed()

  <title>"Lines"</title>
  <header>
    <h1>"Lines"</h1>
    if @allowed.has(:plan) {
      <a class="button primary" href="/new-line"><Icon name={icons.plus}/>"Add a line"</a>
    }
  </header>
  if @all_lines.is_empty() {
    <div class="empty">
      <h2>"No lines yet"</h2>
      <p>"A planner lists a line's stations here, and then picks a train on it to study."</p>
    </div>
  }
  <div class="cards">
    for line in @all_lines { <LineCard line={line} may_plan={@allowed.has(:plan)}/> }
  </div>
}

view LineCard(line: Line, may_plan: Bool) {
  live decision = calls.deciding_on(line)

  fn delete() {
    detail = "Its surveys and their results are kept."
    if await dialog.confirm("Delete {line.name}?", detail, accept: "Delete", is_destructive: true) {
      await Server.lines.delete(@decision.seen)
    }
  }

  <article class="card stack">
    <h2>{line.name}</h2>
    <Route stations={line.stations}/>
    if may_plan {
      <div class="row">
        <a
          class="button"
          href="/new-survey?line={line.id}"
          aria-label="Survey a train on {line.name}"
        >
          "Survey a train"
        </a>
        <a class="button ghost" href="/lines/{line.id}" aria-label="Edit {line.name}">"Edit"</a>
        <button class="ghost" aria-label="Delete {line.name}" on.click={await delete()}>
          "Delete"
        </button>
      </div>
    }
  </article>
}

view NewLineScreen() at "/new-line" in TeamLayout {
  var draft = Draft<LineForm>.blank()

  <title>"Add a line"</title>
  <h1>"Add a line"</h1>
  <form
    edits={edit @draft}
    key={1}
    on.submit={
      _ = await Server.lines.add(form)
      router.push("/lines")
    }
  >
    <LineFields line={edit @draft}/>
  </form>
}

view EditLineScreen(id: Text) at "/lines/{id}" in TeamLayout {
  live saved = await Server.lines.form_for(id)
  var draft = Draft.of(@saved)

  <title>"Edit {@saved.name}"</title>
  <hgroup>
    <h1>"Edit {@saved.name}"</h1>
    <p>"Surveys that are already set up keep the stops that they have."</p>
  </hgroup>
  <form
    edits={edit @draft}
    key={id}
    on.submit={
      await Server.lines.update(id, form)
      router.push("/lines")
    }
  >
    <LineFields line={edit @draft}/>
  </form>
}

view LineFields(edit line: Draft<LineForm>) {
  live names = stations.read_names(@line.stations.text())

  <div class="form-with-map">
    <div class="stack">
      <Field label="Name" value={edit @line.name} required autocomplete="off"/>
      <div>
        <label>
          "Stations"
          <textarea class="station-list" value={edit @line.stations} required></textarea>
        </label>
      </div>
      <p class="muted">
        "Put each on a row of its own, from one end of the line to the other. You can paste a column from a timetable."
      </p>
      <div class="row">
        <button class="primary">"Save line"</button>
        <button type="button" on.click={router.push("/lines")}>"Cancel"</button>
      </div>
    </div>
    <aside class="card stack" aria-label="Preview">
      <h2>{@names.size.with_noun("station", "stations")}</h2>
      <Route stations={@names}/>
    </aside>
  </div>
}
