// The list of lines.
import ../../src/lines
import ./layout { TeamLayout }
import ./route { Route }

view LinesScreen() at "/lines" in TeamLayout {
  live all_lines = await Server.lines.list()

  <title>"Lines"</title>
  <header><h1>"Lines"</h1></header>
  if @all_lines.is_empty() {
    <div class="empty">
      <h2>"No lines yet"</h2>
      <p>"A planner lists a line's stations here, and then picks a train on it to study."</p>
    </div>
  }
  <div class="cards">
    for line in @all_lines {
      <article class="card stack">
        <h2>{line.name}</h2>
        <Route stations={line.stations}/>
      </article>
    }
  </div>
}
