// The railway's lines, each with its stations.
import calls { Edit, Seen }
import server/backend { Tx, User }
import ../share/names { check_name_is_free, key_as_read, read_name }
import ../share/stations
import ./access
import ./state { State }

pub type LineName = state.LineName

// A line as it's typed. `stations` has one on each row.
pub data LineForm { name: LineName, stations: Text }

pub data Line { key id: Text, name: Text, stations: List<Text>, revision: Int }

fn shown(id: Str, saved: state.Line) -> Line {
  Line { id, name: saved.name, stations: saved.stations, revision: saved.revision }
}

export query list(user: User, db: State) -> List<Line> {
  lines = access.lines(db, user).map(((id, saved)) => shown(id, saved))
  lines.sorted_by(line => key_as_read(line.name))
}

export query form_for(user: User, db: State, id: Text) -> LineForm {
  as_typed(access.line(db, user, id))
}

// Returns the new line's id.
export mutation add(user: User, edit db: State, edit tx: Tx, typed: LineForm) -> Text {
  claim db.differs_only_in_lines(old db)

  access.permit(tx, :plan)
  id = tx.new_id()
  line = read_line(typed)
  check_name_is_free(line.name, "line", other_names(db, user, id))
  db.add_line(id, line)
  id
}

export mutation update(
  user: User,
  edit db: State,
  edit tx: Tx,
  id: Text,
  change: Edit<LineForm>,
) -> LineForm {
  access.permit(tx, :plan)
  was = access.line(db, user, id)
  var line = read_line(change.over(as_typed(was)))
  line.revision = if line.stations == was.stations { was.revision } else { was.revision + 1 }
  check_name_is_free(line.name, "line", other_names(db, user, id))
  db.lines.put(id, line)
  as_typed(line)
}

export mutation delete(user: User, edit db: State, edit tx: Tx, seen: Seen<Line>) {
  access.permit(tx, :plan)
  id = seen.value.id
  line = access.line(db, user, id)
  seen.check_unchanged(shown(id, line))
  db.delete_line(id, line.name)
}

fn as_typed(line: state.Line) -> LineForm {
  LineForm { name: line.name, stations: line.stations.join("\n") }
}

fn read_line(typed: LineForm) -> state.Line {
  name = read_name(typed.name)
  listed = stations.read_names(typed.stations)
  if stations.problem_with(listed) is some(problem) {
    fail calls.invalid(problem, field: "stations")
  }

  state.Line { name, stations: listed }
}

fn other_names(db: State, user: User, id: Str) -> List<Text> {
  access.lines(db, user).filter_map(((other_id, other)) => {
    if other_id == id { none } else { Text(other.name) }
  })
}
