// The railway's lines, each with its stations.
import unicode
import server/backend { User }
import ./access
import ./state { State }

pub data Line { key id: Text, name: Text, stations: List<Text> }

fn shown(id: Str, saved: state.Line) -> Line {
  Line { id, name: saved.name, stations: saved.stations }
}

export query list(user: User, db: State) -> List<Line> {
  lines = access.lines(db, user).map(((id, saved)) => shown(id, saved))
  lines.sorted_by(line => unicode.name_key(line.name))
}
