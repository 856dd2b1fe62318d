// A made-up survey, which shows a new team what the results look like.
import calls { Edit }
import codec
import time
import server/backend { Now, Tx, User }
import ./access
import ./counts { CountForm, Riders }
import ./lines { LineForm }
import ./rides { Journey }
import ./state { State, Train }
import ./surveys

// `replies` has the number of replies that name each of the later stops.
data Stop { name: Text, boarded: Riders?, replies: List<Int> }

const stops: List<Stop> = [
  Stop { name: "Saltmarsh", boarded: 86, replies: [0, 1, 0, 1, 2, 1, 2, 4] },
  Stop { name: "Heron Quay", boarded: 124, replies: [0, 1, 0, 4, 2, 2, 5] },
  Stop { name: "Mill Lane", boarded: 47, replies: [] },
  Stop { name: "Ashgrove", boarded: 193, replies: [0, 2, 1, 1, 3] },
  Stop { name: "Priory Road", boarded: 138, replies: [3, 1, 2, 3] },
  Stop { name: "University", boarded: 41, replies: [1, 1, 3] },
  Stop { name: "Canal Junction", boarded: 72, replies: [1, 3] },
  Stop { name: "Market Street", boarded: 19, replies: [2] },
  Stop { name: "Central", boarded: none, replies: [] },
]

// Returns the survey's id. It's left open, so that they can try replying to it.
export mutation load(user: User, edit db: State, edit tx: Tx) -> Int {
  access.permit(tx, :plan)
  names = stops.map(stop => copy stop.name)
  line = LineForm { name: "Sample Line", stations: names.join("\n") }
  line_id = lines.add(user, edit db, edit tx, line) catch _ {
    fail calls.invalid(
      "The sample is already here. To load it again, delete the Sample Line and its survey."
    )
  }

  departs = time.TimeOfDay.of(7, 42, 0) else panic("that's a time")
  train = Train { date: time.date(tx.now), departs, seats: 420 }
  id = surveys.add(user, edit db, edit tx, line_id, names, train, is_open: true)
  for from, stop in stops {
    if stop.boarded is none { continue }
    count = Edit.of(CountForm { riders: none }, CountForm { riders: stop.boarded })
    _ = counts.save(user, edit db, edit tx, id, from, count)
  }

  add_replies(edit db, tx.now, id)
  id
}

fn add_replies(edit db: State, now: Now, survey_id: Int) {
  claim db.adds_only_fitting_replies(old db, survey_id)

  for journey in journeys() {
    invariant db.adds_only_fitting_replies(old db, survey_id)

    rides.reply(edit db, now, survey_id, codec.hex(Random.bytes(16)), journey)
  }
}

fn journeys() -> List<Journey> {
  var all = List<Journey>()
  for from, stop in stops {
    for stops_passed, count in stop.replies {
      all.grow_by(count, Journey { from, to: from + stops_passed + 1 })
    }
  }

  all
}
