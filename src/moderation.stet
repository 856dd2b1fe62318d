// How a planner deals with false replies. It goes by when they were sent, and never reads a
// journey.
import server/backend { User }
import ./access
import ./state { State }

pub data Minute { start: Moment, replies: Int = 0 }

// Has each minute in which any of the survey's replies were last sent, in order.
export query by_minute(user: User, db: State, survey_id: Int) -> List<Minute> {
  var minutes = Map<Moment, Minute>()
  for sending in access.sendings(db, user, survey_id) {
    start = sending.at.round_down(1m)
    edit minute = minutes.get_or_insert(start, Minute { start })
    minute.replies += 1
  }

  minutes.values().sorted_by(minute => minute.start)
}
