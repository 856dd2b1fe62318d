// How a planner deals with false replies. It goes by when they were sent, and never reads a
// journey.
import calls
import server/backend { Tx, User }
import ./access
import ./state { State }

// `replies` includes those that are set aside.
pub data Minute { start: Moment, replies: Int = 0, set_aside: Int = 0 }

pub type Act = set_aside | put_back

// What a planner is told before they confirm. The replies in it were last sent from `first` through
// `last`, which is the time of the latest, so one that arrives afterward is never among them.
pub data Batch { survey_id: Int, act: Act, first: Moment, last: Moment, replies: Int }

// Has each minute in which any of the survey's replies were last sent, in order.
export query by_minute(user: User, db: State, survey_id: Int) -> List<Minute> {
  var minutes = Map<Moment, Minute>()
  for sending in access.sendings(db, user, survey_id) {
    start = sending.at.round_down(1m)
    edit minute = minutes.get_or_insert(start, Minute { start })
    minute.replies += 1
    if sending.is_set_aside { minute.set_aside += 1 }
  }

  minutes.values().sorted_by(minute => minute.start)
}

// Finds the replies that `act` would move in a span of whole minutes, which includes both ends.
export query pick(
  user: User,
  db: State,
  survey_id: Int,
  act: Act,
  first_minute: Moment,
  last_minute: Moment,
) -> Batch {
  sendings = access.sendings(db, user, survey_id)
  (first, last) = (first_minute.round_down(1m), last_minute.round_down(1m))
  check_runs_forward(first, last)
  times = sendings
    .filter(it => first <= it.at < last + 1m and it.is_set_aside == (act is :put_back))
    .map(it => it.at)
  Batch { survey_id, act, first, last: times.max() else first, replies: times.size }
}

// Returns how many it moved. It goes ahead if the batch has shrunk. Otherwise whoever sent the
// false replies could hold it up for good, by withdrawing one every second.
export mutation confirm(user: User, edit db: State, edit tx: Tx, batch: Batch) -> Int {
  claim if succeeds {
    db.has_marked(old db, batch.survey_id, batch.first, batch.last, batch.act is :set_aside)
      and result <= batch.replies
  }

  claim if succeeds and batch.act is :put_back { db.counting(batch.survey_id) <= 10_000 }

  access.permit(tx, :moderate)
  if access.survey(db, user, batch.survey_id).stage is not :open {
    fail calls.invalid("This survey isn't open, so its replies can't be set aside or put back.")
  }

  check_runs_forward(batch.first, batch.last)
  moved = db.mark_replies(batch.survey_id, batch.first, batch.last, batch.act is :set_aside)
    else fail calls.invalid(
      "More than 10,000 replies would then count, so none have been put back."
    )

  // Failing undoes the marks, since the call is one transaction.
  if moved > batch.replies {
    fail calls.invalid(
      "Those minutes now have more replies to move than you were told. Nothing has changed, so try again."
    )
  }

  moved
}

fn check_runs_forward(first: Moment, last: Moment) {
  if last < first {
    fail calls.invalid("The last minute can't be before the first.")
  }
}
