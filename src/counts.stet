// Head counts: how many people staff saw board at each stop.
import calls { Edit }
import server/backend { Tx, User }
import ./access
import ./account
import ./roles { Role }
import ./state { HeadCount, State }

pub type Riders = state.Riders

// `riders` is none until the stop has been counted.
pub data CountForm { riders: Riders? }

pub data StopCount {
  key stop: Int,
  station: Text,
  count: CountForm,
  counted_by: Text?,
  counted_at: Moment?,
}

// Has every stop but the last, where nobody boards.
export query list(user: User, db: State, survey_id: Int) -> List<StopCount> {
  stops = access.survey(db, user, survey_id).stops
  List.filled_by(stops.size - 1, stop => {
    saved = access.head_count(db, user, survey_id, stop)
    StopCount {
      stop,
      station: stops[stop],
      count: CountForm { riders: saved?.riders },
      counted_by: saved.map(count => account.name_of(db, count.counted_by)),
      counted_at: saved?.counted_at,
    }
  })
}

// Enters, corrects or clears a count. It's refused if a colleague has changed that one meanwhile.
export mutation save(
  user: User,
  edit db: State,
  edit tx: Tx,
  survey_id: Int,
  stop: Int,
  change: Edit<CountForm>,
) -> CountForm {
  // What was typed is saved for that stop of that survey, and no other count is touched.
  spec was = CountForm { riders: old db.counts.row((survey_id, stop))?.riders }
  claim db.counts.differs_only_at(old db.counts, (survey_id, stop))
  claim if succeeds {
    result == change.over(was) and db.counts.row((survey_id, stop))?.riders == result.riders
  }

  // Staff are never turned away from an open survey's stop, unless a colleague got there first.
  claim if old tx.role >= Role.staff.rank()
      and old db.surveys.row(survey_id) is some(survey)
      and survey.stage is :open
      and 0 <= stop < survey.stops.size - 1
      and change.over(was) returns _ {
    succeeds
  }

  access.permit(tx, :count)
  survey = access.survey(db, user, survey_id)
  if survey.stage is not :open {
    fail calls.invalid(
      "This survey isn't open, so the count wasn't saved. Ask a planner to open it."
    )
  }

  if not survey.boards_at(stop) { fail calls.invalid("Nobody boards this train there.") }

  saved = CountForm { riders: access.head_count(db, user, survey_id, stop)?.riders }
  typed = change.over(saved)
  if typed == saved { return saved }

  match typed.riders {
    some(riders) => db.counts.put((survey_id, stop), HeadCount {
      riders,
      counted_by: tx.user_id,
      counted_at: tx.now,
    })
    none => db.counts.remove((survey_id, stop))
  }

  typed
}
