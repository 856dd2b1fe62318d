// What a study has found. Only the team can ask. It's all worked out from its surveys' results, so
// it never reads a reply.
import server/backend { User }
import ./access
import ./results
import ./results { Results }
import ./state { State }
import ./studies
import ./studies { Study }
import ./surveys
import ./surveys { Survey }
import ./typical

// `seats` are those of the latest morning that gives any.
pub data StudyResults { study: Study, latest: Survey, seats: Int?, typical: Results }

export query of_study(user: User, db: State, id: Text) -> StudyResults {
  saved = access.study(db, user, id)
  in_order = access.mornings(db, user, saved).map(it => surveys.shown(it.0, it.1))
  latest = in_order[in_order.size - 1]
  own = in_order.map(survey => results.of_survey(user, db, survey.id))
  StudyResults {
    study: studies.shown(id, saved),
    latest,
    seats: in_order.filter_map(survey => survey.train.seats).last().map(seats => Int(seats)),
    typical: typical.morning(own, latest.stops.size - 1),
  }
}
