// What a study has found. Only the team can ask. It's all worked out from its surveys' results, so
// it never reads a reply.
import server/backend { User }
import ./access
import ./each_morning
import ./results
import ./results { Results }
import ./state { State }
import ./studies
import ./studies { Study }
import ./surveys
import ./surveys { Survey }
import ./typical

pub type Morning = each_morning.Morning
pub type Stood = each_morning.Stood

pub data StudyResults {
  study: Study,
  latest: Survey,
  seats: Int?,  // those of the latest morning that gives any
  typical: Results,
  mornings: List<Morning>,  // in date order
  stood: Stood?,
}

export query of_study(user: User, db: State, id: Text) -> StudyResults {
  saved = access.study(db, user, id)
  in_order = access.mornings(db, user, saved).map(it => surveys.shown(it.0, it.1))
  latest = in_order[in_order.size - 1]
  own = in_order.map(survey => results.of_survey(user, db, survey.id))
  pooled = typical.morning(own, latest.stops.size - 1)
  mornings = each_morning.rows(in_order, own, pooled)
  StudyResults {
    study: studies.shown(id, saved),
    latest,
    seats: in_order.filter_map(survey => survey.train.seats).last().map(seats => Int(seats)),
    typical: pooled,
    stood: each_morning.stood(mornings),
    mornings,
  }
}
