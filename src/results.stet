// What a survey has found. Only the team can ask.
import server/backend { User }
import ../share/figures { Origin, Stretch, stops_where }
import ./access
import ./estimate
import ./needs
import ./state { State }

pub type Need = needs.Need

// The replies that are set aside aren't in `replies`, or in any other figure.
pub data Summary {
  stretches: List<Stretch>,
  riders: Int,
  replies: Int,
  set_aside: Int,
  unallocated: Int,
  is_minimum: Bool,  // whether there may have been more riders aboard than its stretches show
}

// `doubtful` has the stops where there were more replies than riders.
pub data Results { summary: Summary, origins: List<Origin>, needs: List<Need>, doubtful: List<Int> }

export query of_survey(user: User, db: State, id: Int) -> Results {
  claim succeeds == (db.surveys.row(id) is not none)

  // Each estimate is made from this survey's own head count, and all of its own replies that count.
  claim if succeeds {
    db.surveys.row(id) is some(survey)
      and result.origins.size == survey.stops.size - 1
      and every stop, origin in result.origins {
        estimate.is_right(
          origin,
          stop,
          db.counts.row((id, stop)).map(count => Size(count.riders)),
          survey.stops.size,
          db.journeys_of(id),
        )
      }
  }

  claim if succeeds {
    estimate.are_totals(result.origins.map(origin => origin.replies))
  }

  claim if succeeds { is_right_summary(result.summary, result.origins) }
  claim if succeeds { result.summary.set_aside == db.not_counting(id) }
  claim if succeeds {
    every stop, origin in result.origins {
      result.doubtful.has(stop)
        == (origin.counted is some(riders) and origin.replies.sum() > riders)
    }
  }

  claim if succeeds { identical(result.needs, needs.needs(result.origins)) }

  boarding_stops = access.survey(db, user, id).stops.size - 1
  counts: List<Size?> = List.filled_by(
    boarding_stops,
    stop => access.head_count(db, user, id, stop).map(count => Size(count.riders)),
  )
  origins = estimate.origins(counts, db.all_journeys(user, id))
  summary = summarize(origins, db.count_set_aside(user, id))
  doubtful = stops_where(boarding_stops, stop => {
    origins[stop].counted is some(riders) and origins[stop].replies.sum() > riders
  })

  Results { summary, needs: needs.needs(origins), doubtful, origins }
}

pub fn summarize(origins: [Origin], set_aside: Int) -> Summary {
  proved require estimate.are_balanced(origins)
  claim is_right_summary(result, origins)

  Summary {
    stretches: estimate.stretches(origins),
    riders: figures.riders_counted(origins),
    replies: origins.sum(origin => origin.replies.sum()),
    set_aside,
    unallocated: origins.sum(origin => origin.unallocated),
    is_minimum: figures.is_minimum(origins),
  }
}

pub spec fn is_right_summary(summary: Summary, origins: [Origin]) -> Bool {
  estimate.are_balanced(origins)
    and estimate.are_right_stretches(summary.stretches, origins)
    and estimate.accounts_for_everyone(summary.stretches, origins)
    and estimate.hides_no_crowd(summary.stretches, origins)
    and summary.riders == origins.sum(origin => origin.counted else 0)
    and summary.replies == origins.sum(origin => origin.replies.sum())
    and summary.unallocated == origins.sum(origin => origin.unallocated)
    and summary.is_minimum == not estimate.has_whole_train(origins)
}
