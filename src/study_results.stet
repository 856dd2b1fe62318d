// What a study has found. Only the team can ask. It's all worked out from its surveys' results, so
// it never reads a reply.
import server/backend { User }
import ./access
import ./each_morning
import ./estimate
import ./needs
import ./results
import ./results { Results }
import ./state { State }
import ./studies
import ./studies { Study }
import ./surveys
import ./surveys { Survey }
import ./typical

pub type Morning = each_morning.Morning
pub type Stood = each_morning.Stood

pub data StudyResults {
  study: Study,
  latest: Survey,
  seats: Int?,  // those of the latest morning that gives any
  typical: Results,
  mornings: List<Morning>,  // in date order
  stood: Stood?,
}

export query of_study(user: User, db: State, id: Text) -> StudyResults {
  // It has each of the study's surveys, and no others, in date order.
  claim if succeeds {
    db.studies.row(id) is some(study)
      and is_permutation(result.mornings.map(it => it.survey.id), study.survey_ids)
      and (every it in result.mornings { db.surveys.row(it.survey.id)?.train == it.survey.train })
      and every i in 1..result.mornings.size {
        result.mornings[i - 1].survey.train.date <= result.mornings[i].survey.train.date
      }
  }

  // The typical morning is made from their own head counts, and all of their replies that count.
  claim if succeeds {
    every stop, origin in result.typical.origins {
      counts = result.mornings.map(it => count_at(db, it.survey.id, stop))
      typical.is_mean(origin.counted, counts) and typical.lies_between(origin.counted, counts)
    }
  }

  claim if succeeds {
    every from, origin in result.typical.origins {
      estimate.is_spread(origin) and every to, replies in origin.replies {
        replies
          == result.mornings.sum(it => estimate.times_named(from, to, db.journeys_of(it.survey.id)))
      }
    }
  }

  claim if succeeds {
    result.typical.origins.size == result.latest.stops.size - 1
      and results.is_right_summary(result.typical.summary, result.typical.origins)
      and result.typical.summary.set_aside
        == result.mornings.sum(it => db.not_counting(it.survey.id))
      and identical(result.typical.needs, needs.needs(result.typical.origins))
  }

  // Each morning's row spreads its own head counts by the pooled replies.
  claim if succeeds {
    replies = result.typical.origins.map(it => it.replies)
    every morning in result.mornings {
      counts = range_list(0, replies.size).map(stop => count_at(db, morning.survey.id, stop))
      each_morning.spreads(morning, counts, replies)
    }
  }

  claim if succeeds { each_morning.marks_busiest(result.mornings) }
  claim if succeeds {
    every morning in result.mornings { each_morning.has_right_peak(morning) }
  }

  saved = access.study(db, user, id)
  surveyed = access.mornings(db, user, saved)
  in_order = surveyed.map(it => surveys.shown(it.0, it.1))
  latest = in_order[in_order.size - 1]
  own = in_order.map(survey => results.of_survey(user, db, survey.id))
  pooled = typical.morning(own, latest.stops.size - 1)
  mornings = each_morning.rows(in_order, own, pooled)
  prove mornings.map(it => it.survey.id) == surveyed.map(it => it.0)
  prove every stop in 0..pooled.origins.size {
    own.map(it => it.origins[stop].counted) == mornings.map(it => count_at(db, it.survey.id, stop))
  }

  prove every from in 0..pooled.origins.size {
    every to in 0..=pooled.origins.size {
      own.map(it => it.origins[from].replies[to])
        == mornings.map(it => estimate.times_named(from, to, db.journeys_of(it.survey.id)))
    }
  }

  prove every i, morning in mornings {
    own[i].origins.map(it => it.counted)
      == range_list(0, pooled.origins.size).map(stop => count_at(db, morning.survey.id, stop))
  }

  prove own.map(it => it.summary.set_aside) == mornings.map(it => db.not_counting(it.survey.id))
  StudyResults {
    study: studies.shown(id, saved),
    latest,
    seats: in_order.filter_map(survey => survey.train.seats).last().map(seats => Int(seats)),
    typical: pooled,
    stood: each_morning.stood(mornings),
    mornings,
  }
}

spec fn count_at(db: State, survey_id: Int, stop: Int) -> Size? {
  db.counts.row((survey_id, stop)).map(count => Size(count.riders))
}
