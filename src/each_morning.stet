// How full the train was on each of a study's mornings.
import ../share/figures { Origin, Stretch }
import ./estimate
import ./results { Results }
import ./surveys { Survey }

// The most crowded stretch's known riders. `standing` is none if the seats aren't given.
pub data Peak { riders: Int, standing: Int? }

// Its figures come from spreading its own head counts by the study's pooled replies.
pub data Morning {
  survey: Survey,
  riders: Int,  // counted
  stretches: List<Stretch>,
  uncounted: List<Int>,    // stops
  unallocated: List<Int>,  // the stops that have such riders
  peak: Peak?,             // none while every load is zero
  is_minimum: Bool,        // whether there may have been more riders than `peak` says
  is_busiest: Bool = false,
}

// On how many mornings riders stood, out of those for which that can be told.
pub data Stood { mornings: Int, out_of: Int, is_minimum: Bool }

// `own` has each survey's own results, and `pooled` the typical morning's.
pub fn rows(surveys: [Survey], own: [Results], pooled: Results) -> List<Morning> {
  proved require own.size == surveys.size
    and every it in own { it.origins.size == pooled.origins.size }
  proved require estimate.are_totals(pooled.origins.map(origin => origin.replies))

  claim result.size == surveys.size
  claim every i, morning in result { identical(morning.survey, surveys[i]) }
  claim every morning in result { has_right_peak(morning) }
  claim every i, morning in result {
    spreads(morning, own[i].origins.map(it => it.counted), pooled.origins.map(it => it.replies))
  }

  claim marks_busiest(result)

  replies = pooled.origins.map(origin => copy origin.replies)
  unmarked = List.filled_by(surveys.size, i => {
    row(surveys[i], own[i].origins.map(origin => origin.counted), replies)
  })

  most = unmarked.filter_map(it => it.peak?.riders).max()
  unmarked.map(it => Morning { ..it, is_busiest: it.peak is some(peak) and peak.riders == most })
}

fn row(survey: Survey, counts: [Size?], replies: [List<Size>]) -> Morning {
  proved require estimate.are_totals(replies) and replies.size == counts.size
  claim identical(result.survey, survey) and has_right_peak(result)
  claim spreads(result, counts, replies)

  origins = estimate.origins_from_totals(counts, replies)
  stretches = estimate.stretches(origins)
  peak = figures.peak_riders(stretches).map(riders => Peak {
    riders,
    standing: survey.train.seats.map(seats => max(riders - seats, 0)),
  })

  Morning {
    survey,
    riders: figures.riders_counted(origins),
    stretches,
    uncounted: figures.uncounted_stops(origins),
    unallocated: figures.unallocated_stops(origins),
    peak,
    is_minimum: figures.is_minimum(origins),
  }
}

// Returns none if no morning has both seats and a most crowded stretch.
pub fn stood(mornings: [Morning]) -> Stood? {
  out_of = mornings.count(it => it.peak?.standing is not none)
  if out_of == 0 { return none }
  Stood {
    mornings: mornings.count(it => it.peak?.standing is some(standing) and standing > 0),
    out_of,
    is_minimum: mornings.any(it => it.is_minimum and it.peak?.standing == 0),
  }
}

// Its stretches are those that a survey's rules give, for these counts and replies.
pub spec fn spreads(morning: Morning, counts: [Size?], replies: [List<Size>]) -> Bool {
  any origins: List<Origin> {
    origins.size == counts.size
      and (every stop, origin in origins {
        origin.counted == counts[stop]
          and origin.replies == replies[stop]
          and estimate.is_spread(origin)
      })
      and estimate.are_right_stretches(morning.stretches, origins)
  }
}

// Just those are marked that have a most crowded stretch, with as many known riders as any other's.
pub spec fn marks_busiest(mornings: [Morning]) -> Bool {
  every morning in mornings {
    morning.is_busiest
      == (morning.peak is some(peak) and every other in mornings {
        if other.peak is some(rival) { rival.riders <= peak.riders }
      })
  }
}

// It has a peak unless every load is zero, and no stretch has more known riders. Whoever of them
// has no seat is standing.
pub spec fn has_right_peak(morning: Morning) -> Bool {
  match morning.peak {
    none => every stretch in morning.stretches { stretch.load <= 0 }
    some(peak) => (any stretch in morning.stretches {
      stretch.is_most_crowded and stretch.known == peak.riders
    })
      and (any stretch in morning.stretches { stretch.load > 0 })
      and (every stretch in morning.stretches { stretch.known <= peak.riders })
      and match morning.survey.train.seats {
        none => peak.standing is none
        some(seats) => peak.standing == (if peak.riders > seats { peak.riders - seats } else { 0 })
      }
  }
}
