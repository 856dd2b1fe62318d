// Pools several mornings' results into those of a typical morning.
import ../share/figures { stops_where }
import ./estimate
import ./needs
import ./results
import ./results { Results }

// `own` has each morning's own results. Their train has `boarding_stops` before its last.
pub fn morning(own: [Results], boarding_stops: Size) -> Results {
  // The store's invariant gives a study's mornings the same stops.
  require own.all(it => it.origins.size == boarding_stops)
  proved require every it in own {
    estimate.are_totals(it.origins.map(origin => origin.replies))
  }

  claim result.origins.size == boarding_stops
  claim every stop, origin in result.origins {
    is_mean(origin.counted, own.map(it => it.origins[stop].counted))
      and lies_between(origin.counted, own.map(it => it.origins[stop].counted))
      and estimate.is_spread(origin)
  }

  claim every from, origin in result.origins {
    origin.replies.size == boarding_stops + 1 and every to, replies in origin.replies {
      replies == own.sum(it => it.origins[from].replies[to])
    }
  }

  claim estimate.are_totals(result.origins.map(origin => origin.replies))
  claim results.is_right_summary(result.summary, result.origins)
  claim result.summary.set_aside == own.sum(it => it.summary.set_aside)
  claim identical(result.needs, needs.needs(result.origins))
  claim every stop in 0..boarding_stops {
    result.doubtful.has(stop) == (any it in own { it.doubtful.has(stop) })
  }

  counts = List.filled_by(boarding_stops, stop => count(own.map(it => it.origins[stop].counted)))
  replies: List<List<Size>> = List.filled_by(boarding_stops, from => {
    List.filled_by(boarding_stops + 1, to => own.sum(it => it.origins[from].replies[to]))
  })

  origins = estimate.origins_from_totals(counts, replies)
  Results {
    summary: results.summarize(origins, own.sum(it => it.summary.set_aside)),
    needs: needs.needs(origins),
    // Several mornings' replies may well outnumber one morning's riders.
    doubtful: stops_where(boarding_stops, stop => own.any(it => it.doubtful.has(stop))),
    origins,
  }
}

// One station's typical count, from its count on each morning.
fn count(counts: [Size?]) -> Size? {
  claim is_mean(result, counts)
  claim lies_between(result, counts)

  mornings = counts.count(it => it is not none)
  if mornings == 0 { return none }
  (2 * counts.sum(it => it else 0) + mornings) / (2 * mornings)
}

// It's up to half a rider above the mean of those that aren't blank, or less than half below.
pub spec fn is_mean(typical: Size?, counts: [Size?]) -> Bool {
  (mornings, total) = (counts.count(it => it is not none), counts.sum(it => it else 0))
  match typical {
    some(riders) => -mornings < 2 * (riders * mornings - total) <= mornings
    none => mornings == 0
  }
}

pub spec fn lies_between(typical: Size?, counts: [Size?]) -> Bool {
  if typical is some(riders) {
    (any it in counts { it is some(low) and low <= riders })
      and (any it in counts { it is some(high) and riders <= high })
  }
}

expect count([100, 121, 90]) == 104 and count([1, 0, 0]) == 0
expect count([40, none, 21]) == 31 and count([40, 0, 21]) == 20
expect count([none, none]) is none and count([none, 0]) == 0
