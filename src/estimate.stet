// Scales a survey's replies up to its head counts, and works out the load between its stops.
part proofs/estimate

import ../share/figures { Origin, Stretch }
import ./apportion { apportion }
import ./state { Reply }

// `counts` has an entry for every stop but the last, and so does the result.
pub fn origins(counts: [Size?], replies: [Reply]) -> List<Origin> {
  claim result.size == counts.size
  claim are_balanced(result)
  claim every stop in 0..counts.size {
    is_right(result[stop], stop, counts[stop], counts.size + 1, replies)
  }

  List.filled_by(counts.size, stop => origin(stop, counts[stop], counts.size + 1, replies))
}

// The same, from replies that have been added up already: for each stop, by where they got off.
pub fn origins_from_totals(counts: [Size?], replies: [List<Size>]) -> List<Origin> {
  proved require are_totals(replies) and replies.size == counts.size
  claim result.size == counts.size
  claim are_balanced(result)
  claim every stop, origin in result {
    origin.counted == counts[stop] and origin.replies == replies[stop] and is_spread(origin)
  }

  List.filled_by(counts.size, stop => spread(counts[stop], replies[stop]))
}

// They're for every stop but the last, and no journey goes backward.
pub spec fn are_totals(replies: [List<Size>]) -> Bool {
  every from, totals in replies {
    totals.size == replies.size + 1 and every to in 0..=from { totals[to] == 0 }
  }
}

// What the brief asks of each station's estimate.
pub spec fn is_right(
  found: Origin,
  stop: Int,
  counted: Size?,
  stop_count: Int,
  replies: [Reply],
) -> Bool {
  found.counted == counted
    and found.replies.size == stop_count
    and (every to in 0..stop_count { found.replies[to] == times_named(stop, to, replies) })
    and is_spread(found)
}

pub spec fn times_named(from: Int, to: Int, replies: [Reply]) -> Int {
  replies.filter(reply => reply.from == from).count(reply => reply.to == to)
}

// Whether its trips are its count, shared out in proportion to its replies.
pub spec fn is_spread(found: Origin) -> Bool {
  (riders, total) = (found.counted else 0, found.replies.sum())
  found.trips.size == found.replies.size
    and found.unallocated == (if total == 0 { riders } else { 0 })
    and found.trips.sum() + found.unallocated == riders
    and (every to in 0..found.replies.size {
      if found.replies[to] == 0 { found.trips[to] == 0 }
    })
    and (every to in 0..found.replies.size {
      if total > 0 {
        -total < riders * found.replies[to] - found.trips[to] * total < total
      }
    })
}

fn origin(stop: Size, counted: Size?, stop_count: Size, all_replies: [Reply]) -> Origin {
  claim is_right(result, stop, counted, stop_count, all_replies)

  from_here = all_replies.filter(reply => reply.from == stop)
  spread(counted, List.filled_by(stop_count, to => from_here.count(reply => reply.to == to)))
}

fn spread(counted: Size?, take replies: List<Size>) -> Origin {
  claim result.counted == counted and result.replies == replies and is_spread(result)

  riders = counted else 0
  if replies.sum() == 0 {
    Origin { counted, trips: List.filled(replies.size, Size(0)), replies, unallocated: riders }
  } else {
    Origin { counted, trips: apportion(riders, replies), replies, unallocated: 0 }
  }
}

// Returns the stretch that begins at each origin.
pub fn stretches(origins: [Origin]) -> List<Stretch> {
  proved require are_balanced(origins)
  claim are_right_stretches(result, origins)
  claim accounts_for_everyone(result, origins)
  claim hides_no_crowd(result, origins)

  loads = List.filled_by(origins.size, stop => load_after(stop, origins))
  known = List.filled_by(origins.size, stop => loads[stop] + origins[stop].unallocated)
  (highest, has_load) = (known.max() else 0, loads.any(load => load > 0))
  found = List.filled_by(origins.size, stop => Stretch {
    load: loads[stop],
    unallocated: origins[..stop + 1].sum(origin => origin.unallocated),
    known: known[stop],
    getting_off: origins.sum(origin => origin.trips[stop + 1]),
    is_most_crowded: has_load and known[stop] == highest,
  })

  prove are_right_stretches(found, origins)
  proof everyone_is_accounted_for(found, origins)
  prove every stop, origin in origins { (origin.counted else 0) <= found[stop].known } by {
    boarders_are_known(stop, origins)
  }

  found
}

// Everyone who has boarded by this stop, and gets off at a later one.
fn load_after(stop: Size, origins: [Origin]) -> Int {
  proved require are_balanced(origins) and stop < origins.size
  claim result == riders_across(stop, origins)

  proof across_by_origin(stop, origins)
  origins[..stop + 1].sum(origin => origin.trips[stop + 1..].sum())
}

// Each origin's riders are all on a trip to a later stop, or unallocated.
pub spec fn are_balanced(origins: [Origin]) -> Bool {
  every from, origin in origins {
    origin.trips.size == origins.size + 1
      and (every to in 0..=from { origin.trips[to] == 0 })
      and origin.trips.sum() + origin.unallocated == (origin.counted else 0)
  }
}

// Whether it's known how many boarded at every stop, and each of them is on a trip.
pub spec fn has_whole_train(origins: [Origin]) -> Bool {
  every origin in origins {
    origin.counted is some(riders) and origin.trips.sum() == riders
  }
}

// Nothing is marked while every load is zero. Otherwise just those with the most known riders are.
pub spec fn are_right_stretches(found: [Stretch], origins: [Origin]) -> Bool {
  found.size == origins.size and every stop, stretch in found {
    stretch.load == riders_across(stop, origins)
      and stretch.unallocated == origins[..stop + 1].sum(origin => origin.unallocated)
      and stretch.known == known_riders(stop, origins)
      and stretch.getting_off == origins.sum(origin => origin.trips[stop + 1])
      and stretch.is_most_crowded
        == ((any other in found { other.load > 0 })
          and every other in found { other.known <= stretch.known })
  }
}

// No stretch has more known riders than one that's marked. Nor did more board at any one station,
// whatever the replies say.
pub spec fn hides_no_crowd(found: [Stretch], origins: [Origin]) -> Bool {
  every peak, stretch in found {
    if stretch.is_most_crowded {
      every stop, origin in origins {
        known_riders(stop, origins) <= known_riders(peak, origins)
          and (origin.counted else 0) <= known_riders(peak, origins)
      }
    }
  }
}

// Whoever boards rides at least to the next stop.
spec fn known_riders(stop: Int, origins: [Origin]) -> Int {
  riders_across(stop, origins) + (origins.get(stop)?.unallocated else 0)
}

// Rule 7 in NOTES.md. Of all the trips in the table, it adds up those that begin before the stretch
// that leaves `stop`, and end after it.
spec fn riders_across(stop: Int, origins: [Origin]) -> Int {
  range_list(0, origins.size).sum(from => {
    range_list(0, origins.size + 1).sum(to => trip_across(stop, origins, from, to))
  })
}

spec fn trip_across(stop: Int, origins: [Origin], from: Int, to: Int) -> Int {
  if from <= stop < to { origins.get(from)?.trips.get(to) else 0 } else { 0 }
}

// Nobody appears or vanishes on the way. On each stretch, everyone who has been counted boarding is
// aboard, or unallocated, or has got off. The last of them get off at the terminus.
pub spec fn accounts_for_everyone(found: [Stretch], origins: [Origin]) -> Bool {
  (every stop, stretch in found {
    stretch.load + stretch.unallocated + found[..stop].sum(earlier => earlier.getting_off)
      == origins[..stop + 1].sum(origin => origin.counted else 0)
  }) and (if found.last() is some(last) { last.getting_off == last.load })
}
