// The lemmas behind estimate.stet's claims about loads.
part of estimate

// A sum whose terms are 0 outside `low..high` is the sum of that slice.
proof fn sum_of_window<T: Exact>(
  xs: [T],
  low: Int,
  high: Int,
  f: fn(T) -> Int,
  term: fn(Int) -> Int,
) {
  require 0 <= low <= high <= xs.size
  require every i in 0..xs.size {
    term(i) == (if low <= i < high { f(xs[i]) } else { 0 })
  }

  claim range_list(0, xs.size).sum(term) == xs[low..high].sum(f)

  last = xs.size - 1
  if last >= 0 {
    sum_of_window(xs[..last], min(low, last), min(high, last), f, term)
  }
}

// How many riders from these origins get off after `stop`.
spec fn going_beyond(stop: Int, origins: [Origin]) -> Int {
  origins.sum(origin => riders_beyond(stop, origin))
}

spec fn riders_beyond(stop: Int, origin: Origin) -> Int {
  if 0 <= stop < origin.trips.size { origin.trips[stop + 1..].sum() } else { 0 }
}

// Adding up the whole table of trips comes to the same as adding up the ends of its first rows.
proof fn across_by_origin(stop: Int, origins: [Origin]) {
  require are_balanced(origins) and 0 <= stop < origins.size
  claim riders_across(stop, origins) == going_beyond(stop, origins[..stop + 1])

  prove every from in 0..origins.size {
    range_list(0, origins.size + 1).sum(to => trip_across(stop, origins, from, to))
      == (if from <= stop { riders_beyond(stop, origins[from]) } else { 0 })
  } by {
    end = if from <= stop { origins.size + 1 } else { stop + 1 }
    sum_of_window(
      origins[from].trips,
      stop + 1,
      end,
      n => n,
      to => trip_across(stop, origins, from, to),
    )
  }

  sum_of_window(
    origins,
    0,
    stop + 1,
    origin => riders_beyond(stop, origin),
    from => {
      range_list(0, origins.size + 1).sum(to => trip_across(stop, origins, from, to))
    },
  )
}

// Whoever goes beyond a stop either gets off at the next, or goes beyond that too.
proof fn passing_a_stop(stop: Int, boarded: [Origin]) {
  require stop >= 0 and every origin in boarded { stop + 1 < origin.trips.size }
  claim going_beyond(stop, boarded)
    == boarded.sum(origin => origin.trips[stop + 1]) + going_beyond(stop + 1, boarded)

  if boarded.size > 0 { passing_a_stop(stop, boarded[..boarded.size - 1]) }
}

// Those who stay aboard at a stretch's far end.
proof fn staying_aboard(found: [Stretch], origins: [Origin], stop: Int) {
  require are_balanced(origins) and are_right_stretches(found, origins) and 0 <= stop < origins.size
  claim found[stop].load - found[stop].getting_off == going_beyond(stop + 1, origins[..stop + 1])

  across_by_origin(stop, origins)
  passing_a_stop(stop, origins[..stop + 1])
  sum_bounds(origins[stop + 1..], origin => origin.trips[stop + 1], 0, 0)
  prove origins.sum(origin => origin.trips[stop + 1])
    == origins[..stop + 1].sum(origin => origin.trips[stop + 1])
}

// By induction along the line: a load is those who stayed aboard, and those who have just boarded.
proof fn adds_up_at(found: [Stretch], origins: [Origin], stop: Int) {
  require are_balanced(origins) and are_right_stretches(found, origins) and 0 <= stop < origins.size
  claim found[stop].load
      + found[stop].unallocated
      + found[..stop].sum(earlier => earlier.getting_off)
    == origins[..stop + 1].sum(origin => origin.counted else 0)

  across_by_origin(stop, origins)
  prove origins[stop].trips[..stop + 1].sum() == 0
  prove origins[stop].trips[stop + 1..].sum() == origins[stop].trips.sum()
  prove found[stop].load == going_beyond(stop, origins[..stop]) + origins[stop].trips.sum()
  if stop > 0 {
    adds_up_at(found, origins, stop - 1)
    staying_aboard(found, origins, stop - 1)
  }
}

proof fn everyone_is_accounted_for(found: [Stretch], origins: [Origin]) {
  require are_balanced(origins) and are_right_stretches(found, origins)
  claim accounts_for_everyone(found, origins)

  prove every stop, stretch in found {
    stretch.load + stretch.unallocated + found[..stop].sum(earlier => earlier.getting_off)
      == origins[..stop + 1].sum(origin => origin.counted else 0)
  } by {
    adds_up_at(found, origins, stop)
  }

  if origins.size > 0 {
    staying_aboard(found, origins, origins.size - 1)
    sum_bounds(origins, origin => riders_beyond(origins.size, origin), 0, 0)
  }
}

// Whoever boards at a stop is among the known riders of the stretch that leaves it.
proof fn boarders_are_known(stop: Int, origins: [Origin]) {
  require are_balanced(origins) and 0 <= stop < origins.size
  claim (origins[stop].counted else 0) <= known_riders(stop, origins)

  across_by_origin(stop, origins)
  prove going_beyond(stop, origins[..stop]) >= 0
}
