// Takes each stop's head count and number of replies. Returns the stops in need, each with the
// number of replies that it's short of.
fn ranked(stops: [(Size?, Size)]) -> List<(Int, Int)> {
  origins = stops.map(((counted, replies)) => Origin {
    counted,
    replies: [replies],
    trips: [],
    unallocated: 0,
  })

  needs(origins).map(need => (need.stop, need.more_wanted))
}

test "stops with no replies come first, and then those with the most riders to a reply" {
  expect ranked([(900, 30), (5, 0), (100, 2), (60, 0), (0, 0)]) == [(3, 6), (1, 1), (2, 8), (0, 60)]
}

test "one reply for every ten riders is enough" {
  expect ranked([(100, 10), (101, 10), (3, 9), (0, 0)]) == [(1, 1)]
}

test "a stop where nobody boarded, or nobody has counted, isn't in need" {
  expect ranked([(0, 0), (none, 0), (none, 4)]).is_empty()
}

test "the last stop but one needs only one reply" {
  expect ranked([(500, 0)]) == [(0, 1)]
  expect ranked([(500, 1)]).is_empty()
}
