fn replies_of(journeys: [(Size, Size)]) -> List<Reply> {
  journeys.map(((from, to)) => Reply { from, to })
}

fn loads_of(counts: [Size?], journeys: [(Size, Size)]) -> List<(Int, Bool)> {
  stretches(origins(counts, replies_of(journeys))).map(it => (it.load, it.is_most_crowded))
}

test "each station is scaled up by its own replies" {
  found = origins([100, 30, 8], replies_of([(1, 3), (0, 1), (0, 3), (1, 2), (0, 3), (2, 3)]))
  expect found[0].trips == [0, 33, 0, 67]
    and found[1].trips == [0, 0, 15, 15]
    and found[2].trips == [0, 0, 0, 8]
  expect stretches(found).map(it => (it.load, it.getting_off)) == [(100, 33), (97, 15), (90, 90)]
}

test "riders from a station with no replies are unallocated, from there to the end of the line" {
  found = origins([10, 500, 7], replies_of([(0, 2)]))
  expect found.map(it => Int(it.unallocated)) == [0, 500, 7]
  expect stretches(found).map(it => (it.load, it.unallocated)) == [(10, 0), (10, 500), (0, 507)]
}

test "a station that hasn't been counted adds nobody" {
  expect loads_of([none, 5], [(0, 2), (0, 2), (1, 2)]) == [(0, false), (5, true)]
}

test "stretches that tie are all marked, unless the train is empty" {
  expect loads_of([9, 0, 9], [(0, 1), (2, 3)]) == [(9, true), (0, false), (9, true)]
  expect loads_of([0, none], [(0, 1)]) == [(0, false), (0, false)]
}

test "the loads are what a conductor would count, on a train of six stops" (
  typed: [u8?; 5],
  marks: List<(u8, u8)>,
) {
  counts: List<Size?> = typed.map(count => count.map(n => Size(n)))
  replies = marks.map(((a, b)) => Reply { from: a % 5, to: a % 5 + 1 + b % (5 - a % 5) })
  found = origins(counts, replies)

  // Each rider who is aboard, as the stop that they're going to.
  var aboard = List<Int>(), boarded = 0, alighted = 0
  for stop, stretch in stretches(found) {
    for to, riders in found[stop].trips { aboard.grow_by(riders, to) }
    boarded += counts[stop] else 0
    expect stretch.load == aboard.size
    expect stretch.known == aboard.size + found[stop].unallocated
    expect stretch.load + stretch.unallocated + alighted == boarded

    aboard.retain(to => to != stop + 1)
    expect stretch.getting_off == stretch.load - aboard.size
    alighted += stretch.getting_off
  }

  expect aboard.is_empty()
}
