// The figures that an estimate is made of, and what the page and the server read from them.

// The riders who boarded at one stop. `replies` and `trips` have an entry for each of the train's
// stops, by where they got off. `counted` is none until staff have entered it.
pub data Origin { counted: Size?, replies: List<Size>, trips: List<Size>, unallocated: Size }

// The track from one stop to the next.
pub data Stretch {
  load: Int,
  unallocated: Int,  // those who have boarded so far. They may be aboard, and aren't in `load`.
  known: Int,  // `load`, and the unallocated who boarded at its own first stop, so must be aboard
  getting_off: Int,  // at its far end
  is_most_crowded: Bool,
}

pub fn riders_counted(origins: [Origin]) -> Int { origins.sum(origin => origin.counted else 0) }

// The riders known to be on the most crowded stretch. It's none while no stretch is marked.
pub fn peak_riders(stretches: [Stretch]) -> Int? {
  stretches.first_where(stretch => stretch.is_most_crowded)?.known
}

// ## What's missing

pub fn uncounted_stops(origins: [Origin]) -> List<Int> {
  stops_where(origins.size, stop => origins[stop].counted is none)
}

pub fn unallocated_stops(origins: [Origin]) -> List<Int> {
  stops_where(origins.size, stop => origins[stop].unallocated > 0)
}

// The unallocated riders who boarded at earlier stops, and so may have got off.
pub fn maybe_aboard(stretch: Stretch) -> Int { stretch.load + stretch.unallocated - stretch.known }

// Whether there may have been more riders aboard than the stretches show.
pub fn is_minimum(origins: [Origin]) -> Bool {
  origins.any(origin => origin.counted is none or origin.unallocated > 0)
}

pub fn stops_where(boarding_stops: Size, is_wanted: fn(Int) -> Bool) -> List<Int> {
  claim every stop: Int {
    result.has(stop) == (0 <= stop < boarding_stops and is_wanted(stop))
  }

  List.filled_by(boarding_stops, stop => Int(stop)).filter(is_wanted)
}
