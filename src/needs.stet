// Where more replies would do the most good.
import ../share/figures { Origin }

const riders_per_reply = 10

pub data Need { key stop: Int, riders: Int, replies: Int, more_wanted: Int }

// Returns the stops that are short of replies, starting with the one that needs them most.
pub fn needs(origins: [Origin]) -> List<Need> {
  // It has just the stops that are short, each with its own figures.
  claim every need in result { 0 <= need.stop < origins.size and is_need_of(need, origins) }
  claim every stop in 0..origins.size {
    result.count(need => need.stop == stop) == (if shortfall(stop, origins) > 0 { 1 } else { 0 })
  }

  // A stop whose riders are unallocated is never left out.
  claim every stop, origin in origins {
    if (origin.counted else 0) > 0 and origin.replies.sum() == 0 {
      any need in result { need.stop == stop }
    }
  }

  // No stop has more riders to each reply than one above it, so those with no replies come first.
  claim every i in 0..result.size {
    every j in i + 1..result.size {
      result[j].riders * result[i].replies <= result[i].riders * result[j].replies
    }
  }

  all = List.filled_by(origins.size, stop => {
    riders = origins[stop].counted else 0
    replies: Int = origins[stop].replies.sum()
    wanted = replies_wanted(riders, stops_ahead: origins.size - stop)
    Need { stop, riders, replies, more_wanted: wanted - replies }
  })

  var short = all.filter(need => need.more_wanted > 0)
  prove every need in short { need.riders > 0 and need.replies >= 0 }
  prove every a in short {
    every b in short {
      every c in short {
        not is_greater_need(a, c) or is_greater_need(a, b) or is_greater_need(b, c)
      }
    }
  } by {
    ratios_are_in_order(a, b, c)
  }

  prove is_strict_weak_order(short, is_greater_need)
  short.sort_with(is_greater_need)
  prove short.sorted(is_greater_need)
  short
}

spec fn is_need_of(need: Need, origins: [Origin]) -> Bool {
  need.riders == (origins[need.stop].counted else 0)
    and need.replies == origins[need.stop].replies.sum()
    and need.more_wanted == shortfall(need.stop, origins)
}

// NOTES.md asks for one reply for every ten riders, and just one at the last stop but one.
spec fn shortfall(stop: Int, origins: [Origin]) -> Int {
  riders = origins[stop].counted else 0
  aim = if stop == origins.size - 1 and riders > 0 { 1 } else { (riders + 9) / 10 }
  aim - origins[stop].replies.sum()
}

// With only one stop ahead, every reply would say the same.
fn replies_wanted(riders: Int, stops_ahead: Int) -> Int {
  if stops_ahead == 1 { min(riders, 1) } else { riders.ceil_div(riders_per_reply) }
}

// The more riders that each reply stands for, the further one odd answer moves the chart. This
// compares those ratios without dividing, so a stop with no replies beats any that has some. The
// products are wide enough never to overflow, which the proof of the order needs.
fn is_greater_need(a: Need, b: Need) -> Bool {
  (i128(a.riders) * b.replies, a.riders) > (i128(b.riders) * a.replies, b.riders)
}

// Comparing without dividing still puts any three stops in one order, which a sort relies on.
proof fn ratios_are_in_order(a: Need, b: Need, c: Need) {
  require a.riders > 0 and b.riders > 0 and c.riders > 0

  spec ab = a.riders * b.replies - b.riders * a.replies
  spec bc = b.riders * c.replies - c.riders * b.replies
  spec ac = a.riders * c.replies - c.riders * a.replies
  claim if ab <= 0 and bc <= 0 { ac <= 0 and (ac == 0) == (ab == 0 and bc == 0) }

  prove b.riders * ac == c.riders * ab + a.riders * bc
}
