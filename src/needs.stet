// Where more replies would do the most good.
import ./estimate { Origin }

const riders_per_reply = 10

pub data Need { key stop: Int, riders: Int, replies: Int, more_wanted: Int }

// Returns the stops that are short of replies, starting with the one that needs them most.
pub fn needs(origins: [Origin]) -> List<Need> {
  all = List.filled_by(origins.size, stop => {
    riders = origins[stop].counted else 0
    replies: Int = origins[stop].replies.sum()
    wanted = replies_wanted(riders, stops_ahead: origins.size - stop)
    Need { stop, riders, replies, more_wanted: wanted - replies }
  })

  var short = all.filter(need => need.more_wanted > 0)
  short.sort_with(is_greater_need)
  short
}

// With only one stop ahead, every reply would say the same.
fn replies_wanted(riders: Int, stops_ahead: Int) -> Int {
  if stops_ahead == 1 { min(riders, 1) } else { riders.ceil_div(riders_per_reply) }
}

// The more riders that each reply stands for, the further one odd answer moves the chart. This
// compares those ratios without dividing, so a stop with no replies beats any that has some.
fn is_greater_need(a: Need, b: Need) -> Bool {
  (a.riders * b.replies, a.riders) > (b.riders * a.replies, b.riders)
}
