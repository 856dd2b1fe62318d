// How long a bar is, in the load chart, a survey's card and the meters of replies.
import ../../share/figures { Stretch }

// The number of riders that a bar of the full length stands for.
pub fn full_scale(stretches: [Stretch], seats: Int) -> Int {
  longest = stretches.map(stretch => stretch.load + stretch.unallocated).max() else 0
  max(1, max(longest, seats))
}

// Rounded to a tenth, which is finer than the eye can tell.
pub fn percent(count: Int, scale: Int) -> F64 { (1000.0 * F64(count) / F64(scale)).round() / 10.0 }
