test "shares that come out whole aren't rounded" {
  expect apportion(120, [1, 0, 3, 2]) == [20, 0, 60, 40]
}

test "the riders who are left over go to the largest fractions" {
  // The exact shares are 57.14, 28.57 and 14.29.
  expect apportion(100, [4, 2, 1]) == [57, 29, 14]

  // These are 4.55, 2.73 and 2.73, which would each round up, and make 11.
  expect apportion(10, [5, 3, 3]) == [4, 3, 3]
}

test "a tie goes to the farther stop that was named" {
  expect apportion(100, [1, 1, 1, 0]) == [33, 33, 34, 0]
  expect apportion(1, [1, 1, 0]) == [0, 1, 0]
}

test "there may be more replies than riders" {
  expect apportion(2, [5, 1, 4]) == [1, 0, 1]
  expect apportion(0, [5, 1, 4]) == [0, 0, 0]
}

// Hands out the riders one at a time, each to the last stop that's furthest below its exact share.
pub fn one_at_a_time(riders: Int, replies: [Size]) -> List<Size> {
  var shares = List.filled(replies.size, Size(0))
  for _ in 0..riders {
    gaps = List.filled_by(replies.size, i => riders * replies[i] - shares[i] * replies.sum())
    shares[gaps.find_last_where(gap => gap == gaps.max()) else panic("there's a stop")] += 1
  }

  shares
}

// A line has at most 40 stations.
type OtherStops = List<u8> where it.size <= 39

test "apportioning agrees with handing out riders one at a time" (
  riders: u8,
  first: u8,
  others: OtherStops,
) {
  replies: List<Size> = [Size(first % 4 + 1)] + others.map(n => Size(n % 4))
  expect apportion(riders, replies) == one_at_a_time(riders, replies)
}
