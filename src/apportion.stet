// Shares a station's riders among its destinations, by the method of largest remainders.

// `replies` has the number of replies that named each destination, nearest first.
pub fn apportion(riders: Size, replies: [Size]) -> List<Size> {
  proved require replies.sum() > 0
  claim result.size == replies.size

  // Nobody is lost, and nobody is invented.
  claim result.sum() == riders

  // Each share is less than one rider away from the exact proportion.
  claim every i in 0..replies.size {
    -replies.sum() < riders * replies[i] - result[i] * replies.sum() < replies.sum()
  }

  // Rounding never sends a rider where no reply went, or puts a less popular stop ahead.
  claim every i in 0..replies.size {
    if replies[i] == 0 { result[i] == 0 }
  }

  claim every i in 0..replies.size {
    every j in 0..replies.size {
      if replies[i] > replies[j] { result[i] >= result[j] }
    }
  }

  total: Int = replies.sum()

  // What a destination is still owed is a fraction of a rider, and is kept multiplied by `total`.
  var shares = List<Size>(), owed = List<Int>()
  for at, named in replies {
    invariant shares.size == at and owed.size == at
    invariant owed.sum() == riders * replies[..at].sum() - shares.sum() * total
    invariant every i in 0..at {
      owed[i] == riders * replies[i] - shares[i] * total and 0 <= owed[i] < total
    }

    shares.push(riders * named / total)
    owed.push(riders * named % total)
  }

  var left = riders - shares.sum()
  while left > 0 {
    invariant shares.size == replies.size and owed.size == replies.size
    invariant left >= 0 and shares.sum() + left == riders and owed.sum() == left * total
    invariant every i in 0..owed.size {
      owed[i] == riders * replies[i] - shares[i] * total and -total < owed[i] < total
    }

    invariant every i in 0..owed.size {
      every j in 0..owed.size { owed[i] - owed[j] <= total }
    }

    next = most_owed(owed)
    shares[next] += 1
    owed[next] -= total
    left -= 1
  }

  shares
}

// A tie goes to the farther stop, so that crowding isn't understated.
fn most_owed(owed: [Int]) -> Size {
  proved require owed.size > 0
  claim result < owed.size and every amount in owed { amount <= owed[result] }

  var best: Size = 0
  for at, amount in owed {
    invariant best < owed.size and every i in 0..at { owed[i] <= owed[best] }

    if amount >= owed[best] { best = at }
  }

  best
}
