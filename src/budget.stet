// Divides a school's allowed changes among its clusters. Each then stays within its own share, so
// none has to wait for another's search, and the plan doesn't depend on which finishes first.

// What a cluster could do with its share. `gains[k]` is what k changes are known to gain, `room` is
// the most that it could ever use, and `score` is the interference that its changes could affect.
pub data Bid { gains: List<Int>, room: Size, score: Int }
  where 1 <= gains.size <= room + 1 and score >= 0

pub fn divide(bids: [Bid], max_changes: Size) -> List<Size> {
  claim result.size == bids.size and result.sum() <= max_changes
  claim every at, bid in bids { result[at] <= bid.room }

  // A change is only left over once every bid has all that it could use.
  claim result.sum() == max_changes or every at, bid in bids { result[at] == bid.room }

  var shares = best_shares(bids, min(max_changes, bids.sum(bid => bid.room)))

  // A longer search may find a use for more changes, most likely where the interference is worst.
  for given in shares.sum()..max_changes {
    invariant shares.sum() == given

    neediest = find_neediest(bids, shares) else break
    shares[neediest] += 1
  }

  shares
}

// The shares whose known gains add up to the most. This is a knapsack problem, since a change may
// only pay once another has been made.
fn best_shares(bids: [Bid], max_changes: Size) -> List<Size> {
  claim result.size == bids.size and result.sum() <= max_changes
  claim every at, bid in bids { result[at] <= bid.room }

  // With n changes for the bids so far, `best[n]` is the most that they gain, and `picks[at][n]` is
  // how many of those changes bid `at` takes.
  var best = List.filled(max_changes + 1, 0), picks = List<List<Size>>()
  for done, bid in bids {
    invariant picks.size == done and every at, row in picks {
      every count in row { count <= bids[at].room }
    }

    counts = List.filled_by(max_changes + 1, n => best_count(bid, best[..n + 1]))
    best = List.filled_by(max_changes + 1, n => bid.gains[counts[n]] + best[n - counts[n]])
    picks.push(counts)
  }

  var shares = List<Size>.filled(bids.size, 0), left = max_changes
  for at in reverse 0..bids.size {
    invariant shares.sum() + left <= max_changes

    shares[at] = picks[at][left]
    left -= shares[at]
  }

  shares
}

// How many changes this bid should take, if the earlier bids gain `earlier[n]` from the n left
// over.
fn best_count(bid: Bid, earlier: [Int]) -> Size {
  claim result <= bid.room

  available = earlier.size - 1
  var best = 0
  for count in 1..min(bid.gains.size, earlier.size) {
    if bid.gains[count] + earlier[available - count] > bid.gains[best] + earlier[available - best] {
      best = count
    }
  }

  best
}

fn find_neediest(bids: [Bid], shares: [Size]) -> Size? {
  claim if result is some(at) { at < bids.size and shares[at] < bids[at].room }
  claim if result is none {
    every at, bid in bids { shares[at] >= bid.room }
  }

  var neediest: Size? = none, most = -1
  for at, bid in bids {
    invariant neediest is not none or (most < 0 and every i in 0..at { shares[i] >= bids[i].room })

    need = bid.score / (shares[at] + 1)
    if shares[at] < bid.room and need > most { (neediest, most) = (at, need) }
  }

  neediest
}
