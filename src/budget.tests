fn bid(gains: [Int], room: Size = 9, score: Int = 0) -> Bid { Bid { gains, room, score } }

test "changes go where they gain most, and not to whoever is first" {
  expect divide([bid([0, 5, 6]), bid([0, 50, 90])], 2) == [0, 2]
  expect divide([bid([0, 5, 6]), bid([0, 50, 90])], 3) == [1, 2]
}

test "two changes that only pay together beat two small ones" {
  expect divide([bid([0, 5, 9]), bid([0, -3, 40])], 2) == [0, 2]
  expect divide([bid([0, 5, 9]), bid([0, -3, 40])], 1) == [1, 0]
}

test "spare changes follow the interference, up to each cluster's room" {
  bids = [bid([0], room: 5, score: 100), bid([0], room: 2, score: 900)]
  expect divide(bids, 2) == [0, 2]
  expect divide(bids, 3) == [1, 2]
  expect divide(bids, 1 << 50) == [5, 2]
}

expect divide([], 3) == []
expect divide([bid([0, 5])], 0) == [0]

test "no other division of the changes gains more" (a: [i8; 3], b: [i8; 3], c: [i8; 3], limit: u8) {
  max_changes = Int(limit) % 10
  bids = [a, b, c].map(gains => bid([0, gains[0], gains[1], gains[2]]))
  shares = best_shares(bids, max_changes)
  gained = bids[0].gains[shares[0]] + bids[1].gains[shares[1]] + bids[2].gains[shares[2]]
  for n in 0..64 {
    (i, j, k) = (n % 4, n / 4 % 4, n / 16)
    if i + j + k <= max_changes {
      expect bids[0].gains[i] + bids[1].gains[j] + bids[2].gains[k] <= gained
    }
  }
}
