import ./samples { describe, hears, point }

// A corridor in which each point hears the next. The office is pinned, and b's channel isn't
// allowed.
fn corridor(max_changes: Size) -> Standing {
  points = [point("office", 1, pinned: true), point("a", 1), point("b", 3), point("c", 11)]
  measurements = [hears("office", "a"), hears("a", "b"), hears("b", "c")]
  Standing(Frozen.of(School(describe(points, measurements, max_changes))))
}

fn Standing.retune(edit self, moves: [(Str, Int)], even_if_worse: Bool = false) {
  wanted = moves.map(((name, channel)) => WantedSetting { point: name, channel, width: none })
  @apply(@parse_changes(wanted), even_if_worse)
}

test "a point uses one change however often it moves, and gives it back when it's undone" {
  var standing = corridor(1)
  standing.retune([("b", 6)])
  expect standing.score == 35 * 22 and standing.left == 0
  standing.retune([("b", 11)], even_if_worse: true)
  expect standing.score == 2 * 35 * 22 and standing.left == 0
  standing.retune([("b", 3)])
  expect standing.score == 35 * (22 + 12) and standing.left == 1
}

test "the limit is on where a list ends, so an undo anywhere in it pays for another change" {
  var standing = corridor(1)
  standing.retune([("b", 6)])
  expect standing.retune([("a", 11)]) fails :over_limit
  standing.retune([("a", 11), ("b", 3)])
  expect standing.score == 0 and standing.left == 0
}

test "a new limit counts from the settings that were sent" {
  var standing = corridor(1)
  standing.retune([("b", 6)])
  standing.set_limit(3)
  expect standing.score == 35 * 22 and standing.left == 2
  standing.retune([("a", 11)])
  standing.set_limit(2)
  expect standing.score == 0 and standing.left == 0
  expect standing.retune([("c", 1)]) fails :over_limit
}

test "the limit can't go below the points that are changed, until one is undone" {
  var standing = corridor(1)
  standing.retune([("b", 6)])
  expect standing.set_limit(0) fails AlreadyChanged { count: 1 }
  expect standing.limit == 1 and standing.left == 0
  standing.retune([("b", 3)], even_if_worse: true)
  standing.set_limit(0)
  expect standing.limit == 0 and standing.left == 0
}

test "the first objection that fits the list is given, wherever its entry comes" {
  var standing = corridor(1)
  expect standing.retune([("b", 1), ("c", 1), ("a", 2), ("office", 6)]) fails :pinned
  expect standing.retune([("b", 1), ("c", 1), ("a", 2), ("office", 1)]) fails :not_allowed
  expect standing.retune([("b", 1), ("c", 1)]) fails :over_limit
  expect standing.retune([("b", 1)]) fails :worse
  expect standing.settings == corridor(1).settings and standing.left == 1
}

test "a list names known points, once each, and channels that exist" {
  var standing = corridor(1)
  expect standing.retune([("z", 1)]) fails Invalid { reason: "no point is named z" }
  expect standing.retune([("a", 1), ("a", 1)]) fails Invalid { reason: "a is listed twice" }
  expect standing.retune([("office", 6), ("a", 14)]) fails Invalid { .. }
}
