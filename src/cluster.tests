import ./samples { describe, hears, point }
import ./school { Measurement, Point }

fn members_of(points: [Point], measurements: [Measurement]) -> List<List<Size>> {
  split(School(describe(points, measurements))).map(cluster => cluster.members)
}

test "hearing in either direction joins two points, even on separate channels" {
  points = [point("a", 1), point("b", 6), point("c", 11), point("d", 1)]
  expect members_of(points, [hears("a", "b"), hears("c", "b")]) == [[3], [0, 1, 2]]
}

test "wings that only meet at a pinned point are independent" {
  points = [point("east", 1), point("hall", 1, pinned: true), point("west", 1)]
  expect members_of(points, [hears("east", "hall"), hears("hall", "west")]) == [[0], [2]]
}

test "noise and other bands join nothing" {
  points = [point("a", 1), point("b", 1), Point { name: "c", band: :ghz_5, channel: 36 }]
  expect members_of(points, [hears("a", "b", -95), hears("a", "c")]) == [[0], [1], [2]]
}

test "a change moves the school's score by just what it moves its own cluster's" (seed: u32) {
  school = School(samples.random_school(seed, 12))
  current = school.current_settings()
  clusters = split(school)
  expect clusters.sum(cluster => cluster.members.size) == school.points.count(p => not p.pinned)
  for changed in clusters {
    var settings = copy current
    for at in changed.members {
      settings[at] = Setting { ..settings[at], channel: 9, width: 40 }
    }

    expect school.score(settings) - school.score(current)
      == changed.score(settings) - changed.score(current)
    for other in clusters {
      if other != changed { expect other.score(settings) == other.score(current) }
    }
  }
}
