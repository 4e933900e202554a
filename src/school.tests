fn point(name: Name, channel: Channel) -> Point { Point { name, band: :ghz_2_4, channel } }

test "a name is used once" {
  expect School(Description { points: [point("a", 1), point("a", 6)] }) fails Invalid {
    reason: "two points are named a",
  }
}

test "a wide channel has to be named by its center" {
  wide = Point { name: "a", band: :ghz_5, channel: 36, width: 40 }
  expect School(Description { points: [wide] }) fails Invalid {
    reason: "a's band has no 40 MHz channel centered on 36",
  }
}

test "a school can have 2,000 points and no more" {
  points = List.filled_by(2_001, i => point("p{i}", 1))
  expect School(Description { points: points[1..] }).points.size == 2_000
  expect School(Description { points }) fails Invalid { .. }
}
