import ./samples { describe, hears, point }

fn score_of(points: [Point], measurements: [Measurement]) -> Int {
  school = School(describe(points, measurements))
  school.score(school.current_settings())
}

test "a name is used once" {
  expect School(describe([point("a", 1), point("a", 6)], [])) fails Invalid {
    reason: "two points are named a",
  }
}

test "a wide channel has to be named by its center" {
  wide = Point { name: "a", band: :ghz_5, channel: 36, width: 40 }
  expect School(describe([wide], [])) fails Invalid {
    reason: "a's band has no 40 MHz channel centered on 36",
  }
}

test "a school can have 2,000 points and no more" {
  points = List.filled_by(2_001, i => point("p{i}", 1))
  expect School(describe(points[1..], [])).points.size == 2_000
  expect School(describe(points, [])) fails Invalid { .. }
}

test "a measurement is between two known points, and is given once" {
  points = [point("a", 1), point("b", 1)]
  expect score_of(points, [hears("a", "c")]) fails Invalid { reason: "no point is named c" }
  expect score_of(points, [hears("a", "a")]) fails Invalid { reason: "a can't hear itself" }
  expect score_of(points, [hears("a", "b"), hears("a", "b", -120)]) fails Invalid {
    reason: "a hears b twice",
  }
}

test "the score multiplies loudness, load and shared MHz, in each direction" {
  points = [point("a", 1, load: 30), point("b", 3, load: 9)]
  expect score_of(points, [hears("a", "b", -60)]) == 35 * 40 * 12
  expect score_of(points, [hears("a", "b", -60), hears("b", "a", -70)]) == (35 + 25) * 40 * 12
}

test "the faintest overlap between empty rooms counts, and noise doesn't" {
  points = [point("a", 1), point("b", 5)]
  expect score_of(points, [hears("a", "b", -94)]) == 2
  expect score_of(points, [hears("a", "b", -95), hears("b", "a", -127)]) == 0
}

fn allowing(allowed: [Allowance]) -> School { School(Description { ..describe([], []), allowed }) }

test "a wide setting is allowed only if all of its channels are" {
  school = allowing([Allowance { band: :ghz_5, channels: [36, 40, 44, 52], widths: [20, 40, 80] }])
  expect school.allowed.map(setting => (setting.channel, setting.width))
    == [(36, 20), (40, 20), (44, 20), (52, 20), (38, 40)]
}

test "the allowed channels have to exist, and each band is listed once" {
  expect allowing([Allowance { band: :ghz_5, channels: [38] }]) fails Invalid { .. }
  once = Allowance { band: :ghz_5, channels: [36] }
  expect allowing([once, once]) fails Invalid { reason: "a band is listed twice in allowed" }
}

test "a change can't leave its point's band, or go below its least width" {
  school = School(Description {
    max_changes: 1,
    allowed: [
      Allowance { band: :ghz_5, channels: [36, 40], widths: [20, 40] },
      Allowance { band: :ghz_6, channels: [1, 5], widths: [40] },
    ],
    points: [Point { name: "hall", band: :ghz_5, channel: 46, width: 40, min_width: 40 }],
    measurements: [],
  })

  present = school.current_settings()
  expect school.objection(school.parse_change(present, "hall", 38, none)) is none
  expect school.objection(school.parse_change(present, "hall", 36, 20)) == :not_allowed
  other_band = Setting { band: :ghz_6, channel: 3, width: 40 }
  expect school.objection(Change { point: 0, setting: other_band }) == :not_allowed
}
