// Schools for the other tests to use.
import random
import ./radio { Band, Channel, Setting, Width }
import ./school { Allowance, Dbm, Description, Load, Measurement, Name, Point }

pub fn point(name: Name, channel: Channel, load: Load = 0, pinned: Bool = false) -> Point {
  Point { name, band: :ghz_2_4, channel, load, pinned }
}

pub fn hears(listener: Name, source: Name, dbm: Dbm = -60) -> Measurement {
  Measurement { point: listener, hears: source, dbm }
}

pub fn describe(
  points: [Point],
  measurements: [Measurement],
  max_changes: Int = 99,
) -> Description {
  allowed = [Allowance { band: :ghz_2_4, channels: [1, 6, 11] }]
  Description { max_changes, allowed, points, measurements }
}

fn setting(band: Band, channel: Channel, width: Width) -> Setting {
  Setting { band, channel, width }
}

// A school of up to `max_size` points in two bands. Some are pinned, some have to stay wide, and
// some are on settings that aren't allowed. The limit on changes is often tight.
pub fn random_school(seed: Int, max_size: Size) -> Description {
  var rng = random.new(seed)
  starts = [
    setting(:ghz_2_4, 1, 20),
    setting(:ghz_2_4, 3, 20),
    setting(:ghz_2_4, 6, 20),
    setting(:ghz_2_4, 3, 40),
    setting(:ghz_5, 36, 20),
    setting(:ghz_5, 38, 40),
    setting(:ghz_5, 42, 80),
  ]

  var points = List<Point>(), measurements = List<Measurement>()
  for at in 0..rng.below(max_size + 1) {
    start = starts[rng.below(starts.size)]
    points.push(Point {
      name: "p{at}",
      band: start.band,
      channel: start.channel,
      width: start.width,
      min_width: if rng.chance(0.15) { 40 } else { 20 },
      load: rng.below(40),
      pinned: rng.chance(0.2),
    })
  }

  density = rng.float() * rng.float()
  for a in points {
    for b in points {
      if a.name != b.name and rng.chance(density) {
        measurements.push(hears(a.name, b.name, -40 - rng.below(60)))
      }
    }
  }

  allowed = [
    Allowance { band: :ghz_2_4, channels: [1, 6, 11] },
    Allowance { band: :ghz_5, channels: [36, 40, 44], widths: [20, 40] },
  ]
  Description { max_changes: rng.below(points.size + 2), allowed, points, measurements }
}

// A school of 120 points, in which point n hears points `a * n + 1` and `b * n + 2`. If a and b
// leave 1 when divided by 3, it's cleared by moving every fifth point back a channel.
pub fn nearly_right(a: Int, b: Int, max_changes: Int) -> Description {
  channels: List<Channel> = [1, 6, 11]
  points =
    List.filled_by(120, n => point("p{n}", channels[(if n % 5 == 0 { n + 1 } else { n }) % 3]))
  var measurements = List<Measurement>()
  for n in 0..120 {
    for heard in [a * n + 1, b * n + 2] { measurements.push(hears("p{n}", "p{heard % 120}")) }
  }

  describe(points, measurements, max_changes)
}
