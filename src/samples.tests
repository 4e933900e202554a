// Schools for the other tests to use.
import ./radio { Channel }
import ./school { Allowance, Dbm, Description, Load, Measurement, Name, Point }

pub fn point(name: Name, channel: Channel, load: Load = 0, pinned: Bool = false) -> Point {
  Point { name, band: :ghz_2_4, channel, load, pinned }
}

pub fn hears(listener: Name, source: Name, dbm: Dbm = -60) -> Measurement {
  Measurement { point: listener, hears: source, dbm }
}

pub fn describe(
  points: [Point],
  measurements: [Measurement],
  max_changes: Size = 99,
) -> Description {
  allowed = [Allowance { band: :ghz_2_4, channels: [1, 6, 11] }]
  Description { max_changes, allowed, points, measurements }
}
