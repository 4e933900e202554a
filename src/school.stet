// A school as its technician describes it, and the checked form that planning works on.
import json { Json }
import ./radio { Band, Channel, Setting, Width }

pub const max_points = 2_000

pub type Name = Text where 1 <= it.size <= 64

// The number of devices that a point serves.
pub type Load = Int where 0 <= it <= 1_000

// One radio of an access point.
pub data Point is Json {
  name: Name,
  band: Band,
  channel: Channel,
  width: Width = 20,
  min_width: Width = 20,
  load: Load = 0,
  pinned: Bool = false,
}

pub fn Point.setting(self) -> Setting { Setting { band: @band, channel: @channel, width: @width } }

pub data Description is Json { points: List<Point> }

pub data Invalid { reason: Text }

pub type School { pub readonly points: List<Point>, positions: Map<Text, Size> }

pub fn School.new(description: Description) -> School fails Invalid {
  if description.points.size > max_points {
    fail Invalid { reason: "a school can have at most {max_points} points" }
  }

  var positions = Map<Text, Size>()
  for at, point in description.points {
    if positions.has(point.name) { fail Invalid { reason: "two points are named {point.name}" } }
    check_setting(point.name, point.setting())
    positions[point.name] = at
  }

  School { points: description.points, positions }
}

fn check_setting(name: Str, setting: Setting) fails Invalid {
  if setting.exists() { return }
  fail Invalid {
    reason: "{name}'s band has no {setting.width} MHz channel centered on {setting.channel}",
  }
}
