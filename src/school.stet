// A school as its technician describes it, and the checked form that planning works on.
import json { Json }
import ./radio { Band, Channel, Setting, Width }
import ./terms {
  fits, interference, is_listed, measure, permits, index_of, settings_after, shared_mhz,
}

pub const max_points = 2_000
const max_measurements = 100_000
const noise_floor_dbm = -95

pub type Name = Text where 1 <= it.size <= 64

// The number of devices that a point serves.
pub type Load = Int where 0 <= it <= 1_000

// One radio of an access point.
pub data Point is Json {
  name: Name,
  band: Band,
  channel: Channel,
  width: Width = 20,
  min_width: Width = 20,
  load: Load = 0,
  pinned: Bool = false,
}

pub fn Point.setting(self) -> Setting { Setting { band: @band, channel: @channel, width: @width } }

pub type Dbm = Int where -127 <= it <= 0

// How loudly one point hears another. The other direction is a measurement of its own.
pub data Measurement is Json { point: Name, hears: Name, dbm: Dbm }

// The 20 MHz channels and the widths that points in one band may be moved to.
pub data Allowance is Json { band: Band, channels: List<Channel>, widths: List<Width> = [20] }

pub type ChangeLimit = Int where 0 <= it

pub data Description is Json {
  max_changes: ChangeLimit,
  allowed: List<Allowance>,
  points: List<Point>,
  measurements: List<Measurement>,
}

pub data Invalid { reason: Text }

pub type Weight = Int where 0 <= it <= 95 * 2_001

// A measurement between two points, by their indexes in a school. Each MHz that they share adds
// `weight` to the score.
pub data Link { listener: Size, source: Size, weight: Weight } where listener != source

// Empty rooms still count, since their points send beacons.
fn weigh(dbm: Dbm, listener: Load, source: Load) -> Weight {
  claim (result > 0) == (dbm > -95)

  max(dbm - noise_floor_dbm, 0) * (1 + listener + source)
}

// What `Link.cost` returns, in a form that proofs can add up.
pub spec fn link_cost(link: Link, settings: [Setting]) -> Int {
  claim result >= 0

  if link.listener >= settings.size or link.source >= settings.size { return 0 }
  link.weight * shared_mhz(settings[link.listener], settings[link.source])
}

pub spec fn total_cost(links: [Link], settings: [Setting]) -> Int {
  links.sum(link => link_cost(link, settings))
}

pub fn Link.cost(self, settings: [Setting]) -> Int {
  claim result == link_cost(self, settings)

  @weight * radio.overlap(settings[@listener], settings[@source])
}

// What a plan works on. A plan call's `description` is the one that was sent. A replan's is
// restated from that, so its points have their present settings.
pub type School {
  pub readonly points: List<Point>,
  pub readonly links: List<Link>,
  pub readonly allowed: List<Setting>,
  pub readonly max_changes: ChangeLimit,
  pub readonly free: Set<Size> = Set(),  // the points whose moves use none of `max_changes`
  pub readonly description: ProofOnly<Description>,
  indexes: Map<Text, Size>,
}
  claim @points == @description.points and @max_changes == @description.max_changes
  claim @points.size <= max_points
  claim is_index(@indexes, @points)
  claim every link in @links { joins_two(link, @points) }

  // On any settings, the links add up to just what the measurements do.
  claim stand_for(@links, @description.points, @description.measurements)

  // The list has every setting that the technician allowed, and no other.
  claim every setting: Setting {
    @allowed.has(setting) == is_listed(@description.allowed, setting)
  }
  claim every setting: Setting { @allowed.count_of(setting) <= 1 }

// Whether the points have different names, and `indexes` has just those.
spec fn is_index(indexes: Map<Text, Size>, points: [Point]) -> Bool {
  (every at, point in points { indexes.get(point.name) == at })
    and every name, at in indexes { at < points.size and points[at].name == name }
}

pub spec fn joins_two(link: Link, points: [Point]) -> Bool {
  link.listener < points.size and link.source < points.size
}

spec fn stand_for(links: [Link], points: [Point], measurements: [Measurement]) -> Bool {
  every settings: List<Setting> {
    if fits(points, settings) {
      total_cost(links, settings) == measurements.sum(each => interference(points, settings, each))
    }
  }
}

pub fn School.new(description: Description) -> School fails Invalid {
  claim if succeeds { result.description == description and result.free.is_empty() }
  claim if succeeds {
    result.points == description.points and result.max_changes == description.max_changes
  }

  Description { max_changes, allowed, points, measurements } = description
  indexes = index_points(points)
  links = link_points(points, indexes, measurements)
  School {
    points,
    links,
    allowed: list_settings(allowed),
    max_changes,
    description: proof_only(description),
    indexes,
  }
}

// The school as if it had been sent with these settings and this limit, and with `keep` pinned too.
pub fn School.restated(
  self,
  settings: [Setting],
  keep: [Name],
  max_changes: ChangeLimit,
  take free: Set<Size>,
) -> School fails Invalid {
  proved require fits(@points, settings)
  claim if succeeds {
    terms.is_restatement(result.description, @description, settings, keep)
      and result.links == @links
  }

  claim if succeeds {
    result.max_changes == max_changes and identical(result.free, old free)
  }

  var kept = Set<Size>()
  for done, name in keep {
    invariant every at, point in @points { kept.has(at) == keep[..done].has(point.name) }

    kept.add(find_point(@indexes, name))
  }

  points = List.filled_by(@points.size, at => Point {
    ..@points[at],
    channel: settings[at].channel,
    width: settings[at].width,
    pinned: @points[at].pinned or kept.has(at),
  })

  School {
    points,
    links: @links,
    allowed: @allowed,
    max_changes,
    free,
    description: proof_only(Description { ..@description, points, max_changes }),
    indexes: @indexes,
  }
}

// Whether a setting is one that the technician allowed for this point. Its current one may not be.
pub fn School.allows(self, point: Point, setting: Setting) -> Bool {
  claim result == permits(@description, point, setting)

  setting.band == point.band and setting.width >= point.min_width and @allowed.has(setting)
}

pub fn School.can_change(self, point: Point) -> Bool {
  claim result == terms.can_change(@description, point)

  not point.pinned
    and @allowed.any(setting => setting != point.setting() and @allows(point, setting))
}

// A new setting for the point at this index in a school's points.
pub data Change { point: Size, setting: Setting }

// The settings once these changes have been made, in order.
pub spec fn applied(settings: [Setting], changes: [Change]) -> [Setting] {
  claim result.size == settings.size

  last = changes.last() else return settings
  earlier = applied(settings, changes[..changes.size - 1])
  if last.point < earlier.size { earlier.with_item_at(last.point, last.setting) } else { earlier }
}

// Changes have the same effect wherever two lists of settings agree, and leave other points alone.
pub proof fn changes_are_local(a: [Setting], b: [Setting], changes: [Change]) {
  require a.size == b.size
  claim every at, setting in applied(a, changes) {
    a[at] != b[at] or setting == applied(b, changes)[at]
  }

  claim every at, setting in applied(a, changes) {
    setting == a[at] or any change in changes { change.point == at }
  }

  if changes.size > 0 { changes_are_local(a, b, changes[..changes.size - 1]) }
}

// Whether this moves an unpinned point to a setting that's allowed for it.
pub spec fn School.accepts(self, change: Change) -> Bool {
  change.point < @points.size
    and not @points[change.point].pinned
    and permits(@description, @points[change.point], change.setting)
}

// How much of `max_changes` these use.
pub fn School.paid_count(self, changes: [Change]) -> Size {
  claim result == paid_count(@free, changes)

  changes.count(change => not @free.has(change.point))
}

pub spec fn paid_count(free: Set<Size>, changes: [Change]) -> Int {
  changes.count(change => not free.has(change.point))
}

// Whether each of these is to one of the school's points, in that point's band.
pub spec fn School.has_points_for(self, changes: [Change]) -> Bool {
  every change in changes {
    change.point < @points.size and change.setting.band == @points[change.point].band
  }
}

// Leaving out the width keeps the one that the point has in `present`.
pub fn School.parse_change(
  self,
  present: [Setting],
  name: Str,
  channel: Channel,
  width: Width?,
) -> Change fails Invalid {
  proved require present.size == @points.size
  claim if succeeds {
    index_of(@points, name) == result.point
      and result.setting == Setting {
        band: @points[result.point].band,
        channel,
        width: width else present[result.point].width,
      }
  }

  at = find_point(@indexes, name)
  setting = Setting { band: @points[at].band, channel, width: width else present[at].width }
  check_setting(name, setting)
  Change { point: at, setting }
}

pub type Objection = pinned | not_allowed | over_limit | worse
pub Objection is Json

// Why no plan may make this change, if there's a reason.
pub fn School.objection(self, change: Change) -> Objection? {
  point = @points[change.point]
  if point.pinned { return :pinned }
  if @allows(point, change.setting) { none } else { :not_allowed }
}

pub fn School.current_settings(self) -> List<Setting> {
  claim result == settings_after(@points, [])

  @points.map(point => point.setting())
}

// The interference that the school would have with these settings. Lower is better.
pub fn School.score(self, settings: [Setting]) -> Int {
  claim result == total_cost(@links, settings)

  // It's README.md's formula, added up over the measurements that were sent.
  claim if fits(@points, settings) { result == measure(@description, settings) }

  // No overlap between neighbors goes uncounted, and none can cancel another.
  claim every link in @links {
    result >= link.weight * radio.overlap(settings[link.listener], settings[link.source])
  }

  @links.sum(link => link.cost(settings))
}

// Any overlap between two points, one of which hears the other above the noise, adds to the score.
pub proof fn overlaps_count(
  school: School,
  settings: [Setting],
  heard: Measurement,
  a: Size,
  b: Size,
) {
  require fits(school.points, settings), school.description.measurements.has(heard), heard.dbm > -95
  require index_of(school.points, heard.point) == a, index_of(school.points, heard.hears) == b
  claim if school.score(settings) returns score { score >= shared_mhz(settings[a], settings[b]) }
}

pub fn School.score_with(self, present: [Setting], change: Change) -> Int {
  claim if fits(@points, present) and change.setting.band == @points[change.point].band {
    result == measure(@description, present.with_item_at(change.point, change.setting))
  }

  var settings = copy present
  settings[change.point] = change.setting
  @score(settings)
}

fn list_settings(allowances: [Allowance]) -> List<Setting> fails Invalid {
  claim if succeeds {
    every setting: Setting {
      result.has(setting) == is_listed(allowances, setting) and result.count_of(setting) <= 1
    }
  }

  var settings = List<Setting>(), bands = Set<Band>()
  for done, allowance in allowances {
    invariant every setting: Setting {
      settings.has(setting) == is_listed(allowances[..done], setting)
    }

    invariant every setting: Setting {
      settings.count_of(setting) <= if bands.has(setting.band) { 1 } else { 0 }
    }

    band = allowance.band
    if not bands.add(band) { fail Invalid { reason: "a band is listed twice in allowed" } }
    channels = Set<Int>.of(allowance.channels)
    for channel in channels {
      if not Setting { band, channel, width: 20 }.exists() {
        fail Invalid { reason: "allowed channel {channel} isn't a 20 MHz channel of its band" }
      }
    }

    settings.append(radio.settings_from(band, channels, Set.of(allowance.widths)))
  }

  settings
}

fn index_points(points: [Point]) -> Map<Text, Size> fails Invalid {
  claim if succeeds { points.size <= max_points and is_index(result, points) }

  if points.size > max_points {
    fail Invalid { reason: "a school can have at most {max_points} points" }
  }

  var indexes = Map<Text, Size>()
  for at, point in points {
    if indexes.has(point.name) { fail Invalid { reason: "two points are named {point.name}" } }
    check_setting(point.name, point.setting())
    indexes[point.name] = at
  }

  indexes
}

// Leaves out what can never interfere, which is a signal from another band or below the noise.
fn link_points(points: [Point], indexes: Map<Text, Size>, measurements: [Measurement]) -> List<Link>
    fails Invalid {
  proved require is_index(indexes, points)
  claim if succeeds { stand_for(result, points, measurements) }
  claim if succeeds {
    every link in result { joins_two(link, points) }
  }

  if measurements.size > max_measurements {
    fail Invalid { reason: "a school can have at most {max_measurements} measurements" }
  }

  var links = List<Link>(), seen = Set<(Size, Size)>()
  for done, measurement in measurements {
    invariant stand_for(links, points, measurements[..done])

    listener = find_point(indexes, measurement.point)
    source = find_point(indexes, measurement.hears)
    prove index_of(points, measurement.point) == listener
    prove index_of(points, measurement.hears) == source
    if listener == source {
      fail Invalid { reason: "{measurement.point} can't hear itself" }
    }

    if not seen.add((listener, source)) {
      fail Invalid { reason: "{measurement.point} hears {measurement.hears} twice" }
    }

    weight = weigh(measurement.dbm, points[listener].load, points[source].load)
    if weight > 0 and points[listener].band == points[source].band {
      links.push(Link { listener, source, weight })
    }
  }

  links
}

fn find_point(indexes: Map<Text, Size>, name: Str) -> Size fails Invalid {
  indexes.get(name) else fail Invalid { reason: "no point is named {name}" }
}

fn check_setting(name: Str, setting: Setting) fails Invalid {
  if setting.exists() { return }
  fail Invalid {
    reason: "{name}'s band has no {setting.width} MHz channel centered on {setting.channel}",
  }
}
