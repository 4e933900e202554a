// The words that the claims use, defined as README.md defines them, on a school's description.
// None of this is built. Don't share it with the code that it judges, or one slip would change
// both.
import ./protocol { NewSetting, WantedSetting }
import ./radio { Setting }
import ./school { Allowance, Description, Measurement, Name, Objection, Point }

// A 2.4 GHz channel counts as 2 MHz wider than its width. Channel numbers are 5 MHz apart.
pub spec fn shared_mhz(a: Setting, b: Setting) -> Int {
  claim 0 <= result <= 162

  if a.band != b.band { return 0 }
  top = min(5 * a.channel + a.width / 2, 5 * b.channel + b.width / 2)
  bottom = max(5 * a.channel - a.width / 2, 5 * b.channel - b.width / 2)
  max(top - bottom + if a.band == :ghz_2_4 { 2 } else { 0 }, 0)
}

pub spec fn index_of(points: [Point], name: Str) -> Int? {
  points.find_where(point => point.name == name)
}

// Whether there's a setting for each point, in that point's band.
pub spec fn fits(points: [Point], settings: [Setting]) -> Bool {
  settings.size == points.size and every at, point in points { settings[at].band == point.band }
}

// What one measurement adds to the score, if the points have these settings.
pub spec fn interference(points: [Point], settings: [Setting], measurement: Measurement) -> Int {
  claim result >= 0

  a = index_of(points, measurement.point) else return 0
  b = index_of(points, measurement.hears) else return 0
  if settings.size != points.size { return 0 }
  max(measurement.dbm + 95, 0) * (1 + points[a].load + points[b].load)
    * shared_mhz(settings[a], settings[b])
}

// The score that the school would have with these settings.
pub spec fn measure(description: Description, settings: [Setting]) -> Int {
  description.measurements.sum(
    measurement => interference(description.points, settings, measurement)
  )
}

// The points' settings once these changes have been made, in order.
pub spec fn settings_after(points: [Point], changes: [NewSetting]) -> [Setting] {
  claim fits(points, result)

  last = changes.last() else return points.map(point => Setting {
    band: point.band,
    channel: point.channel,
    width: point.width,
  })

  earlier = settings_after(points, changes[..changes.size - 1])
  at = index_of(points, last.point) else return earlier
  earlier.with_item_at(at, Setting {
    band: points[at].band,
    channel: last.channel,
    width: last.width,
  })
}

// The one measure that both quick calls and plans report.
pub spec fn score_after(description: Description, changes: [NewSetting]) -> Int {
  measure(description, settings_after(description.points, changes))
}

// Whether this names the setting's band, its width and all of its 20 MHz parts.
pub spec fn covers(allowance: Allowance, setting: Setting) -> Bool {
  lowest = setting.channel - setting.width / 10 + 2
  allowance.band == setting.band
    and allowance.widths.has(setting.width)
    and every part in 0..setting.width / 20 {
      any channel in allowance.channels { channel == lowest + 4 * part }
    }
}

pub spec fn is_listed(allowed: [Allowance], setting: Setting) -> Bool {
  setting.exists() and any allowance in allowed { covers(allowance, setting) }
}

// Whether the technician allowed this setting for this point.
pub spec fn permits(description: Description, point: Point, setting: Setting) -> Bool {
  setting.band == point.band
    and setting.width >= point.min_width
    and is_listed(description.allowed, setting)
}

// Whether the point is unpinned, and has an allowed setting other than the one that it's on.
pub spec fn can_change(description: Description, point: Point) -> Bool {
  current = Setting { band: point.band, channel: point.channel, width: point.width }
  not point.pinned
    and any setting: Setting { setting != current and permits(description, point, setting) }
}

// Whether this moves an unpinned point to a setting that's allowed for it.
pub spec fn is_permitted(description: Description, change: NewSetting) -> Bool {
  at = index_of(description.points, change.point) else return false
  point = description.points[at]
  not point.pinned and permits(description, point, Setting {
    band: point.band,
    channel: change.channel,
    width: change.width,
  })
}

// How many of these are paid, which means that they count toward the limit. A change to one of a
// replan's `free` points doesn't, and a plan has none of those.
pub spec fn paid_count(points: [Point], free: Set<Size>, changes: [NewSetting]) -> Int {
  claim if free.is_empty() { result == changes.size }

  changes.count(change => not (index_of(points, change.point) is some(at) and free.has(at)))
}

// Whether a plan with these changes keeps the pins, the allowed settings and the limit, and scores
// no worse.
pub spec fn keeps_the_rules(
  description: Description,
  free: Set<Size>,
  changes: [NewSetting],
) -> Bool {
  (every change in changes { is_permitted(description, change) })
    and paid_count(description.points, free, changes) <= description.max_changes
    and score_after(description, changes) <= score_after(description, [])
}

// The settings once an `apply` with this list has been recorded.
pub spec fn settings_with(
  points: [Point],
  present: [Setting],
  wanted: [WantedSetting],
) -> [Setting] {
  claim result.size == present.size

  last = wanted.last() else return present
  earlier = settings_with(points, present, wanted[..wanted.size - 1])
  at = index_of(points, last.point) else return earlier
  if at >= present.size { return earlier }
  earlier.with_item_at(at, Setting {
    band: points[at].band,
    channel: last.channel,
    width: last.width else present[at].width,
  })
}

// Whether this point's setting differs from the one that was sent.
pub spec fn is_changed(points: [Point], settings: [Setting], at: Int) -> Bool {
  point = points.get(at) else return false
  setting = settings.get(at) else return false
  setting != Setting { band: point.band, channel: point.channel, width: point.width }
}

pub spec fn changed_points(points: [Point], settings: [Setting]) -> [Int] {
  range_list(0, points.size).filter(at => is_changed(points, settings, at))
}

// Why `apply` won't take a school from its present settings to the next ones, if there's a reason.
// `limit` is the one in force, which may not be the one that was sent.
pub spec fn objection_to(
  sent: Description,
  limit: Int,
  present: [Setting],
  next: [Setting],
  even_if_worse: Bool,
) -> Objection? {
  points = sent.points
  if any at, point in points { is_changed(points, next, at) and point.pinned } { return :pinned }
  if any at, point in points {
    is_changed(points, next, at) and not permits(sent, point, next[at])
  } {
    return :not_allowed
  }

  if changed_points(points, next).size > limit { return :over_limit }
  if measure(sent, next) > measure(sent, present) and not even_if_worse { :worse } else { none }
}

// Whether `again` has the school that was sent, with these settings, and with `keep` pinned too.
pub spec fn is_restatement(
  again: Description,
  sent: Description,
  settings: [Setting],
  keep: [Name],
) -> Bool {
  again.allowed == sent.allowed
    and again.measurements == sent.measurements
    and again.points.size == sent.points.size
    and settings.size == sent.points.size
    and every at, point in sent.points {
      again.points[at] == Point {
        ..point,
        channel: settings[at].channel,
        width: settings[at].width,
        pinned: point.pinned or keep.has(point.name),
      }
    }
}
