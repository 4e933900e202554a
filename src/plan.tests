import ./radio { Channel }
import ./samples { describe, hears, point }

// A corridor in which each point hears the next. Only the office is pinned.
fn corridor(max_changes: Size) -> Plan {
  points = [point("office", 1, pinned: true), point("a", 1), point("b", 1), point("c", 11)]
  measurements = [hears("office", "a"), hears("a", "b"), hears("b", "c", -40)]
  Plan(Frozen.of(School(describe(points, measurements, max_changes))))
}

fn to(at: Size, channel: Channel) -> Change {
  Change { point: at, setting: Setting { band: :ghz_2_4, channel, width: 20 } }
}

test "changes that help are adopted, right up to the limit" {
  var plan = corridor(2)
  expect plan.score == 2 * 35 * 22
  plan.adopt([to(2, 6)])
  expect plan.score == 35 * 22
  plan.adopt([to(1, 11)])
  expect plan.score == 0 and plan.change_count == 2
  expect plan.settings.map(setting => setting.channel) == [1, 11, 6, 11]
  plan.adopt([])
}

test "the limit covers all of a school's clusters together" {
  var plan = corridor(1)
  plan.adopt([to(2, 6)])
  expect plan.adopt([to(1, 11)]) fails :too_many_changes
}

test "a bad proposal is refused whole" {
  var plan = corridor(3)
  expect plan.adopt([to(2, 6), to(0, 6)]) fails :forbidden
  expect plan.adopt([to(1, 7)]) fails :forbidden
  expect plan.adopt([to(1, 6), to(1, 11)]) fails :changed_twice
  expect plan.adopt([to(1, 1)]) fails :no_change
  expect plan.adopt([to(2, 11)]) fails :scores_worse
  expect plan.settings == corridor(3).settings and plan.change_count == 0
}
