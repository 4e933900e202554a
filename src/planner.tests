import random
import ./radio { Setting }
import ./samples { describe, hears, point }
import ./school { Allowance, Description, Measurement }
import ./search { solve }

// Fails if the plan refuses one of the search's proposals.
fn plan_for(description: Description) -> Plan { plan_school(School(description)) }

fn plan_school(school: School) -> Plan {
  var plan = Plan(Frozen.of(school))
  for assignment in survey(school, cluster.split(school)) { plan.adopt(solve(school, assignment)) }
  plan
}

fn Plan.channels(self) -> List<Int> { @settings.map(setting => Int(setting.channel)) }

test "three rooms that hear each other get a channel each, with the fewest changes" {
  points = [point("a", 6, pinned: true), point("b", 6), point("c", 11)]
  measurements = [hears("a", "b"), hears("b", "c"), hears("c", "a")]
  expect plan_for(describe(points, measurements, Int.max_value())).channels() == [6, 1, 11]
}

test "a single change goes to the cluster with the fuller rooms" {
  points = [point("a", 1, pinned: true), point("store", 1), point("exam", 1, load: 60)]
  plan = plan_for(describe(points, [hears("a", "store"), hears("a", "exam")], max_changes: 1))
  expect plan.channels()[1] == 1 and plan.channels()[2] != 1
}

test "a point leaves a channel that isn't allowed, unless that's worse or there's no change to spare" {
  expect plan_for(describe([point("a", 3)], [])).channels()[0] is 1 | 6 | 11
  expect plan_for(describe([point("a", 3)], [], max_changes: 0)).channels() == [3]

  points = [
    point("a", 13),
    point("x", 1, pinned: true),
    point("y", 6, pinned: true),
    point("z", 11, pinned: true),
  ]
  expect plan_for(describe(points, [hears("a", "x"), hears("a", "y"), hears("a", "z")]))
      .channels()[0]
    == 13
}

// Two rooms that hear each other, and that both use all of channels 36 to 48.
fn two_wide_rooms(min_width: radio.Width) -> Description {
  room = Point { name: "a", band: :ghz_5, channel: 42, width: 80, min_width }
  Description {
    max_changes: 2,
    allowed: [Allowance { band: :ghz_5, channels: [36, 40, 44, 48], widths: [20, 40, 80] }],
    points: [room, Point { ..room, name: "b" }],
    measurements: [hears("a", "b")],
  }
}

test "rooms are narrowed as far as they have to be, and never below their least width" {
  plan = plan_for(two_wide_rooms(20))
  expect plan.score == 0 and plan.settings.all(setting => setting.width == 40)
  expect plan_for(two_wide_rooms(80)).change_count == 0
}

// The plan's score if the point at `at` had this setting instead.
fn Plan.score_if(self, at: Size, setting: Setting) -> Int {
  var settings = copy @settings.value
  settings[at] = setting
  @school.score(settings)
}

// With room to spare, one point's move often frees a wider channel for another, as in school 87.
test "every change is needed, and is as wide as it can be without adding interference" {
  for seed in 0..1_500 {
    var description = samples.random_school(seed, 10)
    description.allowed[1].channels = [36, 40, 44, 48, 52, 56, 60, 64]
    description.allowed[1].widths = [20, 40, 80]
    plan = plan_for(description)
    for at, each in description.points {
      if plan.settings[at] == each.setting() { continue }
      for other in plan.school.allowed {
        is_preferred = other == each.setting() or other.width > plan.settings[at].width
        if is_preferred and plan.school.allows(each, other) {
          expect plan.score_if(at, other) > plan.score
        }
      }
    }
  }
}

test "each cluster's changes are safe alone, and with any of the others" (seed: u32, picks: u16) {
  school = School(samples.random_school(seed, 12))
  var all = Plan(Frozen.of(school)), picked = Plan(Frozen.of(school))
  for at, assignment in survey(school, cluster.split(school)) {
    changes = solve(school, assignment)
    all.adopt(changes)
    if ((picks >> at) & 1) == 1 { picked.adopt(changes) }
  }

  expect all.score <= picked.score
}

test "some of the clusters can be adopted, in any order" {
  points = [point("a", 1, pinned: true), point("b", 1), point("c", 1), point("d", 1)]
  school = Frozen.of(School(describe(points, [hears("a", "b"), hears("a", "c"), hears("a", "d")])))
  var standing = Standing(school)
  plan = adopt_some(school, [2, 0, 2, 9], edit standing, proof_only([]))
  expect plan.channels() == [1, 6, 1, 6] and standing.settings == plan.settings
}

// A school that had no interference, until some of its points were moved. Returns how many were.
// Its links are as uneven as real ones, and there are just enough channels.
fn disturbed_school(seed: Int) -> (Description, Int) {
  var rng = random.new(seed)
  size = 40 + rng.below(120)
  channels = List<radio.Channel>.filled_by(3 + rng.below(3), at => 36 + 4 * at)
  var points = List.filled_by(size, at => Point {
    name: "p{at}",
    band: :ghz_5,
    channel: channels[rng.below(channels.size)],
    load: rng.below(35),
  })

  var measurements = List<Measurement>(), strays = 0
  density = F64(channels.size) * (1.0 + rng.float()) / F64(size)
  for a in points {
    for b in points {
      if a.channel != b.channel and rng.chance(density) {
        measurements.push(hears(a.name, b.name, -50 - rng.below(40)))
      }
    }
  }

  for edit each in points {
    if rng.chance(0.15) {
      others = channels.filter(channel => channel != each.channel)
      each.channel = others[rng.below(others.size)]
      strays += 1
    } else {
      each.pinned = rng.chance(0.03)
    }
  }

  allowed = [Allowance { band: :ghz_5, channels }]
  (Description { max_changes: size, allowed, points, measurements }, strays)
}

test "a nearly right school gets a plan that's as good as putting its strays back" {
  (description, strays) = disturbed_school(each(0..12))
  for max_changes in [2 * strays, description.max_changes] {
    plan = plan_for(Description { ..description, max_changes })
    expect plan.score == 0 and plan.change_count <= strays
  }
}

// A random school in which more points can't change, since a band may allow one channel or none.
fn restricted_school(seed: Int) -> Description {
  var description = samples.random_school(seed, 20), rng = random.new(seed + 1)
  for edit allowance in description.allowed {
    if rng.chance(0.5) { allowance.channels.truncate(rng.below(3)) }
  }

  description
}

// The settings that this point could be moved to.
fn choices(school: School, each: Point) -> List<Setting> {
  if each.pinned { return [] }
  school.allowed.filter(setting => school.allows(each, setting) and setting != each.setting())
}

test "leaving a band out gives the same changes as also pinning its points" {
  for seed in 0..600 {
    var description = samples.random_school(seed, 20)
    left_out = description.allowed.remove(seed % 2).band
    var pinned = copy description
    for edit each in pinned.points {
      if each.band == left_out { each.pinned = true }
    }

    expect plan_for(description).settings == plan_for(pinned).settings
  }
}

test "with a change for each point that can change, no further change would help" {
  for seed in 0..600 {
    var description = restricted_school(seed)
    school = School(description)
    description.max_changes = school.points.count(each => not choices(school, each).is_empty())
    plan = plan_for(description)
    for at, each in school.points {
      is_stranded = not school.allows(each, plan.settings[at])
      for other in choices(school, each) {
        score = plan.score_if(at, other)
        expect score > plan.score or (score == plan.score and not is_stranded)
      }
    }

    description.max_changes = Int.max_value()
    expect plan_for(description).settings == plan.settings
  }
}

fn shares_for(description: Description) -> List<Size> {
  school = School(description)
  survey(school, cluster.split(school)).map(assignment => assignment.share)
}

test "interference between points that can't change wins their cluster no changes" {
  for seed in 0..3_000 {
    var description = restricted_school(seed)
    school = School(description)
    shares = shares_for(description)
    fixed = school.points.filter(each => choices(school, each).is_empty()).map(each => each.name)
    for edit heard in description.measurements {
      if heard.dbm > -95 and fixed.has(heard.point) and fixed.has(heard.hears) { heard.dbm = 0 }
    }

    expect shares_for(description) == shares
  }
}

// A random school in which some points have been changed at random, often up to its limit.
fn changed_school(seed: Int, max_size: Size) -> Standing {
  var standing = Standing(Frozen.of(School(samples.random_school(seed, max_size))))
  var rng = random.new(seed + 1)
  school = standing.school
  for at, each in school.points {
    setting = rng.choice(choices(school, each)) else continue
    if standing.left > 0 and rng.chance(0.5) {
      standing.apply([Change { point: at, setting }], even_if_worse: true)
    }
  }

  standing
}

test "a replan leaves no free move that would help, and spends no more changes than are left" {
  var with_none_left = 0
  for seed in 0..1_000 {
    standing = changed_school(seed, 20)
    plan = plan_school(standing.restate([]))
    var paid_count = 0
    for at, each in standing.school.points {
      if standing.settings[at] == each.setting() {
        if plan.settings[at] != each.setting() { paid_count += 1 }
        continue
      }

      for other in plan.school.allowed {
        if plan.school.allows(each, other) { expect plan.score_if(at, other) >= plan.score }
      }
    }

    expect paid_count <= standing.left
    if standing.left == 0 and plan.score < standing.score { with_none_left += 1 }
  }

  expect with_none_left >= 100
}

test "with a change left for each unchanged point that can change, no further change would help" {
  for seed in 0..1_000 {
    school = changed_school(seed, 20).restate([])
    var unchanged = 0
    for at, each in school.points {
      if not school.free.has(at) and not choices(school, each).is_empty() { unchanged += 1 }
    }

    plan = plan_school(school.restated(school.current_settings(), [], unchanged, school.free))
    for at, each in school.points {
      for other in choices(school, each) { expect plan.score_if(at, other) >= plan.score }
    }
  }
}

test "the last change isn't spent on a cluster that a free move would clear" {
  points = [point("exam", 6, load: 60), point("hall", 1), point("store", 1), point("shed", 1)]
  description = describe(points, [hears("exam", "hall"), hears("store", "shed")], max_changes: 2)
  var standing = Standing(Frozen.of(School(description)))
  standing.apply([Change { point: 0, setting: points[1].setting() }], even_if_worse: true)
  plan = plan_school(standing.restate([]))
  expect plan.score == 0 and plan.change_count == 2 and plan.paid_count == 1
}

// The lowest score of any plan that keeps the rules and moves only these points, found by trying
// them all.
fn best_possible(
  school: School,
  edit settings: List<Setting>,
  movable: [Size],
  changes_left: Int,
) -> Int {
  at = movable.first() else return school.score(settings)
  var best = best_possible(school, edit settings, movable[1..], changes_left)
  left = if school.free.has(at) { changes_left } else { changes_left - 1 }
  if left < 0 { return best }
  each = school.points[at]
  for setting in school.allowed {
    if each.pinned or setting.band != each.band or setting.width < each.min_width { continue }
    settings[at] = setting
    best = min(best, best_possible(school, edit settings, movable[1..], left))
  }

  settings[at] = each.setting()
  best
}

fn best_score(school: School, movable: [Size], max_changes: Int) -> Int {
  var settings = school.current_settings()
  best_possible(school, edit settings, movable, max_changes)
}

type CallKind = plan | replan

// What that kind of call works on, for 3,000 schools that are small enough to try every plan.
fn small_schools(kind: CallKind) -> List<School> {
  List.filled_by(3_000, seed => match kind {
    :plan => School(samples.random_school(seed, 8))
    :replan => changed_school(seed, 8).restate([])
  })
}

test "a small cluster gets the best plan or replan there is for its share" {
  for school in small_schools(each(CallKind.all)) {
    for assignment in survey(school, cluster.split(school)) {
      var plan = Plan(Frozen.of(school))
      plan.adopt(solve(school, assignment))
      expect plan.score == best_score(school, assignment.cluster.members, assignment.share)
    }
  }
}

// The shares come from the survey's greedy sketches, so now and then another division is better.
test "nearly every small school gets the best plan or replan there is" {
  (kind, max_misses) = each((CallKind.plan, 6), (CallKind.replan, 1))
  misses = small_schools(kind).count(school => {
    all_points = List<Size>.filled_by(school.points.size, at => at)
    plan_school(school).score != best_score(school, all_points, school.max_changes)
  })

  expect misses <= max_misses
}
