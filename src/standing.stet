// A school as it stands, which is what was sent and the changes that its technician has applied.
// Only `Standing.apply` and `Standing.set_limit` change it, so these rules hold after any mix of
// calls.
import ./protocol { NewSetting, WantedSetting }
import ./radio { Setting }
import ./school { Change, ChangeLimit, Invalid, Name, Objection, School, applied }
import ./terms { changed_points, measure, objection_to, permits, score_after, settings_with }

pub type Standing {
  pub readonly school: Frozen<School>,
  pub readonly settings: Frozen<List<Setting>>,
  pub readonly sent_score: Int,
  pub readonly score: Int,
  pub readonly limit: ChangeLimit,  // the one in force, which starts as the school's `max_changes`
  pub readonly left: Int,           // how many more points may be changed
}
  claim terms.fits(@school.points, @settings)

  // No pinned point has moved, and any other is as it was sent or on a setting that's allowed.
  claim every at, point in @school.points {
    @settings[at] == point.setting()
      or (not point.pinned and permits(@school.description, point, @settings[at]))
  }

  // No more points are changed than the limit allows.
  claim @left == @limit - changed_points(@school.points, @settings).size
  claim @left >= 0

  claim @sent_score == score_after(@school.description, [])
  claim @score == measure(@school.description, @settings)

// The school as it was sent.
pub fn Standing.new(take school: Frozen<School>) -> Standing {
  claim identical(result.school, school)
    and result.settings == terms.settings_after(school.points, [])
    and result.limit == school.max_changes
  claim if school.free.is_empty() { result.is_restated_by(school, []) }

  settings = Frozen.of(school.current_settings())
  score = school.score(settings)
  limit = school.max_changes
  Standing { sent_score: score, score, limit, left: limit, school, settings }
}

pub fn Standing.parse_changes(self, wanted: [WantedSetting]) -> List<Change> fails Invalid {
  claim if succeeds {
    @school.has_points_for(result)
      and applied(@settings, result) == settings_with(@school.points, @settings, wanted)
  }

  var changes = List<Change>(), seen = Set<Size>()
  for each in wanted {
    change = @school.parse_change(@settings, each.point, each.channel, each.width)
    if not seen.add(change.point) { fail Invalid { reason: "{each.point} is listed twice" } }
    changes.push(change)
  }

  changes
}

// How the school would stand after some changes, and why it mayn't, if there's a reason.
pub data Trial { settings: List<Setting>, score: Int, left: Int, objection: Objection? }

pub fn Standing.trial(self, changes: [Change], even_if_worse: Bool) -> Trial {
  proved require @school.has_points_for(changes)
  claim result.settings == applied(@settings, changes)
  claim result.score == measure(@school.description, result.settings)
  claim result.left == @limit - changed_points(@school.points, result.settings).size
  claim result.objection
    == objection_to(@school.description, @limit, @settings, result.settings, even_if_worse)

  var settings = @settings.value
  for change in changes { settings[change.point] = change.setting }

  points = @school.points
  changed = find_changed(@school, settings)
  score = @school.score(settings)
  left = @limit - changed.size
  objection: Objection? = if changed.any(at => points[at].pinned) {
    :pinned
  } else if changed.any(at => not @school.allows(points[at], settings[at])) {
    :not_allowed
  } else if left < 0 {
    :over_limit
  } else if score > @score and not even_if_worse {
    :worse
  } else {
    none
  }

  Trial { settings, score, left, objection }
}

// Records all of these changes, or none of them.
pub fn Standing.apply(edit self, changes: [Change], even_if_worse: Bool) fails Objection {
  proved require @school.has_points_for(changes)
  spec next = applied(old @settings, changes)
  spec expected =
    objection_to(old @school.description, old @limit, old @settings, next, even_if_worse)
  claim identical(@school, old @school) and @limit == old @limit
  claim if fails Objection(objection) { expected == objection and identical(self, old self) }
  claim if succeeds { expected is none and @settings == next }

  Trial { settings, score, left, objection } = @trial(changes, even_if_worse)
  if objection is some(reason) { fail reason }
  @settings = Frozen.of(settings)
  @score = score
  @left = left
}

// The first point that these changes would give this objection. Only `pinned` and `not_allowed` fit
// a point, and neither fits one that's left or put back as it was sent.
pub fn Standing.first_with(self, objection: Objection, changes: [Change]) -> Str? {
  first = try changes.first_where(change => {
    change.setting != @school.points[change.point].setting()
      and @school.objection(change) == objection
  })

  @school.points[first.point].name
}

pub data AlreadyChanged { count: Int }

// No point moves, so the limit can't go below the number that are changed.
pub fn Standing.set_limit(edit self, limit: ChangeLimit) fails AlreadyChanged {
  claim identical(self, Standing { ..old self, limit: @limit, left: @left })
  claim fails == (limit < changed_points(@school.points, @settings).size)
  claim if fails { identical(self, old self) } else { @limit == limit }

  count = @limit - @left
  if limit < count { fail AlreadyChanged { count } }
  @limit = limit
  @left = limit - count
}

// Whether these are the settings of just the changed points, in the order of the school's points.
pub spec fn Standing.is_listed_by(self, changes: [NewSetting]) -> Bool {
  changed = changed_points(@school.points, @settings)
  changes.size == changed.size and every i, at in changed {
    changes[i].point == @school.points[at].name
      and changes[i].channel == @settings[at].channel
      and changes[i].width == @settings[at].width
  }
}

pub fn Standing.changes(self) -> List<NewSetting> {
  claim @is_listed_by(result)

  find_changed(@school, @settings).map(at => NewSetting {
    point: @school.points[at].name,
    channel: @settings[at].channel,
    width: @settings[at].width,
  })
}

// Whether this is the school as it stands, with the points in `keep` pinned, `left` as its limit,
// and just the changed points free.
pub spec fn Standing.is_restated_by(self, again: School, keep: [Name]) -> Bool {
  terms.is_restatement(again.description, @school.description, @settings, keep)
    and again.links == @school.links
    and again.max_changes == @left
    and again.free.size == changed_points(@school.points, @settings).size
    and every at: Size {
      again.free.has(at) == terms.is_changed(@school.points, @settings, at)
    }
}

// The school that a replan works on.
pub fn Standing.restate(self, keep: [Name]) -> School fails Invalid {
  claim if succeeds { @is_restated_by(result, keep) }
  claim if succeeds { score_after(result.description, []) == @score }

  @school.restated(@settings, keep, @left, Set.of(find_changed(@school, @settings)))
}

fn find_changed(school: School, settings: [Setting]) -> List<Size> {
  proved require settings.size == school.points.size
  claim result == changed_points(school.points, settings)

  var changed = List<Size>()
  for at, point in school.points {
    if settings[at] != point.setting() { changed.push(at) }
  }

  changed
}
