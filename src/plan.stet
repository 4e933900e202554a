// The changes that have been handed out for one school. The search only proposes changes. Each one
// has to get through `Plan.adopt` before it's sent, so a bug in the search can't break these rules.
import ./radio { Setting }
import ./school { Change, School, applied, paid_count, total_cost }
import ./terms

pub type Plan {
  pub readonly school: Frozen<School>,
  pub readonly settings: Frozen<List<Setting>>,
  pub readonly change_count: Size,  // every point that it moves
  pub readonly paid_count: Size,    // those of them that aren't free, and so use `max_changes`
  pub readonly score: Int,
}
  claim terms.fits(@school.points, @settings)

  // A pinned point never changes.
  claim every at, point in @school.points {
    if point.pinned { @settings[at] == point.setting() }
  }

  // A point either stays as it is, or moves to a setting that's allowed for it.
  claim every at, point in @school.points {
    @settings[at] == point.setting() or terms.permits(@school.description, point, @settings[at])
  }

  // No more points change than the school allows, apart from its free ones.
  claim @change_count == count_differences(@settings, @school.current_settings(), Set())
  claim @paid_count == count_differences(@settings, @school.current_settings(), @school.free)
  claim @paid_count <= @school.max_changes

  // The plan never scores worse than what the school has now.
  claim @score == terms.measure(@school.description, @settings)
  claim @score <= terms.score_after(@school.description, [])

spec fn count_differences(a: [Setting], b: [Setting], left_out: Set<Size>) -> Int {
  opaque
  range_list(0, min(a.size, b.size)).count(at => a[at] != b[at] and not left_out.has(at))
}

proof fn one_more_difference(
  a: [Setting],
  b: [Setting],
  left_out: Set<Size>,
  at: Size,
  setting: Setting,
) {
  require at < a.size, a.size == b.size, a[at] == b[at], setting != b[at]
  claim count_differences(a.with_item_at(at, setting), b, left_out)
    == count_differences(a, b, left_out) + if left_out.has(at) { 0 } else { 1 }
}

// The plan that changes nothing.
pub fn Plan.new(take school: Frozen<School>) -> Plan {
  settings = Frozen.of(school.current_settings())
  Plan { score: school.score(settings), school, settings, change_count: 0, paid_count: 0 }
}

pub type Violation = forbidden | changed_twice | no_change | too_many_changes | scores_worse

// Whether these are real and allowed changes to points that the plan hasn't moved, within the limit
// and for no worse a score.
pub spec fn Plan.has_room_for(self, changes: [Change]) -> Bool {
  current = terms.settings_after(@school.points, [])
  @paid_count + paid_count(@school.free, changes) <= @school.max_changes
    and (every change in changes {
      @school.accepts(change)
        and @settings[change.point] == current[change.point]
        and change.setting != current[change.point]
    })
    and (every j in 0..changes.size {
      every i in 0..j { changes[i].point != changes[j].point }
    })
    and total_cost(@school.links, applied(@settings, changes))
      <= total_cost(@school.links, @settings)
}

// Adds all of these changes to the plan, or none of them.
pub fn Plan.adopt(edit self, changes: [Change]) fails Violation {
  claim identical(@school, old @school)
  claim if (old self).has_room_for(changes) { succeeds }
  claim if fails { identical(self, old self) }
  claim if succeeds {
    @score <= old @score
      and @change_count == old @change_count + changes.size
      and @paid_count == old @paid_count + paid_count(@school.free, changes)
  }

  claim if succeeds {
    every change in changes { @settings[change.point] == change.setting }
  }

  claim if succeeds {
    @settings == applied(old @settings, changes)
      and every change in changes { @school.accepts(change) }
  }

  claim every at, setting in @settings {
    setting == (old @settings)[at] or changes.has(Change { point: at, setting })
  }

  paid = @school.paid_count(changes)
  if paid > @school.max_changes - @paid_count { fail :too_many_changes }
  var settings = @settings.value
  for done, change in changes {
    // The draft has just the changes so far, and each of them moved another point.
    invariant count_differences(settings, @school.current_settings(), Set()) == @change_count + done
    invariant count_differences(settings, @school.current_settings(), @school.free)
      == @paid_count + paid_count(@school.free, changes[..done])
    invariant settings == applied(@settings, changes[..done])

    // No later change overwrites one of these, since its point has left its current setting.
    invariant every each in changes[..done] {
      each.point < settings.size
        and settings[each.point] == each.setting
        and each.setting != @school.points[each.point].setting()
    }

    invariant every at, setting in settings {
      setting == @settings[at] or any i in 0..done { changes[i].point == at }
    }

    current = @school.points[change.point].setting()
    if @school.objection(change) is not none { fail :forbidden }
    if settings[change.point] != current { fail :changed_twice }
    if change.setting == current { fail :no_change }
    proof one_more_difference(
      settings,
      @school.current_settings(),
      Set(),
      change.point,
      change.setting,
    )
    proof one_more_difference(
      settings,
      @school.current_settings(),
      @school.free,
      change.point,
      change.setting,
    )
    settings[change.point] = change.setting
  }

  score = @school.score(settings)
  if score > @score { fail :scores_worse }
  @settings = Frozen.of(settings)
  @change_count += changes.size
  @paid_count += paid
  @score = score
}
