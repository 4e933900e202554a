// What each call promises, for the claims in session.stet. None of this is built. Don't share it
// with the code that it judges, or one slip would change both.
part of session

import ./protocol { Opened }
import ./radio { Setting }
import ./terms {
  changed_points, index_of, measure, objection_to, permits, score_after, settings_after,
  settings_with,
}

// Whether a call that was accepted took its school from `before` to `after`, with the right
// replies.
spec fn keeps_promise(call: Call, replies: [Reply], before: Session, after: Session) -> Bool {
  was = before.named(school_named(call))

  // Only that leaves none open.
  now = after.named(school_named(call)) else return call is :close(_)
  match call {
    :plan(plan_call) =>
      replies.last() is some(:opened(reply)) and is_planning_afresh(reply, plan_call, now)
    :replan(replan_call) => was is some(earlier)
      and replies.last() is some(:opened(reply))
      and is_replanning(reply, replan_call, earlier, now)
    :score(score_call) => replies is [:scored(reply)] and is_scored(reply, score_call, now.standing)
    :apply(apply_call) => was is some(earlier)
      and replies.last() is some(:applied(reply))
      and is_applied(reply, apply_call, earlier.standing, now.standing)
    :try_changes(try_call) => replies is [:tried(reply)] and is_tried(reply, try_call, now.standing)
    :status(status_call) =>
      replies is [:status(reply)] and is_status(reply, status_call, now.standing)
    :limit(limit_call) => was is some(earlier)
      and identical(now, OpenSchool { ..earlier, standing: now.standing })
      and replies is [:limited(reply)]
      and is_limited(reply, limit_call, earlier.standing, now.standing)
    :close(_) => false
  }
}

// For an open school, a valid list is only refused for the first objection that fits it. A limit is
// only refused if it's too low for the points that are changed, or for a running plan.
spec fn is_fair(refusal: Refusal, call: Call, session: Session) -> Bool {
  open = session.named(school_named(call)) else return true
  match call {
    :apply(apply_call) =>
      refusal.code == :invalid or is_objected_to(refusal, apply_call, open.standing)
    :limit(limit_call) => refusal.code == :over_limit and is_too_low(limit_call.max_changes, open)
    else => true
  }
}

// Whether the school was opened just as it was sent, and that's what is being planned.
spec fn is_planning_afresh(reply: Opened, call: PlanCall, now: OpenSchool) -> Bool {
  sent = call.description.value
  now.standing.school.description == sent
    and now.standing.settings == settings_after(sent.points, [])
    and now.standing.limit == sent.max_changes
    and now.standing.school.free.is_empty()
    and now.planning is some(running)
    and identical(running.plan.school, now.standing.school)
    and now.standing.is_restated_by(running.plan.school, [])
    and reply.id == call.id
    and reply.score == score_after(sent, [])
}

// Whether nothing was recorded, and the school as it stands is being planned.
spec fn is_replanning(reply: Opened, call: ReplanCall, was: OpenSchool, now: OpenSchool) -> Bool {
  identical(now.standing, was.standing)
    and now.planning is some(running)
    and running.is_replan
    and was.standing.is_restated_by(running.plan.school, call.keep)
    and reply.id == call.id
    and reply.score == measure(was.standing.school.description, was.standing.settings)
}

// Whether this has the measure of the school as it stands, without and with the call's change.
spec fn is_scored(reply: Scored, call: ScoreCall, standing: Standing) -> Bool {
  sent = standing.school.description
  at = index_of(sent.points, call.point) else return false
  point = sent.points[at]
  width = call.width else standing.settings[at].width
  setting = Setting { band: point.band, channel: call.channel, width }
  reply.id == call.id
    and reply.before == measure(sent, standing.settings)
    and reply.after == measure(sent, standing.settings.with_item_at(at, setting))
    and (reply.objection == :pinned) == point.pinned
    and (reply.objection == :not_allowed)
      == (not point.pinned and not permits(sent, point, setting))
    and (reply.objection is none) == (not point.pinned and permits(sent, point, setting))
}

// Whether this call had no objection, and took the school from `was` to `now`, as its reply says.
spec fn is_applied(reply: Applied, call: ChangesCall, was: Standing, now: Standing) -> Bool {
  sent = was.school.description
  identical(now.school, was.school)
    and now.limit == was.limit
    and now.settings == settings_with(sent.points, was.settings, call.changes)
    and objection_to(sent, was.limit, was.settings, now.settings, call.even_if_worse) is none
    and reply.id == call.id
    and reply.before == measure(sent, was.settings)
    and reply.after == measure(sent, now.settings)
    and reply.left == was.limit - changed_points(sent.points, now.settings).size
}

spec fn is_objected_to(refusal: Refusal, call: ChangesCall, standing: Standing) -> Bool {
  sent = standing.school.description
  next = settings_with(sent.points, standing.settings, call.changes)
  objection_to(sent, standing.limit, standing.settings, next, call.even_if_worse) is some(objection)
    and refusal.code.name == objection.name
}

// Whether this says what `apply` would do with the same call.
spec fn is_tried(reply: Tried, call: ChangesCall, standing: Standing) -> Bool {
  sent = standing.school.description
  next = settings_with(sent.points, standing.settings, call.changes)
  reply.id == call.id
    and reply.before == measure(sent, standing.settings)
    and reply.after == measure(sent, next)
    and reply.left == standing.limit - changed_points(sent.points, next).size
    and reply.objection
      == objection_to(sent, standing.limit, standing.settings, next, call.even_if_worse)
}

spec fn is_status(reply: Status, call: SchoolCall, standing: Standing) -> Bool {
  sent = standing.school.description
  reply.id == call.id
    and reply.before == score_after(sent, [])
    and reply.after == measure(sent, standing.settings)
    and reply.left == standing.limit - reply.changes.size
    and standing.is_listed_by(reply.changes)
}

// Whether this call took the school from `was` to `now` by changing just its limit, as its reply
// says.
spec fn is_limited(reply: Limited, call: LimitCall, was: Standing, now: Standing) -> Bool {
  identical(now.school, was.school)
    and now.settings == was.settings
    and now.score == was.score
    and now.sent_score == was.sent_score
    and now.limit == call.max_changes
    and reply.id == call.id
    and reply.left == call.max_changes - changed_points(was.school.points, was.settings).size
}

spec fn is_too_low(limit: Int, open: OpenSchool) -> Bool {
  limit < changed_points(open.standing.school.points, open.standing.settings).size
    or (open.planning is some(running) and limit < running.limit_needed())
}

// The school that's open under this name.
spec fn Session.named(self, name: Str) -> OpenSchool? {
  at = @schools.find_where(open => open.name == name) else return none
  @schools[at]
}

spec fn school_named(call: Call) -> Str {
  match call {
    :plan(plan_call) => plan_call.school
    :replan(replan_call) => replan_call.school
    :score(score_call) => score_call.school
    :apply(changes_call) | :try_changes(changes_call) => changes_call.school
    :limit(limit_call) => limit_call.school
    :status(school_call) | :close(school_call) => school_call.school
  }
}

// Whether the same schools are open and stand as they did, and any plan is still of the same
// school.
spec fn Session.has_schools_of(self, earlier: Session) -> Bool {
  @schools.size == earlier.schools.size and every open in earlier.schools {
    any kept in @schools {
      kept.name == open.name
        and identical(kept.standing, open.standing)
        and if kept.planning is some(now) {
          open.planning is some(was)
            and identical(now.plan.school, was.plan.school)
            and now.is_replan == was.is_replan
        }
    }
  }
}
