// The schools that one connection has open, and what each call does to them. Nothing here waits.
import ./job { Job, Outcome }
import ./planning { Planning }
import ./protocol {
  Applied, Call, ChangesCall, Closed, LimitCall, Limited, PlanCall, Refusal, ReplanCall, Reply,
  SchoolCall, ScoreCall, Scored, Status, Tried,
}
import ./radio { Setting }
import ./school { Invalid, School }
import ./standing { Standing }
import ./terms {
  changed_points, measure, objection_to, permits, index_of, score_after, settings_after,
  settings_with,
}

const max_schools = 64

// `planning` is the plan or replan that's running, if one is.
type OpenSchool { name: Text, standing: Standing, planning: Planning? = none }
  // The clusters that a running plan has sent are within the limit in force.
  claim if @planning is some(running) { running.limit_needed() <= @standing.limit }

// `schools` is in the order of their next turns with the workers. A session is copied for each
// call, and has to stay small, so whatever grows with a school's size is in a Frozen.
pub type Session { schools: List<OpenSchool> = [], next_ticket: Int = 0 }
  claim every j in 0..@schools.size {
    every i in 0..j { @schools[i].name != @schools[j].name }
  }

  // No two running plans have the same ticket, and the next one is new.
  claim every j, later in @schools {
    if later.planning is some(running) {
      running.ticket < @next_ticket
        and every i in 0..j { @schools[i].planning?.ticket != running.ticket }
    }
  }

  // Handing out jobs never changes which schools are open, how they stand or what's being planned.
  claim every method except [
    answer,
    open,
    replan,
    start_plan,
    apply,
    limit,
    close,
    forget,
    finish_job,
  ] { @has_schools_of(old self) }

// Whether the same schools are open and stand as they did, and any plan is still of the same
// school.
spec fn Session.has_schools_of(self, earlier: Session) -> Bool {
  @schools.size == earlier.schools.size and every open in earlier.schools {
    any kept in @schools {
      kept.name == open.name
        and identical(kept.standing, open.standing)
        and if kept.planning is some(now) {
          open.planning is some(was)
            and identical(now.plan.school, was.plan.school)
            and now.is_replan == was.is_replan
        }
    }
  }
}

// The school that's open under this name.
spec fn Session.named(self, name: Str) -> OpenSchool? {
  at = @schools.find_where(open => open.name == name) else return none
  @schools[at]
}

spec fn school_named(call: Call) -> Str {
  match call {
    :plan(plan_call) => plan_call.school
    :replan(replan_call) => replan_call.school
    :score(score_call) => score_call.school
    :apply(changes_call) | :try_changes(changes_call) => changes_call.school
    :limit(limit_call) => limit_call.school
    :status(school_call) | :close(school_call) => school_call.school
  }
}

// Whether this is the reply that README.md promises for this call.
pub spec fn is_scored(reply: Scored, call: ScoreCall, standing: Standing) -> Bool {
  sent = standing.school.description
  at = index_of(sent.points, call.point) else return false
  point = sent.points[at]
  width = call.width else standing.settings[at].width
  setting = Setting { band: point.band, channel: call.channel, width }
  reply.id == call.id
    and reply.before == measure(sent, standing.settings)
    and reply.after == measure(sent, standing.settings.with_item_at(at, setting))
    and (reply.objection == :pinned) == point.pinned
    and (reply.objection == :not_allowed)
      == (not point.pinned and not permits(sent, point, setting))
    and (reply.objection is none) == (not point.pinned and permits(sent, point, setting))
}

// Whether this call had no objection, and took the school from `was` to `now`, as its reply says.
pub spec fn is_applied(reply: Applied, call: ChangesCall, was: Standing, now: Standing) -> Bool {
  sent = was.school.description
  identical(now.school, was.school)
    and now.limit == was.limit
    and now.settings == settings_with(sent.points, was.settings, call.changes)
    and objection_to(sent, was.limit, was.settings, now.settings, call.even_if_worse) is none
    and reply.id == call.id
    and reply.before == measure(sent, was.settings)
    and reply.after == measure(sent, now.settings)
    and reply.left == was.limit - changed_points(sent.points, now.settings).size
}

spec fn is_objected_to(refusal: Refusal, call: ChangesCall, standing: Standing) -> Bool {
  sent = standing.school.description
  next = settings_with(sent.points, standing.settings, call.changes)
  objection_to(sent, standing.limit, standing.settings, next, call.even_if_worse) is some(objection)
    and refusal.code.name == objection.name
}

// Whether this says what `apply` would do with the same call.
pub spec fn is_tried(reply: Tried, call: ChangesCall, standing: Standing) -> Bool {
  sent = standing.school.description
  next = settings_with(sent.points, standing.settings, call.changes)
  reply.id == call.id
    and reply.before == measure(sent, standing.settings)
    and reply.after == measure(sent, next)
    and reply.left == standing.limit - changed_points(sent.points, next).size
    and reply.objection
      == objection_to(sent, standing.limit, standing.settings, next, call.even_if_worse)
}

pub spec fn is_status(reply: Status, call: SchoolCall, standing: Standing) -> Bool {
  sent = standing.school.description
  reply.id == call.id
    and reply.before == score_after(sent, [])
    and reply.after == measure(sent, standing.settings)
    and reply.left == standing.limit - reply.changes.size
    and standing.is_listed_by(reply.changes)
}

// Whether this call took the school from `was` to `now` by changing just its limit, as its reply
// says.
pub spec fn is_limited(reply: Limited, call: LimitCall, was: Standing, now: Standing) -> Bool {
  identical(now.school, was.school)
    and now.settings == was.settings
    and now.score == was.score
    and now.sent_score == was.sent_score
    and now.limit == call.max_changes
    and reply.id == call.id
    and reply.left == call.max_changes - changed_points(was.school.points, was.settings).size
}

pub fn Session.new() -> Session { Session {} }

pub fn Session.answer(edit self, call: Call) -> List<Reply> fails Refusal {
  // A call that's refused changes nothing, and nor does one that only asks.
  claim if fails or call is :score(_) | :try_changes(_) | :status(_) { identical(self, old self) }

  // A plan call opens its school just as it was sent, and plans that.
  claim if succeeds and call is :plan(plan_call) {
    @named(plan_call.school) is some(open)
      and open.standing.school.description == plan_call.description.value
      and open.standing.settings == settings_after(plan_call.description.value.points, [])
      and open.standing.limit == plan_call.description.value.max_changes
      and open.standing.school.free.is_empty()
      and open.planning is some(running)
      and identical(running.plan.school, open.standing.school)
      and open.standing.is_restated_by(running.plan.school, [])
  }

  claim if succeeds and call is :plan(plan_call) {
    result.last() is some(:opened(opened))
      and opened.id == plan_call.id
      and opened.score == score_after(plan_call.description.value, [])
  }

  // A replan records nothing, and plans the school as it stands.
  claim if succeeds and call is :replan(replan_call) {
    (old self).named(replan_call.school) is some(was)
      and @named(replan_call.school) is some(now)
      and identical(now.standing, was.standing)
      and now.planning is some(running)
      and running.is_replan
      and was.standing.is_restated_by(running.plan.school, replan_call.keep)
      and result.last() is some(:opened(opened))
      and opened.id == replan_call.id
      and opened.score == measure(was.standing.school.description, was.standing.settings)
  }

  // No call touches a school other than the one that it names.
  claim every open in old @schools {
    open.name == school_named(call) or any kept in @schools { identical(kept, open) }
  }

  // A score call reports the measure of the school as it stands, without and with its change.
  claim if succeeds and call is :score(score_call) {
    @named(score_call.school) is some(open)
      and result is [:scored(reply)]
      and is_scored(reply, score_call, open.standing)
  }

  claim if succeeds and call is :apply(apply_call) {
    (old self).named(apply_call.school) is some(was)
      and @named(apply_call.school) is some(now)
      and result.last() is some(:applied(reply))
      and is_applied(reply, apply_call, was.standing, now.standing)
  }

  // A valid list is only refused for the first objection that fits it.
  claim if fails Refusal(refusal)
      and call is :apply(apply_call)
      and @named(apply_call.school) is some(open) {
    refusal.code == :invalid or is_objected_to(refusal, apply_call, open.standing)
  }

  claim if succeeds and call is :try_changes(try_call) {
    @named(try_call.school) is some(open)
      and result is [:tried(reply)]
      and is_tried(reply, try_call, open.standing)
  }

  claim if succeeds and call is :status(status_call) {
    @named(status_call.school) is some(open)
      and result is [:status(reply)]
      and is_status(reply, status_call, open.standing)
  }

  // A limit call moves no point and changes no score, and any running plan is just as it was.
  claim if succeeds and call is :limit(limit_call) {
    (old self).named(limit_call.school) is some(was)
      and @named(limit_call.school) is some(now)
      and identical(now, OpenSchool { ..was, standing: now.standing })
      and result is [:limited(reply)]
      and is_limited(reply, limit_call, was.standing, now.standing)
  }

  // A limit is only refused if it's too low for the points that are changed, or for a running plan.
  claim if fails Refusal(refusal)
      and call is :limit(limit_call)
      and @named(limit_call.school) is some(open) {
    refusal.code == :over_limit
      and (limit_call.max_changes
          < changed_points(open.standing.school.points, open.standing.settings).size
        or (open.planning is some(running) and limit_call.max_changes < running.limit_needed()))
  }

  match call {
    :plan(plan_call) => @open(plan_call)
    :replan(replan_call) => @replan(replan_call)
    :score(score_call) => [:scored(@score(score_call))]
    :apply(apply_call) => @apply(apply_call)
    :try_changes(try_call) => [:tried(@try_changes(try_call))]
    :status(status_call) => [:status(@status(status_call))]
    :limit(limit_call) => [:limited(@limit(limit_call))]
    :close(close_call) => @close(close_call)
  }
}

pub fn Session.is_planning(self) -> Bool { @schools.any(open => open.planning is not none) }

// A replan makes up to about ten copies of its school, as it splits it and hands out the clusters.
// This leaves out the search, which can be stopped by itself.
pub fn Session.memory_to_replan(self, name: Str) -> Int? {
  school = @schools[try @find(name)].standing.school
  10 * (100 * school.points.size + 30 * school.links.size)
}

// Schools take turns, so a large one doesn't hold up the rest.
pub fn Session.start_job(edit self) -> Job? {
  at = try @schools.find_where(
    each => each.planning is some(running) and running.has_step_waiting()
  )
  var open = @schools.remove(at)
  edit running = open.planning else panic("this school has a step waiting")
  job = running.start_job()
  @schools.push(open)
  job
}

pub fn Session.finish_job(edit self, outcome: Outcome) -> List<Reply> {
  // A job only touches its own school, and only closes that if a plan call ran out of memory.
  claim every open in old @schools {
    (open.planning is some(running) and running.ticket == outcome.ticket)
      or any kept in @schools { identical(kept, open) }
  }

  claim if outcome.finding is not none { @has_schools_of(old self) }
  claim @has_schools_of(old self) or any open in old @schools {
    open.planning is some(running) and running.ticket == outcome.ticket and not running.is_replan
  }

  // With those that went before, no cluster that goes out takes its plan over the limit in force.
  claim every open in old @schools {
    if open.planning is some(running) and running.ticket == outcome.ticket {
      running.limit_needed_with(result) <= open.standing.limit
    }
  }

  // The outcome is dropped if its plan has been canceled.
  at = @schools.find_where(open => open.awaits(outcome.ticket)) else return []
  edit running = @schools[at].planning else panic("this school awaits the outcome")
  call_id = running.call_id
  finding = outcome.finding else {
    if running.is_replan { @schools[at].planning = none } else { @schools.remove(at) }
    return [:error(protocol.short_of_memory(call_id))]
  }

  replies = running.finish_step(finding)

  // The limit may have been lowered since the plan began. A cluster that's over it is never sent.
  if running.limit_needed() > @schools[at].standing.limit {
    @schools[at].planning = none
    message = "the plan needs more changes than the new limit allows"
    return [:error(Refusal { id: call_id, code: :canceled, message })]
  }

  if running.is_done() { @schools[at].planning = none }
  replies
}

fn OpenSchool.awaits(self, ticket: Int) -> Bool {
  @planning is some(running) and running.ticket == ticket
}

fn Session.find(self, name: Str) -> Size? { @schools.find_where(open => open.name == name) }

fn Session.require_open(self, id: Int, name: Str) -> Size fails Refusal {
  @find(name) else fail unknown_school(id, name)
}

// A new plan call for a school replaces the earlier one.
fn Session.open(edit self, call: PlanCall) -> List<Reply> fails Refusal {
  if @schools.size >= max_schools and @find(call.school) is none {
    message = "a connection can have at most {max_schools} schools open"
    fail Refusal { id: call.id, code: :too_many_schools, message }
  }

  checked = Frozen.of(School(call.description.value)) catch e { fail invalid(call.id, e) }
  canceled = if @find(call.school) is some(at) { @forget(at) } else { List<Reply>() }
  @schools.push(OpenSchool { name: call.school, standing: Standing(checked) })
  canceled + [@start_plan(@schools.size - 1, call.id, checked, is_replan: false)]
}

fn Session.replan(edit self, call: ReplanCall) -> List<Reply> fails Refusal {
  at = @require_open(call.id, call.school)
  restated = @schools[at].standing.restate(call.keep) catch e { fail invalid(call.id, e) }
  canceled = @schools[at].cancel_plan()
  canceled + [@start_plan(at, call.id, Frozen.of(restated), is_replan: true)]
}

// Returns the plan's first reply.
fn Session.start_plan(
  edit self,
  at: Size,
  call_id: Int,
  take school: Frozen<School>,
  is_replan: Bool,
) -> Reply {
  proved require at < @schools.size and school.free.size <= @schools[at].standing.limit

  (started, opened) = planning.start(call_id, is_replan, @next_ticket, school)
  @schools[at].planning = started
  @next_ticket += 1
  opened
}

fn Session.close(edit self, call: SchoolCall) -> List<Reply> fails Refusal {
  var replies = @forget(@require_open(call.id, call.school))
  replies.push(:closed(Closed { id: call.id }))
  replies
}

fn Session.forget(edit self, at: Size) -> List<Reply> {
  var open = @schools.remove(at)
  open.cancel_plan()
}

// Returns the last reply to the school's plan, if that hadn't finished.
fn OpenSchool.cancel_plan(edit self) -> List<Reply> {
  running = @planning.take() else return []
  [:error(Refusal { id: running.call_id, code: :canceled, message: "the plan was stopped early" })]
}

// A change is scored against the school as it stands, however far its plan has got.
fn Session.score(self, call: ScoreCall) -> Scored fails Refusal {
  claim if succeeds {
    @named(call.school) is some(open) and is_scored(result, call, open.standing)
  }

  standing = @schools[@require_open(call.id, call.school)].standing
  change = standing.school.parse_change(
    standing.settings, call.point, call.channel, call.width,
  ) catch e {
    fail invalid(call.id, e)
  }

  Scored {
    id: call.id,
    before: standing.score,
    after: standing.school.score_with(standing.settings, change),
    objection: standing.school.objection(change),
  }
}

fn Session.apply(edit self, call: ChangesCall) -> List<Reply> fails Refusal {
  edit open = @schools[@require_open(call.id, call.school)]
  changes = open.standing.parse_changes(call.changes) catch e { fail invalid(call.id, e) }
  before = open.standing.score
  moves_a_point = changes.any(change => change.setting != open.standing.settings[change.point])
  open.standing.apply(changes, call.even_if_worse) catch objection {
    fail protocol.objected(call.id, objection, open.standing.first_with(objection, changes))
  }

  // Clusters are independent, so applying some leaves the rest of their plan as good as it was.
  follows_plan = open.planning is some(running) and running.has_sent_whole(changes)
  var replies = if moves_a_point and not follows_plan { open.cancel_plan() } else { List<Reply>() }
  replies.push(:applied(Applied {
    id: call.id,
    before,
    after: open.standing.score,
    left: open.standing.left,
  }))

  replies
}

fn Session.try_changes(self, call: ChangesCall) -> Tried fails Refusal {
  standing = @schools[@require_open(call.id, call.school)].standing
  changes = standing.parse_changes(call.changes) catch e { fail invalid(call.id, e) }
  trial = standing.trial(changes, call.even_if_worse)
  Tried {
    id: call.id,
    before: standing.score,
    after: trial.score,
    left: trial.left,
    objection: trial.objection,
  }
}

fn Session.status(self, call: SchoolCall) -> Status fails Refusal {
  standing = @schools[@require_open(call.id, call.school)].standing
  Status {
    id: call.id,
    before: standing.sent_score,
    after: standing.score,
    left: standing.left,
    changes: standing.changes(),
  }
}

fn Session.limit(edit self, call: LimitCall) -> Limited fails Refusal {
  edit open = @schools[@require_open(call.id, call.school)]
  if open.planning is some(running) and call.max_changes < running.limit_needed() {
    fail limit_too_low(call.id, running.limit_needed(), "what the running plan already uses")
  }

  open.standing.set_limit(call.max_changes) catch changed {
    fail limit_too_low(call.id, changed.count, "the number of points that are changed")
  }

  Limited { id: call.id, left: open.standing.left }
}

fn invalid(id: Int, mistake: Invalid) -> Refusal {
  Refusal { id, code: :invalid, message: mistake.reason }
}

fn limit_too_low(id: Int, lowest: Int, reason: Str) -> Refusal {
  Refusal { id, code: :over_limit, message: "max_changes can't be below {lowest}, {reason}" }
}

fn unknown_school(id: Int, name: Str) -> Refusal {
  Refusal { id, code: :unknown_school, message: "this connection has no school named {name}" }
}
