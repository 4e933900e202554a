// The schools that one connection has open, and what each call does to them. Nothing here waits.
part promises

import ./job { Job, Outcome }
import ./planning { Planning }
import ./protocol {
  Applied, Call, ChangesCall, Closed, LimitCall, Limited, PlanCall, Refusal, ReplanCall, Reply,
  SchoolCall, ScoreCall, Scored, Status, Tried,
}
import ./school { Invalid, School }
import ./standing { Standing }

const max_schools = 64

// `planning` is the plan or replan that's running, if one is.
type OpenSchool { name: Text, standing: Standing, planning: Planning? = none }
  // The clusters that a running plan has sent are within the limit in force.
  claim if @planning is some(running) { running.limit_needed() <= @standing.limit }

// `schools` is in the order of their next turns with the workers. A session is copied for each
// call, and has to stay small, so whatever grows with a school's size is in a Frozen.
pub type Session { schools: List<OpenSchool> = [], next_ticket: Int = 0 }
  claim every j in 0..@schools.size {
    every i in 0..j { @schools[i].name != @schools[j].name }
  }

  // No two running plans have the same ticket, and the next one is new.
  claim every j, later in @schools {
    if later.planning is some(running) {
      running.ticket < @next_ticket
        and every i in 0..j { @schools[i].planning?.ticket != running.ticket }
    }
  }

  // Handing out jobs never changes which schools are open, how they stand or what's being planned.
  claim every method except [
    answer,
    open,
    replan,
    start_plan,
    apply,
    limit,
    close,
    forget,
    finish_job,
  ] { @has_schools_of(old self) }

pub fn Session.new() -> Session { Session {} }

pub fn Session.answer(edit self, call: Call) -> List<Reply> fails Refusal {
  // A call that's refused changes nothing, and nor does one that only asks.
  claim if fails or call is :score(_) | :try_changes(_) | :status(_) { identical(self, old self) }

  // No call touches a school other than the one that it names.
  claim every open in old @schools {
    open.name == school_named(call) or any kept in @schools { identical(kept, open) }
  }

  claim if succeeds { keeps_promise(call, result, old self, self) }
  claim if fails Refusal(refusal) { is_fair(refusal, call, self) }

  match call {
    :plan(plan_call) => @open(plan_call)
    :replan(replan_call) => @replan(replan_call)
    :score(score_call) => [:scored(@score(score_call))]
    :apply(apply_call) => @apply(apply_call)
    :try_changes(try_call) => [:tried(@try_changes(try_call))]
    :status(status_call) => [:status(@status(status_call))]
    :limit(limit_call) => [:limited(@limit(limit_call))]
    :close(close_call) => @close(close_call)
  }
}

// A new plan call for a school replaces the earlier one.
fn Session.open(edit self, call: PlanCall) -> List<Reply> fails Refusal {
  if @schools.size >= max_schools and @find(call.school) is none {
    message = "a connection can have at most {max_schools} schools open"
    fail Refusal { id: call.id, code: :too_many_schools, message }
  }

  checked = Frozen.of(School(call.description.value)) catch e { fail invalid(call.id, e) }
  canceled = if @find(call.school) is some(at) { @forget(at) } else { List<Reply>() }
  @schools.push(OpenSchool { name: call.school, standing: Standing(checked) })
  canceled + [@start_plan(@schools.size - 1, call.id, checked, is_replan: false)]
}

fn Session.replan(edit self, call: ReplanCall) -> List<Reply> fails Refusal {
  at = @require_open(call.id, call.school)
  restated = @schools[at].standing.restate(call.keep) catch e { fail invalid(call.id, e) }
  canceled = @schools[at].cancel_plan()
  canceled + [@start_plan(at, call.id, Frozen.of(restated), is_replan: true)]
}

// Returns the plan's first reply.
fn Session.start_plan(
  edit self,
  at: Size,
  call_id: Int,
  take school: Frozen<School>,
  is_replan: Bool,
) -> Reply {
  proved require at < @schools.size and school.free.size <= @schools[at].standing.limit

  (started, opened) = planning.start(call_id, is_replan, @next_ticket, school)
  @schools[at].planning = started
  @next_ticket += 1
  opened
}

fn Session.close(edit self, call: SchoolCall) -> List<Reply> fails Refusal {
  var replies = @forget(@require_open(call.id, call.school))
  replies.push(:closed(Closed { id: call.id }))
  replies
}

fn Session.forget(edit self, at: Size) -> List<Reply> {
  var open = @schools.remove(at)
  open.cancel_plan()
}

// Returns the last reply to the school's plan, if that hadn't finished.
fn OpenSchool.cancel_plan(edit self) -> List<Reply> {
  running = @planning.take() else return []
  [:error(Refusal { id: running.call_id, code: :canceled, message: "the plan was stopped early" })]
}

// A change is scored against the school as it stands, however far its plan has got.
fn Session.score(self, call: ScoreCall) -> Scored fails Refusal {
  claim if succeeds {
    @named(call.school) is some(open) and is_scored(result, call, open.standing)
  }

  standing = @schools[@require_open(call.id, call.school)].standing
  change = standing.school.parse_change(
    standing.settings, call.point, call.channel, call.width,
  ) catch e {
    fail invalid(call.id, e)
  }

  Scored {
    id: call.id,
    before: standing.score,
    after: standing.school.score_with(standing.settings, change),
    objection: standing.school.objection(change),
  }
}

fn Session.apply(edit self, call: ChangesCall) -> List<Reply> fails Refusal {
  edit open = @schools[@require_open(call.id, call.school)]
  changes = open.standing.parse_changes(call.changes) catch e { fail invalid(call.id, e) }
  before = open.standing.score
  moves_a_point = changes.any(change => change.setting != open.standing.settings[change.point])
  open.standing.apply(changes, call.even_if_worse) catch objection {
    fail protocol.objected(call.id, objection, open.standing.first_with(objection, changes))
  }

  // Clusters are independent, so applying some leaves the rest of their plan as good as it was.
  follows_plan = open.planning is some(running) and running.has_sent_whole(changes)
  var replies = if moves_a_point and not follows_plan { open.cancel_plan() } else { List<Reply>() }
  replies.push(:applied(Applied {
    id: call.id,
    before,
    after: open.standing.score,
    left: open.standing.left,
  }))

  replies
}

fn Session.try_changes(self, call: ChangesCall) -> Tried fails Refusal {
  standing = @schools[@require_open(call.id, call.school)].standing
  changes = standing.parse_changes(call.changes) catch e { fail invalid(call.id, e) }
  trial = standing.trial(changes, call.even_if_worse)
  Tried {
    id: call.id,
    before: standing.score,
    after: trial.score,
    left: trial.left,
    objection: trial.objection,
  }
}

fn Session.status(self, call: SchoolCall) -> Status fails Refusal {
  standing = @schools[@require_open(call.id, call.school)].standing
  Status {
    id: call.id,
    before: standing.sent_score,
    after: standing.score,
    left: standing.left,
    changes: standing.changes(),
  }
}

fn Session.limit(edit self, call: LimitCall) -> Limited fails Refusal {
  edit open = @schools[@require_open(call.id, call.school)]
  if open.planning is some(running) and call.max_changes < running.limit_needed() {
    fail limit_too_low(call.id, running.limit_needed(), "what the running plan already uses")
  }

  open.standing.set_limit(call.max_changes) catch changed {
    fail limit_too_low(call.id, changed.count, "the number of points that are changed")
  }

  Limited { id: call.id, left: open.standing.left }
}

pub fn Session.is_planning(self) -> Bool { @schools.any(open => open.planning is not none) }

// The school that's open under this name, as it was sent.
pub fn Session.school(self, name: Str) -> Frozen<School>? {
  @schools[try @find(name)].standing.school
}

// Schools take turns, so a large one doesn't hold up the rest.
pub fn Session.start_job(edit self) -> Job? {
  at = try @schools.find_where(
    each => each.planning is some(running) and running.has_step_waiting()
  )
  var open = @schools.remove(at)
  edit running = open.planning else panic("this school has a step waiting")
  job = running.start_job()
  @schools.push(open)
  job
}

pub fn Session.finish_job(edit self, outcome: Outcome) -> List<Reply> {
  // A job only touches its own school, and only closes that if a plan call ran out of memory.
  claim every open in old @schools {
    (open.planning is some(running) and running.ticket == outcome.ticket)
      or any kept in @schools { identical(kept, open) }
  }

  claim if outcome.finding is not none { @has_schools_of(old self) }
  claim @has_schools_of(old self) or any open in old @schools {
    open.planning is some(running) and running.ticket == outcome.ticket and not running.is_replan
  }

  // With those that went before, no cluster that goes out takes its plan over the limit in force.
  claim every open in old @schools {
    if open.planning is some(running) and running.ticket == outcome.ticket {
      running.limit_needed_with(result) <= open.standing.limit
    }
  }

  // The outcome is dropped if its plan has been canceled.
  at = @schools.find_where(open => open.awaits(outcome.ticket)) else return []
  edit running = @schools[at].planning else panic("this school awaits the outcome")
  call_id = running.call_id
  finding = outcome.finding else {
    if running.is_replan { @schools[at].planning = none } else { @schools.remove(at) }
    return [:error(protocol.short_of_memory(call_id))]
  }

  replies = running.finish_step(finding)

  // The limit may have been lowered since the plan began. A cluster that's over it is never sent.
  if running.limit_needed() > @schools[at].standing.limit {
    @schools[at].planning = none
    message = "the plan needs more changes than the new limit allows"
    return [:error(Refusal { id: call_id, code: :canceled, message })]
  }

  if running.is_done() { @schools[at].planning = none }
  replies
}

fn OpenSchool.awaits(self, ticket: Int) -> Bool {
  @planning is some(running) and running.ticket == ticket
}

fn Session.find(self, name: Str) -> Size? { @schools.find_where(open => open.name == name) }

fn Session.require_open(self, id: Int, name: Str) -> Size fails Refusal {
  @find(name) else fail unknown_school(id, name)
}

fn invalid(id: Int, mistake: Invalid) -> Refusal {
  Refusal { id, code: :invalid, message: mistake.reason }
}

fn limit_too_low(id: Int, lowest: Int, reason: Str) -> Refusal {
  Refusal { id, code: :over_limit, message: "max_changes can't be below {lowest}, {reason}" }
}

fn unknown_school(id: Int, name: Str) -> Refusal {
  Refusal { id, code: :unknown_school, message: "this connection has no school named {name}" }
}
