// The schools that one connection has open, and what each call does to them. Nothing here waits.
import ./planning { Finding, Planning, Step }
import ./protocol {
  Call, CloseCall, Closed, NewSetting, PlanCall, Refusal, Reply, ScoreCall, Scored,
}
import ./radio { Setting }
import ./school { Description, School }
import ./terms { permits, position, score_after }

const max_schools = 64

// Each plan call gets a new ticket, so a job that outlives its call can't be taken for a later
// one's.
pub data Job { ticket: Int, school: Frozen<School>, step: Step }

// A job that ran out of memory has no finding.
pub data Outcome { ticket: Int, finding: Finding? }

pub fn Job.run(self) -> Outcome { Outcome { ticket: @ticket, finding: @step.run(@school) } }

pub fn Job.out_of_memory(self) -> Outcome { Outcome { ticket: @ticket, finding: none } }

data OpenSchool { name: Text, ticket: Int, planning: Planning }

// `schools` is in the order of their next turns with the workers.
pub type Session { schools: List<OpenSchool> = [], next_ticket: Int = 0 }
  claim every j in 0..@schools.size {
    every i in 0..j {
      @schools[i].name != @schools[j].name and @schools[i].ticket != @schools[j].ticket
    }
  }
  claim every open in @schools { open.ticket < @next_ticket }

  // Handing out jobs never changes which schools are open, or what was sent for them.
  claim every method except [answer, open, close, forget, finish_job] { @has_schools_of(old self) }

// Whether the same schools are open, with the same things sent for them.
spec fn Session.has_schools_of(self, earlier: Session) -> Bool {
  @schools.size == earlier.schools.size and every open in earlier.schools {
    any kept in @schools {
      kept.name == open.name and identical(kept.planning.plan.school, open.planning.plan.school)
    }
  }
}

// What was sent for the school that's open under this name.
pub spec fn Session.sent(self, name: Str) -> Description? {
  at = @schools.find_where(open => open.name == name) else return none
  @schools[at].planning.plan.school.sent
}

spec fn school_named(call: Call) -> Str {
  match call {
    :plan(plan_call) => plan_call.school
    :score(score_call) => score_call.school
    :close(close_call) => close_call.school
  }
}

// Whether this is the reply that README.md promises for this call.
pub spec fn is_scored(reply: Scored, call: ScoreCall, sent: Description) -> Bool {
  at = position(sent.points, call.point) else return false
  point = sent.points[at]
  width = call.width else point.width
  setting = Setting { band: point.band, channel: call.channel, width }
  reply.id == call.id
    and reply.before == score_after(sent, [])
    and reply.after
      == score_after(sent, [NewSetting { point: call.point, channel: call.channel, width }])
    and (reply.objection == :pinned) == point.pinned
    and (reply.objection == :not_allowed)
      == (not point.pinned and not permits(sent, point, setting))
    and (reply.objection is none) == (not point.pinned and permits(sent, point, setting))
}

pub fn Session.new() -> Session { Session {} }

pub fn Session.answer(edit self, call: Call) -> List<Reply> fails Refusal {
  // A call that's refused changes nothing, and nor does a quick call.
  claim if fails or call is :score(_) { identical(self, old self) }

  // A plan call opens its school just as it was sent.
  claim if succeeds and call is :plan(plan_call) {
    @sent(plan_call.school) == plan_call.description.value
  }

  claim if succeeds and call is :plan(plan_call) {
    result.last() is some(:opened(opened))
      and opened.id == plan_call.id
      and opened.score == score_after(plan_call.description.value, [])
  }

  // No call touches a school other than the one that it names.
  claim every open in old @schools {
    open.name == school_named(call) or any kept in @schools { identical(kept, open) }
  }

  // A quick call reports the measure of the school that was sent, without and with its change.
  claim if succeeds and call is :score(score_call) {
    @sent(score_call.school) is some(sent)
      and result is [:scored(reply)]
      and is_scored(reply, score_call, sent)
  }

  match call {
    :plan(plan_call) => @open(plan_call)
    :score(score_call) => [:scored(@score(score_call))]
    :close(close_call) => @close(close_call)
  }
}

pub fn Session.is_planning(self) -> Bool { @schools.any(open => not open.planning.is_done()) }

// Schools take turns, so a large one doesn't hold up the rest.
pub fn Session.start_job(edit self) -> Job? {
  var open = @schools.remove(try @schools.find_where(each => each.planning.has_step_waiting()))
  step = open.planning.start_step()
  job = Job { ticket: open.ticket, school: open.planning.plan.school, step }
  @schools.push(open)
  job
}

pub fn Session.finish_job(edit self, take outcome: Outcome) -> List<Reply> {
  // A job only touches its own school, and only closes that if it ran out of memory.
  claim every open in old @schools {
    open.ticket == outcome.ticket or any kept in @schools { identical(kept, open) }
  }

  claim if outcome.finding is not none { @has_schools_of(old self) }

  // The outcome is dropped if its plan has been canceled.
  at = @schools.find_where(open => open.ticket == outcome.ticket) else return []
  finding = take outcome.finding
    else return [:error(protocol.short_of_memory(@schools.remove(at).planning.call_id))]

  @schools[at].planning.finish_step(finding)
}

fn Session.find(self, name: Str) -> Size? { @schools.find_where(open => open.name == name) }

// A new plan call for a school replaces the earlier one.
fn Session.open(edit self, call: PlanCall) -> List<Reply> fails Refusal {
  if @schools.size >= max_schools and @find(call.school) is none {
    message = "a connection can have at most {max_schools} schools open"
    fail Refusal { id: call.id, code: :too_many_schools, message }
  }

  checked = School(call.description.value) catch e {
    fail Refusal { id: call.id, code: :invalid, message: e.reason }
  }

  var replies = if @find(call.school) is some(at) { @forget(at) } else { List<Reply>() }
  (started, opened) = planning.start(call.id, checked)
  @schools.push(OpenSchool { name: call.school, ticket: @next_ticket, planning: started })
  @next_ticket += 1
  replies.push(opened)
  replies
}

fn Session.close(edit self, call: CloseCall) -> List<Reply> fails Refusal {
  var replies = @forget(@find(call.school) else fail unknown_school(call.id, call.school))
  replies.push(:closed(Closed { id: call.id }))
  replies
}

// Returns the last reply to the school's plan call, if that hadn't finished.
fn Session.forget(edit self, at: Size) -> List<Reply> {
  open = @schools.remove(at)
  if open.planning.is_done() { return [] }
  [
    :error(Refusal {
      id: open.planning.call_id,
      code: :canceled,
      message: "the plan was stopped early",
    }),
  ]
}

// A change is scored against the school as it is now, however far its plan has got.
fn Session.score(self, call: ScoreCall) -> Scored fails Refusal {
  claim if succeeds {
    @sent(call.school) is some(sent) and is_scored(result, call, sent)
  }

  open = @schools[@find(call.school) else fail unknown_school(call.id, call.school)].planning
  present = open.plan.school.current_settings()
  change = open.plan.school.parse_change(present, call.point, call.channel, call.width) catch e {
    fail Refusal { id: call.id, code: :invalid, message: e.reason }
  }

  Scored {
    id: call.id,
    before: open.current_score,
    after: open.plan.school.score_with(change),
    objection: open.plan.school.objection(change),
  }
}

fn unknown_school(id: Int, name: Str) -> Refusal {
  Refusal { id, code: :unknown_school, message: "this connection has no school named {name}" }
}
