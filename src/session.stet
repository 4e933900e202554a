// The schools that one connection has open, and what each call does to them. Nothing here waits.
import ./planning { Finding, Planning, Step }
import ./protocol { Call, PlanCall, Refusal, Reply, ScoreCall, Scored }
import ./school { School }

const max_schools = 64

pub data Job { name: Text, school: Frozen<School>, step: Step }
pub data Outcome { name: Text, finding: Finding }

pub fn Job.run(self) -> Outcome { Outcome { name: @name, finding: @step.run(@school) } }

pub type Session { schools: Map<Text, Planning> = Map() }

pub fn Session.new() -> Session { Session {} }

pub fn Session.answer(edit self, call: Call) -> List<Reply> fails Refusal {
  match call {
    :plan(plan_call) => @open(plan_call)
    :score(score_call) => [:scored(@score(score_call))]
  }
}

pub fn Session.start_job(edit self) -> Job? {
  for name, edit open in @schools {
    if open.start_step() is some(step) { return Job { name, school: open.plan.school, step } }
  }

  none
}

pub fn Session.finish_job(edit self, take outcome: Outcome) -> List<Reply> {
  edit open = @schools.get(outcome.name) else panic("a job's school stays open")
  open.finish_step(take outcome.finding)
}

fn Session.open(edit self, call: PlanCall) -> List<Reply> fails Refusal {
  if @schools.size >= max_schools and not @schools.has(call.school) {
    message = "a connection can have at most {max_schools} schools open"
    fail Refusal { id: call.id, code: :too_many_schools, message }
  }

  checked = School(call.description.value) catch e {
    fail Refusal { id: call.id, code: :invalid, message: e.reason }
  }

  (started, opened) = planning.start(call.id, checked)
  @schools[call.school] = started
  [opened]
}

// A change is scored against the school as it is now, however far its plan has got.
fn Session.score(self, call: ScoreCall) -> Scored fails Refusal {
  open = @schools.get(call.school) else fail unknown_school(call.id, call.school)
  change = open.plan.school.parse_change(call.point, call.channel, call.width) catch e {
    fail Refusal { id: call.id, code: :invalid, message: e.reason }
  }

  Scored {
    id: call.id,
    before: open.current_score,
    after: open.plan.school.score_with(change),
    objection: open.plan.school.objection(change),
  }
}

fn unknown_school(id: Int, name: Str) -> Refusal {
  Refusal { id, code: :unknown_school, message: "this connection has no school named {name}" }
}
