// The schools that one connection has open, and what each call does to them. Nothing here waits.
import ./cluster
import ./protocol { Call, Opened, PlanCall, Refusal, Reply, ScoreCall, Scored }
import ./school { School }

const max_schools = 64

pub type Session { schools: Map<Text, School> = Map() }

pub fn Session.new() -> Session { Session {} }

pub fn Session.answer(edit self, call: Call) -> List<Reply> fails Refusal {
  match call {
    :plan(plan_call) => @open(plan_call)
    :score(score_call) => [:scored(@score(score_call))]
  }
}

fn Session.open(edit self, call: PlanCall) -> List<Reply> fails Refusal {
  if @schools.size >= max_schools and not @schools.has(call.school) {
    message = "a connection can have at most {max_schools} schools open"
    fail Refusal { id: call.id, code: :too_many_schools, message }
  }

  opened = School(call.description.value) catch e {
    fail Refusal { id: call.id, code: :invalid, message: e.reason }
  }

  @schools[call.school] = opened
  score = opened.score(opened.current_settings())
  [:opened(Opened { id: call.id, score, clusters: cluster.split(opened).size })]
}

fn Session.score(self, call: ScoreCall) -> Scored fails Refusal {
  opened = @schools.get(call.school) else fail unknown_school(call.id, call.school)
  change = opened.parse_change(call.point, call.channel, call.width) catch e {
    fail Refusal { id: call.id, code: :invalid, message: e.reason }
  }

  Scored {
    id: call.id,
    before: opened.score(opened.current_settings()),
    after: opened.score_with(change),
    objection: opened.objection(change),
  }
}

fn unknown_school(id: Int, name: Str) -> Refusal {
  Refusal { id, code: :unknown_school, message: "this connection has no school named {name}" }
}
