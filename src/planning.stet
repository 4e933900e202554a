// One plan call from start to finish: the work that it has left, and the replies that it sends.
import ./cluster { Cluster }
import ./plan { Plan }
import ./planner { Assignment }
import ./protocol { ClusterPlan, Done, NewSetting, Opened, Reply }
import ./school { Change, School }
import ./terms { score_after }

// The slow steps. They need nothing but the school, so they can run anywhere.
pub type Step = survey(List<Cluster>) | solve(Assignment)
pub type Finding = surveyed(List<Assignment>) | solved(Cluster, List<Change>)

pub fn Step.run(self, school: School) -> Finding {
  match self {
    :survey(clusters) => :surveyed(planner.survey(school, clusters))
    :solve(assignment) => :solved(assignment.cluster, planner.solve(school, assignment))
  }
}

pub type Planning {
  pub readonly call_id: Int,
  pub readonly plan: Plan,
  pub readonly current_score: Int,
  waiting: Deque<Step>,
  running: Size = 0,
}
  claim @current_score == score_after(@plan.school.sent, [])

// Returns the call's first reply too.
pub fn start(call_id: Int, take school: School) -> (Planning, Reply) {
  claim result.0.call_id == call_id and result.0.plan.school.sent == school.sent
  claim result.1 is :opened(opened)
    and opened.id == call_id
    and opened.score == score_after(school.sent, [])

  clusters = cluster.split(school)
  plan = Plan(Frozen.of(school))
  opened = Opened { id: call_id, score: plan.score, clusters: clusters.size }
  var waiting = Deque<Step>()
  waiting.push_back(:survey(clusters))
  (Planning { call_id, current_score: plan.score, plan, waiting }, :opened(opened))
}

pub fn Planning.has_step_waiting(self) -> Bool { not @waiting.is_empty() }

pub fn Planning.is_done(self) -> Bool { @waiting.is_empty() and @running == 0 }

pub fn Planning.start_step(edit self) -> Step {
  step = @waiting.pop_front() else panic("no step is waiting")
  @running += 1
  step
}

pub fn Planning.finish_step(edit self, take finding: Finding) -> List<Reply> {
  @running -= 1
  var replies = List<Reply>()
  match take finding {
    :surveyed(assignments) => for assignment in take assignments {
      @waiting.push_back(:solve(assignment))
    }
    :solved(solved, changes) => replies.push(:cluster(@adopt(solved, changes)))
  }

  if @is_done() { replies.push(:done(@summary())) }
  replies
}

fn Planning.adopt(edit self, solved: Cluster, changes: [Change]) -> ClusterPlan {
  before = solved.score(@plan.settings)
  @plan.adopt(changes) catch violation { panic("the search broke a rule: {violation}") }
  points = @plan.school.points
  ClusterPlan {
    id: @call_id,
    points: solved.members.map(at => points[at].name),
    before,
    after: solved.score(@plan.settings),
    changes: changes.map(change => NewSetting {
      point: points[change.point].name,
      channel: change.setting.channel,
      width: change.setting.width,
    }),
  }
}

fn Planning.summary(self) -> Done {
  var not_allowed = List<Text>()
  for at, point in @plan.school.points {
    if not point.pinned and not @plan.school.allows(point, @plan.settings[at]) {
      not_allowed.push(point.name)
    }
  }

  Done {
    id: @call_id,
    before: @current_score,
    after: @plan.score,
    changed: @plan.change_count,
    not_allowed,
  }
}
