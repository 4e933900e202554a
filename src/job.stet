// The slow steps of a plan. They need nothing but the school, so they can run anywhere.
import ./cluster { Cluster }
import ./planner
import ./school { Change, School }
import ./search { Assignment }

pub type Step = survey(List<Cluster>) | solve(Assignment)
pub type Finding = surveyed(List<Assignment>) | solved(Cluster, List<Change>)

// Each plan or replan gets a new ticket, so a job that outlives its call can't be taken for a later
// one's.
pub data Job { ticket: Int, school: Frozen<School>, step: Frozen<Step> }

pub data Outcome { ticket: Int, finding: Frozen<Finding>? }

// A job that ran out of memory has no finding.
pub fn Outcome.out_of_memory(ticket: Int) -> Outcome { Outcome { ticket, finding: none } }

pub fn Job.run(self) -> Outcome {
  Outcome { ticket: @ticket, finding: Frozen.of(@step.run(@school)) }
}

fn Step.run(self, school: School) -> Finding {
  match self {
    :survey(clusters) => :surveyed(planner.survey(school, clusters))
    :solve(assignment) => :solved(assignment.cluster, search.solve(school, assignment))
  }
}
