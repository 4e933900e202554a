// One plan or replan call from start to finish: the work that it has left, and the replies that it
// sends.
import ./cluster { Cluster }
import ./job { Finding, Job, Step }
import ./plan { Plan }
import ./protocol { ClusterPlan, Done, NewSetting, Opened, Reply }
import ./radio { Setting }
import ./school {
  Change, Description, Point, School, applied, changes_are_local, paid_count, total_cost,
}
import ./terms { is_permitted, keeps_the_rules, permits, score_after, settings_after }

pub type Planning {
  pub readonly call_id: Int,
  pub readonly is_replan: Bool,
  pub readonly ticket: Int,  // on each of its jobs
  pub readonly plan: Plan,
  pub readonly current_score: Int,
  pub readonly announced: ProofOnly<List<NewSetting>> = proof_only([]),  // in its replies so far
  sent_clusters: Frozen<List<List<Change>>> = Frozen.of([]),
  steps: Frozen<List<Frozen<Step>>>,  // the survey, and then one for each cluster
  started: Size = 0,
  running: Size = 0,
}
  claim @current_score == score_after(@plan.school.description, [])

  // The changes in the replies are the ones that the plan has adopted.
  claim @plan.settings == settings_after(@plan.school.points, @announced)
  claim @plan.change_count == @announced.size
  claim @plan.paid_count == terms.paid_count(@plan.school.points, @plan.school.free, @announced)

  // So after any reply, a technician who has applied them all is within the rules.
  claim keeps_the_rules(@plan.school.description, @plan.school.free, @announced)

// Returns the call's first reply too.
pub fn start(
  call_id: Int,
  is_replan: Bool,
  ticket: Int,
  take school: Frozen<School>,
) -> (Planning, Reply) {
  claim result.0.call_id == call_id and identical(result.0.plan.school, school)
  claim result.0.is_replan == is_replan and result.0.ticket == ticket
  claim result.0.announced.is_empty()
  claim result.1 is :opened(opened)
    and opened.id == call_id
    and opened.score == score_after(school.description, [])

  clusters = cluster.split(school)
  plan = Plan(school)
  opened = Opened { id: call_id, score: plan.score, clusters: clusters.size }
  steps: List<Frozen<Step>> = [Frozen.of(:survey(clusters))]
  (
    Planning {
      call_id,
      is_replan,
      ticket,
      current_score: plan.score,
      plan,
      steps: Frozen.of(steps),
    },
    :opened(opened),
  )
}

pub fn Planning.has_step_waiting(self) -> Bool { @started < @steps.size }

pub fn Planning.is_done(self) -> Bool { not @has_step_waiting() and @running == 0 }

// The lowest limit that covers the clusters that it has sent. A replan's free points are those that
// were changed when it began.
pub fn Planning.limit_needed(self) -> Int { @plan.school.free.size + @plan.paid_count }

// Whether these changes are just those of some whole clusters that it has sent. No point is in two
// clusters, so it's enough that the clusters in the list add up to its size.
pub fn Planning.has_sent_whole(self, changes: [Change]) -> Bool {
  listed = Set.of(changes)
  @sent_clusters.sum(part => if part.all(change => listed.has(change)) { part.size } else { 0 })
    == changes.size
}

pub fn Planning.start_job(edit self) -> Job {
  step = @steps.get(@started) else panic("no step is waiting")
  @started += 1
  @running += 1
  Job { ticket: @ticket, school: @plan.school, step }
}

pub fn Planning.finish_step(edit self, finding: Finding) -> List<Reply> {
  claim @call_id == old @call_id and identical(@plan.school, old @plan.school)
  claim @announced == old @announced + result.flat_map(reply => changes_in(reply))
  claim @limit_needed() == (old self).limit_needed_with(result)
  claim every reply in result {
    match reply {
      :cluster(part) => part.id == @call_id
      :done(totals) => @is_summed_up_by(totals)
      else => false
    }
  }

  claim if finding is :solved(_, changes) {
    spell(changes_in(result[0]), changes, @plan.school.points)
  }

  // A cluster is sent in the step that solves it, and the totals when no step is left.
  claim (result.first() is some(:cluster(_))) == (finding is :solved(_, _))
  claim (result.last() is some(:done(_))) == @is_done()

  @running -= 1
  var replies = List<Reply>()
  match finding {
    :surveyed(assignments) => {
      @steps = Frozen.of(assignments.map(assignment => Frozen.of(Step.solve(assignment))))
      @started = 0
    }
    :solved(solved, changes) => replies.push(:cluster(@adopt(solved, changes)))
  }

  if @is_done() { replies.push(:done(@summary())) }
  replies
}

fn Planning.adopt(edit self, solved: Cluster, changes: [Change]) -> ClusterPlan {
  claim result.points.size == solved.members.size
    and every i, at in solved.members { result.points[i] == @plan.school.points[at].name }

  // The cluster's score falls by just what the school's does.
  claim if solved.is_part_of(@plan.school)
      and every change in changes { solved.members.has(change.point) } {
    result.before - result.after == old @plan.score - @plan.score
  }

  claim @call_id == old @call_id and identical(@plan.school, old @plan.school)
  claim result.id == @call_id and spell(result.changes, changes, @plan.school.points)
  claim @announced == old @announced + result.changes

  before = solved.score(@plan.settings)
  spec earlier = @plan.settings
  @plan.adopt(changes) catch violation { panic("the search broke a rule: {violation}") }
  points = @plan.school.points
  reply = ClusterPlan {
    id: @call_id,
    points: solved.members.map(at => points[at].name),
    before,
    after: solved.score(@plan.settings),
    changes: changes.map(change => NewSetting {
      point: points[change.point].name,
      channel: change.setting.channel,
      width: change.setting.width,
    }),
  }

  prove if solved.is_part_of(@plan.school)
      and every change in changes { solved.members.has(change.point) } {
    reply.before - reply.after
      == total_cost(@plan.school.links, earlier) - total_cost(@plan.school.links, @plan.settings)
  } by {
    changes_are_local(earlier, earlier, changes)
    cluster.counts_in_full(@plan.school, solved, earlier, @plan.settings)
  }

  proof names_are_faithful(@plan.school, @announced, reply.changes, changes)
  @announced = proof_only(@announced + reply.changes)
  if not changes.is_empty() { @sent_clusters.edit_value(sent => sent.push(changes)) }
  reply
}

fn Planning.summary(self) -> Done {
  claim @is_summed_up_by(result)

  var not_allowed = List<Text>()
  for at, point in @plan.school.points {
    invariant not_allowed == stranded(@plan.school.description, @plan.settings, at)

    if not point.pinned and not @plan.school.allows(point, @plan.settings[at]) {
      not_allowed.push(point.name)
    }
  }

  Done {
    id: @call_id,
    before: @current_score,
    after: @plan.score,
    changed: @plan.change_count,
    not_allowed,
  }
}

// The rest of this file is only for the claims.

pub spec fn changes_in(reply: Reply) -> [NewSetting] {
  if reply is :cluster(part) { part.changes } else { [] }
}

// The lowest limit that covers the clusters in these replies, as well as those that it has sent.
pub spec fn Planning.limit_needed_with(self, replies: [Reply]) -> Int {
  changes = @announced + replies.flat_map(reply => changes_in(reply))
  @plan.school.free.size + terms.paid_count(@plan.school.points, @plan.school.free, changes)
}

// Whether these are the totals of the changes in the replies.
pub spec fn Planning.is_summed_up_by(self, totals: Done) -> Bool {
  description = @plan.school.description
  totals.id == @call_id
    and totals.before == score_after(description, [])
    and totals.after == score_after(description, @announced)
    and totals.changed == @announced.size
    and totals.not_allowed == stranded(
      description,
      settings_after(description.points, @announced),
      description.points.size,
    )
}

// The names of the unpinned points, of the first `count`, whose settings aren't allowed.
spec fn stranded(description: Description, settings: [Setting], count: Int) -> [Text] {
  if not 0 < count <= min(description.points.size, settings.size) { return [] }
  point = description.points[count - 1]
  earlier = stranded(description, settings, count - 1)
  if point.pinned or permits(description, point, settings[count - 1]) {
    earlier
  } else {
    earlier + [point.name]
  }
}

// Whether these say the same as the changes, with names in place of indexes.
pub spec fn spell(named: [NewSetting], changes: [Change], points: [Point]) -> Bool {
  named.size == changes.size and every i, change in changes {
    change.point < points.size
      and named[i].point == points[change.point].name
      and named[i].channel == change.setting.channel
      and named[i].width == change.setting.width
  }
}

pub proof fn names_are_faithful(
  school: School,
  earlier: [NewSetting],
  named: [NewSetting],
  changes: [Change],
) {
  require spell(named, changes, school.points), every change in changes { school.accepts(change) }
  claim every change in named { is_permitted(school.description, change) }
  claim settings_after(school.points, earlier + named)
    == applied(settings_after(school.points, earlier), changes)
  claim terms.paid_count(school.points, school.free, earlier + named)
    == terms.paid_count(school.points, school.free, earlier) + paid_count(school.free, changes)

  if changes.size > 0 {
    names_are_faithful(school, earlier, named[..named.size - 1], changes[..changes.size - 1])
  }
}
