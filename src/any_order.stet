// The proof that any of a plan's clusters can be applied, in any order. The server calls nothing
// here.
part of planner

import ./plan { Plan }
import ./school { Change, Name, Objection, Point, applied, changes_are_local, total_cost }
import ./standing { Standing }
import ./terms { is_changed, objection_to, settings_after }

// Plans a school as it stands, and adopts and applies just the clusters at these indexes, in this
// order. Its claim, with Plan's own, says that any of the clusters, in any order, keep all the
// rules. It also says that neither `Plan.adopt` nor `Standing.apply` ever refuses what the search
// proposes.
pub fn adopt_some(
  take school: Frozen<School>,
  picks: [Size],
  edit standing: Standing,
  keep: ProofOnly<List<Name>>,
) -> Plan fails plan.Violation | Objection {
  proved require standing.is_restated_by(school, keep)
  claim succeeds

  clusters = cluster.split(school)
  assignments = survey(school, clusters)
  var partial = Plan(school), is_adopted = List.filled(clusters.size, false)
  spec var unused = assignments.map(assignment => Int(assignment.share))
  for at in picks {
    invariant unused.size == clusters.size
      and partial.paid_count + unused.sum() <= school.max_changes
    invariant every i, share in unused {
      share == if is_adopted[i] { 0 } else { assignments[i].share }
    }

    invariant every i, part in clusters { is_adopted[i] or is_untouched(part, partial) }
    invariant identical(standing.school, (old standing).school)
      and standing.limit == (old standing).limit
      and standing.settings == partial.settings

    if at >= clusters.size or is_adopted[at] { continue }
    changes = search.solve(school, assignments[at])
    prove unused[at] <= unused.sum()
    proof solution_fits(partial, assignments[at], changes)
    spec earlier = partial
    partial.adopt(changes)
    prove every i, part in clusters {
      if i != at and not is_adopted[i] { is_untouched(part, partial) }
    } by {
      stays_untouched(part, clusters[at], earlier, partial, changes)
    }

    proof plan_is_accepted(old standing, keep, earlier, partial)
    standing.apply(changes, even_if_worse: false)
    spec unused = unused.with_item_at(at, 0)
    is_adopted[at] = true
  }

  partial
}

// Whatever a plan of the school as it stands has adopted, `apply` has no objection to it.
proof fn plan_is_accepted(start: Standing, keep: [Name], before: Plan, after: Plan) {
  require start.is_restated_by(after.school, keep), identical(after.school, before.school)
  require after.score <= before.score
  claim objection_to(start.school.description, start.limit, before.settings, after.settings, false)
    is none

  spec points = start.school.points
  prove after.school.current_settings() == start.settings
  plan_keeps_limit(start, keep, after)
  prove terms.changed_points(points, after.settings).size <= start.limit
  prove terms.fits(points, after.settings) and terms.fits(points, before.settings)
  prove terms.measure(start.school.description, after.settings)
    == total_cost(start.school.links, after.settings)
  prove terms.measure(start.school.description, before.settings)
    == total_cost(start.school.links, before.settings)
  prove after.score == total_cost(start.school.links, after.settings)
  prove before.score == total_cost(start.school.links, before.settings)
}

// With a plan's changes made, no more points differ from what was sent than its free points and
// its paid changes. So any limit that covers those is kept, whichever one the plan began under.
pub proof fn plan_keeps_limit(start: Standing, keep: [Name], plan: Plan) {
  require start.is_restated_by(plan.school, keep)
  claim terms.changed_points(start.school.points, plan.settings).size
    <= plan.school.free.size + plan.paid_count

  spec points = start.school.points
  prove plan.school.current_settings() == start.settings
  only_paid_moves_add_changes(points, start.settings, plan.settings, plan.school.free, points.size)
}

proof fn only_paid_moves_add_changes(
  points: [Point],
  present: [Setting],
  next: [Setting],
  free: Set<Size>,
  count: Int,
) {
  require 0 <= count <= points.size, present.size == points.size, next.size == points.size
  require every at: Size { free.has(at) == is_changed(points, present, at) }
  claim range_list(0, count).count(at => is_changed(points, next, at))
    <= range_list(0, count).count(at => is_changed(points, present, at))
      + range_list(0, count).count(at => next[at] != present[at] and not free.has(at))

  if count > 0 {
    only_paid_moves_add_changes(points, present, next, free, count - 1)
  }
}

spec fn is_untouched(part: Cluster, partial: Plan) -> Bool {
  current = settings_after(partial.school.points, [])
  every at in part.members { at < current.size and partial.settings[at] == current[at] }
}

// A cluster's solution is as good after other clusters' changes as it was without them.
proof fn solution_fits(partial: Plan, assignment: Assignment, changes: [Change]) {
  require assignment.cluster.is_part_of(partial.school), is_untouched(assignment.cluster, partial)
  require assignment.is_solved_by(partial.school, changes)
  require partial.paid_count + assignment.share <= partial.school.max_changes
  claim partial.has_room_for(changes)

  spec current = settings_after(partial.school.points, [])
  spec next = applied(partial.settings, changes)
  changes_are_local(partial.settings, current, changes)
  cluster.is_unaffected(partial.school, assignment.cluster, current, partial.settings)
  cluster.is_unaffected(partial.school, assignment.cluster, applied(current, changes), next)
  cluster.counts_in_full(partial.school, assignment.cluster, partial.settings, next)
}

proof fn stays_untouched(
  part: Cluster,
  solved: Cluster,
  before: Plan,
  after: Plan,
  changes: [Change],
) {
  require is_untouched(part, before),
    cluster.are_apart(part, solved),
    identical(after.school, before.school)
  require after.settings == applied(before.settings, changes)
  require every change in changes { solved.members.has(change.point) }
  claim is_untouched(part, after)

  changes_are_local(before.settings, before.settings, changes)
}
