// Planning has two stages. A quick survey of the school gives each cluster its share of the allowed
// changes. Then each cluster is solved by itself, in any order or at the same time.
part any_order

import ./board { Board, Move }
import ./budget { Bid }
import ./cluster { Cluster }
import ./model { placed, played }
import ./radio { Setting }
import ./school { Change, School, applied, paid_count, total_cost }
import ./search
import ./sketch { Sketch }
import ./terms { can_change, settings_after }

// A cluster, the most changes that it may make besides free ones, and the moves that its search
// starts from.
pub data Assignment { cluster: Cluster, share: Size, opening: List<Move> }

pub fn survey(school: School, clusters: [Cluster]) -> List<Assignment> {
  claim result.size == clusters.size
    and every at, assignment in result { assignment.cluster == clusters[at] }
  claim result.sum(assignment => assignment.share) <= school.max_changes
  claim every assignment in result { assignment.is_for(school) }

  // Changes are only set aside for points that can change. If there are enough, each gets one.
  claim every at, part in clusters { result[at].share <= changeable_count(school, part) }
  claim if clusters.sum(part => changeable_count(school, part)) <= school.max_changes {
    every at, part in clusters { result[at].share == changeable_count(school, part) }
  }

  is_changeable = school.points.map(point => school.can_change(point))
  rooms =
    clusters.map(part => part.members.count(at => is_changeable[at] and not school.free.has(at)))
  prove every at, part in clusters { rooms[at] == changeable_count(school, part) }
  prove rooms.sum() == clusters.sum(part => changeable_count(school, part))
  max_changes = min(school.max_changes, rooms.sum())
  current = school.current_settings()
  sketches = clusters.map(part => Sketch(Board(school, part), max_changes))
  bids = List.filled_by(clusters.size, at => Bid {
    gains: sketches[at].gains,
    room: rooms[at],
    score: changeable_score(clusters[at], is_changeable, current),
  })

  shares = budget.divide(bids, max_changes)
  prove if max_changes == rooms.sum() {
    every at, room in rooms { shares[at] == room }
  }

  List.filled_by(clusters.size, at => Assignment {
    cluster: clusters[at],
    share: shares[at],
    opening: sketches[at].best_opening(shares[at]),
  })
}

// Leaves out the interference between two points that can't change, which no share would lower.
fn changeable_score(part: Cluster, is_changeable: [Bool], current: [Setting]) -> Int {
  part.links.sum(link => {
    if is_changeable[link.listener] or is_changeable[link.source] { link.cost(current) } else { 0 }
  })
}

pub fn solve(school: School, assignment: Assignment) -> List<Change> {
  // The search keeps within its share and never loses score.
  claim if assignment.is_for(school) and assignment.cluster.is_part_of(school) {
    assignment.is_solved_by(school, result)
  }

  repair = search.find_repair(school, assignment.cluster, assignment.share)
  var board = Board(school, assignment.cluster)
  spec ideal = board.model
  for done, move in assignment.opening {
    invariant placed(board.members) == played(ideal.homes, assignment.opening[..done])

    board.play(move)
  }

  search.improve(edit board, assignment.share)
  if repair is some(position) { search.try_repair(edit board, assignment.share, position) }
  prove if assignment.is_for(school) { board.is_legal() and board.gain >= 0 }
  board.changes()
}

// Whether its opening keeps to its share and loses nothing, as those from `survey` do.
pub spec fn Assignment.is_for(self, school: School) -> Bool {
  if Board(school, @cluster) returns board { board.model.is_opening(@opening, @share) }
}

// Whether these are real and allowed changes to different points in the cluster, which keep to
// its share and leave its score no worse.
pub spec fn Assignment.is_solved_by(self, school: School, changes: [Change]) -> Bool {
  current = settings_after(school.points, [])
  paid_count(school.free, changes) <= @share
    and (every change in changes {
      @cluster.members.has(change.point)
        and school.accepts(change)
        and change.setting != current[change.point]
    })
    and (every j in 0..changes.size {
      every i in 0..j { changes[i].point < changes[j].point }
    })
    and total_cost(@cluster.links, applied(current, changes)) <= total_cost(@cluster.links, current)
}

// How many of the cluster's points can change, and aren't free.
spec fn changeable_count(school: School, part: Cluster) -> Int {
  part.members.count(
    at => at < school.points.size
      and can_change(school.description, school.points[at])
      and not school.free.has(at)
  )
}
