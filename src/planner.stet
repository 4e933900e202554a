// Planning has two stages. A quick survey of the school gives each cluster its share of the allowed
// changes. Then each cluster is solved by itself, in any order or at the same time.
import ./board { Board, Move }
import ./budget { Bid }
import ./cluster { Cluster }
import ./model { placed, played }
import ./school { Change, School, applied, total_cost }
import ./search
import ./terms { settings_after }

// A cluster, the most changes that it may make, and the moves that its search starts from.
pub data Assignment { cluster: Cluster, share: Size, opening: List<Move> }

// Whether its opening keeps to its share and loses nothing, as those from `survey` do.
pub spec fn Assignment.is_for(self, school: School) -> Bool {
  if Board(school, @cluster) returns board { board.model.is_opening(@opening, @share) }
}

// Whether these are at most `share` real and allowed changes to different points in the cluster,
// which leave its score no worse.
pub spec fn Assignment.is_solved_by(self, school: School, changes: [Change]) -> Bool {
  current = settings_after(school.points, [])
  changes.size <= @share
    and (every change in changes {
      @cluster.members.has(change.point)
        and school.accepts(change)
        and change.setting != current[change.point]
    })
    and (every j in 0..changes.size {
      every i in 0..j { changes[i].point < changes[j].point }
    })
    and total_cost(@cluster.links, applied(current, changes)) <= total_cost(@cluster.links, current)
}

pub fn survey(school: School, clusters: [Cluster]) -> List<Assignment> {
  claim result.size == clusters.size
    and every at, assignment in result { assignment.cluster == clusters[at] }
  claim result.sum(assignment => assignment.share) <= school.max_changes
  claim every assignment in result { assignment.is_for(school) }

  max_changes = min(school.max_changes, school.points.size)
  current = school.current_settings()
  sketches = clusters.map(part => search.sketch(Board(school, part), max_changes))
  bids = List.filled_by(clusters.size, at => Bid {
    gains: sketches[at].gains,
    room: clusters[at].members.size,
    score: clusters[at].score(current),
  })

  shares = budget.divide(bids, max_changes)
  List.filled_by(clusters.size, at => Assignment {
    cluster: clusters[at],
    share: shares[at],
    opening: sketches[at].best_opening(shares[at]),
  })
}

pub fn solve(school: School, assignment: Assignment) -> List<Change> {
  // The search keeps within its share and never loses score.
  claim if assignment.is_for(school) and assignment.cluster.is_part_of(school) {
    assignment.is_solved_by(school, result)
  }

  var board = Board(school, assignment.cluster)
  spec ideal = board.model
  for done, move in assignment.opening {
    invariant identical(board.model, ideal)
    invariant placed(board.members) == played(ideal.homes, assignment.opening[..done])

    board.play(move)
  }

  search.improve(edit board, assignment.share)
  prove if assignment.is_for(school) { board.is_legal() and board.gain >= 0 }
  board.changes()
}
