// Planning has two stages. A quick survey of the school gives each cluster its share of the allowed
// changes. Then each cluster is solved by itself, in any order or at the same time.
import ./board { Board, Move }
import ./budget { Bid }
import ./cluster { Cluster }
import ./school { Change, School }
import ./search

// A cluster, the most changes that it may make, and the moves that its search starts from.
pub data Assignment { cluster: Cluster, share: Size, opening: List<Move> }

pub fn survey(school: School, clusters: [Cluster]) -> List<Assignment> {
  max_changes = min(school.max_changes, school.points.size)
  current = school.current_settings()
  sketches = clusters.map(part => search.sketch(Board(school, part), max_changes))
  bids = List.filled_by(clusters.size, at => Bid {
    gains: sketches[at].gains,
    room: clusters[at].members.size,
    score: clusters[at].score(current),
  })

  shares = budget.divide(bids, max_changes)
  List.filled_by(clusters.size, at => Assignment {
    cluster: clusters[at],
    share: shares[at],
    opening: sketches[at].best_opening(shares[at]),
  })
}

pub fn solve(school: School, assignment: Assignment) -> List<Change> {
  var board = Board(school, assignment.cluster)
  for move in assignment.opening { board.play(move) }
  search.improve(edit board, assignment.share)
  board.changes()
}
