// Planning has two stages. A quick survey of the school gives each cluster its share of the allowed
// changes. Then `search.solve` takes each cluster by itself, in any order or at the same time.
part any_order

import ./board { Board }
import ./budget { Bid }
import ./cluster { Cluster }
import ./radio { Setting }
import ./school { School }
import ./search { Assignment }
import ./sketch { Sketch }
import ./terms { can_change }

pub fn survey(school: School, clusters: [Cluster]) -> List<Assignment> {
  claim result.size == clusters.size
    and every at, assignment in result { assignment.cluster == clusters[at] }
  claim result.sum(assignment => assignment.share) <= school.max_changes
  claim every assignment in result { assignment.is_for(school) }

  // Changes are only set aside for points that can change. If there are enough, each gets one.
  claim every at, part in clusters { result[at].share <= changeable_count(school, part) }
  claim if clusters.sum(part => changeable_count(school, part)) <= school.max_changes {
    every at, part in clusters { result[at].share == changeable_count(school, part) }
  }

  is_changeable = school.points.map(point => school.can_change(point))
  rooms =
    clusters.map(part => part.members.count(at => is_changeable[at] and not school.free.has(at)))
  prove every at, part in clusters { rooms[at] == changeable_count(school, part) }
  prove rooms.sum() == clusters.sum(part => changeable_count(school, part))
  max_changes = min(school.max_changes, rooms.sum())
  current = school.current_settings()
  sketches = clusters.map(part => Sketch(Board(school, part), max_changes))
  bids = List.filled_by(clusters.size, at => Bid {
    gains: sketches[at].gains,
    room: rooms[at],
    score: changeable_score(clusters[at], is_changeable, current),
  })

  shares = budget.divide(bids, max_changes)
  prove if max_changes == rooms.sum() {
    every at, room in rooms { shares[at] == room }
  }

  List.filled_by(clusters.size, at => Assignment {
    cluster: clusters[at],
    share: shares[at],
    opening: sketches[at].best_opening(shares[at]),
  })
}

// Leaves out the interference between two points that can't change, which no share would lower.
fn changeable_score(part: Cluster, is_changeable: [Bool], current: [Setting]) -> Int {
  part.links.sum(link => {
    if is_changeable[link.listener] or is_changeable[link.source] { link.cost(current) } else { 0 }
  })
}

// How many of the cluster's points can change, and aren't free.
spec fn changeable_count(school: School, part: Cluster) -> Int {
  part.members.count(
    at => at < school.points.size
      and can_change(school.description, school.points[at])
      and not school.free.has(at)
  )
}
