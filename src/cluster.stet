// Splits a school into groups of points that can be planned without looking at each other.
import graph { UnionFind }
import ./radio { Setting }
import ./school { Link, School }

// `members` are positions in the school's points, and `links` are all the links that touch them.
pub data Cluster { members: List<Size> = [], links: List<Link> = [] }

// The part of the school's score that this cluster's members can affect.
pub fn Cluster.score(self, settings: [Setting]) -> Int { @links.sum(link => link.cost(settings)) }

// Returns the clusters, smallest first. A pinned point is in none of them. Since it never changes,
// two wings that only meet at a pinned point are still independent.
pub fn split(school: School) -> List<Cluster> {
  points = school.points
  var groups = UnionFind.new()
  for link in school.links {
    if not points[link.listener].pinned and not points[link.source].pinned {
      _ = groups.union(link.listener, link.source)
    }
  }

  roots = groups.labels(points.size)
  var by_root = Map<Size, Cluster>()
  for at, point in points {
    if not point.pinned {
      by_root.get_or_insert(roots[at], Cluster {}).members.push(at)
    }
  }

  for link in school.links {
    at = if points[link.listener].pinned { link.source } else { link.listener }
    if not points[at].pinned {
      by_root.get_or_insert(roots[at], Cluster {}).links.push(link)
    }
  }

  by_root.values().sorted_by(cluster => cluster.members.size)
}
