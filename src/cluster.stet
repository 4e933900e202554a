// Splits a school into groups of points that can be planned without looking at each other.
import graph { UnionFind }
import ./radio { Setting }
import ./school { Link, Point, School, total_cost }

// `members` are indexes in the school's points, and `links` are all the links that touch them.
pub type Cluster { pub readonly members: List<Size> = [], pub readonly links: List<Link> = [] }
  claim is_rising(@members)

// The part of the school's score that this cluster's members can affect.
pub fn Cluster.score(self, settings: [Setting]) -> Int {
  claim result == total_cost(@links, settings)

  @links.sum(link => link.cost(settings))
}

// The same cluster, as if every link had the same weight.
pub fn Cluster.leveled(self) -> Cluster {
  Cluster { members: @members, links: @links.map(link => Link { ..link, weight: 1 }) }
}

pub spec fn touches(link: Link, members: [Size]) -> Bool {
  members.has(link.listener) or members.has(link.source)
}

pub spec fn is_rising(members: [Size]) -> Bool {
  every j in 0..members.size {
    every i in 0..j { members[i] < members[j] }
  }
}

// Whether this has unpinned points and all of their links, none of which leads to an unpinned point
// outside it.
pub spec fn Cluster.is_part_of(self, school: School) -> Bool {
  points = school.points
  (every at in @members { at < points.size and not points[at].pinned })
    and @links == school.links.filter(link => touches(link, @members))
    and every link in @links {
      @holds_or_pins(link.listener, points) and @holds_or_pins(link.source, points)
    }
}

pub spec fn Cluster.holds_or_pins(self, at: Size, points: [Point]) -> Bool {
  at < points.size and (@members.has(at) or points[at].pinned)
}

pub spec fn are_apart(a: Cluster, b: Cluster) -> Bool {
  every at in a.members { not b.members.has(at) }
}

// Whether each unpinned point is in just one of these, and each is independent of the rest.
pub spec fn is_split(clusters: [Cluster], school: School) -> Bool {
  (every cluster in clusters { cluster.is_part_of(school) })
    and (every i, a in clusters {
      every j, b in clusters { i == j or are_apart(a, b) }
    })
    and every at, point in school.points {
      point.pinned or any cluster in clusters { cluster.members.has(at) }
    }
}

// Whether these are the unpinned points before `end` that have this root.
spec fn is_group(members: [Size], root: Size, roots: [Size], points: [Point], end: Int) -> Bool {
  roots.size == points.size and end <= points.size and every at: Size {
    members.has(at) == (at < end and not points[at].pinned and roots[at] == root)
  }
}

// Returns the clusters, smallest first. A pinned point is in none of them. Since it never changes,
// two wings that only meet at a pinned point are still independent.
pub fn split(school: School) -> List<Cluster> {
  claim is_split(result, school)

  points = school.points
  var groups = UnionFind.new()
  for done, link in school.links {
    invariant every each in school.links[..done] {
      points[each.listener].pinned
        or points[each.source].pinned
        or groups.smallest_in_set(each.listener) == groups.smallest_in_set(each.source)
    }

    if not points[link.listener].pinned and not points[link.source].pinned {
      _ = groups.union(link.listener, link.source)
    }
  }

  roots = groups.labels(points.size)
  prove every each in school.links {
    points[each.listener].pinned
      or points[each.source].pinned
      or roots[each.listener] == roots[each.source]
  }

  var by_root = Map<Size, Cluster>()
  for at, point in points {
    invariant every root, cluster in by_root {
      cluster.links.is_empty() and is_group(cluster.members, root, roots, points, at)
    }

    invariant every each in 0..at { points[each].pinned or by_root.has(roots[each]) }

    if not point.pinned {
      by_root.get_or_insert(roots[at], Cluster {}).members.push(at)
    }
  }

  for done, link in school.links {
    invariant every root, cluster in by_root {
      is_group(cluster.members, root, roots, points, points.size)
    }

    invariant every _, cluster in by_root {
      cluster.links == school.links[..done].filter(each => touches(each, cluster.members))
    }

    invariant every each in 0..points.size { points[each].pinned or by_root.has(roots[each]) }

    at = if points[link.listener].pinned { link.source } else { link.listener }
    if not points[at].pinned {
      by_root.get_or_insert(roots[at], Cluster {}).links.push(link)
    }
  }

  prove every _, cluster in by_root { cluster.is_part_of(school) }
  prove is_split(by_root.values(), school)
  by_root.values().sorted_by(cluster => cluster.members.size)
}

// Changes within a cluster move the school's score by just what they move the cluster's.
pub proof fn counts_in_full(school: School, cluster: Cluster, before: [Setting], after: [Setting]) {
  require cluster.is_part_of(school), before.size == after.size
  require every at in 0..before.size { before[at] == after[at] or cluster.members.has(at) }
  claim total_cost(school.links, after) - total_cost(school.links, before)
    == total_cost(cluster.links, after) - total_cost(cluster.links, before)
}

// Changes elsewhere don't move the cluster's score.
pub proof fn is_unaffected(school: School, cluster: Cluster, before: [Setting], after: [Setting]) {
  require cluster.is_part_of(school), before.size == after.size
  require every at in 0..before.size {
    before[at] == after[at] or not cluster.holds_or_pins(at, school.points)
  }

  claim total_cost(cluster.links, after) == total_cost(cluster.links, before)
}
