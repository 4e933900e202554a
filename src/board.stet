// One cluster in the middle of a search. It keeps what each member would cost on each setting, so
// trying a move is one lookup, and making it only touches the member's neighbors.
import ./cluster { Cluster }
import ./radio { Setting }
import ./school { Change, Point, School, max_points }

// Between plans with the same score, the search prefers fewer changes, though it will spend one to
// get a point off a setting that isn't allowed.
const change_cost = 1
const stranded_cost = 2

// The cost of one point of score, which outweighs those preferences for a whole school.
pub const score_cost = max_points * stranded_cost + 1

// `member` is a position in the board's members, and `option` is one in its settings.
pub data Move { member: Size, option: Size }

pub data Member {
  point: Size,
  home: Size,  // the option that it started on
  option: Size,
  options: List<Size>,             // those that it may take, including its home
  neighbors: List<Neighbor> = [],  // in order, with both directions of a pair added together
}

// `weight` is the cost of each MHz that the two share.
pub data Neighbor { member: Size, weight: Int }

pub type Board {
  pub readonly settings: List<Setting>,
  pub readonly members: List<Member>,
  pub readonly changed: List<Size> = [],  // the members that are away from home
  pub readonly gain: Int = 0,  // how far the cost has fallen since the start
  overlaps: List<List<Int>>,  // by option and option
  costs: List<List<Int>>,  // by member and option, with the other members where they are now
}

pub fn Board.new(school: School, cluster: Cluster) -> Board {
  points = cluster.members.map(at => school.points[at])
  var settings = school.allowed.filter(setting => setting.band == points[0].band)
  for point in points { settings.push_unique(point.setting()) }

  var members = List<Member>(), costs = List<List<Int>>()
  for at, point in points {
    home = settings.find(point.setting()) else panic("every member's setting was just added")
    var options = List<Size>()
    for option, setting in settings {
      if option == home or school.allows(point, setting) { options.push(option) }
    }

    members.push(Member { point: cluster.members[at], home, option: home, options })
    costs.push(settings.map(setting => preference(school, point, setting)))
  }

  overlaps = settings.map(a => settings.map(b => Int(radio.overlap(a, b))))
  var board = Board { settings, members, overlaps, costs }
  board.add_links(school, cluster)
  board
}

fn preference(school: School, point: Point, setting: Setting) -> Int {
  if setting != point.setting() { return change_cost }
  if school.allows(point, setting) { 0 } else { stranded_cost }
}

fn Board.add_links(edit self, school: School, cluster: Cluster) {
  var member_at = Map<Size, Size>()
  for member, point in cluster.members { member_at[point] = member }

  var weights = List.filled(@members.size, Map<Size, Int>())
  for link in cluster.links {
    weight = link.weight * score_cost
    for (near, far) in [(link.listener, link.source), (link.source, link.listener)] {
      member = member_at.get(near) else continue
      far_setting = school.points[far].setting()
      for option, edit cost in @costs[member] {
        cost += weight * radio.overlap(@settings[option], far_setting)
      }

      if member_at.get(far) is some(other) { weights[member].get_or_insert(other, 0) += weight }
    }
  }

  for at, edit member in @members {
    neighbors = weights[at].map((other, weight) => Neighbor { member: other, weight })
    member.neighbors = neighbors.sorted_by(neighbor => neighbor.member)
  }
}

pub fn Member.is_changed(self) -> Bool { @option != @home }

// How far this move would lower the cost.
pub fn Board.gain_of(self, move: Move) -> Int {
  costs = @costs[move.member]
  costs[@members[move.member].option] - costs[move.option]
}

// How far two moves of different members would lower the cost together.
pub fn Board.gain_of_pair(self, a: Move, b: Move) -> Int {
  apart = @gain_of(a) + @gain_of(b)
  neighbors = @members[a.member].neighbors
  neighbor =
    neighbors.get(neighbors.partition_point(each => each.member < b.member)) else return apart
  if neighbor.member != b.member { return apart }

  // Each of those gains assumed that the other member stays where it is.
  (old_a, old_b) = (@members[a.member].option, @members[b.member].option)
  assumed = @overlaps[a.option][old_b] + @overlaps[old_a][b.option] - @overlaps[old_a][old_b]
  apart + neighbor.weight * (assumed - @overlaps[a.option][b.option])
}

// The member's best move to an option other than the one that it's on.
pub fn Board.best_move(self, member: Size) -> Move? {
  costs = @costs[member]
  var best: Size? = none, best_cost = Int.max_value()
  for option in @members[member].options {
    if costs[option] < best_cost and option != @members[member].option {
      (best, best_cost) = (option, costs[option])
    }
  }

  Move { member, option: try best }
}

pub fn Board.play(edit self, move: Move) {
  @gain += @gain_of(move)
  edit member = @members[move.member]
  before = @overlaps[member.option]
  after = @overlaps[move.option]
  for neighbor in member.neighbors {
    for option, edit cost in @costs[neighbor.member] {
      cost += neighbor.weight * (after[option] - before[option])
    }
  }

  if member.is_changed() and move.option == member.home { @changed.retain(at => at != move.member) }
  if not member.is_changed() and move.option != member.home { @changed.push(move.member) }
  member.option = move.option
}

pub fn Board.change_count(self) -> Size { @changed.size }

// Each member's option.
pub fn Board.position(self) -> List<Size> { @members.map(member => member.option) }

pub fn Board.restore(edit self, position: [Size]) {
  for member, option in position { @play(Move { member, option }) }
}

pub fn Board.changes(self) -> List<Change> {
  @members.filter_map(member => {
    if not member.is_changed() { return none }
    Change { point: member.point, setting: @settings[member.option] }
  })
}
