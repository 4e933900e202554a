// One cluster in the middle of a search. It keeps what each member would cost on each setting, so
// trying a move is one lookup, and making it only touches the member's neighbors.
import ./cluster { Cluster }
import ./model { Model, bond, exposure, is_table, one_way, placed, weight_to }
import ./radio { Setting }
import ./school { Change, Point, School, applied, max_points, paid_count, total_cost }
import ./terms { permits, settings_after, shared_mhz }

// Between plans with the same score, the search prefers fewer changes, though it will spend one to
// get a point off a setting that isn't allowed.
const change_cost = 1
const stranded_cost = 2

// The cost of one point of score, which outweighs those preferences for a whole school.
pub const score_cost = max_points * stranded_cost + 1

// `member` is an index in the board's members, and `option` is one in its settings.
pub data Move { member: Size, option: Size }

pub data Member {
  point: Size,
  home: Size,  // the option that it started on
  option: Size,
  is_free: Bool,  // whether it can leave home without using one of the cluster's changes
  options: List<Size>,  // those that it may take, including its home
  neighbors: List<Neighbor> = [],  // in order, with both directions of a pair added together
}

// `weight` is the cost of each MHz that the two share.
pub data Neighbor { member: Size, weight: Int }

pub type Board {
  pub readonly settings: List<Setting>,
  pub readonly members: List<Member>,
  pub readonly paid_members: List<Size> = [],  // those that are changed, and aren't free
  pub readonly gain: Int = 0,  // how far the cost has fallen since the start
  overlaps: List<List<Int>>,  // by option and option
  costs: List<List<Int>>,  // by member and option, with the other members where they are now
  pub readonly model: ProofOnly<Model>,
}
  claim @model.is_sound() and @settings == @model.settings and @model.has_position(placed(@members))
  claim model.are_laid_out(@members, @model)
    and model.are_bonded(@members, @model.points, @model.links)
  claim model.are_overlaps(@overlaps, @settings)

  // After any moves, the running totals are what the school's own links say.
  claim @gain == @model.gain(placed(@members))
  claim model.are_costs(@costs, @model, placed(@members))
  claim @paid_members.size == @model.paid_count(placed(@members))
  claim model.lists_the_paid(@paid_members, @members)

pub spec fn Board.is_legal(self) -> Bool { @model.is_legal(placed(@members)) }

// What each stage of a search promises: no loss, no more changes than its share, and no illegal
// option.
pub spec fn Board.improves_on(self, earlier: Board, share: Size) -> Bool {
  identical(@model, earlier.model)
    and @gain >= earlier.gain
    and @paid_members.size <= share
    and (@is_legal() or not earlier.is_legal())
}

pub fn Board.new(school: School, cluster: Cluster) -> Board {
  claim result.model.start == settings_after(school.points, [])
  claim result.model.links == cluster.links and result.model.points == cluster.members
  claim identical(result.model.free, school.free)
  claim every member in result.members {
    every option in member.options {
      option == member.home or is_open_to(school, member.point, result.settings, option)
    }
  }

  claim placed(result.members) == result.model.homes
    and result.gain == 0
    and result.paid_members.is_empty()

  points = cluster.members.map(at => school.points[at])
  var settings = school.allowed.filter(setting => setting.band == points[0].band)
  for point in points {
    invariant every setting: Setting { settings.count_of(setting) <= 1 }

    settings.push_unique(point.setting())
  }

  prove every j in 0..settings.size {
    every i in 0..j { settings[i] != settings[j] }
  }

  var members = List<Member>(), costs = List<List<Int>>()
  for at, point in points {
    invariant members.size == at and is_table(costs, at, settings.size)
    invariant every i, member in members {
      member.point == cluster.members[i]
        and member.is_free == school.free.has(member.point)
        and member.option == member.home
        and member.home < settings.size
        and settings[member.home] == points[i].setting()
        and member.options.has(member.home)
    }

    invariant every member in members {
      every option in member.options {
        option == member.home or is_open_to(school, member.point, settings, option)
      }
    }

    invariant every row in costs {
      every cost in row { 0 <= cost <= 2 }
    }

    home = settings.find(point.setting()) else panic("every member's setting was just added")
    var options = List<Size>()
    for option, setting in settings {
      invariant home >= option or options.has(home)

      if option == home or school.allows(point, setting) { options.push(option) }
    }

    is_free = school.free.has(cluster.members[at])
    members.push(Member { point: cluster.members[at], home, option: home, is_free, options })
    costs.push(settings.map(setting => preference(school, point, setting)))
  }

  overlaps = settings.map(a => settings.map(b => Int(radio.overlap(a, b))))
  spec ideal = Model {
    start: settings_after(school.points, []),
    links: cluster.links,
    free: school.free,
    settings,
    points: cluster.members,
    homes: placed(members),
    options: members.map(member => member.options),
    preferences: costs,
  }

  prove ideal.is_sound()
  prove ideal.tuning(ideal.homes) == ideal.start
  add_links(edit members, edit costs, settings, school, cluster)
  Board { settings, members, overlaps, costs, model: proof_only(ideal) }
}

// Whether this option is a real change for the point, and is allowed for it.
pub spec fn is_open_to(school: School, at: Size, settings: [Setting], option: Size) -> Bool {
  point = school.points.get(at) else return false
  setting = settings.get(option) else return false
  setting != point.setting() and permits(school.description, point, setting)
}

fn preference(school: School, point: Point, setting: Setting) -> Int {
  if setting != point.setting() { return change_cost }
  if school.allows(point, setting) { 0 } else { stranded_cost }
}

fn add_links(
  edit members: List<Member>,
  edit costs: List<List<Int>>,
  settings: [Setting],
  school: School,
  cluster: Cluster,
) {
  proved require members.size == cluster.members.size
    and is_table(costs, members.size, settings.size)
  spec start = settings_after(school.points, [])
  spec points = cluster.members
  claim model.are_bonded(members, points, cluster.links)
  claim every at, member in members {
    member == Member { ..(old members)[at], neighbors: member.neighbors }
  }

  claim is_table(costs, members.size, settings.size)
  claim every at, row in costs {
    every option, cost in row {
      cost
        == (old costs)[at][option]
          + score_cost * exposure(cluster.links, start, points[at], settings[option])
    }
  }

  var member_at = Map<Size, Size>()
  for member, point in cluster.members {
    invariant every at in 0..member { member_at.get(points[at]) == at }
    invariant every each, at in member_at { at < member and points[at] == each }

    member_at[point] = member
  }

  var weights = List.filled(members.size, Map<Size, Int>())
  for done, link in cluster.links {
    invariant is_table(costs, members.size, settings.size) and weights.size == members.size
    invariant every at, row in costs {
      every option, cost in row {
        cost
          == (old costs)[at][option]
            + score_cost * exposure(cluster.links[..done], start, points[at], settings[option])
      }
    }

    invariant every a, row in weights {
      every b, point in points {
        (row.get(b) else 0) == score_cost * bond(cluster.links[..done], points[a], point)
      }
    }

    add_one_way(
      edit costs,
      edit weights,
      link.listener,
      link.source,
      link.weight,
      member_at,
      settings,
      school,
      proof_only(points),
    )
    add_one_way(
      edit costs,
      edit weights,
      link.source,
      link.listener,
      link.weight,
      member_at,
      settings,
      school,
      proof_only(points),
    )
    prove cluster.links[..done + 1][..done] == cluster.links[..done]
  }

  for at, edit member in members { member.neighbors = list_neighbors(weights[at]) }
}

inline fn add_one_way(
  edit costs: List<List<Int>>,
  edit weights: List<Map<Size, Int>>,
  near: Size,
  far: Size,
  link_weight: Int,
  member_at: Map<Size, Size>,
  settings: [Setting],
  school: School,
  points: ProofOnly<List<Size>>,
) {
  proved require is_table(costs, points.size, settings.size) and weights.size == points.size
  proved require every at, point in points { member_at.get(point) == at }
  proved require every point, at in member_at { at < points.size and points[at] == point }
  spec start = settings_after(school.points, [])
  claim is_table(costs, points.size, settings.size) and weights.size == points.size
  claim every at, row in costs {
    every option, cost in row {
      cost
        == (old costs)[at][option]
          + score_cost * one_way(near, far, link_weight, start, points[at], settings[option])
    }
  }

  claim every a, row in weights {
    every b, point in points {
      (row.get(b) else 0)
        == ((old weights)[a].get(b) else 0)
          + if points[a] == near and point == far { score_cost * link_weight } else { 0 }
    }
  }

  member = member_at.get(near) else return
  weight = link_weight * score_cost
  far_setting = school.points[far].setting()
  for option, edit cost in costs[member] {
    invariant every at, row in costs {
      every each, total in row {
        total
          == (old costs)[at][each]
            + if at == member and each < option {
              weight * shared_mhz(settings[each], far_setting)
            } else {
              0
            }
      }
    }

    cost += weight * radio.overlap(settings[option], far_setting)
  }

  if member_at.get(far) is some(other) { weights[member].get_or_insert(other, 0) += weight }
}

fn list_neighbors(weights: Map<Size, Int>) -> List<Neighbor> {
  claim every member: Size { weight_to(result, member) == (weights.get(member) else 0) }

  weights
    .map((member, weight) => Neighbor { member, weight })
    .sorted_by(neighbor => neighbor.member)
}

pub fn Member.is_changed(self) -> Bool { @option != @home }

// Whether moving it would use another of the cluster's changes.
pub fn Member.must_pay_to_move(self) -> Bool { not @is_free and not @is_changed() }

// How far this move would lower the cost.
pub fn Board.gain_of(self, move: Move) -> Int {
  costs = @costs[move.member]
  costs[@members[move.member].option] - costs[move.option]
}

// How far two moves of different members would lower the cost together.
pub fn Board.gain_of_pair(self, a: Move, b: Move) -> Int {
  apart = @gain_of(a) + @gain_of(b)
  neighbors = @members[a.member].neighbors
  neighbor =
    neighbors.get(neighbors.partition_point(each => each.member < b.member)) else return apart
  if neighbor.member != b.member { return apart }

  // Each of those gains assumed that the other member stays where it is.
  (old_a, old_b) = (@members[a.member].option, @members[b.member].option)
  assumed = @overlaps[a.option][old_b] + @overlaps[old_a][b.option] - @overlaps[old_a][old_b]
  apart + neighbor.weight * (assumed - @overlaps[a.option][b.option])
}

// The member's best move to an option other than the one that it's on.
pub fn Board.best_move(self, member: Size) -> Move? {
  claim if result is some(move) {
    move.member == member and @members[member].options.has(move.option)
  }

  costs = @costs[member]
  var best: Size? = none, best_cost = Int.max_value()
  for option in @members[member].options {
    if costs[option] < best_cost and option != @members[member].option {
      (best, best_cost) = (option, costs[option])
    }
  }

  Move { member, option: try best }
}

pub fn Board.play(edit self, move: Move) {
  claim identical(@model, old @model)
  claim move.member < @members.size
    and placed(@members) == placed(old @members).with_item_at(move.member, move.option)
  claim @gain == old @gain + (old self).gain_of(move)
  claim if (old self).is_legal() and (old @members)[move.member].options.has(move.option) {
    @is_legal()
  }

  spec mover = (old @members)[move.member]
  claim @paid_members.size
    == (old @paid_members).size
      + (if mover.is_free or move.option == mover.home { 0 } else { 1 })
      - (if mover.is_free or mover.option == mover.home { 0 } else { 1 })

  spec before_move = placed(@members)
  @gain += @gain_of(move)
  proof model.after_move(@model, before_move, move)
  prove @paid_members.count(at => at != move.member)
    == @paid_members.size - @paid_members.count_of(move.member)
  edit member = @members[move.member]
  before = @overlaps[member.option]
  after = @overlaps[move.option]
  shift_costs(edit @costs, member.neighbors, before, after)

  if member.is_changed() and move.option == member.home {
    @paid_members.retain(at => at != move.member)
  }

  if member.must_pay_to_move() and move.option != member.home { @paid_members.push(move.member) }
  member.option = move.option
}

inline fn shift_costs(
  edit costs: List<List<Int>>,
  neighbors: [Neighbor],
  before: [Int],
  after: [Int],
) {
  proved require is_table(costs, costs.size, before.size) and after.size == before.size
  claim is_table(costs, (old costs).size, before.size)
  claim every at, row in costs {
    every option, cost in row {
      cost == (old costs)[at][option] + weight_to(neighbors, at) * (after[option] - before[option])
    }
  }

  for done, neighbor in neighbors {
    // Each row has shifted by the weight of the neighbors so far that lead to it.
    invariant every at, row in costs {
      every option, cost in row {
        cost
          == (old costs)[at][option]
            + weight_to(neighbors[..done], at) * (after[option] - before[option])
      }
    }

    spec earlier = costs
    for option, edit cost in costs[neighbor.member] {
      invariant every at, row in costs {
        every each, total in row {
          total
            == earlier[at][each]
              + if at == neighbor.member and each < option {
                neighbor.weight * (after[each] - before[each])
              } else {
                0
              }
        }
      }

      cost += neighbor.weight * (after[option] - before[option])
    }
  }
}

pub fn Board.paid_count(self) -> Size { @paid_members.size }

// A position is a list with each member's option.
pub fn Board.position(self) -> List<Size> {
  claim result == placed(@members)

  @members.map(member => member.option)
}

pub fn Board.restore(edit self, position: [Size]) {
  claim identical(@model, old @model)
  claim if position.size == @members.size { placed(@members) == position }

  for member, option in position {
    invariant member <= @members.size and placed(@members)[..member] == position[..member]

    @play(Move { member, option })
  }
}

pub fn Board.changes(self) -> List<Change> {
  spec position = placed(@members)
  claim paid_count(@model.free, result) == @paid_members.size
  claim every j in 0..result.size {
    every i in 0..j { result[i].point < result[j].point }
  }

  claim every change in result {
    any member in @members {
      member.is_changed()
        and change.point == member.point
        and change.setting == @settings[member.option]
    }
  }

  // A board that has gained has a score that's no worse.
  claim if @gain >= 0 {
    total_cost(@model.links, applied(@model.start, result))
      <= total_cost(@model.links, @model.start)
  }

  var changes = List<Change>()
  for at, member in @members {
    invariant changes == @model.changes(position, at)

    if member.is_changed() {
      changes.push(Change { point: member.point, setting: @settings[member.option] })
    }
  }

  proof model.changes_so_far(@model, position, @members.size)
  prove if @gain >= 0 {
    total_cost(@model.links, @model.tuning(position)) <= total_cost(@model.links, @model.start)
  } by {
    model.gain_is_no_loss(@model, position)
  }

  changes
}
