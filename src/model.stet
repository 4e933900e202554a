// What a board's tables stand for, in terms of the school's own links. None of this is built.
import ./board { Member, Move, Neighbor, score_cost }
import ./cluster { is_rising }
import ./radio { Setting }
import ./school { Change, Link, applied, max_points, paid_count, total_cost }
import ./terms { shared_mhz }

// The part of a board that never changes. A position is a list with each member's option.
pub spec data Model {
  start: List<Setting>,  // of every point in the school
  links: List<Link>,
  free: Set<Size>,
  settings: List<Setting>,  // by option
  points: List<Size>,       // by member, as are the rest
  homes: List<Size>,
  options: List<List<Size>>,
  preferences: List<List<Int>>,
}

pub spec fn Model.is_sound(self) -> Bool {
  count = @points.size
  @start.size <= max_points
    and is_rising(@points)
    and @homes.size == count
    and @options.size == count
    and @preferences.size == count
    and every member in 0..count {
      @points[member] < @start.size
        and @homes[member] < @settings.size
        and @settings[@homes[member]] == @start[@points[member]]
        and @options[member].has(@homes[member])
        and @preferences[member].size == @settings.size
        and every preference in @preferences[member] { 0 <= preference <= 2 }
    }
}

pub spec fn Model.has_position(self, position: [Size]) -> Bool {
  position.size == @points.size and every option in position { option < @settings.size }
}

// Whether each member is on an option that it may take.
pub spec fn Model.is_legal(self, position: [Size]) -> Bool {
  position.size == @options.size
    and every member, option in position { @options[member].has(option) }
}

// The settings of every point in the school.
pub spec fn Model.tuning(self, position: [Size]) -> [Setting] {
  opaque

  claim result.size == @start.size
  claim if @is_sound() and @has_position(position) {
    every member, point in @points { result[point] == @settings[position[member]] }
  }

  claim every point, setting in @start {
    result[point] == setting or any each in @points { each == point }
  }

  range_list(0, @start.size).map(point => {
    if @has_position(position) and @points.find_where(each => each == point) is some(member) {
      @settings[position[member]]
    } else {
      @start[point]
    }
  })
}

pub spec fn Model.preference(self, member: Int, option: Int) -> Int {
  row = @preferences.get(member) else return 0
  row.get(option) else 0
}

pub spec fn Model.total_preference(self, position: [Size]) -> Int {
  opaque
  range_list(0, position.size).sum(member => @preference(member, position[member]))
}

// What the search tries to lower.
pub spec fn Model.cost(self, position: [Size]) -> Int {
  opaque
  score_cost * total_cost(@links, @tuning(position)) + @total_preference(position)
}

pub spec fn Model.gain(self, position: [Size]) -> Int { @cost(@homes) - @cost(position) }

// Whether the member uses one of the cluster's share of changes, if it's on this option.
pub spec fn Model.is_paid(self, member: Int, option: Int) -> Bool {
  point = @points.get(member) else return false
  not @free.has(point) and @homes.get(member) != option
}

pub spec fn Model.paid_count(self, position: [Size]) -> Int {
  opaque
  range_list(0, position.size).count(member => @is_paid(member, position[member]))
}

// The changes that the first `count` members have made.
pub spec fn Model.changes(self, position: [Size], count: Int) -> [Change] {
  if not (@is_sound() and @has_position(position) and 0 < count <= position.size) { return [] }
  earlier = @changes(position, count - 1)
  option = position[count - 1]
  if option == @homes[count - 1] { return earlier }
  earlier + [Change { point: @points[count - 1], setting: @settings[option] }]
}

// The position once these moves have been played.
pub spec fn played(position: [Size], moves: [Move]) -> [Size] {
  claim result.size == position.size

  last = moves.last() else return position
  earlier = played(position, moves[..moves.size - 1])
  if last.member < earlier.size { earlier.with_item_at(last.member, last.option) } else { earlier }
}

// Whether playing these moves from the start is legal, keeps to this share and gains this much.
pub spec fn Model.leads_to(self, moves: [Move], share: Int, gain: Int) -> Bool {
  position = played(@homes, moves)
  @is_legal(position) and @paid_count(position) <= share and @gain(position) == gain
}

pub spec fn Model.is_opening(self, moves: [Move], share: Int) -> Bool {
  gain = @gain(played(@homes, moves))
  gain >= 0 and @leads_to(moves, share, gain)
}

// What `near` would add to the score on this setting, by way of `far`.
pub spec fn one_way(
  near: Size,
  far: Size,
  weight: Int,
  tuning: [Setting],
  point: Size,
  setting: Setting,
) -> Int {
  if near == point and far < tuning.size { weight * shared_mhz(setting, tuning[far]) } else { 0 }
}

// What a point's links would add to the score if it took this setting.
pub spec fn exposure(links: [Link], tuning: [Setting], point: Size, setting: Setting) -> Int {
  last = links.last() else return 0
  exposure(links[..links.size - 1], tuning, point, setting)
    + one_way(last.listener, last.source, last.weight, tuning, point, setting)
    + one_way(last.source, last.listener, last.weight, tuning, point, setting)
}

// The weight of the links between two points, in both directions.
pub spec fn bond(links: [Link], a: Size, b: Size) -> Int {
  last = links.last() else return 0
  bond(links[..links.size - 1], a, b)
    + (if last.listener == a and last.source == b { last.weight } else { 0 })
    + (if last.source == a and last.listener == b { last.weight } else { 0 })
}

// What a board's table has for this member and option.
pub spec fn Model.entry(self, position: [Size], member: Int, option: Int) -> Int {
  opaque
  point = @points.get(member) else return 0
  setting = @settings.get(option) else return 0
  @preference(member, option) + score_cost * exposure(@links, @tuning(position), point, setting)
}

pub spec fn placed(members: [Member]) -> [Size] { members.map(member => member.option) }

pub spec fn are_laid_out(members: [Member], model: Model) -> Bool {
  members.size == model.points.size
    and members.size == model.homes.size
    and members.size == model.options.size
    and every at, member in members {
      member.point == model.points[at]
        and member.home == model.homes[at]
        and member.is_free == model.free.has(member.point)
        and member.options == model.options[at]
    }
}

pub spec fn weight_to(neighbors: [Neighbor], member: Int) -> Int {
  neighbors.sum(neighbor => if neighbor.member == member { neighbor.weight } else { 0 })
}

pub spec fn are_bonded(members: [Member], points: [Size], links: [Link]) -> Bool {
  members.size == points.size and every a, member in members {
    every b, point in points {
      weight_to(member.neighbors, b) == score_cost * bond(links, points[a], point)
    }
  }
}

pub spec fn is_table(rows: [List<Int>], row_count: Int, column_count: Int) -> Bool {
  rows.size == row_count and every row in rows { row.size == column_count }
}

pub spec fn are_overlaps(overlaps: [List<Int>], settings: [Setting]) -> Bool {
  is_table(overlaps, settings.size, settings.size) and every a, row in overlaps {
    every b, mhz in row { mhz == shared_mhz(settings[a], settings[b]) }
  }
}

pub spec fn are_costs(costs: [List<Int>], model: Model, position: [Size]) -> Bool {
  is_table(costs, model.points.size, model.settings.size) and every member, row in costs {
    every option, cost in row { cost == model.entry(position, member, option) }
  }
}

pub spec fn lists_the_paid(paid: [Size], members: [Member]) -> Bool {
  every at: Size {
    paid.count_of(at)
      == if at < members.size and members[at].is_changed() and not members[at].is_free {
        1
      } else {
        0
      }
  }
}

proof fn moves_the_score(links: [Link], tuning: [Setting], point: Size, setting: Setting) {
  require point < tuning.size
  claim total_cost(links, tuning.with_item_at(point, setting)) - total_cost(links, tuning)
    == exposure(links, tuning, point, setting) - exposure(links, tuning, point, tuning[point])

  if links.size > 0 {
    moves_the_score(links[..links.size - 1], tuning, point, setting)
  }
}

proof fn moves_an_exposure(
  links: [Link],
  tuning: [Setting],
  point: Size,
  setting: Setting,
  other: Size,
  tried: Setting,
) {
  require point < tuning.size
  claim exposure(links, tuning.with_item_at(point, setting), other, tried)
      - exposure(links, tuning, other, tried)
    == bond(links, point, other) * (shared_mhz(setting, tried) - shared_mhz(tuning[point], tried))

  if links.size > 0 {
    moves_an_exposure(links[..links.size - 1], tuning, point, setting, other, tried)
  }
}

// All that one move does.
pub proof fn after_move(model: Model, position: [Size], move: Move) {
  require model.is_sound(), model.has_position(position)
  require move.member < position.size, move.option < model.settings.size

  spec next = position.with_item_at(move.member, move.option)
  spec was = position[move.member]
  spec point = model.points[move.member]
  spec setting = model.settings[move.option]
  claim model.cost(position) - model.cost(next)
    == model.entry(position, move.member, was) - model.entry(position, move.member, move.option)
  claim every member, other in model.points {
    every option, tried in model.settings {
      model.entry(next, member, option)
        == model.entry(position, member, option) + score_cost * bond(model.links, point, other) * (
          shared_mhz(setting, tried) - shared_mhz(model.settings[was], tried)
        )
    }
  }

  claim model.paid_count(next)
    == model.paid_count(position)
      + (if model.is_paid(move.member, move.option) { 1 } else { 0 })
      - (if model.is_paid(move.member, was) { 1 } else { 0 })

  spec tuning = model.tuning(position)
  prove model.tuning(next) == tuning.with_item_at(point, setting)
  prove model.total_preference(next) - model.total_preference(position)
    == model.preference(move.member, move.option) - model.preference(move.member, was)
  moves_the_score(model.links, tuning, point, setting)
  prove every member, other in model.points {
    every option, tried in model.settings {
      model.entry(next, member, option)
        == model.entry(position, member, option) + score_cost * bond(model.links, point, other) * (
          shared_mhz(setting, tried) - shared_mhz(model.settings[was], tried)
        )
    }
  } by {
    moves_an_exposure(model.links, tuning, point, setting, other, tried)
  }
}

// The preferences never outweigh a point of score.
pub proof fn gain_is_no_loss(model: Model, position: [Size]) {
  require model.is_sound(), model.has_position(position), model.gain(position) >= 0
  claim total_cost(model.links, model.tuning(position)) <= total_cost(model.links, model.start)

  prove every member, point in model.points { member <= point }
  prove model.tuning(model.homes) == model.start
  prove model.total_preference(model.homes) <= 2 * max_points
  prove model.total_preference(position) >= 0
}

pub proof fn changes_so_far(model: Model, position: [Size], count: Int) {
  require model.is_sound(), model.has_position(position), 0 <= count <= position.size

  spec changes = model.changes(position, count)
  claim paid_count(model.free, changes)
    == range_list(0, count).count(member => model.is_paid(member, position[member]))
  claim every change in changes {
    any member in 0..count {
      position[member] != model.homes[member]
        and change.point == model.points[member]
        and change.setting == model.settings[position[member]]
    }
  }

  claim every j in 0..changes.size {
    every i in 0..j { changes[i].point < changes[j].point }
  }

  claim every point, setting in applied(model.start, changes) {
    setting
      == if count > 0 and point <= model.points[count - 1] {
        model.tuning(position)[point]
      } else {
        model.start[point]
      }
  }

  if count > 0 { changes_so_far(model, position, count - 1) }
}
