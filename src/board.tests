import random
import ./samples

// The board's cost, worked out from the school with none of the board's tables.
fn plain_cost(school: School, changes: [Change]) -> Int {
  var settings = school.current_settings()
  for change in changes { settings[change.point] = change.setting }
  var stranded = 0
  for at, point in school.points {
    if settings[at] == point.setting() and not school.allows(point, settings[at]) { stranded += 1 }
  }

  school.score(settings) * 4_001 + stranded * 2 + changes.size
}

test "after any moves, the gain is what the school's own score says" (seed: u32) {
  school = School(samples.random_school(seed, 10))
  var rng = random.new(seed)
  for part in cluster.split(school) {
    var board = Board(school, part)
    for _ in 0..10 {
      member = rng.below(board.members.size)
      option = rng.choice(board.members[member].options) else panic("a member has its home")
      board.play(Move { member, option })
      changes = board.changes()
      expect board.gain == plain_cost(school, []) - plain_cost(school, changes)
      expect board.paid_count() == changes.size
      expect changes.all(change => school.objection(change) is none)
    }
  }
}

test "the best move is the one that gains most" (seed: u32) {
  school = School(samples.random_school(seed, 10))
  for part in cluster.split(school) {
    board = Board(school, part)
    for at, member in board.members {
      others = member.options.filter(option => option != member.option)
      best = others.map(option => board.gain_of(Move { member: at, option })).max()
      expect board.best_move(at).map(move => board.gain_of(move)) == best
    }
  }
}

test "a pair's gain is what playing both moves gains" (seed: u32) {
  school = School(samples.random_school(seed, 10))
  var rng = random.new(seed)
  for part in cluster.split(school) {
    var board = Board(school, part)
    for member in 1..board.members.size {
      a = Move { member, option: rng.below(board.settings.size) }
      b = Move { member: rng.below(member), option: rng.below(board.settings.size) }
      expected = board.gain + board.gain_of_pair(a, b)
      board.play(a)
      board.play(b)
      expect board.gain == expected
    }
  }
}
