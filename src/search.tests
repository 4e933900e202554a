import random
import ./cluster
import ./planner
import ./radio { Channel, Setting }
import ./samples
import ./school { Allowance, Description, Measurement, Point, School }
import ./sketch { Sketch }

// These five channels keep each room apart from all those that it hears.
fn clear_channel(room: Size) -> Channel { 36 + 4 * ((room % 12 + 2 * (room / 12)) % 5) }

// A floor of 96 rooms in rows of 12, in which each hears those up to `reach` rooms away. They're on
// their clear channels, apart from `strays` of them that get a random one.
fn floor(seed: Int, channels: [Channel], strays: Size, reach: Int = 2) -> School {
  var rng = random.new(seed)
  var points = List.filled_by(96, at => Point {
    name: "p{at}",
    band: :ghz_5,
    channel: clear_channel(at),
    load: rng.below(35),
  })

  var rooms = List.filled_by(96, at => at)
  rng.shuffle(edit rooms)
  for at in rooms[..strays] { points[at].channel = channels[rng.below(channels.size)] }

  var measurements = List<Measurement>()
  for a in 0..96 {
    for b in 0..96 {
      distance = (a / 12 - b / 12).abs() + (a % 12 - b % 12).abs()
      if 1 <= distance <= reach {
        measurements.push(samples.hears("p{a}", "p{b}", -35 - 18 * distance - rng.below(15)))
      }
    }
  }

  allowed = [Allowance { band: :ghz_5, channels }]
  School(Description { max_changes: 96, allowed, points, measurements })
}

// The board that a search starts from.
fn opened(school: School, share: Size) -> Board {
  var board = Board(school, cluster.split(school)[0])
  for move in Sketch(board, share).best_opening(share) { board.play(move) }
  board
}

fn score_of(school: School, board: Board) -> Int {
  var settings = school.current_settings()
  for change in board.changes() { settings[change.point] = change.setting }
  school.score(settings)
}

test "annealing takes a crowded floor well past where greedy moves stop" {
  for (share, least_percent) in [(24, 3), (96, 15)] {
    var greedy_total = 0, total = 0
    for seed in 0..2 {
      school = floor(seed, [36, 40, 44, 48], strays: 96)
      var greedy = opened(school, share), board = copy greedy
      settle(edit greedy, share)
      plan_afresh(edit board, share)
      greedy_total += score_of(school, greedy)
      total += score_of(school, board)
    }

    expect 100 * total <= (100 - least_percent) * greedy_total
  }
}

// Putting the strays back would clear the floor, so it never takes more changes than that.
test "a floor is cleared with few changes, however many are allowed" {
  for seed in 0..4 {
    school = floor(seed, [36, 40, 44, 48, 52, 56, 60], strays: 64)
    var board = opened(school, 96)
    plan_afresh(edit board, 96)
    astray = List.filled_by(96, at => school.points[at].channel != clear_channel(at))
    expect score_of(school, board) == 0 and board.paid_count() <= astray.count(each => each)
  }
}

// Some rooms that are three apart share a clear channel, so faint clashes have to stay.
test "a floor that can't be cleared is still repaired, and not reshuffled" {
  channels: List<Channel> = [36, 40, 44, 48, 52]
  school = floor(each(0..6), channels, strays: 24, reach: 3)
  current = school.current_settings()
  right = List.filled_by(96, at => Setting { ..current[at], channel: clear_channel(at) })
  [assignment] = planner.survey(school, cluster.split(school)) else panic("it's one cluster")
  changes = solve(school, assignment)

  var settings = copy current
  for change in changes { settings[change.point] = change.setting }
  expect 0 < school.score(settings) <= school.score(right) and changes.size <= 24
}
