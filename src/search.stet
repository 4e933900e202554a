// Looks for good settings in one cluster. There are two searches, and the better plan is taken. A
// fresh one forgets where the members are now, so it may reshuffle a cluster that's nearly right,
// and still score worse than putting back the few that are astray. A repair looks for those.
import ./anneal
import ./board { Board, Move }
import ./cluster { Cluster }
import ./model { placed, played }
import ./schedule
import ./school { Change, School, applied, paid_count, total_cost }
import ./terms { settings_after }

// A cluster, the most changes that it may make besides free ones, and the moves that its search
// starts from.
pub data Assignment { cluster: Cluster, share: Size, opening: List<Move> }

pub fn solve(school: School, assignment: Assignment) -> List<Change> {
  // The search keeps within its share and never loses score.
  claim if assignment.is_for(school) and assignment.cluster.is_part_of(school) {
    assignment.is_solved_by(school, result)
  }

  // This builds a board of its own. It comes first so that only one is in memory at a time.
  repair = find_repair(school, assignment.cluster, assignment.share)

  var board = Board(school, assignment.cluster)
  spec ideal = board.model
  for done, move in assignment.opening {
    invariant placed(board.members) == played(ideal.homes, assignment.opening[..done])

    board.play(move)
  }

  plan_afresh(edit board, assignment.share)

  // allow(slow-guard): The repair's options are only checked once for each cluster.
  if repair is some(position) { try_repair(edit board, assignment.share, position) }
  prove if assignment.is_for(school) { board.is_legal() and board.gain >= 0 }
  board.changes()
}

fn plan_afresh(edit board: Board, share: Size) {
  require board.paid_count() <= share
  claim board.improves_on(old board, share)

  if not can_move(board, share) { return }
  if schedule.for_fresh_plan(board) is some(schedules) { anneal.run(edit board, share, schedules) }
  polish(edit board, share)
}

// Returns the repair's position. This counts all links alike, or the loud ones would settle first,
// and lock in the clashes of the quiet ones.
fn find_repair(school: School, cluster: Cluster, share: Size) -> List<Size>? {
  if cluster.members.size == 1 { return none }
  var board = Board(school, cluster.leveled())
  if not can_move(board, share) { return none }
  schedules = try schedule.for_finding_repair(board)
  anneal.run(edit board, share, schedules)
  board.position()
}

// Takes the repair in place of the board's plan, if that's better by the real weights. It's
// annealed with those too, since where some clashes have to stay, it matters which.
fn try_repair(edit board: Board, share: Size, repair: [Size]) {
  require board.paid_count() <= share, repair.size == board.members.size
  require every at, option in repair { board.members[at].options.has(option) }
  claim board.improves_on(old board, share)

  schedules = schedule.for_refining_repair(board) else return
  (earlier, earlier_gain) = (board.position(), board.gain)
  board.restore(repair)
  anneal.run(edit board, share, schedules)
  polish(edit board, share)
  if board.gain <= earlier_gain { board.restore(earlier) }
}

fn can_move(board: Board, share: Size) -> Bool {
  share > 0 or board.members.any(member => member.is_free)
}

// Widening moves points, which can make room for one that has already had its turn. This ends,
// since each move gains, widens, or takes an earlier option that's just as good.
fn polish(edit board: Board, share: Size) {
  proved require board.paid_count() <= share
  claim board.improves_on(old board, share)

  loop {
    before = board.position()
    settle(edit board, share)
    widen(edit board)
    if board.position() == before { return }
  }
}

// Makes moves that gain until none is left, which also undoes any change that does no good.
fn settle(edit board: Board, share: Size) {
  proved require board.paid_count() <= share
  claim board.improves_on(old board, share)

  loop {
    invariant board.improves_on(old board, share)

    gain_before = board.gain
    for at in 0..board.members.size {
      if board.paid_count() == share and board.members[at].must_pay_to_move() { continue }
      move = board.best_move(at) else continue
      if board.gain_of(move) > 0 { board.play(move) }
    }

    if board.gain == gain_before { return }
  }
}

// A point that's changing anyway gets the widest setting that costs nothing more.
fn widen(edit board: Board) {
  claim board.improves_on(old board, (old board).paid_count())

  for at in 0..board.members.size {
    if not board.members[at].is_changed() { continue }
    costless =
      board.members[at].options.filter(option => board.gain_of(Move { member: at, option }) >= 0)
    widest = costless.max_by(option => board.settings[option].width)
      else panic("staying put costs nothing")
    board.play(Move { member: at, option: widest })
  }
}

// The rest of this file is only for the claims.

// Whether its opening keeps to its share and loses nothing, as those from `survey` do.
pub spec fn Assignment.is_for(self, school: School) -> Bool {
  if Board(school, @cluster) returns board { board.model.is_opening(@opening, @share) }
}

// Whether these are real and allowed changes to different points in the cluster, which keep to
// its share and leave its score no worse.
pub spec fn Assignment.is_solved_by(self, school: School, changes: [Change]) -> Bool {
  current = settings_after(school.points, [])
  paid_count(school.free, changes) <= @share
    and (every change in changes {
      @cluster.members.has(change.point)
        and school.accepts(change)
        and change.setting != current[change.point]
    })
    and (every j in 0..changes.size {
      every i in 0..j { changes[i].point < changes[j].point }
    })
    and total_cost(@cluster.links, applied(current, changes)) <= total_cost(@cluster.links, current)
}
