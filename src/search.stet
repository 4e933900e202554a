// Looks for good settings in one cluster.
import ./anneal
import ./board { Board, Move }
import ./cluster { Cluster }
import ./school { School }

const max_effort = 30_000_000  // a second or two

// Improves the board, with at most `share` members changed besides its free ones.
pub fn improve(edit board: Board, share: Size) {
  require board.paid_count() <= share
  claim board.improves_on(old board, share)

  if not can_move(board, share) { return }
  if typical_clash(board) is some(clash) {
    effort = effort_for(board)
    anneal.run(edit board, share, clash, clash / 100.0, effort)
    shed_changes(edit board, share, effort / 4)
  }

  polish(edit board, share)
}

// `improve` starts hot, and forgets where the members are now. So it may reshuffle a cluster that's
// nearly right, and still score worse than putting back the few that are astray. This looks for
// those, by annealing with a pull toward home, and returns each member's option. It counts all
// links alike, or the loud ones would settle first, and lock in the clashes of the quiet ones.
pub fn find_repair(school: School, cluster: Cluster, share: Size) -> List<Size>? {
  if cluster.members.size == 1 { return none }
  var board = Board(school, cluster.leveled())
  if not can_move(board, share) { return none }
  clash = try typical_clash(board)

  // No one pull suits every cluster. With each, a change costs a whole clash at first, and a sixth
  // of one at the end.
  for pull in [1.5, 2.5, 4.0] {
    hot = clash / pull
    anneal.run(edit board, share, hot, hot / 6.0, effort_for(board) / 6, pull)
  }

  board.position()
}

// Takes the repair in place of the board's plan, if that's better by the real weights. It's
// annealed with those too, since where some clashes have to stay, it matters which.
pub fn try_repair(edit board: Board, share: Size, repair: [Size]) {
  require board.paid_count() <= share, repair.size == board.members.size
  require every at, option in repair { board.members[at].options.has(option) }
  claim board.improves_on(old board, share)

  (clash, effort) = (typical_clash(board) else return, effort_for(board))
  (earlier, earlier_gain) = (board.position(), board.gain)
  board.restore(repair)
  anneal.run(edit board, share, 1.25 * clash, clash / 20.0, effort / 4, pull: 2.0)
  shed_changes(edit board, share, effort / 8)
  polish(edit board, share)
  if board.gain <= earlier_gain { board.restore(earlier) }
}

fn can_move(board: Board, share: Size) -> Bool {
  share > 0 or board.members.any(member => member.is_free)
}

// This is too cold to give up any score, so it looks for the same score with fewer changes.
fn shed_changes(edit board: Board, share: Size, effort: Int) {
  require board.paid_count() <= share
  claim board.improves_on(old board, share)

  anneal.run(edit board, share, 0.5, 0.1, effort)
}

// Widening moves points, which can make room for one that has already had its turn. This ends,
// since each move gains, widens, or takes an earlier option that's just as good.
fn polish(edit board: Board, share: Size) {
  proved require board.paid_count() <= share
  claim board.improves_on(old board, share)

  loop {
    before = board.position()
    settle(edit board, share)
    widen(edit board)
    if board.position() == before { return }
  }
}

// Each option is tried more often in a larger cluster, where more depends on it.
fn effort_for(board: Board) -> Int {
  tries_per_option = 250 * min(board.members.size, 20)
  min(tries_per_option * board.members.sum(member => member.options.size), max_effort)
}

// The average cost of two neighbors sharing 20 MHz. A lone member has none, and needs no annealing.
fn typical_clash(board: Board) -> F64? {
  count = board.members.sum(member => member.neighbors.size)
  if count == 0 { return none }
  total = board.members.sum(member => member.neighbors.sum(neighbor => neighbor.weight))
  20.0 * F64(total) / F64(count)
}

// Makes moves that gain until none is left, which also undoes any change that does no good.
fn settle(edit board: Board, share: Size) {
  proved require board.paid_count() <= share
  claim board.improves_on(old board, share)

  loop {
    invariant board.improves_on(old board, share)

    gain_before = board.gain
    for at in 0..board.members.size {
      if board.paid_count() == share and board.members[at].must_pay_to_move() { continue }
      move = board.best_move(at) else continue
      if board.gain_of(move) > 0 { board.play(move) }
    }

    if board.gain == gain_before { return }
  }
}

// A point that's changing anyway gets the widest setting that costs nothing more.
fn widen(edit board: Board) {
  claim board.improves_on(old board, (old board).paid_count())

  for at in 0..board.members.size {
    if not board.members[at].is_changed() { continue }
    costless =
      board.members[at].options.filter(option => board.gain_of(Move { member: at, option }) >= 0)
    widest = costless.max_by(option => board.settings[option].width)
      else panic("staying put costs nothing")
    board.play(Move { member: at, option: widest })
  }
}
