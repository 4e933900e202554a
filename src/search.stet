// Looks for good settings in one cluster.
import ./anneal
import ./board { Board, Move }
import ./cluster { Cluster }
import ./model { Model, placed, played }
import ./school { School }

const max_effort = 30_000_000  // a second or two

// A quick first plan. With k changes, it gains `gains[k]` by its first `stops[k]` moves.
pub data Sketch { moves: List<Move>, stops: List<Size>, gains: List<Int> }

pub spec fn Sketch.is_true_of(self, ideal: Model) -> Bool {
  @gains.size > 0 and @gains[0] >= 0 and @has_true_stops(ideal)
}

spec fn Sketch.has_true_stops(self, ideal: Model) -> Bool {
  @gains.size == @stops.size and every count, stop in @stops {
    stop <= @moves.size and ideal.leads_to(@moves[..stop], count, @gains[count])
  }
}

// Whether its moves have brought the board to where it is.
spec fn Sketch.leads_to(self, board: Board) -> Bool {
  board.is_legal()
    and placed(board.members) == played(board.model.homes, @moves)
    and @has_true_stops(board.model)
}

// Changes up to `max_share` members, each once and the most rewarding first. It carries on
// through moves that lose, since one may clear the way for a later one, and then drops any that
// didn't pay. Free members move whenever that gains, so no change is spent on what they can do.
pub fn sketch(take board: Board, max_share: Size) -> Sketch {
  proved require placed(board.members) == board.model.homes
  spec ideal = (old board).model
  claim result.is_true_of(ideal)

  var draft = Sketch { moves: [], stops: [], gains: [] }, best_count = 0
  draft.make_free_moves(edit board)
  draft.add_stop(board)
  for _ in 0..max_share {
    // The draft's moves lead to the board, which has used one change for each stop after the first.
    invariant identical(board.model, ideal) and draft.leads_to(board)
    invariant board.paid_count() < draft.gains.size

    draft.play(edit board, best_new_change(board) else break)
    draft.make_free_moves(edit board)
    if board.gain > draft.gains[best_count] { best_count = draft.gains.size }
    draft.add_stop(board)
  }

  draft.stops.truncate(best_count + 1)
  draft.gains.truncate(best_count + 1)
  draft
}

fn Sketch.play(edit self, edit board: Board, move: Move) {
  proved require @leads_to(board)
  proved require move.member < board.members.size
    and board.members[move.member].options.has(move.option)
  claim @leads_to(board) and identical(board.model, old board.model)

  board.play(move)
  @moves.push(move)
}

// Moves free members until none of them can gain.
fn Sketch.make_free_moves(edit self, edit board: Board) {
  proved require @leads_to(board)
  claim @leads_to(board) and @gains == old @gains
  claim board.improves_on(old board, (old board).paid_count())

  loop {
    gain_before = board.gain
    for at in 0..board.members.size {
      if not board.members[at].is_free { continue }
      move = board.best_move(at) else continue
      if board.gain_of(move) > 0 { @play(edit board, move) }
    }

    if board.gain == gain_before { return }
  }
}

fn Sketch.add_stop(edit self, board: Board) {
  proved require @leads_to(board) and board.paid_count() <= @gains.size
  claim @leads_to(board) and @gains == old @gains + [board.gain]

  @stops.push(@moves.size)
  @gains.push(board.gain)
}

// The first moves, stopping where they have gained most.
pub fn Sketch.best_opening(self, share: Size) -> [Move] {
  proved require @stops.size == @gains.size
  claim any count, stop in @stops {
    count <= share
      and stop <= @moves.size
      and result == @moves[..stop]
      and @gains[count] >= @gains[0]
  }

  count = @gains.first_items(share + 1).find_max_by(gain => gain) else panic("gains isn't empty")
  @moves[..@stops[count]]
}

fn best_new_change(board: Board) -> Move? {
  claim if result is some(move) {
    move.member < board.members.size and board.members[move.member].options.has(move.option)
  }

  var best: Move? = none, best_gain = Int.min_value()
  for at, member in board.members {
    if not member.must_pay_to_move() { continue }
    move = board.best_move(at) else continue
    gain = board.gain_of(move)
    if gain > best_gain { (best, best_gain) = (move, gain) }
  }

  best
}

// Improves the board, with at most `share` members changed besides its free ones.
pub fn improve(edit board: Board, share: Size) {
  require board.paid_count() <= share
  claim board.improves_on(old board, share)

  if not can_move(board, share) { return }
  if typical_clash(board) is some(clash) {
    effort = effort_for(board)
    anneal.run(edit board, share, clash, clash / 100.0, effort)
    shed_changes(edit board, share, effort / 4)
  }

  polish(edit board, share)
}

// `improve` starts hot, and forgets where the members are now. So it may reshuffle a cluster that's
// nearly right, and still score worse than putting back the few that are astray. This looks for
// those, by annealing with a pull toward home, and returns each member's option. It counts all
// links alike, or the loud ones would settle first, and lock in the clashes of the quiet ones.
pub fn find_repair(school: School, cluster: Cluster, share: Size) -> List<Size>? {
  if cluster.members.size == 1 { return none }
  var board = Board(school, cluster.leveled())
  if not can_move(board, share) { return none }
  clash = try typical_clash(board)

  // No one pull suits every cluster. With each, a change costs a whole clash at first, and a sixth
  // of one at the end.
  for pull in [1.5, 2.5, 4.0] {
    hot = clash / pull
    anneal.run(edit board, share, hot, hot / 6.0, effort_for(board) / 6, pull)
  }

  board.position()
}

// Takes the repair in place of the board's plan, if that's better by the real weights. It's
// annealed with those too, since where some clashes have to stay, it matters which.
pub fn try_repair(edit board: Board, share: Size, repair: [Size]) {
  require board.paid_count() <= share, repair.size == board.members.size
  require every at, option in repair { board.members[at].options.has(option) }
  claim board.improves_on(old board, share)

  (clash, effort) = (typical_clash(board) else return, effort_for(board))
  (earlier, earlier_gain) = (board.position(), board.gain)
  board.restore(repair)
  anneal.run(edit board, share, 1.25 * clash, clash / 20.0, effort / 4, pull: 2.0)
  shed_changes(edit board, share, effort / 8)
  polish(edit board, share)
  if board.gain <= earlier_gain { board.restore(earlier) }
}

fn can_move(board: Board, share: Size) -> Bool {
  share > 0 or board.members.any(member => member.is_free)
}

// This is too cold to give up any score, so it looks for the same score with fewer changes.
fn shed_changes(edit board: Board, share: Size, effort: Int) {
  require board.paid_count() <= share
  claim board.improves_on(old board, share)

  anneal.run(edit board, share, 0.5, 0.1, effort)
}

// Widening moves points, which can make room for one that has already had its turn. This ends,
// since each move gains, widens, or takes an earlier option that's just as good.
fn polish(edit board: Board, share: Size) {
  proved require board.paid_count() <= share
  claim board.improves_on(old board, share)

  loop {
    before = board.position()
    settle(edit board, share)
    widen(edit board)
    if board.position() == before { return }
  }
}

// Each option is tried more often in a larger cluster, where more depends on it.
fn effort_for(board: Board) -> Int {
  tries_per_option = 250 * min(board.members.size, 20)
  min(tries_per_option * board.members.sum(member => member.options.size), max_effort)
}

// The average cost of two neighbors sharing 20 MHz. A lone member has none, and needs no annealing.
fn typical_clash(board: Board) -> F64? {
  count = board.members.sum(member => member.neighbors.size)
  if count == 0 { return none }
  total = board.members.sum(member => member.neighbors.sum(neighbor => neighbor.weight))
  20.0 * F64(total) / F64(count)
}

// Makes moves that gain until none is left, which also undoes any change that does no good.
fn settle(edit board: Board, share: Size) {
  proved require board.paid_count() <= share
  claim board.improves_on(old board, share)

  loop {
    invariant board.improves_on(old board, share)

    gain_before = board.gain
    for at in 0..board.members.size {
      if board.paid_count() == share and board.members[at].must_pay_to_move() { continue }
      move = board.best_move(at) else continue
      if board.gain_of(move) > 0 { board.play(move) }
    }

    if board.gain == gain_before { return }
  }
}

// A point that's changing anyway gets the widest setting that costs nothing more.
fn widen(edit board: Board) {
  claim board.improves_on(old board, (old board).paid_count())

  for at in 0..board.members.size {
    if not board.members[at].is_changed() { continue }
    costless =
      board.members[at].options.filter(option => board.gain_of(Move { member: at, option }) >= 0)
    widest = costless.max_by(option => board.settings[option].width)
      else panic("staying put costs nothing")
    board.play(Move { member: at, option: widest })
  }
}
