// The survey's quick, greedy plan for one cluster. It estimates what each share would gain, and the
// cluster's search starts from it.
import ./board { Board, Move }
import ./model { Model, placed, played }

// With k changes, it gains `gains[k]` by its first `stops[k]` moves.
pub data Sketch { moves: List<Move>, stops: List<Size>, gains: List<Int> }

// Changes up to `max_share` members, each once and the most rewarding first. It carries on
// through moves that lose, since one may clear the way for a later one, and then drops any that
// didn't pay. Free members move whenever that gains, so no change is spent on what they can do.
pub fn Sketch.new(take board: Board, max_share: Size) -> Sketch {
  proved require placed(board.members) == board.model.homes
  spec ideal = (old board).model
  claim result.is_true_of(ideal)

  var draft = Sketch { moves: [], stops: [], gains: [] }, best_count = 0
  draft.make_free_moves(edit board)
  draft.add_stop(board)
  for _ in 0..max_share {
    // The draft's moves lead to the board, which has used one change for each stop after the first.
    invariant identical(board.model, ideal) and draft.leads_to(board)
    invariant board.paid_count() < draft.gains.size

    draft.play(edit board, best_new_change(board) else break)
    draft.make_free_moves(edit board)
    if board.gain > draft.gains[best_count] { best_count = draft.gains.size }
    draft.add_stop(board)
  }

  draft.stops.truncate(best_count + 1)
  draft.gains.truncate(best_count + 1)
  draft
}

fn Sketch.play(edit self, edit board: Board, move: Move) {
  proved require @leads_to(board)
  proved require move.member < board.members.size
    and board.members[move.member].options.has(move.option)
  claim @leads_to(board) and identical(board.model, old board.model)

  board.play(move)
  @moves.push(move)
}

// Moves free members until none of them can gain.
fn Sketch.make_free_moves(edit self, edit board: Board) {
  proved require @leads_to(board)
  claim @leads_to(board) and @gains == old @gains
  claim board.improves_on(old board, (old board).paid_count())

  loop {
    gain_before = board.gain
    for at in 0..board.members.size {
      if not board.members[at].is_free { continue }
      move = board.best_move(at) else continue
      if board.gain_of(move) > 0 { @play(edit board, move) }
    }

    if board.gain == gain_before { return }
  }
}

fn Sketch.add_stop(edit self, board: Board) {
  proved require @leads_to(board) and board.paid_count() <= @gains.size
  claim @leads_to(board) and @gains == old @gains + [board.gain]

  @stops.push(@moves.size)
  @gains.push(board.gain)
}

// The first moves, stopping where they have gained most.
pub fn Sketch.best_opening(self, share: Size) -> [Move] {
  proved require @stops.size == @gains.size
  claim any count, stop in @stops {
    count <= share
      and stop <= @moves.size
      and result == @moves[..stop]
      and @gains[count] >= @gains[0]
  }

  count = @gains.first_items(share + 1).find_max_by(gain => gain) else panic("gains isn't empty")
  @moves[..@stops[count]]
}

fn best_new_change(board: Board) -> Move? {
  claim if result is some(move) {
    move.member < board.members.size and board.members[move.member].options.has(move.option)
  }

  var best: Move? = none, best_gain = Int.min_value()
  for at, member in board.members {
    if not member.must_pay_to_move() { continue }
    move = board.best_move(at) else continue
    gain = board.gain_of(move)
    if gain > best_gain { (best, best_gain) = (move, gain) }
  }

  best
}

// The rest of this file is only for the claims.

pub spec fn Sketch.is_true_of(self, ideal: Model) -> Bool {
  @gains.size > 0 and @gains[0] >= 0 and @has_true_stops(ideal)
}

spec fn Sketch.has_true_stops(self, ideal: Model) -> Bool {
  @gains.size == @stops.size and every count, stop in @stops {
    stop <= @moves.size and ideal.leads_to(@moves[..stop], count, @gains[count])
  }
}

// Whether its moves have brought the board to where it is.
spec fn Sketch.leads_to(self, board: Board) -> Bool {
  board.is_legal()
    and placed(board.members) == played(board.model.homes, @moves)
    and @has_true_stops(board.model)
}
