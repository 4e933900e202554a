// Simulated annealing. It makes random moves, and accepts fewer of those that lose as it cools,
// which gets it out of plans that no single move improves.
import random { Rng }
import ./board { Board, Move }
import ./schedule { Schedule }

const stage_count = 40

// Anneals with each schedule in turn.
pub fn run(edit board: Board, share: Size, schedules: [Schedule]) {
  require board.paid_count() <= share
  claim board.improves_on(old board, share)

  for schedule in schedules { cool(edit board, share, schedule) }
}

// Leaves the board on the best plan that it saw, which may be the one that it started from. That's
// judged without the schedule's pull.
fn cool(edit board: Board, share: Size, schedule: Schedule) {
  require board.paid_count() <= share
  claim board.improves_on(old board, share)

  Schedule { hot, cold, effort, pull } = schedule
  var rng = random.new(1), best = board.position(), best_gain = board.gain
  for stage in 0..stage_count {
    // Both the board and the best position seen keep to the share, and the best has lost nothing.
    invariant identical(board.model, old board.model) and board.paid_count() <= share
    invariant board.model.has_position(best) and board.model.paid_count(best) <= share
    invariant best_gain == board.model.gain(best) and best_gain >= old board.gain
    invariant if (old board).is_legal() { board.is_legal() and board.model.is_legal(best) }

    temperature = hot * (cold / hot).pow(F64(stage) / F64(stage_count - 1))
    var effort_left = effort / stage_count
    while effort_left > 0 {
      invariant identical(board.model, old board.model) and board.paid_count() <= share
      invariant board.model.has_position(best) and board.model.paid_count(best) <= share
      invariant best_gain == board.model.gain(best) and best_gain >= old board.gain
      invariant if (old board).is_legal() { board.is_legal() and board.model.is_legal(best) }

      effort_left -= 1
      (move, undo) = propose(board, share, edit rng) else continue
      gain = if undo is some(other) { board.gain_of_pair(move, other) } else { board.gain_of(move) }
      leaving = departures(board, move)
        + if undo is some(other) { departures(board, other) } else { 0 }
      if not accepts(F64(gain) / temperature - pull * F64(leaving), edit rng) { continue }

      if gain < 0 and board.gain > best_gain { (best, best_gain) = (board.position(), board.gain) }
      if undo is some(other) { effort_left -= play(edit board, other) }
      effort_left -= play(edit board, move)
    }
  }

  if board.gain < best_gain { board.restore(best) }
}

// Once all the changes are in use, a new one comes with a move that undoes another.
fn propose(board: Board, share: Size, edit rng: Rng) -> (Move, Move?)? {
  at = rng.below(board.members.size)
  member = board.members[at]
  move = Move { member: at, option: member.options[rng.below(member.options.size)] }
  if move.option == member.option { return none }
  if not member.must_pay_to_move() or board.paid_count() < share { return (move, none) }
  if share == 0 { return none }

  other = board.paid_members[rng.below(board.paid_members.size)]
  (move, Move { member: other, option: board.members[other].home })
}

// How many more members are away from home after this move.
fn departures(board: Board, move: Move) -> Int {
  member = board.members[move.member]
  if move.option == member.home { -1 } else if member.is_changed() { 0 } else { 1 }
}

fn accepts(exponent: F64, edit rng: Rng) -> Bool {
  if exponent >= 0.0 { return true }
  exponent > -20.0 and rng.float() < exponent.exp()  // The first test only saves time.
}

// Returns how many tries take as long as this move did.
fn play(edit board: Board, move: Move) -> Int {
  board.play(move)
  board.members[move.member].neighbors.size * board.settings.size / 16
}
