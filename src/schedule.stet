// How each annealing of a search is tuned. A temperature is a loss that's readily accepted, so most
// are set from the cost of a typical clash. Changing any number here changes the plans.
//
// The efforts only divide up the time, with most for the fresh plan. Most of the other numbers are
// rough too, and can be halved or doubled without failing a test in src/. A comment says where not.
import ./board { Board }

const max_effort = 30_000_000  // a second or two

// One annealing, which cools from `hot` to `cold`. `effort` is about the number of moves to try. It
// isn't a time, so the same call always gets the same plan. Each member that's away from home
// counts as losing `pull` times the temperature.
pub data Schedule { hot: F64, cold: F64, effort: Int, pull: F64 = 0.0 }

// Looks for the best plan anywhere. It starts hot enough to forget where the members are. It's
// what takes a crowded floor past greedy moves in search.tests. With `cold` halved, the floor there
// that can't be cleared fails.
pub fn for_fresh_plan(board: Board) -> List<Schedule>? {
  (clash, effort) = (try typical_clash(board), effort_for(board))
  [Schedule { hot: clash, cold: clash / 100.0, effort }, to_shed_changes(effort / 4)]
}

// Looks for a plan that's close to home. No one pull suits every cluster. With each, a change costs
// a whole clash at first, and a sixth of one at the end. The nearly right schools in test/plans.py
// need this.
pub fn for_finding_repair(board: Board) -> List<Schedule>? {
  (clash, effort) = (try typical_clash(board), effort_for(board))
  [1.5, 2.5, 4.0].map(pull => {
    hot = clash / pull
    Schedule { hot, cold: hot / 6.0, effort: effort / 6, pull }
  })
}

// Chooses which clashes stay, where a repair can't clear them all. The pull keeps it close to home.
// This one is finely tuned to the floor that can't be cleared in search.tests, which fails if `hot`
// or `pull` is doubled, or `cold` is halved.
pub fn for_refining_repair(board: Board) -> List<Schedule>? {
  (clash, effort) = (try typical_clash(board), effort_for(board))
  [
    Schedule { hot: 1.25 * clash, cold: clash / 20.0, effort: effort / 4, pull: 2.0 },
    to_shed_changes(effort / 8),
  ]
}

// This is too cold to give up any score, so it looks for the same score with fewer changes.
fn to_shed_changes(effort: Int) -> Schedule { Schedule { hot: 0.5, cold: 0.1, effort } }

// Each option is tried more often in a larger cluster, where more depends on it.
fn effort_for(board: Board) -> Int {
  tries_per_option = 250 * min(board.members.size, 20)
  min(tries_per_option * board.members.sum(member => member.options.size), max_effort)
}

// The average cost of two neighbors sharing 20 MHz. A lone member has none, and needs no annealing.
fn typical_clash(board: Board) -> F64? {
  count = board.members.sum(member => member.neighbors.size)
  if count == 0 { return none }
  total = board.members.sum(member => member.neighbors.sum(neighbor => neighbor.weight))
  20.0 * F64(total) / F64(count)
}
