// Keeps a shortage of memory from costing more than the call that meets it. A call gets `full` if:
// - its line is long, and there's no room to parse it (`parse`)
// - it's a plan or a replan, and there's no room to start it (`check_room_to_start`)
// - memory runs out while it's parsed or answered (`answer`)
// - memory runs out in one of its jobs, or while that's recorded (`run_job` and `finish_job`).
//
// Near the limit, any task that holds much is stopped when it asks for more. If that were the
// connection's own, its schools would be lost. So whatever may need much memory is done in a task
// of its own, and leaves all that's large in a Frozen, which isn't counted as a task's.
import backoff
import cores
import tasks
import server/config
import server/listener
import ./job { Job, Outcome }
import ./protocol { Call, Refusal, Reply }
import ./school { School }
import ./session { Session }

const max_quick_line_size = 64 << 10

// These are estimates. Parsing a call takes about 12 times its size. A replan makes up to about ten
// copies of its school, as it splits it and hands out the clusters.
const bytes_per_parsed_byte = 12
const copies_per_replan = 10
const bytes_per_point = 100
const bytes_per_link = 30

type Stop = short_of_memory | canceled

// Answers the call in this line, and returns its replies' lines.
pub fn answer(edit session: Session, line: [u8]) -> Frozen<Text> {
  // The session that the call leaves is the one that's kept. A refusal keeps the one before it.
  claim if succeeds { is_answered(line, old session, session, result) }
  claim if fails { identical(session, old session) }

  // A call that's refused as it's parsed, or that runs out of memory at any point, has its line's
  // id, unless the task that looks for that is stopped too.
  claim if fails Refusal(refusal) {
    refusal.id == protocol.find_id(line)
      or find_refusal failed _
      or (parse returned _ and not on_draft returned none)
  }

  on_draft(edit session, draft => {
    call = parse(line)
    check_room_to_start(call, line.size, draft)
    draft.answer(call)
  }) else fail refuse_after_running_out(line)
}

// Runs a job on a helper thread. Returns none if it's canceled.
pub fn run_job(job: Job) -> Outcome? {
  // With no deadline, only a cancel makes `compute` return none.
  isolate(() => cores.compute(() => job.run())) catch stop {
    if stop is :canceled { return none }
    Outcome.out_of_memory(job.ticket)
  }
}

// Records a job's outcome, and returns its replies' lines.
pub fn finish_job(edit session: Session, outcome: Outcome) -> Frozen<Text> {
  // The session that the job leaves is the one that's kept, or else the job ran out of memory.
  claim if succeeds {
    is_recorded(outcome, old session, session, result)
      or is_recorded(Outcome.out_of_memory(outcome.ticket), old session, session, result)
  }

  on_draft(edit session, draft => draft.finish_job(outcome))
    else Frozen.of(protocol.lines(session.finish_job(Outcome.out_of_memory(outcome.ticket))))
}

// A long line is parsed on a helper thread, so that other clients' quick calls don't wait for it.
fn parse(line: [u8]) -> Call {
  claim if succeeds {
    protocol.parse(line) returns call and identical(result, call)
  }

  // A refusal has its call's id.
  claim if fails Refusal(refusal) { refusal.id == protocol.find_id(line) }

  if line.size <= max_quick_line_size { return protocol.parse(line) }
  if not config.has_memory_for_growth(memory_to_parse(line.size)) { fail refuse_as_full(line) }
  cores.compute(() => protocol.parse(line)) else fail listener.EndReason.draining
}

// Open schools and running plans must leave room to answer the next call. So a new school needs
// room to parse another line as long as its own.
fn check_room_to_start(call: Call, line_size: Size, session: Session) fails Refusal {
  (id, bytes) = match call {
    :plan(plan_call) => (plan_call.id, memory_to_parse(line_size))
    :replan(replan_call) =>
      (replan_call.id, memory_to_replan(session.school(replan_call.school) else return))
    :score(_) | :apply(_) | :try_changes(_) | :status(_) | :limit(_) | :close(_) => return
  }

  if not config.has_memory_for_growth(bytes) { fail protocol.short_of_memory(id) }
}

fn memory_to_parse(line_size: Size) -> Int { bytes_per_parsed_byte * line_size }

// This leaves out the search, which can be stopped by itself.
fn memory_to_replan(school: School) -> Int {
  copies_per_replan * (bytes_per_point * school.points.size + bytes_per_link * school.links.size)
}

// A line with no id isn't a call, however much memory there is.
fn refuse_as_full(line: [u8]) -> Refusal {
  protocol.short_of_memory(protocol.find_id(line) else return not_a_call())
}

// Finding the id only takes much memory in a line that couldn't be a call, such as one that's
// nested very deeply.
fn refuse_after_running_out(line: [u8]) -> Refusal {
  find_refusal(line) catch Stop(_) { not_a_call() }
}

fn find_refusal(line: [u8]) -> Refusal fails Stop { isolate(() => refuse_as_full(line)) }

fn not_a_call() -> Refusal {
  Refusal { id: none, code: :invalid, message: "a call must be JSON with an integer id" }
}

// Takes a step on a copy of the session, which is kept if the step succeeds. Returns the replies'
// lines, or none if memory ran out.
fn on_draft<E: Copy>(
  edit session: Session,
  step: concurrent fn(edit Session) -> List<Reply> fails E,
) -> Frozen<Text>? {
  (next, lines) = isolate(() => {
    var draft = copy session
    replies = step(edit draft)
    (draft, Frozen.of(protocol.lines(replies)))
  }) catch Stop(stop) {
    match stop {
      :short_of_memory => return none
      :canceled => fail listener.EndReason.draining  // Only a shutdown cancels a connection's task.
    }
  }

  session = next
  lines
}

// Runs `work` on this thread. If memory runs out, only `work` is stopped. It's tried again if other
// work held most of the memory, since that may be about to be stopped itself.
fn isolate<R: Copy + Owned, E: Copy>(work: concurrent fn() -> R fails E) -> R fails E | Stop {
  var retries = backoff.Backoff.new(max_attempts: 6, first_delay: 10ms)
  loop {
    return tasks.isolated(work) catch tasks.StopReport(report) {
      match report.reason {
        :memory => {
          if report.out_of_shared_memory and retries.wait() { continue }
          fail Stop.short_of_memory
        }
        :canceled | :shutdown => fail Stop.canceled
        :panic | :cpu => panic("a helper's work was stopped: {report}")
      }
    }
  }
}

// The rest of this file is only for the claims.

// Whether this session and text are what the call in this line gives, with no draft in between.
spec fn is_answered(line: [u8], before: Session, after: Session, text: Str) -> Bool {
  protocol.parse(line) returns call
    and after_call(before, call) returns (next, replies)
    and identical(after, next)
    and text == protocol.lines(replies)
}

spec fn is_recorded(outcome: Outcome, before: Session, after: Session, text: Str) -> Bool {
  (next, replies) = after_job(before, outcome)
  identical(after, next) and text == protocol.lines(replies)
}

fn after_call(take session: Session, call: Call) -> (Session, List<Reply>) fails Refusal {
  replies = session.answer(call)
  (session, replies)
}

fn after_job(take session: Session, outcome: Outcome) -> (Session, List<Reply>) {
  replies = session.finish_job(outcome)
  (session, replies)
}
