// Runs one connection's jobs on helper threads, so that the connection can go on answering calls.
import tasks
import ./job { Job, Outcome }
import ./memory

const worker_count = 4

pub shared port Workers = Bench {
  has_room,
  assign,
  next_job,
  deliver,
  has_outcome,
  next_outcome,
  changed,
}

// A job is `unsettled` from when it's assigned until its outcome is collected. So a client that
// stops reading its replies also stops its searches.
pub type Bench {
  jobs: Deque<Job> = Deque(),
  outcomes: Deque<Outcome> = Deque(),
  unsettled: Int = 0,
  notify: tasks.Notify,
}

pub fn Bench.new() -> Bench { Bench { notify: tasks.Notify.new() } }

// This is woken whenever a job or an outcome is added.
fn Bench.changed(self) -> tasks.Notify { @notify }

fn Bench.has_room(self) -> Bool { @unsettled < worker_count }

fn Bench.assign(edit self, take job: Job) {
  @unsettled += 1
  @jobs.push_back(job)
  @notify.wake_all()
}

fn Bench.next_job(edit self) -> Job? { @jobs.pop_front() }

fn Bench.deliver(edit self, take outcome: Outcome) {
  @outcomes.push_back(outcome)
  @notify.wake_all()
}

fn Bench.has_outcome(self) -> Bool { not @outcomes.is_empty() }

fn Bench.next_outcome(edit self) -> Outcome? {
  outcome = try @outcomes.pop_front()
  @unsettled -= 1
  outcome
}

// Works on the assigned jobs until it's canceled.
pub fn run() {
  tasks.each_index(worker_count, _ => {
    while Workers.changed().wait_for_item(() => Workers.next_job()) is :ok(job) {
      Workers.deliver(memory.run_job(job) else return)
    }
  })
}
