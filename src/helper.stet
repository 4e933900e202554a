// Runs work that's slow or needs much memory, so that it can neither hold up nor end a connection.
import backoff
import cores
import tasks

pub type Stop = short_of_memory | canceled

// Runs `work` on a helper thread. If memory runs out, only `work` is stopped.
pub fn run<R: Copy + Owned, E: Copy>(work: pure fn() -> R fails E) -> R fails E | Stop {
  // With no deadline, only a cancel makes `compute` return none.
  isolate(() => cores.compute(work) else fail Stop.canceled)
}

// Runs `work` on this thread. If memory runs out, only `work` is stopped. It's tried again if other
// work held most of the memory, since that may be about to be stopped itself.
pub fn isolate<R: Copy + Owned, E: Copy>(work: concurrent fn() -> R fails E) -> R fails E | Stop {
  var retries = backoff.Backoff.new(max_attempts: 6, first_delay: 10ms)
  loop {
    return tasks.isolated(work) catch tasks.StopReport(report) {
      match report.reason {
        :memory => {
          if report.out_of_shared_memory and retries.wait() { continue }
          fail Stop.short_of_memory
        }
        :canceled | :shutdown => fail Stop.canceled
        :panic | :cpu => panic("a helper's work was stopped: {report}")
      }
    }
  }
}
