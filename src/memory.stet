// Decides when the relay stops taking in more.
import runtime
import tasks
import server/config

// From three quarters of the limit on, the runtime stops whichever task needs more, which may be a
// worker's. The difference leaves room to turn the records that have come into lines.
const max_percent_for_queries = 60

// This is higher, so that waiting queries can't shut out the worker that would answer them.
const max_percent_for_workers = 70

const retry_delay = 10ms

// Whether queries have to give way.
pub fn is_short() -> Bool { is_over(max_percent_for_queries) }

pub fn has_room_for_worker() -> Bool { not is_over(max_percent_for_workers) }

// Most of a reply is held by its client's task, which `has_memory_for_growth` doesn't count.
fn is_over(percent: Int) -> Bool {
  if not config.has_memory_for_growth() { return true }
  limit = runtime.read(:memory_limit) else return false
  runtime.read(:memory) is some(used) and used > limit / 100 * percent
}

// Runs `work`, and starts it again whenever the runtime stops it for lack of memory.
pub fn retry_if_stopped(work: concurrent fn()) {
  loop {
    return tasks.isolated(work) catch tasks.StopReport(report) {
      if report.reason is not :memory or tasks.sleep(retry_delay) is not :woke { return }
      continue
    }
  }
}
