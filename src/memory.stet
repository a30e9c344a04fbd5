// Decides when the relay stops taking in more.
import runtime
import server/config

// From three quarters of the limit on, the runtime stops whichever task needs more, which may be a
// worker's. The difference leaves room to turn the records that have come into lines.
const max_percent_used = 60

// Most of a reply is held by its client's task, which `has_memory_for_growth` doesn't count.
pub fn is_short() -> Bool {
  if not config.has_memory_for_growth() { return true }
  limit = runtime.read(:memory_limit) else return false
  runtime.read(:memory) is some(used) and used > limit / 100 * max_percent_used
}
