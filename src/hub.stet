// The state that all connections share: the workers that are here, and what they hold.
import shared_state { SharedState, Table, Visitor }
import ./cover { WorkerId }
import ./keys { Range }

pub const max_ranges = 16_384  // of all workers together

pub shared port Shared = SharedState<Hub>

type Worker { ranges: Frozen<List<Range>> }

pub type Hub { workers: Table<WorkerId, Worker> = Table(), range_count: Int = 0, last_id: Int = 0 }

fn Hub.visit_tables(edit self, edit visitor: Visitor) { @workers.visit(edit visitor) }

pub fn new() -> SharedState<Hub> { shared_state.new(Hub {}, Hub.visit_tables) }

// Returns none if the relay has no room for these ranges.
pub fn Hub.add_worker(edit self, ranges: [Range]) -> WorkerId? {
  if @range_count + ranges.size > max_ranges { return none }
  @range_count += ranges.size
  @last_id += 1
  @workers.put(@last_id, Worker { ranges: Frozen.of(copy ranges) })
  @last_id
}

// This is safe to repeat, as a cleanup has to be.
pub fn Hub.remove_worker(edit self, id: WorkerId) {
  worker = @workers.get(id) else return
  @range_count -= worker.ranges.size
  @workers.remove(id)
}
