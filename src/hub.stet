// The state that all connections share: the workers that are here, the scans that they're
// answering, and the messages on their way between the workers' tasks and the queries' tasks.
//
// This file has the state, and each of its parts has the methods for one topic.
part hub/members, hub/queries, hub/scans, hub/releases, hub/shortage

import shared_state { KeyQueue, Queue, SharedState, Table, Tx, Visitor }
import tasks
import ./cover { Holding, WorkerId }
import ./directory { Directory, Entry }
import ./keys { Range }
import ./memory
import ./query { Command, Event, Scan }
import ./wire { Reply, ScanId }

// These two are derived by a worker's id. Its output is pending if it has lines to be sent, or
// releases to be checked.
pub const output_pending = tasks.Notify.new()
pub const worker_withdrawn = tasks.Notify.new()

// This one is derived by a query's id.
pub const event_queued = tasks.Notify.new()

pub const last_query_closed = tasks.Notify.new()

pub shared port Shared = SharedState<Hub>

pub type QueryId = Int

// A scan that closes before it's sent leaves no line behind. So nothing piles up for a worker that
// isn't reading, beyond the scans that queries are waiting for.
type Worker {
  ranges: Frozen<List<Range>>,            // These ascend and are apart.
  scans: Table<ScanId, Range> = Table(),  // all that are open
  unsent: KeyQueue<ScanId> = KeyQueue(),  // those that it has yet to be told of
  outbox: Queue<Text> = Queue(),          // the `more` and `cancel` lines for the others
  waiting_release: WaitingRelease? = none,
  is_withdrawn: Bool = false,  // It has no ranges, and is only here until its scans are closed.
}

// `credit` is how many more records the worker may send, which bounds the query's inbox.
type OpenScan { request: Scan, credit: Int }

type OpenQuery {
  question: Frozen<Text>,
  scans: Table<Int, OpenScan> = Table(),  // by slice
  inbox: Queue<Event> = Queue(),
  is_cut_short: Bool = false,
}

pub type Hub {
  workers: Table<WorkerId, Worker> = Table(),
  queries: Table<QueryId, OpenQuery> = Table(),
  directory: Directory = Directory(),  // the ranges of all of `workers`
  range_count: Int = 0,
  last_worker: WorkerId = 0,
  last_query: QueryId = 0,
}

fn Worker.visit_tables(edit self, edit visitor: Visitor) {
  @scans.visit(edit visitor)
  @unsent.visit(edit visitor)
  @outbox.visit(edit visitor)
}

fn OpenQuery.visit_tables(edit self, edit visitor: Visitor) {
  @scans.visit(edit visitor)
  @inbox.visit(edit visitor)
}

fn Hub.visit_tables(edit self, edit visitor: Visitor) {
  @workers.visit_with_rows(edit visitor, Worker.visit_tables)
  @queries.visit_with_rows(edit visitor, OpenQuery.visit_tables)
}

pub fn new() -> SharedState<Hub> { shared_state.new(Hub {}, Hub.visit_tables) }
