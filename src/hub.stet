// The state that all connections share: the workers that are here, the scans that they're
// answering, and the messages on their way between the workers' tasks and the queries' tasks.
import shared_state { KeyQueue, Queue, SharedState, Table, Tx, Visitor }
import tasks
import ./cover { Holding, WorkerId }
import ./directory { Directory, Entry }
import ./keys { Range }
import ./memory
import ./query { Command, Event, Scan }
import ./wire { Release, Reply, ScanId }

pub const max_ranges = 16_384  // of all workers together

// A change holds a copy of all that it edits, and when memory is short, the runtime stops a task
// that needs much. So a change only touches this many scans, however many are open.
pub const max_scans_per_change = 64

// A worker's task takes no more scans at a time once their lines have this many bytes.
const max_write_size = 32 << 10

// Each is derived by the id of a worker or of a query.
pub const line_queued = tasks.Notify.new()
pub const worker_removed = tasks.Notify.new()
pub const event_queued = tasks.Notify.new()

pub const last_query_closed = tasks.Notify.new()

pub shared port Shared = SharedState<Hub>

// Makes a change again and again until it returns true. This is for cleanups, which have nobody to
// finish for them, so it also outlasts any shortage of memory.
pub fn repeat_until_done(change: pure fn(edit Hub, edit Tx) -> Bool) {
  memory.retry_if_stopped(() => {
    while not shared_state.change(Shared, change) { _ = tasks.yield_now() }
  })
}

pub type QueryId = Int

// A scan that closes before it's sent leaves no line behind. So nothing piles up for a worker that
// isn't reading, beyond the scans that queries are waiting for.
type Worker {
  ranges: Frozen<List<Range>>,            // These ascend and are apart.
  scans: Table<ScanId, Range> = Table(),  // all that are open
  unsent: KeyQueue<ScanId> = KeyQueue(),  // those that it has yet to be told of
  outbox: Queue<Text> = Queue(),          // the `more` and `cancel` lines for the others
  drain: Drain? = none,
  has_left: Bool = false,  // It has no ranges, and is only here until its scans are closed.
}

// A release whose answer is waiting for this many open scans of its keys.
type Drain { range: Range, scan_count: Size }

// `credit` is how many more records the worker may send, which bounds the query's inbox.
type OpenScan { request: Scan, credit: Int }

type OpenQuery {
  question: Frozen<Text>,
  scans: Table<Int, OpenScan> = Table(),  // by slice
  inbox: Queue<Event> = Queue(),
  is_cut_short: Bool = false,
}

pub type Hub {
  workers: Table<WorkerId, Worker> = Table(),
  queries: Table<QueryId, OpenQuery> = Table(),
  directory: Directory = Directory(),  // the ranges of all of `workers`
  range_count: Int = 0,
  last_worker: WorkerId = 0,
  last_query: QueryId = 0,
}

fn Worker.visit_tables(edit self, edit visitor: Visitor) {
  @scans.visit(edit visitor)
  @unsent.visit(edit visitor)
  @outbox.visit(edit visitor)
}

fn OpenQuery.visit_tables(edit self, edit visitor: Visitor) {
  @scans.visit(edit visitor)
  @inbox.visit(edit visitor)
}

fn Hub.visit_tables(edit self, edit visitor: Visitor) {
  @workers.visit_with_rows(edit visitor, Worker.visit_tables)
  @queries.visit_with_rows(edit visitor, OpenQuery.visit_tables)
}

pub fn new() -> SharedState<Hub> { shared_state.new(Hub {}, Hub.visit_tables) }

// Returns none if the relay has no room for these ranges.
pub fn Hub.add_worker(edit self, announced: [Range]) -> WorkerId? {
  ranges = keys.coalesce(announced)
  if @range_count + ranges.size > max_ranges { return none }
  @range_count += ranges.size
  @last_worker += 1
  for range in ranges { @directory.add(Entry { worker: @last_worker, range }) }
  @workers.put(@last_worker, Worker { ranges: Frozen.of(ranges) })
  @last_worker
}

// Stops offering the worker, and tells some of the queries that were using it. Call it until it
// returns true. It's safe to repeat after that too, as a cleanup has to be.
pub fn Hub.remove_worker(edit self, edit tx: Tx, id: WorkerId) -> Bool {
  if not @workers.has(id) { return true }
  @withdraw(edit tx, id)
  for scan_id in keys_for_one_change(@workers.at(id).scans) {
    @close_scan(edit tx, scan_id)
    @post(edit tx, scan_id.query, Event { slice: scan_id.slice, worker: id, answer: :lost })
  }

  if @workers.at(id).scans.is_empty() { @workers.remove(id) }
  not @workers.has(id)
}

// Takes all of a worker's ranges, and has its task end the connection.
fn Hub.withdraw(edit self, edit tx: Tx, id: WorkerId) {
  if not @has_worker(id) { return }
  edit worker = @workers.at_to_edit(id)
  for range in worker.ranges.value { @directory.remove(Entry { worker: id, range }) }
  @range_count -= worker.ranges.size
  worker.ranges = Frozen.of([])
  worker.has_left = true
  tx.wake_all(worker_removed.derive(id))
}

spec fn Hub.holds(self, id: WorkerId, key: Int) -> Bool {
  @workers.get(id) is some(worker) and keys.in_any(worker.ranges.value, key)
}

// Stops offering the worker for these keys. Returns false if that would make too many ranges.
pub fn Hub.release(edit self, id: WorkerId, cut: Range) -> Bool {
  // It takes just these keys from just this worker, and a refusal takes none.
  claim every other: WorkerId {
    every key: Int {
      @holds(other, key)
        == ((old self).holds(other, key)
          and not (result and other == id and cut.from <= key < cut.to))
    }
  }

  // It's refused only if the ranges that would be left are over a limit.
  claim if (old @workers).get(id) is some(was) {
    count = keys.subtract(was.ranges.value, cut).size
    result == (count <= 256 and old @range_count - was.ranges.size + count <= 16_384)
  }

  edit worker = @workers.get_to_edit(id) else return false
  left = keys.subtract(worker.ranges.value, cut)
  range_count = @range_count - worker.ranges.size + left.size
  if left.size > wire.max_ranges_per_worker or range_count > max_ranges { return false }

  for held in worker.ranges.value.filter(range => range.overlaps(cut)) {
    @directory.remove(Entry { worker: id, range: held })
    for range in held.without([cut]) { @directory.add(Entry { worker: id, range }) }
  }

  worker.ranges = Frozen.of(left)
  @range_count = range_count
  true
}

pub fn Hub.has_worker(self, id: WorkerId) -> Bool {
  @workers.get(id) is some(worker) and not worker.has_left
}

// The workers that were here at one moment.
pub type Roster { workers: Table<WorkerId, Worker>, directory: Directory }

pub fn Hub.roster(self) -> Roster { Roster { workers: @workers, directory: @directory } }

pub fn Roster.holdings_in(self, wanted: Range) -> List<Holding> {
  @directory.overlapping(wanted).map(entry => {
    load = @workers.at(entry.worker).scans.size()
    Holding { worker: entry.worker, range: entry.range, load }
  })
}

// Removes and returns the next of the lines that a worker has yet to be sent.
pub fn Hub.take_lines(edit self, id: WorkerId) -> Text {
  var lines = ""
  if not @has_lines(id) { return lines }
  edit worker = @workers.at_to_edit(id)
  for _ in 0..max_scans_per_change { lines.add(worker.outbox.pop_front() else break) }

  for _ in 0..max_scans_per_change {
    if lines.size >= max_write_size { break }
    scan_id = worker.unsent.pop_front() else break
    query = @queries.at(scan_id.query)
    lines.add(wire.scan_line(scan_id, query.scans.at(scan_id.slice).request, query.question))
  }

  lines
}

pub fn Hub.has_lines(self, id: WorkerId) -> Bool {
  worker = @workers.get(id) else return false
  not worker.has_left and not (worker.unsent.is_empty() and worker.outbox.is_empty())
}

// Returns how many of a worker's next releases can be answered now.
//
// The worker deletes the records at `released`, and a scan would then pass over them as if there
// were none. So that line waits until no scan of those keys is open. No new one can start.
pub fn Hub.drain(edit self, id: WorkerId, releases: [Release]) -> Size {
  // No worker is told to delete a record that one of its open scans may have yet to send.
  claim result <= releases.size and every release in releases[..result] {
    release.is_refused or has_no_scan_of((old @workers).at(id), release.range)
  }

  if not @may_answer(id) { return 0 }
  for at, release in releases {
    if not release.is_refused and @workers.at(id).is_scanning(release.range) {
      @workers.at_to_edit(id).start_drain(release.range)
      return at
    }
  }

  releases.size
}

// The claims say this in their own words, so that a slip in `is_scanning` can't change them too.
spec fn has_no_scan_of(worker: Worker, cut: Range) -> Bool {
  every id: ScanId {
    if worker.scans.get(id) is some(range) { range.to <= cut.from or cut.to <= range.from }
  }
}

fn Worker.is_scanning(self, cut: Range) -> Bool {
  claim result == not has_no_scan_of(self, cut)

  @scans.any((_, range) => range.overlaps(cut))
}

fn Worker.start_drain(edit self, cut: Range) {
  // `Table.count` would make a list of them.
  var scan_count = 0
  @scans.each((_, range) => if range.overlaps(cut) { scan_count += 1 })
  @drain = Drain { range: cut, scan_count }
}

// No answer may overtake one that is waiting for scans, or the `cancel` of such a scan.
pub fn Hub.may_answer(self, id: WorkerId) -> Bool {
  worker = @workers.get(id) else return false
  not worker.has_left and worker.drain is none and worker.outbox.is_empty()
}

// Passes a worker's reply to its query. Returns false if it's a record that wasn't asked for. A
// reply to a scan that isn't open is dropped, since it may have crossed a `cancel`.
pub fn Hub.deliver(
  edit self,
  edit tx: Tx,
  worker: WorkerId,
  take reply: Reply,
  is_memory_short: Bool = false,
) -> Bool {
  Reply { id, answer } = take reply
  scan = @queries.get(id.query)?.scans.get(id.slice) else return true
  if scan.request.worker != worker { return true }

  if answer is :row(_) {
    if scan.credit == 0 { return false }
    if is_memory_short {
      @cancel_scan(edit tx, id)
      @cut_short(edit tx, id.query)
      return true
    }

    @queries.at_to_edit(id.query).scans.at_to_edit(id.slice).credit -= 1
  } else {
    @close_scan(edit tx, id)
  }

  @post(edit tx, id.query, Event { slice: id.slice, worker, answer })
  true
}

// Forgets the answers that a query hasn't taken, and any later ones. Its own task closes its scans.
// This mustn't leave the hub with more rows, since the library would then end the connection of the
// worker that called it.
fn Hub.cut_short(edit self, edit tx: Tx, id: QueryId) {
  edit query = @queries.at_to_edit(id)
  query.inbox = Queue()
  query.is_cut_short = true
  tx.wake_all(event_queued.derive(id))
}

// The query will get no more answers, and has to end with what it has.
pub fn Hub.is_cut_short(self, id: QueryId) -> Bool { @queries.at(id).is_cut_short }

pub fn Hub.open_query(edit self, question: Str) -> QueryId {
  @last_query += 1
  @queries.put(@last_query, OpenQuery { question: Frozen.of(copy question) })
  @last_query
}

// Cancels some of the scans that are still open. Call it until it returns true. It's safe to repeat
// after that too.
pub fn Hub.close_query(edit self, edit tx: Tx, id: QueryId) -> Bool {
  if not @queries.has(id) { return true }
  for slice in keys_for_one_change(@queries.at(id).scans) {
    @cancel_scan(edit tx, ScanId { query: id, slice })
  }

  if @queries.at(id).scans.is_empty() { @queries.remove(id) }
  if @queries.is_empty() { tx.wake_all(last_query_closed) }
  not @queries.has(id)
}

fn keys_for_one_change<K: Key + Copy + Owned, V: Copy + Owned>(scans: Table<K, V>) -> List<K> {
  var found = List<K>()
  _ = scans.any((key, _) => {
    found.push(key)
    found.size == max_scans_per_change
  })

  found
}

pub fn Hub.has_queries(self) -> Bool { not @queries.is_empty() }

pub fn Hub.take_events(edit self, id: QueryId) -> List<Event> {
  var events = List<Event>()
  edit inbox = @queries.at_to_edit(id).inbox
  while inbox.pop_front() is some(event) { events.push(event) }
  events
}

pub fn Hub.has_events(self, id: QueryId) -> Bool { not @queries.at(id).inbox.is_empty() }

pub fn Hub.carry_out(
  edit self,
  edit tx: Tx,
  id: QueryId,
  command: Command,
  is_memory_short: Bool = false,
) {
  // No answer is made up for a worker that's still here, since a query would give up on it.
  claim before Hub.post(_, _, _, event) { not (old self).has_worker(event.worker) }

  match command {
    :scan(_) if is_memory_short or @is_cut_short(id) => @cut_short(edit tx, id)
    :scan(scan) => @open_scan(edit tx, ScanId { query: id, slice: scan.slice }, scan)
    :more(slice, count) => @extend_scan(edit tx, ScanId { query: id, slice }, count)
    :cancel(slice) => @cancel_scan(edit tx, ScanId { query: id, slice })
    :expel(worker) => @withdraw(edit tx, worker)
  }
}

fn Hub.open_scan(edit self, edit tx: Tx, id: ScanId, scan: Scan) {
  if not @has_worker(scan.worker) {
    return @post(edit tx, id.query, Event { slice: id.slice, worker: scan.worker, answer: :lost })
  }

  @queries.at_to_edit(id.query).scans.put(id.slice, OpenScan { request: scan, credit: scan.count })
  edit worker = @workers.at_to_edit(scan.worker)
  worker.scans.put(id, scan.range)
  worker.unsent.push_back(id)
  tx.wake_all(line_queued.derive(scan.worker))
}

// If the scan has just closed, the query's inbox already says why.
fn Hub.extend_scan(edit self, edit tx: Tx, id: ScanId, count: Int) {
  edit scan = @queries.at_to_edit(id.query).scans.get_to_edit(id.slice) else return
  scan.credit += count
  worker = scan.request.worker
  @tell(edit tx, worker, wire.more_line(id, count))
}

fn Hub.cancel_scan(edit self, edit tx: Tx, id: ScanId) {
  worker = @queries.at(id.query).scans.get(id.slice)?.request.worker else return
  if not @workers.at(worker).unsent.has(id) { @tell(edit tx, worker, wire.cancel_line(id)) }
  @close_scan(edit tx, id)
}

fn Hub.close_scan(edit self, edit tx: Tx, id: ScanId) {
  edit scans = @queries.at_to_edit(id.query).scans
  scan = scans.at(id.slice).request
  edit worker = @workers.at_to_edit(scan.worker)
  if edit worker.drain is some(drain) and drain.range.overlaps(scan.range) {
    drain.scan_count -= 1
    if drain.scan_count == 0 {
      worker.drain = none
      tx.wake_all(line_queued.derive(scan.worker))
    }
  }

  worker.scans.remove(id)
  worker.unsent.remove(id)
  scans.remove(id.slice)
}

fn Hub.tell(edit self, edit tx: Tx, worker: WorkerId, take line: Text) {
  @workers.at_to_edit(worker).outbox.push_back(line)
  tx.wake_all(line_queued.derive(worker))
}

fn Hub.post(edit self, edit tx: Tx, id: QueryId, take event: Event) {
  if @is_cut_short(id) { return }
  @queries.at_to_edit(id).inbox.push_back(event)
  tx.wake_all(event_queued.derive(id))
}
