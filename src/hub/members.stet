// Workers that join and leave, and who holds which keys.
//
// A worker leaves in two stages. It's withdrawn at once, when its connection ends or a query expels
// it. It's removed when its own task has closed all of its scans.
part of hub

pub const max_ranges = 16_384  // of all workers together

// Returns none if the relay has no room for these ranges.
pub fn Hub.add_worker(edit self, announced: [Range]) -> WorkerId? {
  ranges = keys.coalesce(announced)
  if @range_count + ranges.size > max_ranges { return none }
  @range_count += ranges.size
  @last_worker += 1
  for range in ranges { @directory.add(Entry { worker: @last_worker, range }) }
  @workers.put(@last_worker, Worker { ranges: Frozen.of(ranges) })
  @last_worker
}

// Withdraws the worker, and tells some of the queries that were using it. Call it until it returns
// true. It's safe to repeat after that too, as a cleanup has to be.
pub fn Hub.remove_worker(edit self, edit tx: Tx, id: WorkerId) -> Bool {
  if not @workers.has(id) { return true }
  @withdraw(edit tx, id)
  for scan_id in keys_for_one_change(@workers.at(id).scans) {
    @close_scan(edit tx, scan_id)
    @post(edit tx, scan_id.query, Event { slice: scan_id.slice, worker: id, answer: :lost })
  }

  if @workers.at(id).scans.is_empty() { @workers.remove(id) }
  not @workers.has(id)
}

// Takes all of a worker's ranges, and has its task end the connection.
fn Hub.withdraw(edit self, edit tx: Tx, id: WorkerId) {
  if not @has_worker(id) { return }
  edit worker = @workers.at_to_edit(id)
  for range in worker.ranges.value { @directory.remove(Entry { worker: id, range }) }
  @range_count -= worker.ranges.size
  worker.ranges = Frozen.of([])
  worker.is_withdrawn = true
  tx.wake_all(worker_withdrawn.derive(id))
}

// Whether it has joined, and hasn't been withdrawn.
pub fn Hub.has_worker(self, id: WorkerId) -> Bool {
  @workers.get(id) is some(worker) and not worker.is_withdrawn
}

// The workers that were here at one moment.
pub type Roster { workers: Table<WorkerId, Worker>, directory: Directory }

pub fn Hub.roster(self) -> Roster { Roster { workers: @workers, directory: @directory } }

pub fn Roster.holdings_in(self, wanted: Range) -> List<Holding> {
  @directory.overlapping(wanted).map(entry => {
    load = @workers.at(entry.worker).scans.size()
    Holding { worker: entry.worker, range: entry.range, load }
  })
}
