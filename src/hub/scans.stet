// A scan from its opening to its close: the lines that its worker is sent, and the replies.
part of hub

// A worker's task takes no more scans at a time once their lines have this many bytes.
const max_write_size = 32 << 10

fn Hub.open_scan(edit self, edit tx: Tx, id: ScanId, scan: Scan) {
  if not @has_worker(scan.worker) {
    return @post(edit tx, id.query, Event { slice: id.slice, worker: scan.worker, answer: :lost })
  }

  @queries.at_to_edit(id.query).scans.put(id.slice, OpenScan { request: scan, credit: scan.count })
  edit worker = @workers.at_to_edit(scan.worker)
  worker.scans.put(id, scan.range)
  worker.unsent.push_back(id)
  tx.wake_all(output_pending.derive(scan.worker))
}

// If the scan has just closed, the query's inbox already says why.
fn Hub.extend_scan(edit self, edit tx: Tx, id: ScanId, count: Int) {
  edit scan = @queries.at_to_edit(id.query).scans.get_to_edit(id.slice) else return
  scan.credit += count
  worker = scan.request.worker
  @tell(edit tx, worker, wire.more_line(id, count))
}

fn Hub.cancel_scan(edit self, edit tx: Tx, id: ScanId) {
  worker = @queries.at(id.query).scans.get(id.slice)?.request.worker else return
  if not @workers.at(worker).unsent.has(id) { @tell(edit tx, worker, wire.cancel_line(id)) }
  @close_scan(edit tx, id)
}

fn Hub.close_scan(edit self, edit tx: Tx, id: ScanId) {
  edit scans = @queries.at_to_edit(id.query).scans
  scan = scans.at(id.slice).request
  edit worker = @workers.at_to_edit(scan.worker)
  if worker.count_down_release(scan.range) { tx.wake_all(output_pending.derive(scan.worker)) }
  worker.scans.remove(id)
  worker.unsent.remove(id)
  scans.remove(id.slice)
}

fn Hub.tell(edit self, edit tx: Tx, worker: WorkerId, take line: Text) {
  @workers.at_to_edit(worker).outbox.push_back(line)
  tx.wake_all(output_pending.derive(worker))
}

pub fn Hub.has_lines(self, id: WorkerId) -> Bool {
  worker = @workers.get(id) else return false
  not worker.is_withdrawn and not (worker.unsent.is_empty() and worker.outbox.is_empty())
}

// Removes and returns the next of the lines that a worker has yet to be sent.
pub fn Hub.take_lines(edit self, id: WorkerId) -> Text {
  var lines = ""
  if not @has_lines(id) { return lines }
  edit worker = @workers.at_to_edit(id)
  for _ in 0..max_scans_per_change { lines.add(worker.outbox.pop_front() else break) }

  for _ in 0..max_scans_per_change {
    if lines.size >= max_write_size { break }
    scan_id = worker.unsent.pop_front() else break
    query = @queries.at(scan_id.query)
    lines.add(wire.scan_line(scan_id, query.scans.at(scan_id.slice).request, query.question))
  }

  lines
}

// Passes a worker's reply to its query. Returns false if it's a record that wasn't asked for. A
// reply to a scan that isn't open is dropped, since it may have crossed a `cancel`.
pub fn Hub.deliver(
  edit self,
  edit tx: Tx,
  worker: WorkerId,
  take reply: Reply,
  is_memory_short: Bool = false,
) -> Bool {
  Reply { id, answer } = take reply
  scan = @queries.get(id.query)?.scans.get(id.slice) else return true
  if scan.request.worker != worker { return true }

  if answer is :row(_) {
    if scan.credit == 0 { return false }
    if is_memory_short {
      @drop_record(edit tx, id)
      return true
    }

    @queries.at_to_edit(id.query).scans.at_to_edit(id.slice).credit -= 1
  } else {
    @close_scan(edit tx, id)
  }

  @post(edit tx, id.query, Event { slice: id.slice, worker, answer })
  true
}
