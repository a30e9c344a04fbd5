// Queries that open and close, the commands that they give and the events that they are sent.
part of hub

pub fn Hub.open_query(edit self, question: Str) -> QueryId {
  @last_query += 1
  @queries.put(@last_query, OpenQuery { question: Frozen.of(copy question) })
  @last_query
}

// Cancels some of the scans that are still open. Call it until it returns true. It's safe to repeat
// after that too.
pub fn Hub.close_query(edit self, edit tx: Tx, id: QueryId) -> Bool {
  if not @queries.has(id) { return true }
  for slice in keys_for_one_change(@queries.at(id).scans) {
    @cancel_scan(edit tx, ScanId { query: id, slice })
  }

  if @queries.at(id).scans.is_empty() { @queries.remove(id) }
  if @queries.is_empty() { tx.wake_all(last_query_closed) }
  not @queries.has(id)
}

pub fn Hub.has_queries(self) -> Bool { not @queries.is_empty() }

pub fn Hub.carry_out(
  edit self,
  edit tx: Tx,
  id: QueryId,
  command: Command,
  is_memory_short: Bool = false,
) {
  // No answer is made up for a worker that's still here, since a query would give up on it.
  claim before Hub.post(_, _, _, event) { not (old self).has_worker(event.worker) }

  match command {
    :scan(_) if is_memory_short or @is_cut_short(id) => @cut_short(edit tx, id)
    :scan(scan) => @open_scan(edit tx, ScanId { query: id, slice: scan.slice }, scan)
    :more(slice, count) => @extend_scan(edit tx, ScanId { query: id, slice }, count)
    :cancel(slice) => @cancel_scan(edit tx, ScanId { query: id, slice })
    :expel(worker) => @withdraw(edit tx, worker)
  }
}

fn Hub.post(edit self, edit tx: Tx, id: QueryId, take event: Event) {
  if @is_cut_short(id) { return }
  @queries.at_to_edit(id).inbox.push_back(event)
  tx.wake_all(event_queued.derive(id))
}

pub fn Hub.has_events(self, id: QueryId) -> Bool { not @queries.at(id).inbox.is_empty() }

pub fn Hub.take_events(edit self, id: QueryId) -> List<Event> {
  var events = List<Event>()
  edit inbox = @queries.at_to_edit(id).inbox
  while inbox.pop_front() is some(event) { events.push(event) }
  events
}
