// How the hub gets by while memory is short. src/memory.stet decides when that is.
part of hub

// A change holds a copy of all that it edits, and when memory is short, the runtime stops a task
// that needs much. So a change only touches this many scans, however many are open.
pub const max_scans_per_change = 64

fn keys_for_one_change<K: Key + Copy + Owned, V: Copy + Owned>(scans: Table<K, V>) -> List<K> {
  var found = List<K>()
  _ = scans.any((key, _) => {
    found.push(key)
    found.size == max_scans_per_change
  })

  found
}

// Makes a change again and again until it returns true. This is for cleanups, which have nobody to
// finish for them, so it also outlasts any shortage of memory.
pub fn repeat_until_done(change: pure fn(edit Hub, edit Tx) -> Bool) {
  memory.retry_if_stopped(() => {
    while not shared_state.change(Shared, change) { _ = tasks.yield_now() }
  })
}

// A query gives way when it needs another scan or gets another record. Its inbox is emptied and
// takes nothing more, since an `end` after a dropped record would make those keys count as covered.
// Its own task then ends the reply, and closes its scans.
//
// A worker's task calls this too. When memory has all but run out, `shared_state` panics in a
// change that leaves more entries in the hub's tables and queues, which would cost that worker its
// connection. So the query is told by a flag, and not by an event.
fn Hub.cut_short(edit self, edit tx: Tx, id: QueryId) {
  edit query = @queries.at_to_edit(id)
  query.inbox = Queue()
  query.is_cut_short = true
  tx.wake_all(event_queued.derive(id))
}

// The worker has sent a record that there's no room for.
fn Hub.drop_record(edit self, edit tx: Tx, id: ScanId) {
  @cancel_scan(edit tx, id)
  @cut_short(edit tx, id.query)
}

// The query will get no more answers, and has to end with what it has.
pub fn Hub.is_cut_short(self, id: QueryId) -> Bool { @queries.at(id).is_cut_short }
