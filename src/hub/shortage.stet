// How the hub gets by while memory is short. src/memory.stet decides when that is.
part of hub

// A change holds a copy of all that it edits, and when memory is short, the runtime stops a task
// that needs much. So a change only touches this many scans, however many are open.
pub const max_scans_per_change = 64

fn keys_for_one_change<K: Key + Copy + Owned, V: Copy + Owned>(scans: Table<K, V>) -> List<K> {
  var found = List<K>()
  _ = scans.any((key, _) => {
    found.push(key)
    found.size == max_scans_per_change
  })

  found
}

// Makes a change again and again until it returns true. This is for cleanups, which have nobody to
// finish for them, so it also outlasts any shortage of memory.
pub fn repeat_until_done(change: pure fn(edit Hub, edit Tx) -> Bool) {
  memory.retry_if_stopped(() => {
    while not shared_state.change(Shared, change) { _ = tasks.yield_now() }
  })
}

// Forgets the answers that a query hasn't taken, and any later ones. Its own task closes its scans.
// This mustn't leave the hub with more rows, since the library would then end the connection of the
// worker that called it.
fn Hub.cut_short(edit self, edit tx: Tx, id: QueryId) {
  edit query = @queries.at_to_edit(id)
  query.inbox = Queue()
  query.is_cut_short = true
  tx.wake_all(event_queued.derive(id))
}

// The query will get no more answers, and has to end with what it has.
pub fn Hub.is_cut_short(self, id: QueryId) -> Bool { @queries.at(id).is_cut_short }
