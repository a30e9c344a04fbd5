// Workers that give up keys.
part of hub

// A release whose answer is waiting for this many open scans of its keys.
type Drain { range: Range, scan_count: Size }

spec fn Hub.holds(self, id: WorkerId, key: Int) -> Bool {
  @workers.get(id) is some(worker) and keys.in_any(worker.ranges.value, key)
}

// Stops offering the worker for these keys. Returns false if that would make too many ranges.
pub fn Hub.release(edit self, id: WorkerId, cut: Range) -> Bool {
  // It takes just these keys from just this worker, and a refusal takes none.
  claim every other: WorkerId {
    every key: Int {
      @holds(other, key)
        == ((old self).holds(other, key)
          and not (result and other == id and cut.from <= key < cut.to))
    }
  }

  // It's refused only if the ranges that would be left are over a limit.
  claim if (old @workers).get(id) is some(was) {
    count = keys.subtract(was.ranges.value, cut).size
    result == (count <= 256 and old @range_count - was.ranges.size + count <= 16_384)
  }

  edit worker = @workers.get_to_edit(id) else return false
  left = keys.subtract(worker.ranges.value, cut)
  range_count = @range_count - worker.ranges.size + left.size
  if left.size > wire.max_ranges_per_worker or range_count > max_ranges { return false }

  for held in worker.ranges.value.filter(range => range.overlaps(cut)) {
    @directory.remove(Entry { worker: id, range: held })
    for range in held.without([cut]) { @directory.add(Entry { worker: id, range }) }
  }

  worker.ranges = Frozen.of(left)
  @range_count = range_count
  true
}

// Returns how many of a worker's next releases can be answered now.
//
// The worker deletes the records at `released`, and a scan would then pass over them as if there
// were none. So that line waits until no scan of those keys is open. No new one can start.
pub fn Hub.drain(edit self, id: WorkerId, releases: [Release]) -> Size {
  // No worker is told to delete a record that one of its open scans may have yet to send.
  claim result <= releases.size and every release in releases[..result] {
    release.is_refused or has_no_scan_of((old @workers).at(id), release.range)
  }

  if not @may_answer(id) { return 0 }
  for at, release in releases {
    if not release.is_refused and @workers.at(id).is_scanning(release.range) {
      @workers.at_to_edit(id).start_drain(release.range)
      return at
    }
  }

  releases.size
}

// The claims say this in their own words, so that a slip in `is_scanning` can't change them too.
spec fn has_no_scan_of(worker: Worker, cut: Range) -> Bool {
  every id: ScanId {
    if worker.scans.get(id) is some(range) { range.to <= cut.from or cut.to <= range.from }
  }
}

fn Worker.is_scanning(self, cut: Range) -> Bool {
  claim result == not has_no_scan_of(self, cut)

  @scans.any((_, range) => range.overlaps(cut))
}

fn Worker.start_drain(edit self, cut: Range) {
  // `Table.count` would make a list of them.
  var scan_count = 0
  @scans.each((_, range) => if range.overlaps(cut) { scan_count += 1 })
  @drain = Drain { range: cut, scan_count }
}

// No answer may overtake one that is waiting for scans, or the `cancel` of such a scan.
pub fn Hub.may_answer(self, id: WorkerId) -> Bool {
  worker = @workers.get(id) else return false
  not worker.has_left and worker.drain is none and worker.outbox.is_empty()
}
