// A release, from the moment that it's read to its answer. The sections are in that order.
//
// The worker deletes the records at `released`, and a scan would then pass over them as if there
// were none. So that line waits until no scan of those keys is open. No new one can start, since
// the keys are taken from the worker at once.
part of hub

// 1. The task that reads the worker's lines decides each release.

// A worker's request to give up keys, and how it was decided.
pub data Release { range: Range, is_refused: Bool }

pub fn Hub.decide_release(edit self, id: WorkerId, range: Range) -> Release {
  Release { range, is_refused: not @release(id, range) }
}

spec fn Hub.holds(self, id: WorkerId, key: Int) -> Bool {
  @workers.get(id) is some(worker) and keys.in_any(worker.ranges.value, key)
}

// Stops offering the worker for these keys. Returns false if that would make too many ranges.
fn Hub.release(edit self, id: WorkerId, cut: Range) -> Bool {
  // It takes just these keys from just this worker, and a refusal takes none.
  claim every other: WorkerId {
    every key: Int {
      @holds(other, key)
        == ((old self).holds(other, key)
          and not (result and other == id and cut.from <= key < cut.to))
    }
  }

  // It's refused only if the ranges that would be left are over a limit.
  claim if (old @workers).get(id) is some(was) {
    count = keys.subtract(was.ranges.value, cut).size
    result == (count <= 256 and old @range_count - was.ranges.size + count <= 16_384)
  }

  edit worker = @workers.get_to_edit(id) else return false
  left = keys.subtract(worker.ranges.value, cut)
  range_count = @range_count - worker.ranges.size + left.size
  if left.size > wire.max_ranges_per_worker or range_count > max_ranges { return false }

  for held in worker.ranges.value.filter(range => range.overlaps(cut)) {
    @directory.remove(Entry { worker: id, range: held })
    for range in held.without([cut]) { @directory.add(Entry { worker: id, range }) }
  }

  worker.ranges = Frozen.of(left)
  @range_count = range_count
  true
}

// 2. It adds the release to the worker's backlog. That's kept with the connection and not in `Hub`,
// so that however many pile up, they use only that connection's memory.

const max_answers_at_once = 256

pub shared port Unanswered = Backlog { add, is_empty, first_few, remove_first }

pub data Backlog { worker: WorkerId, releases: Deque<Release> = Deque() }

fn Backlog.add(edit self, release: Release) {
  @releases.push_back(release)
  output_pending.derive(@worker).wake_all()
}

fn Backlog.is_empty(self) -> Bool { @releases.is_empty() }

fn Backlog.first_few(self) -> List<Release> {
  List.filled_by(min(@releases.size, max_answers_at_once), at => @releases[at])
}

fn Backlog.remove_first(edit self, count: Size) {
  for _ in 0..count { @releases.pop_front() }
}

// 3. The task that writes to the worker checks the backlog, and answers what it can.

// Whether `take_release_answers` would get any further, by answering a release or by finding that
// it has to wait.
pub fn has_releases_to_check(id: WorkerId) -> Bool {
  not Unanswered.is_empty() and shared_state.read(Shared, hub => hub.may_answer(id))
}

// Removes the next releases that needn't wait, and returns the lines that answer them.
pub fn take_release_answers(id: WorkerId) -> Text {
  next = Unanswered.first_few()
  count = shared_state.change(Shared, (hub, _) => hub.answer_or_wait(id, next))
  Unanswered.remove_first(count)
  next[..count].map(release => wire.release_line(release.range, release.is_refused)).join("")
}

// No answer may overtake one that is waiting for scans, or the `cancel` of such a scan.
fn Hub.may_answer(self, id: WorkerId) -> Bool {
  worker = @workers.get(id) else return false
  not worker.is_withdrawn and worker.waiting_release is none and worker.outbox.is_empty()
}

// Returns how many of these releases are to be answered now. If it stops at one that has open
// scans, it starts that one's wait.
fn Hub.answer_or_wait(edit self, id: WorkerId, releases: [Release]) -> Size {
  // No worker is told to delete a record that one of its open scans may have yet to send.
  claim result <= releases.size and every release in releases[..result] {
    release.is_refused or has_no_scan_of((old @workers).at(id), release.range)
  }

  if not @may_answer(id) { return 0 }
  for at, release in releases {
    if not release.is_refused and @workers.at(id).is_scanning(release.range) {
      @workers.at_to_edit(id).wait_for_scans(release.range)
      return at
    }
  }

  releases.size
}

// The claims say this in their own words, so that a slip in `is_scanning` can't change them too.
spec fn has_no_scan_of(worker: Worker, cut: Range) -> Bool {
  every id: ScanId {
    if worker.scans.get(id) is some(range) { range.to <= cut.from or cut.to <= range.from }
  }
}

fn Worker.is_scanning(self, cut: Range) -> Bool {
  claim result == not has_no_scan_of(self, cut)

  @scans.any((_, range) => range.overlaps(cut))
}

// 4. A release that has to wait counts its scans down as they close, and is then checked again.

type WaitingRelease { range: Range, scan_count: Size }

fn Worker.wait_for_scans(edit self, cut: Range) {
  // `Table.count` would make a list of them.
  var scan_count = 0
  @scans.each((_, range) => if range.overlaps(cut) { scan_count += 1 })
  @waiting_release = WaitingRelease { range: cut, scan_count }
}

// A scan of these keys has closed. Returns whether that ended a release's wait.
fn Worker.count_down_release(edit self, scanned: Range) -> Bool {
  if edit @waiting_release is some(waiting) and waiting.range.overlaps(scanned) {
    waiting.scan_count -= 1
    if waiting.scan_count == 0 {
      @waiting_release = none
      return true
    }
  }

  false
}
