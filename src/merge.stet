// Merges the streams of one query's slices, and knows which keys went unanswered.
//
// A record is released once every open slice has got at least as far as that record, since none of
// them can then give an earlier one. This module knows nothing of workers or time.
import ./keys { Key, Range, are_apart, in_any }
import ./record { Progress, Rank, Record, is_behind }
import ./stretch { Stretch, has_place, is_due, is_unfinished }

// A slice is `ended` when all of its records have come, and `abandoned` when the rest never will.
// One on `standby` is ready to take keys over from another. It's `retired` if it won't be needed,
// and so is a slice that has handed all of its keys over.
pub type Status = open | ended | abandoned | standby | retired

pub data Slice {
  range: Range,
  place: Progress = none,  // where its keys were when the reply began
  progress: Progress = none,
  status: Status = :open,
  is_faulty: Bool = false,  // It was abandoned for a misplaced record.
}

pub fn Slice.new(stretch: Stretch) -> Slice {
  Slice { range: stretch.range, place: stretch.place, progress: stretch.place }
}

// Whether the reply relies on this slice for the keys in its range.
pub fn Slice.is_in_force(self) -> Bool { @status is :open | :ended | :abandoned }

fn Slice.is_drained(self, merged: Progress) -> Bool {
  @status is :open and (@progress == merged or @progress == @place)
}

// A record that has been received but not yet released, and the slice that gave it.
type Pending { record: Record, slice: Int }

pub type Merge {
  pub readonly stretches: List<Stretch>,
  pub readonly limit: Size,
  pub readonly slices: List<Slice>,
  pending: Heap<Pending> = Heap(),
  progress: Progress = none,  // the last record to leave `pending`
  drained: Set<Int>,          // the open slices that have nothing in `pending`
  released_keys: Set<Key> = Set(),
  pub readonly received: ProofOnly<List<Record>> = proof_only([]),
  pub readonly released: ProofOnly<List<Record>> = proof_only([]),
}
  // What's released is in order, has no key twice, and is within the stretches and the limit.
  claim are_in_order(@released), have_distinct_keys(@released)
  claim every record in @released { is_unfinished(@stretches, record.rank.key) }
  claim @released.size == @released_keys.size <= @limit

  // Each record comes after its key's place, which is the place of its slice.
  claim every record in @received { is_due(@stretches, record.rank) }
  claim every slice in @slices {
    every start in @stretches {
      if slice.is_in_force() and slice.range.overlaps(start.range) { slice.place == start.place }
    }
  }

  // No record is made up, and none is lost unless another with its key was released.
  claim every record in @released { @received.has(record) }
  claim every item in @pending.items() { @received.has(item.record) }
  claim every record in @received {
    (any item in @pending.items() { item.record == record })
      or any sent in @released { sent.rank.key == record.rank.key }
  }
  claim every key in @released_keys {
    any sent in @released { sent.rank.key == key }
  }

  // Each key of the stretches is in exactly one slice that's in force.
  claim every key: Int {
    is_unfinished(@stretches, key)
      == any slice in @slices { slice.is_in_force() and slice.range.has(key) }
  }
  claim are_disjoint(@slices)
  claim every slice in @slices {
    if slice.is_faulty { slice.status is :abandoned }
  }

  // A slice has got as far as all of its records, so a retry or a page from there repeats none.
  claim every slice in @slices {
    every record in @received {
      if slice.is_in_force() and slice.range.has(record.rank.key) {
        not is_behind(slice.progress, record.rank)
      }
    }
  }

  // Only `end` ends a slice, and the stretches and the limit never change.
  claim every method except [end] { ends_none(old @slices, @slices) }
  claim every method { @stretches == old @stretches and @limit == old @limit }

  // Whatever is released later comes after all that was released so far.
  claim every record in @released {
    @released_keys.has(record.rank.key) and not is_behind(@progress, record.rank)
  }
  claim if @released.size == @limit { @progress == @released.last()?.rank }
  claim is_heap(@pending.items(), comes_first)
  claim every item in @pending.items() {
    is_unfinished(@stretches, item.record.rank.key) and not is_behind(item.record.rank, @progress)
  }
  claim every slice in @slices {
    if slice.status is :open { not is_behind(slice.progress, @progress) }
  }

  // An open slice is drained until it gives a record, and again once its latest leaves `pending`.
  claim every slice in @slices { not is_behind(slice.progress, slice.place) }
  claim every index: Int {
    @drained.has(index) == (@slices.get(index) is some(slice) and slice.is_drained(@progress))
  }
  claim every index, slice in @slices {
    if slice.status is :open and not slice.is_drained(@progress) {
      has_latest_pending(slice, index, @pending.items())
    }
  }

spec fn has_latest_pending(slice: Slice, index: Int, pending: [Pending]) -> Bool {
  slice.progress is some(latest)
    and slice.range.has(latest.key)
    and (any item in pending { item.record.rank == latest })
    and every item in pending {
      if item.record.rank == latest { item.slice == index }
    }
}

spec fn are_in_order(records: [Record]) -> Bool {
  every i in 1..records.size {
    (a, b) = (records[i - 1].rank, records[i].rank)
    a.score > b.score or (a.score == b.score and a.key < b.key)
  }
}

spec fn have_distinct_keys(records: [Record]) -> Bool {
  every i in 0..records.size {
    every j in 0..i { records[i].rank.key != records[j].rank.key }
  }
}

spec fn are_disjoint(slices: [Slice]) -> Bool {
  every i in 0..slices.size {
    every j in 0..i {
      if slices[i].is_in_force() and slices[j].is_in_force() {
        slices[i].range.to <= slices[j].range.from or slices[j].range.to <= slices[i].range.from
      }
    }
  }
}

spec fn ends_none(before: [Slice], after: [Slice]) -> Bool {
  every slice in after {
    if slice.status is :ended { before.has(slice) }
  }
}

// Nothing has been released in between.
pub spec fn Merge.has_same_reply(self, other: Merge) -> Bool {
  @stretches == other.stretches
    and @limit == other.limit
    and @released == other.released
    and @released_keys.size == other.released_keys.size
    and @progress == other.progress
}

// The slice has ended, or has got as far as this record.
pub spec fn Slice.has_passed(self, record: Record) -> Bool {
  @is_in_force()
    and @range.has(record.rank.key)
    and (@status is :ended or not is_behind(@progress, record.rank))
}

// If a worker has this record, the reply may lack it and still count its key as covered.
pub spec fn Merge.has_skipped(self, record: Record) -> Bool {
  not @received.has(record) and any slice in @slices { slice.has_passed(record) }
}

// Slices may have been split, handed over or abandoned, but none has ended or got any further.
pub spec fn Merge.has_learned_nothing_since(self, before: Merge) -> Bool {
  @received == before.received
    and (every index, slice in before.slices {
      if slice.status is :ended { @slices.get(index) == slice }
    })
    and (every index, slice in @slices {
      if slice.status is :ended { before.slices.get(index) == slice }
    })
    and every record: Record {
      if @has_skipped(record) { before.has_skipped(record) }
    }
}

fn comes_first(a: Pending, b: Pending) -> Bool { a.record.rank.precedes(b.record.rank) }

// Starts with a slice for each stretch.
pub fn Merge.new(stretches: [Stretch], limit: Size) -> Merge {
  proved require stretch.ascend(stretches)
  claim result.stretches == stretches and result.limit == limit
  claim result.slices == stretches.map(each => Slice(each))
  claim result.received.is_empty() and result.released.is_empty()
  claim every record: Record {
    if is_due(stretches, record.rank) { not result.has_skipped(record) }
  }

  slices = stretches.map(each => Slice(each))
  Merge { stretches, limit, slices, drained: Set.of(List.filled_by(slices.size, index => index)) }
}

// How many more records the reply may have.
pub fn Merge.room(self) -> Int {
  claim result == @limit - @released.size

  @limit - @released_keys.size
}

// Moves a slice's keys from `at` on into a new slice, and returns its index. Both go on from where
// the old one had got to, and it can't have any records pending.
pub fn Merge.split(edit self, index: Int, at: Key) -> Int {
  require 0 <= index < @slices.size, @slices[index].range.from < at < @slices[index].range.to
  require @is_waiting_for(index)

  spec was = (old @slices)[index]
  claim result == old @slices.size
  claim @slices
    == (old @slices).with_item_at(index, Slice {
      ..was,
      range: Range { from: was.range.from, to: at },
    }) + [Slice { ..was, range: Range { from: at, to: was.range.to } }]

  whole = @slices[index]
  @slices[index].range = Range { from: whole.range.from, to: at }
  @slices.push(Slice { ..whole, range: Range { from: at, to: whole.range.to } })
  @drained.add(@slices.size - 1)
  @slices.size - 1
}

// Adds a slice on standby for some of another's keys, from where that has got to, and returns its
// index.
pub fn Merge.add_standby(edit self, index: Int, range: Range) -> Int {
  require 0 <= index < @slices.size
  claim result == old @slices.size

  spec was = (old @slices)[index]
  claim @slices
    == old @slices + [Slice { range, place: was.place, progress: was.progress, status: :standby }]

  Slice { place, progress, .. } = @slices[index]
  @slices.push(Slice { range, place, progress, status: :standby })
  @slices.size - 1
}

pub fn Merge.retire(edit self, index: Int) {
  require 0 <= index < @slices.size, @slices[index].status is :standby
  claim @slices
    == (old @slices).with_item_at(index, Slice { ..old @slices[index], status: :retired })

  @slices[index].status = :retired
}

// Opens a slice that was on standby for the first of another's keys, and takes those keys from the
// other. That one can't have got any further in between, or have any records pending.
pub fn Merge.hand_over(edit self, index: Int, heir: Int) {
  require 0 <= index < @slices.size, @is_waiting_for(index)
  require 0 <= heir < @slices.size, @slices[heir].status is :standby
  require @slices[heir].progress == @slices[index].progress
  require @slices[heir].place == @slices[index].place
  require @slices[heir].range.from == @slices[index].range.from
  require @slices[heir].range.to <= @slices[index].range.to

  spec was = (old @slices)[index]
  spec taken = (old @slices)[heir].range
  claim @slices == (old @slices)
    .with_item_at(heir, Slice { ..was, range: taken })
    .with_item_at(
      index,
      if taken == was.range {
        Slice { ..was, status: :retired }
      } else {
        Slice { ..was, range: Range { from: taken.to, to: was.range.to } }
      },
    )

  (whole, first) = (@slices[index].range, @slices[heir].range)
  @slices[heir].status = :open
  @drained.add(heir)
  if first == whole {
    @slices[index].status = :retired
    @drained.swap_remove(index)
  } else {
    @slices[index].range = Range { from: first.to, to: whole.to }
  }
}

// Takes a slice's next record. If it's outside the slice or out of order, this returns false and
// abandons the slice, whose earlier records then no longer count as an answer for its keys.
pub fn Merge.add(edit self, index: Int, take record: Record) -> Bool {
  require 0 <= index < @slices.size, @slices[index].status is :open

  spec was = (old @slices)[index]
  spec rank = (old record).rank
  claim result == (was.range.from <= rank.key < was.range.to and is_behind(was.progress, rank))
  claim @received == if result { old @received + [old record] } else { old @received }
  claim @slices == (old @slices).with_item_at(
    index,
    if result {
      Slice { ..was, progress: rank }
    } else {
      Slice { ..was, status: :abandoned, is_faulty: true }
    },
  )

  slice = @slices[index]
  @drained.swap_remove(index)
  if not slice.range.has(record.rank.key) or not is_behind(slice.progress, record.rank) {
    @slices[index] = Slice { ..slice, status: :abandoned, is_faulty: true }
    return false
  }

  prove is_unfinished(@stretches, record.rank.key)
  @slices[index].progress = record.rank
  @received = proof_only(@received + [record])
  @pending.push(Pending { record, slice: index }, comes_first)
  true
}

pub fn Merge.end(edit self, index: Int) {
  require 0 <= index < @slices.size, @slices[index].status is :open
  claim @slices == (old @slices).with_item_at(index, Slice { ..old @slices[index], status: :ended })

  @slices[index].status = :ended
  @drained.swap_remove(index)
}

pub fn Merge.abandon(edit self, index: Int) {
  require 0 <= index < @slices.size, @slices[index].status is :open
  claim @slices
    == (old @slices).with_item_at(index, Slice { ..old @slices[index], status: :abandoned })

  @slices[index].status = :abandoned
  @drained.swap_remove(index)
}

// Returns the records that are now certain to come next in the reply.
pub fn Merge.release(edit self) -> List<Record> {
  claim @released == old @released + result
  claim @slices == old @slices and @received == old @received
  claim if every slice in @slices { slice.status is not :open } { @is_done() }

  var records = List<Record>()
  (laggard, drained_count) = (@laggard(), @drained.size)
  while @drained.size == drained_count and @can_release_before(laggard) {
    invariant every index: Int {
      if @drained.size == drained_count { @drained.has(index) == (old @drained).has(index) }
    }

    if @release_first() is some(record) { records.push(record) }
  }

  records
}

pub fn Merge.can_release(self) -> Bool { @can_release_before(@laggard()) }

// The drained slice that is furthest behind. It's only ahead of the merge if that's where its place
// was, and it then holds up just the records that come after its place.
fn Merge.laggard(self) -> Int? {
  claim if result is some(last) {
    @drained.has(last) and every index in @drained {
      not is_behind(@slices[index].progress, @slices[last].progress)
    }
  } else {
    @drained.is_empty()
  }

  var found: Int? = none
  for index in @drained {
    if found is some(other) and not is_behind(@slices[index].progress, @slices[other].progress) {
      continue
    }

    found = index
  }

  found
}

fn Merge.can_release_before(self, laggard: Int?) -> Bool {
  first = @pending.peek() else return false
  if laggard is some(index) and is_behind(@slices[index].progress, first.record.rank) {
    return false
  }

  @room() > 0
}

// Returns none for a key that was already released, which a retry can bring up again if two workers
// disagree about its score.
fn Merge.release_first(edit self) -> Record? {
  proved require @released_keys.size < @limit and not @pending.is_empty()
  proved require every index in @drained {
    not is_behind(@slices[index].progress, @pending.items()[0].record.rank)
  }

  claim @released == if result is some(record) { old @released + [record] } else { old @released }

  first = @pending.pop(comes_first) else panic("no record is pending")
  Pending { record, slice } = take first
  @progress = record.rank
  if @slices[slice].status is :open and @slices[slice].progress == @progress { @drained.add(slice) }
  if not @released_keys.add(record.rank.key) { return none }
  @released = proof_only(@released + [record])
  record
}

// Whether nothing that comes after this slice's progress can be released until it gives a record,
// ends or is abandoned.
pub fn Merge.is_waiting_for(self, index: Int) -> Bool {
  require 0 <= index < @slices.size

  @room() > 0 and @slices[index].is_drained(@progress)
}

// The slices that are holding up the merge, in ascending order.
pub fn Merge.awaited(self) -> List<Int> {
  claim every index: Int {
    result.has(index) == (0 <= index < @slices.size and @is_waiting_for(index))
  }

  claim ascends(result)

  if @room() > 0 { @drained.keys().sorted() } else { [] }
}

pub spec fn ascends(indexes: [Int]) -> Bool {
  every j in 0..indexes.size {
    every i in 0..j { indexes[i] < indexes[j] }
  }
}

// The reply has the record's key, or is full of records that come no later.
spec fn Merge.accounts_for(self, record: Record) -> Bool {
  (any sent in @released { sent.rank.key == record.rank.key })
    or (@released.size == @limit
      and every sent in @released { not record.rank.precedes(sent.rank) })
}

pub fn Merge.is_done(self) -> Bool {
  // A finished reply leaves a key out only if it's full of records that come no later.
  claim if result {
    every record in @received { @accounts_for(record) }
  }

  // The same goes for any record of a covered key, received or not, unless its slice skipped it.
  claim if result {
    every record: Record {
      if @is_covered(record.rank.key) and not @has_skipped(record) { @accounts_for(record) }
    }
  }

  // Nothing holds up a finished reply.
  claim if result {
    every index in 0..@slices.size { not @is_waiting_for(index) }
  }

  @room() == 0 or (@pending.is_empty() and @drained.is_empty())
}

// The key's slice gave all of its records, or the reply is full and the slice had got as far as the
// reply's last record. A faulty slice has to have been that far from the start.
spec fn Merge.is_covered(self, key: Int) -> Bool {
  any slice in @slices {
    slice.is_in_force()
      and slice.range.has(key)
      and (slice.status is :ended
        or (@released.size == @limit and not is_behind(slice.place, @progress))
        or (@released.size == @limit
          and not slice.is_faulty
          and not is_behind(slice.progress, @progress)))
  }
}

fn Merge.is_answered(self, slice: Slice) -> Bool {
  trusted = if slice.is_faulty { slice.place } else { slice.progress }
  slice.status is :ended or (@room() == 0 and not is_behind(trusted, @progress))
}

// The keys that may have records which belong in the reply but aren't in it.
pub fn Merge.missing(self) -> List<Range> {
  // Until then, a covered key's record may still be waiting to be released.
  proved require @is_done()

  claim every key: Int {
    in_any(result, key) == (is_unfinished(@stretches, key) and not @is_covered(key))
  }

  claim if result.is_empty() {
    every key: Int {
      if is_unfinished(@stretches, key) { @is_covered(key) }
    }
  }

  claim are_apart(result)

  unanswered = @slices.filter(slice => slice.is_in_force() and not @is_answered(slice))
  keys.coalesce(unanswered.map(slice => slice.range))
}

// Where the next page starts.
pub fn Merge.rest(self) -> List<Stretch> {
  proved require @is_done()

  // Nothing that was sent, now or before, is due again.
  claim every record in @released { not is_due(result, record.rank) }
  claim every rank: Rank {
    if is_due(result, rank) { is_due(@stretches, rank) }
  } by {
    follow_key(self, result, rank.key)
  }

  // A record stays due until its key is sent, unless its slice skipped it.
  claim every record: Record {
    if is_due(@stretches, record.rank) and not is_due(result, record.rank) {
      @has_skipped(record) or any sent in @released { sent.rank.key == record.rank.key }
    }
  } by {
    follow_key(self, result, record.rank.key)
  }

  // A covered key moves on to the last record of a full reply, and is otherwise finished.
  claim every key: Int {
    is_unfinished(result, key)
      == (is_unfinished(@stretches, key) and (@released.size == @limit or not @is_covered(key)))
  } by {
    follow_key(self, result, key)
  }

  claim every start in @stretches {
    every key in start.range.from..start.range.to {
      if @is_covered(key) and @released.size == @limit {
        last = @released.last()?.rank
        has_place(result, key, if is_behind(start.place, last) { last } else { start.place })
      }
    }
  }

  // A missing key stays where its slice had got to, unless that's beyond a full reply.
  claim every slice in @slices {
    every key in slice.range.from..slice.range.to {
      if slice.is_in_force() and not @is_covered(key) {
        last = @released.last()?.rank
        is_beyond = @released.size == @limit and is_behind(last, slice.progress)
        has_place(result, key, if is_beyond { last } else { slice.progress })
      }
    }
  }

  claim stretch.ascend(result) and stretch.are_longest(result)

  unfinished = @slices.filter(slice => slice.is_in_force() and not @finishes(slice))
  rest =
    stretch.join(unfinished.map(slice => Stretch { range: slice.range, place: @next_place(slice) }))

  prove @leaves(rest) by {
    prove every next in rest {
      every key in next.range.from..next.range.to { has_place(rest, key, next.place) }
    }
  }

  rest
}

fn Merge.finishes(self, slice: Slice) -> Bool { slice.status is :ended and @room() > 0 }

// What a slice gave beyond the last record of a full reply wasn't sent, so it has to come again.
fn Merge.next_place(self, slice: Slice) -> Progress {
  if @room() > 0 { return slice.progress }
  if is_behind(@progress, slice.place) { return slice.place }
  if slice.status is :ended or is_behind(@progress, slice.progress) { return @progress }
  slice.progress
}

// The slice has the key, and `rest` has it at the slice's next place, if at all.
spec fn Merge.leaves_by(self, rest: [Stretch], key: Int, slice: Slice) -> Bool {
  slice.is_in_force()
    and slice.range.has(key)
    and is_unfinished(rest, key) == not @finishes(slice)
    and (every start in @stretches {
      if start.range.has(key) { start.place == slice.place }
    })
    and every next in rest {
      if next.range.has(key) { next.place == @next_place(slice) }
    }
}

// Each key that isn't finished is in `rest` at its slice's next place, and no other is.
spec fn Merge.leaves(self, rest: [Stretch]) -> Bool {
  (every next in rest {
    every key in next.range.from..next.range.to {
      any slice in @slices {
        slice.is_in_force()
          and slice.range.has(key)
          and not @finishes(slice)
          and @next_place(slice) == next.place
      }
    }
  })
    and every slice in @slices {
      every key in slice.range.from..slice.range.to {
        if slice.is_in_force() and not @finishes(slice) { has_place(rest, key, @next_place(slice)) }
      }
    }
}

proof fn follow_key(merge: Merge, rest: [Stretch], key: Int) {
  require merge.leaves(rest)
  claim if is_unfinished(merge.stretches, key) {
    any slice in merge.slices { merge.leaves_by(rest, key, slice) }
  } else {
    not is_unfinished(rest, key)
  }
}
