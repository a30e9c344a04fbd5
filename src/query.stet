// Decides what one query asks of which worker, and when. It uses no port: the caller tells it what
// has happened, and carries out the commands that it returns.
part query_claims

import ./cover { Holding, Piece, WorkerId }
import ./keys { Key, Range }
import ./merge { Merge }
import ./record { Progress, Record, is_behind }

const max_batch = 1024

// The slices' batches share this many records, but each gets at least one.
const max_buffered = 8192

// What a worker said about a slice. It's `lost` if the worker dropped or couldn't answer.
pub type Answer = row(Record) | end | lost

pub data Event { slice: Int, worker: WorkerId, answer: Answer }

// Asks a worker for the first `count` records of a range that come after `after`.
pub data Scan { slice: Int, worker: WorkerId, range: Range, after: Progress, count: Int }

pub type Command =
  | scan(Scan)
  | more(slice: Int, count: Int)
  | cancel(slice: Int)
  | expel(WorkerId)  // It sent a record that was out of range or out of order.

// The records to send to the client now, and what to tell the workers.
pub data Step { records: List<Record> = [], commands: List<Command> = [] }

// A worker has half of the time that was left when it was asked, so that others have the rest. If
// others don't hold all of its keys, it has nine tenths. The last tenth is for the other slices,
// which can't be merged while this one is silent.
table Patience | reserve_divisor: Int {
  replaceable  | 2
  needed       | 10
}

// Where one slice's records are coming from.
type Source {
  worker: WorkerId? = none,
  tried: List<WorkerId> = [],  // all who have been given these keys
  batch: Int = 0,              // the size of the latest request to `worker`, or 0 before the first
  owed: Int = 0,               // how much of that has yet to come
  time_left_when_asked: Duration = 0s,
  patience: Patience = :replaceable,
}

// The worker is late once the query has only this much time left.
fn Source.reserve(self) -> Duration { @time_left_when_asked / @patience.reserve_divisor }

pub type Query { pub readonly merge: Merge, sources: List<Source> }
  // Each slice has a source, and only an open slice has a worker.
  claim @sources.size == @merge.slices.size
  claim every index, source in @sources {
    if source.worker is not none { @merge.slices[index].status is :open }
  }

pub fn Query.new(range: Range, limit: Size) -> Query {
  Query { merge: Merge.new(range, limit), sources: [Source {}] }
}

// Takes in the workers' answers, and goes as far as it can without more of them.
pub fn Query.step(
  edit self,
  take events: List<Event>,
  time_left: Duration,
  holdings_in: fn(Range) -> List<Holding>,
) -> Step {
  // The records are the ones that the merge released, so its claims hold for the reply.
  claim @merge.released == old @merge.released + result.records
  claim @merge.range == old @merge.range and @merge.limit == old @merge.limit

  // A slice ends only when the worker that has it says so.
  claim @ends_only_if_told(old self, old events)

  // The merge takes a record only from the worker that has its slice.
  claim @takes_only_given(old self, old events)

  // No slice gets past a record that the merge hasn't taken, unless its worker skipped that record.
  claim @skips_only_with_worker(old self, old events)

  // A worker's answers all count, unless it's expelled, which takes a misplaced record.
  claim @heeds(old self, old events, result.commands)
  claim (old self).expels_only_faulty(old events, result.commands)

  // A slice is asked once at most, from where it has got to, and for no more than there's room for.
  claim every command in result.commands { @allows(command) }
  claim asks_each_slice_once(result.commands)

  // When time is up, the reply ends and nobody is asked for anything.
  claim if time_left <= 0s {
    @merge.is_done() and every command in result.commands { command is :expel(_) }
  }

  var step = Step { commands: @receive_all(events) }
  spec heard = @merge
  if time_left <= 0s { @abandon_all() }

  loop {
    invariant @merge.has_learned_nothing_since(heard)
    invariant @heeds(old self, old events, step.commands)
    invariant (old self).expels_only_faulty(old events, step.commands)
    invariant @merge.released == old @merge.released + step.records
    invariant @merge.range == old @merge.range and @merge.limit == old @merge.limit
    invariant every command in step.commands { asked_slice(command) is none }
    invariant if time_left <= 0s {
      (every slice in @merge.slices { slice.status is not :open })
        and every command in step.commands { command is :expel(_) }
    }

    step.records.append(@merge.release())
    if @merge.is_done() { return step }

    step.commands.append(@replace_workers(time_left, holdings_in))
    awaited = @awaited()
    if not awaited.is_empty() {
      step.commands.append(@pull_all(awaited, time_left))
      return step
    }
  }
}

// How long the next step can be put off, if no worker answers.
pub fn Query.longest_wait(self, time_left: Duration) -> Duration {
  time_left - (@awaited().map(index => @sources[index].reserve()).max() else 0s)
}

// The slices that are holding up the merge.
fn Query.awaited(self) -> List<Int> {
  claim every index: Int {
    result.has(index) == (0 <= index < @sources.size and @merge.is_waiting_for(index))
  }

  claim ascends(result)

  var awaited = List<Int>()
  for index in 0..@sources.size {
    if @merge.is_waiting_for(index) { awaited.push(index) }
  }

  awaited
}

// Returns the commands that expel the workers who broke the order.
fn Query.receive_all(edit self, take events: List<Event>) -> List<Command> {
  claim @merge.has_same_reply(old @merge)
  claim every command in result { command is :expel(_) }
  claim @ends_only_if_told(old self, old events)
  claim @takes_only_given(old self, old events)
  claim @skips_only_with_worker(old self, old events)
  claim @heeds(old self, old events, result)
  claim (old self).expels_only_faulty(old events, result)

  var commands = List<Command>()
  for at, event in take events {
    invariant @has_no_new_workers(old self)
    invariant @heeds(old self, (old events)[..at], commands)
    invariant (old self).expels_only_faulty((old events)[..at], commands)
    invariant every index, source in @sources {
      if source.worker is none {
        (old self).has_lost_worker((old events)[..at], commands, index)
      } else {
        (old self).could_have_reached((old events)[..at], index, @merge.slices[index].progress)
      }
    }

    invariant @ends_only_if_told(old self, (old events)[..at])
    invariant @takes_only_given(old self, (old events)[..at])
    invariant @skips_only_with_worker(old self, (old events)[..at])
    invariant every earlier in (old events)[..at] {
      if @is_from_source(earlier) and earlier.answer is :row(record) { @merge.received.has(record) }
    }

    invariant every record in old @merge.received { @merge.received.has(record) }

    worker = event.worker
    if not @receive(event) { commands.push(:expel(worker)) }
  }

  commands
}

// Returns false for a record that is out of range or out of order.
fn Query.receive(edit self, take event: Event) -> Bool {
  Event { slice, worker, answer } = take event
  edit source = @sources[slice]
  if source.worker != worker { return true }

  match take answer {
    :row(record) => {
      source.owed -= 1
      if not @merge.add(slice, record) {
        source.worker = none
        return false
      }
    }
    :end => {
      source.worker = none
      @merge.end(slice)
    }
    :lost => source.worker = none
  }

  true
}

fn Query.abandon_all(edit self) {
  claim @merge.has_same_reply(old @merge)
  claim @merge.has_learned_nothing_since(old @merge)
  claim every slice in @merge.slices { slice.status is not :open }

  for index in 0..@sources.size {
    if @merge.slices[index].status is :open { @merge.abandon(index) }
    @sources[index].worker = none
  }
}

// Finds new workers for the slices that hold up the merge and whose own are lost or late, and
// returns the commands that cancel the late ones. Any other lost slice is left alone, since what it
// gave may be enough.
fn Query.replace_workers(
  edit self,
  time_left: Duration,
  holdings_in: fn(Range) -> List<Holding>,
) -> List<Command> {
  claim @merge.has_same_reply(old @merge)
  claim @merge.has_learned_nothing_since(old @merge)
  claim every command in result { command is :cancel(_) }

  var commands = List<Command>()
  for index in @awaited() {
    if @drop_if_late(index, time_left, holdings_in) { commands.push(:cancel(index)) }
    if @sources[index].worker is none { @assign(index, holdings_in) }
  }

  commands
}

// Returns whether it dropped the slice's worker.
fn Query.drop_if_late(
  edit self,
  index: Int,
  time_left: Duration,
  holdings_in: fn(Range) -> List<Holding>,
) -> Bool {
  source = @sources[index]
  if source.worker is none or source.owed == 0 or time_left > source.reserve() { return false }
  if source.patience is :replaceable
      and @plan(index, holdings_in).any(piece => piece.worker is none) {
    @sources[index].patience = :needed
    if time_left > @sources[index].reserve() { return false }
  }

  @sources[index].worker = none
  true
}

// Shares a slice out among the workers that haven't had it yet.
fn Query.plan(self, index: Int, holdings_in: fn(Range) -> List<Holding>) -> List<Piece> {
  require 0 <= index < @sources.size
  claim cover.tile(result, @merge.slices[index].range.from, @merge.slices[index].range.to)

  range = @merge.slices[index].range
  tried = @sources[index].tried
  cover.plan(range, holdings_in(range).filter(held => not tried.has(held.worker)))
}

// Gives a slice to new workers, and abandons the keys that none of them holds.
fn Query.assign(edit self, index: Int, holdings_in: fn(Range) -> List<Holding>) {
  require 0 <= index < @sources.size, @sources[index].worker is none
  require @merge.slices[index].status is :open
  claim @merge.has_same_reply(old @merge)
  claim @merge.has_learned_nothing_since(old @merge)

  range = @merge.slices[index].range
  tried = @sources[index].tried

  var rest = index
  pieces = @plan(index, holdings_in)
  for done, piece in pieces {
    invariant @merge.has_learned_nothing_since(old @merge)
    invariant if done < pieces.size {
      0 <= rest < @sources.size
        and @sources[rest].worker is none
        and @merge.slices[rest].status is :open
    }

    at = rest
    if piece.range.to < range.to { rest = @split(at, piece.range.to) }
    if piece.worker is some(worker) {
      @sources[at] = Source { worker, tried: tried + [worker] }
    } else {
      @merge.abandon(at)
    }
  }
}

fn Query.split(edit self, index: Int, at: Key) -> Int {
  @sources.push(Source {})
  @merge.split(index, at)
}

// Asks for the next batch of each of these slices that has given all that it was asked for.
fn Query.pull_all(edit self, awaited: [Int], time_left: Duration) -> List<Command> {
  proved require ascends(awaited)
  claim identical(@merge, old @merge)
  claim every command in result { asked_slice(command) is not none and @allows(command) }
  claim asks_each_slice_once(result)

  var commands = List<Command>()
  for at, index in awaited {
    invariant identical(@merge, old @merge)
    invariant every command in commands { @allows(command) }
    invariant every command in commands {
      asked_slice(command) is some(slice) and awaited[..at].has(slice)
    }

    invariant asks_each_slice_once(commands)

    if @sources[index].owed == 0 { commands.push(@pull(index, time_left)) }
  }

  commands
}

// Asks for a slice's next batch.
fn Query.pull(edit self, index: Int, time_left: Duration) -> Command {
  previous = @sources[index].batch
  count = batch_size(previous, @merge.room(), @sources.size)
  edit source = @sources[index]
  source.batch = count
  source.owed = count
  source.time_left_when_asked = time_left
  source.patience = :replaceable
  if previous > 0 { return :more(index, count) }

  slice = @merge.slices[index]
  worker = source.worker else panic("an awaited slice has no worker")
  :scan(Scan { slice: index, worker, range: slice.range, after: slice.progress, count })
}

// A slice starts with an even share of the reply's room, and doubles that each time it runs out. So
// a slice of low scores costs little, and one of high scores takes few round trips.
fn batch_size(previous: Int, room: Int, slice_count: Int) -> Int {
  require previous >= 0, room >= 1, slice_count >= 1
  claim 1 <= result <= room

  wanted = if previous == 0 { room.ceil_div(slice_count) } else { min(2 * previous, room) }
  min(wanted, (max_buffered / slice_count).clamp(1, max_batch))
}
