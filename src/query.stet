// Decides what one query asks of which worker, and when. It uses no port: the caller tells it what
// has happened, and carries out the commands that it returns.
import ./cover { Holding, WorkerId }
import ./keys { Key, Range }
import ./merge { Merge }
import ./record { Progress, Record }

const max_batch = 1024

// The slices' batches share this many records, but each gets at least one.
const max_buffered = 8192

// What a worker said about a slice. It's `lost` if the worker dropped or couldn't answer.
pub type Answer = row(Record) | end | lost

pub data Event { slice: Int, worker: WorkerId, answer: Answer }

// Asks a worker for the first `count` records of a range that come after `after`.
pub data Scan { slice: Int, worker: WorkerId, range: Range, after: Progress, count: Int }

pub type Command =
  | scan(Scan)
  | more(slice: Int, count: Int)
  | expel(WorkerId)  // It sent a record that was out of range or out of order.

// The records to send to the client now, and what to tell the workers.
pub data Step { records: List<Record> = [], commands: List<Command> = [] }

// Where one slice's records are coming from.
type Source {
  worker: WorkerId? = none,
  tried: List<WorkerId> = [],  // all who have been given these keys
  batch: Int = 0,              // the size of the latest request to `worker`, or 0 before the first
  owed: Int = 0,               // how much of that has yet to come
}

// `sources` has an item for each of the merge's slices.
pub type Query { pub readonly merge: Merge, sources: List<Source> }

pub fn Query.new(range: Range, limit: Size) -> Query {
  Query { merge: Merge.new(range, limit), sources: [Source {}] }
}

// Takes in the workers' answers, and goes as far as it can without more of them.
pub fn Query.step(
  edit self,
  take events: List<Event>,
  holdings_in: fn(Range) -> List<Holding>,
) -> Step {
  var step = Step {}
  for event in take events { @receive(event, edit step) }

  loop {
    step.records.append(@merge.release())
    if @merge.is_done() { return step }

    // A lost slice is left alone until the merge needs it, since what it gave may be enough.
    for index in @awaited() {
      if @sources[index].worker is none { @assign(index, holdings_in) }
    }

    awaited = @awaited()
    for index in awaited {
      if @sources[index].owed == 0 { step.commands.push(@pull(index)) }
    }

    if not awaited.is_empty() { return step }
  }
}

// The slices that are holding up the merge.
fn Query.awaited(self) -> List<Int> {
  var awaited = List<Int>()
  for index in 0..@sources.size {
    if @merge.is_waiting_for(index) { awaited.push(index) }
  }

  awaited
}

fn Query.receive(edit self, take event: Event, edit step: Step) {
  Event { slice, worker, answer } = take event
  edit source = @sources[slice]
  if source.worker != worker { return }

  match take answer {
    :row(record) => {
      source.owed -= 1
      if not @merge.add(slice, record) {
        source.worker = none
        step.commands.push(:expel(worker))
      }
    }
    :end => {
      source.worker = none
      @merge.end(slice)
    }
    :lost => source.worker = none
  }
}

// Shares a slice out among the workers that haven't had it yet, and abandons the keys that none of
// them holds.
fn Query.assign(edit self, index: Int, holdings_in: fn(Range) -> List<Holding>) {
  range = @merge.slices[index].range
  tried = @sources[index].tried
  untried = holdings_in(range).filter(held => not tried.has(held.worker))

  var rest = index
  for piece in cover.plan(range, untried) {
    at = rest
    if piece.range.to < range.to { rest = @split(at, piece.range.to) }
    if piece.worker is some(worker) {
      @sources[at] = Source { worker, tried: tried + [worker] }
    } else {
      @merge.abandon(at)
    }
  }
}

fn Query.split(edit self, index: Int, at: Key) -> Int {
  @sources.push(Source {})
  @merge.split(index, at)
}

// Asks for a slice's next batch.
fn Query.pull(edit self, index: Int) -> Command {
  previous = @sources[index].batch
  count = batch_size(previous, @merge.room(), @sources.size)
  edit source = @sources[index]
  source.batch = count
  source.owed = count
  if previous > 0 { return :more(index, count) }

  slice = @merge.slices[index]
  worker = source.worker else panic("an awaited slice has no worker")
  :scan(Scan { slice: index, worker, range: slice.range, after: slice.progress, count })
}

// A slice starts with an even share of the reply's room, and doubles that each time it runs out. So
// a slice of low scores costs little, and one of high scores takes few round trips.
fn batch_size(previous: Int, room: Int, slice_count: Int) -> Int {
  require previous >= 0, room >= 1, slice_count >= 1
  claim 1 <= result <= room

  wanted = if previous == 0 { room.ceil_div(slice_count) } else { min(2 * previous, room) }
  min(wanted, (max_buffered / slice_count).clamp(1, max_batch))
}
