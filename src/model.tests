// Runs a query against made-up workers that answer, stall and drop in any order, and compares its
// reply with what the brief says of all the records sorted in one list.
import ./cover { Holding, WorkerId }
import ./keys { span }
import ./query { Command, Event, Query, Scan }
import ./record { Record, row }

const key_count = 12
const worker_count = 4

type SmallKey = Int where 0 <= it < key_count
type SmallScore = Int where 0 <= it <= 4  // few, so that there are ties
type SmallWorker = Int where 0 <= it < worker_count
type Seconds = Int where 1 <= it <= 40
type SmallLimit = Int where 1 <= it <= key_count + 1

// `answer` has a worker send one line for each of its scans, and `think` has the query take a step.
type Move = answer(SmallWorker) | drop(SmallWorker) | think | wait(Seconds)

// What a worker has left to send for one scan, and how much of that it may send.
data Stream { scan: Scan, left: List<Record>, credit: Int }

data World {
  query: Query,
  truth: List<Record>,
  holdings: List<Holding>,  // of the workers that are still here
  time_left: Duration = 60s,
  late: List<Scan> = [],  // the scans that were canceled
  streams: List<Stream> = [],
  inbox: List<Event> = [],
  reply: List<Record> = [],
}

fn place(record: Record) -> (Int, Int) { (-record.rank.score, record.rank.key) }

// Whether a worker that holds the key is still here, and was never late with it.
fn World.could_answer(self, key: Int) -> Bool {
  @holdings.any(held => {
    held.range.has(key)
      and not @late.any(scan => scan.worker == held.worker and scan.range.has(key))
  })
}

fn World.make(edit self, move: Move) {
  match move {
    :answer(worker) => @answer(worker)
    :drop(worker) => @drop(worker)
    :think => @think()
    :wait(seconds) => @time_left -= Duration.from_seconds(seconds)
  }
}

fn World.answer(edit self, worker: WorkerId) {
  var open = List<Stream>()
  for stream in replace(edit @streams, []) {
    slice = stream.scan.slice
    if stream.scan.worker != worker or stream.credit == 0 {
      open.push(stream)
    } else if stream.left.first() is some(record) {
      @inbox.push(Event { slice, worker, answer: :row(record) })
      open.push(Stream { ..stream, left: stream.left[1..], credit: stream.credit - 1 })
    } else {
      @inbox.push(Event { slice, worker, answer: :end })
    }
  }

  @streams = open
}

fn World.drop(edit self, worker: WorkerId) {
  for stream in @streams.filter(stream => stream.scan.worker == worker) {
    @inbox.push(Event { slice: stream.scan.slice, worker, answer: :lost })
  }

  @streams.retain(stream => stream.scan.worker != worker)
  @holdings.retain(held => held.worker != worker)
}

fn World.think(edit self) {
  holdings = @holdings
  step = @query.step(replace(edit @inbox, []), @time_left, _ => copy holdings)
  if @time_left <= 0s { expect @query.merge.is_done() and step.commands.is_empty() }
  if not @query.merge.is_done() { expect 0s < @query.longest_wait(@time_left) <= @time_left }
  @reply.extend(step.records)
  for command in step.commands { @obey(command) }
}

fn World.obey(edit self, command: Command) {
  room = @query.merge.limit - @reply.size
  match command {
    :scan(scan) => {
      expect 1 <= scan.count <= room
      expect @streams.all(other => not other.scan.range.overlaps(scan.range))
      expect every key in scan.range.from..scan.range.to {
        @holdings.any(held => held.worker == scan.worker and held.range.has(key))
      }

      start = if scan.after is some(rank) { (-rank.score, Int(rank.key)) } else { (-99, 0) }
      left = @truth.filter(record => scan.range.has(record.rank.key) and place(record) > start)
      @streams.push(Stream { scan, left, credit: scan.count })
    }
    :more(slice, count) => {
      edit stream =
        @streams.first_where(each => each.scan.slice == slice) else panic("no such scan")
      stream.credit += count
      expect 1 <= stream.credit <= room
    }
    :cancel(slice) => {
      at = @streams.find_where(each => each.scan.slice == slice) else panic("no such scan")
      @late.push(@streams.remove(at).scan)
    }
    :expel(_) => panic("an honest worker was expelled")
  }
}

test "a reply agrees with the sorted list of all records" (
  scores: [SmallScore?; key_count],
  held: [(SmallWorker, SmallKey, SmallKey); 6],
  limit: SmallLimit,
  moves: List<Move>,
) {
  var truth = List<Record>()
  for key, score in scores {
    if score is some(value) { truth.push(row(key, value)) }
  }

  truth.sort_by(place)
  holdings = held.map(((worker, a, b)) => Holding { worker, range: span(min(a, b), max(a, b) + 1) })
  var world = World { query: Query.new(span(0, key_count), limit), truth, holdings }
  world.think()
  for move in moves { world.make(move) }
  for _ in 0..100 {
    if world.query.merge.is_done() { break }
    for worker in 0..worker_count { world.answer(worker) }
    world.think()
  }

  expect world.query.merge.is_done()
  reply = world.reply
  missing = world.query.merge.missing()

  // It's a part of the sorted list, so it's in order and has nothing twice.
  expect reply == truth.filter(record => reply.has(record)) and reply.size <= limit
  if missing.is_empty() { expect reply == truth.first_items(limit) }

  for key in 0..key_count {
    is_missing = missing.any(range => range.has(key))
    if world.time_left > 0s and world.could_answer(key) { expect not is_missing }
    if not holdings.any(each => each.range.has(key)) { expect is_missing }

    // A record is left out only if its key is listed, or the reply is full of better ones.
    record = truth.first_where(each => each.rank.key == key) else continue
    is_crowded_out = reply.size == limit and reply.all(sent => place(sent) < place(record))
    expect reply.has(record) or is_missing or is_crowded_out
  }
}
