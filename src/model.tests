// Runs a query against made-up workers that answer, stall, fail, drop and dial in, in any order.
// Each command is checked against NOTES.md's rules, and the reply against one sorted list.
import ./cover { Holding, WorkerId }
import ./keys { Range, span }
import ./query { Command, Event, Query, Scan }
import ./record { Progress, Rank, Record, row }

const key_count = 12
const first_worker_count = 4

type SmallKey = Int where 0 <= it < key_count
type SmallScore = Int where 0 <= it <= 4  // few, so that there are ties
type SmallWorker = Int where 0 <= it < first_worker_count
type Seconds = Int where 1 <= it <= 40
type SmallLimit = Int where 1 <= it <= key_count + 1

// Chooses a worker or a scan, by its remainder.
type Pick = Int where 0 <= it < 8

type Move =
  | answer(Pick)  // A worker sends one line for each of its scans.
  | drop(Pick)
  | fail_scan(Pick)  // The scan's worker stays.
  | join(SmallKey, SmallKey)
  | think  // The query takes a step.
  | wait(Seconds)
  | doze   // The query sleeps for as long as it asks to, and then takes a step.
  | round  // Every worker answers, and then the query takes a step.

// What a worker has left to send for one scan, and how much of that it may send.
data Stream {
  scan: Scan,
  left: List<Record>,
  credit: Int,
  time_left_when_asked: Duration,
  was_irreplaceable: Bool = false,  // at some step since half of that time went
}

// What has happened to one key.
data History {
  asked: List<WorkerId> = [],
  reached: Progress = none,  // the last row of the scans that had it
  is_ended: Bool = false,
  was_stranded: Bool = false,  // At some step, nobody had it and nobody was left to ask.
}

data World {
  query: Query,
  opinions: [List<Record>; 2],  // the sorted records of the even workers, and of the odd ones
  holdings: List<Holding>,      // of the workers that are still here
  worker_count: Int = first_worker_count,
  time_left: Duration = 60s,
  streams: List<Stream> = [],
  histories: List<History> = List.filled(key_count, History {}),
  inbox: List<Event> = [],
  given: List<Record> = [],  // every row that a worker sent
  reply: List<Record> = [],
}

fn place(rank: Rank) -> (Int, Int) { (-rank.score, rank.key) }

fn between(a: SmallKey, b: SmallKey) -> Range { span(min(a, b), max(a, b) + 1) }

// Whether a worker that holds the key is here, and hasn't been asked for it.
fn World.has_spare(self, key: Int) -> Bool {
  @holdings.any(held => held.range.has(key) and not @histories[key].asked.has(held.worker))
}

fn World.has_spares(self, range: Range) -> Bool {
  every key in range.from..range.to { @has_spare(key) }
}

fn World.make(edit self, move: Move) {
  match move {
    :answer(pick) => @answer(pick % @worker_count)
    :drop(pick) => @drop(pick % @worker_count)
    :fail_scan(pick) => if not @streams.is_empty() { @lose(pick % @streams.size) }
    :join(a, b) => {
      @holdings.push(Holding { worker: @worker_count, range: between(a, b) })
      @worker_count += 1
    }
    :think => @think()
    :wait(seconds) => @time_left -= Duration.from_seconds(seconds)
    :doze => {
      @time_left -= max(@query.longest_wait(@time_left), 0s)
      @think()
    }
    :round => {
      for worker in 0..@worker_count { @answer(worker) }
      @think()
    }
  }
}

fn World.answer(edit self, worker: WorkerId) {
  var open = List<Stream>()
  for stream in replace(edit @streams, []) {
    Scan { slice, range, .. } = stream.scan
    if stream.scan.worker != worker or stream.credit == 0 {
      open.push(stream)
    } else if stream.left.first() is some(record) {
      @inbox.push(Event { slice, worker, answer: :row(record) })
      @given.push(record)
      for key in range.from..range.to { @histories[key].reached = record.rank }
      open.push(Stream { ..stream, left: stream.left[1..], credit: stream.credit - 1 })
    } else {
      @inbox.push(Event { slice, worker, answer: :end })
      for key in range.from..range.to { @histories[key].is_ended = true }
    }
  }

  @streams = open
}

fn World.lose(edit self, at: Int) {
  scan = @streams.remove(at).scan
  @inbox.push(Event { slice: scan.slice, worker: scan.worker, answer: :lost })
}

fn World.drop(edit self, worker: WorkerId) {
  while @streams.find_where(stream => stream.scan.worker == worker) is some(at) { @lose(at) }
  @holdings.retain(held => held.worker != worker)
}

fn World.think(edit self) {
  for at in 0..@streams.size {
    stream = @streams[at]
    if @time_left <= stream.time_left_when_asked / 2 and not @has_spares(stream.scan.range) {
      @streams[at].was_irreplaceable = true
    }
  }

  holdings = @holdings
  step = @query.step(replace(edit @inbox, []), @time_left, _ => copy holdings)
  if @time_left <= 0s { expect @query.merge.is_done() and step.commands.is_empty() }
  if not @query.merge.is_done() { expect 0s < @query.longest_wait(@time_left) <= @time_left }
  @reply.extend(step.records)
  for command in step.commands { @obey(command) }

  // The query doesn't sleep past the time of a worker that's holding it up.
  for stream in @streams.filter(each => @query.merge.is_waiting_for(each.scan.slice)) {
    reserve = stream.time_left_when_asked / (if stream.was_irreplaceable { 10 } else { 2 })
    expect stream.credit > 0 and @query.longest_wait(@time_left) <= @time_left - reserve
  }

  for key in 0..key_count {
    if not @has_spare(key) and not @streams.any(stream => stream.scan.range.has(key)) {
      @histories[key].was_stranded = true
    }
  }
}

fn World.stream_at(self, slice: Int) -> Int {
  @streams.find_where(stream => stream.scan.slice == slice) else panic("no such scan")
}

fn World.obey(edit self, command: Command) {
  room = @query.merge.limit - @reply.size
  match command {
    :scan(scan) => {
      expect 1 <= scan.count <= room
      expect @streams.all(other => not other.scan.range.overlaps(scan.range))
      for key in scan.range.from..scan.range.to {
        expect @holdings.any(held => held.worker == scan.worker and held.range.has(key))
        edit history = @histories[key]
        expect scan.after == history.reached and not history.is_ended
        expect not history.asked.has(scan.worker)
        history.asked.push(scan.worker)
      }

      start = scan.after.map(place) else (-99, 0)
      left = @opinions[scan.worker % 2].filter(
        record => scan.range.has(record.rank.key) and place(record.rank) > start
      )
      @streams.push(Stream { scan, left, credit: scan.count, time_left_when_asked: @time_left })
    }
    :more(slice, count) => {
      at = @stream_at(slice)
      Stream { scan, left, credit, .. } = @streams[at]
      expect credit == 0 and 1 <= count <= room
      @streams[at] = Stream { scan, left, credit: count, time_left_when_asked: @time_left }
    }
    :cancel(slice) => {
      at = @stream_at(slice)
      stream = @streams.remove(at)
      reserve = stream.time_left_when_asked / (if @has_spares(stream.scan.range) { 2 } else { 10 })
      expect stream.credit > 0 and @time_left <= reserve
    }
    :expel(_) => panic("an honest worker was expelled")
  }
}

fn sorted_records(scores: [SmallScore?]) -> List<Record> {
  var records = List<Record>()
  for key, score in scores {
    if score is some(value) { records.push(row(key, value)) }
  }

  records.sorted_by(record => place(record.rank))
}

// Makes the moves, lets the workers finish, and checks what holds whether or not they agree.
fn play(
  opinions: [List<Record>; 2],
  held: [(SmallWorker, SmallKey, SmallKey)],
  limit: SmallLimit,
  moves: [Move],
) -> World {
  holdings = held.map(((worker, a, b)) => Holding { worker, range: between(a, b) })
  var world = World { query: Query.new(span(0, key_count), limit), opinions, holdings }
  world.think()
  for move in moves + List.filled(100, Move.round) {
    if world.query.merge.is_done() { break }
    world.make(move)
  }

  expect world.query.merge.is_done()

  // The reply is the best of the rows that were sent, with the first for each key.
  var best = List<Record>()
  for record in world.given.sorted_by(each => place(each.rank)) {
    if not best.any(other => other.rank.key == record.rank.key) { best.push(record) }
  }

  expect world.reply == best.first_items(limit)
  for key in 0..key_count { world.check_key(key) }
  world
}

fn World.check_key(self, key: Int) {
  history = @histories[key]
  last_of_full = @reply.get(@query.merge.limit - 1).map(record => place(record.rank))
  got_far_enough =
    last_of_full is some(last) and history.reached is some(rank) and place(rank) >= last

  is_missing = @query.merge.missing().any(range => range.has(key))
  expect is_missing == not (history.is_ended or got_far_enough)
  if is_missing { expect history.was_stranded or @time_left <= 0s }

  // A record that the workers agree on is left out only if its key is listed, or the reply is full
  // of better ones.
  record = @opinions[0].first_where(each => each.rank.key == key) else return
  if not @opinions[1].has(record) { return }
  is_crowded_out = last_of_full is some(last) and last < place(record.rank)
  expect @reply.has(record) or is_missing or is_crowded_out
}

test "a reply agrees with the sorted list of all records" (
  scores: [SmallScore?; key_count],
  held: [(SmallWorker, SmallKey, SmallKey); 6],
  limit: SmallLimit,
  moves: List<Move>,
) {
  truth = sorted_records(scores)
  world = play([truth, truth], held, limit, moves)

  // It's a part of the sorted list, so it's in order and has nothing twice.
  expect world.reply == truth.filter(record => world.reply.has(record))
  if world.query.merge.missing().is_empty() { expect world.reply == truth.first_items(limit) }
}

test "workers that disagree about scores don't repeat a key or break the order" (
  scores: [SmallScore?; key_count],
  other_scores: [SmallScore?; key_count],
  held: [(SmallWorker, SmallKey, SmallKey); 6],
  limit: SmallLimit,
  moves: List<Move>,
) {
  reply = play([sorted_records(scores), sorted_records(other_scores)], held, limit, moves).reply
  expect reply.map(record => place(record.rank)).is_sorted()
  expect Set.of(reply.map(record => record.rank.key)).size == reply.size
}
