// Runs a query against made-up workers that answer, stall, fail, drop and dial in, in any order.
// Each command is checked against the rules in NOTES.md and README.md, and the reply against one
// sorted list.
import ./cover { Holding, WorkerId }
import ./keys { Range, span }
import ./query { Answer, Command, Event, Query, Scan }
import ./record { Progress, Rank, Record, row }
import ./stretch { Stretch, at_start, past }

const key_count = 12
const first_worker_count = 4

type SmallKey = Int where 0 <= it < key_count
type SmallScore = Int where 0 <= it <= 4  // few, so that there are ties
type SmallWorker = Int where 0 <= it < first_worker_count
type Seconds = Int where 1 <= it <= 40
type SmallLimit = Int where 1 <= it <= key_count + 1

// Chooses a worker or a scan, by its remainder.
type Pick = Int where 0 <= it < 8

type Move =
  | answer(Pick)  // A worker sends one line for each of its scans.
  | drop(Pick)
  | fail_scan(Pick)  // The scan's worker stays.
  | join(SmallKey, SmallKey)
  | think  // The query takes a step.
  | wait(Seconds)
  | doze   // The query sleeps for as long as it asks to, and then takes a step.
  | round  // Every worker answers, and then the query takes a step.

// What a worker has left to send for one scan, and how much of that it may send.
data Stream {
  scan: Scan,
  left: List<Record>,
  credit: Int,
  time_left_when_asked: Duration,
  is_late: Bool = false,  // At some step, half of that time had gone and it was waited for.
  has_answered: Bool = false,
  overtaken: Set<Int> = Set(),  // the keys that others have answered for since it last did
}

fn Stream.is_beaten(self) -> Bool { @overtaken.size == @scan.range.to - @scan.range.from }

// What has happened to one key.
data KeyLog {
  lost: List<WorkerId> = [],  // those that dropped, failed or ran out of time
  reached: Progress = none,   // the last row of the scans that had it
  is_ended: Bool = false,
  was_stranded: Bool = false,  // At some step, nobody had it and nobody was left to ask.
}

data World {
  query: Query,
  opinions: [List<Record>; 2],  // the sorted records of the even workers, and of the odd ones
  holdings: List<Holding>,      // of the workers that are still here
  worker_count: Int = first_worker_count,
  time_left: Duration = 60s,
  streams: List<Stream> = [],
  key_logs: List<KeyLog> = List.filled(key_count, KeyLog {}),
  names: Set<(Int, WorkerId)> = Set(),  // the slice and the worker of each scan so far
  inbox: List<Event> = [],
  undecided: List<(Scan, Answer)> = [],  // the answers that may yet be dropped
  given: List<Record> = [],  // every row that a worker sent for a slice that it got to have
  reply: List<Record> = [],
}

// Records ascend by this.
fn sort_key(rank: Rank) -> (Int, Int) { (-rank.score, rank.key) }

// One key's place between pages.
type KeyPlace = start | at(Rank) | finished

fn place_in(stretches: [Stretch], key: Int) -> KeyPlace {
  stretch = stretches.first_where(each => each.range.has(key)) else return :finished
  if stretch.place is some(rank) { :at(rank) } else { :start }
}

fn KeyPlace.rank(self) -> Progress {
  if self is :at(rank) { rank } else { none }
}

fn KeyPlace.is_before(self, record: Record) -> Bool {
  self is :start or (self is :at(rank) and sort_key(rank) < sort_key(record.rank))
}

fn between(a: SmallKey, b: SmallKey) -> Range { span(min(a, b), max(a, b) + 1) }

fn World.may_ask(self, worker: WorkerId, key: Int) -> Bool {
  not @key_logs[key].lost.has(worker)
    and not @streams.any(stream => stream.scan.worker == worker and stream.scan.range.has(key))
}

// Whether a worker that holds the key is here, and may be asked for it.
fn World.has_spare(self, key: Int) -> Bool {
  @holdings.any(held => held.range.has(key) and @may_ask(held.worker, key))
}

fn World.has_spares(self, range: Range) -> Bool {
  every key in range.from..range.to { @has_spare(key) }
}

fn World.make(edit self, move: Move) {
  match move {
    :answer(pick) => @answer(pick % @worker_count)
    :drop(pick) => @drop(pick % @worker_count)
    :fail_scan(pick) => if not @streams.is_empty() { @lose(pick % @streams.size) }
    :join(a, b) => {
      @holdings.push(Holding { worker: @worker_count, range: between(a, b) })
      @worker_count += 1
    }
    :think => @think()
    :wait(seconds) => @time_left -= Duration.from_seconds(seconds)
    :doze => {
      @time_left -= max(@query.longest_wait(@time_left), 0s)
      @think()
    }
    :round => {
      for worker in 0..@worker_count { @answer(worker) }
      @think()
    }
  }
}

fn World.answer(edit self, worker: WorkerId) {
  for scan in @streams
      .filter(each => each.scan.worker == worker and each.credit > 0)
      .map(each => each.scan) {
    at = @stream_at(scan.slice)
    answer: Answer = if @streams[at].left.is_empty() {
      :end
    } else {
      :row(@streams[at].left.remove(0))
    }

    @inbox.push(Event { slice: scan.slice, worker, answer })
    @undecided.push((scan, answer))
    @streams[at].credit -= 1
    if not @streams[at].is_beaten() {
      @overtake(scan)
      @streams[at].overtaken = Set()
      @streams[at].has_answered = true
    }

    if answer is :end { @streams.remove(at) }
  }
}

fn World.overtake(edit self, scan: Scan, first_slice: Int = 0) {
  for edit other in @streams {
    if other.scan.slice < first_slice { continue }
    for key in scan.range.from..scan.range.to {
      if other.scan.slice != scan.slice and other.scan.range.has(key) { other.overtaken.add(key) }
    }
  }
}

fn World.lose(edit self, at: Int) {
  scan = @streams[at].scan
  @inbox.push(Event { slice: scan.slice, worker: scan.worker, answer: :lost })
  @close(at)
}

// Unless it was beaten first, the worker is lost for these keys, and its answer beats nobody else.
fn World.close(edit self, at: Int) {
  stream = @streams.remove(at)
  if stream.is_beaten() { return }
  for key in stream.scan.range.from..stream.scan.range.to {
    @key_logs[key].lost.push(stream.scan.worker)
    for edit other in @streams {
      is_earlier = other.scan.slice < stream.scan.slice
      if is_earlier and stream.has_answered and not other.is_beaten() {
        other.overtaken.swap_remove(key)
      }
    }
  }
}

fn World.drop(edit self, worker: WorkerId) {
  while @streams.find_where(stream => stream.scan.worker == worker) is some(at) { @lose(at) }
  @holdings.retain(held => held.worker != worker)
}

fn World.think(edit self) {
  holdings = @holdings
  step = @query.step(replace(edit @inbox, []), @time_left, _ => copy holdings)
  if @time_left <= 0s {
    expect @query.merge.is_done() and step.commands.all(each => each is :cancel(_))
  }

  // Only a page whose keys have different places may have more to do at once.
  if not @query.merge.is_done() {
    wait = @query.longest_wait(@time_left)
    is_uneven = @query.merge.stretches.any(each => each.place != @query.merge.stretches[0].place)
    expect 0s < wait <= @time_left or (wait == 0s and is_uneven and @query.merge.can_release())
  }

  @reply.extend(step.records)
  @count_winners_answers()
  for command in step.commands { @obey(command) }
  for command in step.commands { @check_share(command) }
  for at in 0..@streams.size { @check_stream(at) }

  for key in 0..key_count {
    if not @has_spare(key) and not @streams.any(stream => stream.scan.range.has(key)) {
      @key_logs[key].was_stranded = true
    }
  }
}

fn World.count_winners_answers(edit self) {
  for (scan, answer) in replace(edit @undecided, []) {
    status = @query.merge.slices[scan.slice].status
    if status is :standby { @undecided.push((scan, answer)) }
    if status is :standby | :retired { continue }

    // A lost backup's rows beat only the scans that were opened since, which have higher numbers.
    @overtake(scan, first_slice: scan.slice)
    if answer is :row(record) { @given.push(record) }
    for key in scan.range.from..scan.range.to {
      edit log = @key_logs[key]
      if answer is :row(record) { log.reached = record.rank } else { log.is_ended = true }
    }
  }
}

// A first batch is an even share of the room, and nothing takes a share but a scan that is still
// open. In a race, the late worker leaves its own to its backups.
fn World.check_share(self, command: Command) {
  :scan(scan) = command else return
  share = (@query.merge.limit - @reply.size).ceil_div(@streams.size)
  is_racing = @query.merge.slices.any(slice => slice.status is :standby)
  expect scan.count == share or (is_racing and scan.count > share)
}

// Checks a scan that a step has left open.
fn World.check_stream(edit self, at: Int) {
  stream = @streams[at]
  Scan { slice, range, .. } = stream.scan
  status = @query.merge.slices[slice].status
  expect not stream.is_beaten() and (status is :open | :standby or @time_left <= 0s)
  is_awaited =
    @query.merge.is_waiting_for(slice) or (status is :standby and not stream.has_answered)
  if not is_awaited { return }

  // A page can fill up during a race for keys that are further on, and then waits for nobody.
  if @reply.get(@query.merge.limit - 1) is some(last)
      and stream.scan.after is some(start)
      and sort_key(last.rank) <= sort_key(start) {
    return
  }

  if not stream.is_late and @time_left <= stream.time_left_when_asked / 2 {
    @streams[at].is_late = true
    is_backed_up = every key in range.from..range.to {
      @streams.any(other => other.scan.range.has(key) and other.time_left_when_asked == @time_left)
    }

    expect is_backed_up or not @has_spares(range)
  }

  // The query doesn't sleep past the time of a worker that's holding it up.
  reserve = stream.time_left_when_asked / (if @streams[at].is_late { 10 } else { 2 })
  expect stream.credit > 0 and @query.longest_wait(@time_left) <= @time_left - reserve
}

fn World.stream_at(self, slice: Int) -> Int {
  @streams.find_where(stream => stream.scan.slice == slice) else panic("no such scan")
}

fn World.obey(edit self, command: Command) {
  room = @query.merge.limit - @reply.size
  match command {
    :scan(scan) => {
      expect 1 <= scan.count <= room
      for other in @streams.filter(each => each.scan.range.overlaps(scan.range)) {
        expect other.credit > 0 and @time_left <= other.time_left_when_asked / 2
      }

      for key in scan.range.from..scan.range.to {
        expect @holdings.any(held => held.worker == scan.worker and held.range.has(key))
        expect scan.after == @key_logs[key].reached and not @key_logs[key].is_ended
        expect @may_ask(scan.worker, key)
      }

      // A row that crossed a `cancel` could otherwise be taken for one of this scan's.
      expect @names.add((scan.slice, scan.worker))

      start = scan.after.map(sort_key) else (-99, 0)
      left = @opinions[scan.worker % 2].filter(
        record => scan.range.has(record.rank.key) and sort_key(record.rank) > start
      )
      @streams.push(Stream { scan, left, credit: scan.count, time_left_when_asked: @time_left })
    }
    :more(slice, count) => {
      at = @stream_at(slice)
      Stream { scan, left, credit, .. } = @streams[at]
      expect credit == 0 and 1 <= count <= room
      @streams[at] = Stream { scan, left, credit: count, time_left_when_asked: @time_left }
    }
    :cancel(slice) => {
      // A backup is canceled even if it has just closed its scan.
      at = @streams.find_where(stream => stream.scan.slice == slice) else return
      stream = @streams[at]
      expect stream.is_beaten()
        or (stream.credit > 0 and @time_left <= stream.time_left_when_asked / 10)
      @close(at)
    }
    :expel(_) => panic("an honest worker was expelled")
  }
}

fn sorted_records(scores: [SmallScore?]) -> List<Record> {
  var records = List<Record>()
  for key, score in scores {
    if score is some(value) { records.push(row(key, value)) }
  }

  records.sorted_by(record => sort_key(record.rank))
}

// Makes the moves, lets the workers finish, and checks what holds whether or not they agree.
fn play(
  opinions: [List<Record>; 2],
  held: [(SmallWorker, SmallKey, SmallKey)],
  limit: SmallLimit,
  moves: [Move],
  stretches: List<Stretch> = [at_start(0, key_count)],
) -> World {
  holdings = held.map(((worker, a, b)) => Holding { worker, range: between(a, b) })
  var world = World { query: Query.resume(stretches, limit), opinions, holdings }
  for key in 0..key_count {
    start = place_in(stretches, key)
    world.key_logs[key] = KeyLog { reached: start.rank(), is_ended: start is :finished }
  }

  world.think()
  for move in moves + List.filled(100, Move.round) {
    if world.query.merge.is_done() { break }
    world.make(move)
  }

  expect world.query.merge.is_done()

  // The reply is the best of the rows that were sent, with the first for each key.
  var best = List<Record>()
  for record in world.given.sorted_by(each => sort_key(each.rank)) {
    if not best.any(other => other.rank.key == record.rank.key) { best.push(record) }
  }

  expect world.reply == best.first_items(limit)
  for key in 0..key_count { world.check_key(key) }
  world
}

fn World.check_key(self, key: Int) {
  log = @key_logs[key]
  last_of_full = @reply.get(@query.merge.limit - 1).map(record => sort_key(record.rank))
  got_far_enough =
    last_of_full is some(last) and log.reached is some(rank) and sort_key(rank) >= last

  is_missing = @query.merge.missing().any(range => range.has(key))
  expect is_missing == not (log.is_ended or got_far_enough)
  if is_missing { expect log.was_stranded or @time_left <= 0s }

  // A record that the workers agree on is left out only if its key is listed, or the reply is full
  // of better ones.
  record = @opinions[0].first_where(each => each.rank.key == key) else return
  if not @opinions[1].has(record) { return }
  if not place_in(@query.merge.stretches, key).is_before(record) { return }
  is_crowded_out = last_of_full is some(last) and last < sort_key(record.rank)
  expect @reply.has(record) or is_missing or is_crowded_out
}

test "a reply agrees with the sorted list of all records" (
  scores: [SmallScore?; key_count],
  held: [(SmallWorker, SmallKey, SmallKey); 6],
  limit: SmallLimit,
  moves: List<Move>,
) {
  truth = sorted_records(scores)
  world = play([truth, truth], held, limit, moves)

  // It's a part of the sorted list, so it's in order and has nothing twice.
  expect world.reply == truth.filter(record => world.reply.has(record))
  if world.query.merge.missing().is_empty() { expect world.reply == truth.first_items(limit) }
}

test "workers that disagree about scores don't repeat a key or break the order" (
  scores: [SmallScore?; key_count],
  other_scores: [SmallScore?; key_count],
  held: [(SmallWorker, SmallKey, SmallKey); 6],
  limit: SmallLimit,
  moves: List<Move>,
) {
  reply = play([sorted_records(scores), sorted_records(other_scores)], held, limit, moves).reply
  expect reply.map(record => sort_key(record.rank)).is_sorted()
  expect Set.of(reply.map(record => record.rank.key)).size == reply.size
}

type Early = Int where 0 <= it <= 2

// Workers hold keys up to or from one of a few, so that most slices can be backed up.
test "a reply agrees with the sorted list when workers are often late and have many copies" (
  scores: [SmallScore?; key_count],
  held: [(SmallWorker, Early, Early); 4],
  joiners: [(Early, Early); 4],
  limit: SmallLimit,
  moves: List<(Move, Bool)>,
) {
  var all_moves = joiners.map(((a, b)) => Move.join(4 * min(a, b), 4 * max(a, b) + 3))
  for (move, dozes) in moves {
    if dozes { all_moves.push(:doze) }
    if move is not :round | :wait(_) { all_moves.push(move) }
  }

  truth = sorted_records(scores)
  ranges =
    held.map(((worker, a, b)) => (worker, SmallKey(4 * min(a, b)), SmallKey(4 * max(a, b) + 3)))
  world = play([truth, truth], ranges, limit, all_moves)
  expect world.reply == truth.filter(record => world.reply.has(record))
}

test "a worker that runs out of time is lost, even if a lost backup had answered for its keys" {
  truth = sorted_records([none, none, none, some(0)])
  joins: List<Move> = [:join(4, 7), :join(0, 7), :join(0, 7), :join(0, 3)]
  dozes = List.filled(3, Move.doze)
  _ = play(
    [truth, truth],
    [(0, 0, 3), (1, 0, 7)],
    2,
    joins + dozes + [:answer(0)] + dozes + [:drop(0), :answer(4)] + dozes,
  )
}

test "a backup's answer still counts once the worker that was first late has been lost" {
  truth = [row(11, 0)]
  joins: List<Move> = [:join(0, 3), :join(0, 3), :join(0, 7), :join(4, 11)]
  moves: List<Move> = [:answer(1), :doze, :doze, :doze, :answer(2), :doze, :answer(0), :think]
  _ = play([truth, truth], [(0, 0, 3), (0, 4, 7), (2, 0, 3), (1, 0, 11)], 2, joins + moves)
}

// Where README.md says that a page leaves a key.
fn World.next_place(self, key: Int) -> KeyPlace {
  before = place_in(@query.merge.stretches, key)
  if @query.merge.missing().any(range => range.has(key)) {
    return if @key_logs[key].reached is some(rank) { :at(rank) } else { :start }
  }

  last = @reply.get(@query.merge.limit - 1) else return :finished
  if before.is_before(last) { :at(last.rank) } else { before }
}

data Page { held: [(SmallWorker, SmallKey, SmallKey); 4], limit: SmallLimit, moves: List<Move> }

// Follows the pages to the last. Once those that are given run out, one sound worker has every key.
fn walk(truth: List<Record>, pages: [Page]) {
  sound = Page { held: [(0, 0, key_count - 1); 4], limit: 2, moves: [] }
  var stretches: List<Stretch> = [at_start(0, key_count)]
  var seen = List<Record>(), were_all_complete = true
  for page in pages + List.filled(key_count, sound) {
    world = play([truth, truth], page.held, page.limit, page.moves, stretches)
    is_complete = world.query.merge.missing().is_empty()
    due = truth.filter(record => not seen.has(record))
    expect world.reply == due.filter(record => world.reply.has(record))
    if is_complete { expect world.reply == due.first_items(page.limit) }

    seen.extend(world.reply)
    were_all_complete = were_all_complete and is_complete
    if were_all_complete { expect seen == truth.first_items(seen.size) }

    stretches = world.query.merge.rest()
    for key in 0..key_count { expect place_in(stretches, key) == world.next_place(key) }
    for at in 1..stretches.size {
      (low, high) = (stretches[at - 1], stretches[at])
      expect low.range.to < high.range.from
        or (low.range.to == high.range.from and low.place != high.place)
    }

    expect stretches.is_empty() == (is_complete and world.reply.size < page.limit)
    if stretches.is_empty() { break }
  }

  expect stretches.is_empty() and seen.sorted_by(record => sort_key(record.rank)) == truth
}

test "following the pages gives every record once, whatever happens during each" (
  scores: [SmallScore?; key_count],
  pages: [Page; 5],
) {
  walk(sorted_records(scores), pages)
}

test "so do short pages, which leave the keys at many different places" (
  scores: [SmallScore; key_count],
  pages: [(Page, Early); 8],
) {
  truth = sorted_records(scores.map(score => some(score)))
  walk(truth, pages.map(((page, extra)) => Page { ..page, limit: 1 + extra }))
}

test "a page can fill up while a backup for keys that are further on is silent" {
  truth = [row(4, 1)]
  world = play(
    [truth, truth],
    [(0, 0, 0), (1, 0, 0), (2, 1, 4)],
    1,
    [:doze, :answer(2), :doze],
    [past(0, 1, 1, 0), at_start(1, 5)],
  )

  expect world.reply == truth and world.query.merge.missing() == []
  expect world.query.merge.rest() == [past(0, 1, 1, 0), past(1, 5, 4, 1)]
}
