// The tests' one pretend worker, for real sockets and for the simulated network. It reads a line,
// answers it and reads the next, and panics if the relay breaks the protocol.
import net
import tasks
import server/listener

const max_line_size = 2048

// Every key has a record. These are the ways in which workers differ.
pub data Worker {
  ranges: Text,  // as in its `hold`
  scoring: Scoring = :falling,
  payload: Text = "x",  // A question that is a number asks for that many of it.
  scan_delay: Duration = 0s,  // before each scan's first batch
  batch_delay: Duration = 0s,  // before every batch
  is_hung: Bool = false,  // It answers only pings.
  ends_late: Bool = false,  // It says `end` only once it's asked for more than it has.
  line_budget: Int = Int.max_value(),  // It hangs up after this many rows and ends.
  releases: List<List<Keys>> = [],  // It sends the nth of these when it's asked for its nth batch.
}

pub data Keys { from: Int, to: Int }

fn Keys.overlaps(self, other: Keys) -> Bool { @from < other.to and other.from < @to }

pub type Scoring =
  | falling      // 1000 less the key
  | tied         // 7
  | interleaved  // minus the key's remainder by `score_count`, so all slices interleave

pub const score_count = 64

pub fn Scoring.score(self, key: Int) -> Int {
  match self {
    :falling => 1000 - key
    :tied => 7
    :interleaved => -(key % score_count)
  }
}

// Returns the key that follows `previous` in the records of these keys, or the first of them.
pub fn Scoring.next_key(self, keys: Keys, previous: Int?) -> Int? {
  Keys { from, to } = keys
  stride = if self is :interleaved { score_count } else { 1 }
  if previous is some(key) {
    next = max(key + stride, from + (key - from).floor_mod(stride))
    if next < to { return next }
  }

  for remainder in (previous.map(key => key % stride + 1) else 0)..stride {
    key = from + (remainder - from).floor_mod(stride)
    if key < to { return key }
  }

  none
}

pub fn number(word: Str) -> Int { word.to_int() else panic("not a number: {word}") }

// How many releases all the workers have had answered.
pub shared port Released = Counter { add, count }

default Released = Counter {}

type Counter { total: Int = 0 }

fn Counter.add(edit self) { @total += 1 }

fn Counter.count(self) -> Int { @total }

// What a worker has been through. `heard` has each of the relay's lines but the pings.
pub data Report {
  heard: List<(Text, MonotonicTime)> = [],
  batch_count: Int = 0,
  unanswered: Deque<Keys> = Deque(),  // its releases
  was_disconnected: Bool = false,
}

pub fn Report.lines(self) -> List<Text> { @heard.map(each => copy each.0) }

// `next` is none once it has no more records.
data Scan { keys: Keys, next: Int?, payload: Text, is_open: Bool = true }

data Session {
  worker: Worker,
  line_count: Int = 0,
  scans: Map<Text, Scan> = Map(),
  deleted: List<Keys> = [],
  report: Report = Report {},
}

// Answers on a connection that has had its `ok`, until it's canceled or either side hangs up.
pub fn Worker.play(self, socket: net.ConnId) -> Report {
  var connection = listener.wrap_outgoing(socket, forever), session = Session { worker: self }
  session.run(edit connection) catch _ { session.report.was_disconnected = not tasks.is_canceled() }

  session.report
}

fn Session.run(edit self, edit connection: listener.Connection) {
  loop {
    line = connection.read_line(max_line_size).utf8_lossy()
    if line != "ping" { @report.heard.push((line, Clock.monotonic())) }
    words = line.words().list()
    match words {
      ["scan", id, from, to, count, after, ..] => {
        @open(id, Keys { from: number(from), to: number(to) }, after, words[6..].join(" "))
        @answer(edit connection, id, number(count), @worker.scan_delay + @worker.batch_delay)
      }
      ["more", id, count] => @answer(edit connection, id, number(count), @worker.batch_delay)
      ["cancel", id] => @scan(id).is_open = false
      ["released", from, to] => @delete(Keys { from: number(from), to: number(to) })
      ["ping"] => connection.send("pong\n")
      ["error", ..] => {}  // The relay is about to hang up.
      else => panic("the relay said: {line}")
    }

    if @report.batch_count > 0 and @line_count == @worker.line_budget {
      connection.flush()
      return Net.close(connection.socket)
    }
  }
}

fn Session.scan(self, id: Str) -> edit Scan { @scans.get(id) else panic("no such scan: {id}") }

fn Session.open(edit self, id: Str, keys: Keys, after: Str, question: Str) {
  if @deleted.any(each => each.overlaps(keys)) { panic("scan {id} is of released keys") }
  previous = if after == "-" { none } else { number(after.cut(':').0) }
  @scans[id] = Scan {
    keys,
    next: @worker.scoring.next_key(keys, previous),
    payload: @worker.payload.repeat(question.to_int() else 1),
  }
}

fn Session.delete(edit self, keys: Keys) {
  if @report.unanswered.pop_front() != keys { panic("{keys} weren't the next to be released") }
  if @scans.any((_, scan) => scan.is_open and scan.keys.overlaps(keys)) {
    panic("{keys} were released under an open scan")
  }

  @deleted.push(keys)
  Released.add()
}

fn Session.answer(
  edit self,
  edit connection: listener.Connection,
  id: Str,
  count: Int,
  delay: Duration,
) {
  if not @scan(id).is_open or @worker.is_hung { return }
  for keys in @worker.releases.get(@report.batch_count) else [] {
    connection.send("release {keys.from} {keys.to}\n")
    @report.unanswered.push_back(keys)
  }

  // Otherwise what it sends would be held back while more requests are waiting.
  if delay > 0s {
    connection.flush()
    if tasks.sleep(delay) is not :woke { return }
  }

  lines =
    @next_batch(id, count).first_items(@worker.line_budget - @line_count).map(each => copy each)
  @line_count += lines.size
  @report.batch_count += 1
  connection.send(lines.join(""))
}

fn Session.next_batch(edit self, id: Str, count: Int) -> List<Text> {
  (scoring, ends_late) = (@worker.scoring, @worker.ends_late)
  edit scan = @scan(id)
  var lines = List<Text>()
  while lines.size < count and scan.next is some(key) {
    lines.push("row {id} {key} {scoring.score(key)} {scan.payload}\n")
    scan.next = scoring.next_key(scan.keys, key)
  }

  if scan.next is none and (lines.size < count or not ends_late) {
    lines.push("end {id}\n")
    scan.is_open = false
  }

  lines
}
