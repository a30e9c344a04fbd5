// Workers and clients for a relay on real sockets. Every key has a record, whose score is 1000 less
// the key.
import net
import tasks
import server/listener
import ./relay { Ports }

const max_line_size = 8192

// It reads a line, answers it and reads the next. A hung one answers only pings.
pub data Worker {
  ranges: Text,
  batch_delay: Duration = 0s,
  is_hung: Bool = false,
  payload_size: Size = 1,
}

// This many ranges, whose first keys are `stride` apart.
pub fn stripes(from: Int, stride: Int = 2, width: Int = 1, count: Size = 256) -> Text {
  List.filled_by(count, i => "{from + i * stride} {from + i * stride + width}").join(" ")
}

pub fn rows(keys: [Int]) -> Text { keys.map(key => "row {key} {1000 - key} x\n").join("") }

pub fn number(word: Str) -> Int { word.to_int() else panic("not a number: {word}") }

pub fn sleep_until(time: MonotonicTime) { _ = tasks.sleep(time - Clock.monotonic()) }

fn connect(port: net.Port, line: Str) -> net.Conn {
  socket = net.connect("127.0.0.1", port) catch e { panic("couldn't connect: {e}") }
  say(socket, "{line}\n")
  socket
}

pub fn say(socket: net.Conn, text: Str) {
  socket.add(text.bytes) catch e { panic("couldn't send {text.first_bytes(60)}: {e}") }
}

// Dials in, and reads no further than `ok`.
pub fn join(ports: Ports, ranges: Str) -> net.Conn {
  socket = connect(ports.workers, "hold {ranges}")
  var greeting = List<u8>()
  _ = Net.read(socket, edit greeting, 3)
  if greeting != "ok\n" { panic("a worker was refused") }
  socket
}

// Answers until it's canceled, and returns how many batches it gave.
fn Worker.play(self, socket: net.ConnId) -> Int {
  var connection = listener.wrap_outgoing(socket, forever)
  var unsent = Map<Text, (Int, Int)>(), batch_count = 0
  payload = "x".repeat(@payload_size)
  loop {
    line = (connection.read_line(max_line_size) catch _ { break }).utf8_lossy()
    if @is_hung and line != "ping" { continue }
    (id, count) = match line.words().list() {
      ["scan", id, from, to, count, after, ..] => {
        first = if after == "-" { 0 } else { number(after.cut(':').0) + 1 }
        unsent[id] = (max(first, number(from)), number(to))
        (id, number(count))
      }
      ["more", id, count] => (id, number(count))
      ["cancel", _] => continue
      ["ping"] => {
        connection.send("pong\n") catch _ { break }
        continue
      }
      else => panic("the relay said: {line}")
    }

    (from, to) = unsent.get(id) else panic("no such scan: {line}")
    if from > to { continue }
    if @batch_delay > 0s { _ = tasks.sleep(@batch_delay) }
    var lines = ""
    for key in from..min(from + count, to) { lines.add("row {id} {key} {1000 - key} {payload}\n") }
    if from + count >= to { lines.add("end {id}\n") }
    unsent[id] = (if from + count >= to { to + 1 } else { from + count }, to)
    batch_count += 1
    connection.send(lines) catch _ { break }
    if @batch_delay > 0s {
      connection.flush() catch _ { break }
    }
  }

  if not tasks.is_canceled() { panic("the relay disconnected a sound worker") }
  batch_count
}

// The workers dial in, answer while `f` runs, and hang up. Returns how many batches each gave. It
// panics if the relay disconnects one.
pub fn with_workers(ports: Ports, workers: [Worker], f: fn()) -> ignorable List<Int> {
  sockets = workers.map(worker => join(ports, worker.ranges))
  ids = sockets.map(socket => socket.id())
  tasks.race(f, () => tasks.map_index(workers.size, i => workers[i].play(ids[i]))).1
}

// Sends a request on a new connection, and reads nothing.
pub fn send_request(ports: Ports, request: Str) -> net.Conn { connect(ports.clients, request) }

// Returns the reply, with the line `cut off` if that lacks its last.
pub fn ask(ports: Ports, request: Str) -> Text {
  socket = send_request(ports, request)
  var connection = listener.wrap_outgoing(socket.id(), forever), reply = ""
  loop {
    line = connection.read_line(max_line_size) catch _ { return reply + "cut off\n" }
    reply.add("{line.utf8_lossy()}\n")
    if ["complete", "partial", "error"].any(word => line.starts_with(word)) { return reply }
  }
}

pub fn expect_reply(ports: Ports, request: Str, wanted: Str) {
  reply = ask(ports, request)
  if reply != wanted {
    panic("{request.first_bytes(40)} got {reply.last_bytes(80)}, and not {wanted.last_bytes(80)}")
  }
}
