// Connects workers and clients to a relay, on real sockets or on the simulated network.
import net
import tasks
import server/listener
import ./worker { Report, Worker }

const max_line_size = 8192

pub data Ports { clients: net.Port, workers: net.Port }

// This many ranges, whose first keys are `stride` apart.
pub fn stripes(from: Int, stride: Int = 2, width: Int = 1, count: Size = 256) -> Text {
  List.filled_by(count, i => "{from + i * stride} {from + i * stride + width}").join(" ")
}

// What a client gets for these keys from workers with the usual scores and payload.
pub fn rows(keys: [Int]) -> Text { keys.map(key => "row {key} {1000 - key} x\n").join("") }

pub fn sleep_until(time: MonotonicTime) { _ = tasks.sleep(time - Clock.monotonic()) }

pub fn connect(port: net.Port) -> net.Conn {
  net.connect("127.0.0.1", port) catch e { panic("couldn't connect: {e}") }
}

pub fn say(socket: net.Conn, text: Str) {
  socket.add(text.bytes) catch e { panic("couldn't send {text.first_bytes(60)}: {e}") }
}

// Dials in, and reads no further than `ok`.
pub fn join(ports: Ports, ranges: Str) -> net.Conn {
  socket = connect(ports.workers)
  say(socket, "hold {ranges}\n")
  var greeting = List<u8>()
  _ = Net.read(socket, edit greeting, 3)
  if greeting != "ok\n" { panic("a worker was refused") }
  socket
}

// Dials in, and answers until it's canceled or either side hangs up.
pub fn serve(ports: Ports, worker: Worker) -> ignorable Report {
  socket = join(ports, worker.ranges)
  worker.play(socket.id())
}

// The workers dial in one after another, answer while `f` runs, and hang up. It panics if the relay
// disconnects one.
pub fn with_workers(ports: Ports, workers: [Worker], f: fn()) -> ignorable List<Report> {
  sockets = workers.map(worker => join(ports, worker.ranges))
  ids = sockets.map(socket => socket.id())
  tasks.race(f, () => tasks.map_index(workers.size, i => {
    report = workers[i].play(ids[i])
    if report.was_disconnected { panic("the relay disconnected a sound worker") }
    report
  })).1
}

// Sends a request on a new connection, and reads nothing.
pub fn send_request(ports: Ports, request: Str) -> net.Conn {
  socket = connect(ports.clients)
  say(socket, "{request}\n")
  socket
}

// Returns the reply, with the line `cut off` if that lacks its last.
pub fn ask(ports: Ports, request: Str) -> Text {
  socket = send_request(ports, request)
  var connection = listener.wrap_outgoing(socket.id(), forever), reply = ""
  loop {
    line = connection.read_line(max_line_size) catch _ { return reply + "cut off\n" }
    reply.add("{line.utf8_lossy()}\n")
    if ["complete", "partial", "error"].any(word => line.starts_with(word)) { return reply }
  }
}

pub fn expect_reply(ports: Ports, request: Str, wanted: Str) {
  reply = ask(ports, request)
  if reply != wanted {
    panic("{request.first_bytes(40)} got {reply.last_bytes(80)}, and not {wanted.last_bytes(80)}")
  }
}
