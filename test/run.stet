// Runs the built relay on real sockets, with the largest sizes and with many clients.
//
// Every key has a record, whose score is minus the key's remainder by `score_count`. So all slices
// interleave, and there are many ties.
import net
import tasks
import server/listener
import ./support/relay { Ports }

const score_count = 64
const max_line_size = 33_000

// The worker drops once it has sent `row_budget` records. At its first scan it releases each of
// `moved_keys`, which are all of its keys in ascending order.
data Worker {
  ranges: Text,
  row_budget: Int = Int.max_value(),
  is_hung: Bool = false,
  moved_keys: List<Int> = [],
}

// Where a scan has got to. `next` is none at its end.
data Cursor { from: Int, to: Int, next: Int?, payload: Text }

fn number(word: Str) -> Int { word.to_int() else panic("not a number: {word}") }

// Returns the key that follows `previous` in a range's records, or the first of them.
fn next_key(from: Int, to: Int, previous: Int?) -> Int? {
  if previous is some(key) {
    same_score = max(key + score_count, from + (key - from).floor_mod(score_count))
    if same_score < to { return same_score }
  }

  for remainder in (previous.map(key => key % score_count + 1) else 0)..score_count {
    key = from + (remainder - from).floor_mod(score_count)
    if key < to { return key }
  }

  none
}

fn row_fields(key: Int, payload: Str) -> Text { "{key} {-(key % score_count)} {payload}" }

// Answers scans until the worker drops or is canceled. The question is the size of the payloads.
fn play(worker: Worker, socket: net.ConnId) {
  var connection = listener.wrap_outgoing(socket, 60s)
  var cursors = Map<Text, Cursor>(), budget = worker.row_budget, released_count = 0
  loop {
    line = connection.read_line(max_line_size).utf8_lossy()
    if worker.is_hung and line != "ping" { continue }
    (id, count) = match line.words().list() {
      ["scan", id, from, to, count, after, size] => {
        if cursors.is_empty() {
          for key in worker.moved_keys { connection.send("release {key} {key + 1}\n") }
        }

        previous = if after == "-" { none } else { number(after.cut(':').0) }
        next = next_key(number(from), number(to), previous)
        cursors[id] = Cursor {
          from: number(from),
          to: number(to),
          next,
          payload: "x".repeat(number(size)),
        }

        (id, number(count))
      }
      ["more", id, count] => (id, number(count))
      ["cancel", id] => (id, 0)
      ["ping"] => {
        connection.send("pong\n")
        continue
      }
      ["released", from, _] if number(from) == worker.moved_keys[released_count] => {
        released_count += 1
        Released.add()
        continue
      }
      else => panic("the relay said: {line}")
    }

    edit cursor = cursors.get(id) else panic("no such scan: {line}")
    if count > 0 and released_count > 0 and cursor.from <= worker.moved_keys[released_count - 1] {
      panic("the relay asked for keys that it had released: {line}")
    }

    var lines = ""
    for _ in 0..min(count, budget) {
      key = cursor.next else {
        lines.add("end {id}\n")
        break
      }

      lines.add("row {id} {row_fields(key, cursor.payload)}\n")
      cursor.next = next_key(cursor.from, cursor.to, key)
      budget -= 1
    }

    connection.send(lines)
    if budget == 0 { return connection.flush() }
  }
}

fn join_and_play(ports: Ports, worker: Worker) {
  socket = net.connect("127.0.0.1", ports.workers)
  socket.add("hold {worker.ranges}\n".bytes)
  var greeting = listener.wrap_outgoing(socket.id(), 60s)
  if greeting.read_line(max_line_size) != "ok" { panic("a worker was refused") }
  Roll.add()
  play(worker, socket.id())
}

shared port Roll = Counter { add, count }
shared port Released = Counter { add, count }

default Released = Counter {}

type Counter { total: Int = 0 }

fn Counter.add(edit self) { @total += 1 }

fn Counter.count(self) -> Int { @total }

// Expects a complete reply with exactly the right records.
fn ask(ports: Ports, to: Int, limit: Int, payload_size: Int, timeout_ms: Int = 600_000) {
  socket = net.connect("127.0.0.1", ports.clients)
  var connection = listener.wrap_outgoing(socket.id(), 60s)
  connection.send("query 0 {to} {limit} {timeout_ms} {payload_size}\n")
  payload = "x".repeat(payload_size)
  var count = 0
  for remainder in 0..score_count {
    for key in remainder..to by score_count {
      if count == limit { break }
      expect_line(edit connection, "row {row_fields(key, payload)}")
      count += 1
    }
  }

  expect_line(edit connection, "complete {count}")
}

// Follows the pages to the last, and expects each to be complete, with exactly the right records.
fn walk(ports: Ports, to: Int, limit: Int) {
  socket = net.connect("127.0.0.1", ports.clients)
  var connection = listener.wrap_outgoing(socket.id(), 60s)
  var cursor = "-", next = next_key(0, to, none)
  loop {
    connection.send("page 0 {to} {limit} 600000 {cursor} 1\n")
    var count = 0
    while count < limit and next is some(key) {
      expect_line(edit connection, "row {row_fields(key, "x")}")
      next = next_key(0, to, key)
      count += 1
    }

    if count == limit { cursor = read_cursor(edit connection) }
    expect_line(edit connection, "complete {count}")
    if count < limit { return }
  }
}

fn read_cursor(edit connection: listener.Connection) -> Text {
  line = connection.read_line(max_line_size).utf8_lossy()
  line.strip_prefix("next ") else panic("wanted a cursor, but got {line.first_bytes(60)}")
}

// Only every other key of the 256 from `from` is held, so each cursor has the most stretches.
fn walk_with_gaps(ports: Ports, from: Int) {
  socket = net.connect("127.0.0.1", ports.clients)
  var connection = listener.wrap_outgoing(socket.id(), 60s), cursor = "-"
  for key in List.filled_by(128, i => from + 2 * i).sorted_by(key => key % score_count) {
    connection.send("page {from} {from + 256} 1 600000 {cursor} 1\n")
    expect_line(edit connection, "row {row_fields(key, "x")}")
    for gap in from + 1..from + 256 by 2 { expect_line(edit connection, "missing {gap} {gap + 1}") }
    cursor = read_cursor(edit connection)
    expect_line(edit connection, "partial 1")
  }
}

fn expect_line(edit connection: listener.Connection, wanted: Str) {
  line = connection.read_line(max_line_size).utf8_lossy()
  if line != wanted {
    panic("wanted {wanted.first_bytes(60)}, but got {line.first_bytes(60)}")
  }
}

// Expects the keys up to `to` to be released one by one, and then to be missing.
fn expect_released(ports: Ports, to: Int) {
  _ = tasks.within(30s, () => {
    while Released.count() < to and tasks.sleep(10ms) is :woke {}
  })

  if Released.count() != to { panic("only {Released.count()} releases were answered") }
  socket = net.connect("127.0.0.1", ports.clients)
  var connection = listener.wrap_outgoing(socket.id(), 60s)
  connection.send("query 0 {to} 1 1000\n")
  expect_line(edit connection, "missing 0 {to}")
}

// Clients ask for the largest payloads one after another, read nothing, and then all leave.
fn ask_without_reading(ports: Ports, client_count: Int, limit: Int) {
  leaving_time = Clock.monotonic() + 3s
  tasks.each_index(client_count, i => {
    _ = tasks.sleep(2s * i / client_count)
    socket = net.connect("127.0.0.1", ports.clients)
    socket.add("query 0 1250000 {limit} 600000 4096\n".bytes)
    _ = tasks.sleep(leaving_time - Clock.monotonic())
  })
}

// Waits until the relay has the memory to answer a query, which needs no worker.
fn wait_for_memory(ports: Ports) {
  for _ in 0..60 {
    _ = tasks.sleep(1s)
    socket = net.connect("127.0.0.1", ports.clients)
    var connection = listener.wrap_outgoing(socket.id(), 60s)
    connection.send("query 2000000 2000001 1 1000\n")
    if connection.read_line(max_line_size) != "error full" { return }
  }

  panic("the relay's memory wasn't freed")
}

// Starts a relay with these workers, and runs `clients` once they have all joined. It panics if the
// relay drops a worker.
fn with_relay<E>(
  name: Str,
  workers: [Worker],
  clients: fn(Ports) fails E,
  memory: Setting? = none,
) {
  relay.run(name, memory, ports => {
    with Roll = Counter {} {
      tasks.cancel_when(
        () => {
          while Roll.count() < workers.size and tasks.sleep(10ms) is :woke {}
          clients(ports)
        },
        () => tasks.each_index(workers.size, i => join_and_play(ports, workers[i]) catch reason {
          if not tasks.is_canceled() { panic("a worker's connection ended: {reason}") }
        }),
      )
    }
  })
}

fn main() {
  overlapping = List.filled_by(8, i => Worker { ranges: "{i * 150_000} {i * 150_000 + 200_000}" })
  flaky = [Worker { ranges: "0 1250000", row_budget: 300_001 }] + overlapping

  with_relay("the largest limit, with a drop", flaky, ports => {
    ask(ports, 1_250_000, 1_000_000, 20)
  })

  with_relay("the largest payloads", overlapping, ports => ask(ports, 1_250_000, 50_000, 4096))
  with_relay("300 clients at once, with a drop", flaky, ports => {
    tasks.each_index(300, i => ask(ports, 4000 * (i + 1), 2000, 20))
  })

  striped = List.filled_by(64, i => {
    Worker {
      ranges: List.filled_by(256, j => "{(j * 64 + i) * 3} {(j * 64 + i + 1) * 3}").join(" "),
    }
  })

  with_relay("the most ranges", striped, ports => ask(ports, 16_384 * 3, 20_000, 20))

  with_relay("pages of the most ranges", striped, ports => walk(ports, 16_384 * 3, 20_000))
  with_relay("the largest pages, with a drop", flaky, ports => walk(ports, 1_250_000, 1_000_000))

  movers = List.filled_by(64, i => {
    Worker { ..striped[i], moved_keys: List.filled_by(768, j => (j / 3 * 64 + i) * 3 + j % 3) }
  })

  with_relay("releasing the most ranges during a query", movers, ports => {
    ask(ports, 16_384 * 3, 2000, 20)
    expect_released(ports, 16_384 * 3)
  })

  far = 9_000_000_000_000_000_000
  gapped = Worker { ranges: List.filled_by(128, i => "{far + 2 * i} {far + 2 * i + 1}").join(" ") }
  with_relay("the most stretches", [gapped], ports => walk_with_gaps(ports, far))

  // The hung worker is chosen, as it holds every key, and the others' ranges are its backups.
  hung = Worker { ranges: "0 {16_384 * 3}", is_hung: true }
  first_stripe = Worker {
    ranges: List.filled_by(255, j => "{j * 64 * 3} {(j * 64 + 1) * 3}").join(" "),
  }

  with_relay("the most backups", [hung, first_stripe] + striped[1..], ports => {
    ask(ports, 255 * 64 * 3, 2000, 4096, timeout_ms: 16_000)
  })

  for (client_count, limit) in [(100, 10_000), (500, 2000), (500, 200)] {
    with_relay(
      "{client_count} clients that don't read {limit} records, in 64 MB",
      overlapping,
      ports => {
        ask_without_reading(ports, client_count, limit)
        wait_for_memory(ports)
        ask(ports, 1_250_000, 2000, 20)
      },
      memory: "64M",
    )
  }
}
