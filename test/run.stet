// Runs the built relay on real sockets, with the largest sizes and with many clients.
//
// The scores interleave and have many ties. Each question is the size of the payloads.
import tasks
import server/listener
import ./support/peers {
  Ports, ask, connect, expect_reply, send_request, sleep_until, stripes, with_workers,
}
import ./support/relay
import ./support/worker { Keys, Released, Scoring, Worker, score_count }

const max_line_size = 33_000
const scoring = Scoring.interleaved

fn holder(ranges: Str) -> Worker { Worker { ranges, scoring, ends_late: true } }

fn row_line(key: Int, payload: Str) -> Text { "row {key} {scoring.score(key)} {payload}" }

// Expects a complete reply with exactly the right records.
fn expect_complete(
  ports: Ports,
  to: Int,
  limit: Int,
  payload_size: Int,
  timeout_ms: Int = 600_000,
) {
  socket = send_request(ports, "query 0 {to} {limit} {timeout_ms} {payload_size}")
  var connection = listener.wrap_outgoing(socket.id(), 60s)
  payload = "x".repeat(payload_size)
  var count = 0
  for remainder in 0..score_count {
    for key in remainder..to by score_count {
      if count == limit { break }
      expect_line(edit connection, row_line(key, payload))
      count += 1
    }
  }

  expect_line(edit connection, "complete {count}")
}

// Follows the pages to the last, and expects each to be complete, with exactly the right records.
fn walk(ports: Ports, to: Int, limit: Int) {
  socket = connect(ports.clients)
  var connection = listener.wrap_outgoing(socket.id(), 60s)
  var cursor = "-", next = scoring.next_key(Keys { from: 0, to }, none)
  loop {
    connection.send("page 0 {to} {limit} 600000 {cursor} 1\n")
    var count = 0
    while count < limit and next is some(key) {
      expect_line(edit connection, row_line(key, "x"))
      next = scoring.next_key(Keys { from: 0, to }, key)
      count += 1
    }

    if count == limit { cursor = read_cursor(edit connection) }
    expect_line(edit connection, "complete {count}")
    if count < limit { return }
  }
}

fn read_cursor(edit connection: listener.Connection) -> Text {
  line = connection.read_line(max_line_size).utf8_lossy()
  line.strip_prefix("next ") else panic("wanted a cursor, but got {line.first_bytes(60)}")
}

// Only every other key of the 256 from `from` is held, so each cursor has the most stretches.
fn walk_with_gaps(ports: Ports, from: Int) {
  socket = connect(ports.clients)
  var connection = listener.wrap_outgoing(socket.id(), 60s), cursor = "-"
  for key in List.filled_by(128, i => from + 2 * i).sorted_by(key => key % score_count) {
    connection.send("page {from} {from + 256} 1 600000 {cursor} 1\n")
    expect_line(edit connection, row_line(key, "x"))
    for gap in from + 1..from + 256 by 2 { expect_line(edit connection, "missing {gap} {gap + 1}") }
    cursor = read_cursor(edit connection)
    expect_line(edit connection, "partial 1")
  }
}

fn expect_line(edit connection: listener.Connection, wanted: Str) {
  line = connection.read_line(max_line_size).utf8_lossy()
  if line != wanted {
    panic("wanted {wanted.first_bytes(60)}, but got {line.first_bytes(60)}")
  }
}

// Expects the keys up to `to` to be released one by one, and then to be missing.
fn expect_released(ports: Ports, to: Int) {
  _ = tasks.within(30s, () => {
    while Released.count() < to and tasks.sleep(10ms) is :woke {}
  })

  if Released.count() != to { panic("only {Released.count()} releases were answered") }
  expect_reply(ports, "query 0 {to} 1 1000", "missing 0 {to}\npartial 0\n")
}

// Clients ask for the largest payloads one after another, read nothing, and then all leave.
fn ask_without_reading(ports: Ports, client_count: Int, limit: Int) {
  leaving_time = Clock.monotonic() + 3s
  tasks.each_index(client_count, i => {
    _ = tasks.sleep(2s * i / client_count)
    _socket = send_request(ports, "query 0 1250000 {limit} 600000 4096")
    sleep_until(leaving_time)
  })
}

// Waits until the relay has the memory to answer a query, which needs no worker.
fn wait_for_memory(ports: Ports) {
  for _ in 0..60 {
    _ = tasks.sleep(1s)
    if ask(ports, "query 2000000 2000001 1 1000") != "error full\n" { return }
  }

  panic("the relay's memory wasn't freed")
}

// Starts a relay with these workers, and runs `clients` once they have all joined. It panics if the
// relay drops a worker.
fn with_relay(
  name: Str,
  workers: [Worker],
  clients: fn(Ports) fails listener.EndReason,
  memory: Setting? = none,
) {
  relay.run(name, memory, ports => {
    with_workers(ports, workers, () => clients(ports) catch e {
      panic("a client was cut off: {e}")
    })
  })
}

fn main() {
  overlapping = List.filled_by(8, i => holder("{i * 150_000} {i * 150_000 + 200_000}"))
  flaky = [Worker { ..holder("0 1250000"), line_budget: 300_001 }] + overlapping

  with_relay("the largest limit, with a drop", flaky, ports => {
    expect_complete(ports, 1_250_000, 1_000_000, 20)
  })

  with_relay(
    "the largest payloads",
    overlapping,
    ports => expect_complete(ports, 1_250_000, 50_000, 4096),
  )
  with_relay("300 clients at once, with a drop", flaky, ports => {
    tasks.each_index(300, i => expect_complete(ports, 4000 * (i + 1), 2000, 20))
  })

  striped = List.filled_by(64, i => holder(stripes(3 * i, stride: 64 * 3, width: 3)))
  with_relay("the most ranges", striped, ports => expect_complete(ports, 16_384 * 3, 20_000, 20))

  with_relay("pages of the most ranges", striped, ports => walk(ports, 16_384 * 3, 20_000))
  with_relay("the largest pages, with a drop", flaky, ports => walk(ports, 1_250_000, 1_000_000))

  // At its first scan, each releases all of its keys one by one.
  movers = List.filled_by(64, i => {
    keys = List.filled_by(768, j => (j / 3 * 64 + i) * 3 + j % 3)
    Worker { ..striped[i], releases: [keys.map(key => Keys { from: key, to: key + 1 })] }
  })

  with_relay("releasing the most ranges during a query", movers, ports => {
    expect_complete(ports, 16_384 * 3, 2000, 20)
    expect_released(ports, 16_384 * 3)
  })

  far = 9_000_000_000_000_000_000
  gapped = holder(stripes(far, count: 128))
  with_relay("the most stretches", [gapped], ports => walk_with_gaps(ports, far))

  // The hung worker is chosen, as it holds every key, and the others' ranges are its backups.
  hung = Worker { ranges: "0 {16_384 * 3}", is_hung: true }
  first_stripe = holder(stripes(0, stride: 64 * 3, width: 3, count: 255))
  with_relay("the most backups", [hung, first_stripe] + striped[1..], ports => {
    expect_complete(ports, 255 * 64 * 3, 2000, 4096, timeout_ms: 16_000)
  })

  for (client_count, limit) in [(100, 10_000), (500, 2000), (500, 200)] {
    with_relay(
      "{client_count} clients that don't read {limit} records, in 64 MB",
      overlapping,
      ports => {
        ask_without_reading(ports, client_count, limit)
        wait_for_memory(ports)
        expect_complete(ports, 1_250_000, 2000, 20)
      },
      memory: "64M",
    )
  }
}
