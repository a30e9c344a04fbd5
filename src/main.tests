// What the scenes share. Those are in src/scenes, a file for each topic, and run the real main on a
// simulated network and clock. A scene plays its workers line by line with `join` and `send`, or
// leaves that to the pretend worker of test/support/worker.stet.
import server/scenarios { connect_to, write_bytes }
import /test/support/peers { Ports }

pub const ports = Ports { clients: 8090, workers: 7001 }

pub fn with_relay(scenario: fn()) {
  settings = ["--clients", "127.0.0.1:8090", "--workers", "127.0.0.1:7001"]
  scenarios.run(main, settings: settings, scenario)
}

// Sends text on the named connection, which stays open, and returns what arrives within 200 ms.
pub fn send(connection: Str, text: Str) -> Text {
  write_bytes(connection, text, 200ms).bytes().utf8_lossy()
}

pub fn receive(connection: Str) -> Text { send(connection, "") }

pub fn join(worker: Str, ranges: Str) {
  connect_to(worker, ports.workers)
  expect send(worker, "hold {ranges}\n") == "ok\n"
}

// Expects the relay to respond to `text` with `goodbye`, and to close the connection.
pub fn expect_refusal(connection: Str, text: Str, goodbye: Str) {
  reply = write_bytes(connection, text, 200ms)
  expect reply.bytes().utf8_lossy() == goodbye
  expect reply.is_closed()
}

// What a client gets for these keys from pretend workers.
pub fn rows(from: Int, count: Int) -> Text { peers.rows(List.filled_by(count, i => from + i)) }

// What a worker sends for these rows.
pub fn rows_for(id: Str, from: Int, count: Int) -> Text {
  rows(from, count).replace("row", "row {id}")
}

// Replaces a reply's cursor by a star, and returns it too.
pub fn cut_cursor(reply: Str) -> (Text, Text) {
  line = reply.lines().first_where(each => each.starts_with("next ")) else return (reply, "")
  (reply.replace(line, "next *"), line.trim_prefix("next "))
}
