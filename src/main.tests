// These tests run the real main on a simulated network and clock.
import server/scenarios { connect_to, write_bytes }

with scenarios

const worker_port = 8090

fn with_relay(scenario: fn()) {
  scenarios.run(main, settings: ["--workers", "127.0.0.1:{worker_port}"], scenario)
}

// Sends text on the named connection, which stays open, and returns what arrives within 200 ms.
fn send(connection: Str, text: Str) -> Text {
  write_bytes(connection, text, 200ms).bytes().utf8_lossy()
}

fn join(worker: Str, ranges: Str) {
  connect_to(worker, worker_port)
  expect send(worker, "hold {ranges}\n") == "ok\n"
}

// Expects the relay to respond to `text` with `goodbye`, and to close the connection.
fn expect_refusal(connection: Str, text: Str, goodbye: Str) {
  reply = write_bytes(connection, text, 200ms)
  expect reply.bytes().utf8_lossy() == goodbye
  expect reply.is_closed()
}

test "workers announce their ranges, and a bad announcement closes the connection" {
  with_relay(() => {
    join("a", "0 10 20 30")
    join("b", "5 25")

    connect_to("c", worker_port)
    expect_refusal("c", "hold 9 3\n", "error bad line\n")
    connect_to("d", worker_port)
    expect_refusal("d", "hold " + "1".repeat(20_000), "error line too long\n")
  })
}
