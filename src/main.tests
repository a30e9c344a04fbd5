// These tests run the real main on a simulated network and clock.
import server/scenarios { close, connect_to, wait, write_bytes }

with scenarios

const worker_port = 7001

fn with_relay(scenario: fn()) {
  settings = ["--clients", "127.0.0.1:8090", "--workers", "127.0.0.1:7001"]
  scenarios.run(main, settings: settings, scenario)
}

// Sends text on the named connection, which stays open, and returns what arrives within 200 ms.
fn send(connection: Str, text: Str) -> Text {
  write_bytes(connection, text, 200ms).bytes().utf8_lossy()
}

fn receive(connection: Str) -> Text { send(connection, "") }

fn join(worker: Str, ranges: Str) {
  connect_to(worker, worker_port)
  expect send(worker, "hold {ranges}\n") == "ok\n"
}

// Expects the relay to respond to `text` with `goodbye`, and to close the connection.
fn expect_refusal(connection: Str, text: Str, goodbye: Str) {
  reply = write_bytes(connection, text, 200ms)
  expect reply.bytes().utf8_lossy() == goodbye
  expect reply.is_closed()
}

test "workers announce their ranges, and a bad announcement closes the connection" {
  with_relay(() => {
    join("a", "0 10 20 30")
    join("b", "5 25")

    connect_to("c", worker_port)
    expect_refusal("c", "hold 9 3\n", "error bad line\n")
    connect_to("d", worker_port)
    expect_refusal("d", "hold " + "1".repeat(20_000), "error line too long\n")
  })
}

test "overlapping workers get separate slices, and their records are merged" {
  with_relay(() => {
    join("a", "0 30 30 60")
    join("b", "40 100")
    join("spare", "10 20")
    expect send("client", "query 0 100 4 10000 red hats\n") == ""
    expect receive("a") == "scan 1.0 0 60 2 - red hats\n"
    expect receive("b") == "scan 1.1 60 100 2 - red hats\n"
    expect send("b", "row 1.1 70 85 beret\nrow 1.1 61 10 fez\n") == ""
    expect send("a", "row 1.0 5 90 top hat\nrow 1.0 50 80\n") == "more 1.0 1\n"
    expect receive("client") == "row 5 90 top hat\nrow 70 85 beret\nrow 50 80\n"

    expect send("a", "end 1.0\n") == ""
    expect receive("client") == "row 61 10 fez\ncomplete 4\n"
    expect receive("b") == "cancel 1.1\n"
    expect receive("spare") == ""
  })
}

test "a dropped worker's slice is resumed by another, and no record comes twice" {
  with_relay(() => {
    join("a", "0 100")
    join("b", "0 60")
    _ = send("client", "query 0 100 9 10000\n")
    expect send("a", "row 1.0 5 90\nrow 1.0 6 8") == "scan 1.0 0 100 9 -\n"
    close("a")
    expect receive("b") == "scan 1.0 0 60 4 5:90\n"
    _ = send("b", "row 1.0 6 80\nrow 1.0 5 70\nend 1.0\n")
    expect receive("client") == "row 5 90\nrow 6 80\nmissing 60 100\npartial 2\n"
  })
}

test "queries are answered in turn, and a bad one closes the connection" {
  with_relay(() => {
    expect_refusal(
      "client",
      "query 0 5 1 100\nquery 7 9 1 100\nquery 3\nquery 0 5 1 100\n",
      "missing 0 5\npartial 0\nmissing 7 9\npartial 0\nerror bad line\n",
    )
  })
}

test "a worker that breaks the protocol is told why, and isn't asked again" {
  (lines, fault) = each(
    ("hello\n", "bad line"),
    ("row 1.0 10 90\n", "row out of range or out of order"),
    ("row 1.0 1 90\nrow 1.0 2 80\n", "row not asked for"),
  )

  with_relay(() => {
    join("a", "0 10")
    join("b", "10 20")
    _ = send("client", "query 0 20 2 10000\n")
    _ = receive("a")
    expect_refusal("a", lines, "error {fault}\n")
    expect send("other", "query 0 10 1 10000\n") == "missing 0 10\npartial 0\n"
  })
}

test "a worker that stops answering pings is dropped, and one that answers stays" {
  with_relay(() => {
    join("alive", "0 10")
    join("hung", "10 20")
    for _ in 0..4 {
      wait(10s)
      expect send("alive", "pong\n") == "ping\n"
    }

    _ = send("client", "query 0 20 1 10000\n")
    expect receive("alive") == "scan 1.0 0 10 1 -\n"
    _ = send("alive", "end 1.0\n")
    expect receive("client") == "missing 10 20\npartial 0\n"
  })
}
