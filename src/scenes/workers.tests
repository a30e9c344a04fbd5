// Workers that dial in, fall behind with their reading, or break the protocol.
import tasks
import server/scenarios { connect_to, wait, write_bytes }
import ../main { expect_refusal, join, ports, receive, send, with_relay }
import /test/support/peers { serve, stripes }
import /test/support/worker { Worker }

with scenarios

test "workers announce their ranges, and a bad announcement closes the connection" {
  with_relay(() => {
    join("a", "0 10 20 30")
    join("b", "5 25")

    connect_to("c", ports.workers)
    expect_refusal("c", "hold 9 3\n", "error bad line\n")
    connect_to("d", ports.workers)
    expect_refusal("d", "hold " + "1".repeat(20_000), "error line too long\n")
  })
}

test "a worker is refused once all of them together hold 16,384 ranges" {
  ranges = stripes(0)
  with_relay(() => {
    for i in 0..64 { join("worker-{i}", ranges) }
    connect_to("extra", ports.workers)
    expect_refusal("extra", "hold 0 1\n", "error full\n")
  })
}

test "a burst of queries waits for a worker that is behind with its reading" {
  set_time_limit(120s)
  with_relay(() => {
    join("a", stripes(0))
    for i in 0..80 { _ = write_bytes("client-{i}", "query 0 512 1 60000\n", 1ms) }
    expect send("last", "query 0 1 5 60000\n") == ""

    heard = receive("a")
    expect heard.count("scan") == 80 * 256 + 1 and heard.ends_with("scan 81.0 0 1 5 -\n")
    _ = send("a", "row 81.0 0 90\nend 81.0\n")
    expect receive("last") == "row 0 90\ncomplete 1\n"
  })
}

test "a worker that breaks the protocol is told why, and isn't asked again" {
  (lines, fault) = each(
    ("hello\n", "bad line"),
    ("row 1.0 10 90\n", "row out of range or out of order"),
    ("row 1.0 1 90\nrow 1.0 2 80\n", "row not asked for"),
  )

  with_relay(() => {
    join("a", "0 10")
    join("b", "10 20")
    _ = send("client", "query 0 20 2 10000\n")
    _ = receive("a")
    expect_refusal("a", lines, "error {fault}\n")
    expect send("other", "query 0 10 1 10000\n") == "missing 0 10\npartial 0\n"
  })
}

test "a worker is told that it's expelled even if it goes on sending" {
  with_relay(() => {
    join("a", "0 10")
    _ = send("client", "query 0 10 1000 10000\n")
    _ = receive("a")
    expect_refusal(
      "a",
      "row 1.0 10 90\n" + "pong\n".repeat(10_000) + "hello\n",
      "error row out of range or out of order\n",
    )
    expect receive("client") == "missing 0 10\npartial 0\n"
  })
}

test "a worker's line is refused as soon as it's too long, and one that stops short isn't waited for" {
  size = each(16_384, 16_385, 16_386, 20_000)
  with_relay(() => {
    join("a", "0 10")
    reply = write_bytes("a", "x".repeat(size - 1) + "\r", 200ms).bytes().utf8_lossy()
    expect reply == if size > 16_385 { "error line too long\n" } else { "" }
    wait(31s)
    expect send("client", "query 0 10 1 9000\n") == "missing 0 10\npartial 0\n"
  })
}

test "a payload with a CR in it disconnects each worker that sends it" {
  with_relay(() => {
    (reports, _) = tasks.all(
      () => tasks.map_index(3, _ => serve(ports, Worker { ranges: "0 100", payload: "x\rx" })),
      () => {
        wait(100ms)
        expect send("client", "query 0 100 3 5000\n") == "missing 0 100\npartial 0\n"
      },
    )

    for report in reports {
      expect report.lines() == ["scan 1.0 0 100 3 -", "error bad line"] and report.was_disconnected
    }
  })
}
