// Workers that drop, fail or are late, and the others that are asked for their keys.
import sim
import tasks
import server/scenarios { close, wait, write_bytes }
import ../main { join, ports, receive, rows, rows_for, send, with_relay }
import /test/support/peers { with_workers }
import /test/support/worker { Worker }

with scenarios

test "a dropped worker's slice is resumed by another, and no record comes twice" {
  with_relay(() => {
    join("a", "0 100")
    join("b", "0 60")
    _ = send("client", "query 0 100 9 10000\n")
    expect send("a", "row 1.0 5 90\nrow 1.0 6 8") == "scan 1.0 0 100 9 -\n"
    close("a")
    expect receive("b") == "scan 1.0 0 60 8 5:90\n"
    _ = send("b", "row 1.0 6 80\nrow 1.0 5 70\nend 1.0\n")
    expect receive("client") == "row 5 90\nrow 6 80\nmissing 60 100\npartial 2\n"
  })
}

test "a worker that dials in during a query can take over a slice that fails" {
  with_relay(() => {
    join("a", "0 10")
    _ = send("client", "query 0 10 5 10000\n")
    join("b", "0 10")
    _ = send("a", "fail 1.0\n")
    expect send("b", "end 1.0\n") == "scan 1.0 0 10 5 -\n"
    expect receive("client") == "complete 0\n"
  })
}

test "clients that ask at once get their own whole replies, wherever a worker drops" {
  flaky = Worker { ranges: "0 4", batch_delay: 100ms, line_budget: each(0..7) }
  workers = [flaky, Worker { ranges: "0 3" }, Worker { ranges: "1 4" }]
  with_relay(() => simulate(only: [], () => {
    _ = with_workers(ports, workers, () => tasks.each_index(3, i => {
      first = send("client-{i}", "query {i} 4 100 9000\n")
      _ = tasks.sleep(3s)
      expect first + receive("client-{i}") == rows(i, 4 - i) + "complete {4 - i}\n"
    }))
  }))
}

test "a silent worker is backed up, and the reply comes in time even if a backup is silent too" {
  with_relay(() => {
    join("a", "0 20")
    join("b", "0 10")
    join("c", "10 20")
    _ = send("client", "query 0 20 2 8000\n")
    wait(3s)
    expect receive("b") == ""
    wait(1s)
    expect receive("a") == "scan 1.0 0 20 2 -\n"
    expect send("b", "row 1.1 2 50\nend 1.1\n") == "scan 1.1 0 10 1 -\n"
    wait(2600ms)  // It's now 7.2 s, plus a little, since the query was sent.
    expect write_bytes("client", "", 10ms).bytes() == ""
    expect send("a", "row 1.0 1 99\n") == "cancel 1.0\n"
    wait(300ms)
    expect receive("client") == "row 2 50\nmissing 10 20\npartial 1\n"
  })
}

test "a second copy that is just as slow doesn't cost the client its answer" {
  with_relay(() => {
    join("a", "0 100")
    join("b", "0 100")
    expect write_bytes("client", "query 0 100 3 1000\n", 600ms).bytes() == ""
    _ = send("a", "row 1.0 0 1000\nrow 1.0 1 999\nrow 1.0 2 998\n")
    expect receive("client") == "row 0 1000\nrow 1 999\nrow 2 998\ncomplete 3\n"
    expect receive("b") == "scan 1.1 0 100 3 -\ncancel 1.1\n"
  })
}

test "a row that crosses its cancel isn't taken for one of the worker's next scan" {
  with_relay(() => {
    join("a", "0 100")
    join("b", "0 100")
    _ = send("client", "query 0 100 3 10000\n")
    wait(5s)
    _ = send("a", "row 1.0 0 1000\nfail 1.0\n")
    expect receive("b") == "scan 1.1 0 100 3 -\ncancel 1.1\nscan 1.0 0 100 2 0:1000\n"
    expect send("b", "row 1.1 0 1000\nrow 1.0 1 999\nrow 1.0 2 998\n") == "cancel 1.0\n"
    expect receive("client") == "row 0 1000\nrow 1 999\nrow 2 998\ncomplete 3\n"
  })
}

test "a late worker that sends one row and hangs keeps its slice for its nine tenths" {
  with_relay(() => {
    join("a", "0 100")
    start = Clock.monotonic()
    _ = send("client", "query 0 100 3 10000\n")
    expect receive("a") == "scan 1.0 0 100 3 -\n"
    reports = with_workers(ports, [Worker { ranges: "0 100", scan_delay: 700ms }], () => {
      peers.sleep_until(start + 5500ms)
      expect send("a", rows_for("1.0", 0, 1)) == ""
      peers.sleep_until(start + 8900ms)
      expect write_bytes("a", "", 50ms).bytes() == ""
      expect receive("a") == "cancel 1.0\n"
      expect receive("client") == rows(0, 1)
      peers.sleep_until(start + 9700ms)
      expect write_bytes("client", "", 50ms).bytes() == rows(1, 2) + "complete 3\n"
    })

    // It reads the first `cancel` only once it has taken its time over that scan.
    expect reports[0].heard.map(((line, time)) => "{line} at {(time - start).ms() / 100 * 100}")
      == [
        "scan 1.1 0 100 3 - at 5000",
        "cancel 1.1 at 5700",
        "scan 1.0 0 100 2 0:1000 at 9000",
        "cancel 1.0 at 9700",
      ]
  })
}
