// These tests run the real main on a simulated network and clock.
import runtime
import sim
import tasks
import server/listener
import server/scenarios {
  checkpoint, close, connect_to, send_sigterm, wait, write_bytes, write_bytes_until,
}
import ./cursor
import ./keys { span }
import ./stretch { past }
import /test/support/peers { Ports, serve, stripes, with_workers }
import /test/support/worker { Keys, Scoring, Worker }

with scenarios

const ports = Ports { clients: 8090, workers: 7001 }

fn with_relay(scenario: fn()) {
  settings = ["--clients", "127.0.0.1:8090", "--workers", "127.0.0.1:7001"]
  scenarios.run(main, settings: settings, scenario)
}

// Sends text on the named connection, which stays open, and returns what arrives within 200 ms.
fn send(connection: Str, text: Str) -> Text {
  write_bytes(connection, text, 200ms).bytes().utf8_lossy()
}

fn receive(connection: Str) -> Text { send(connection, "") }

fn join(worker: Str, ranges: Str) {
  connect_to(worker, ports.workers)
  expect send(worker, "hold {ranges}\n") == "ok\n"
}

// Expects the relay to respond to `text` with `goodbye`, and to close the connection.
fn expect_refusal(connection: Str, text: Str, goodbye: Str) {
  reply = write_bytes(connection, text, 200ms)
  expect reply.bytes().utf8_lossy() == goodbye
  expect reply.is_closed()
}

test "workers announce their ranges, and a bad announcement closes the connection" {
  with_relay(() => {
    join("a", "0 10 20 30")
    join("b", "5 25")

    connect_to("c", ports.workers)
    expect_refusal("c", "hold 9 3\n", "error bad line\n")
    connect_to("d", ports.workers)
    expect_refusal("d", "hold " + "1".repeat(20_000), "error line too long\n")
  })
}

test "a worker is refused once all of them together hold 16,384 ranges" {
  ranges = stripes(0)
  with_relay(() => {
    for i in 0..64 { join("worker-{i}", ranges) }
    connect_to("extra", ports.workers)
    expect_refusal("extra", "hold 0 1\n", "error full\n")
  })
}

test "overlapping workers get separate slices, and their records are merged" {
  with_relay(() => {
    join("a", "0 30 30 60")
    join("b", "40 100")
    join("spare", "10 20")
    expect send("client", "query 0 100 4 10000 red hats\n") == ""
    expect receive("a") == "scan 1.0 0 60 2 - red hats\n"
    expect receive("b") == "scan 1.1 60 100 2 - red hats\n"
    expect send("b", "row 1.1 70 85 beret\nrow 1.1 61 10 fez\n") == ""
    expect send("a", "row 1.0 5 90 top hat\nrow 1.0 50 80\n") == "more 1.0 1\n"
    expect receive("client") == "row 5 90 top hat\nrow 70 85 beret\nrow 50 80\n"

    expect send("a", "end 1.0\n") == ""
    expect receive("client") == "row 61 10 fez\ncomplete 4\n"
    expect receive("b") == "cancel 1.1\n"
    expect receive("spare") == ""
  })
}

test "a dropped worker's slice is resumed by another, and no record comes twice" {
  with_relay(() => {
    join("a", "0 100")
    join("b", "0 60")
    _ = send("client", "query 0 100 9 10000\n")
    expect send("a", "row 1.0 5 90\nrow 1.0 6 8") == "scan 1.0 0 100 9 -\n"
    close("a")
    expect receive("b") == "scan 1.0 0 60 8 5:90\n"
    _ = send("b", "row 1.0 6 80\nrow 1.0 5 70\nend 1.0\n")
    expect receive("client") == "row 5 90\nrow 6 80\nmissing 60 100\npartial 2\n"
  })
}

test "queries are answered in turn, and a bad one closes the connection" {
  with_relay(() => {
    expect_refusal(
      "client",
      "query 0 5 1 100\nquery 7 9 1 100\nquery 3\nquery 0 5 1 100\n",
      "missing 0 5\npartial 0\nmissing 7 9\npartial 0\nerror bad line\n",
    )
  })
}

test "a worker that breaks the protocol is told why, and isn't asked again" {
  (lines, fault) = each(
    ("hello\n", "bad line"),
    ("row 1.0 10 90\n", "row out of range or out of order"),
    ("row 1.0 1 90\nrow 1.0 2 80\n", "row not asked for"),
  )

  with_relay(() => {
    join("a", "0 10")
    join("b", "10 20")
    _ = send("client", "query 0 20 2 10000\n")
    _ = receive("a")
    expect_refusal("a", lines, "error {fault}\n")
    expect send("other", "query 0 10 1 10000\n") == "missing 0 10\npartial 0\n"
  })
}

test "a worker is told that it's expelled even if it goes on sending" {
  with_relay(() => {
    join("a", "0 10")
    _ = send("client", "query 0 10 1000 10000\n")
    _ = receive("a")
    expect_refusal(
      "a",
      "row 1.0 10 90\n" + "pong\n".repeat(10_000) + "hello\n",
      "error row out of range or out of order\n",
    )
    expect receive("client") == "missing 0 10\npartial 0\n"
  })
}

test "a worker may be silent for 30 s, and a client for 60 s between queries" {
  with_relay(() => {
    join("a", "0 10")
    _ = send("client", "query 10 20 1 100\n")
    wait(29s)
    expect not write_bytes("a", "", 100ms).is_closed()
    wait(2s)
    expect write_bytes("a", "", 100ms).is_closed()
    wait(27s)
    expect not write_bytes("client", "", 100ms).is_closed()
    wait(3s)
    expect write_bytes("client", "", 100ms).is_closed()
  })
}

test "a query with little time ends when that is up" {
  with_relay(() => {
    join("a", "0 10")
    expect write_bytes("client", "query 0 10 1 100\n", 101ms).bytes() == "missing 0 10\npartial 0\n"
  })
}

test "rows are sent as they are merged, even if the client's next query is waiting" {
  with_relay(() => {
    join("a", "0 10")
    _ = send("client", "query 0 10 5 9000\n".repeat(2))
    _ = send("a", "row 1.0 1 90\n")
    expect receive("client") == "row 1 90\n"
  })
}

test "a worker that stops answering pings is dropped, and one that answers stays" {
  with_relay(() => {
    join("alive", "0 10")
    join("hung", "10 20")
    for _ in 0..4 {
      wait(10s)
      expect send("alive", "pong\n") == "ping\n"
    }

    _ = send("client", "query 0 20 1 10000\n")
    expect receive("alive") == "scan 1.0 0 10 1 -\n"
    _ = send("alive", "end 1.0\n")
    expect receive("client") == "missing 10 20\npartial 0\n"
  })
}

test "a silent worker is backed up, and the reply comes in time even if a backup is silent too" {
  with_relay(() => {
    join("a", "0 20")
    join("b", "0 10")
    join("c", "10 20")
    _ = send("client", "query 0 20 2 8000\n")
    wait(3s)
    expect receive("b") == ""
    wait(1s)
    expect receive("a") == "scan 1.0 0 20 2 -\n"
    expect send("b", "row 1.1 2 50\nend 1.1\n") == "scan 1.1 0 10 1 -\n"
    wait(2600ms)  // It's now 7.2 s, plus a little, since the query was sent.
    expect write_bytes("client", "", 10ms).bytes() == ""
    expect send("a", "row 1.0 1 99\n") == "cancel 1.0\n"
    wait(300ms)
    expect receive("client") == "row 2 50\nmissing 10 20\npartial 1\n"
  })
}

test "a second copy that is just as slow doesn't cost the client its answer" {
  with_relay(() => {
    join("a", "0 100")
    join("b", "0 100")
    expect write_bytes("client", "query 0 100 3 1000\n", 600ms).bytes() == ""
    _ = send("a", "row 1.0 0 1000\nrow 1.0 1 999\nrow 1.0 2 998\n")
    expect receive("client") == "row 0 1000\nrow 1 999\nrow 2 998\ncomplete 3\n"
    expect receive("b") == "scan 1.1 0 100 3 -\ncancel 1.1\n"
  })
}

test "a row that crosses its cancel isn't taken for one of the worker's next scan" {
  with_relay(() => {
    join("a", "0 100")
    join("b", "0 100")
    _ = send("client", "query 0 100 3 10000\n")
    wait(5s)
    _ = send("a", "row 1.0 0 1000\nfail 1.0\n")
    expect receive("b") == "scan 1.1 0 100 3 -\ncancel 1.1\nscan 1.0 0 100 2 0:1000\n"
    expect send("b", "row 1.1 0 1000\nrow 1.0 1 999\nrow 1.0 2 998\n") == "cancel 1.0\n"
    expect receive("client") == "row 0 1000\nrow 1 999\nrow 2 998\ncomplete 3\n"
  })
}

test "a worker that dials in during a query can take over a slice that fails" {
  with_relay(() => {
    join("a", "0 10")
    _ = send("client", "query 0 10 5 10000\n")
    join("b", "0 10")
    _ = send("a", "fail 1.0\n")
    expect send("b", "end 1.0\n") == "scan 1.0 0 10 5 -\n"
    expect receive("client") == "complete 0\n"
  })
}

test "the scans of a client that has left are canceled" {
  with_relay(() => {
    join("a", "0 10")
    _ = send("client", "query 0 10 5 9000\n")
    _ = receive("a")
    close("client")
    heard = send("a", "row 1.0 1 90\n") + send("a", "row 1.0 2 80\n") + receive("a")
    expect heard == "cancel 1.0\n"
  })
}

test "while memory is short every new query and worker is refused, and a running query is kept" {
  fields = each("0 10 1 1", "0 1 5 9000 hats", "5 9223372036854775807 1000000 600000")
  with_relay(() => {
    join("a", "0 10")
    _ = send("running", "query 0 10 5 9000\n")
    expect send("returning", "query 10 20 1 9000\n") == "missing 10 20\npartial 0\n"
    _ = receive("a")

    runtime.simulate_memory_shortage(true)
    expect_refusal("new", "query {fields}\n", "error full\n")
    expect_refusal("returning", "query {fields}\n", "error full\n")
    connect_to("b", ports.workers)
    expect_refusal("b", "hold 0 10\n", "error full\n")
    expect receive("a") == ""

    runtime.simulate_memory_shortage(false)
    expect send("a", "row 1.0 1 90\nend 1.0\n") == ""
    expect receive("running") == "row 1 90\ncomplete 1\n"
    _ = send("later", "query 0 10 5 9000\n")
    expect receive("a") == "scan 3.0 0 10 5 -\n"
  })
}

test "a row that there's no memory for ends its query with what it has, and the workers stay" {
  with_relay(() => {
    join("a", "0 10")
    join("b", "10 20")
    _ = send("client", "query 0 20 6 9000\n")
    _ = send("a", "row 1.0 1 90\n")
    _ = send("b", "end 1.1\n")

    runtime.simulate_memory_shortage(true)
    expect send("a", "row 1.0 2 80\nend 1.0\n") == "cancel 1.0\n"
    expect receive("client") == "row 1 90\nmissing 0 10\npartial 1\n"

    runtime.simulate_memory_shortage(false)
    _ = send("client", "query 0 10 5 9000\n")
    expect send("a", "end 2.0\n") == "scan 2.0 0 10 5 -\n"
    expect receive("client") == "complete 0\n"
  })
}

test "a shutdown ends a waiting query with what it has" {
  with_relay(() => {
    join("a", "0 10")
    _ = send("client", "query 0 10 5 60000\n")
    _ = send("a", "row 1.0 1 90\n")
    since = checkpoint()
    send_sigterm()
    expect since.exit_codes() == [0]
    expect receive("client") == "row 1 90\nmissing 0 10\npartial 1\n"
  })
}

test "in the second after a shutdown, workers still answer and take over from each other" {
  timeout_ms = each(5000, 600_000)
  with_relay(() => {
    join("a", "0 10")
    _ = send("client", "query 0 10 5 {timeout_ms}\n")
    join("b", "0 10")
    _ = receive("a")
    _ = tasks.all(send_sigterm, () => {
      _ = tasks.sleep(300ms)
      _ = send("a", "row 1.0 1 90\nrow 1.0 2")
      _ = send("a", " 80\nfail 1.0\n")
      expect send("b", "row 1.0 3 70\nend 1.0\n") == "scan 1.0 0 10 3 2:80\n"
    })

    expect receive("client") == "row 1 90\nrow 2 80\nrow 3 70\ncomplete 3\n"
  })
}

test "a shutdown's second is shared by a connection's queries, and then the relay exits" {
  with_relay(() => {
    join("a", "0 10")
    _ = send("client", "query 0 10 5 60000\n".repeat(4))
    start = Clock.monotonic()
    _ = tasks.all(send_sigterm, () => {
      _ = tasks.sleep(300ms)
      _ = send("a", "row 1.0 1 90\n")
    })

    expect 1s <= Clock.monotonic() - start <= 1500ms
    expect receive("client")
      == "row 1 90\nmissing 0 10\npartial 1\n" + "missing 0 10\npartial 0\n".repeat(3)
  })
}

test "clients that ask at once get their own whole replies, wherever a worker drops" {
  flaky = Worker { ranges: "0 4", batch_delay: 100ms, line_budget: each(0..7) }
  workers = [flaky, Worker { ranges: "0 3" }, Worker { ranges: "1 4" }]
  with_relay(() => simulate(only: [], () => {
    _ = with_workers(ports, workers, () => tasks.each_index(3, i => {
      first = send("client-{i}", "query {i} 4 100 9000\n")
      _ = tasks.sleep(3s)
      expect first + receive("client-{i}") == rows(i, 4 - i) + "complete {4 - i}\n"
    }))
  }))
}

test "a burst of queries waits for a worker that is behind with its reading" {
  set_time_limit(120s)
  with_relay(() => {
    join("a", stripes(0))
    for i in 0..80 { _ = write_bytes("client-{i}", "query 0 512 1 60000\n", 1ms) }
    expect send("last", "query 0 1 5 60000\n") == ""

    heard = receive("a")
    expect heard.count("scan") == 80 * 256 + 1 and heard.ends_with("scan 81.0 0 1 5 -\n")
    _ = send("a", "row 81.0 0 90\nend 81.0\n")
    expect receive("last") == "row 0 90\ncomplete 1\n"
  })
}

test "at a shutdown a worker stays for a query that is sent behind the one it has just answered" {
  with_relay(() => {
    join("a", "0 10")
    _ = send("client", "query 0 10 5 60000\n".repeat(2))
    _ = receive("a")
    simulate(only: [], () => {
      _ = tasks.all(send_sigterm, () => {
        _ = tasks.sleep(100ms)
        expect send("a", "end 1.0\n") == "scan 2.0 0 10 5 -\n"
        _ = send("a", "end 2.0\n")
      })
    })

    expect receive("client") == "complete 0\ncomplete 0\n"
  })
}

// Ends each scan that the worker is sent, until it has ended this many or has waited in vain.
fn end_scans(worker: Str, count: Int) {
  var left = count, output = ""
  for _ in 0..count {
    for line in send(worker, replace(edit output, "")).lines() {
      if left > 0 and line.words().list() is ["scan", id, ..] {
        output.add("end {id}\n")
        left -= 1
      }
    }
  }

  _ = send(worker, output)
}

test "whenever a shutdown comes, queries that workers answer within its second are complete" {
  (client_count, signal_ms) = (each(1, 2), each(0, 50, 150, 250))
  with_relay(() => {
    join("a", "0 10")
    join("b", "10 20")
    for i in 0..client_count { _ = send("client-{i}", "query 0 20 5 60000\n".repeat(3)) }
    simulate(only: [], () => {
      _ = tasks.all(
        () => {
          _ = tasks.sleep(Duration.from_ms(signal_ms))
          send_sigterm()
        },
        () => end_scans("a", 3 * client_count),
        () => end_scans("b", 3 * client_count),
      )
    })

    for i in 0..client_count { expect receive("client-{i}") == "complete 0\n".repeat(3) }
  })
}

fn rows(from: Int, count: Int) -> Text { peers.rows(List.filled_by(count, i => from + i)) }

// Sends a query once the workers have joined, and a SIGTERM after that. Returns the reply.
fn ask_and_shut_down(query: Str, signal_delay: Duration) -> Text {
  _ = tasks.sleep(100ms)
  first = write_bytes("client", query, 1ms).bytes().utf8_lossy()
  _ = tasks.sleep(signal_delay)
  (since, start) = (checkpoint(), Clock.monotonic())
  send_sigterm()
  expect since.exit_codes() == [0] and Clock.monotonic() - start < 2s
  first + receive("client")
}

test "at a shutdown, a hung worker costs only its own keys, and a slow one costs none" {
  (delay, ending) = each((700ms, "complete 10\n"), (3s, "missing 100 200\npartial 10\n"))
  with_relay(() => {
    _ = tasks.all(
      () => serve(ports, Worker { ranges: "0 100" }),
      () => serve(ports, Worker { ranges: "100 200", scan_delay: delay }),
      () => {
        expect ask_and_shut_down("query 0 200 10 60000\n", 100ms) == rows(0, 10) + ending
      },
    )
  })
}

type Health = prompt | slow | hung | hung_with_spare

fn serve_in(health: Health, ranges: Str) {
  match health {
    :prompt => serve(ports, Worker { ranges })
    :slow => serve(ports, Worker { ranges, scan_delay: 600ms })
    :hung => serve(ports, Worker { ranges, scan_delay: 3s })
    :hung_with_spare => _ = tasks.all(
      () => serve(ports, Worker { ranges, scan_delay: 3s }),
      () => {
        // The query has been sent by now, so this one isn't its first choice.
        _ = tasks.sleep(200ms)
        serve(ports, Worker { ranges })
      },
    )
  }
}

test "whenever a shutdown comes, the reply has the best of what the working workers hold" {
  (low, high) = (each(Health.all), each(Health.all))
  (timeout_ms, signal_delay) = each((60_000, 150ms), (60_000, 260ms), (2000, 400ms), (1000, 150ms))
  expected = match (low, high) {
    (:hung, :hung) => "missing 0 200\npartial 0\n"
    (:hung, _) => rows(100, 10) + "missing 0 100\npartial 10\n"
    (_, :hung) => rows(0, 10) + "missing 100 200\npartial 10\n"
    else => rows(0, 10) + "complete 10\n"
  }

  with_relay(() => {
    _ = tasks.all(
      () => serve_in(low, "0 100"),
      () => serve_in(high, "100 200"),
      () => {
        expect ask_and_shut_down("query 0 200 10 {timeout_ms}\n", signal_delay) == expected
      },
    )
  })
}

// Replaces a reply's cursor by a star, and returns it too.
fn cut_cursor(reply: Str) -> (Text, Text) {
  line = reply.lines().first_where(each => each.starts_with("next ")) else return (reply, "")
  (reply.replace(line, "next *"), line.trim_prefix("next "))
}

test "a page's cursor leads to the next, and a query can be sent in between" {
  with_relay(() => {
    join("a", "0 10")
    _ = send("client", "page 0 10 1 9000 - red hats\n")
    expect send("a", "row 1.0 3 90 fez\n") == "scan 1.0 0 10 1 - red hats\ncancel 1.0\n"
    (first, word) = cut_cursor(receive("client"))
    expect first == "row 3 90 fez\nnext *\ncomplete 1\n"

    expect send("client", "query 10 20 1 9000\npage 0 10 2 500 {word} red hats\n")
      == "missing 10 20\npartial 0\n"
    expect send("a", "row 3.0 4 80\nend 3.0\n") == "scan 3.0 0 10 2 3:90 red hats\n"
    expect receive("client") == "row 4 80\ncomplete 1\n"
  })
}

test "only a page's line may be longer than 2 KB" {
  with_relay(() => {
    expect_refusal("a", "query 0 10 1 100 " + "x".repeat(3000), "error line too long\n")
    expect_refusal("b", "page 0 10 1 100 {"x".repeat(32_769)}\n", "error bad cursor\n")
    expect_refusal("c", "page 0 10 1 100 " + "x".repeat(40_000), "error line too long\n")
  })
}

// `scans` has each one's worker, range and AFTER, and its time to the nearest 100 ms below.
data Page { reply: Text, cursor: Text, scans: List<Text> }

// Asks for a page while just these workers are connected. The first is called A, and so on.
fn ask_page(workers: [Worker], fields: Str, client: Str = "client") -> Page {
  var reply = "", asked_at = Clock.monotonic()
  reports = with_workers(ports, workers, () => {
    asked_at = Clock.monotonic()
    reply = write_bytes(client, "page {fields}\n", 1100ms).bytes().utf8_lossy()
    wait(1s)
  })

  wait(100ms)  // for the relay to see them go
  var scans = List<Text>()
  for i, report in reports {
    for (line, time) in report.heard {
      ["scan", _, from, to, _, after] = line.words().list() else continue
      scans.push("{"ABCD"[i..i + 1]} {from} {to} {after} at {(time - asked_at).ms() / 100 * 100}")
    }
  }

  (starred, cursor) = cut_cursor(reply)
  Page { reply: starred, cursor, scans }
}

const low_half = Worker { ranges: "0 100" }
const high_half = Worker { ranges: "100 200" }

test "a cursor can be used twice, on any connection and after a restart" {
  with_relay(() => {
    first = ask_page([low_half, high_half], "0 200 3 1000 -")
    expect first.reply == rows(0, 3) + "next *\ncomplete 3\n"
    second = ask_page([low_half, high_half], "0 200 2 1000 {first.cursor}")
    expect second.reply == rows(3, 2) + "next *\ncomplete 2\n"
    expect second.scans == ["A 0 100 2:998 at 0", "B 100 200 2:998 at 0"]

    expect ask_page([low_half, high_half], "0 200 2 1000 {first.cursor}", "other") == second
    scenarios.kill()
    scenarios.start([])
    expect ask_page([low_half, high_half], "0 200 2 1000 {first.cursor}", "later") == second
  })
}

test "only a complete page with fewer rows than its limit is the last, even if all scores tie" {
  scoring = each(Scoring.falling, Scoring.tied)
  holders = [Worker { ..low_half, scoring }]
  row = List.filled_by(4, key => "row {key} {scoring.score(key)} x\n")
  with_relay(() => {
    first = ask_page(holders, "0 4 2 1000 -")
    expect first.reply == row[0] + row[1] + "next *\ncomplete 2\n"
    second = ask_page(holders, "0 4 2 1000 {first.cursor}")
    expect second.reply == row[2] + row[3] + "next *\ncomplete 2\n"
    expect ask_page(holders, "0 4 2 1000 {second.cursor}").reply == "complete 0\n"

    longer = ask_page(holders, "0 4 3 1000 -")
    expect ask_page(holders, "0 4 3 1000 {longer.cursor}").reply == row[3] + "complete 1\n"
  })
}

test "keys that nobody held are picked up later, and then share a scan with the others" {
  whole = Worker { ranges: "0 200" }
  with_relay(() => {
    first = ask_page([high_half], "0 200 3 1000 -")
    expect first.reply == rows(100, 3) + "missing 0 100\nnext *\npartial 3\n"
    second = ask_page([whole], "0 200 101 1000 {first.cursor}")
    expect second.reply == rows(0, 100) + rows(103, 1) + "next *\ncomplete 101\n"
    expect second.scans == ["A 0 100 - at 0", "A 100 200 102:898 at 0"]
    third = ask_page([whole], "0 200 2 1000 {second.cursor}")
    expect third.reply == rows(104, 2) + "next *\ncomplete 2\n"
    expect third.scans == ["A 0 200 103:897 at 0"]
  })
}

test "the next page goes on from where a worker dropped, and doesn't miss keys that are further on" {
  with_relay(() => {
    first = ask_page([Worker { ..low_half, line_budget: 2 }, high_half], "0 200 5 1000 -")
    expect first.reply == rows(0, 2) + rows(100, 3) + "missing 0 100\nnext *\npartial 5\n"
    second = ask_page([low_half], "0 200 3 1000 {first.cursor}")
    expect second.reply == rows(2, 3) + "next *\ncomplete 3\n"
    expect second.scans == ["A 0 100 1:999 at 0"]
    third = ask_page([low_half, high_half], "0 200 96 1000 {second.cursor}")
    expect third.reply == rows(5, 95) + rows(103, 1) + "next *\ncomplete 96\n"
  })
}

test "finished keys are neither asked for nor missing" {
  with_relay(() => {
    first = ask_page([low_half], "90 200 500 1000 -")
    expect first.reply == rows(90, 10) + "missing 100 200\nnext *\npartial 10\n"
    second = ask_page([low_half], "90 200 500 1000 {first.cursor}")
    expect second.reply == "missing 100 200\nnext *\npartial 0\n" and second.scans == []
    third = ask_page([high_half], "90 200 500 1000 {second.cursor}")
    expect third.reply == rows(100, 100) + "complete 100\n"
  })
}

test "a page's hung worker is backed up from its keys' place" {
  with_relay(() => {
    first = ask_page([low_half, high_half], "0 200 3 1000 -")
    second = ask_page(
      [Worker { ..low_half, is_hung: true }, high_half, low_half],
      "0 200 3 1000 {first.cursor}",
    )
    expect second.reply == rows(3, 3) + "next *\ncomplete 3\n"
    expect second.scans == ["A 0 100 2:998 at 0", "B 100 200 2:998 at 0", "C 0 100 2:998 at 500"]
  })
}

test "a bad cursor is refused, and no worker is asked" {
  with_relay(() => {
    word = ask_page([low_half, high_half], "0 200 3 1000 -").cursor
    join("a", "0 200")
    for at, fields in [
      "0 199 3 1000 {word}",
      "0 200 3 1000 {word} red",
      "0 200 3 1000 {word[..word.size - 1]}",
      "0 200 3 1000 {word.replace("998", "997")}",
      "0 200 3 1000 xyz",
    ] {
      expect_refusal("client-{at}", "page {fields}\n", "error bad cursor\n")
    }

    expect_refusal("client", "page 0 200 3 1000\n", "error bad line\n")
    expect receive("a") == ""
  })
}

test "a page that would leave more than 256 stretches is stuck" {
  evens = Worker { ranges: stripes(0, count: 129) }
  missing = List.filled_by(128, i => "missing {2 * i + 1} {2 * i + 2}\n").join("")
  with_relay(() => {
    first = ask_page([evens], "0 256 1 1000 -")
    expect first.reply == rows(0, 1) + missing + "next *\npartial 1\n"
    second = ask_page([evens], "0 256 1 1000 {first.cursor}")
    expect second.reply == rows(2, 1) + missing + "next *\npartial 1\n"
    expect ask_page([evens], "0 257 1 1000 -").reply == rows(0, 1) + missing + "stuck\npartial 1\n"
  })
}

type Mishap = timeout | misplaced_record | low_memory | shutdown

test "a page that ends early gets a cursor, which goes on from the rows that it had" {
  mishap = each(Mishap.all)
  with_relay(() => {
    join("a", "0 100")
    join("b", "100 200")
    _ = send("client", "page 0 200 9 5000 -\n")
    _ = send("a", "row 1.0 0 1000 x\n")
    _ = send("b", "row 1.1 100 900 x\nend 1.1\n")
    match mishap {
      :timeout => wait(5s)
      :misplaced_record => _ = send("a", "row 1.0 0 1000\n")
      :low_memory => {
        runtime.simulate_memory_shortage(true)
        _ = send("a", "row 1.0 1 999\n")
        runtime.simulate_memory_shortage(false)
      }
      :shutdown => send_sigterm()
    }

    (reply, word) = cut_cursor(receive("client"))
    expect reply == rows(0, 1) + rows(100, 1) + "missing 0 100\nnext *\npartial 2\n"

    if mishap is :shutdown { scenarios.start([]) }
    for worker in ["a", "b"] { close(worker) }
    next = ask_page([low_half, high_half], "0 200 500 1000 {word}", "other")
    expect next.reply == rows(1, 99) + "complete 99\n" and next.scans == ["A 0 100 0:1000 at 0"]
  })
}

test "at a shutdown, pages with the longest cursors that are sent behind another still get theirs" {
  (from, to) = (Int.max_value() - 256, Int.max_value())
  stretches = List.filled_by(256, i => past(from + i, from + i + 1, from + i, Int.min_value()))
  word = cursor.write(stretches, span(from, to), "") else panic("there are too many stretches")
  with_relay(() => {
    join("a", "{from} {to}")
    _ = send("client", "page {from} {to} 5 60000 {word}\n".repeat(3))
    send_sigterm()
    expect receive("client") == "missing {from} {to}\nnext {word}\npartial 0\n".repeat(3)
  })
}

// Follows the pages to the last, and returns all of their rows.
fn walk(client: Str, limit: Int) -> Text {
  var seen = "", word = "-"
  while not word.is_empty() {
    page = write_bytes_until(client, "page 0 12 {limit} 1000 {word}\n", 2s, reply => {
      reply.bytes().contains("complete") or reply.bytes().contains("partial")
    })

    (reply, next) = cut_cursor(page.bytes().utf8_lossy())
    for line in reply.lines().filter(each => each.starts_with("row")) { seen.add("{line}\n") }
    word = next
  }

  seen
}

test "clients that page at once each get every record once, wherever a worker drops" {
  flaky = Worker { ranges: "0 6", line_budget: each(1, 2, 5, 6, 9, 10, 11) }
  with_relay(() => simulate(only: [], () => {
    _ = with_workers(
      ports,
      [flaky, Worker { ranges: "4 12" }],
      () => tasks.cancel_when(
        () => tasks.each_index(3, i => {
          expect walk("client-{i}", limit: i + 2).lines().sorted() == rows(0, 12).lines().sorted()
        }),
        () => {
          _ = tasks.sleep(500ms)
          serve(ports, Worker { ranges: "0 5" })
        },
      ),
    )
  }))
}

fn release(worker: Str, range: Str) {
  expect send(worker, "release {range}\n") == "released {range}\n"
}

// What a worker sends for these rows.
fn rows_for(id: Str, from: Int, count: Int) -> Text { rows(from, count).replace("row", "row {id}") }

test "released keys are missing until another worker holds them" {
  with_relay(() => {
    join("a", "0 200")
    release("a", "0 50")
    _ = send("client", "query 0 200 2 1000\n")
    expect receive("a") == "scan 1.1 50 200 2 -\n"
    expect send("a", rows_for("1.1", 50, 2)) == "cancel 1.1\n"
    expect receive("client") == rows(50, 2) + "missing 0 50\npartial 2\n"

    join("b", "0 50")
    _ = send("client", "query 0 200 2 1000\n")
    expect send("a", rows_for("2.1", 50, 1)) == "scan 2.1 50 200 1 -\n"
    expect send("b", rows_for("2.0", 0, 1)) == "scan 2.0 0 50 1 -\nmore 2.0 1\n"
    _ = send("b", rows_for("2.0", 1, 1))
    expect receive("client") == rows(0, 2) + "complete 2\n"
  })
}

test "a release can cut a range in two" {
  with_relay(() => {
    join("a", "0 200")
    release("a", "10 20")
    _ = send("client", "query 8 22 10 1000\n")
    expect send("a", rows_for("1.0", 8, 2) + rows_for("1.2", 20, 2) + "end 1.0\nend 1.2\n")
      == "scan 1.0 8 10 5 -\nscan 1.2 20 22 5 -\n"
    expect receive("client") == rows(8, 2) + rows(20, 2) + "missing 10 20\npartial 4\n"
  })
}

test "a release ignores keys that the worker doesn't hold, and can be repeated" {
  with_relay(() => {
    join("a", "0 200")
    expect send("a", "release 500 600\nrelease 190 300\nrelease 190 300\n")
      == "released 500 600\nreleased 190 300\nreleased 190 300\n"
    _ = send("client", "query 188 192 10 1000\n")
    expect send("a", rows_for("1.0", 188, 2) + "end 1.0\n") == "scan 1.0 188 190 10 -\n"
    expect receive("client") == rows(188, 2) + "missing 190 192\npartial 2\n"
  })
}

test "a scan of other keys goes on, and doesn't hold up a release" {
  with_relay(() => {
    join("a", "0 200")
    _ = send("client", "query 100 200 3 5000\n")
    expect receive("a") == "scan 1.0 100 200 3 -\n"
    release("a", "0 50")
    expect send("a", rows_for("1.0", 100, 3)) == "cancel 1.0\n"
    expect receive("client") == rows(100, 3) + "complete 3\n"
  })
}

test "a scan of the released keys gets their records before the worker may delete them" {
  with_relay(() => {
    join("a", "0 200")
    _ = send("client", "query 48 52 9 5000\n")
    expect send("a", "release 0 50\nrelease 190 200\n") == "scan 1.0 48 52 9 -\n"

    // A later query mustn't keep the release waiting.
    _ = send("later", "query 48 52 9 5000\n")
    expect receive("a") == "scan 2.1 50 52 9 -\n"

    expect send("a", rows_for("1.0", 48, 4) + "end 1.0\n") == "released 0 50\nreleased 190 200\n"
    expect receive("client") == rows(48, 4) + "complete 4\n"
    _ = send("a", rows_for("2.1", 50, 2) + "end 2.1\n")
    expect receive("later") == rows(50, 2) + "missing 48 50\npartial 2\n"
  })
}

test "a query that began before a release doesn't retry those keys with that worker" {
  with_relay(() => {
    join("b", "0 200")
    _ = send("client", "query 48 52 9 5000\n")
    join("a", "0 200")
    release("a", "0 50")
    close("b")
    expect receive("a") == "scan 1.1 50 52 9 -\n"
    _ = send("a", rows_for("1.1", 50, 2) + "end 1.1\n")
    expect receive("client") == rows(50, 2) + "missing 48 50\npartial 2\n"
  })
}

test "the next page follows keys that have moved" {
  with_relay(() => {
    join("a", "0 200")
    _ = send("client", "page 0 200 3 1000 -\n")
    _ = send("a", rows_for("1.0", 0, 3))
    (first, word) = cut_cursor(receive("client"))
    expect first == rows(0, 3) + "next *\ncomplete 3\n"

    join("b", "0 100")
    release("a", "0 100")
    _ = send("client", "page 0 200 3 1000 {word}\n")
    expect send("a", rows_for("2.1", 100, 2)) == "scan 2.1 100 200 2 2:998\n"
    expect send("b", rows_for("2.0", 3, 2)) == "scan 2.0 0 100 2 2:998\nmore 2.0 1\n"
    _ = send("b", rows_for("2.0", 5, 1))
    expect cut_cursor(receive("client")).0 == rows(3, 3) + "next *\ncomplete 3\n"
  })
}

test "a worker with no keys left stays connected" {
  with_relay(() => {
    join("a", "0 200")
    release("a", "0 200")
    for _ in 0..4 {
      wait(10s)
      expect send("a", "pong\n") == "ping\n"
    }

    expect send("client", "query 0 200 2 1000\n") == "missing 0 200\npartial 0\n"
  })
}

test "a release that would leave a worker with 257 ranges is refused" {
  with_relay(() => {
    join("a", stripes(0, stride: 4, width: 3))
    expect send("a", "release 1 2\n") == "refused 1 2\n"
    _ = send("client", "query 0 3 10 1000\n")
    expect send("a", rows_for("1.0", 0, 3) + "end 1.0\n") == "scan 1.0 0 3 10 -\n"
    expect receive("client") == rows(0, 3) + "complete 3\n"
    release("a", "4 7")
    release("a", "1 2")
  })
}

test "a bad release closes the connection, and so does one that comes before `hold`" {
  fields = each("5 5", "9 3", "5", "0 5 10 15")
  with_relay(() => {
    join("a", "0 200")
    expect_refusal("a", "release {fields}\n", "error bad line\n")
    join("b", "0 200")
    expect_refusal("b", "release 0 5\nrelease {fields}\n", "released 0 5\nerror bad line\n")
    connect_to("c", ports.workers)
    expect_refusal("c", "release 0 5\n", "error bad line\n")
  })
}

test "a worker can release keys while memory is short" {
  with_relay(() => {
    join("a", "0 200")
    runtime.simulate_memory_shortage(true)
    release("a", "0 50")
    runtime.simulate_memory_shortage(false)
    expect send("client", "query 0 50 2 1000\n") == "missing 0 50\npartial 0\n"
  })
}

test "a release that waits for a silent scan is answered when that runs out of time" {
  with_relay(() => {
    join("a", "0 200")
    _ = send("client", "query 0 200 3 5000\n")
    lines = List.filled_by(1000, key => "release {key} {key + 1}\n").join("")
    expect send("a", lines) == "scan 1.0 0 200 3 -\n"
    wait(5s)
    expect receive("a") == "cancel 1.0\n" + lines.replace("release", "released")
  })
}

type MovedKey = Int where 0 <= it < 8
type Pause = Int where 0 <= it <= 3

// A release, which is sent on getting a request, after this many others.
data Move { pause: Pause, ends: (MovedKey, MovedKey) }

test "clients that page while keys move get every record, in order" (moves: [Move; 3]) {
  var releases = List<List<Keys>>()
  for move in moves {
    (a, b) = move.ends
    releases.grow_by(move.pause, [])
    releases.push([Keys { from: min(a, b), to: max(a, b) + 1 }])
  }

  mover = Worker { ranges: "0 10", batch_delay: 5ms, ends_late: true, releases }
  workers = [mover, Worker { ranges: "0 8" }, Worker { ranges: "10 12" }]
  with_relay(() => simulate(only: [], () => {
    reports = with_workers(ports, workers, () => {
      tasks.each_index(3, i => { expect walk("client-{i}", limit: 3 * i + 3) == rows(0, 12) })

      _ = tasks.sleep(1s)
    })

    expect reports[0].unanswered.is_empty()
  }))
}

type Pace = Int where 1 <= it <= 29  // the seconds between two of a worker's lines

test "a worker that isn't silent keeps its connection and its scans, however long it doesn't read" (
  paces: [Pace; 12],
) {
  with_relay(() => {
    socket = peers.join(ports, stripes(0, count: 100))
    _ = send("client", "query 0 199 1 600000 {"q".repeat(1024)}\n")
    for pace in paces {
      wait(Duration.from_seconds(pace))
      peers.say(socket, "pong\n")
    }

    var connection = listener.wrap_outgoing(socket.id(), 1s), scan_count = 0
    while scan_count < 100 {
      ["scan", id, ..] = connection.read_line(2000).utf8_lossy().words().list() else continue
      connection.send("end {id}\n")
      scan_count += 1
    }

    connection.flush()
    unheld = List.filled_by(99, i => "missing {2 * i + 1} {2 * i + 2}\n").join("")
    expect receive("client") == unheld + "partial 0\n"
  })
}

test "a worker's line is refused as soon as it's too long, and one that stops short isn't waited for" {
  size = each(16_384, 16_385, 16_386, 20_000)
  with_relay(() => {
    join("a", "0 10")
    reply = write_bytes("a", "x".repeat(size - 1) + "\r", 200ms).bytes().utf8_lossy()
    expect reply == if size > 16_385 { "error line too long\n" } else { "" }
    wait(31s)
    expect send("client", "query 0 10 1 9000\n") == "missing 0 10\npartial 0\n"
  })
}

test "while memory is short, a query that needs a retry or a backup ends with what it has" {
  is_dropped = each(true, false)
  with_relay(() => {
    join("a", "0 10")
    _ = send("client", "query 0 10 5 9000\n")
    _ = send("a", "row 1.0 1 90\n")
    join("b", "0 10")

    runtime.simulate_memory_shortage(true)
    if is_dropped { close("a") } else { wait(4500ms) }
    expect receive("client") == "row 1 90\nmissing 0 10\npartial 1\n"
    expect receive("b") == ""
    if not is_dropped { close("a") }

    runtime.simulate_memory_shortage(false)
    _ = send("client", "query 0 10 5 9000\n")
    expect send("b", "end 2.0\n") == "scan 2.0 0 10 5 -\n"
    expect receive("client") == "complete 0\n"
  })
}
