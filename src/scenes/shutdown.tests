// The second that queries have after SIGTERM.
import sim
import tasks
import server/scenarios { checkpoint, send_sigterm, write_bytes }
import ../cursor
import ../keys { span }
import ../stretch { past }
import ../main { join, ports, receive, rows, send, with_relay }
import /test/support/peers { serve }
import /test/support/worker { Worker }

with scenarios

// Ends each scan that the worker is sent, until it has ended this many or has waited in vain.
fn end_scans(worker: Str, count: Int) {
  var left = count, output = ""
  for _ in 0..count {
    for line in send(worker, replace(edit output, "")).lines() {
      if left > 0 and line.words().list() is ["scan", id, ..] {
        output.add("end {id}\n")
        left -= 1
      }
    }
  }

  _ = send(worker, output)
}

// Sends a query once the workers have joined, and a SIGTERM after that. Returns the reply.
fn ask_and_shut_down(query: Str, signal_delay: Duration) -> Text {
  _ = tasks.sleep(100ms)
  first = write_bytes("client", query, 1ms).bytes().utf8_lossy()
  _ = tasks.sleep(signal_delay)
  (since, start) = (checkpoint(), Clock.monotonic())
  send_sigterm()
  expect since.exit_codes() == [0] and Clock.monotonic() - start < 2s
  first + receive("client")
}

type Health = prompt | slow | hung | hung_with_spare

fn serve_in(health: Health, ranges: Str) {
  match health {
    :prompt => serve(ports, Worker { ranges })
    :slow => serve(ports, Worker { ranges, scan_delay: 600ms })
    :hung => serve(ports, Worker { ranges, scan_delay: 3s })
    :hung_with_spare => _ = tasks.all(
      () => serve(ports, Worker { ranges, scan_delay: 3s }),
      () => {
        // The query has been sent by now, so this one isn't its first choice.
        _ = tasks.sleep(200ms)
        serve(ports, Worker { ranges })
      },
    )
  }
}

test "a shutdown ends a waiting query with what it has" {
  with_relay(() => {
    join("a", "0 10")
    _ = send("client", "query 0 10 5 60000\n")
    _ = send("a", "row 1.0 1 90\n")
    since = checkpoint()
    send_sigterm()
    expect since.exit_codes() == [0]
    expect receive("client") == "row 1 90\nmissing 0 10\npartial 1\n"
  })
}

test "in the second after a shutdown, workers still answer and take over from each other" {
  timeout_ms = each(5000, 600_000)
  with_relay(() => {
    join("a", "0 10")
    _ = send("client", "query 0 10 5 {timeout_ms}\n")
    join("b", "0 10")
    _ = receive("a")
    _ = tasks.all(send_sigterm, () => {
      _ = tasks.sleep(300ms)
      _ = send("a", "row 1.0 1 90\nrow 1.0 2")
      _ = send("a", " 80\nfail 1.0\n")
      expect send("b", "row 1.0 3 70\nend 1.0\n") == "scan 1.0 0 10 3 2:80\n"
    })

    expect receive("client") == "row 1 90\nrow 2 80\nrow 3 70\ncomplete 3\n"
  })
}

test "a shutdown's second is shared by a connection's queries, and then the relay exits" {
  with_relay(() => {
    join("a", "0 10")
    _ = send("client", "query 0 10 5 60000\n".repeat(4))
    start = Clock.monotonic()
    _ = tasks.all(send_sigterm, () => {
      _ = tasks.sleep(300ms)
      _ = send("a", "row 1.0 1 90\n")
    })

    expect 1s <= Clock.monotonic() - start <= 1500ms
    expect receive("client")
      == "row 1 90\nmissing 0 10\npartial 1\n" + "missing 0 10\npartial 0\n".repeat(3)
  })
}

test "at a shutdown a worker stays for a query that is sent behind the one it has just answered" {
  with_relay(() => {
    join("a", "0 10")
    _ = send("client", "query 0 10 5 60000\n".repeat(2))
    _ = receive("a")
    simulate(only: [], () => {
      _ = tasks.all(send_sigterm, () => {
        _ = tasks.sleep(100ms)
        expect send("a", "end 1.0\n") == "scan 2.0 0 10 5 -\n"
        _ = send("a", "end 2.0\n")
      })
    })

    expect receive("client") == "complete 0\ncomplete 0\n"
  })
}

test "whenever a shutdown comes, queries that workers answer within its second are complete" {
  (client_count, signal_ms) = (each(1, 2), each(0, 50, 150, 250))
  with_relay(() => {
    join("a", "0 10")
    join("b", "10 20")
    for i in 0..client_count { _ = send("client-{i}", "query 0 20 5 60000\n".repeat(3)) }
    simulate(only: [], () => {
      _ = tasks.all(
        () => {
          _ = tasks.sleep(Duration.from_ms(signal_ms))
          send_sigterm()
        },
        () => end_scans("a", 3 * client_count),
        () => end_scans("b", 3 * client_count),
      )
    })

    for i in 0..client_count { expect receive("client-{i}") == "complete 0\n".repeat(3) }
  })
}

test "at a shutdown, a hung worker costs only its own keys, and a slow one costs none" {
  (delay, ending) = each((700ms, "complete 10\n"), (3s, "missing 100 200\npartial 10\n"))
  with_relay(() => {
    _ = tasks.all(
      () => serve(ports, Worker { ranges: "0 100" }),
      () => serve(ports, Worker { ranges: "100 200", scan_delay: delay }),
      () => {
        expect ask_and_shut_down("query 0 200 10 60000\n", 100ms) == rows(0, 10) + ending
      },
    )
  })
}

test "whenever a shutdown comes, the reply has the best of what the working workers hold" {
  (low, high) = (each(Health.all), each(Health.all))
  (timeout_ms, signal_delay) = each((60_000, 150ms), (60_000, 260ms), (2000, 400ms), (1000, 150ms))
  expected = match (low, high) {
    (:hung, :hung) => "missing 0 200\npartial 0\n"
    (:hung, _) => rows(100, 10) + "missing 0 100\npartial 10\n"
    (_, :hung) => rows(0, 10) + "missing 100 200\npartial 10\n"
    else => rows(0, 10) + "complete 10\n"
  }

  with_relay(() => {
    _ = tasks.all(
      () => serve_in(low, "0 100"),
      () => serve_in(high, "100 200"),
      () => {
        expect ask_and_shut_down("query 0 200 10 {timeout_ms}\n", signal_delay) == expected
      },
    )
  })
}

test "at a shutdown, pages with the longest cursors that are sent behind another still get theirs" {
  (from, to) = (Int.max_value() - 256, Int.max_value())
  stretches = List.filled_by(256, i => past(from + i, from + i + 1, from + i, Int.min_value()))
  word = cursor.write(stretches, span(from, to), "") else panic("there are too many stretches")
  with_relay(() => {
    join("a", "{from} {to}")
    _ = send("client", "page {from} {to} 5 60000 {word}\n".repeat(3))
    send_sigterm()
    expect receive("client") == "missing {from} {to}\nnext {word}\npartial 0\n".repeat(3)
  })
}
