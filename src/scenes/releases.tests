// Workers that give up keys.
import sim
import tasks
import server/scenarios { close, connect_to, wait }
import ../main {
  cut_cursor, expect_refusal, join, ports, receive, rows, rows_for, send, with_relay,
}
import ./pages { walk }
import /test/support/peers { stripes, with_workers }
import /test/support/worker { Keys, Worker }

with scenarios

fn release(worker: Str, range: Str) {
  expect send(worker, "release {range}\n") == "released {range}\n"
}

type MovedKey = Int where 0 <= it < 8
type Pause = Int where 0 <= it <= 3

// A release, which is sent on getting a request, after this many others.
data Move { pause: Pause, ends: (MovedKey, MovedKey) }

test "released keys are missing until another worker holds them" {
  with_relay(() => {
    join("a", "0 200")
    release("a", "0 50")
    _ = send("client", "query 0 200 2 1000\n")
    expect receive("a") == "scan 1.1 50 200 2 -\n"
    expect send("a", rows_for("1.1", 50, 2)) == "cancel 1.1\n"
    expect receive("client") == rows(50, 2) + "missing 0 50\npartial 2\n"

    join("b", "0 50")
    _ = send("client", "query 0 200 2 1000\n")
    expect send("a", rows_for("2.1", 50, 1)) == "scan 2.1 50 200 1 -\n"
    expect send("b", rows_for("2.0", 0, 1)) == "scan 2.0 0 50 1 -\nmore 2.0 1\n"
    _ = send("b", rows_for("2.0", 1, 1))
    expect receive("client") == rows(0, 2) + "complete 2\n"
  })
}

test "a release can cut a range in two" {
  with_relay(() => {
    join("a", "0 200")
    release("a", "10 20")
    _ = send("client", "query 8 22 10 1000\n")
    expect send("a", rows_for("1.0", 8, 2) + rows_for("1.2", 20, 2) + "end 1.0\nend 1.2\n")
      == "scan 1.0 8 10 5 -\nscan 1.2 20 22 5 -\n"
    expect receive("client") == rows(8, 2) + rows(20, 2) + "missing 10 20\npartial 4\n"
  })
}

test "a release ignores keys that the worker doesn't hold, and can be repeated" {
  with_relay(() => {
    join("a", "0 200")
    expect send("a", "release 500 600\nrelease 190 300\nrelease 190 300\n")
      == "released 500 600\nreleased 190 300\nreleased 190 300\n"
    _ = send("client", "query 188 192 10 1000\n")
    expect send("a", rows_for("1.0", 188, 2) + "end 1.0\n") == "scan 1.0 188 190 10 -\n"
    expect receive("client") == rows(188, 2) + "missing 190 192\npartial 2\n"
  })
}

test "a worker with no keys left stays connected" {
  with_relay(() => {
    join("a", "0 200")
    release("a", "0 200")
    for _ in 0..4 {
      wait(10s)
      expect send("a", "pong\n") == "ping\n"
    }

    expect send("client", "query 0 200 2 1000\n") == "missing 0 200\npartial 0\n"
  })
}

test "a release that would leave a worker with 257 ranges is refused" {
  with_relay(() => {
    join("a", stripes(0, stride: 4, width: 3))
    expect send("a", "release 1 2\n") == "refused 1 2\n"
    _ = send("client", "query 0 3 10 1000\n")
    expect send("a", rows_for("1.0", 0, 3) + "end 1.0\n") == "scan 1.0 0 3 10 -\n"
    expect receive("client") == rows(0, 3) + "complete 3\n"
    release("a", "4 7")
    release("a", "1 2")
  })
}

test "a bad release closes the connection, and so does one that comes before `hold`" {
  fields = each("5 5", "9 3", "5", "0 5 10 15")
  with_relay(() => {
    join("a", "0 200")
    expect_refusal("a", "release {fields}\n", "error bad line\n")
    join("b", "0 200")
    expect_refusal("b", "release 0 5\nrelease {fields}\n", "released 0 5\nerror bad line\n")
    connect_to("c", ports.workers)
    expect_refusal("c", "release 0 5\n", "error bad line\n")
  })
}

test "a scan of other keys goes on, and doesn't hold up a release" {
  with_relay(() => {
    join("a", "0 200")
    _ = send("client", "query 100 200 3 5000\n")
    expect receive("a") == "scan 1.0 100 200 3 -\n"
    release("a", "0 50")
    expect send("a", rows_for("1.0", 100, 3)) == "cancel 1.0\n"
    expect receive("client") == rows(100, 3) + "complete 3\n"
  })
}

test "a scan of the released keys gets their records before the worker may delete them" {
  with_relay(() => {
    join("a", "0 200")
    _ = send("client", "query 48 52 9 5000\n")
    expect send("a", "release 0 50\nrelease 190 200\n") == "scan 1.0 48 52 9 -\n"

    // A later query mustn't keep the release waiting.
    _ = send("later", "query 48 52 9 5000\n")
    expect receive("a") == "scan 2.1 50 52 9 -\n"

    expect send("a", rows_for("1.0", 48, 4) + "end 1.0\n") == "released 0 50\nreleased 190 200\n"
    expect receive("client") == rows(48, 4) + "complete 4\n"
    _ = send("a", rows_for("2.1", 50, 2) + "end 2.1\n")
    expect receive("later") == rows(50, 2) + "missing 48 50\npartial 2\n"
  })
}

test "a release that waits for a silent scan is answered when that runs out of time" {
  with_relay(() => {
    join("a", "0 200")
    _ = send("client", "query 0 200 3 5000\n")
    lines = List.filled_by(1000, key => "release {key} {key + 1}\n").join("")
    expect send("a", lines) == "scan 1.0 0 200 3 -\n"
    wait(5s)
    expect receive("a") == "cancel 1.0\n" + lines.replace("release", "released")
  })
}

test "a query that began before a release doesn't retry those keys with that worker" {
  with_relay(() => {
    join("b", "0 200")
    _ = send("client", "query 48 52 9 5000\n")
    join("a", "0 200")
    release("a", "0 50")
    close("b")
    expect receive("a") == "scan 1.1 50 52 9 -\n"
    _ = send("a", rows_for("1.1", 50, 2) + "end 1.1\n")
    expect receive("client") == rows(50, 2) + "missing 48 50\npartial 2\n"
  })
}

test "the next page follows keys that have moved" {
  with_relay(() => {
    join("a", "0 200")
    _ = send("client", "page 0 200 3 1000 -\n")
    _ = send("a", rows_for("1.0", 0, 3))
    (first, word) = cut_cursor(receive("client"))
    expect first == rows(0, 3) + "next *\ncomplete 3\n"

    join("b", "0 100")
    release("a", "0 100")
    _ = send("client", "page 0 200 3 1000 {word}\n")
    expect send("a", rows_for("2.1", 100, 2)) == "scan 2.1 100 200 2 2:998\n"
    expect send("b", rows_for("2.0", 3, 2)) == "scan 2.0 0 100 2 2:998\nmore 2.0 1\n"
    _ = send("b", rows_for("2.0", 5, 1))
    expect cut_cursor(receive("client")).0 == rows(3, 3) + "next *\ncomplete 3\n"
  })
}

test "clients that page while keys move get every record, in order" (moves: [Move; 3]) {
  var releases = List<List<Keys>>()
  for move in moves {
    (a, b) = move.ends
    releases.grow_by(move.pause, [])
    releases.push([Keys { from: min(a, b), to: max(a, b) + 1 }])
  }

  mover = Worker { ranges: "0 10", batch_delay: 5ms, ends_late: true, releases }
  workers = [mover, Worker { ranges: "0 8" }, Worker { ranges: "10 12" }]
  with_relay(() => simulate(only: [], () => {
    reports = with_workers(ports, workers, () => {
      tasks.each_index(3, i => { expect walk("client-{i}", limit: 3 * i + 3) == rows(0, 12) })

      _ = tasks.sleep(1s)
    })

    expect reports[0].unanswered.is_empty()
  }))
}

test "a worker that sends a bad line gets no answer to the releases that are still waiting" {
  with_relay(() => {
    join("a", "0 100")
    _ = send("client", "query 0 10 3 10000\n")
    expect receive("a") == "scan 1.0 0 10 3 -\n"
    reports = with_workers(ports, [Worker { ranges: "0 100" }], () => {
      expect_refusal(
        "a",
        rows_for("1.0", 0, 1) + "release 90 100\nrelease 0 5\nrelease 80 90\nhello\n",
        "released 90 100\nerror bad line\n",
      )
      expect receive("client") == rows(0, 3) + "complete 3\n"
    })

    expect reports[0].lines() == ["scan 1.0 0 10 2 0:1000", "cancel 1.0"]
  })
}
