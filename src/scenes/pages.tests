// Pages and their cursors.
import runtime
import sim
import tasks
import server/scenarios { close, send_sigterm, wait, write_bytes, write_bytes_until }
import ../main { cut_cursor, expect_refusal, join, ports, receive, rows, send, with_relay }
import /test/support/peers { serve, stripes, with_workers }
import /test/support/worker { Scoring, Worker }

with scenarios

const low_half = Worker { ranges: "0 100" }
const high_half = Worker { ranges: "100 200" }

// `scans` has each one's worker, range and AFTER, and its time to the nearest 100 ms below.
data Page { reply: Text, cursor: Text, scans: List<Text> }

// Asks for a page while just these workers are connected. The first is called A, and so on.
fn ask_page(workers: [Worker], fields: Str, client: Str = "client") -> Page {
  var reply = "", asked_at = Clock.monotonic()
  reports = with_workers(ports, workers, () => {
    asked_at = Clock.monotonic()
    reply = write_bytes(client, "page {fields}\n", 1100ms).bytes().utf8_lossy()
    wait(1s)
  })

  wait(100ms)  // for the relay to see them go
  var scans = List<Text>()
  for i, report in reports {
    for (line, time) in report.heard {
      ["scan", _, from, to, _, after] = line.words().list() else continue
      scans.push("{"ABCD"[i..i + 1]} {from} {to} {after} at {(time - asked_at).ms() / 100 * 100}")
    }
  }

  (starred, cursor) = cut_cursor(reply)
  Page { reply: starred, cursor, scans }
}

// Follows the pages to the last, and returns all of their rows.
pub fn walk(client: Str, limit: Int) -> Text {
  var seen = "", word = "-"
  while not word.is_empty() {
    page = write_bytes_until(client, "page 0 12 {limit} 1000 {word}\n", 2s, reply => {
      reply.bytes().contains("complete") or reply.bytes().contains("partial")
    })

    (reply, next) = cut_cursor(page.bytes().utf8_lossy())
    for line in reply.lines().filter(each => each.starts_with("row")) { seen.add("{line}\n") }
    word = next
  }

  seen
}

type Mishap = timeout | misplaced_record | low_memory | shutdown

test "a page's cursor leads to the next, and a query can be sent in between" {
  with_relay(() => {
    join("a", "0 10")
    _ = send("client", "page 0 10 1 9000 - red hats\n")
    expect send("a", "row 1.0 3 90 fez\n") == "scan 1.0 0 10 1 - red hats\ncancel 1.0\n"
    (first, word) = cut_cursor(receive("client"))
    expect first == "row 3 90 fez\nnext *\ncomplete 1\n"

    expect send("client", "query 10 20 1 9000\npage 0 10 2 500 {word} red hats\n")
      == "missing 10 20\npartial 0\n"
    expect send("a", "row 3.0 4 80\nend 3.0\n") == "scan 3.0 0 10 2 3:90 red hats\n"
    expect receive("client") == "row 4 80\ncomplete 1\n"
  })
}

test "a cursor can be used twice, on any connection and after a restart" {
  with_relay(() => {
    first = ask_page([low_half, high_half], "0 200 3 1000 -")
    expect first.reply == rows(0, 3) + "next *\ncomplete 3\n"
    second = ask_page([low_half, high_half], "0 200 2 1000 {first.cursor}")
    expect second.reply == rows(3, 2) + "next *\ncomplete 2\n"
    expect second.scans == ["A 0 100 2:998 at 0", "B 100 200 2:998 at 0"]

    expect ask_page([low_half, high_half], "0 200 2 1000 {first.cursor}", "other") == second
    scenarios.kill()
    scenarios.start([])
    expect ask_page([low_half, high_half], "0 200 2 1000 {first.cursor}", "later") == second
  })
}

test "only a complete page with fewer rows than its limit is the last, even if all scores tie" {
  scoring = each(Scoring.falling, Scoring.tied)
  holders = [Worker { ..low_half, scoring }]
  row = List.filled_by(4, key => "row {key} {scoring.score(key)} x\n")
  with_relay(() => {
    first = ask_page(holders, "0 4 2 1000 -")
    expect first.reply == row[0] + row[1] + "next *\ncomplete 2\n"
    second = ask_page(holders, "0 4 2 1000 {first.cursor}")
    expect second.reply == row[2] + row[3] + "next *\ncomplete 2\n"
    expect ask_page(holders, "0 4 2 1000 {second.cursor}").reply == "complete 0\n"

    longer = ask_page(holders, "0 4 3 1000 -")
    expect ask_page(holders, "0 4 3 1000 {longer.cursor}").reply == row[3] + "complete 1\n"
  })
}

test "keys that nobody held are picked up later, and then share a scan with the others" {
  whole = Worker { ranges: "0 200" }
  with_relay(() => {
    first = ask_page([high_half], "0 200 3 1000 -")
    expect first.reply == rows(100, 3) + "missing 0 100\nnext *\npartial 3\n"
    second = ask_page([whole], "0 200 101 1000 {first.cursor}")
    expect second.reply == rows(0, 100) + rows(103, 1) + "next *\ncomplete 101\n"
    expect second.scans == ["A 0 100 - at 0", "A 100 200 102:898 at 0"]
    third = ask_page([whole], "0 200 2 1000 {second.cursor}")
    expect third.reply == rows(104, 2) + "next *\ncomplete 2\n"
    expect third.scans == ["A 0 200 103:897 at 0"]
  })
}

test "the next page goes on from where a worker dropped, and doesn't miss keys that are further on" {
  with_relay(() => {
    first = ask_page([Worker { ..low_half, line_budget: 2 }, high_half], "0 200 5 1000 -")
    expect first.reply == rows(0, 2) + rows(100, 3) + "missing 0 100\nnext *\npartial 5\n"
    second = ask_page([low_half], "0 200 3 1000 {first.cursor}")
    expect second.reply == rows(2, 3) + "next *\ncomplete 3\n"
    expect second.scans == ["A 0 100 1:999 at 0"]
    third = ask_page([low_half, high_half], "0 200 96 1000 {second.cursor}")
    expect third.reply == rows(5, 95) + rows(103, 1) + "next *\ncomplete 96\n"
  })
}

test "finished keys are neither asked for nor missing" {
  with_relay(() => {
    first = ask_page([low_half], "90 200 500 1000 -")
    expect first.reply == rows(90, 10) + "missing 100 200\nnext *\npartial 10\n"
    second = ask_page([low_half], "90 200 500 1000 {first.cursor}")
    expect second.reply == "missing 100 200\nnext *\npartial 0\n" and second.scans == []
    third = ask_page([high_half], "90 200 500 1000 {second.cursor}")
    expect third.reply == rows(100, 100) + "complete 100\n"
  })
}

test "a page's hung worker is backed up from its keys' place" {
  with_relay(() => {
    first = ask_page([low_half, high_half], "0 200 3 1000 -")
    second = ask_page(
      [Worker { ..low_half, is_hung: true }, high_half, low_half],
      "0 200 3 1000 {first.cursor}",
    )
    expect second.reply == rows(3, 3) + "next *\ncomplete 3\n"
    expect second.scans == ["A 0 100 2:998 at 0", "B 100 200 2:998 at 0", "C 0 100 2:998 at 500"]
  })
}

test "a page that ends early gets a cursor, which goes on from the rows that it had" {
  mishap = each(Mishap.all)
  with_relay(() => {
    join("a", "0 100")
    join("b", "100 200")
    _ = send("client", "page 0 200 9 5000 -\n")
    _ = send("a", "row 1.0 0 1000 x\n")
    _ = send("b", "row 1.1 100 900 x\nend 1.1\n")
    match mishap {
      :timeout => wait(5s)
      :misplaced_record => _ = send("a", "row 1.0 0 1000\n")
      :low_memory => {
        runtime.simulate_memory_shortage(true)
        _ = send("a", "row 1.0 1 999\n")
        runtime.simulate_memory_shortage(false)
      }
      :shutdown => send_sigterm()
    }

    (reply, word) = cut_cursor(receive("client"))
    expect reply == rows(0, 1) + rows(100, 1) + "missing 0 100\nnext *\npartial 2\n"

    if mishap is :shutdown { scenarios.start([]) }
    for worker in ["a", "b"] { close(worker) }
    next = ask_page([low_half, high_half], "0 200 500 1000 {word}", "other")
    expect next.reply == rows(1, 99) + "complete 99\n" and next.scans == ["A 0 100 0:1000 at 0"]
  })
}

test "clients that page at once each get every record once, wherever a worker drops" {
  flaky = Worker { ranges: "0 6", line_budget: each(1, 2, 5, 6, 9, 10, 11) }
  with_relay(() => simulate(only: [], () => {
    _ = with_workers(
      ports,
      [flaky, Worker { ranges: "4 12" }],
      () => tasks.cancel_when(
        () => tasks.each_index(3, i => {
          expect walk("client-{i}", limit: i + 2).lines().sorted() == rows(0, 12).lines().sorted()
        }),
        () => {
          _ = tasks.sleep(500ms)
          serve(ports, Worker { ranges: "0 5" })
        },
      ),
    )
  }))
}

test "a page that would leave more than 256 stretches is stuck" {
  evens = Worker { ranges: stripes(0, count: 129) }
  missing = List.filled_by(128, i => "missing {2 * i + 1} {2 * i + 2}\n").join("")
  with_relay(() => {
    first = ask_page([evens], "0 256 1 1000 -")
    expect first.reply == rows(0, 1) + missing + "next *\npartial 1\n"
    second = ask_page([evens], "0 256 1 1000 {first.cursor}")
    expect second.reply == rows(2, 1) + missing + "next *\npartial 1\n"
    expect ask_page([evens], "0 257 1 1000 -").reply == rows(0, 1) + missing + "stuck\npartial 1\n"
  })
}

test "a bad cursor is refused, and no worker is asked" {
  with_relay(() => {
    word = ask_page([low_half, high_half], "0 200 3 1000 -").cursor
    join("a", "0 200")
    for at, fields in [
      "0 199 3 1000 {word}",
      "0 200 3 1000 {word} red",
      "0 200 3 1000 {word[..word.size - 1]}",
      "0 200 3 1000 {word.replace("998", "997")}",
      "0 200 3 1000 xyz",
    ] {
      expect_refusal("client-{at}", "page {fields}\n", "error bad cursor\n")
    }

    expect_refusal("client", "page 0 200 3 1000\n", "error bad line\n")
    expect receive("a") == ""
  })
}

test "only a page's line may be longer than 2 KB" {
  with_relay(() => {
    expect_refusal("a", "query 0 10 1 100 " + "x".repeat(3000), "error line too long\n")
    expect_refusal("b", "page 0 10 1 100 {"x".repeat(32_769)}\n", "error bad cursor\n")
    expect_refusal("c", "page 0 10 1 100 " + "x".repeat(40_000), "error line too long\n")
  })
}
