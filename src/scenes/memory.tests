// How queries give way when memory is short. The scripts in test/ have real shortages.
import runtime
import server/scenarios { close, connect_to, wait }
import ../main { expect_refusal, join, ports, receive, send, with_relay }

with scenarios

// The simulated shortage is past both thresholds: the 60% for queries, and the 70% for workers.
test "when memory has all but run out, new queries and workers are refused, and a running query is kept" {
  fields = each("0 10 1 1", "0 1 5 9000 hats", "5 9223372036854775807 1000000 600000")
  with_relay(() => {
    join("a", "0 10")
    _ = send("running", "query 0 10 5 9000\n")
    expect send("returning", "query 10 20 1 9000\n") == "missing 10 20\npartial 0\n"
    _ = receive("a")

    runtime.simulate_memory_shortage(true)
    expect_refusal("new", "query {fields}\n", "error full\n")
    expect_refusal("returning", "query {fields}\n", "error full\n")
    connect_to("b", ports.workers)
    expect_refusal("b", "hold 0 10\n", "error full\n")
    expect receive("a") == ""

    runtime.simulate_memory_shortage(false)
    expect send("a", "row 1.0 1 90\nend 1.0\n") == ""
    expect receive("running") == "row 1 90\ncomplete 1\n"
    _ = send("later", "query 0 10 5 9000\n")
    expect receive("a") == "scan 3.0 0 10 5 -\n"
  })
}

test "a row that there's no memory for ends its query with what it has, and the workers stay" {
  with_relay(() => {
    join("a", "0 10")
    join("b", "10 20")
    _ = send("client", "query 0 20 6 9000\n")
    _ = send("a", "row 1.0 1 90\n")
    _ = send("b", "end 1.1\n")

    runtime.simulate_memory_shortage(true)
    expect send("a", "row 1.0 2 80\nend 1.0\n") == "cancel 1.0\n"
    expect receive("client") == "row 1 90\nmissing 0 10\npartial 1\n"

    runtime.simulate_memory_shortage(false)
    _ = send("client", "query 0 10 5 9000\n")
    expect send("a", "end 2.0\n") == "scan 2.0 0 10 5 -\n"
    expect receive("client") == "complete 0\n"
  })
}

test "while memory is short, a query that needs a retry or a backup ends with what it has" {
  is_dropped = each(true, false)
  with_relay(() => {
    join("a", "0 10")
    _ = send("client", "query 0 10 5 9000\n")
    _ = send("a", "row 1.0 1 90\n")
    join("b", "0 10")

    runtime.simulate_memory_shortage(true)
    if is_dropped { close("a") } else { wait(4500ms) }
    expect receive("client") == "row 1 90\nmissing 0 10\npartial 1\n"
    expect receive("b") == ""
    if not is_dropped { close("a") }

    runtime.simulate_memory_shortage(false)
    _ = send("client", "query 0 10 5 9000\n")
    expect send("b", "end 2.0\n") == "scan 2.0 0 10 5 -\n"
    expect receive("client") == "complete 0\n"
  })
}

test "a worker can release keys while memory is short" {
  with_relay(() => {
    join("a", "0 200")
    runtime.simulate_memory_shortage(true)
    expect send("a", "release 0 50\n") == "released 0 50\n"
    runtime.simulate_memory_shortage(false)
    expect send("client", "query 0 50 2 1000\n") == "missing 0 50\npartial 0\n"
  })
}

test "while memory is short a page is refused, but a bad cursor is still reported as one" {
  with_relay(() => {
    runtime.simulate_memory_shortage(true)
    expect_refusal("client", "page 0 10 1 1000 -\n", "error full\n")
    expect_refusal("other", "page 0 10 1 1000 xyz\n", "error bad cursor\n")
  })
}
