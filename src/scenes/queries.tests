// Queries, and the lines that clients send.
import net
import server/scenarios { close, connect_to, write_bytes }
import ../main { expect_refusal, join, ports, receive, rows, send, with_relay }
import /test/support/peers { with_workers }
import /test/support/worker { Worker }

with scenarios

test "overlapping workers get separate slices, and their records are merged" {
  with_relay(() => {
    join("a", "0 30 30 60")
    join("b", "40 100")
    join("spare", "10 20")
    expect send("client", "query 0 100 4 10000 red hats\n") == ""
    expect receive("a") == "scan 1.0 0 60 2 - red hats\n"
    expect receive("b") == "scan 1.1 60 100 2 - red hats\n"
    expect send("b", "row 1.1 70 85 beret\nrow 1.1 61 10 fez\n") == ""
    expect send("a", "row 1.0 5 90 top hat\nrow 1.0 50 80\n") == "more 1.0 1\n"
    expect receive("client") == "row 5 90 top hat\nrow 70 85 beret\nrow 50 80\n"

    expect send("a", "end 1.0\n") == ""
    expect receive("client") == "row 61 10 fez\ncomplete 4\n"
    expect receive("b") == "cancel 1.1\n"
    expect receive("spare") == ""
  })
}

test "queries are answered in turn, and a bad one closes the connection" {
  with_relay(() => {
    expect_refusal(
      "client",
      "query 0 5 1 100\nquery 7 9 1 100\nquery 3\nquery 0 5 1 100\n",
      "missing 0 5\npartial 0\nmissing 7 9\npartial 0\nerror bad line\n",
    )
  })
}

test "rows are sent as they are merged, even if the client's next query is waiting" {
  with_relay(() => {
    join("a", "0 10")
    _ = send("client", "query 0 10 5 9000\n".repeat(2))
    _ = send("a", "row 1.0 1 90\n")
    expect receive("client") == "row 1 90\n"
  })
}

test "a query with little time ends when that is up" {
  with_relay(() => {
    join("a", "0 10")
    expect write_bytes("client", "query 0 10 1 100\n", 101ms).bytes() == "missing 0 10\npartial 0\n"
  })
}

test "the scans of a client that has left are canceled" {
  with_relay(() => {
    join("a", "0 10")
    _ = send("client", "query 0 10 5 9000\n")
    _ = receive("a")
    close("client")
    heard = send("a", "row 1.0 1 90\n") + send("a", "row 1.0 2 80\n") + receive("a")
    expect heard == "cancel 1.0\n"
  })
}

test "a client that closes its sending side gets all of its replies, and then the relay closes" {
  with_relay(() => {
    with_workers(ports, [Worker { ranges: "0 100", scan_delay: 300ms }], () => {
      start = Clock.monotonic()
      socket = peers.send_request(ports, "query 0 100 2 5000\nquery 98 102 5 5000")
      Net.shutdown(socket)
      var replies = ""
      while (socket.next() catch e { panic("the connection broke: {e}") }) is some(bytes) {
        replies.add(bytes.utf8_lossy())
      }

      expect replies == rows(0, 2) + "complete 2\n" + rows(98, 2) + "missing 100 102\npartial 2\n"
      expect Clock.monotonic() - start < 700ms
    })
  })
}

test "lines may end with CR LF and numbers may begin with zeros, but the relay's own never do" {
  with_relay(() => {
    connect_to("a", ports.workers)
    expect send("a", "hold 00 0100\r\n") == "ok\n"
    expect send("client", "query 0 010 1 5000 hats\r\n") == ""
    expect receive("a") == "scan 1.0 0 10 1 - hats\n"
    expect send("a", "row 1.0 0 1000 x\r\n") == "cancel 1.0\n"
    expect receive("client") == "row 0 1000 x\ncomplete 1\n"
    expect send("a", "release 00 05\r\n") == "released 0 5\n"
  })
}
