// How long workers and clients may be silent.
import server/listener
import server/scenarios { wait, write_bytes }
import ../main { join, ports, receive, send, with_relay }
import /test/support/peers { stripes }

with scenarios

type Pace = Int where 1 <= it <= 29  // the seconds between two of a worker's lines

test "a worker may be silent for 30 s, and a client for 60 s between queries" {
  with_relay(() => {
    join("a", "0 10")
    _ = send("client", "query 10 20 1 100\n")
    wait(29s)
    expect not write_bytes("a", "", 100ms).is_closed()
    wait(2s)
    expect write_bytes("a", "", 100ms).is_closed()
    wait(27s)
    expect not write_bytes("client", "", 100ms).is_closed()
    wait(3s)
    expect write_bytes("client", "", 100ms).is_closed()
  })
}

test "a worker that stops answering pings is dropped, and one that answers stays" {
  with_relay(() => {
    join("alive", "0 10")
    join("hung", "10 20")
    for _ in 0..4 {
      wait(10s)
      expect send("alive", "pong\n") == "ping\n"
    }

    _ = send("client", "query 0 20 1 10000\n")
    expect receive("alive") == "scan 1.0 0 10 1 -\n"
    _ = send("alive", "end 1.0\n")
    expect receive("client") == "missing 10 20\npartial 0\n"
  })
}

test "a worker that isn't silent keeps its connection and its scans, however long it doesn't read" (
  paces: [Pace; 12],
) {
  with_relay(() => {
    socket = peers.join(ports, stripes(0, count: 100))
    _ = send("client", "query 0 199 1 600000 {"q".repeat(1024)}\n")
    for pace in paces {
      wait(Duration.from_seconds(pace))
      peers.say(socket, "pong\n")
    }

    var connection = listener.wrap_outgoing(socket.id(), 1s), scan_count = 0
    while scan_count < 100 {
      ["scan", id, ..] = connection.read_line(2000).utf8_lossy().words().list() else continue
      connection.send("end {id}\n")
      scan_count += 1
    }

    connection.flush()
    unheld = List.filled_by(99, i => "missing {2 * i + 1} {2 * i + 2}\n").join("")
    expect receive("client") == unheld + "partial 0\n"
  })
}
