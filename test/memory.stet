// Workers that leave or stay while clients take the relay's memory, on real sockets.
import tasks
import ./support/peers {
  Ports, ask, expect_reply, rows, send_request, sleep_until, stripes, with_workers,
}
import ./support/relay
import ./support/worker { Worker, number }

// Whether the query was refused, or ended early. Each of the best keys is then sent or missing.
fn gave_way(reply: Str, best_keys: [Int]) -> Bool {
  if reply == "error full\n" { return true }
  lines = reply.lines()
  lines.last() == "partial {lines.count(line => line.starts_with("row"))}"
    and best_keys.all(key => reply.contains(rows([key])) or lines.any(line => lists(line, key)))
}

fn lists(line: Str, key: Int) -> Bool {
  line.words().list() is ["missing", from, to] and number(from) <= key < number(to)
}

// Returns each client's reply and when it came, and when the hung worker hung up.
fn replace_hung_worker(
  ports: Ports,
  client_count: Size,
) -> (List<(Text, MonotonicTime)>, MonotonicTime) {
  start = Clock.monotonic()
  (replies, hung_up_at, _) = tasks.all(
    () => tasks.map_index(client_count, _ => {
      _ = tasks.sleep(200ms)
      reply = ask(ports, "query 0 512 3 30000")
      (reply, Clock.monotonic())
    }),
    () => {
      with_workers(
        ports,
        [Worker { ranges: stripes(0), is_hung: true }],
        () => sleep_until(start + 2500ms),
      )
      Clock.monotonic()
    },
    () => {
      sleep_until(start + 2200ms)
      with_workers(ports, [Worker { ranges: stripes(0) }], () => sleep_until(start + 6s))
    },
  )

  (replies, hung_up_at)
}

fn is_forgotten(ports: Ports, client_count: Size) {
  (replies, hung_up_at) = replace_hung_worker(ports, client_count)
  odd_keys = List.filled_by(256, i => "missing {2 * i + 1} {2 * i + 2}\n").join("")
  whole = rows([0, 2, 4]) + odd_keys + "partial 3\n"
  for (reply, time) in replies {
    if time > hung_up_at + 3s {
      panic("a reply came {time - hung_up_at} after the worker hung up")
    }

    if reply != whole and not gave_way(reply, [0, 2, 4]) {
      panic("a client got {reply.last_bytes(80)}")
    }
  }

  if not replies.any(each => each.0 == whole) { panic("every query gave way") }

  slow = [
    Worker { ranges: "0 1", batch_delay: 600ms },
    Worker { ranges: "1000 1100", batch_delay: 200ms },
  ]

  with_workers(ports, slow, () => {
    expect_reply(ports, "query 0 1 3 1000", rows([0]) + "complete 1\n")
    expect_reply(
      ports,
      "query 510 1100 3 1000",
      rows([1000, 1001, 1002]) + "missing 510 1000\npartial 3\n",
    )
  })
}

// Eight workers take turns to hold the keys, ten at a time.
fn outlast_small_queries(ports: Ports) {
  workers = List.filled_by(8, i => Worker { ranges: stripes(10 * i, stride: 80, width: 10) })
  best_keys = List.filled_by(10, key => key)
  whole = rows(best_keys) + "complete 10\n"
  with_workers(ports, workers, () => {
    for reply in tasks.map_index(40, _ => ask(ports, "query 0 20480 10 60000")) {
      if reply != whole and not gave_way(reply, best_keys) {
        panic("a client got {reply.last_bytes(80)}")
      }
    }

    _ = tasks.sleep(3s)
    expect_reply(ports, "query 0 20480 10 2000", whole)
  })
}

// Clients ask at once for all the keys of workers who take turns to hold them, and read nothing.
data Burst {
  worker_count: Size,
  range_count: Size = 256,
  payload_size: Size = 1,
  client_count: Size,
  limit: Int = 10,
}

const bursts = [
  Burst { worker_count: 8, client_count: 1000 },
  Burst { worker_count: 64, client_count: 20 },
  Burst { worker_count: 8, payload_size: 4096, client_count: 40, limit: 10_000 },
  Burst { worker_count: 60, range_count: 1, payload_size: 4096, client_count: 500, limit: 2000 },
]

fn outlast(ports: Ports, burst: Burst) {
  Burst { worker_count, range_count, payload_size, client_count, limit } = burst
  workers = List.filled_by(worker_count, i => {
    ranges = stripes(1000 * i, 1000 * worker_count, 1000, range_count)
    Worker { ranges, payload: "x".repeat(payload_size) }
  })

  request = "query 0 {1000 * worker_count * range_count}"
  with_workers(ports, workers, () => {
    tasks.each_index(client_count, _ => {
      _socket = send_request(ports, "{request} {limit} 3000")
      _ = tasks.sleep(3s)
    })

    // The memory comes back once the relay has seen the clients go.
    for _ in 0..30 {
      if ask(ports, "{request} 1 5000").ends_with("complete 1\n") { return }
      _ = tasks.sleep(1s)
    }

    panic("no query is complete after {burst}")
  })
}

fn main() {
  for client_count in [150, 300] {
    relay.run("a worker hangs up on {client_count} clients", "64M", ports => {
      is_forgotten(ports, client_count)
    })
  }

  // How the memory runs out is a matter of timing.
  tasks.each_index(
    12,
    max_tasks: 4,
    _ => relay.run("40 small queries", "64M", outlast_small_queries),
  )

  for burst in bursts { relay.run("{burst}", "64M", ports => outlast(ports, burst)) }
}
