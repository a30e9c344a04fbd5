// Workers that the relay has to bear with for minutes, on real sockets. To run it:
//
//     stet build && PROGRAM=tmp/main stet run slow/patience.stet
import tasks
import /test/support/peers { Ports, expect_reply, rows, stripes, with_workers }
import /test/support/relay
import /test/support/worker { Worker }

// Its 512 long scans are more than the socket holds, and take it 256 s.
fn steady_worker(ports: Ports) {
  workers = [Worker { ranges: stripes(0), batch_delay: 500ms }, Worker { ranges: stripes(1) }]
  with_workers(ports, workers, () => {
    tasks.each_index(2, _ => {
      expect_reply(
        ports,
        "query 0 512 3 600000 {"q".repeat(1024)}",
        rows([0, 1, 2]) + "complete 3\n",
      )
    })

    expect_reply(ports, "query 0 1 3 5000", rows([0]) + "complete 1\n")
  })
}

// A pong is enough to stay, so it's given up for slowness and not dropped.
fn hung_worker(ports: Ports) {
  with_workers(ports, [Worker { ranges: "0 100", is_hung: true }], () => {
    start = Clock.monotonic()
    expect_reply(ports, "query 0 100 3 100000", "missing 0 100\npartial 0\n")
    elapsed = Clock.monotonic() - start
    if not 90s <= elapsed <= 92s { panic("the reply came after {elapsed}") }
    _ = tasks.sleep(40s)
  })
}

fn main() {
  _ = tasks.all(
    () => relay.run("a worker that takes 500 ms for each scan", none, steady_worker),
    () => relay.run("a worker that answers only pings", none, hung_worker),
  )
}
