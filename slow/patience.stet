// Workers that the relay has to bear with for minutes, on real sockets. To run it:
//
//     stet build && PROGRAM=tmp/main stet run slow/patience.stet
import tasks
import /test/support/peers { Worker, expect_reply, rows, stripes, with_workers }
import /test/support/relay { Ports }

// Its 512 long scans are more than the socket holds, and take it 256 s.
fn steady_worker(ports: Ports) {
  workers = [Worker { ranges: stripes(0), batch_delay: 500ms }, Worker { ranges: stripes(1) }]
  with_workers(ports, workers, () => {
    tasks.each_index(2, _ => {
      expect_reply(
        ports,
        "query 0 512 3 600000 {"q".repeat(1024)}",
        rows([0, 1, 2]) + "complete 3\n",
      )
    })

    expect_reply(ports, "query 0 1 3 5000", rows([0]) + "complete 1\n")
  })
}

fn main() {
  relay.run("a worker that takes 500 ms for each scan", none, steady_worker)
}
