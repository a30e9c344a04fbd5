// Workers that go silent, on real sockets. The simulated network doesn't show how the listener's
// timeouts behave there. The cases run side by side, as each has to wait for 30 s.
import tasks
import ./support/peers { Worker, ask, expect_reply, join, rows, with_workers }
import ./support/relay { Ports }

fn sleep_until(time: MonotonicTime) { _ = tasks.sleep(time - Clock.monotonic()) }

fn expect_30s_since(start: MonotonicTime, event: Str) {
  elapsed = Clock.monotonic() - start
  if not 29s <= elapsed <= 32s { panic("{event} after {elapsed}") }
}

fn is_closed_and_forgotten(ports: Ports, is_asked_first: Bool) {
  start = Clock.monotonic()
  silent = join(ports, "0 100")
  with_workers(ports, [Worker { ranges: "0 50", batch_delay: 200ms }], () => {
    if is_asked_first { _ = ask(ports, "query 0 100 3 1000") }
    tasks.limit_waits(35s, () => {
      while (silent.next() catch _ { none }) is not none {}
    })

    expect_30s_since(start, "the wait for the relay to close ended")
    sleep_until(start + 40s)
    expect_reply(ports, "query 0 100 3 1000", rows([0, 1, 2]) + "missing 50 100\npartial 3\n")
  })
}

fn is_replaced(ports: Ports) {
  start = Clock.monotonic()
  _silent = join(ports, "0 100")
  _ = tasks.cancel_when(
    () => expect_reply(ports, "query 0 100 3 600000", rows([0, 1, 2]) + "complete 3\n"),
    () => {
      _ = tasks.sleep(1s)
      with_workers(ports, [Worker { ranges: "0 100" }], () => sleep_until(start + 35s))
    },
  )

  expect_30s_since(start, "the reply came")
}

fn main() {
  _ = tasks.all(
    () => relay.run("a silent worker", none, ports => is_closed_and_forgotten(ports, false)),
    () => relay.run("one that was asked", none, ports => is_closed_and_forgotten(ports, true)),
    () => relay.run("one that a query is waiting for", none, is_replaced),
  )
}
