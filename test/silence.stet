// Workers that go silent, on real sockets. The simulated network doesn't show how the listener's
// timeouts behave there. The cases run side by side, as each has to wait for 30 s.
import net
import tasks
import ./support/peers {
  Ports, ask, expect_reply, join, rows, say, send_request, sleep_until, stripes, with_workers,
}
import ./support/relay
import ./support/worker { Worker }

fn expect_30s_since(start: MonotonicTime, event: Str) {
  elapsed = Clock.monotonic() - start
  if not 29s <= elapsed <= 32s { panic("{event} after {elapsed}") }
}

fn is_closed_and_forgotten(ports: Ports, is_asked_first: Bool) {
  start = Clock.monotonic()
  silent = join(ports, "0 100")
  with_workers(ports, [Worker { ranges: "0 50", batch_delay: 200ms }], () => {
    if is_asked_first { _ = ask(ports, "query 0 100 3 1000") }
    tasks.limit_waits(35s, () => {
      while (silent.next() catch _ { none }) is not none {}
    })

    expect_30s_since(start, "the wait for the relay to close ended")
    sleep_until(start + 40s)
    expect_reply(ports, "query 0 100 3 1000", rows([0, 1, 2]) + "missing 50 100\npartial 3\n")
  })
}

fn is_replaced(ports: Ports) {
  start = Clock.monotonic()
  _silent = join(ports, "0 100")
  _ = tasks.cancel_when(
    () => expect_reply(ports, "query 0 100 3 600000", rows([0, 1, 2]) + "complete 3\n"),
    () => {
      _ = tasks.sleep(1s)
      with_workers(ports, [Worker { ranges: "0 100" }], () => sleep_until(start + 35s))
    },
  )

  expect_30s_since(start, "the reply came")
}

// What a worker sends before it goes silent, a piece every 4 s.
const last_words: List<List<Text>> = [[], ["pong\n"], ["po"], ["po", "n"], ["pong\npo", "ng\n"]]

// The longest questions for all of its ranges: four such queries are more than its socket holds.
const query_counts = [0, 1, 4]

// Whether a query for this key waits for a worker, which doesn't answer.
fn is_chosen(ports: Ports, key: Int) -> Bool {
  start = Clock.monotonic()
  expect_reply(ports, "query {key} {key + 1} 1 1000", "missing {key} {key + 1}\npartial 0\n")
  Clock.monotonic() - start >= 900ms
}

fn lasts_30s(ports: Ports, first_key: Int, pieces: [Text], query_count: Size) {
  worker = join(ports, stripes(first_key))
  var last_sent = Clock.monotonic(), clients = List<net.Conn>()
  for _ in 0..query_count {
    request = "query {first_key} {first_key + 512} 1 600000 {"q".repeat(1024)}"
    clients.push(send_request(ports, request))
  }

  for piece in pieces {
    _ = tasks.sleep(4s)
    say(worker, piece)
    last_sent = Clock.monotonic()
  }

  name = "a worker with {query_count} queries that sent {pieces}"
  sleep_until(last_sent + 28s)
  if not is_chosen(ports, first_key) { panic("{name} was dropped early") }
  sleep_until(last_sent + 32s)
  if is_chosen(ports, first_key) { panic("{name} is still there") }
}

fn all_last_30s(ports: Ports) {
  tasks.each_index(last_words.size * query_counts.size, i => {
    lasts_30s(ports, 1000 * i, last_words[i % last_words.size], query_counts[i / last_words.size])
  })
}

fn main() {
  _ = tasks.all(
    () => relay.run("a silent worker", none, ports => is_closed_and_forgotten(ports, false)),
    () => relay.run("one that was asked", none, ports => is_closed_and_forgotten(ports, true)),
    () => relay.run("one that a query is waiting for", none, is_replaced),
    () => relay.run("whatever it last sent, and whatever it was sent", none, all_last_30s),
  )
}
