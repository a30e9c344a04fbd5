import ./cover { holds }
import ./keys { span }
import ./query { drops, ends, gives, scan }

// Workers 1 and 2 both hold 0..10, and query 1 has asked worker 1 for two records of its slice 0.
fn hub_with_scan() -> Hub {
  var hub = Hub {}
  expect hub.add_worker([span(0, 10)]) == 1 and hub.add_worker([span(0, 10), span(20, 30)]) == 2
  expect hub.open_query() == 1
  hub.command(scan(0, 1, span(0, 10), 2))
  expect hub.take_lines(1) == "scan 1.0 0 10 2 - hats\n"
  hub
}

fn Hub.command(edit self, command: Command) {
  var tx = Tx.for_test()
  @carry_out(edit tx, 1, "hats", command)
}

fn Hub.hear(edit self, worker: WorkerId, line: Str) -> Bool {
  var tx = Tx.for_test()
  @deliver(edit tx, worker, wire.parse_reply(line) else panic("a bad line"))
}

test "a worker that leaves makes room for another" {
  var hub = Hub {}, tx = Tx.for_test()
  first =
    hub.add_worker(List.filled_by(max_ranges, i => span(2 * i, 2 * i + 1))) else panic("no room")
  expect hub.add_worker([span(0, 1)]) is none

  hub.remove_worker(edit tx, first)
  hub.remove_worker(edit tx, first)
  expect hub.range_count == 0
  expect hub.add_worker([span(0, 1)]) is some(second) and second != first
}

test "a worker may send only as many records as it was asked for" {
  var hub = hub_with_scan()
  expect hub.hear(1, "row 1.0 3 90") and hub.hear(1, "row 1.0 4 80")
  expect not hub.hear(1, "row 1.0 5 70")

  hub.command(:more(0, 1))
  expect hub.take_lines(1) == "more 1.0 1\n"
  expect hub.hear(1, "row 1.0 5 70") and hub.hear(1, "end 1.0")
  expect hub.take_events(1)
    == [gives(0, 1, 3, 90), gives(0, 1, 4, 80), gives(0, 1, 5, 70), ends(0, 1)]
}

test "a worker can't answer another's scan" {
  var hub = hub_with_scan()
  expect hub.hear(2, each("row 1.0 3 90", "end 1.0", "end 1.1", "end 2.0"))
  expect not hub.has_events(1)
}

test "a query hears once that its worker has left, and so does a scan that comes too late" {
  var hub = hub_with_scan()
  hub.command(:expel(1))
  hub.command(:more(0, 1))
  hub.command(scan(1, 1, span(0, 10), 2))
  expect hub.take_events(1) == [drops(0, 1), drops(1, 1)]
}

test "closing a query cancels its scans, and takes them off the workers' loads" {
  var hub = hub_with_scan(), tx = Tx.for_test()
  expect hub.roster().holdings_in(span(5, 20)).sorted_by(held => held.worker)
    == [holds(1, 0, 10, load: 1), holds(2, 0, 10)]

  hub.close_query(edit tx, 1)
  hub.close_query(edit tx, 1)
  expect hub.take_lines(1) == "cancel 1.0\n"
  expect hub.workers.at(1).load == 0 and hub.queries.is_empty()
}

test "a worker that is far behind with its reading gets no new scan" {
  var hub = hub_with_scan()
  for slice in 1..=max_backlog + 1 { hub.command(scan(slice, 1, span(0, 10), 1)) }
  expect hub.take_events(1) == [drops(max_backlog + 1, 1)]
}

test "a query finds just the holdings that overlap it, however they were announced" {
  var hub = Hub {}
  _ = hub.add_worker([span(40, 50), span(25, 30), span(0, 10), span(20, 25), span(32, 34)])
  expect hub.roster().holdings_in(span(10, 40)) == [holds(1, 20, 30), holds(1, 32, 34)]
  expect hub.roster().holdings_in(span(9, 21)) == [holds(1, 0, 10), holds(1, 20, 30)]
  expect hub.roster().holdings_in(span(50, 60)) == []
}
