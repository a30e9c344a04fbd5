import ../keys { span }
import ../query { drops, scan, work_so_far }
import ../cover { holds }

test "a worker that leaves makes room for another" {
  var hub = Hub {}
  first =
    hub.add_worker(List.filled_by(max_ranges, i => span(2 * i, 2 * i + 1))) else panic("no room")
  expect hub.add_worker([span(0, 1)]) is none

  hub.leave(first)
  hub.leave(first)
  expect hub.range_count == 0
  expect hub.add_worker([span(0, 1)]) is some(second) and second != first
}

test "a query hears once that its worker has left, and so does a scan that comes too late" {
  var hub = hub_with_scan()
  hub.command(:expel(1))
  expect not hub.has_worker(1)
  hub.leave(1)
  hub.command(:more(0, 1))
  hub.command(scan(1, 1, span(0, 10), 2))
  expect hub.take_events(1) == [drops(0, 1), drops(1, 1)]
}

test "a worker is off the roster from the first change, while its scans are still being closed" {
  var hub = hub_with_scan(), tx = Tx.for_test()
  for slice in 1..200 { hub.command(scan(slice, 1, span(0, 10), 1)) }
  if each(true, false) { hub.command(:expel(1)) } else { expect not hub.remove_worker(edit tx, 1) }
  expect hub.roster().holdings_in(span(0, 10)) == [holds(2, 0, 10)] and hub.range_count == 2

  hub.command(:cancel(199))
  hub.command(scan(199, 1, span(0, 10), 1))
  hub.leave(1)
  expect hub.take_events(1).sorted_by(each => each.slice) == List.filled_by(200, i => drops(i, 1))
  expect hub.range_count == 2 and hub.workers.size() == 1
}

test "a query finds just the holdings that overlap it, however they were announced" {
  var hub = Hub {}
  _ = hub.add_worker([span(40, 50), span(25, 30), span(0, 10), span(20, 25), span(32, 34)])
  expect hub.roster().holdings_in(span(10, 40)) == [holds(1, 20, 30), holds(1, 32, 34)]
  expect hub.roster().holdings_in(span(9, 21)) == [holds(1, 0, 10), holds(1, 20, 30)]
  expect hub.roster().holdings_in(span(50, 60)) == []
}

test "a query finds every holding, when there are as many as there may be" {
  var hub = Hub {}
  for worker in 0..64 {
    _ = hub.add_worker(List.filled_by(256, i => span(i * 64 + worker, i * 64 + worker + 1)))
  }

  found = hub.roster().holdings_in(span(1, 16_383)).sorted_by(held => held.range.from)
  expect found == List.filled_by(16_382, i => holds((i + 1) % 64 + 1, i + 1, i + 2))
}

// Worker n holds just the key n, and has been asked for it as slice n of query 1.
fn hub_with_workers(count: Int) -> Hub {
  var hub = Hub {}
  expect hub.open_query("") == 1
  for id in 1..=count {
    expect hub.add_worker([span(id, id + 1)]) == id
    hub.command(scan(id, id, span(id, id + 1), 1))
  }

  hub
}

fn work_to_find_holders(count: Int) -> Int {
  roster = hub_with_workers(count).roster()
  start = work_so_far()
  for id in 1..=count {
    expect roster.holdings_in(span(id, id + 1)) == [holds(id, id, id + 1, load: 1)]
  }

  work_so_far() - start
}

test "finding who holds each slice takes about four times the work for four times the workers" {
  expect work_to_find_holders(1024) < 6 * work_to_find_holders(256)
}

fn work_to_leave(count: Int) -> Int {
  var hub = hub_with_workers(count)
  start = work_so_far()
  for id in 1..=count { hub.leave(id) }
  expect hub.take_events(1) == List.filled_by(count, i => drops(i + 1, i + 1))
  work_so_far() - start
}

test "four times as many workers leaving a query take about four times the work" {
  expect work_to_leave(1024) < 6 * work_to_leave(256)
}
