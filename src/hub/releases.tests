import ../keys { span }
import ../cover { holds }
import ../query { gives, scan }

type Closing = end | fail | cancel | cut | close

test "a release waits for a scan of its keys, which goes on, however that comes to close" {
  var hub = hub_with_scan()
  releases = hub.give_up(1, [span(10, 20), span(9, 10), span(30, 40)])
  expect hub.answer_or_wait(1, releases) == 1 and not hub.may_answer(1) and not hub.has_lines(1)
  expect hub.roster().holdings_in(span(9, 10)) == [holds(2, 0, 10)]

  hub.command(:more(0, 1))
  expect hub.take_lines(1) == "more 1.0 1\n"
  expect hub.hear(1, "row 1.0 9 90") and hub.take_events(1) == [gives(0, 1, 9, 90)]

  closing = each(Closing.all)
  match closing {
    :end | :fail => expect hub.hear(1, "{closing.name} 1.0")
    :cancel => hub.command(:cancel(0))
    :cut => expect hub.hear(1, "row 1.0 3 80", is_memory_short: true)
    :close => hub.close(1)
  }

  expect hub.take_lines(1) == if closing is :end | :fail { "" } else { "cancel 1.0\n" }
  expect hub.answer_or_wait(1, releases[1..]) == 2
}

test "a refusal waits for no scan, but does wait for an earlier release" {
  var hub = Hub {}
  expect hub.add_worker(List.filled_by(256, i => span(10 * i, 10 * i + 9))) == 1
  expect hub.open_query("") == 1
  hub.command(scan(0, 1, span(0, 9), 2))
  releases = hub.give_up(1, [span(4, 5), span(0, 1), span(5, 6)])
  expect releases.map(each => each.is_refused) == [true, false, true]
  expect hub.answer_or_wait(1, releases) == 1 and hub.take_lines(1) == "scan 1.0 0 9 2 -\n"
  expect hub.hear(1, "end 1.0") and hub.answer_or_wait(1, releases[1..]) == 2
}

test "a worker that is far behind hears of every cancel before the release that waited for them" {
  var hub = hub_with_scan(), sent = ""
  for slice in 1..3000 { hub.command(scan(slice, 1, span(0, 10), 1)) }
  while hub.has_lines(1) { sent.add(hub.take_lines(1)) }
  releases = hub.give_up(1, [span(0, 1)])
  hub.close(1)
  while hub.answer_or_wait(1, releases) == 0 { sent.add(hub.take_lines(1)) }
  expect sent.count("cancel") == 3000
}

type SmallKey = Int where 0 <= it < 12

// Worker n announces each key that is marked in the nth row, as a range of its own.
fn hub_with_keys(marks: [[Bool; 12]]) -> Hub {
  var hub = Hub {}
  for row in marks {
    _ = hub.add_worker(List.filled_by(12, key => span(key, key + 1)).filter(each => row[each.from]))
  }

  hub
}

test "after a release, the hub offers what it would if the worker had dialed in with what's left" (
  first: [[Bool; 12]; 3],
  releases: List<(Few, SmallKey, SmallKey)>,
) {
  var marks = first, hub = hub_with_keys(first)
  for (worker, a, b) in releases {
    (from, to) = (min(a, b), max(a, b) + 1)
    expect hub.release(worker, span(from, to))

    for key in from..to { marks[worker - 1][key] = false }
    fresh = hub_with_keys(marks)
    expect hub.roster().holdings_in(span(0, 12)) == fresh.roster().holdings_in(span(0, 12))
    expect hub.range_count == fresh.range_count
  }

  for worker in 1..=3 { hub.leave(worker) }
  expect hub.roster().holdings_in(span(0, 12)) == [] and hub.range_count == 0
}

test "a release may use the last of the 16,384 ranges, and makes room if it removes one" {
  var hub = Hub {}
  expect hub.add_worker([span(0, 5), span(5, 10), span(20, 30)]) == 1
  for count in List.filled(63, 256) + [253] {
    _ = hub.add_worker(List.filled_by(count, i => span(100 + 2 * i, 101 + 2 * i)))
  }

  expect hub.release(1, span(2, 3)) and not hub.release(1, span(6, 7))
  expect hub.release(1, span(9, 21))
  expect hub.roster().holdings_in(span(0, 99)) == [holds(1, 0, 2), holds(1, 3, 9), holds(1, 21, 30)]
  expect hub.add_worker([span(0, 1)]) is none

  expect hub.release(2, span(100, 103)) and hub.release(1, span(6, 7))
  expect hub.add_worker([span(0, 1)]) is not none and hub.add_worker([span(0, 1)]) is none
}
