import ../query { ends, gives, scan }
import ../keys { span }
import ../cover { holds }

test "a worker may send only as many records as it was asked for" {
  var hub = hub_with_scan()
  expect hub.hear(1, "row 1.0 3 90") and hub.hear(1, "row 1.0 4 80")
  expect not hub.hear(1, "row 1.0 5 70")

  hub.command(:more(0, 1))
  expect hub.take_lines(1) == "more 1.0 1\n"
  expect hub.hear(1, "row 1.0 5 70") and hub.hear(1, "end 1.0")
  expect hub.take_events(1)
    == [gives(0, 1, 3, 90), gives(0, 1, 4, 80), gives(0, 1, 5, 70), ends(0, 1)]
}

test "a worker can't answer another's scan" {
  var hub = hub_with_scan()
  expect hub.hear(2, each("row 1.0 3 90", "end 1.0", "end 1.1", "end 2.0"))
  expect not hub.has_events(1)
}

test "closing a query cancels its scans, and takes them off the workers' loads" {
  var hub = hub_with_scan()
  expect hub.roster().holdings_in(span(5, 20)).sorted_by(held => held.worker)
    == [holds(1, 0, 10, load: 1), holds(2, 0, 10)]

  hub.close(1)
  hub.close(1)
  expect hub.take_lines(1) == "cancel 1.0\n"
  expect hub.workers.at(1).scans.is_empty() and hub.queries.is_empty()
}

test "a worker that is far behind with its reading is sent its scans a part at a time" {
  var hub = hub_with_scan(), expected = ""
  for slice in 1..=3000 {
    hub.command(scan(slice, 1, span(0, 10), 1))
    expected.add("scan 1.{slice} 0 10 1 - hats\n")
  }

  var sent = ""
  while hub.has_lines(1) {
    lines = hub.take_lines(1)
    expect lines.size < 33_000
    sent.add(lines)
  }

  expect sent == expected and not hub.has_events(1)
}
