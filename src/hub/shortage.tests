import ../query { scan }
import ../keys { span }

test "when memory is short, only a row that would be kept cuts its query short" {
  var hub = hub_with_scan()
  expect hub.open_query("") == 2
  hub.command(scan(1, 2, span(20, 30), 2))
  expect hub.take_lines(2) == "scan 1.1 20 30 2 - hats\n"
  expect hub.hear(1, "row 1.0 3 90")
  expect hub.hear(2, "row 1.0 4 80", is_memory_short: true) and not hub.is_cut_short(1)

  expect hub.hear(1, "row 1.0 4 80", is_memory_short: true)
  expect hub.is_cut_short(1) and not hub.is_cut_short(2)
  expect hub.take_lines(1) == "cancel 1.0\n"

  // If anything got through after the rows that were dropped, their keys could count as covered.
  expect hub.hear(1, "row 1.0 5 70") and hub.hear(1, "end 1.0")
  expect hub.hear(2, "row 1.1 25 70")
  has_ended = each(true, false)
  if has_ended { expect hub.hear(2, "end 1.1") }
  expect hub.take_events(1) == []

  hub.close(1)
  expect hub.take_lines(2) == if has_ended { "" } else { "cancel 1.1\n" }
}

test "when memory is short, a query that needs another scan is cut short, and gets no more" {
  var hub = hub_with_scan(), tx = Tx.for_test()
  hub.carry_out(edit tx, 1, :more(0, 1), is_memory_short: true)
  expect hub.take_lines(1) == "more 1.0 1\n" and not hub.is_cut_short(1)

  hub.carry_out(edit tx, 1, scan(1, 2, span(20, 25), 2), is_memory_short: true)
  hub.command(scan(2, 2, span(25, 30), 2))
  expect hub.is_cut_short(1) and not hub.has_lines(2)

  hub.command(:expel(1))
  expect not hub.has_worker(1)
}
