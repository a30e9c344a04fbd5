import ./keys { span }
import ./record { row }
import ./stretch { at_start, past }

// Slice 0 has the keys 0..10, and slice 1 has 10..20.
fn two_slices(limit: Size) -> Merge {
  var merge = Merge.new([at_start(0, 20)], limit)
  expect merge.split(0, 10) == 1
  merge
}

test "a record waits until no open slice can give an earlier one" {
  var merge = two_slices(limit: 9)
  expect merge.add(0, row(1, 90)) and merge.add(0, row(2, 50))
  expect merge.release() == []
  expect merge.is_waiting_for(1) and not merge.is_waiting_for(0)

  expect merge.add(1, row(11, 90))
  expect merge.release() == [row(1, 90), row(11, 90)]
  merge.end(1)
  expect merge.release() == [row(2, 50)]
  expect not merge.is_done()

  merge.end(0)
  expect merge.is_done() and merge.missing() == []
}

test "an abandoned slice is missing, and the others go on" {
  var merge = two_slices(limit: 2)
  expect merge.add(0, row(1, 90)) and merge.add(1, row(11, 80))
  merge.abandon(0)
  expect merge.release() == [row(1, 90), row(11, 80)]
  expect merge.is_done() and merge.missing() == [span(0, 10)]
}

test "an abandoned slice isn't missing if it gave all that a full reply needed" {
  var merge = two_slices(limit: 1)
  expect merge.add(0, row(1, 70)) and merge.add(1, row(11, 80))
  merge.abandon(0)
  expect merge.release() == [row(11, 80)]
  expect merge.is_done() and merge.missing() == []
}

test "a key that comes again with another score is released once" {
  var merge = Merge.new([at_start(0, 10)], 2)
  expect merge.add(0, row(1, 90)) and merge.add(0, row(1, 80)) and merge.add(0, row(2, 70))
  expect merge.release() == [row(1, 90), row(2, 70)]
}

test "a record that is out of order or out of range makes its slice missing" {
  var merge = two_slices(limit: 1)
  expect merge.add(0, row(5, 70)) and merge.add(1, row(11, 80))
  expect not merge.add(0, each(row(5, 70), row(4, 70), row(6, 99), row(10, 1)))
  expect merge.release() == [row(11, 80)]
  expect merge.missing() == [span(0, 10)]
}

test "a slice on standby holds nothing up, and its keys aren't missing" {
  var merge = two_slices(limit: 9)
  expect merge.add_standby(0, span(0, 10)) == 2
  if each(false, true) { merge.retire(2) }
  expect merge.awaited() == [0, 1]

  merge.end(0)
  merge.end(1)
  expect merge.is_done() and merge.missing() == []
}

test "slices on standby take over from where the other had got to, and answer for their own keys" {
  var merge = Merge.new([at_start(0, 20)], 9)
  expect merge.add(0, row(1, 90)) and merge.release() == [row(1, 90)]
  expect merge.add_standby(0, span(0, 10)) == 1 and merge.add_standby(0, span(10, 20)) == 2
  merge.hand_over(0, 1)
  merge.hand_over(0, 2)
  expect merge.awaited() == [1, 2]

  expect merge.add(2, row(11, 80)) and not merge.add(1, row(1, 90))
  merge.end(2)
  expect merge.release() == [row(11, 80)]
  expect merge.is_done() and merge.missing() == [span(0, 10)]
}

test "a slice takes only records that come after its place, and finished keys aren't missing" {
  var merge = Merge.new([at_start(0, 10), past(20, 30, 5, 70)], 9)
  expect merge.awaited() == [0, 1]
  expect merge.add(0, row(1, 90)) and not merge.add(1, row(21, 71))
  merge.end(0)
  expect merge.release() == [row(1, 90)]
  expect merge.is_done() and merge.missing() == [span(20, 30)]
}

test "keys whose place is at or past the last row of a full reply aren't missing" {
  (score, missing) = each((91, [span(10, 20)][..]), (90, []), (89, []))
  var merge = Merge.new([at_start(0, 10), past(10, 20, 1, score)], 1)
  expect merge.add(0, row(1, 90))
  if each(true, false) { merge.abandon(1) } else { expect not merge.add(1, row(99, 0)) }
  expect merge.release() == [row(1, 90)]
  expect merge.missing() == missing
}

test "a slice holds up only the records that come after its place" {
  var merge = Merge.new([at_start(0, 10), past(10, 20, 5, 60), past(20, 30, 2, 80)], 9)
  for (key, score) in [(1, 90), (2, 80), (3, 70), (6, 60)] { expect merge.add(0, row(key, score)) }
  expect merge.release() == [row(1, 90), row(2, 80)]
  expect merge.add(2, row(21, 75)) and merge.release() == [row(21, 75)]
  merge.end(2)
  expect merge.release() == [row(3, 70)]
  expect merge.awaited() == [1]
}

test "after a full reply, covered keys move on to its last row unless they were further on" {
  var merge = Merge.new([at_start(0, 10), past(10, 20, 0, 99), past(20, 30, 25, 50)], 2)
  expect merge.add(0, row(1, 90)) and merge.add(1, row(11, 80)) and merge.add(1, row(12, 70))
  merge.end(0)
  expect merge.release() == [row(1, 90), row(11, 80)]
  expect merge.rest() == [past(0, 20, 11, 80), past(20, 30, 25, 50)]
}

test "missing keys stay where their slice had got to, and the others finish if there's room left" {
  (limit, others) = each((2, [past(10, 20, 11, 80)][..]), (3, []))
  var merge = two_slices(limit)
  expect merge.add(0, row(1, 90)) and merge.add(1, row(11, 80))
  if each(true, false) { merge.abandon(0) } else { expect not merge.add(0, row(1, 90)) }
  merge.end(1)
  expect merge.release() == [row(1, 90), row(11, 80)]
  expect merge.rest() == [past(0, 10, 1, 90)] + others
}

test "the rows that a faulty slice gave beyond a full reply are asked for again" {
  var merge = two_slices(limit: 1)
  expect merge.add(0, row(5, 70)) and merge.add(1, row(11, 80)) and not merge.add(0, row(6, 99))
  expect merge.release() == [row(11, 80)]
  expect merge.missing() == [span(0, 10)] and merge.rest() == [past(0, 20, 11, 80)]
}
