import ./cover { holds }
import ./keys { span }

test "a worker is still on offer for the keys that it wasn't lost for" {
  var history = History()
  history.add_lost(1, span(10, 20))
  history.add_lost(3, span(0, 30))
  expect history.offers([holds(1, 0, 30), holds(2, 0, 30), holds(3, 5, 25)])
    == [holds(1, 0, 10), holds(1, 20, 30), holds(2, 0, 30)]
}

test "a worker that was late is still on offer, and is marked" {
  var history = History()
  history.add_late(2)
  expect history.offers([holds(1, 0, 9), holds(2, 0, 9)])
    == [holds(1, 0, 9), Holding { ..holds(2, 0, 9), was_late: true }]
}
