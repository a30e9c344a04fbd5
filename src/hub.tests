import ./keys { span }

test "a worker that leaves makes room for another" {
  var hub = Hub {}
  first = hub.add_worker(List.filled(max_ranges, span(0, 1))) else panic("no room")
  expect hub.add_worker([span(0, 1)]) is none

  hub.remove_worker(first)
  hub.remove_worker(first)
  expect hub.range_count == 0
  expect hub.add_worker([span(0, 1)]) is some(second) and second != first
}
