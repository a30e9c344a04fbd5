import ./keys { span }

expect parse_hold("hold 0 10 20 30") == [span(0, 10), span(20, 30)]
expect parse_hold("hold 0 9223372036854775807") == [span(0, Int.max_value())]

test "a bad announcement is refused" {
  line = each("", "hold", "hold ", "hold 1", "hold 5 5", "hold 6 5", "hold -1 5", "hold 0 5 7")
  expect parse_hold(line) is none
}

expect parse_hold("hold 0 9223372036854775808") is none

test "the longest announcement fits on a line, and one more range is refused" {
  longest = "hold" + " 9223372036854775806 9223372036854775807".repeat(256)
  expect longest.size <= max_worker_line_size
  expect parse_hold(longest)?.size == 256
  expect parse_hold(longest + " 0 1") is none
}
