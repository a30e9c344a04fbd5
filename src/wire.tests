import ./keys { span }
import ./record { row }

expect parse_hold("hold 0 10 20 30") == [span(0, 10), span(20, 30)]
expect parse_hold("hold 0 9223372036854775807") == [span(0, Int.max_value())]

test "a bad announcement is refused" {
  line = each("", "hold", "hold ", "hold 1", "hold 5 5", "hold 6 5", "hold -1 5", "hold 0 5 7")
  expect parse_hold(line) is none
}

expect parse_hold("hold 0 9223372036854775808") is none

test "the longest announcement fits on a line, and one more range is refused" {
  longest = "hold" + " 9223372036854775806 9223372036854775807".repeat(256)
  expect longest.size <= max_worker_line_size
  expect parse_hold(longest)?.size == 256
  expect parse_hold(longest + " 0 1") is none
}

expect parse_release("release 0 9223372036854775807") == span(0, Int.max_value())

test "a bad release is refused" {
  fields = each("", "5", "5 5", "9 3", "-1 5", "0 5 ", "0  5", "0 5 10 15", "0 9223372036854775808")
  expect parse_release("release {fields}") is none
}

const some_id = ScanId { query: 7, slice: 2 }

expect parse_reply("end 7.2") == Reply { id: some_id, answer: :end }
expect parse_reply("fail 7.2") == Reply { id: some_id, answer: :lost }
expect parse_reply("row 7.2 5 -3") == Reply { id: some_id, answer: :row(row(5, -3)) }
expect parse_reply("row 7.2 5 3  a  b ")?.answer == :row(Record { ..row(5, 3), payload: " a  b " })

test "a bad reply is refused" {
  line =
    each("", "end", "end 7", "end 7.2 x", "row 7.2 5", "row 7.2 -5 3", "row 7.2 5 0.5", "ok 7.2")
  expect parse_reply(line) is none
}

expect parse_reply("row 7.2 5 3 a\rcomplete 1") is none
expect parse_reply("row 7.2 5 3 " + "x".repeat(4096)) is not none
expect parse_reply("row 7.2 5 3 " + "x".repeat(4097)) is none

test "a scan says where to start" {
  scan = Scan { slice: 2, worker: 1, range: span(10, 20), after: none, count: 4 }
  expect scan_line(some_id, scan, "") == "scan 7.2 10 20 4 -\n"
  expect scan_line(some_id, Scan { ..scan, after: row(15, -3).rank }, "red hats")
    == "scan 7.2 10 20 4 15:-3 red hats\n"
}

expect parse_request("query 0 10 5 250 red  hats")
  == Request { range: span(0, 10), limit: 5, timeout: 250ms, question: "red  hats" }

test "a bad query is refused" {
  fields =
    each("0 9 5", "9 9 5 1", "0 9 0 1", "0 9 1000001 1", "0 9 5 0", "0 9 5 600001", "0 9 5 1 a\rb")
  expect parse_request("query {fields}") is none
}

test "the longest query fits on a line, and a longer question is refused" {
  longest = "query 9223372036854775806 9223372036854775807 1000000 600000 " + "x".repeat(1024)
  expect longest.size <= max_client_line_size and parse_request(longest) is not none
  expect parse_request(longest + "x") is none
}

expect parse_request("page 0 10 5 250 - red  hats")
  == Request { range: span(0, 10), limit: 5, timeout: 250ms, question: "red  hats", cursor: "-" }

expect parse_request("page 0 10 5 250 xyz")?.cursor == "xyz"
expect parse_request("pages 0 10 5 250 -") is none

test "a bad page is refused" {
  fields = each("0 9 5 1", "0 9 5 1 ", "0 9 5 1  red", "0 9 0 1 -", "9 9 5 1 -", "0 9 5 1 - a\rb")
  expect parse_request("page {fields}") is none
}

test "the longest page fits on a line, and a longer question is refused" {
  longest = "page 9223372036854775806 9223372036854775807 1000000 600000 "
    + "{"c".repeat(32_768)} {"x".repeat(1024)}"
  expect longest.size <= max_page_line_size and parse_request(longest) is not none
  expect parse_request(longest + "x") is none
}

expect ending_lines([span(0, 2)], 1, "stuck\n") == "missing 0 2\nstuck\npartial 1\n"
expect ending_lines([], 3) == "complete 3\n"
expect ending_lines([span(0, 2), span(5, 6)], 0) == "missing 0 2\nmissing 5 6\npartial 0\n"

test "an ending lists every missing range, and is complete only if there are none" (
  missing: List<Range>,
  count: Size,
) {
  lines = ending_lines(missing, count).lines()
  expect lines.size == missing.size + 1
  for at, range in missing { expect lines[at] == "missing {range.from} {range.to}" }
  expect lines[missing.size]
    == if missing.is_empty() { "complete {count}" } else { "partial {count}" }
}

test "a worker's rows reach the client unchanged" (rows: List<(Rank, Text)>) {
  var records = List<Record>(), expected = ""
  for (rank, text) in rows {
    one_line = text.replace("\r", "").replace("\n", "")
    payload = one_line.first_bytes(max_payload_size)
    fields = "{rank.key} {rank.score}" + if payload.is_empty() { "" } else { " {payload}" }
    :row(record) = (parse_reply("row 7.2 {fields}") else panic("a row was refused")).answer
      else panic("not a row")
    records.push(record)
    expected.add("row {fields}\n")
  }

  expect row_lines(records) == expected
}
