// The lines that clients and workers exchange with the relay. README.md describes them.
import ./cursor
import ./keys { Range, parse_key, parse_range }
import ./query { Answer, Scan }
import ./record { Rank, Record }
import ./stretch { Stretch }

pub const max_ranges_per_worker = 256
pub const max_payload_size = 4096
pub const max_worker_line_size = 16 << 10  // This fits the longest `hold`.

pub const max_question_size = 1024
pub const max_client_line_size = 2 << 10  // This fits the longest `query`.
pub const max_page_line_size = max_client_line_size + cursor.max_size

pub type Limit = Int where 1 <= it <= 1_000_000
type TimeoutMs = Int where 1 <= it <= 600_000

// The relay passes `question` on to the workers without reading it.
pub data Request {
  range: Range,
  limit: Limit,
  timeout: Duration,
  question: Text,
  cursor: Text? = none,  // Only a page has one.
}

// Names one slice of one query. Workers see it as a word to repeat.
pub data ScanId { query: Int, slice: Int }

pub data Reply { id: ScanId, answer: Answer }

fn ScanId.word(self) -> Text { "{@query}.{@slice}" }

fn parse_scan_id(word: Str) -> ScanId? {
  (query_part, slice_part) = word.cut('.')
  ScanId { query: try query_part.parse_digits(10), slice: try (try slice_part).parse_digits(10) }
}

// Splits off a word that has to be followed by a space.
fn cut_word(text: Str) -> (Str, Str)? {
  (word, rest) = text.cut(' ')
  (word, try rest)
}

// The free text that may end a line, with the space before it.
fn tail(text: Str) -> Text {
  if text.is_empty() { "" } else { " {text}" }
}

// Some readers end a line at a CR, so text that has one could pass for a line of the relay's own.
fn is_free_text(text: Str, max_size: Int) -> Bool { text.size <= max_size and not text.has('\r') }

// Reads a worker's first line, `hold FROM TO [FROM TO]...`.
pub fn parse_hold(line: [u8]) -> List<Range>? {
  words = (try (try line.utf8()).strip_prefix("hold ")).split(' ').list()
  if words.size % 2 != 0 or words.size / 2 > max_ranges_per_worker { return none }

  var ranges = List<Range>()
  for pair in words.chunks(2) { ranges.push(try parse_range(pair[0], pair[1])) }
  ranges
}

// Reads `release FROM TO`.
pub fn parse_release(line: [u8]) -> Range? {
  (from, to) = try cut_word(try (try line.utf8()).strip_prefix("release "))
  parse_range(from, to)
}

// Reads `row ID KEY SCORE [PAYLOAD]`, `end ID` or `fail ID`.
pub fn parse_reply(line: [u8]) -> Reply? {
  (verb, rest) = try cut_word(try line.utf8())
  match verb {
    "row" => {
      (id, fields) = try cut_word(rest)
      Reply { id: try parse_scan_id(id), answer: :row(try parse_record(fields)) }
    }
    "end" => Reply { id: try parse_scan_id(rest), answer: :end }
    "fail" => Reply { id: try parse_scan_id(rest), answer: :lost }
    else => none
  }
}

fn parse_record(fields: Str) -> Record? {
  (key, rest) = try cut_word(fields)
  (score, given) = rest.cut(' ')
  payload = given else ""
  if not is_free_text(payload, max_payload_size) { return none }
  Record { rank: Rank { key: try parse_key(key), score: try score.to_int() }, payload }
}

pub fn scan_line(id: ScanId, scan: Scan, question: Str) -> Text {
  after = if scan.after is some(rank) { "{rank.key}:{rank.score}" } else { "-" }
  "scan {id.word()} {scan.range.from} {scan.range.to} {scan.count} {after}{tail(question)}\n"
}

pub fn more_line(id: ScanId, count: Int) -> Text { "more {id.word()} {count}\n" }

pub fn cancel_line(id: ScanId) -> Text { "cancel {id.word()}\n" }

pub fn release_line(range: Range, is_refused: Bool) -> Text {
  verb = if is_refused { "refused" } else { "released" }
  "{verb} {range.from} {range.to}\n"
}

// Reads `query FROM TO LIMIT TIMEOUT_MS [QUESTION]`, or `page` with a CURSOR before the question.
pub fn parse_request(line: [u8]) -> Request? {
  (verb, fields) = try cut_word(try line.utf8())
  (from, after_from) = try cut_word(fields)
  (to, after_to) = try cut_word(after_from)
  (limit, after_limit) = try cut_word(after_to)
  (timeout, after_timeout) = after_limit.cut(' ')
  (word, given): (Str?, Str?) = match verb {
    "query" => (none, after_timeout)
    "page" => {
      (first, rest) = (try after_timeout).cut(' ')
      if first.is_empty() { return none }
      (first, rest)
    }
    else => return none
  }

  question = given else ""
  if not is_free_text(question, max_question_size) { return none }

  Request {
    range: try parse_range(from, to),
    limit: try Limit.of(try limit.parse_digits(10)),
    timeout: Duration.from_ms(try TimeoutMs.of(try timeout.parse_digits(10))),
    question,
    cursor: word,
  }
}

pub fn row_lines(records: [Record]) -> Text {
  var lines = ""
  for record in records {
    lines.add("row {record.rank.key} {record.rank.score}{tail(record.payload)}\n")
  }

  lines
}

// The line that leads to the next page, if there's one to come.
pub fn cursor_line(request: Request, rest: [Stretch]) -> Text {
  if rest.is_empty() { return "" }
  word = cursor.write(rest, request.range, request.question) else return "stuck\n"
  "next {word}\n"
}

// What follows a reply's records, of which there were `count`.
pub fn ending_lines(missing: [Range], count: Int, next: Str = "") -> Text {
  if missing.is_empty() { return "{next}complete {count}\n" }
  missing.map(range => "missing {range.from} {range.to}\n").join("") + "{next}partial {count}\n"
}
