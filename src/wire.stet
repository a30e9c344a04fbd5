// The lines that clients and workers exchange with the relay. README.md describes them.
import ./keys { Key, Range }

pub const max_ranges_per_worker = 256
pub const max_worker_line_size = 16 << 10  // This fits the longest `hold`.

fn parse_key(word: Str) -> Key? { Key.of(try word.parse_digits(10)) }

fn parse_range(from_word: Str, to_word: Str) -> Range? {
  from = try parse_key(from_word)
  to = try parse_key(to_word)
  if from < to { Range { from, to } } else { none }
}

// Reads a worker's first line, `hold FROM TO [FROM TO]...`.
pub fn parse_hold(line: [u8]) -> List<Range>? {
  words = (try (try line.utf8()).strip_prefix("hold ")).split(' ').list()
  if words.size % 2 != 0 or words.size / 2 > max_ranges_per_worker { return none }

  var ranges = List<Range>()
  for pair in words.chunks(2) { ranges.push(try parse_range(pair[0], pair[1])) }
  ranges
}
