// The word that carries a client's stretches from one page to the next.
//
// It lists them as `FROM:TO` or `FROM:TO:KEY:SCORE`, with commas in between, and ends with `_` and
// a checksum. That also covers the page's range and question.
import codec
import crc
import ./keys { Range, parse_key, parse_range }
import ./record { Rank }
import ./stretch { Stretch }

pub const max_size = 32_768
pub const max_stretches = 256

// Returns none if there are too many stretches.
pub fn write(stretches: [Stretch], range: Range, question: Str) -> Text? {
  if stretches.size > max_stretches { return none }
  listing = stretches.map(write_stretch).join(",")
  "{listing}_{checksum(listing, range, question)}"
}

fn write_stretch(each: Stretch) -> Text {
  place = if each.place is some(rank) { ":{rank.key}:{rank.score}" } else { "" }
  "{each.range.from}:{each.range.to}{place}"
}

// A CRC notices any one character that's changed.
fn checksum(listing: Str, range: Range, question: Str) -> Text {
  codec.hex(crc.crc64(0, "{range.from} {range.to} {listing} {question}").be_bytes())
}

// Returns none for a bad cursor. Anyone can work out a checksum, so the stretches are checked too.
pub fn read(word: Str, range: Range, question: Str) -> List<Stretch>? {
  claim if result is some(found) {
    stretch.ascend(found)
      and every each in found { range.from <= each.range.from and each.range.to <= range.to }
  }

  if word == "-" { return [Stretch { range }] }
  (listing, sum) = word.cut('_')
  if word.size > max_size or (try sum) != checksum(listing, range, question) { return none }

  var stretches = List<Stretch>(), from = range.from
  for fields in listing.split(',') {
    next = try read_stretch(fields)
    if next.range.from < from or range.to < next.range.to { return none }
    stretches.push(next)
    from = next.range.to
  }

  if stretches.size > max_stretches { none } else { stretches }
}

fn read_stretch(fields: Str) -> Stretch? {
  match fields.split(':').list() {
    [from, to] => Stretch { range: try parse_range(from, to) }
    [from, to, key, score] => Stretch {
      range: try parse_range(from, to),
      place: Rank { key: try parse_key(key), score: try score.to_int() },
    }
    else => none
  }
}
