import ./keys { Key, span }
import ./record { Progress }
import ./stretch { at_start, past }

const whole = span(0, 200)
const sample: List<Stretch> = [at_start(0, 90), past(100, 200, 102, -898)]

fn written(stretches: [Stretch], range: Range = whole, question: Str = "") -> Text {
  write(stretches, range, question) else panic("there are too many stretches")
}

expect read("-", whole, "red") == [at_start(0, 200)]
expect read("xyz", whole, "") is none

// A cursor never expires, so later versions have to read this too.
expect read("0:90,100:200:102:-898_9d347ba859215f73", whole, "red") == sample

test "a cursor gives its stretches back" (drawn: [(Key, Progress, Bool); 8], question: Text) {
  edges = drawn.sorted_by(each => each.0)
  var stretches = List<Stretch>()
  for at in 1..edges.size {
    (to, place, is_finished) = edges[at]
    from = edges[at - 1].0
    if from < to and not is_finished { stretches.push(Stretch { range: span(from, to), place }) }
  }

  if stretches.is_empty() { return }
  range = span(0, Int.max_value())
  word = written(stretches, range, question)
  expect word.bytes.all(byte => byte is '!'..='~') and read(word, range, question) == stretches
}

test "the longest cursor fits, and there's none for one more stretch" {
  top = Int.max_value()
  stretches = List.filled_by(257, i => past(top - 257 + i, top - 256 + i, top - i, Int.min_value()))
  word = written(stretches[..256], span(0, top))
  expect word.size <= max_size and read(word, span(0, top), "") == stretches[..256]
  expect write(stretches, span(0, top), "") is none
}

test "a cursor is bad for another range or question" {
  (range, question) =
    each((span(0, 201), "red"), (span(1, 200), "red"), (whole, ""), (whole, "red "), (whole, "Red"))
  expect read(written(sample[1..], whole, "red"), range, question) is none
}

test "a cursor is bad if it's cut short, or any character is changed, dropped or added" {
  word = written(sample)
  for at in 0..word.size {
    expect read(word[..at], whole, "") is none
    expect read(word[..at] + word[at + 1..], whole, "") is none
    for code in 33..127 {
      other = "{Char(u8(code))}"
      expect read(word[..at + 1] + other + word[at + 1..], whole, "") is none
      if other == word[at..at + 1] { continue }
      expect read(word[..at] + other + word[at + 1..], whole, "") is none
    }
  }
}

pub fn forge(listing: Str, range: Range) -> Text { "{listing}_{checksum(listing, range, "")}" }

test "a forged cursor is bad unless its stretches ascend within the range" {
  listing = each(
    "",
    "9:20",
    "10:1001",
    "20:20",
    "30:20",
    "-1:20",
    "10:20,",
    "10:20,19:30",
    "20:30,10:20",
    "10:20:5",
    "10:20:-5:1",
    "10:20:5:9223372036854775808",
    List.filled_by(257, i => "{10 + 2 * i}:{11 + 2 * i}").join(","),
    "0".repeat(max_size) + "10:20",
  )

  range = span(10, 1000)
  expect read(forge("10:20", range), range, "") == [at_start(10, 20)]
  expect read(forge(listing, range), range, "") is none
}
