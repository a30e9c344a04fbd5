import ./keys { Key, span }
import ./record { Rank }

pub fn at_start(from: Key, to: Key) -> Stretch { Stretch { range: span(from, to) } }

pub fn past(from: Key, to: Key, key: Key, score: Int) -> Stretch {
  Stretch { range: span(from, to), place: Rank { key, score } }
}
