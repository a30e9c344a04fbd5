import ./keys { Key, span }
import ./record { Rank }

pub fn at_start(from: Key, to: Key) -> Stretch { Stretch { range: span(from, to) } }

pub fn past(from: Key, to: Key, key: Key, score: Int) -> Stretch {
  Stretch { range: span(from, to), place: Rank { key, score } }
}

expect join([]) == []
expect join([past(5, 9, 1, 7), past(0, 5, 1, 7)]) == [past(0, 9, 1, 7)]
expect join([at_start(6, 9), at_start(0, 5)]) == [at_start(0, 5), at_start(6, 9)]
expect join([past(0, 5, 1, 7), past(5, 9, 2, 7)]) == [past(0, 5, 1, 7), past(5, 9, 2, 7)]
