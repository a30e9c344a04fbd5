// Records, and the order that replies have them in.
import ./keys { Key }

// A record's place in the order.
pub data Rank { key: Key, score: Int }

pub data Record { rank: Rank, payload: Text }

// The higher score comes first, and then the lower key.
pub fn Rank.precedes(self, other: Rank) -> Bool {
  @score > other.score or (@score == other.score and @key < other.key)
}

// How far a stream has got: the rank of its latest record, or none before the first.
pub type Progress = Rank?

pub fn is_behind(progress: Progress, other: Progress) -> Bool {
  claim result == match (progress, other) {
    (_, none) => false
    (none, some(_)) => true
    (some(a), some(b)) => (b.score, a.key) < (a.score, b.key)
  }

  ahead = other else return false
  rank = progress else return true
  rank.precedes(ahead)
}
