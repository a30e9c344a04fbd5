// Where a client has got to in an answer. Each key has a place in the order of records, or is
// finished, in which case it's in no stretch.
import ./keys { Range }
import ./record { Progress, Rank, is_behind }

// Neighboring keys with the same place. Their records that come after it are still to be sent.
pub data Stretch { range: Range, place: Progress = none }

pub spec fn is_unfinished(stretches: [Stretch], key: Int) -> Bool {
  any stretch in stretches { stretch.range.has(key) }
}

pub spec fn has_place(stretches: [Stretch], key: Int, place: Progress) -> Bool {
  any stretch in stretches { stretch.range.has(key) and stretch.place == place }
}

// A record with this rank is still to be sent.
pub spec fn is_due(stretches: [Stretch], rank: Rank) -> Bool {
  any stretch in stretches {
    stretch.range.has(rank.key) and is_behind(stretch.place, rank)
  }
}

// No key has two places.
pub spec fn agree(stretches: [Stretch]) -> Bool {
  every a in stretches {
    every b in stretches {
      if a.range.overlaps(b.range) { a.place == b.place }
    }
  }
}

// No two that touch have the same place.
pub spec fn are_longest(stretches: [Stretch]) -> Bool {
  every i in 1..stretches.size {
    (low, high) = (stretches[i - 1], stretches[i])
    low.range.to < high.range.from or low.place != high.place
  }
}

// The stretches ascend, and no two of them overlap.
pub spec fn ascend(stretches: [Stretch]) -> Bool {
  every j in 0..stretches.size {
    every i in 0..j { stretches[i].range.to <= stretches[j].range.from }
  }
}

// Gives the same keys the same places in as few stretches as possible, in ascending order.
pub fn join(stretches: [Stretch]) -> List<Stretch> {
  proved require agree(stretches)
  claim every key: Int {
    every place: Progress {
      has_place(result, key, place) == has_place(stretches, key, place)
    }
  }

  claim ascend(result) and are_longest(result)

  sorted = stretches.sorted_by(stretch => stretch.range.from)
  var joined = List<Stretch>()
  for at, stretch in sorted {
    invariant every key: Int {
      every place: Progress {
        has_place(joined, key, place) == has_place(sorted[..at], key, place)
      }
    }

    invariant if joined.last() is some(last) {
      every later in sorted[at..] {
        last.range.from <= later.range.from
          and (last.range.to <= later.range.from or last.place == later.place)
      }
    }

    Stretch { range, place } = stretch
    if joined.last() is some(last) and last.place == place and range.from <= last.range.to {
      whole = Range { from: last.range.from, to: max(last.range.to, range.to) }
      joined[joined.size - 1] = Stretch { range: whole, place }
    } else {
      joined.push(stretch)
    }
  }

  joined
}
