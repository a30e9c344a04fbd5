// Where a client has got to in an answer. Each key has a place in the order of records, or is
// finished, in which case it's in no stretch.
import ./keys { Range }
import ./record { Progress }

// Neighboring keys with the same place. Their records that come after it are still to be sent.
pub data Stretch { range: Range, place: Progress = none }

pub spec fn is_unfinished(stretches: [Stretch], key: Int) -> Bool {
  any stretch in stretches { stretch.range.has(key) }
}

// The stretches ascend, and no two of them overlap.
pub spec fn ascend(stretches: [Stretch]) -> Bool {
  every j in 0..stretches.size {
    every i in 0..j { stretches[i].range.to <= stretches[j].range.from }
  }
}

// Gives the same keys the same places in as few stretches as possible, in ascending order.
pub fn join(stretches: [Stretch]) -> List<Stretch> {
  sorted = stretches.sorted_by(stretch => stretch.range.from)
  var joined = List<Stretch>()
  for stretch in sorted {
    Stretch { range, place } = stretch
    if joined.last() is some(last) and last.place == place and range.from <= last.range.to {
      whole = Range { from: last.range.from, to: max(last.range.to, range.to) }
      joined[joined.size - 1] = Stretch { range: whole, place }
    } else {
      joined.push(stretch)
    }
  }

  joined
}
