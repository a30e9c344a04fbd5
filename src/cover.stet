// Chooses which worker to ask for each part of a range.
import ./keys { Key, Range }

// A worker that dials in again gets a new id.
pub type WorkerId = Int

// One range of one worker. `load` is the number of slices that the worker is answering now.
pub data Holding { worker: WorkerId, range: Range, load: Size = 0, was_late: Bool = false }

// A part of a range, and the worker to ask for it, or none if nobody holds it.
pub data Piece { range: Range, worker: WorkerId? }

// The pieces start at `from` and stop at `to`, with no gap and no overlap.
pub spec fn tile(pieces: [Piece], from: Int, to: Int) -> Bool {
  if pieces.is_empty() { return from == to }
  pieces[0].range.from == from
    and pieces[pieces.size - 1].range.to == to
    and every i in 1..pieces.size { pieces[i - 1].range.to == pieces[i].range.from }
}

// The piece's worker holds all of it. If it has no worker, nobody holds any of it.
pub spec fn is_rightly_assigned(piece: Piece, holdings: [Holding]) -> Bool {
  if piece.worker is some(worker) {
    any held in holdings {
      held.worker == worker
        and held.range.from <= piece.range.from
        and piece.range.to <= held.range.to
    }
  } else {
    every held in holdings {
      held.range.to <= piece.range.from or piece.range.to <= held.range.from
    }
  }
}

// Nobody who holds the piece's first key could have taken it further.
pub spec fn is_longest(piece: Piece, holdings: [Holding], end: Int) -> Bool {
  every held in holdings {
    if held.range.from <= piece.range.from { min(held.range.to, end) <= piece.range.to }
  }
}

// Each of the slices is within a holding, and together they have every key of the range that's
// held.
spec fn is_cover(slices: [Range], range: Range, holdings: [Holding]) -> Bool {
  (every slice in slices {
    any held in holdings { held.range.from <= slice.from and slice.to <= held.range.to }
  })
    and every key in range.from..range.to {
      if holdings.any(held => held.range.has(key)) { keys.in_any(slices, key) }
    }
}

// How many of the slices are over by `at`, leaving out their keys from `end` on.
spec fn count_over_by(slices: [Range], at: Int, end: Int) -> Int {
  slices.count(slice => min(slice.to, end) <= at)
}

proof fn more_are_over(slices: [Range], from: Int, to: Int, end: Int) {
  require from <= to
  claim count_over_by(slices, from, end) <= count_over_by(slices, to, end)
  claim if any slice in slices { from < min(slice.to, end) <= to } {
    count_over_by(slices, from, end) < count_over_by(slices, to, end)
  }
}

// In any cover, the slice that has a piece's first key is over by the end of that piece. So each
// piece that has a worker uses up another slice.
proof fn longest_are_fewest(
  pieces: [Piece],
  range: Range,
  to: Int,
  holdings: [Holding],
  slices: [Range],
) {
  require tile(pieces, range.from, to), to <= range.to, is_cover(slices, range, holdings)
  require every piece in pieces {
    is_rightly_assigned(piece, holdings) and is_longest(piece, holdings, range.to)
  }

  claim pieces.count(piece => piece.worker is not none) <= count_over_by(slices, to, range.to)

  if pieces.last() is some(last) {
    longest_are_fewest(pieces[..pieces.size - 1], range, last.range.from, holdings, slices)
    more_are_over(slices, last.range.from, to, range.to)
  }
}

// Cuts a range into as few pieces as possible, by always taking the holding that reaches furthest.
// A tie goes to a worker that wasn't late, then to one that already has a piece, and then to the
// least busy.
pub fn plan(range: Range, holdings: [Holding]) -> List<Piece> {
  claim tile(result, range.from, range.to)
  claim every piece in result { is_rightly_assigned(piece, holdings) }
  claim every piece in result { is_longest(piece, holdings, range.to) }

  // No other way to cover the range has fewer slices.
  claim every slices: List<Range> {
    if is_cover(slices, range, holdings) {
      result.count(piece => piece.worker is not none) <= slices.size
    }
  } by {
    longest_are_fewest(result, range, range.to, holdings, slices)
  }

  sorted = holdings.sorted_by(held => held.range.from)
  var pieces = List<Piece>(), chosen = Set<WorkerId>(), from: Key = range.from, seen = 0
  while from < range.to {
    // A holding that was seen for an earlier piece ends by `from`, so only the new ones can help.
    invariant every i in 0..seen { min(sorted[i].range.to, range.to) <= from }

    first_new = seen
    while seen < sorted.size and sorted[seen].range.from <= from {
      invariant every i in first_new..seen { sorted[i].range.from <= from }

      seen += 1
    }

    best = sorted[first_new..seen].max_by(held => {
      (min(held.range.to, range.to), not held.was_late, chosen.has(held.worker), -held.load)
    })

    piece = if best is some(held) and held.range.to > from {
      chosen.add(held.worker)
      Piece { range: Range { from, to: min(held.range.to, range.to) }, worker: held.worker }
    } else {
      to = if sorted.get(seen) is some(next) { min(next.range.from, range.to) } else { range.to }
      Piece { range: Range { from, to }, worker: none }
    }

    pieces.push(piece)
    from = piece.range.to
  }

  pieces
}
