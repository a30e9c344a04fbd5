import ./keys { span }

pub fn holds(worker: WorkerId, from: Key, to: Key, load: Size = 0) -> Holding {
  Holding { worker, range: span(from, to), load }
}

fn describe(range: Range, holdings: [Holding]) -> Text {
  plan(range, holdings)
    .map(piece => {
      name = if piece.worker is some(worker) { "{worker}" } else { "nobody" }
      "{piece.range.from}..{piece.range.to} {name}"
    })
    .join(", ")
}

expect describe(span(0, 9), []) == "0..9 nobody"

test "overlapping workers get separate slices, and a needless worker gets none" {
  holdings = [holds(1, 40, 100), holds(2, 10, 30), holds(3, 0, 60)]
  expect describe(span(5, 90), holdings) == "5..60 3, 60..90 1"
}

test "keys that nobody holds are pieces of their own" {
  holdings = [holds(1, 10, 20), holds(1, 21, 30)]
  expect describe(span(0, 40), holdings)
    == "0..10 nobody, 10..20 1, 20..21 nobody, 21..30 1, 30..40 nobody"
}

test "of two workers that hold the whole range, the less busy one is asked" {
  expect describe(span(0, 9), [holds(1, 0, 99, load: 2), holds(2, 0, 9, load: 1)]) == "0..9 2"
  expect describe(span(0, 9), [holds(1, 0, 99, load: 1), holds(2, 0, 9, load: 2)]) == "0..9 1"
}

test "a tie goes to a worker that is already being asked" {
  holdings = [holds(1, 0, 3), holds(2, 3, 6), holds(3, 6, 9), holds(1, 6, 9), holds(4, 6, 9)]
  expect describe(span(0, 9), holdings) == "0..3 1, 3..6 2, 6..9 1"
}

test "a worker that was late loses any tie, but is still chosen if it reaches further" {
  (first, second) =
    (Holding { ..holds(1, 0, 3), was_late: true }, Holding { ..holds(1, 6, 9), was_late: true })
  holdings = [first, second, holds(2, 0, 2), holds(3, 3, 6), holds(4, 6, 9, load: 5)]
  expect describe(span(0, 9), holdings) == "0..3 1, 3..6 3, 6..9 4"
}

type SmallKey = Int where 0 <= it <= 11

test "no smaller set of holdings covers the same keys" (ends: [(SmallKey, SmallKey); 6]) {
  holdings =
    List.filled_by(6, i => holds(i, min(ends[i].0, ends[i].1), max(ends[i].0, ends[i].1) + 1))
  slice_count = plan(span(1, 11), holdings).count(piece => piece.worker is not none)

  for subset in 0..64 {
    kept = holdings.filter(held => ((subset >> held.worker) & 1) == 1)
    covers_as_much = every key in 1..11 {
      kept.any(held => held.range.has(key)) == holdings.any(held => held.range.has(key))
    }

    if covers_as_much { expect kept.size >= slice_count }
  }
}
