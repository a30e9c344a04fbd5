import ./keys { span }

type SmallKey = Int where 0 <= it <= 11
type SmallWorker = Int where 1 <= it <= 4

fn between(a: SmallKey, b: SmallKey) -> Range { span(min(a, b), max(a, b) + 1) }

// Each change adds the worker's range, or else removes the one of theirs that it overlaps.
test "it finds the same entries as a plain list does" (
  changes: List<(SmallWorker, SmallKey, SmallKey)>,
  ends: (SmallKey, SmallKey),
) {
  wanted = between(ends.0, ends.1)
  var directory = Directory(), plain = List<Entry>()
  for (worker, a, b) in changes {
    range = between(a, b)
    if plain.find_where(each => each.worker == worker and each.range.overlaps(range)) is some(at) {
      directory.remove(plain.remove(at))
    } else {
      directory.add(Entry { worker, range })
      plain.push(Entry { worker, range })
    }

    sorted = plain.sorted_by(each => (each.range.from, each.worker))
    expect directory.overlapping(span(0, 12)) == sorted
    expect directory.overlapping(wanted) == sorted.filter(each => each.range.overlaps(wanted))
  }
}

fn Directory.depth(self) -> Int {
  node = @root else return 0
  1 + max(node.left.depth(), node.right.depth())
}

test "it stays shallow whether the ranges ascend, descend or are all the same" {
  step = each(1, -1, 0)
  var directory = Directory()
  for worker in 0..2048 {
    from = 2048 + step * worker
    directory.add(Entry { worker, range: span(from, from + 1) })
  }

  expect directory.depth() <= 40
}
