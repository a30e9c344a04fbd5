// Keys, and ranges of them.

pub type Key = Int where 0 <= it

// The keys from `from` up to, but not including, `to`. A range is never empty.
pub data Range { from: Key, to: Key } where from < to

pub fn Range.has(self, key: Int) -> Bool { @from <= key < @to }

pub fn Range.overlaps(self, other: Range) -> Bool {
  claim result == not (@to <= other.from or other.to <= @from)

  @from < other.to and other.from < @to
}

pub fn parse_key(word: Str) -> Key? { Key.of(try word.parse_digits(10)) }

pub fn parse_range(from_word: Str, to_word: Str) -> Range? {
  from = try parse_key(from_word)
  to = try parse_key(to_word)
  if from < to { Range { from, to } } else { none }
}

pub spec fn in_any(ranges: [Range], key: Int) -> Bool {
  any range in ranges { range.from <= key < range.to }
}

// The ranges ascend, and no two of them overlap or touch.
pub spec fn are_apart(ranges: [Range]) -> Bool {
  every i in 1..ranges.size { ranges[i - 1].to < ranges[i].from }
}

// Returns the same keys in as few ranges as possible, in ascending order.
pub fn coalesce(ranges: [Range]) -> List<Range> {
  claim every key: Int { in_any(result, key) == in_any(ranges, key) }
  claim are_apart(result)

  sorted = ranges.sorted_by(range => range.from)
  var joined = List<Range>()
  for at, range in sorted {
    invariant every key: Int { in_any(joined, key) == in_any(sorted[..at], key) }
    invariant if joined.last() is some(last) {
      every later in sorted[at..] { last.from <= later.from }
    }

    if joined.last() is some(last) and range.from <= last.to {
      joined[joined.size - 1] = Range { from: last.from, to: max(last.to, range.to) }
    } else {
      joined.push(range)
    }
  }

  joined
}

// Returns the keys that are in none of the cuts, in as few ranges as possible.
pub fn Range.without(self, cuts: [Range]) -> List<Range> {
  claim every key: Int { in_any(result, key) == (@has(key) and not in_any(cuts, key)) }
  claim are_apart(result)

  sorted = cuts.filter(cut => @overlaps(cut)).sorted_by(cut => cut.from)
  var parts = List<Range>(), from = @from
  for at, cut in sorted {
    invariant @from <= from and every earlier in sorted[..at] { earlier.to <= from }
    invariant every key: Int {
      in_any(parts, key) == (@has(key) and key < from and not in_any(sorted, key))
    }

    if from < cut.from { parts.push(Range { from, to: cut.from }) }
    from = max(from, cut.to)
  }

  if from < @to { parts.push(Range { from, to: @to }) }
  parts
}

// Returns the ranges' keys that aren't in the cut, in as few ranges as possible.
pub fn subtract(ranges: [Range], cut: Range) -> List<Range> {
  claim every key: Int {
    in_any(result, key) == (in_any(ranges, key) and not cut.has(key))
  }

  claim are_apart(result)

  coalesce(ranges.flat_map(range => range.without([cut])))
}
