// Who holds which ranges. Finding those that overlap a slice doesn't look at all the rest, and
// copies share their contents.
import splitmix
import ./cover { WorkerId }
import ./keys { Key, Range }

pub data Entry { worker: WorkerId, range: Range }

// A treap: a search tree by `place` and a heap by `priority`, which keeps it shallow.
pub type Directory { root: Frozen<Node>? = none }

// `reach` is the highest `to` of the entries at and below this node.
type Node { left: Directory, entry: Entry, right: Directory, reach: Key }

// One worker's ranges are apart, so no two entries have the same place.
fn Entry.place(self) -> (Key, WorkerId) { (@range.from, @worker) }

fn Entry.priority(self) -> u64 {
  splitmix.mix(splitmix.mix(u64(@range.from)) ^ u64.wrap(@worker))
}

pub fn Directory.new() -> Directory { Directory {} }

pub fn Directory.add(edit self, entry: Entry) {
  (before, after) = @cut_around(entry)
  self = join(join(before, tree(Directory(), entry, Directory())), after)
}

pub fn Directory.remove(edit self, entry: Entry) {
  (before, after) = @cut_around(entry)
  self = join(before, after)
}

// Returns them in the order of their first keys, and then of their workers.
pub fn Directory.overlapping(self, wanted: Range) -> List<Entry> {
  var found = List<Entry>()
  @collect(wanted, edit found)
  found
}

fn Directory.collect(self, wanted: Range, edit found: List<Entry>) {
  node = @root else return
  if node.reach <= wanted.from { return }
  node.left.collect(wanted, edit found)
  if node.entry.range.overlaps(wanted) { found.push(node.entry) }
  if node.entry.range.from < wanted.to { node.right.collect(wanted, edit found) }
}

fn Directory.reach(self) -> Key { @root?.reach else 0 }

fn tree(take left: Directory, entry: Entry, take right: Directory) -> Directory {
  reach = max(entry.range.to, max(left.reach(), right.reach()))
  Directory { root: Frozen.of(Node { left, entry, right, reach }) }
}

// Returns the entries that come before this one, and those that come after it.
fn Directory.cut_around(self, entry: Entry) -> (Directory, Directory) {
  node = @root else return (Directory(), Directory())
  if entry.place() < node.entry.place() {
    (before, after) = node.left.cut_around(entry)
    (before, tree(after, node.entry, node.right))
  } else if node.entry.place() < entry.place() {
    (before, after) = node.right.cut_around(entry)
    (tree(node.left, node.entry, before), after)
  } else {
    (node.left, node.right)
  }
}

// All of the entries in `before` have to come before those in `after`.
fn join(before: Directory, after: Directory) -> Directory {
  first = before.root else return after
  second = after.root else return before
  if first.entry.priority() > second.entry.priority() {
    tree(first.left, first.entry, join(first.right, after))
  } else {
    tree(join(before, second.left), second.entry, second.right)
  }
}
