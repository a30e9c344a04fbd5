// The terms that query.stet's claims are written in.
part of query

spec fn ascends(indexes: [Int]) -> Bool {
  every j in 0..indexes.size {
    every i in 0..j { indexes[i] < indexes[j] }
  }
}

// The slice whose records the command asks for, if it asks for any.
spec fn asked_slice(command: Command) -> Int? {
  match command {
    :scan(scan) => scan.slice
    :more(slice, _) => slice
    :cancel(_) | :expel(_) => none
  }
}

spec fn asks_each_slice_once(commands: [Command]) -> Bool {
  every j in 0..commands.size {
    every i in 0..j {
      asked_slice(commands[i]) is none or asked_slice(commands[i]) != asked_slice(commands[j])
    }
  }
}

// The slice now awaits `count` records, and the reply has room for them.
spec fn Query.awaits(self, index: Int, count: Int) -> Bool {
  0 <= index < @sources.size
    and @sources[index].owed == count
    and 1 <= count <= @merge.limit - @merge.released.size
}

// A scan goes to its slice's worker, and is for that slice's keys from where it has got to.
spec fn Query.allows(self, command: Command) -> Bool {
  match command {
    :scan(scan) => @awaits(scan.slice, scan.count)
      and scan.worker == @sources[scan.slice].worker
      and scan.range == @merge.slices[scan.slice].range
      and scan.after == @merge.slices[scan.slice].progress
    :more(slice, count) => @awaits(slice, count)
    :cancel(_) | :expel(_) => true
  }
}
