// The terms that query.stet's claims are written in.
part of query

spec fn ascends(indexes: [Int]) -> Bool {
  every j in 0..indexes.size {
    every i in 0..j { indexes[i] < indexes[j] }
  }
}

// The slice whose records the command asks for, if it asks for any.
spec fn asked_slice(command: Command) -> Int? {
  match command {
    :scan(scan) => scan.slice
    :more(slice, _) => slice
    :cancel(_) | :expel(_) => none
  }
}

spec fn asks_each_slice_once(commands: [Command]) -> Bool {
  every j in 0..commands.size {
    every i in 0..j {
      asked_slice(commands[i]) is none or asked_slice(commands[i]) != asked_slice(commands[j])
    }
  }
}

// The slice now awaits `count` records, and the reply has room for them.
spec fn Query.awaits(self, index: Int, count: Int) -> Bool {
  0 <= index < @sources.size
    and @sources[index].owed == count
    and 1 <= count <= @merge.limit - @merge.released.size
}

// A scan goes to its slice's worker, and is for that slice's keys from where it has got to.
spec fn Query.allows(self, command: Command) -> Bool {
  match command {
    :scan(scan) => @awaits(scan.slice, scan.count)
      and scan.worker == @sources[scan.slice].worker
      and scan.range == @merge.slices[scan.slice].range
      and scan.after == @merge.slices[scan.slice].progress
    :more(slice, count) => @awaits(slice, count)
    :cancel(_) | :expel(_) => true
  }
}

// The event is from the worker that has its slice.
spec fn Query.is_from_source(self, event: Event) -> Bool {
  0 <= event.slice < @sources.size and @sources[event.slice].worker == event.worker
}

// The worker that has this slice gave this answer about it.
spec fn Query.is_told(self, events: [Event], index: Int, answer: Answer) -> Bool {
  any event in events {
    @is_from_source(event) and event.slice == index and event.answer == answer
  }
}

spec fn Query.ends_only_if_told(self, before: Query, events: [Event]) -> Bool {
  every index, slice in @merge.slices {
    if slice.status is :ended {
      index < before.merge.slices.size
        and slice.range == before.merge.slices[index].range
        and (before.merge.slices[index].status is :ended or before.is_told(events, index, :end))
    }
  }
}

spec fn Query.takes_only_given(self, before: Query, events: [Event]) -> Bool {
  every record in @merge.received {
    before.merge.received.has(record) or any event in events {
      before.is_from_source(event) and event.answer == :row(record)
    }
  }
}

// The worker that has the record's key ended its scan or sent a later record, without having sent
// this one.
spec fn Query.is_skipped_by_worker(self, events: [Event], record: Record) -> Bool {
  any at, event in events {
    @is_from_source(event)
      and @merge.slices[event.slice].range.has(record.rank.key)
      and is_behind(@merge.slices[event.slice].progress, record.rank)
      and (event.answer is :end
        or (event.answer is :row(sent) and not sent.rank.precedes(record.rank)))
      and not events[..at + 1].has(Event { ..event, answer: :row(record) })
  }
}

spec fn Query.skips_only_with_worker(self, before: Query, events: [Event]) -> Bool {
  every record: Record {
    if @merge.has_skipped(record) {
      before.merge.has_skipped(record) or before.is_skipped_by_worker(events, record)
    }
  }
}

// The slices are the same, and each has kept its worker or lost it.
spec fn Query.has_no_new_workers(self, before: Query) -> Bool {
  @sources.size == before.sources.size and every index, source in @sources {
    @merge.slices[index].range == before.merge.slices[index].range
      and (source.worker is none or source.worker == before.sources[index].worker)
  }
}

// The slice had no worker, or its worker has ended its scan, been lost or been expelled.
spec fn Query.has_lost_worker(self, events: [Event], commands: [Command], index: Int) -> Bool {
  source = @sources.get(index) else return true
  worker = source.worker else return true
  @is_told(events, index, :end) or @is_told(events, index, :lost) or commands.has(:expel(worker))
}

// Each record is taken, and each `end` ends its slice, for as long as the slice has its worker.
spec fn Query.heeds(self, before: Query, events: [Event], commands: [Command]) -> Bool {
  every at, event in events {
    if before.is_from_source(event)
        and not before.has_lost_worker(events[..at], commands, event.slice) {
      match event.answer {
        :row(record) => @merge.received.has(record)
        :end => @merge.slices.get(event.slice)?.status == :ended
        :lost => true
      }
    }
  }
}

// It's where the slice had got to, or one of the records that its worker has given since.
spec fn Query.could_have_reached(self, events: [Event], index: Int, progress: Progress) -> Bool {
  (0 <= index < @merge.slices.size and progress == @merge.slices[index].progress)
    or any event in events {
      @is_from_source(event)
        and event.slice == index
        and event.answer is :row(record)
        and progress == record.rank
    }
}

// The worker gave a record that was outside its slice, or didn't come after an earlier one.
spec fn Query.misplaced_a_record(self, events: [Event], worker: WorkerId) -> Bool {
  any at, event in events {
    @is_from_source(event)
      and event.worker == worker
      and event.answer is :row(record)
      and (not @merge.slices[event.slice].range.has(record.rank.key) or any earlier: Progress {
        @could_have_reached(events[..at], event.slice, earlier)
          and not is_behind(earlier, record.rank)
      })
  }
}

spec fn Query.expels_only_faulty(self, events: [Event], commands: [Command]) -> Bool {
  every command in commands {
    if command is :expel(worker) { @misplaced_a_record(events, worker) }
  }
}
