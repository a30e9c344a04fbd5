// The terms that the claims of Query.step are written in: first what the workers' answers may do,
// then what may be asked, and last how a slice may change hands. `before` is the query as the step
// found it, and so is `self` in a term that has events but no `before`.
part of query

// The event is from the worker that has its slice.
spec fn Query.is_from_source(self, event: Event) -> Bool {
  0 <= event.slice < @sources.size and @sources[event.slice].worker == event.worker
}

spec fn Query.is_in_force(self, index: Int) -> Bool {
  0 <= index < @merge.slices.size and @merge.slices[index].is_in_force()
}

// The slice is a backup, or has some.
spec fn Query.is_in_race(self, index: Int) -> Bool {
  0 <= index < @sources.size
    and (@merge.slices[index].status is :standby or not @sources[index].race.backups.is_empty())
}

spec fn Query.is_from_backup(self, event: Event) -> Bool {
  @is_from_source(event) and @merge.slices[event.slice].status is :standby
}

// The worker that has this slice gave this answer about it.
spec fn Query.is_told(self, events: [Event], index: Int, answer: Answer) -> Bool {
  any event in events {
    @is_from_source(event) and event.slice == index and event.answer == answer
  }
}

// The slice had no worker, or its worker has ended its scan, been lost or been expelled.
spec fn Query.has_lost_worker(self, events: [Event], commands: [Command], index: Int) -> Bool {
  source = @sources.get(index) else return true
  worker = source.worker else return true
  @is_told(events, index, :end) or @is_told(events, index, :lost) or commands.has(:expel(worker))
}

// The slice was in a race, and its worker is out of it or is being canceled.
spec fn Query.leaves_race(self, events: [Event], commands: [Command], index: Int) -> Bool {
  @is_in_race(index) and (@has_lost_worker(events, commands, index) or commands.has(:cancel(index)))
}

// It's where the slice had got to, or one of the records that its worker has given since.
spec fn Query.could_have_reached(self, events: [Event], index: Int, progress: Progress) -> Bool {
  (0 <= index < @merge.slices.size and progress == @merge.slices[index].progress)
    or any event in events {
      @is_from_source(event)
        and event.slice == index
        and event.answer is :row(record)
        and progress == record.rank
    }
}

spec fn Query.ends_only_if_told(self, before: Query, events: [Event]) -> Bool {
  every index, slice in @merge.slices {
    if slice.status is :ended {
      index < before.merge.slices.size
        and slice.range == before.merge.slices[index].range
        and (before.merge.slices[index].status is :ended or before.is_told(events, index, :end))
    }
  }
}

spec fn Query.takes_only_given(self, before: Query, events: [Event]) -> Bool {
  every record in @merge.received {
    before.merge.received.has(record) or any event in events {
      before.is_from_source(event)
        and @is_in_force(event.slice)
        and event.answer == :row(record)
        and before.merge.slices[event.slice].range.has(record.rank.key)
    }
  }
}

// The worker that has the record's key ended its scan or sent a later record, without having sent
// this one.
spec fn Query.is_skipped_by_worker(self, events: [Event], record: Record) -> Bool {
  any at, event in events {
    @is_from_source(event)
      and @merge.slices[event.slice].range.has(record.rank.key)
      and is_behind(@merge.slices[event.slice].progress, record.rank)
      and (event.answer is :end
        or (event.answer is :row(sent) and not sent.rank.precedes(record.rank)))
      and not events[..at + 1].has(Event { ..event, answer: :row(record) })
  }
}

spec fn Query.skips_only_with_worker(self, before: Query, events: [Event]) -> Bool {
  every record: Record {
    if @merge.has_skipped(record) {
      before.merge.has_skipped(record) or before.is_skipped_by_worker(events, record)
    }
  }
}

// For as long as a slice in force has its worker, each record is taken, an `end` ends the slice,
// and a `lost` takes it from that worker.
spec fn Query.heeds(self, before: Query, events: [Event], commands: [Command]) -> Bool {
  every at, event in events {
    if before.is_from_source(event)
        and @is_in_force(event.slice)
        and not before.has_lost_worker(events[..at], commands, event.slice)
        and not before.leaves_race(events, commands, event.slice) {
      match event.answer {
        :row(record) => @merge.received.has(record)
        :end => @merge.slices.get(event.slice)?.status == :ended
        :lost => @sources.get(event.slice) is some(source) and source.worker != event.worker
      }
    }
  }
}

// The worker gave a record that was outside its slice, or didn't come after an earlier one.
spec fn Query.misplaced_a_record(self, events: [Event], worker: WorkerId) -> Bool {
  any at, event in events {
    @is_from_source(event)
      and event.worker == worker
      and event.answer is :row(record)
      and (not @merge.slices[event.slice].range.has(record.rank.key) or any earlier: Progress {
        @could_have_reached(events[..at], event.slice, earlier)
          and not is_behind(earlier, record.rank)
      })
  }
}

spec fn Query.expels_only_faulty(self, events: [Event], commands: [Command]) -> Bool {
  every command in commands {
    if command is :expel(worker) { @misplaced_a_record(events, worker) }
  }
}

// The slice whose records the command asks for, if it asks for any.
spec fn asked_slice(command: Command) -> Int? {
  match command {
    :scan(scan) => scan.slice
    :more(slice, _) => slice
    :cancel(_) | :expel(_) => none
  }
}

spec fn is_asked(commands: [Command], index: Int) -> Bool {
  any command in commands { asked_slice(command) == index }
}

spec fn is_scanned(commands: [Command], index: Int) -> Bool {
  any command in commands { command is :scan(scan) and scan.slice == index }
}

// The requests are for different slices, and come after any `cancel` of a slice's earlier worker.
spec fn asks_each_slice_once(commands: [Command]) -> Bool {
  every j in 0..commands.size {
    every i in 0..j {
      if asked_slice(commands[i]) is some(first) {
        asked_slice(commands[j]) is some(second) and second != first
      }
    }
  }
}

// The slice now awaits `count` records, and the reply has room for them.
spec fn Query.awaits(self, index: Int, count: Int) -> Bool {
  0 <= index < @sources.size
    and @sources[index].worker is not none
    and @sources[index].owed == count
    and 1 <= count <= @merge.limit - @merge.released.size
}

// A scan goes to its slice's worker, and is for that slice's keys from where it has got to.
spec fn Query.allows(self, command: Command) -> Bool {
  match command {
    :scan(scan) => @awaits(scan.slice, scan.count)
      and scan.worker == @sources[scan.slice].worker
      and scan.range == @merge.slices[scan.slice].range
      and scan.after == @merge.slices[scan.slice].progress
    :more(slice, count) => @awaits(slice, count)
    :cancel(_) | :expel(_) => true
  }
}

spec fn row_count(events: [Event], index: Int, worker: WorkerId?) -> Int {
  events.count(event => event.slice == index and event.worker == worker and event.answer is :row(_))
}

// A worker that keeps its slice owes one less for each row, and is only asked again once it owes
// none.
spec fn Query.counts_rows(self, before: Query, events: [Event], commands: [Command]) -> Bool {
  every index, was in before.sources {
    if index < @sources.size and was.worker is not none and @sources[index].worker == was.worker {
      left = was.owed - if @is_in_force(index) { row_count(events, index, was.worker) } else { 0 }
      if is_asked(commands, index) { left == 0 } else { @sources[index].owed == left }
    }
  }
}

// Each request sets its slice's schedule, which then stays for as long as the worker does.
spec fn Query.keeps_schedules(
  self,
  before: Query,
  commands: [Command],
  time_left: Duration,
) -> Bool {
  every index, source in @sources {
    if is_asked(commands, index) {
      source.schedule.late_at == time_left / 2 and source.schedule.overdue_at == time_left / 10
    } else if source.worker is not none {
      before.sources.get(index)?.schedule == source.schedule
    } else {
      true
    }
  }
}

spec fn Query.cancels_only_overdue(self, commands: [Command], time_left: Duration) -> Bool {
  every command in commands {
    if command is :cancel(index) {
      @is_in_race(index)
        or (@sources.get(index) is some(source) and time_left <= source.schedule.overdue_at)
    }
  }
}

// The slice has the same keys, and its own worker's answers explain whatever else has changed,
// except that one in a race may be opened, retired or canceled.
spec fn Query.keeps_slice(
  self,
  before: Query,
  events: [Event],
  commands: [Command],
  index: Int,
) -> Bool {
  if not 0 <= index < min(@sources.size, before.sources.size) { return false }
  (slice, source) = (@merge.slices[index], @sources[index])
  (old_slice, old_source) = (before.merge.slices[index], before.sources[index])
  (slice.range == old_slice.range or slice.status is :retired)
    and source.tried == old_source.tried
    and (source.worker == old_source.worker
      or (source.worker is none
        and (before.has_lost_worker(events, commands, index)
          or before.leaves_race(events, commands, index))))
    and match slice.status {
      :open => old_slice.status is :open | :standby
        and before.could_have_reached(events, index, slice.progress)
      :ended => true
      :abandoned => old_slice.status is :abandoned
        or (old_source.worker is some(worker) and commands.has(:expel(worker)))
      :standby => slice == old_slice
      :retired => slice == old_slice or before.is_in_race(index)
    }
}

// A plan for `whole` may have this piece, if it leaves out the workers that were tried.
spec fn is_fair_piece(
  piece: Piece,
  whole: Range,
  tried: [WorkerId],
  history: History,
  holdings_in: fn(Range) -> List<Holding>,
) -> Bool {
  opaque

  untried = history.offers(holdings_in(whole).filter(held => not tried.has(held.worker)))
  whole.from <= piece.range.from
    and piece.range.to <= whole.to
    and cover.is_rightly_assigned(piece, untried)
    and cover.is_longest(piece, untried, whole.to)
}

// The slice is a piece of the plan for the earlier slice `parent`. It's abandoned only if that
// piece has no worker.
spec fn Query.is_share(
  self,
  index: Int,
  before: Query,
  parent: Int,
  holdings_in: fn(Range) -> List<Holding>,
) -> Bool {
  if not (0 <= index < @sources.size and 0 <= parent < before.sources.size) { return false }
  (slice, source) = (@merge.slices[index], @sources[index])
  (whole, tried) = (before.merge.slices[parent], before.sources[parent].tried)
  is_fair_piece(
    Piece { range: slice.range, worker: source.worker },
    whole.range,
    tried,
    @history,
    holdings_in,
  )
    and (index == parent or index >= before.sources.size)
    and whole.status is :open | :standby
    and if source.worker is some(worker) {
      slice.status is :open and not tried.has(worker) and source.tried == tried + [worker]
    } else {
      slice.status is :abandoned
    }
}

// The slice is a share of one whose worker is gone or is being canceled, and goes on from where
// that one stopped.
spec fn Query.retries_slice(
  self,
  before: Query,
  events: [Event],
  commands: [Command],
  index: Int,
  holdings_in: fn(Range) -> List<Holding>,
) -> Bool {
  any parent in 0..before.sources.size {
    @is_share(index, before, parent, holdings_in)
      and (before.has_lost_worker(events, commands, parent) or commands.has(:cancel(parent)))
      and before.could_have_reached(events, parent, @merge.slices[index].progress)
      and (@sources[index].worker is none or is_scanned(commands, index))
  }
}

// The slice is new, and has been asked for keys of one that is late or lost, from where that one
// has got to.
spec fn Query.backs_up(
  self,
  before: Query,
  commands: [Command],
  index: Int,
  time_left: Duration,
) -> Bool {
  index >= before.sources.size and @is_backup(index, time_left) and is_scanned(commands, index)
}

spec fn Query.is_backup(self, index: Int, time_left: Duration) -> Bool {
  late = @sources.get(index)?.race.backs else return false
  0 <= late < index
    and @merge.slices[index].status is :standby
    and @merge.slices[index].progress == @merge.slices[late].progress
    and @merge.slices[late].range.from <= @merge.slices[index].range.from
    and @merge.slices[index].range.to <= @merge.slices[late].range.to
    and (@sources[late].race.showing is :lost or time_left <= @sources[late].schedule.late_at)
}

// The history forgets no loss, and a new one is of a worker that had the key in a race and left it.
spec fn Query.remembers_losses(self, before: Query, events: [Event], commands: [Command]) -> Bool {
  every worker: WorkerId {
    every key: Int {
      if before.history.has_lost(worker, key) {
        @history.has_lost(worker, key)
      } else {
        not @history.has_lost(worker, key) or any index in 0..before.sources.size {
          before.sources[index].worker == worker
            and before.merge.slices[index].range.has(key)
            and before.leaves_race(events, commands, index)
        }
      }
    }
  }
}
