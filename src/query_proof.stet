// How the query stands between the phases of a step. Only the proof uses these.
part of query

spec fn Query.keeps_slices(self, before: Query, events: [Event], commands: [Command]) -> Bool {
  @sources.size == before.sources.size
    and every index in 0..@sources.size { @keeps_slice(before, events, commands, index) }
}

spec fn Query.is_untouched(self, before: Query, index: Int) -> Bool {
  0 <= index < min(@sources.size, before.sources.size)
    and @merge.slices[index] == before.merge.slices[index]
    and @sources[index] == before.sources[index]
}

// The slice starts where `parent` had got to, and its worker has yet to be asked.
spec fn Query.is_new(self, index: Int, before: Query, parent: Int) -> Bool {
  0 <= index < @sources.size
    and 0 <= parent < before.sources.size
    and @merge.slices[index].progress == before.merge.slices[parent].progress
    and @merge.slices[index].place == before.merge.slices[parent].place
    and (@sources[index].worker is none
      or (@sources[index].batch == 0 and @sources[index].owed == 0))
}

// The slice `parent` has been cut into shares, and the others are as they were.
spec fn Query.has_shared_out(
  self,
  before: Query,
  parent: Int,
  holdings_in: fn(Range) -> List<Holding>,
) -> Bool {
  @sources.size >= before.sources.size and every index in 0..@sources.size {
    if index == parent or index >= before.sources.size {
      @is_share(index, before, parent, holdings_in) and @is_new(index, before, parent)
    } else {
      @is_untouched(before, index)
    }
  }
}

// Each slice is as it was, or is a new share of one whose worker is gone or is being canceled.
spec fn Query.follows_plan(
  self,
  before: Query,
  commands: [Command],
  holdings_in: fn(Range) -> List<Holding>,
) -> Bool {
  every index in 0..@sources.size {
    @is_untouched(before, index) or any parent in 0..before.sources.size {
      @is_share(index, before, parent, holdings_in)
        and @is_new(index, before, parent)
        and before.merge.slices[parent].status is :open
        and (before.sources[parent].worker is none or commands.has(:cancel(parent)))
    }
  }
}

// Each of these slices that was owed nothing has been asked, by a scan if its worker is new.
spec fn Query.has_pulled(self, before: Query, indexes: [Int], commands: [Command]) -> Bool {
  @sources.size == before.sources.size and every index, source in @sources {
    was = before.sources[index]
    if indexes.has(index) and was.owed == 0 {
      source.worker == was.worker
        and source.tried == was.tried
        and source.race.backs == was.race.backs
        and source.owed > 0
        and is_asked(commands, index)
        and (was.batch != 0 or is_scanned(commands, index))
    } else {
      source == was and not is_asked(commands, index)
    }
  }
}

// This is `follows_plan`, once the new workers have been asked.
spec fn Query.has_asked_by_plan(
  self,
  before: Query,
  commands: [Command],
  holdings_in: fn(Range) -> List<Holding>,
) -> Bool {
  every index, source in @sources {
    (index < before.sources.size
        and @merge.slices[index] == before.merge.slices[index]
        and source.worker == before.sources[index].worker
        and source.tried == before.sources[index].tried
        and before.sources[index].owed == if is_asked(commands, index) { 0 } else { source.owed })
      or any parent in 0..before.sources.size {
        @is_share(index, before, parent, holdings_in)
          and before.merge.slices[parent].status is :open
          and @merge.slices[index].progress == before.merge.slices[parent].progress
          and (before.sources[parent].worker is none or commands.has(:cancel(parent)))
          and (source.worker is none or is_scanned(commands, index))
      }
  }
}

// The slices that were in force still are, as are any new ones, and the others are as they were.
spec fn Query.keeps_roles(self, before: Query) -> Bool {
  @sources.size >= before.sources.size and every index in 0..@sources.size {
    if index >= before.sources.size or before.merge.slices[index].is_in_force() {
      @merge.slices[index].is_in_force()
    } else {
      @merge.slices[index] == before.merge.slices[index]
        and @sources[index].worker == before.sources[index].worker
    }
  }
}

// At most the slice has been opened or retired in a race, or its worker has left one.
spec fn Query.settles_slice(
  self,
  before: Query,
  events: [Event],
  commands: [Command],
  index: Int,
) -> Bool {
  if not 0 <= index < min(@sources.size, before.sources.size) { return false }
  (slice, source) = (@merge.slices[index], @sources[index])
  (old_slice, old_source) = (before.merge.slices[index], before.sources[index])
  (source.tried, source.owed, source.schedule)
      == (old_source.tried, old_source.owed, old_source.schedule)
    and (source.race.backups.is_empty() or not old_source.race.backups.is_empty())
    and (source.worker == old_source.worker
      or (source.worker is none and before.leaves_race(events, commands, index)))
    and (slice == old_slice
      or (old_slice.status is :standby and slice == Slice { ..old_slice, status: :open })
      or (old_slice.status is :open | :standby
        and slice.status is :retired
        and before.is_in_race(index)))
}

spec fn Query.settles(self, before: Query, events: [Event], commands: [Command]) -> Bool {
  opaque

  @merge.has_same_reply(before.merge)
    and @merge.has_learned_nothing_since(before.merge)
    and @remembers_losses(before, events, commands)
    and (every command in commands {
      if command is :cancel(index) { before.is_in_race(index) }
    })
    and @sources.size == before.sources.size
    and every index in 0..@sources.size { @settles_slice(before, events, commands, index) }
}

proof fn settles_on(
  first: Query,
  second: Query,
  third: Query,
  events: [Event],
  earlier: [Command],
  some_events: [Event],
  later: [Command],
) {
  require second.settles(first, events, earlier), third.settles(second, some_events, later)
  require every event in some_events { events.has(event) }
  claim third.settles(first, events, earlier + later)
}

// The slices are as they were, and any new ones are backups.
spec fn Query.has_only_backed_up(self, before: Query, time_left: Duration) -> Bool {
  @merge.has_same_reply(before.merge)
    and @merge.has_learned_nothing_since(before.merge)
    and @merge.is_done() == before.merge.is_done()
    and @sources.size >= before.sources.size
    and every index, source in @sources {
      if before.sources.get(index) is some(was) {
        @merge.slices[index] == before.merge.slices[index]
          and (source.worker, source.tried, source.owed) == (was.worker, was.tried, was.owed)
          and (source.schedule, source.race.showing) == (was.schedule, was.race.showing)
      } else {
        @is_backup(index, time_left)
          and source.race.backs is some(late)
          and late < before.sources.size
      }
    }
}

spec fn Query.are_unasked_from(self, first: Int) -> Bool {
  every index, source in @sources {
    if index >= first {
      source.worker is not none and source.batch == 0 and source.owed == 0
    }
  }
}

// A step's three phases, from the query as it was to the query as it's left.
spec data Phases {
  before: Query,
  settled: Query,
  advanced: Query,
  after: Query,
  events: List<Event>,
  time_left: Duration,
  cancels: List<Command>,
  requests: List<Command>,
  scans: List<Command>,
}

spec fn Phases.commands(self) -> [Command] { @cancels + @requests + @scans }

spec fn Phases.are_linked(self) -> Bool {
  @settled.settles(@before, @events, @cancels)
    and @advanced.keeps_roles(@settled)
    and @after.has_only_backed_up(@advanced, @time_left)
}

proof fn step_holds_answers(p: Phases) {
  require p.are_linked()
  claim p.events.filter(event => p.settled.is_from_backup(event))
    == p.events.filter(event => p.before.is_from_source(event) and p.after.is_from_backup(event))

  prove every event in p.events {
    p.settled.is_from_backup(event)
      == (p.before.is_from_source(event) and p.after.is_from_backup(event))
  }
}

proof fn step_heeds(p: Phases) {
  require p.are_linked(), p.advanced.heeds(p.settled, p.events, p.requests)
  claim p.after.heeds(p.before, p.events, p.commands())
}

proof fn step_counts_rows(p: Phases) {
  require p.are_linked(), p.advanced.counts_rows(p.settled, p.events, p.requests)
  require every index, source in p.settled.sources {
    if source.worker is none and p.advanced.sources[index].worker is some(worker) {
      not source.tried.has(worker)
    }
  }

  require every command in p.cancels { asked_slice(command) is none }
  require every command in p.scans {
    asked_slice(command) is some(index) and index >= p.advanced.sources.size
  }

  claim p.after.counts_rows(p.before, p.events, p.commands())
}

proof fn step_retries_slice(p: Phases, index: Int, holdings_in: fn(Range) -> List<Holding>) {
  require p.are_linked(), identical(p.after.history, p.advanced.history)
  claim if p.advanced.retries_slice(p.settled, p.events, p.requests, index, holdings_in) {
    p.after.retries_slice(p.before, p.events, p.commands(), index, holdings_in)
  }
}
