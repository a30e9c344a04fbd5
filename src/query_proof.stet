// How the query stands between the phases of a step. Only the proof uses these.
part of query

spec fn Query.keeps_slices(self, before: Query, events: [Event], commands: [Command]) -> Bool {
  @sources.size == before.sources.size
    and every index in 0..@sources.size { @keeps_slice(before, events, commands, index) }
}

spec fn Query.is_untouched(self, before: Query, index: Int) -> Bool {
  0 <= index < min(@sources.size, before.sources.size)
    and @merge.slices[index] == before.merge.slices[index]
    and @sources[index] == before.sources[index]
}

// The slice starts where `parent` had got to, and its worker has yet to be asked.
spec fn Query.is_new(self, index: Int, before: Query, parent: Int) -> Bool {
  0 <= index < @sources.size
    and 0 <= parent < before.sources.size
    and @merge.slices[index].progress == before.merge.slices[parent].progress
    and (@sources[index].worker is none
      or (@sources[index].batch == 0 and @sources[index].owed == 0))
}

// The slice `parent` has been cut into shares, and the others are as they were.
spec fn Query.has_shared_out(
  self,
  before: Query,
  parent: Int,
  holdings_in: fn(Range) -> List<Holding>,
) -> Bool {
  @sources.size >= before.sources.size and every index in 0..@sources.size {
    if index == parent or index >= before.sources.size {
      @is_share(index, before, parent, holdings_in) and @is_new(index, before, parent)
    } else {
      @is_untouched(before, index)
    }
  }
}

// Each slice is as it was, or is a new share of one whose worker is gone or is being canceled.
spec fn Query.follows_plan(
  self,
  before: Query,
  commands: [Command],
  holdings_in: fn(Range) -> List<Holding>,
) -> Bool {
  every index in 0..@sources.size {
    @is_untouched(before, index) or any parent in 0..before.sources.size {
      @is_share(index, before, parent, holdings_in)
        and @is_new(index, before, parent)
        and (before.sources[parent].worker is none or commands.has(:cancel(parent)))
    }
  }
}

// Each of these slices that was owed nothing has been asked, by a scan if its worker is new.
spec fn Query.has_pulled(self, before: Query, indexes: [Int], commands: [Command]) -> Bool {
  @sources.size == before.sources.size and every index, source in @sources {
    was = before.sources[index]
    if indexes.has(index) and was.owed == 0 {
      source.worker == was.worker
        and source.tried == was.tried
        and source.owed > 0
        and is_asked(commands, index)
        and (was.batch != 0 or is_scanned(commands, index))
    } else {
      source == was and not is_asked(commands, index)
    }
  }
}

// This is `follows_plan`, once the new workers have been asked.
spec fn Query.has_asked_by_plan(
  self,
  before: Query,
  commands: [Command],
  holdings_in: fn(Range) -> List<Holding>,
) -> Bool {
  every index, source in @sources {
    (index < before.sources.size
        and @merge.slices[index] == before.merge.slices[index]
        and source.worker == before.sources[index].worker
        and source.tried == before.sources[index].tried
        and before.sources[index].owed == if is_asked(commands, index) { 0 } else { source.owed })
      or any parent in 0..before.sources.size {
        @is_share(index, before, parent, holdings_in)
          and @merge.slices[index].progress == before.merge.slices[parent].progress
          and (before.sources[parent].worker is none or commands.has(:cancel(parent)))
          and (source.worker is none or is_scanned(commands, index))
      }
  }
}
