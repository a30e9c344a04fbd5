// Decides what one query asks of which worker, and when. It uses no port: the caller tells it what
// has happened, and carries out the commands that it returns.
part source, race, query_claims, query_proof

import ./cover { Holding, Piece, WorkerId }
import ./history { History }
import ./keys { Key, Range }
import ./merge { Merge, Slice, ascends }
import ./record { Progress, Record, is_behind }
import ./stretch { Stretch }

// What a worker said about a slice. It's `lost` if the worker dropped or couldn't answer.
pub type Answer = row(Record) | end | lost

pub data Event { slice: Int, worker: WorkerId, answer: Answer }

// Asks a worker for the first `count` records of a range that come after `after`.
pub data Scan { slice: Int, worker: WorkerId, range: Range, after: Progress, count: Int }

pub type Command =
  | scan(Scan)
  | more(slice: Int, count: Int)
  | cancel(slice: Int)
  | expel(WorkerId)  // It sent a record that was out of range or out of order.

// The records to send to the client now, and what to tell the workers.
pub data Step { records: List<Record> = [], commands: List<Command> = [] }

pub type Query {
  pub readonly merge: Merge,
  sources: List<Source>,
  held: List<Event> = [],  // the answers of the slices on standby
  history: History = History(),
  share_count: Int = 0,
}
  // Each slice has a source, and only one that's open or on standby has a worker.
  claim @sources.size == @merge.slices.size
  claim every index, source in @sources {
    if source.worker is some(worker) {
      @merge.slices[index].status is :open | :standby and source.tried.has(worker)
    }
  }

  // The count is always that of the sources that have a share of the batches.
  claim @share_count == @sources.count(source => source.has_share())

pub fn Query.new(range: Range, limit: Size) -> Query {
  claim result.merge.stretches == [Stretch { range, place: none }] and result.merge.limit == limit
  claim result.merge.released.is_empty() and result.merge.received.is_empty()
  claim result.merge.slices == [Slice { range, progress: none, status: :open }]
  claim result.sources[0].worker is none and result.sources[0].tried.is_empty()

  Query.resume([Stretch { range }], limit)
}

// A page is a query for just these keys, each from its place.
pub fn Query.resume(stretches: [Stretch], limit: Size) -> Query {
  proved require stretch.ascend(stretches)
  claim result.merge.stretches == stretches and result.merge.limit == limit
  claim result.merge.released.is_empty() and result.merge.received.is_empty()
  claim result.merge.slices == stretches.map(each => Slice(each))
  claim every source in result.sources { source.worker is none and source.tried.is_empty() }

  Query { merge: Merge.new(stretches, limit), sources: List.filled(stretches.size, Source {}) }
}

// Takes in the workers' answers, and goes as far as it can without more of them.
pub fn Query.step(
  edit self,
  take events: List<Event>,
  time_left: Duration,
  holdings_in: fn(Range) -> List<Holding>,
) -> Step {
  // The answers that were held for backups are heard again, until their race is settled.
  spec answers = old @held + old events
  claim @held
    == answers.filter(event => (old self).is_from_source(event) and @is_from_backup(event))

  // The records are the ones that the merge released, so its claims hold for the reply.
  claim @merge.released == old @merge.released + result.records
  claim @merge.stretches == old @merge.stretches and @merge.limit == old @merge.limit

  // A slice ends only when the worker that has it says so.
  claim @ends_only_if_told(old self, answers)

  // The merge takes a record only from the worker that has its slice.
  claim @takes_only_given(old self, answers)

  // No slice gets past a record that the merge hasn't taken, unless its worker skipped that record.
  claim @skips_only_with_worker(old self, answers)

  // A worker's answers all count, unless it leaves a race or is expelled, which takes a misplaced
  // record.
  claim @heeds(old self, answers, result.commands)
  claim (old self).expels_only_faulty(answers, result.commands)

  // A slice is asked once at most, from where it has got to, and for no more than there's room for.
  claim every command in result.commands { @allows(command) }
  claim asks_each_slice_once(result.commands)

  // Requests don't pile up: a worker is asked again only when it has given all that it owed.
  claim @counts_rows(old self, answers, result.commands)

  // A request is late at half of the time that was left, and overdue at nine tenths. Outside a
  // race, no scan is canceled before then.
  claim @keeps_schedules(old self, result.commands, time_left)
  claim (old self).cancels_only_overdue(result.commands, time_left)

  // While time remains, a slice changes hands or is abandoned only as a piece of the plan for one
  // whose worker is gone, or at the end of a race. Any other new slice backs up a late one.
  claim if time_left > 0s {
    every index in 0..@sources.size {
      @keeps_slice(old self, answers, result.commands, index)
        or @retries_slice(old self, answers, result.commands, index, holdings_in)
        or @backs_up(old self, result.commands, index, time_left)
    }
  }

  claim @remembers_losses(old self, answers, result.commands)

  // An unfinished reply is waiting for some slice, and each one that it waits for has been asked.
  claim @merge.is_done() or any index in 0..@sources.size { @merge.is_waiting_for(index) }
  claim every index, source in @sources {
    if @merge.is_waiting_for(index) { source.worker is not none and source.owed != 0 }
  }

  // When time is up, the reply ends and nobody is asked for anything.
  claim if time_left <= 0s {
    @merge.is_done() and every command in result.commands { asked_slice(command) is none }
  }

  first_new = @held.size
  heard = replace(edit @held, []) + events
  cancels = @settle_races(heard, first_new, time_left)
  spec settled = self
  Step { records, commands } = @advance(heard, time_left, holdings_in)
  spec advanced = self
  scans = @back_up_all(time_left, holdings_in)

  spec phases = Phases {
    before: old self,
    settled,
    advanced,
    after: self,
    events: answers,
    time_left,
    cancels,
    requests: commands,
    scans,
  }

  proof step_holds_answers(phases)
  proof step_heeds(phases)
  proof step_counts_rows(phases)
  prove every index in 0..advanced.sources.size {
    if advanced.keeps_slice(settled, answers, commands, index) {
      @keeps_slice(old self, answers, phases.commands(), index)
    }
  }

  prove every index in 0..advanced.sources.size {
    if advanced.retries_slice(settled, answers, commands, index, holdings_in) {
      @retries_slice(old self, answers, phases.commands(), index, holdings_in)
    }
  } by {
    step_retries_slice(phases, index, holdings_in)
  }

  Step { records, commands: cancels + commands + scans }
}

// Merges the answers, and asks for what the merge needs next.
fn Query.advance(
  edit self,
  take events: List<Event>,
  time_left: Duration,
  holdings_in: fn(Range) -> List<Holding>,
) -> Step {
  claim @merge.released == old @merge.released + result.records
  claim @merge.stretches == old @merge.stretches and @merge.limit == old @merge.limit
  claim @held == old @held + (old events).filter(event => (old self).is_from_backup(event))
  claim @keeps_roles(old self) and identical(@history, old @history)
  claim every index, was in old @sources {
    if was.worker is none and @sources[index].worker is some(worker) { not was.tried.has(worker) }
  }

  claim @ends_only_if_told(old self, old events)
  claim @takes_only_given(old self, old events)
  claim @skips_only_with_worker(old self, old events)
  claim @heeds(old self, old events, result.commands)
  claim (old self).expels_only_faulty(old events, result.commands)
  claim every command in result.commands { @allows(command) }
  claim asks_each_slice_once(result.commands)
  claim @counts_rows(old self, old events, result.commands)
  claim @keeps_schedules(old self, result.commands, time_left)
  claim (old self).cancels_only_overdue(result.commands, time_left)
  claim if time_left > 0s {
    every index in 0..@sources.size {
      @keeps_slice(old self, old events, result.commands, index)
        or @retries_slice(old self, old events, result.commands, index, holdings_in)
    }
  }

  claim @merge.is_done() or any index in 0..@sources.size { @merge.is_waiting_for(index) }
  claim every index, source in @sources {
    if @merge.is_waiting_for(index) { source.worker is not none and source.owed != 0 }
  }

  claim if time_left <= 0s {
    @merge.is_done() and every command in result.commands { command is :expel(_) }
  }

  var step = Step { commands: @receive_all(events) }
  if time_left <= 0s {
    @abandon_all()
    step.records = @merge.release()
    return step
  }

  spec heard = self
  loop {
    invariant @merge.released == old @merge.released + step.records
    invariant @merge.stretches == old @merge.stretches and @merge.limit == old @merge.limit
    invariant @merge.has_learned_nothing_since(heard.merge)
    invariant heard.heeds(old self, old events, step.commands)
    invariant (old self).expels_only_faulty(old events, step.commands)
    invariant every command in step.commands { asked_slice(command) is none }
    invariant heard.keeps_slices(old self, old events, step.commands)
    invariant heard.counts_rows(old self, old events, step.commands)
    invariant heard.cancels_only_overdue(step.commands, time_left)
    invariant @follows_plan(heard, step.commands, holdings_in)
    invariant every index, slice in @merge.slices {
      if slice.status is :open { @is_untouched(heard, index) }
    }

    step.records.append(@merge.release())
    if @merge.is_done() { break }

    step.commands.append(@replace_workers(time_left, holdings_in))
    awaited = @merge.awaited()
    if not awaited.is_empty() {
      prove @follows_plan(heard, step.commands, holdings_in)
      prove every index, slice in @merge.slices {
        if slice.status is :open { @is_untouched(heard, index) or awaited.has(index) }
      }

      step.commands.append(@pull_all(awaited, time_left))
      prove awaited.has(awaited[0]) and @merge.is_waiting_for(awaited[0])
      break
    }
  }

  prove heard.keeps_slices(old self, old events, step.commands)
  prove @has_asked_by_plan(heard, step.commands, holdings_in)
  prove every index, was in heard.sources {
    if was.worker is not none and @sources[index].worker == was.worker {
      was.owed == if is_asked(step.commands, index) { 0 } else { @sources[index].owed }
    }
  }

  step
}

// The deadline has come forward by `cut`, which leaves `time_left`. No request has longer than it
// had before, or longer than one that was made now.
pub fn Query.shorten(edit self, cut: Duration, time_left: Duration) {
  claim identical(self, Query { ..old self, sources: @sources })
  claim every index, source in @sources {
    source == Source { ..(old @sources)[index], schedule: source.schedule }
  }

  fresh = Schedule(time_left)
  for edit source in @sources {
    source.schedule = Schedule {
      late_at: max(source.schedule.late_at - cut, fresh.late_at),
      overdue_at: max(source.schedule.overdue_at - cut, fresh.overdue_at),
    }
  }
}

// How long the next step can be put off, if no worker answers.
pub fn Query.longest_wait(self, time_left: Duration) -> Duration {
  // A step may end by giving up a slice, and the others that it waits for may all be further on.
  if @merge.can_release() { return 0s }

  alarms = @with_backups(@merge.awaited()).map(index => @sources[index].alarm())
  time_left - (alarms.max() else 0s)
}

// Returns the commands that expel the workers who broke the order.
fn Query.receive_all(edit self, take events: List<Event>) -> List<Command> {
  claim @merge.has_same_reply(old @merge)
  claim every command in result { command is :expel(_) }
  claim @ends_only_if_told(old self, old events)
  claim @takes_only_given(old self, old events)
  claim @skips_only_with_worker(old self, old events)
  claim @heeds(old self, old events, result)
  claim (old self).expels_only_faulty(old events, result)
  claim @keeps_slices(old self, old events, result)
  claim @counts_rows(old self, old events, result)
  claim @held == old @held + (old events).filter(event => (old self).is_from_backup(event))
  claim @keeps_roles(old self)
  claim every index, source in @sources {
    source == Source { ..(old @sources)[index], worker: source.worker, owed: source.owed }
  }

  var commands = List<Command>()
  for at, event in take events {
    // Nobody is asked for anything here, which `counts_rows` relies on.
    invariant every command in commands { command is :expel(_) }
    invariant @keeps_roles(old self)
    invariant @held
      == old @held + (old events)[..at].filter(event => (old self).is_from_backup(event))
    invariant @counts_rows(old self, (old events)[..at], commands)
    invariant @heeds(old self, (old events)[..at], commands)
    invariant @keeps_slices(old self, (old events)[..at], commands)
    invariant @skips_only_with_worker(old self, (old events)[..at])
    invariant every earlier in (old events)[..at] {
      if @is_from_source(earlier)
          and @is_in_force(earlier.slice)
          and earlier.answer is :row(record) {
        @merge.received.has(record)
      }
    }

    invariant every record in old @merge.received { @merge.received.has(record) }

    worker = event.worker
    if not @receive(event) { commands.push(:expel(worker)) }
  }

  commands
}

// Returns false for a record that is out of range or out of order.
fn Query.receive(edit self, take event: Event) -> Bool {
  if @sources[event.slice].worker != event.worker { return true }
  if @merge.slices[event.slice].status is :standby {
    @held.push(event)
    return true
  }

  Event { slice, answer, .. } = take event
  edit source = @sources[slice]
  match take answer {
    :row(record) => {
      source.owed -= 1
      if not @merge.add(slice, record) {
        source.drop_worker(edit @share_count)
        return false
      }
    }
    :end => {
      source.drop_worker(edit @share_count)
      @merge.end(slice)
    }
    :lost => source.drop_worker(edit @share_count)
  }

  true
}

fn Query.abandon_all(edit self) {
  claim @merge.has_same_reply(old @merge)
  claim @merge.has_learned_nothing_since(old @merge)
  claim every slice in @merge.slices { slice.status is not :open }
  claim @keeps_roles(old self)

  for index in 0..@sources.size {
    if @merge.slices[index].status is not :open { continue }
    @sources[index].drop_worker(edit @share_count)
    @merge.abandon(index)
  }
}

// Finds new workers for the slices that hold up the merge and whose own are lost or out of
// time, and returns the commands that cancel the latter. Any other lost slice is left alone, since
// what it gave may be enough.
fn Query.replace_workers(
  edit self,
  time_left: Duration,
  holdings_in: fn(Range) -> List<Holding>,
) -> List<Command> {
  claim @merge.has_same_reply(old @merge)
  claim @merge.has_learned_nothing_since(old @merge)
  claim every command in result {
    command is :cancel(index)
      and 0 <= index < old @sources.size
      and (old @merge).is_waiting_for(index)
      and time_left <= (old @sources)[index].schedule.overdue_at
  }

  claim @follows_plan(old self, result, holdings_in)
  claim every index, source in @sources {
    if @merge.is_waiting_for(index) { source.worker is not none }
  }

  claim every index, slice in @merge.slices {
    if slice.status is :open {
      @is_untouched(old self, index) or @merge.is_waiting_for(index)
    }
  }

  var commands = List<Command>()
  awaited = @merge.awaited()
  for at, index in awaited {
    invariant @follows_plan(old self, commands, holdings_in)
    invariant every later in awaited[at..] { @is_untouched(old self, later) }
    invariant every other, source in @sources {
      if @merge.is_waiting_for(other) { source.worker is not none or awaited[at..].has(other) }
    }

    prove awaited[at..].has(index) and (old @merge).is_waiting_for(index)
    prove @is_untouched(old self, index) and @merge.is_waiting_for(index)
    if @replace_worker(index, time_left, holdings_in) { commands.push(:cancel(index)) }
  }

  commands
}

// Returns whether the slice had a worker, which was out of time.
fn Query.replace_worker(
  edit self,
  index: Int,
  time_left: Duration,
  holdings_in: fn(Range) -> List<Holding>,
) -> Bool {
  proved require 0 <= index < @sources.size and @merge.is_waiting_for(index)
  claim @merge.has_same_reply(old @merge) and @merge.has_learned_nothing_since(old @merge)
  claim if result { time_left <= (old @sources)[index].schedule.overdue_at }
  claim if result or (old @sources)[index].worker is none {
    @has_shared_out(old self, index, holdings_in)
  } else {
    @sources.size == old @sources.size
      and every other in 0..@sources.size { @is_untouched(old self, other) }
  }

  claim every other, source in @sources {
    if @merge.is_waiting_for(other) and source.worker is none {
      other != index and @is_untouched(old self, other)
    }
  }

  source = @sources[index]
  is_overdue =
    source.worker is not none and source.owed != 0 and time_left <= source.schedule.overdue_at
  if is_overdue { @sources[index].drop_worker(edit @share_count) }
  if @sources[index].worker is none { @assign(index, holdings_in) }
  is_overdue
}

// Shares a slice out among the workers that aren't left out, and that `history` doesn't have as
// lost for its keys.
fn Query.plan(
  self,
  index: Int,
  left_out: [WorkerId],
  holdings_in: fn(Range) -> List<Holding>,
) -> List<Piece> {
  require 0 <= index < @sources.size
  claim cover.tile(result, @merge.slices[index].range.from, @merge.slices[index].range.to)
  claim every piece in result {
    is_fair_piece(piece, @merge.slices[index].range, left_out, @history, holdings_in)
  }

  claim every piece in result {
    if piece.worker is some(worker) { not left_out.has(worker) }
  }

  range = @merge.slices[index].range
  cover.plan(
    range,
    @history.offers(holdings_in(range).filter(held => not left_out.has(held.worker))),
  )
}

// Gives a slice to new workers, and abandons the keys that none of them holds.
fn Query.assign(edit self, index: Int, holdings_in: fn(Range) -> List<Holding>) {
  require 0 <= index < @sources.size, @sources[index].worker is none
  require @merge.slices[index].status is :open
  claim @merge.has_same_reply(old @merge)
  claim @merge.has_learned_nothing_since(old @merge)
  claim @has_shared_out(old self, index, holdings_in)

  range = @merge.slices[index].range
  tried = @sources[index].tried

  var rest = index
  pieces = @plan(index, tried, holdings_in)
  for done, piece in pieces {
    invariant @merge.has_learned_nothing_since(old @merge)
    invariant if done < pieces.size {
      (rest == index or old @sources.size <= rest < @sources.size)
        and @sources[rest].worker is none
        and @merge.slices[rest] == Slice {
          ..(old @merge.slices)[index],
          range: Range { from: pieces[done].range.from, to: range.to },
        }
    }

    invariant every other in 0..@sources.size {
      if other == index or other >= old @sources.size {
        (other == rest and done < pieces.size)
          or (@is_share(other, old self, index, holdings_in) and @is_new(other, old self, index))
      } else {
        @is_untouched(old self, other)
      }
    }

    at = rest
    if piece.range.to < range.to { rest = @split(at, piece.range.to) }
    if piece.worker is some(worker) {
      @sources[at].hand_to(edit @share_count, worker, tried)
    } else {
      @merge.abandon(at)
    }
  }
}

fn Query.split(edit self, index: Int, at: Key) -> Int {
  @sources.push(Source {})
  @merge.split(index, at)
}

// Asks for the next batch of each of these slices that has given all that it was asked for.
fn Query.pull_all(edit self, awaited: [Int], time_left: Duration) -> List<Command> {
  proved require ascends(awaited)
  proved require every index in awaited { @sources.get(index)?.worker is not none }
  claim identical(@merge, old @merge)
  claim every command in result { asked_slice(command) is not none and @allows(command) }
  claim asks_each_slice_once(result)
  claim @has_pulled(old self, awaited, result)
  claim @keeps_schedules(old self, result, time_left)

  var commands = List<Command>()
  for at, index in awaited {
    invariant @has_pulled(old self, awaited[..at], commands)

    if @sources[index].owed == 0 { commands.push(@pull(index, time_left)) }
  }

  commands
}

// Asks for a slice's next batch.
fn Query.pull(edit self, index: Int, time_left: Duration) -> Command {
  previous = @sources[index].batch
  count = batch_size(previous, @merge.room(), @share_count)
  edit source = @sources[index]
  source.batch = count
  source.owed = count
  source.schedule = Schedule(time_left)
  source.race.has_sought_backups = false
  if previous > 0 { return :more(index, count) }

  slice = @merge.slices[index]
  worker = source.worker else panic("an awaited slice has no worker")
  :scan(Scan { slice: index, worker, range: slice.range, after: slice.progress, count })
}
