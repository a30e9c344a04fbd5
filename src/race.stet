// A late worker races its backups: other workers, who are asked for the same keys.
//
// A slice's backups are slices on standby, which between them have just its keys. They can have
// backups in turn. Their answers are held, and the merge only gets those of the side that wins.
part of query

// A slice's part in races: as a late one that has backups, as a backup, or as both. `unanswered`
// and `backs` could be worked out from `backups`, but each answer would then cost a search of them
// all.
type Race {
  has_sought_backups: Bool = false,  // since the latest request, or since the worker was lost
  backups: List<Int> = [],           // in the order of their keys
  unanswered: Int = 0,               // how many of those have yet to answer for all of their keys
  backs: Int? = none,                // the slice that this one is on standby for
  showing: Showing = :silent,
  has_closed_scan: Bool = false,  // It keeps its worker while its `end` or its loss is held.
}

// What a backup has done so far.
type Showing = silent | answered | lost

fn Query.is_racing(self, index: Int) -> Bool {
  @merge.slices[index].status is :standby or not @sources[index].race.backups.is_empty()
}

fn Source.needs_backups(self, time_left: Duration) -> Bool {
  if @race.has_sought_backups or not @race.backups.is_empty() { return false }
  @race.showing is :lost or (@race.showing is :silent and time_left <= @schedule.late_at)
}

// Returns these slices, their backups, and so on.
fn Query.with_backups(self, take indexes: List<Int>) -> List<Int> {
  claim every index in result { 0 <= index < @sources.size }

  var found = indexes, at = 0
  while at < found.size {
    found.extend(@sources[found[at]].race.backups)
    at += 1
  }

  found
}

// The workers that have this slice or any that it backs up.
fn Query.rivals(self, index: Int) -> List<WorkerId> {
  var workers = List<WorkerId>(), next: Int? = index
  while next is some(at) {
    if @sources[at].worker is some(worker) { workers.push(worker) }
    next = @sources[at].race.backs
  }

  workers
}

// Asks others for the slices that hold up the merge and are late, and for their backups that are
// late or lost.
fn Query.back_up_all(
  edit self,
  time_left: Duration,
  holdings_in: fn(Range) -> List<Holding>,
) -> List<Command> {
  claim @has_only_backed_up(old self, time_left)
  claim every index in old @sources.size..@sources.size { is_scanned(result, index) }
  claim every command in result {
    @allows(command) and asked_slice(command) is some(index) and index >= old @sources.size
  }

  claim asks_each_slice_once(result)
  claim @keeps_schedules(old self, result, time_left)
  claim if (old @merge).is_done() { result.is_empty() }

  if @merge.is_done() { return [] }
  first_new = @sources.size
  for index in @with_backups(@merge.awaited()) {
    invariant @has_only_backed_up(old self, time_left) and @are_unasked_from(first_new)

    if @sources[index].needs_backups(time_left) { @back_up(index, time_left, holdings_in) }
  }

  backups = List.filled_by(@sources.size - first_new, i => first_new + i)
  prove every index in first_new..@sources.size {
    backups[index - first_new] == index and backups.has(index)
  }

  @pull_all(backups, time_left)
}

// Gives a slice backups, if others hold all of its keys.
fn Query.back_up(
  edit self,
  index: Int,
  time_left: Duration,
  holdings_in: fn(Range) -> List<Holding>,
) {
  proved require 0 <= index < @sources.size and @sources[index].needs_backups(time_left)
  claim @has_only_backed_up(old self, time_left) and @are_unasked_from(old @sources.size)
  claim every other in 0..old @sources.size {
    (@sources[other].batch, @sources[other].race.backs)
      == ((old @sources)[other].batch, (old @sources)[other].race.backs)
  }

  // The backups are chosen as for a retry, but also without the workers that are in the race.
  claim every other in old @sources.size..@sources.size {
    is_fair_piece(
      Piece { range: @merge.slices[other].range, worker: @sources[other].worker },
      @merge.slices[index].range,
      (old @sources)[index].tried + (old self).rivals(index),
      @history,
      holdings_in,
    )
  }

  // Each leaves out the slice's earlier workers in turn.
  claim every other in old @sources.size..@sources.size {
    was = (old @sources)[index]
    @sources[other].worker is some(own)
      and @sources[other].tried == was.tried.filter(worker => worker != was.worker) + [own]
  }

  source = @sources[index]
  pieces = @plan(index, source.tried + @rivals(index), holdings_in)
  @sources[index].race.has_sought_backups = true
  if pieces.any(piece => piece.worker is none) { return }

  tried = source.tried.filter(worker => worker != source.worker)
  var backups = List<Int>()
  for piece in pieces {
    invariant @merge.has_same_reply(old @merge) and @merge.has_learned_nothing_since(old @merge)
    invariant every other in 0..old @sources.size {
      was = (old @sources)[other]
      @merge.slices[other] == (old @merge.slices)[other]
        and @sources[other] == Source {
          ..was,
          race: Race { ..was.race, has_sought_backups: @sources[other].race.has_sought_backups },
        }
    }

    invariant every other in old @sources.size..@sources.size {
      @is_backup(other, time_left) and @sources[other].race.backs == index
    }

    worker = piece.worker else panic("a backup has no worker")
    var backup = Source {}
    backup.hand_to(edit @share_count, worker, tried)
    backup.race.backs = index
    @sources.push(backup)
    backups.push(@merge.add_standby(index, piece.range))
  }

  @sources[index].race.unanswered = backups.size
  _ = @sources[index].replace_backups(edit @share_count, backups)
}

// Ends the races that these answers or the time decide. Those before `first_new` were held.
fn Query.settle_races(
  edit self,
  answers: [Event],
  first_new: Int,
  time_left: Duration,
) -> List<Command> {
  claim @settles(old self, answers, result)
  claim every command in result { asked_slice(command) is none }
  claim (old self).expels_only_faulty(answers, result)

  var commands = @expel_backups(answers)
  for event in answers[first_new..] {
    invariant every command in commands { asked_slice(command) is none }
    invariant (old self).expels_only_faulty(answers, commands)

    if @sources[event.slice].worker != event.worker or not @is_racing(event.slice) { continue }
    spec earlier = self
    cancels = @judge(event)
    proof settles_on(old self, earlier, self, answers, commands, [event], cancels)
    commands.append(cancels)
  }

  spec judged = self
  cancels = @hand_over_all(time_left)
  proof settles_on(old self, judged, self, answers, commands, [], cancels)
  commands + cancels
}

// Takes in what one of the workers in a race has said.
fn Query.judge(edit self, event: Event) -> List<Command> {
  proved require @is_from_source(event) and @is_in_race(event.slice)
  claim @settles(old self, [event], result) and every command in result { command is :cancel(_) }

  if event.answer is not :row(_) {
    @sources[event.slice].change(edit @share_count, source => source.race.has_closed_scan = true)
  }

  if event.answer is :lost {
    @lose(event.slice, keeps_rows: @sources[event.slice].race.showing is :answered)
    return []
  }

  dismissed = @dismiss_backups(event.slice)
  beaten = @count_answer(event.slice)
  dismissed + beaten
}

// A backup that misplaces a record mustn't win, since its slice would then be missing.
fn Query.expel_backups(edit self, answers: [Event]) -> List<Command> {
  claim @settles(old self, answers, result)
  claim every command in result { command is :expel(_) }
  claim (old self).expels_only_faulty(answers, result)

  var commands = List<Command>(), latest = Map<Int, Progress>()
  for at, event in answers {
    invariant @settles(old self, answers, commands)
    invariant every index, progress in latest {
      (old self).could_have_reached(answers[..at], index, progress)
    }

    slice = @merge.slices[event.slice]
    if slice.status is not :standby or @sources[event.slice].worker != event.worker { continue }
    :row(record) = event.answer else continue
    if slice.range.has(record.rank.key)
        and is_behind(latest.get(event.slice) else slice.progress, record.rank) {
      latest[event.slice] = record.rank
    } else {
      @lose(event.slice, keeps_rows: false)
      commands.push(:expel(event.worker))
    }
  }

  commands
}

// Takes a worker out of its race. If its rows are kept, they no longer beat anyone, but they're
// still merged if the slice comes to it. It then stays the slice's worker until they have been.
fn Query.lose(edit self, index: Int, keeps_rows: Bool) {
  require 0 <= index < @sources.size, @is_racing(index)
  claim (old @sources)[index].worker is some(worker) and every key: Int {
    if @merge.slices[index].range.has(key) { @history.has_lost(worker, key) }
  }

  if @sources[index].race.showing is :answered { @take_back_answer(index) }
  edit source = @sources[index]
  worker = source.worker else panic("a slice with no worker was lost")
  @history.add_lost(worker, @merge.slices[index].range)
  source.race.showing = :lost
  source.race.has_sought_backups = false
  if not keeps_rows { source.drop_worker(edit @share_count) }
}

// Counts a backup's first answer, and cancels each scan whose keys have now all been answered.
fn Query.count_answer(edit self, index: Int) -> List<Command> {
  claim @settles(old self, [], result) and every command in result { command is :cancel(_) }

  var commands = List<Command>(), at = index
  if @sources[index].race.backs is none or @sources[index].race.showing is :answered {
    return commands
  }

  @sources[index].race.showing = :answered
  while @sources[at].race.backs is some(late) {
    @sources[late].race.unanswered -= 1
    if @sources[late].race.unanswered > 0 { break }
    if @beat(late) { commands.push(:cancel(late)) }
    at = late
  }

  commands
}

fn Query.take_back_answer(edit self, index: Int) {
  claim @sources.size == old @sources.size and every other, source in @sources {
    was = (old @sources)[other]
    source == Source { ..was, race: Race { ..was.race, unanswered: source.race.unanswered } }
  }

  var at = index
  while @sources[at].race.backs is some(late) {
    @sources[late].race.unanswered += 1
    if @sources[late].race.unanswered > 1 { break }
    at = late
  }
}

// Drops a worker because others answered first. Returns whether the slice had one.
fn Query.beat(edit self, index: Int) -> Bool {
  require 0 <= index < @sources.size, @is_racing(index)

  edit source = @sources[index]
  worker = source.worker else return false
  source.drop_worker(edit @share_count)
  if source.race.has_sought_backups and source.race.showing is not :lost {
    @history.add_late(worker)
  }

  true
}

// The slice's own worker has answered first.
fn Query.dismiss_backups(edit self, index: Int) -> List<Command> {
  claim @settles(old self, [], result) and every command in result { command is :cancel(_) }

  var commands = List<Command>()
  if @sources[index].race.backups.is_empty() { return commands }

  for backup in @with_backups(@sources[index].replace_backups(edit @share_count, [])) {
    invariant @settles(old self, [], commands)

    if @beat(backup) { commands.push(:cancel(backup)) }
    @merge.retire(backup)
  }

  commands
}

// Leaves each slice whose worker is gone or out of time to its backups. A backup was asked later
// than the slice that it backs up, so its own time can't run out before that one's.
fn Query.hand_over_all(edit self, time_left: Duration) -> List<Command> {
  claim @settles(old self, [], result) and every command in result { command is :cancel(_) }

  var commands = List<Command>(), awaited = @merge.awaited()
  while awaited.pop() is some(index) {
    source = @sources[index]
    if source.race.backups.is_empty() { continue }
    if source.worker is not none and time_left > source.schedule.overdue_at { continue }

    awaited.extend(source.race.backups)
    spec earlier = self
    cancels = @hand_over(index)
    proof settles_on(old self, earlier, self, [], commands, [], cancels)
    commands.append(cancels)
  }

  commands
}

fn Query.hand_over(edit self, index: Int) -> List<Command> {
  proved require @is_in_race(index)
  claim @settles(old self, [], result) and every command in result { command is :cancel(_) }

  var commands = List<Command>()
  if @sources[index].worker is not none {
    @lose(index, keeps_rows: false)
    commands.push(:cancel(index))
  }

  // The rows that a lost backup gave are about to be merged, and its own backups start before them.
  for heir in copy @sources[index].race.backups {
    invariant @settles(old self, [], commands) and @sources[index].worker is none

    if @sources[heir].race.showing is :lost and @sources[heir].worker is not none {
      commands.append(@dismiss_backups(heir))
    }
  }

  @open_backups(index)
  commands
}

fn Query.open_backups(edit self, index: Int) {
  require 0 <= index < @sources.size,
    @sources[index].worker is none,
    @merge.slices[index].status is :open
  require @is_racing(index)
  claim @settles(old self, [], [])

  for heir in @sources[index].replace_backups(edit @share_count, []) {
    invariant @merge.has_learned_nothing_since(old @merge)
    invariant every other in 0..@sources.size {
      other == index or @settles_slice(old self, [], [], other)
    }

    @merge.hand_over(index, heir)
    @sources[heir].race.backs = none
    @sources[heir].race.showing = :silent
  }

  if @merge.slices[index].status is not :retired {
    panic("a slice's backups lack some of its keys")
  }
}
