import runtime
import ./cover { holds }
import ./keys { span }
import ./record { row }
import ./stretch { at_start, past }

fn Query.hear(
  edit self,
  holdings: [Holding],
  events: [Event] = [],
  time_left: Duration = 10s,
) -> Step {
  @step(copy events, time_left, range => holdings.filter(held => held.range.overlaps(range)))
}

pub fn gives(slice: Int, worker: WorkerId, key: Key, score: Int) -> Event {
  Event { slice, worker, answer: :row(row(key, score)) }
}

pub fn ends(slice: Int, worker: WorkerId) -> Event { Event { slice, worker, answer: :end } }

pub fn drops(slice: Int, worker: WorkerId) -> Event { Event { slice, worker, answer: :lost } }

pub fn scan(
  slice: Int,
  worker: WorkerId,
  range: Range,
  count: Int,
  after: Progress = none,
) -> Command {
  :scan(Scan { slice, worker, range, after, count })
}

test "only the slice that holds up the merge is asked for more" {
  holdings = [holds(1, 0, 12), holds(2, 8, 20)]
  var query = Query.new(span(0, 20), 4)
  expect query.hear(holdings).commands == [scan(0, 1, span(0, 12), 2), scan(1, 2, span(12, 20), 2)]

  step = query.hear(holdings, [gives(0, 1, 3, 90), gives(0, 1, 4, 80), gives(1, 2, 15, 10)])
  expect step == Step { records: [row(3, 90), row(4, 80)], commands: [:more(0, 2)] }

  last = query.hear(holdings, [gives(0, 1, 5, 70), ends(0, 1)])
  expect last == Step { records: [row(5, 70), row(15, 10)] }
  expect query.merge.is_done() and query.merge.missing() == []
}

test "keys that nobody holds are missing" {
  holdings = [holds(1, 5, 10)]
  var query = Query.new(span(0, 20), 3)
  expect query.hear(holdings).commands == [scan(1, 1, span(5, 10), 3)]
  _ = query.hear(holdings, [ends(1, 1)])
  expect query.merge.is_done() and query.merge.missing() == [span(0, 5), span(10, 20)]
}

test "a worker that drops is missed only if the reply needed more from it" {
  holdings = [holds(1, 0, 10), holds(2, 10, 20)]
  score = each(10, 99)
  var query = Query.new(span(0, 20), 2)
  _ = query.hear(holdings)
  _ = query.hear(holdings, [gives(0, 1, 3, score), drops(0, 1), gives(1, 2, 15, 90)])
  _ = query.hear(holdings, [gives(1, 2, 16, 80)])
  expect query.merge.is_done()
  expect query.merge.missing() == if score == 10 { [] } else { [span(0, 10)] }
}

test "others take over a lost slice from where it stopped, and what they don't hold is missing" {
  holdings = [holds(1, 0, 30), holds(2, 0, 10), holds(3, 20, 30)]
  var query = Query.new(span(0, 30), 7)
  expect query.hear(holdings).commands == [scan(0, 1, span(0, 30), 7)]

  step = query.hear(holdings, [gives(0, 1, 3, 90), drops(0, 1)])
  after = row(3, 90).rank
  expect step.records == [row(3, 90)]
  expect step.commands == [scan(0, 2, span(0, 10), 3, after), scan(2, 3, span(20, 30), 3, after)]

  // Worker 1 is still here, but it isn't asked for these keys again.
  _ = query.hear(holdings, [ends(0, 2), drops(2, 3)])
  expect query.merge.is_done() and query.merge.missing() == [span(10, 30)]
}

test "another is asked too after half of the time, and the later of their answers is ignored" {
  holdings = [holds(1, 0, 10), holds(2, 0, 10, load: 1)]
  var query = Query.new(span(0, 10), 1)
  _ = query.hear(holdings)
  expect query.longest_wait(9s) == 4s
  expect query.hear(holdings, time_left: 5001ms) == Step {}
  expect query.hear(holdings, time_left: 5s).commands == [scan(1, 2, span(0, 10), 1)]

  (first, second) = each((0, 1), (1, 0))
  expect query.hear(
    holdings,
    [gives(first, first + 1, 3, 90), gives(second, second + 1, 4, 99)],
    4s,
  ) == Step { records: [row(3, 90)], commands: [:cancel(second)] }
}

test "a silent worker that nobody can replace still leaves time for the others" {
  holdings = [holds(1, 0, 10), holds(2, 10, 20)]
  var query = Query.new(span(0, 20), 2)
  _ = query.hear(holdings)
  expect query.hear(holdings, [gives(1, 2, 15, 90)], 5s) == Step {}
  expect query.longest_wait(5s) == 4s
  expect query.hear(holdings, time_left: 1s)
    == Step { records: [row(15, 90)], commands: [:cancel(0), :more(1, 1)] }

  _ = query.hear(holdings, [ends(1, 2)], 900ms)
  expect query.merge.is_done() and query.merge.missing() == [span(0, 10)]
}

test "a silent worker has nine tenths of the time if others hold only a part of its slice" {
  other = each(span(0, 9), span(1, 10), span(4, 5))
  holdings = [holds(1, 0, 10), holds(2, other.from, other.to, load: 1)]
  var query = Query.new(span(0, 10), 1)
  expect query.hear(holdings).commands == [scan(0, 1, span(0, 10), 1)]
  expect query.hear(holdings, time_left: 5s) == Step {}
  expect query.hear(holdings, time_left: 1001ms) == Step {}
  expect query.hear(holdings, time_left: 1s).commands
    == [:cancel(0), scan(if other.from == 0 { 0 } else { 1 }, 2, other, 1)]
}

test "each batch starts a worker's time afresh, and at half any that could take over are asked" {
  var query = Query.new(span(0, 20), 2)
  alone = [holds(1, 0, 10), holds(2, 10, 20)]
  _ = query.hear(alone)
  expect query.hear(alone, [ends(1, 2)], 5s) == Step {}
  expect query.hear(alone, [gives(0, 1, 3, 90)], 4s).commands == [:more(0, 1)]
  expect query.longest_wait(4s) == 2s

  with_spare = alone[..] + [holds(3, 0, 10)]
  expect query.hear(with_spare, time_left: 2001ms) == Step {}
  expect query.hear(with_spare, time_left: 2s).commands
    == [scan(2, 3, span(0, 10), 1, row(3, 90).rank)]
}

test "when time is up nobody more is asked, and the records that have come are sent" {
  holdings = [holds(1, 0, 10), holds(2, 10, 20), holds(3, 0, 10, load: 1)]
  var query = Query.new(span(0, 20), 2)
  _ = query.hear(holdings)
  step = query.hear(holdings, [drops(0, 1), gives(1, 2, 15, 90), ends(1, 2)], each(0s, -1s))
  expect step == Step { records: [row(15, 90)] }
  expect query.merge.is_done() and query.merge.missing() == [span(0, 10)]
}

test "when the time is shortened, a request has its share of what's left, or less if it had less" {
  holdings = [holds(1, 0, 10), holds(2, 0, 10, load: 1)]
  (left_before, backed_up_at, canceled_at) =
    each((10s, 500ms, 100ms), (5200ms, 800ms, 100ms), (1500ms, 1s, 500ms))
  var query = Query.new(span(0, 10), 1)
  _ = query.hear(holdings)
  query.shorten(left_before - 1s, 1s)

  if backed_up_at < 1s {
    expect query.hear(holdings, time_left: backed_up_at + 1ms) == Step {}
  }

  expect query.hear(holdings, time_left: backed_up_at).commands == [scan(1, 2, span(0, 10), 1)]
  expect query.hear(holdings, time_left: canceled_at + 1ms) == Step {}
  expect query.hear(holdings, time_left: canceled_at).commands == [:cancel(0)]
}

test "a worker that breaks the order is expelled, and its slice is missing" {
  holdings = [holds(1, 0, 10), holds(2, 0, 10)]
  var query = Query.new(span(0, 10), 5)
  _ = query.hear(holdings)
  step = query.hear(holdings, [gives(0, 1, 3, 50), gives(0, 1, 4, 90), gives(0, 1, 5, 40)])
  expect step == Step { records: [row(3, 50)], commands: [:expel(1)] }
  expect query.merge.is_done() and query.merge.missing() == [span(0, 10)]
}

// Worker 1 holds 0..20 and is late. Workers 2 and 3 have been asked for its halves, as slices 1
// and 2.
fn late_query(holdings: [Holding]) -> Query {
  var query = Query.new(span(0, 20), 4)
  _ = query.hear(holdings)
  expect query.hear(holdings, time_left: 5s).commands
    == [scan(1, 2, span(0, 10), 2), scan(2, 3, span(10, 20), 2)]
  query
}

const with_halves: List<Holding> = [holds(1, 0, 20), holds(2, 0, 10), holds(3, 5, 20)]

test "a backup that is lost after it answers doesn't beat the late worker, but its rows are kept" {
  var query = late_query(with_halves)
  expect query.hear(with_halves, [gives(1, 2, 3, 90), drops(1, 2), ends(2, 3)], 4s) == Step {}
  if each(true, false) {
    expect query.hear(with_halves, [gives(0, 1, 3, 90), ends(0, 1)], 3s).records == [row(3, 90)]
    expect query.merge.is_done() and query.merge.missing() == []
  } else {
    expect query.hear(with_halves, time_left: 1s) == Step {
      records: [row(3, 90)],
      commands: [:cancel(0), scan(3, 3, span(5, 10), 3, row(3, 90).rank)],
    }
  }
}

test "a lost backup's own backup can answer in its place, or is canceled if its rows are needed" {
  holdings = with_halves[..] + [holds(4, 0, 10, load: 1)]
  var query = late_query(holdings)
  expect query.hear(holdings, [gives(1, 2, 3, 90), drops(1, 2), ends(2, 3)], 4s).commands
    == [scan(3, 4, span(0, 10), 4)]

  if each(true, false) {
    expect query.hear(holdings, [gives(3, 4, 3, 90), ends(3, 4)], 3s)
      == Step { records: [row(3, 90)], commands: [:cancel(1), :cancel(0)] }
  } else {
    expect query.hear(holdings, [drops(0, 1)], 3s) == Step {
      records: [row(3, 90)],
      commands: [:cancel(3), scan(1, 4, span(0, 10), 3, row(3, 90).rank)],
    }
  }
}

test "a late backup that had nobody to back it up is still replaced when it's lost" {
  var query = late_query(with_halves)
  expect query.hear(with_halves, time_left: 2500ms) == Step {}
  expect query.hear(with_halves[..] + [holds(4, 0, 10)], [drops(1, 2)], 2s).commands
    == [scan(3, 4, span(0, 10), 2)]
}

test "a backup that misplaces a record is expelled, and the late worker carries on" {
  var query = late_query(with_halves)
  _ = query.hear(with_halves, [gives(1, 2, 3, 90)], 4s)
  misplaced = each(gives(1, 2, 3, 90), gives(1, 2, 4, 99), gives(1, 2, 10, 1))
  expect query.hear(with_halves, [ends(2, 3), misplaced], 4s) == Step { commands: [:expel(2)] }
  expect query.hear(with_halves, [gives(0, 1, 3, 90), ends(0, 1)], 3s).records == [row(3, 90)]
  expect query.merge.is_done() and query.merge.missing() == []
}

test "a backup that failed is left out of a later retry for just the keys that it had" {
  var query = late_query(with_halves)
  _ = query.hear(with_halves, [drops(2, 3), gives(0, 1, 3, 90)], 4s)
  expect query.hear([holds(1, 0, 20), holds(3, 5, 20)], [drops(0, 1)], 3s).commands
    == [scan(3, 3, span(5, 10), 3, row(3, 90).rank)]
}

test "when time is up, the rows that backups have given are sent" {
  var query = late_query(with_halves)
  _ = query.hear(with_halves, [gives(1, 2, 3, 90), ends(1, 2)], 4s)
  expect query.hear(with_halves, time_left: 0s)
    == Step { records: [row(3, 90)], commands: [:cancel(0)] }
  expect query.merge.is_done() and query.merge.missing() == [span(10, 20)]
}

test "backups that have gone take no share of a later batch" {
  var query = late_query(with_halves)
  _ = query.hear(with_halves, [gives(0, 1, 3, 90), drops(0, 1)], 4s)
  expect query.hear([holds(4, 0, 20)], [drops(0, 2)], 4s).commands
    == [scan(0, 4, span(0, 10), 2, row(3, 90).rank)]
}

test "each stretch is cut into slices that start at its place, and finished keys aren't asked for" {
  holdings = [holds(1, 0, 25), holds(2, 22, 40)]
  var query = Query.resume([at_start(0, 10), past(20, 30, 5, 70)], 6)
  place = row(5, 70).rank
  expect query.hear(holdings).commands == [
    scan(0, 1, span(0, 10), 2),
    scan(1, 1, span(20, 25), 2, place),
    scan(2, 2, span(25, 30), 2, place),
  ]
}

test "a stretch's retry and its backup start at its place" {
  holdings = [holds(1, 0, 10), holds(2, 0, 10, load: 1), holds(3, 0, 10, load: 2)]
  var query = Query.resume([past(0, 10, 5, 70)], 1)
  place = row(5, 70).rank
  _ = query.hear(holdings)
  expect query.hear(holdings, [drops(0, 1)]).commands == [scan(0, 2, span(0, 10), 1, place)]
  expect query.hear(holdings, time_left: 5s).commands == [scan(1, 3, span(0, 10), 1, place)]
  expect query.hear(holdings, [gives(1, 3, 6, 70)], 4s)
    == Step { records: [row(6, 70)], commands: [:cancel(0)] }
}

test "a silent worker whose keys are further on doesn't hold up a page, even after another drops" {
  holdings = [holds(1, 0, 10), holds(2, 10, 20), holds(3, 20, 30)]
  var query = Query.resume([at_start(0, 20), past(20, 30, 25, 50)], 2)
  expect query.hear(holdings).commands.size == 3
  step = query.hear(holdings, [gives(0, 1, 3, 90), drops(0, 1), gives(2, 2, 15, 80)])
  expect step == Step { records: [row(3, 90)] } and query.longest_wait(10s) == 0s
  expect query.hear(holdings) == Step { records: [row(15, 80)] }
  expect query.merge.is_done() and query.merge.missing() == [span(0, 10)]
}

expect batch_size(0, 1_000_000, 2) == 1024
expect batch_size(0, 1_000_000, 16_384) == 1
expect batch_size(3, 100, 40) == 6

// Worker 1 holds each key as a range of its own, so each key is a slice.
fn separate_keys(range: Range) -> List<Holding> {
  List.filled_by(range.to - range.from, i => holds(1, range.from + i, range.from + i + 1))
}

// How a slice comes to have nothing left to give.
type Ending = unheld | ends | drops | breaks_order | backups_end | backups_drop

// Returns the batches of the keys from 1000 on, which come before all the rest. Each of the keys
// below `count` is a stretch that is further on, so the page needn't wait for its race to finish.
fn batches_beside(count: Size, ending: Ending) -> List<Int> {
  spent = List.filled_by(count, key => past(key, key + 1, 0, -999_999 - key))
  var holdings: List<Holding> = [holds(1, 1000, 99_000)]
  if ending is not :unheld { holdings.push(holds(2, 0, 1000)) }
  if ending is :backups_end | :backups_drop { holdings.push(holds(3, 0, 1000, load: 1)) }

  var query = Query.resume(spent + [at_start(1000, 99_000)], 90_000)
  _ = query.hear(holdings)
  _ = query.hear(holdings, time_left: 5s)
  var events = List<Event>()
  for slice in 0..count {
    backup = count + 1 + slice
    match ending {
      :unheld => {}
      :ends => events.push(ends(slice, 2))
      :drops => events.push(drops(slice, 2))
      :breaks_order => events.push(gives(slice, 2, slice, 0))
      :backups_end => events.push(ends(backup, 3))
      :backups_drop => events.extend([drops(backup, 3), drops(slice, 2)])
    }
  }

  var batches = List<Int>(), key = 1000
  for _ in 0..12 {
    for _ in 0..query.sources[count].owed {
      events.push(gives(count, 1, key, -key))
      key += 1
    }

    _ = query.hear(holdings, replace(edit events, []), 4s)
    batches.push(query.sources[count].owed)
  }

  batches
}

test "beside slices that have nothing left to give, batches double until they're the largest" {
  batches = batches_beside(each(8, 100, 1000), each(Ending.all))
  for at in 1..batches.size { expect batches[at] == min(2 * batches[at - 1], 1024) }
  expect batches.last() == 1024
}

// This is the same on any machine, unlike a time.
pub fn work_so_far() -> Int { runtime.read(:test_steps) else panic("steps aren't counted") }

fn work_to_give_up(slice_count: Int) -> Int {
  var query = Query.new(span(0, slice_count), slice_count + 1)
  _ = query.step([], 10s, separate_keys)
  var events = List<Event>()
  for key in 0..slice_count { events.extend([gives(key, 1, key, -key), drops(key, 1)]) }

  start = work_so_far()
  step = query.step(events, 10s, separate_keys)
  expect step.records.size == slice_count and query.merge.is_done()
  work_so_far() - start
}

test "giving up on four times as many slices takes about four times the work" {
  expect work_to_give_up(1024) < 6 * work_to_give_up(256)
}

// What a worker does once it has given a slice's first record.
type Conduct = ends | drops | breaks_order

fn next_event(slice: Int, conduct: Conduct) -> Event {
  match conduct {
    :ends => ends(slice, 1)
    :drops => drops(slice, 1)
    :breaks_order => gives(slice, 1, slice, 1)
  }
}

// Runs a query whose slices hold up the merge one after another, so that each takes a round trip.
// If there's a spare, it's offered on a retry and has no further records.
fn work_for_reply(slice_count: Int, conduct: Conduct, has_spare: Bool) -> Int {
  start = work_so_far()
  var query = Query.new(span(0, slice_count), slice_count), events = List<Event>()
  loop {
    step = query.step(replace(edit events, []), 10s, range => {
      is_retry = range.to - range.from == 1
      if is_retry and has_spare { [holds(2, range.from, range.to)] } else { separate_keys(range) }
    })

    if query.merge.is_done() { break }

    expect query.longest_wait(10s) > 0s
    for command in step.commands {
      match command {
        :scan(Scan { slice, worker: 1, .. }) => events.push(gives(slice, 1, slice, -slice))
        :scan(Scan { slice, worker, .. }) => events.push(ends(slice, worker))
        :more(slice, _) => events.push(next_event(slice, conduct))
        :cancel(_) | :expel(_) => {}
      }
    }
  }

  expect query.merge.room() == 0
  work_so_far() - start
}

test "a reply's work grows with its slices and not with their square, whatever the workers do" {
  (conduct, has_spare) = (each(Conduct.all), each(false, true))
  expect work_for_reply(1024, conduct, has_spare) < 6 * work_for_reply(256, conduct, has_spare)
}

// Worker 0 is late with every key, each of which has a backup. Each backup gives a row, and then
// worker 0 does. If the backups fail first, worker 0 then fails too, and the slice is retried.
fn work_for_race(backup_count: Int, do_backups_fail: Bool) -> Int {
  whole = span(0, backup_count)
  holdings = [Holding { worker: 0, range: whole }]
    + List.filled_by(backup_count, key => { holds(1 + key / 16, key, key + 1) })

  var events = List<Event>()
  for key in 0..backup_count {
    (slice, worker) = (key + 1, 1 + key / 16)
    events.push(
      if do_backups_fail { drops(slice, worker) } else { gives(slice, worker, key, -key) }
    )
  }

  start = work_so_far()
  var query = Query.new(whole, backup_count)
  _ = query.hear(holdings)
  expect query.hear(holdings, time_left: 5s).commands.size == backup_count
  step = query.hear(holdings, events + [gives(0, 0, 0, 0), drops(0, 0)], 4s)
  expect step.records == [row(0, 0)] and query.merge.is_done() == do_backups_fail
  work_so_far() - start
}

test "a race's work grows with its backups and not with their square, whoever wins" {
  do_backups_fail = each(false, true)
  expect work_for_race(1024, do_backups_fail) < 6 * work_for_race(256, do_backups_fail)
}
