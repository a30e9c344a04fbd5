// The helpers for the tests in src/hub, and the tests of the hub as a whole.
import ./cover { holds }
import ./keys { span }
import ./query { drops, ends, gives, scan, work_so_far }

// Workers 1 and 2 both hold 0..10, and query 1 has asked worker 1 for two records of its slice 0.
fn hub_with_scan() -> Hub {
  var hub = Hub {}
  expect hub.add_worker([span(0, 10)]) == 1 and hub.add_worker([span(0, 10), span(20, 30)]) == 2
  expect hub.open_query("hats") == 1
  hub.command(scan(0, 1, span(0, 10), 2))
  expect hub.take_lines(1) == "scan 1.0 0 10 2 - hats\n"
  hub
}

fn Hub.command(edit self, command: Command) {
  var tx = Tx.for_test()
  @carry_out(edit tx, 1, command)
}

fn Hub.hear(edit self, worker: WorkerId, line: Str, is_memory_short: Bool = false) -> Bool {
  var tx = Tx.for_test()
  @deliver(edit tx, worker, wire.parse_reply(line) else panic("a bad line"), is_memory_short)
}

fn Hub.leave(edit self, worker: WorkerId) {
  var tx = Tx.for_test()
  while not @remove_worker(edit tx, worker) {}
}

fn Hub.close(edit self, query: QueryId) {
  var tx = Tx.for_test()
  while not @close_query(edit tx, query) {}
}

fn Hub.give_up(edit self, worker: WorkerId, ranges: [Range]) -> List<Release> {
  ranges.map(range => @decide_release(worker, range))
}

type Few = Int where 1 <= it <= 3

// A query is named by its id, a scan by that and its slice, and a worker by its id.
type Action =
  | scan(query: Few, slice: Few, worker: Few, count: Few)
  | more(query: Few, slice: Few, count: Few)
  | cancel(query: Few, slice: Few)
  | reply(query: Few, slice: Few, worker: Few, has_row: Bool)
  | release(worker: Few, slice: Few)  // It gives up the keys that this slice has.
  | leave(Few)
  | close(Few)
  | read(Few)  // A worker is sent its lines.

// The keys that a slice has in every query.
fn keys_of(slice: Int) -> Range { span(10 * slice + 10, 10 * slice + 20) }

data PlainScan { id: ScanId, worker: WorkerId, credit: Int, unsent_line: Text? }

// What the hub should hold. `events` are those since the last action.
data PlainHub {
  workers: List<WorkerId> = [1, 2, 3],
  queries: List<QueryId> = [1, 2, 3],
  scans: List<PlainScan> = [],
  lines: List<(WorkerId, Text)> = [],
  events: List<(QueryId, Event)> = [],
  released: List<(WorkerId, Int)> = [],  // by slice
  unanswered: Map<WorkerId, List<Int>> = Map(),
}

fn PlainHub.find(self, query: QueryId, slice: Int) -> Int? {
  @scans.find_where(each => each.id == ScanId { query, slice })
}

fn PlainHub.cancel(edit self, at: Int) {
  PlainScan { id, worker, unsent_line, .. } = @scans.remove(at)
  if unsent_line is none { @lines.push((worker, "cancel {id.query}.{id.slice}")) }
}

fn PlainHub.take_lines(edit self, worker: WorkerId) -> List<Text> {
  var lines = @lines.filter(each => each.0 == worker).map(each => copy each.1)
  @lines.retain(each => each.0 != worker)
  for edit each in @scans {
    if each.worker == worker and each.unsent_line.take() is some(line) { lines.push(line) }
  }

  lines
}

// A worker's releases are answered up to the first whose keys it has a scan of.
fn PlainHub.answer_releases(edit self, edit hub: Hub, worker: WorkerId) {
  edit slices = @unanswered.get_or_insert(worker, [])
  count = slices.find_where(
    slice => @scans.any(each => each.worker == worker and each.id.slice == slice)
  ) else slices.size
  expect hub.answer_or_wait(worker, slices.map(slice => Release {
    range: keys_of(slice),
    is_refused: false,
  })) == count

  slices.remove_range(0, count)
  expect slices.is_empty() or not hub.may_answer(worker)
}

// Takes the action in both hubs, unless no query would: one that is closed gives no commands, and
// one that is open doesn't start a second scan of a slice, or one of keys that have been released.
fn PlainHub.act(edit self, edit hub: Hub, action: Action) {
  var tx = Tx.for_test()
  match action {
    :scan(query, slice, worker, count) => {
      if not @queries.has(query) or @find(query, slice) is not none { return }
      if @released.has((worker, slice)) { return }
      range = keys_of(slice)
      hub.carry_out(edit tx, query, scan(slice, worker, range, count))
      if not @workers.has(worker) { return @events.push((query, drops(slice, worker))) }
      unsent_line = "scan {query}.{slice} {range.from} {range.to} {count} -"
      @scans.push(PlainScan { id: ScanId { query, slice }, worker, credit: count, unsent_line })
    }
    :more(query, slice, count) => {
      if @queries.has(query) { hub.carry_out(edit tx, query, :more(slice, count)) }
      at = @find(query, slice) else return
      @scans[at].credit += count
      @lines.push((@scans[at].worker, "more {query}.{slice} {count}"))
    }
    :cancel(query, slice) => {
      if @queries.has(query) { hub.carry_out(edit tx, query, :cancel(slice)) }
      if @find(query, slice) is some(at) { @cancel(at) }
    }
    :reply(query, slice, worker, has_row) => {
      event = if has_row { gives(slice, worker, 3, 90) } else { ends(slice, worker) }
      reply = Reply { id: ScanId { query, slice }, answer: event.answer }
      expect hub.deliver(edit tx, worker, reply) == @deliver(query, event)
    }
    :release(worker, slice) => {
      expect hub.release(worker, keys_of(slice)) == @workers.has(worker)
      if not @workers.has(worker) { return }
      @released.push((worker, slice))
      @unanswered.get_or_insert(worker, []).push(slice)
    }
    :leave(worker) => {
      hub.leave(worker)
      @workers.retain(each => each != worker)
      @lines.retain(each => each.0 != worker)
      @unanswered.swap_remove(worker)
      while @scans.find_where(each => each.worker == worker) is some(at) {
        id = @scans.remove(at).id
        @events.push((id.query, drops(id.slice, worker)))
      }
    }
    :close(query) => {
      hub.close(query)
      @queries.retain(each => each != query)
      while @scans.find_where(each => each.id.query == query) is some(at) { @cancel(at) }
    }
    :read(worker) => {
      lines = @take_lines(worker)
      expect hub.has_lines(worker) == not lines.is_empty()
      var sent = ""
      while hub.has_lines(worker) { sent.add(hub.take_lines(worker)) }
      expect sent.lines().sorted().join(",") == lines.sorted().join(",")
      @answer_releases(edit hub, worker)
    }
  }
}

fn PlainHub.deliver(edit self, query: QueryId, event: Event) -> Bool {
  at = @find(query, event.slice) else return true
  if @scans[at].worker != event.worker { return true }
  if event.answer is :row(_) {
    if @scans[at].credit == 0 { return false }
    @scans[at].credit -= 1
  } else {
    @scans.remove(at)
  }

  @events.push((query, event))
  true
}

test "the hub agrees with a plain list of scans" (first: [(Few, Few); 9], actions: List<Action>) {
  var hub = Hub {}, plain = PlainHub {}
  for id in 1..=3 {
    expect hub.add_worker([span(0, 10), span(20, 50)]) == id and hub.open_query("") == id
  }

  // Every slice starts with a scan, so that most actions have something to act on.
  scans = List.filled_by(9, i => Action.scan(i / 3 + 1, i % 3 + 1, first[i].0, first[i].1))
  reads = List.filled_by(3, i => Action.read(i + 1))
  for action in scans + reads[..2] + actions + reads {
    plain.act(edit hub, action)
    for query in plain.queries {
      events = plain.events.filter(each => each.0 == query).map(each => copy each.1)
      expect hub.take_events(query).sorted_by(each => each.slice)
        == events.sorted_by(each => each.slice)
    }

    expect hub.roster().holdings_in(span(0, 10)).sorted_by(held => held.worker)
      == plain.workers.map(id => holds(id, 0, 10, plain.scans.count(each => each.worker == id)))
    plain.events.clear()
  }
}

// All that the hub can be asked to do for one worker or one query.
type Job =
  | join
  | leave
  | release
  | find_holders
  | open
  | scan
  | more
  | cancel
  | send
  | row
  | end
  | cut
  | close

// The job is for worker 1 and query 1. The others hold keys on both sides of that worker's, and
// each has a query of its own. One more holds all of their keys.
fn work_among_others(job: Job, other_count: Int) -> Int {
  var hub = Hub {}, tx = Tx.for_test()
  own = span(other_count / 2 * 10, other_count / 2 * 10 + 5)
  expect hub.add_worker([own]) == 1 and hub.open_query("") == 1
  hub.command(scan(0, 1, own, 2))
  for i in 0..other_count {
    range = span(10 * i + 5, 10 * i + 10)
    worker = hub.add_worker([range]) else panic("no room")
    query = hub.open_query("")
    hub.carry_out(edit tx, query, scan(0, worker, range, 1))
  }

  _ = hub.add_worker([span(0, 10 * other_count)])
  roster = hub.roster()

  start = work_so_far()
  match job {
    :join => _ = hub.add_worker([own])
    :leave => hub.leave(1)
    :release =>
      expect hub.answer_or_wait(1, hub.give_up(1, [span(own.from + 1, own.from + 2)])) == 0
    :find_holders => expect roster.holdings_in(own).size == 2
    :open => _ = hub.open_query("")
    :scan => hub.command(scan(1, 1, own, 2))
    :more => hub.command(:more(0, 1))
    :cancel => hub.command(:cancel(0))
    :send => _ = hub.take_lines(1)
    :row => expect hub.hear(1, "row 1.0 3 90") and hub.take_events(1).size == 1
    :end => expect hub.hear(1, "end 1.0")
    :cut => expect hub.hear(1, "row 1.0 3 90", is_memory_short: true)
    :close => hub.close(1)
  }

  work_so_far() - start
}

test "a job for one worker or query costs little more when there are 64 times as many others" {
  job = each(Job.all)
  expect work_among_others(job, 2048) < 4 * work_among_others(job, 32)
}

// Worker 1 holds the most ranges that it may, and has been asked for every slice of every query.
pub fn busy_hub(query_count: Size, slice_count: Size) -> SharedState<Hub> {
  var hub = Hub {}, tx = Tx.for_test()
  expect hub.add_worker(List.filled_by(256, i => span(10 * i, 10 * i + 5))) == 1
  for _ in 0..query_count {
    query = hub.open_query("")
    for slice in 0..slice_count { hub.carry_out(edit tx, query, scan(slice, 1, span(0, 5), 1)) }
  }

  shared_state.new(hub, Hub.visit_tables)
}

// When memory is short, the runtime stops a task that needs much of it.
pub fn in_little_memory(work: concurrent fn()) {
  tasks.isolated(limits: tasks.Limits { memory: 256 << 10 }, count_frozen: false, work)
}
