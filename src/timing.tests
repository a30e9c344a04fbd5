// Runs a query against workers that take set times, on a clock that ticks in milliseconds. Every
// key has a record, whose score is 1000 less the key.
import ./cover { Holding, WorkerId }
import ./keys { Key, Range, span }
import ./query { Command, Event, Query, Scan, drops, ends, gives }

// A worker takes `delay_ms` before the first batch of each scan. If it has a `drop_ms`, it sends no
// more than a scan's first row, and drops that long after it was asked.
data Player { range: Range = span(0, 100), delay_ms: Int = 0, drop_ms: Int? = none }

const hung = 1_000_000

data Stream { scan: Scan, next: Key, credit: Int, asked_ms: Int }

data Stage {
  query: Query,
  players: List<Player>,  // by their ids
  now_ms: Int = 0,
  streams: List<Stream> = [],
  dropped: Set<WorkerId> = Set(),
  log: List<Text> = [],  // each scan and cancel, with its time
  keys: List<Key> = [],  // of the reply
}

// Returns what the workers send at this tick.
fn Stage.listen(edit self) -> List<Event> {
  var events = List<Event>(), open = List<Stream>()
  for each in replace(edit @streams, []) {
    Scan { slice, worker, range, .. } = each.scan
    Player { delay_ms, drop_ms, .. } = @players[worker]
    is_ready = @now_ms >= each.asked_ms + delay_ms
    var stream = each
    while is_ready and stream.credit > 0 and stream.next < range.to {
      events.push(gives(slice, worker, stream.next, 1000 - stream.next))
      stream.next += 1
      stream.credit = if drop_ms is none { stream.credit - 1 } else { 0 }
    }

    if is_ready and stream.next >= range.to {
      events.push(ends(slice, worker))
    } else if drop_ms == @now_ms - stream.asked_ms {
      events.push(drops(slice, worker))
      @dropped.add(worker)
    } else {
      open.push(stream)
    }
  }

  @streams = open
  events
}

fn Stage.note(edit self, worker: WorkerId, line: Str) {
  @log.push("{@now_ms} {"ABCDE"[worker..worker + 1]} {line}")
}

fn Stage.obey(edit self, command: Command) {
  match command {
    :scan(scan) => {
      after = scan.after.map(rank => " after {rank.key}") else ""
      @note(scan.worker, "scan{after}")
      next = max(scan.range.from, scan.after.map(rank => rank.key + 1) else 0)
      @streams.push(Stream { scan, next, credit: scan.count, asked_ms: @now_ms })
    }
    :more(slice, count) => for edit stream in @streams {
      if stream.scan.slice == slice { stream.credit += count }
    }
    :cancel(slice) => if @streams.find_where(stream => stream.scan.slice == slice) is some(at) {
      @note(@streams.remove(at).scan.worker, "cancel")
    }
    :expel(_) => panic("an honest worker was expelled")
  }
}

fn play(
  players: [Player],
  range: Range = span(0, 100),
  limit: Size = 3,
  timeout_ms: Int = 1000,
) -> Stage {
  var stage = Stage { query: Query.new(range, limit), players: copy players }, alarm = 0s
  while not stage.query.merge.is_done() {
    events = stage.listen()
    now = Duration.from_ms(stage.now_ms)
    if events.is_empty() and now < alarm {
      stage.now_ms += 1
      continue
    }

    holdings = List
      .filled_by(players.size, worker => {
        Holding { worker, range: players[worker].range, load: worker }
      })
      .filter(held => not stage.dropped.has(held.worker))

    time_left = Duration.from_ms(timeout_ms) - now
    step = stage.query.step(events, time_left, _ => copy holdings)
    stage.keys.extend(step.records.map(record => record.rank.key))
    for command in step.commands { stage.obey(command) }
    alarm = now + stage.query.longest_wait(time_left)
  }

  stage
}

// What the workers were told, and then when the reply ended and what it had.
fn story(players: [Player], timeout_ms: Int = 1000) -> Text {
  stage = play(players, timeout_ms: timeout_ms)
  missing = stage.query.merge.missing().map(range => ", missing {range.from} {range.to}")
  "{stage.log.join(", ")}; {stage.now_ms} {stage.keys}{missing.join("")}"
}

fn takes(delay_ms: Int, range: Range = span(0, 100)) -> Player { Player { range, delay_ms } }

test "a slow worker keeps its slice if its copies are just as slow" {
  expect story([takes(400), takes(600)]) == "0 A scan; 400 [0, 1, 2]"
  expect story([takes(600), takes(600)]) == "0 A scan, 500 B scan, 600 B cancel; 600 [0, 1, 2]"
  expect story([takes(800), takes(800), takes(800)])
    == "0 A scan, 500 B scan, 750 C scan, 800 B cancel, 800 C cancel; 800 [0, 1, 2]"
}

test "a hung worker is canceled when a copy answers, or else at nine tenths of its time" {
  expect story([takes(hung), takes(0)]) == "0 A scan, 500 B scan, 500 A cancel; 500 [0, 1, 2]"
  expect story([takes(hung), takes(hung)])
    == "0 A scan, 500 B scan, 900 A cancel, 950 B cancel; 950 [], missing 0 100"
}

test "when one side drops, the other carries on" {
  dropper = Player { delay_ms: hung, drop_ms: 0 }
  expect story([takes(700), dropper]) == "0 A scan, 500 B scan; 700 [0, 1, 2]"
  expect story([takes(hung), dropper, takes(100)])
    == "0 A scan, 500 B scan, 500 C scan, 600 A cancel; 600 [0, 1, 2]"
  expect story([Player { ..dropper, drop_ms: 600 }, takes(200)])
    == "0 A scan, 500 B scan; 700 [0, 1, 2]"
}

test "an answer for half of the keys doesn't beat a slow worker, but is used if that one is hung" {
  (low, high) = (takes(0, span(0, 50)), takes(hung, span(50, 100)))
  expect story([takes(700), low, high])
    == "0 A scan, 500 B scan, 500 C scan, 700 B cancel, 700 C cancel; 700 [0, 1, 2]"
  expect story([takes(hung), low, high])
    == "0 A scan, 500 B scan, 500 C scan, 900 A cancel, 950 C cancel; 950 [0, 1, 2], missing 50 100"
}

test "a copy that was canceled because another answered first is asked again" {
  expect story([Player { delay_ms: 1200, drop_ms: 1250 }, takes(400)], timeout_ms: 2000)
    == "0 A scan, 1000 B scan, 1200 B cancel, 1250 B scan after 0; 1650 [0, 1, 2]"
}

test "a late worker that was beaten is asked again, but only if there's no other" {
  (slow, dropper) = (takes(1100), Player { drop_ms: 10 })
  start = "0 A scan, 1000 B scan, 1000 A cancel"
  expect story([slow, dropper, takes(0)], timeout_ms: 2000)
    == "{start}, 1010 C scan after 0; 1010 [0, 1, 2]"
  expect story([slow, dropper], timeout_ms: 2000)
    == "{start}, 1010 A scan after 0, 1901 A cancel; 1901 [0], missing 0 100"
}

type SmallKey = Int where 0 <= it < 6
type Tenths = Int where 0 <= it < 9
type SmallLimit = Int where 1 <= it <= 7

test "workers that answer within nine tenths of the time give the reply that prompt ones would" (
  drawn: [(SmallKey, SmallKey, Tenths); 5],
  limit: SmallLimit,
) {
  players = drawn.map(((a, b, tenths)) => {
    Player { range: span(min(a, b), max(a, b) + 1), delay_ms: 10 * tenths + 9 }
  })

  stage = play(players, span(0, 6), limit, timeout_ms: 100)
  is_held = List.filled_by(6, key => players.any(player => player.range.has(key)))
  expect stage.keys == [0, 1, 2, 3, 4, 5].filter(key => is_held[key]).first_items(limit)
  for key in 0..6 {
    expect stage.query.merge.missing().any(range => range.has(key)) == not is_held[key]
  }
}
