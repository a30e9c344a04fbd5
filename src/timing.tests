// Runs a query against workers that take set times, on a clock that ticks in milliseconds. Every
// key has a record, whose score is 1000 less the key.
import ./cover { Holding, WorkerId }
import ./keys { Key, Range, span }
import ./query { Command, Event, Query, Scan, ends, gives }

// A worker takes `delay_ms` before the first batch of each scan.
data Player { range: Range = span(0, 100), delay_ms: Int = 0 }

data Stream { scan: Scan, next: Key, credit: Int, start_ms: Int }

data Stage {
  query: Query,
  players: List<Player>,  // by their ids
  now_ms: Int = 0,
  streams: List<Stream> = [],
  keys: List<Key> = [],  // of the reply
}

// Returns what the workers send at this tick.
fn Stage.listen(edit self) -> List<Event> {
  var events = List<Event>(), open = List<Stream>()
  for each in replace(edit @streams, []) {
    Scan { slice, worker, range, .. } = each.scan
    var stream = each
    while @now_ms >= stream.start_ms and stream.credit > 0 and stream.next < range.to {
      events.push(gives(slice, worker, stream.next, 1000 - stream.next))
      stream.next += 1
      stream.credit -= 1
    }

    has_ended = @now_ms >= stream.start_ms and stream.next >= range.to
    if has_ended { events.push(ends(slice, worker)) } else { open.push(stream) }
  }

  @streams = open
  events
}

fn Stage.obey(edit self, command: Command) {
  match command {
    :scan(scan) => @streams.push(Stream {
      scan,
      next: max(scan.range.from, scan.after.map(rank => rank.key + 1) else 0),
      credit: scan.count,
      start_ms: @now_ms + @players[scan.worker].delay_ms,
    })
    :more(slice, count) => for edit stream in @streams {
      if stream.scan.slice == slice { stream.credit += count }
    }
    :cancel(slice) => @streams.retain(stream => stream.scan.slice != slice)
    :expel(_) => panic("an honest worker was expelled")
  }
}

fn play(
  players: [Player],
  range: Range = span(0, 100),
  limit: Size = 3,
  timeout_ms: Int = 1000,
) -> Stage {
  var stage = Stage { query: Query.new(range, limit), players: copy players }, alarm = 0s
  while not stage.query.merge.is_done() {
    events = stage.listen()
    now = Duration.from_ms(stage.now_ms)
    if events.is_empty() and now < alarm {
      stage.now_ms += 1
      continue
    }

    holdings = List.filled_by(players.size, worker => {
      Holding { worker, range: players[worker].range, load: worker }
    })

    time_left = Duration.from_ms(timeout_ms) - now
    step = stage.query.step(events, time_left, _ => copy holdings)
    stage.keys.extend(step.records.map(record => record.rank.key))
    for command in step.commands { stage.obey(command) }
    alarm = now + stage.query.longest_wait(time_left)
  }

  stage
}

type SmallKey = Int where 0 <= it < 6
type Tenths = Int where 0 <= it < 9
type SmallLimit = Int where 1 <= it <= 7

test "workers that answer within nine tenths of the time give the reply that prompt ones would" (
  drawn: [(SmallKey, SmallKey, Tenths); 5],
  limit: SmallLimit,
) {
  players = drawn.map(((a, b, tenths)) => {
    Player { range: span(min(a, b), max(a, b) + 1), delay_ms: 10 * tenths + 9 }
  })

  stage = play(players, span(0, 6), limit, timeout_ms: 100)
  is_held = List.filled_by(6, key => players.any(player => player.range.has(key)))
  expect stage.keys == [0, 1, 2, 3, 4, 5].filter(key => is_held[key]).first_items(limit)
  for key in 0..6 {
    expect stage.query.merge.missing().any(range => range.has(key)) == not is_held[key]
  }
}
