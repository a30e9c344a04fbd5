// Which worker has each slice, when its answer is due, and how much it's asked for.
part of query

const max_batch = 1024

// The open scans' batches share this many records, but each gets at least one.
const max_buffered = 8192

// How much time the query has left when a request is late, and when it's overdue and is canceled.
// That last tenth is for the other slices, which can't be merged while this one is silent.
data Schedule { late_at: Duration, overdue_at: Duration }

fn Schedule.new(time_left: Duration) -> Schedule {
  Schedule { late_at: time_left / 2, overdue_at: time_left / 10 }
}

// Where one slice's records are coming from. src/history.stet says why `tried` doesn't have every
// worker that was lost.
type Source {
  worker: WorkerId? = none,
  tried: List<WorkerId> = [],  // it, and those who had these keys before it and were lost
  batch: Int = 0,              // the size of the latest request to `worker`, or 0 before the first
  owed: Int = 0,               // how much of that has yet to come
  schedule: Schedule = Schedule(0s),
  race: Race = Race {},
}

// The time left when something next has to be done about this source's silence.
fn Source.alarm(self) -> Duration {
  if @race.showing is :silent and not @race.has_sought_backups {
    @schedule.late_at
  } else {
    @schedule.overdue_at
  }
}

// The batches are shared among the open scans, but a late worker leaves its share to its backups.
fn Source.has_share(self) -> Bool {
  @worker is not none and not @race.has_closed_scan and @race.backups.is_empty()
}

// Counting the shares for each batch would take time for every slice, so the query keeps the count.
// Any change that could affect it is made through this, and a claim on `Query` checks that.
fn Source.change(edit self, edit share_count: Int, change: fn(edit Source)) {
  share_count -= Int(@has_share())
  change(edit self)
  share_count += Int(@has_share())
}

// Starts afresh with a worker. `lost` are those who had the keys before it.
fn Source.hand_to(edit self, edit share_count: Int, worker: WorkerId, lost: [WorkerId]) {
  @change(edit share_count, source => source = Source { worker, tried: lost + [worker] })
}

fn Source.drop_worker(edit self, edit share_count: Int) {
  @change(edit share_count, source => source.worker = none)
}

// Returns the backups that it had.
fn Source.replace_backups(edit self, edit share_count: Int, take backups: List<Int>) -> List<Int> {
  var others = backups
  @change(edit share_count, source => swap(edit source.race.backups, edit others))
  others
}

// A slice starts with an even share of the reply's room, and doubles that each time it runs out. So
// a slice of low scores costs little, and one of high scores takes few round trips.
fn batch_size(previous: Int, room: Int, share_count: Int) -> Int {
  require previous >= 0, room >= 1, share_count >= 1
  claim 1 <= result <= room

  wanted = if previous == 0 { room.ceil_div(share_count) } else { min(2 * previous, room) }
  min(wanted, (max_buffered / share_count).clamp(1, max_batch))
}
