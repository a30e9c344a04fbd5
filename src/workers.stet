// Handles one worker's connection.
import net
import shared_state { Tx }
import tasks
import server/listener
import ./cover { WorkerId }
import ./hub { Backlog, Hub, Release, Shared, Unanswered }
import ./memory
import ./wire

// A worker that hangs with its connection open would otherwise delay every query that chose it.
const ping_interval = 10s
const max_silence = 30s

const max_lines_per_change = hub.max_scans_per_change

pub const options: listener.Options = listener.Options {
  idle_timeout: max_silence,  // until its first line
  files_per_connection: 0,
  memory_per_connection: 64 << 10,
  limits: tasks.Limits { ..tasks.request_limits, memory: 128 << 20 },
}

// However the connection ends, dropping this takes the worker out of the hub.
unique type Membership { id: WorkerId } cleanup leave(id)

fn leave(id: WorkerId) {
  hub.repeat_until_done((hub, tx) => hub.remove_worker(edit tx, id))
  Log.line("worker {id} left")
}

pub fn handle_connection(edit connection: listener.Connection) {
  connection.mark_idle()
  ranges = wire.parse_hold(connection.read_line(wire.max_worker_line_size))
    else return connection.send("error bad line\n")

  if not memory.has_room_for_worker() { return connection.send("error full\n") }
  id = shared_state.change(Shared, (hub, _) => hub.add_worker(ranges))
    else return connection.send("error full\n")

  connection.send(serve(edit connection, Membership { id }))
}

// Returns the last lines for a worker that broke the protocol. It has left the hub before they're
// sent, since it may never read them.
fn serve(edit connection: listener.Connection, take membership: Membership) -> Text {
  id = membership.id
  Log.line("worker {id} joined")
  connection.send("ok\n")
  connection.flush()

  // The listener's timeout would be extended for as long as the worker's system accepts our pings.
  connection.idle_timeout = forever

  // Writing has a task of its own. Otherwise a worker that writes its records before it reads on
  // could be waiting for the relay while the relay waits for it.
  socket = connection.socket
  with Unanswered = Backlog { worker: id } {
    fault =
      tasks.cancel_when(() => read_replies(edit connection, id), () => write_lines(socket, id))
    Log.line("worker {id} broke the protocol: {fault.description}")
    var answers = ""
    while hub.has_releases_to_check(id) { answers.add(hub.take_release_answers(id)) }
    "{answers}error {fault.description}\n"
  }
}

table Fault | description: Str {
  bad_line  | "bad line"
  unasked   | "row not asked for"
  misplaced | "row out of range or out of order"
}

// Passes the worker's lines on, until the connection ends or the worker breaks the protocol.
fn read_replies(edit connection: listener.Connection, id: WorkerId) -> Fault {
  loop {
    if not stay_for_last_queries(edit connection) { connection.mark_idle() }
    fault = match read_input(edit connection, id) {
      :lines(lines) => pass_on(id, lines)
      :expelled => :misplaced  // Nothing else makes a query expel a worker.
    }

    if fault is some(found) { return found }
  }
}

// A shutdown closes a connection that is marked idle, and the last queries may still need it. So
// during one, this waits for a line as long as any query is open. Returns whether it got one.
fn stay_for_last_queries(edit connection: listener.Connection) -> Bool {
  listener.is_draining()
    and wait_for_line_or(
      edit connection,
      hub.last_query_closed,
      () => not shared_state.read(Shared, hub => hub.has_queries()),
    ) is :line
}

type Input = lines(List<List<u8>>) | expelled

// Waits for the worker's next lines, unless a query expels it first.
fn read_input(edit connection: listener.Connection, id: WorkerId) -> Input {
  woken_by =
    wait_for_line_or(edit connection, hub.worker_withdrawn.derive(id), () => is_expelled(id))
  if woken_by is :condition { return :expelled }

  // A worker that never pauses is never waited for, so it has to be checked here too.
  var lines: List<List<u8>> = [connection.read_line(wire.max_worker_line_size)]
  if is_expelled(id) { return :expelled }

  // A change to the hub costs far more than a line does, so take all that have arrived.
  while lines.size < max_lines_per_change and has_whole_line(connection) {
    lines.push(connection.read_line(wire.max_worker_line_size))
  }

  :lines(lines)
}

// While its connection lasts, only a query can have withdrawn a worker.
fn is_expelled(id: WorkerId) -> Bool { not shared_state.read(Shared, hub => hub.has_worker(id)) }

type WokenBy = line | condition

// Waits until `read_line` needn't, or until the condition is met. It fails once the worker has sent
// no byte for `max_silence`.
fn wait_for_line_or(
  edit connection: listener.Connection,
  key: tasks.Notify,
  condition: concurrent nonblocking fn() -> Bool,
) -> WokenBy {
  // The longest line may be followed by a CR. Beyond that, `read_line` fails without waiting.
  while not has_whole_line(connection)
      and connection.buffered_size() <= wire.max_worker_line_size + 1 {
    match connection.wait_for_more_input_or(key, max_silence, condition) {
      :input => {}
      :condition_met => return :condition
      :timed_out => fail listener.EndReason.idle
    }
  }

  :line
}

fn has_whole_line(connection: listener.Connection) -> Bool { connection.buffered().has('\n') }

// Gives the worker's replies to their queries, and puts its releases in its backlog.
fn pass_on(id: WorkerId, lines: [List<u8>]) -> Fault? {
  is_memory_short = memory.is_short()
  (decided, fault) = shared_state.change(Shared, (hub, tx) => {
    deliver(edit hub, edit tx, id, lines, is_memory_short)
  })

  for release in decided { Unanswered.add(release) }
  fault
}

// Returns the releases among the lines, and stops at the first line that breaks the protocol.
fn deliver(
  edit hub: Hub,
  edit tx: Tx,
  id: WorkerId,
  lines: [List<u8>],
  is_memory_short: Bool,
) -> (List<Release>, Fault?) {
  var decided = List<Release>()
  for line in lines {
    if line == "pong" { continue }
    if wire.parse_reply(line) is some(reply) {
      if not hub.deliver(edit tx, id, reply, is_memory_short) { return (decided, :unasked) }
    } else {
      range = wire.parse_release(line) else return (decided, :bad_line)
      decided.push(hub.decide_release(id, range))
    }
  }

  (decided, none)
}

// Sends the worker's lines as they fall due, and pings, until this is canceled or a write fails.
fn write_lines(socket: net.ConnId, id: WorkerId) {
  // A worker may be minutes behind with its reading. It's the reader that drops a dead one.
  var output = listener.wrap_outgoing(socket, forever)
  var next_ping = Clock.monotonic() + ping_interval
  loop {
    _ = hub.output_pending.derive(id).wait_until(
      next_ping - Clock.monotonic(),
      () => shared_state.read(Shared, hub => hub.has_lines(id)) or hub.has_releases_to_check(id),
    )
    if tasks.is_canceled() { return }

    var lines = shared_state.change(Shared, (hub, _) => hub.take_lines(id))
    if hub.has_releases_to_check(id) { lines.add(hub.take_release_answers(id)) }
    if Clock.monotonic() >= next_ping {
      lines.add("ping\n")
      next_ping = Clock.monotonic() + ping_interval
    }

    output.send(lines) catch reason { return Log.line("couldn't write to worker {id}: {reason}") }
  }
}
