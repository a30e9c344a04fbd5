// Handles one client's connection, a query or a page at a time.
import shared_state
import tasks
import server/listener
import ./cursor
import ./hub { QueryId, Shared }
import ./memory
import ./merge { Merge }
import ./query { Command, Event, Query, Step }
import ./record { Record }
import ./wire { Request }

// A shutdown doesn't wake a waiting query, so it has to look. Together these fit in the two seconds
// that the listener allows, so that the client still gets the end of its reply.
const shutdown_check_interval = 250ms
const time_after_shutdown = 1s

pub const options: listener.Options = listener.Options {
  files_per_connection: 0,
  limits: tasks.Limits { ..tasks.request_limits, memory: 512 << 20 },
}

// However a query ends, dropping this cancels its scans.
unique type Ticket { id: QueryId } cleanup close_query(id)

fn close_query(id: QueryId) {
  hub.repeat_until_done((hub, tx) => hub.close_query(edit tx, id))
}

// When a connection's queries have to end, once a shutdown has begun.
type Cutoff { time: MonotonicTime? = none }

// Returns the query's deadline, which a shutdown may have brought forward.
fn Cutoff.apply(edit self, edit query: Query, deadline: MonotonicTime) -> MonotonicTime {
  if @time is none and listener.is_draining() { @time = Clock.monotonic() + time_after_shutdown }
  time = @time else return deadline
  if time < deadline { query.shorten(deadline - time, time - Clock.monotonic()) }
  min(time, deadline)
}

pub fn handle_connection(edit connection: listener.Connection) {
  var cutoff = Cutoff {}, ticket: Ticket? = none
  loop {
    connection.mark_idle()

    // A bad line closes the connection, since the client may be speaking some other protocol.
    request = wire.parse_request(read_request_line(edit connection))
      else return connection.send("error bad line\n")
    query = new_query(request) else return connection.send("error bad cursor\n")

    if memory.is_short() { return connection.send("error full\n") }
    id = shared_state.change(Shared, (hub, _) => hub.open_query(request.question))
    ticket = Ticket { id }
    answer(edit connection, id, request, query, edit cutoff)

    // At a shutdown the workers leave once no query is open, so this one stays open until the next
    // one is. The read doesn't then wait for one that has yet to be sent.
    if not listener.is_draining() { ticket = none }
  }
}

// Only a page's line has room for a cursor.
fn read_request_line(edit connection: listener.Connection) -> List<u8> {
  connection.read_line(wire.max_client_line_size) catch :too_long {
    if not connection.buffered().starts_with("page ") { fail listener.EndReason.too_long }
    connection.read_line(wire.max_page_line_size)
  }
}

// Returns none for a bad cursor.
fn new_query(request: Request) -> Query? {
  word = request.cursor else return Query.new(request.range, request.limit)
  Query.resume(try cursor.read(word, request.range, request.question), request.limit)
}

fn answer(
  edit connection: listener.Connection,
  id: QueryId,
  request: Request,
  take query: Query,
  edit cutoff: Cutoff,
) {
  var deadline = Clock.monotonic() + request.timeout
  loop {
    deadline = cutoff.apply(edit query, deadline)
    records = advance(id, edit query, deadline)
    connection.send(wire.row_lines(records))
    if query.merge.is_done() { break }
    connection.flush()
    wait_for_events(edit connection, id, query.longest_wait(deadline - Clock.monotonic()))
  }

  connection.send(ending(request, query.merge))
  connection.flush()
}

// Gives the query its events and carries out its commands. Returns the records to send.
fn advance(id: QueryId, edit query: Query, deadline: MonotonicTime) -> List<Record> {
  events = shared_state.change(Shared, (hub, _) => hub.take_events(id))

  // Nothing may wait between a step and its commands, or a worker could release their keys.
  Step { records, commands } = take_step(edit query, events, time_left_for(id, deadline))
  carry_out(id, commands)
  records
}

// A query that was cut short for lack of memory ends as if its time were up.
fn time_left_for(id: QueryId, deadline: MonotonicTime) -> Duration {
  is_cut_short = shared_state.read(Shared, hub => hub.is_cut_short(id))
  if is_cut_short { 0s } else { deadline - Clock.monotonic() }
}

// The step's claims only cover a function that uses no port, so it gets a copy of the roster. That
// has to be dropped before the next change to the hub, which would otherwise copy every worker.
fn take_step(edit query: Query, take events: List<Event>, time_left: Duration) -> Step {
  roster = shared_state.read(Shared, hub => hub.roster())
  query.step(events, time_left, range => roster.holdings_in(range))
}

fn carry_out(id: QueryId, commands: [Command]) {
  for some_commands in commands.chunks(hub.max_scans_per_change) {
    is_memory_short = memory.is_short()
    shared_state.change(Shared, (hub, tx) => {
      for command in some_commands { hub.carry_out(edit tx, id, command, is_memory_short) }
    })
  }
}

// A client that has closed its sending side may still be reading, so that doesn't end the query.
fn wait_for_events(edit connection: listener.Connection, id: QueryId, longest: Duration) {
  _ = connection.wait_for(
    hub.event_queued.derive(id),
    min(longest, shutdown_check_interval),
    () => shared_state.read(Shared, hub => hub.has_events(id) or hub.is_cut_short(id)),
  )
}

// The lines that follow a reply's rows.
fn ending(request: Request, merge: Merge) -> Text {
  proved require merge.is_done()

  next = if request.cursor is none { "" } else { wire.cursor_line(request, merge.rest()) }
  wire.ending_lines(merge.missing(), request.limit - merge.room(), next)
}
