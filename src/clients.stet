// Handles one client's connection, a query or a page at a time.
import shared_state
import tasks
import server/listener
import ./cursor
import ./hub { QueryId, Shared }
import ./memory
import ./query { Event, Query, Step }
import ./wire { Request }

// A shutdown doesn't wake a waiting query, so it has to look. Together these fit in the two seconds
// that the listener allows, so that the client still gets the end of its reply.
const shutdown_check_interval = 250ms
const time_after_shutdown = 1s

pub const options: listener.Options = listener.Options {
  files_per_connection: 0,
  limits: tasks.Limits { ..tasks.request_limits, memory: 512 << 20 },
}

// However a query ends, dropping this cancels its scans.
unique type Ticket { id: QueryId } cleanup close_query(id)

fn close_query(id: QueryId) {
  hub.repeat_until_done((hub, tx) => hub.close_query(edit tx, id))
}

// When a connection's queries have to end, once a shutdown has begun.
type Cutoff { time: MonotonicTime? = none }

fn Cutoff.check(edit self) -> MonotonicTime? {
  if @time is none and listener.is_draining() { @time = Clock.monotonic() + time_after_shutdown }
  @time
}

pub fn handle_connection(edit connection: listener.Connection) {
  var cutoff = Cutoff {}, ticket: Ticket? = none
  loop {
    connection.mark_idle()

    // A bad line closes the connection, since the client may be speaking some other protocol.
    request = wire.parse_request(read_request_line(edit connection))
      else return connection.send("error bad line\n")
    query = new_query(request) else return connection.send("error bad cursor\n")

    if memory.is_short() { return connection.send("error full\n") }
    id = shared_state.change(Shared, (hub, _) => hub.open_query(request.question))
    ticket = Ticket { id }
    answer(edit connection, id, request, query, edit cutoff)

    // At a shutdown the workers leave once no query is open, so this one stays open until the next
    // one is. The read doesn't then wait for one that has yet to be sent.
    if not listener.is_draining() { ticket = none }
  }
}

// Only a page's line has room for a cursor.
fn read_request_line(edit connection: listener.Connection) -> List<u8> {
  connection.read_line(wire.max_client_line_size) catch :too_long {
    if not connection.buffered().starts_with("page ") { fail listener.EndReason.too_long }
    connection.read_line(wire.max_page_line_size)
  }
}

// Returns none for a bad cursor.
fn new_query(request: Request) -> Query? {
  word = request.cursor else return Query.new(request.range, request.limit)
  Query.resume(try cursor.read(word, request.range, request.question), request.limit)
}

fn answer(
  edit connection: listener.Connection,
  id: QueryId,
  request: Request,
  take query: Query,
  edit cutoff: Cutoff,
) {
  var deadline = Clock.monotonic() + request.timeout
  loop {
    if cutoff.check() is some(time) and time < deadline {
      query.shorten(deadline - time, time - Clock.monotonic())
      deadline = time
    }

    events = shared_state.change(Shared, (hub, _) => hub.take_events(id))
    must_end = shared_state.read(Shared, hub => hub.is_cut_short(id))
    time_left = if must_end { 0s } else { deadline - Clock.monotonic() }

    // Nothing may wait between a step and its commands, or a worker could release their keys.
    step = take_step(edit query, events, time_left)
    for commands in step.commands.chunks(hub.max_scans_per_change) {
      is_memory_short = memory.is_short()
      shared_state.change(Shared, (hub, tx) => {
        for command in commands { hub.carry_out(edit tx, id, command, is_memory_short) }
      })
    }

    connection.send(wire.row_lines(step.records))
    if query.merge.is_done() { break }
    connection.flush()

    // A client that has closed its sending side may still be reading, so that isn't an end.
    _ = connection.wait_for(
      hub.event_queued.derive(id),
      min(query.longest_wait(deadline - Clock.monotonic()), shutdown_check_interval),
      () => shared_state.read(Shared, hub => hub.has_events(id) or hub.is_cut_short(id)),
    )
  }

  next = if request.cursor is none { "" } else { wire.next_line(request, query.merge.rest()) }
  count = request.limit - query.merge.room()
  connection.send(wire.ending_lines(query.merge.missing(), count, next))
  connection.flush()
}

// The step's claims only cover a function that uses no port, so it gets a copy of the roster. That
// has to be dropped before the next change to the hub, which would otherwise copy every worker.
fn take_step(edit query: Query, take events: List<Event>, time_left: Duration) -> Step {
  roster = shared_state.read(Shared, hub => hub.roster())
  query.step(events, time_left, range => roster.holdings_in(range))
}
