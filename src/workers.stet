// Handles one worker's connection.
import shared_state
import server/listener
import ./cover { WorkerId }
import ./hub { Shared }
import ./keys
import ./wire

pub const options: listener.Options = listener.Options { files_per_connection: 0 }

// However the connection ends, dropping this takes the worker out of the hub.
unique type Membership { id: WorkerId } cleanup leave(id)

fn leave(id: WorkerId) {
  shared_state.change(Shared, (hub, tx) => hub.remove_worker(edit tx, id))
  Log.line("worker {id} left")
}

pub fn handle_connection(edit connection: listener.Connection) {
  connection.mark_idle()
  announced = wire.parse_hold(connection.read_line(wire.max_worker_line_size))
    else return connection.send("error bad line\n")

  ranges = keys.coalesce(announced)
  id = shared_state.change(Shared, (hub, _) => hub.add_worker(ranges))
    else return connection.send("error full\n")

  membership = Membership { id }
  Log.line("worker {membership.id} joined, with {ranges.size} ranges")
  connection.send("ok\n")

  connection.mark_idle()
  _ = connection.read_line(wire.max_worker_line_size)
  connection.send("error bad line\n")
}
