// relay --clients HOST:PORT --workers HOST:PORT
//
// Spreads each range query over the workers that hold its keys, and merges their replies.

must be proved

import cli
import net
import tasks
import server/listener
import ./clients
import ./hub { Shared }
import ./workers

data Options is cli.Cli {
  clients: net.Address,  // where clients connect
  workers: net.Address,  // where workers connect
}

// The exit code is 2 for a bad option, and 1 for any other failure.
fn main() {
  options = cli.read<Options>("relay")
  with Shared = hub.new() {
    _ = tasks.all(() => serve_workers(options.workers), () => serve_clients(options.clients))
  }
}

fn serve_workers(address: net.Address) {
  has_listened = listener.serve(
    address.host,
    address.port,
    workers.options,
    port => Console.line("listening for workers on {address.line_with_port(port)}"),
    connection => workers.handle_connection(edit connection),
    send_goodbye,
  )
  if not has_listened { tasks.quit(1) }
}

fn serve_clients(address: net.Address) {
  has_listened = listener.serve(
    address.host,
    address.port,
    clients.options,
    port => Console.line("listening for clients on {address.line_with_port(port)}"),
    connection => clients.handle_connection(edit connection),
    send_goodbye,
  )
  if not has_listened { tasks.quit(1) }
}

// The listener calls this when a connection ends, unless its handler returned normally.
fn send_goodbye(socket: net.Conn, reason: listener.EndReason) {
  match reason {
    :full => _ = Net.write(socket, "error full\n")
    :too_long => _ = Net.write(socket, "error line too long\n")
    :draining | :idle | :stopped(_) | :closed | :aborted => {}
  }
}
