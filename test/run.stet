// Runs the built relay on real sockets. Its path is in PROGRAM, and a free port is in PORT.
import exec
import net
import settings

fn main() {
  program = Env.get("PROGRAM") else panic("PROGRAM isn't set")
  port = settings.port("PORT") else panic("PORT isn't set")
  command = exec.any_program(program, [
    "--clients",
    "127.0.0.1:{port + 1}",
    "--workers",
    "127.0.0.1:{port}",
  ])
  :started(relay) = exec.start(command, exec.Start { output: :pipe, error: :inherit })
    else panic("the relay didn't start")
  output = Exec.stream(relay, :output) else panic("the relay has no output")
  var printed = ""
  while printed.count("\n") < 2 {
    printed.add((output.next() else panic("the relay didn't start")).utf8_lossy())
  }

  worker = net.connect("127.0.0.1", port)
  worker.add("hold 0 10\n".bytes)
  if (worker.next() else []).utf8_lossy() != "ok\n" { panic("the worker wasn't accepted") }

  if exec.stop(relay, :term, 10s) is not :exited(0) { panic("the relay didn't stop cleanly") }
}
