// Starts the built relay, whose path is in PROGRAM.
import exec
import net
import ./peers { Ports }

// Runs `test_case` against a relay of its own, and expects that to stop cleanly afterwards.
// `memory` is for STET_MEMORY.
pub fn run<E>(name: Str, memory: Setting?, test_case: fn(Ports) fails E) {
  program = Env.get("PROGRAM") else panic("PROGRAM isn't set")
  command = exec.any_program(program, ["--clients", "127.0.0.1:0", "--workers", "127.0.0.1:0"])
  var settings = List<exec.EnvVar>()
  if memory is some(value) { settings.push(exec.EnvVar { name: "STET_MEMORY", value }) }
  :started(relay) =
    exec.start(command, exec.Start { output: :pipe, settings }) else panic("the relay didn't start")
  output = Exec.stream(relay, :output) else panic("the relay has no output")
  var printed = ""
  while printed.count("\n") < 2 {
    printed.add((output.next() else panic("the relay didn't start")).utf8_lossy())
  }

  start = Clock.monotonic()
  test_case(Ports { clients: port_for("clients", printed), workers: port_for("workers", printed) })
  Log.line("{name}: {Clock.monotonic() - start}")
  if exec.stop(relay, :term, 10s) is not :exited(0) { panic("the relay didn't stop cleanly") }
}

fn port_for(side: Str, printed: Str) -> net.Port {
  line = printed.lines().first_where(each => each.contains(side)) else panic("no port for {side}")
  net.Port(line.cut_last(':').1?.to_int() else panic("no port in {line}"))
}
