// The command line.
import server/scenarios { run_command }
import ../main { with_relay }

with scenarios

test "the relay exits with 2 if it lacks an address, and with 1 if a port is in use" {
  with_relay(() => {
    expect run_command("--clients 127.0.0.1:7100").exit_code == 2
    expect run_command("--clients 127.0.0.1:8090 --workers 127.0.0.1:7101").exit_code == 1
    expect run_command("--clients 127.0.0.1:7100 --workers 127.0.0.1:7001").exit_code == 1
  })
}
