// Runs README.md's first handover against the built server, and expects the replies that it shows.
import exec
import settings
import ./harness { commands_under, start_server, tokens }

fn main() {
  port = settings.port("PORT") else panic("PORT isn't set")
  if not commands_under("Starting the server").contains("export TOKENS={tokens.value}\n") {
    panic("README.md starts the server with other tokens")
  }

  server = start_server(port)
  commands = commands_under("Handing a container over").replace("/7400", "/{port}")
  shown = commands.lines().filter_map(line => line.cut_text(" # ").1)
  printed = exec.run(exec.any_program("bash", ["-c", commands]), timeout: 60s).output_if_ok()
    else panic("the example failed")
  if printed.utf8_lossy().lines() != shown { panic("the example printed {printed.utf8_lossy()}") }
  if exec.stop(server, :term, 10s) is not :exited(0) { panic("the server didn't stop cleanly") }
}
