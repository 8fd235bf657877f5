// Helpers that start the real main on a simulated network, disk and clock.
import server/scenarios { HostProcess, start, start_command }
import ../main
import ./scanners { tokens_setting }

const address = "127.0.0.1:8090"

// The server starts with no saved data, and with the default for each flag.
pub fn with_server(scene: fn()) {
  scenarios.run(main.main, settings: ["--listen", address, tokens_setting()], scene)
}

// Stops the server, and starts it with just these flags. A later `start([])` keeps them.
pub fn restart_with(flags: [Text]) { start(["--listen", address] + flags) }

// Nothing runs until the scene calls `try_to_start`. `tokens` is the whole setting, "TOKENS=…".
pub fn without_server(tokens: Str, scene: fn()) {
  scenarios.run(main.main, autostart: false, settings: [tokens], scene)
}

// Returns at once, whether or not the server is going to listen.
pub fn try_to_start(flags: Str = "") -> HostProcess { start_command("--listen {address} {flags}") }
