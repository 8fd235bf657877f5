// Tries starts that have to be refused, beside a built server that has to carry on.
import exec
import io
import settings
import ./harness { server_command, tokens, with_scanners }

fn expect_exit(command: exec.Command, variables: [exec.EnvVar], expected: Int) {
  code = exec.run(command, exec.Start { settings: [tokens] + variables }, timeout: 60s).code()
  if code != expected { panic("a start didn't exit with code {expected}") }
}

fn main() {
  port = settings.port("PORT") else panic("PORT isn't set")
  with_scanners(port, (warehouse, ramp) => {
    warehouse.expect_reply("REGISTER w1 AKE1", "OK")
    warehouse.expect_reply("OPEN w2 AKE1 ramp", "OK 1")

    // The first server has the saved data open.
    expect_exit(server_command(port + 1), [], 3)

    folder = exec.EnvVar { name: "DATA", value: "missing" }
    must_be_there = exec.EnvVar { name: "DATA_THERE", value: "1" }
    expect_exit(server_command(port + 1), [folder, must_be_there], 2)
    if io.exists("missing") { panic("a start that was refused made its folder") }

    expect_exit(server_command(port + 1, ["--writes-per-hour", "0"]), [], 2)
    ramp.expect_reply("HOLDER AKE1", "OK warehouse 1")
  })
}
