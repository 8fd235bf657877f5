// Backs up the built server's saved data and restores it, by the very commands in README.md.
import exec
import io
import settings
import ./harness { commands_under, with_scanners }

// Runs the commands under that heading, and returns whether they succeeded.
fn run_steps(heading: Str) -> Bool {
  commands = commands_under(heading)
  exec.run(exec.any_program("sh", ["-c", commands]), exec.Start { error: :inherit }).code() == 0
}

fn main() {
  port = settings.port("PORT") else panic("PORT isn't set")
  with_scanners(port, (warehouse, ramp) => {
    warehouse.expect_reply("REGISTER w1 AKE12345BA", "OK")
    warehouse.expect_reply("OPEN w2 AKE12345BA ramp", "OK 1")
    warehouse.expect_reply("SCAN w3 1 AKE12345BA S-0042", "OK awaiting_scans")
    ramp.expect_reply("SCAN r1 1 AKE12345BA S-0042", "OK awaiting_confirmation")
    ramp.expect_reply("CONFIRM r2 1", "OK transferred")
  })

  if not run_steps("Backing up") { panic("the backup failed") }
  with_scanners(port, (_, ramp) => ramp.expect_reply("OPEN r3 AKE12345BA warehouse", "OK 2"))

  // A backup that's cut short is refused, and the saved data is left alone.
  whole = io.read("backup.tgz")
  io.save("backup.tgz", whole[..whole.size - 1])
  if run_steps("Restoring") { panic("part of a backup was restored") }
  with_scanners(port, (_, ramp) => ramp.expect_reply("HOLDER AKE12345BA", "OK ramp 2"))
  io.save("backup.tgz", whole)

  for is_data_lost in [false, true] {
    if is_data_lost { io.remove_tree("data") }
    if not run_steps("Restoring") { panic("the restore failed") }
    with_scanners(port, (_, ramp) => {
      ramp.expect_reply("HOLDER AKE12345BA", "OK ramp -")
      ramp.expect_reply("CONFIRM r2 1", "OK transferred")
      ramp.expect_reply("STATUS 2", "ERR unknown_handover")

      // Later ids are forgotten, and later numbers are used again.
      ramp.expect_reply("RESEAL r3 AKE12345BA S-{is_data_lost} inspected", "OK 2")
      ramp.expect_reply("OPEN r4 AKE12345BA warehouse", "OK 2")
    })
  }
}
