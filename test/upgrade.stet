// Starts the built server on data from before seals were followed, from before TRACE, and from
// when a handover could end before it opened. The program of each time wrote its journal as it ran
// the handover in README.md, so never write before-seals/, before-trace/ or fast-clock/ again.
import io
import net
import settings
import ./harness { Scanner, with_scanners }

const before_seals = embed "before-seals/"
const before_trace = embed "before-trace/"
const fast_clock = embed "fast-clock/"

fn on_old_data<E>(
  port: net.Port,
  old_files: [(Str, [u8])],
  scenario: fn(edit Scanner, edit Scanner) fails E,
) {
  io.make_folders("data")
  for (name, contents) in old_files { io.save("data/{name}", contents) }

  with_scanners(port, scenario)
  io.remove_tree("data")
}

fn main() {
  port = settings.port("PORT") else panic("PORT isn't set")

  // The old handover and replies are as they were, and the next transfer may have any seal.
  on_old_data(port, before_seals, (warehouse, ramp) => {
    times = "2027-01-06T09:27:55.082Z 2027-01-06T09:27:55.084Z"
    scans = "AKE12345BA/S-0042 AKE12345BA/S-0042"
    ramp.expect_reply("STATUS 1", "OK 1 AKE12345BA warehouse ramp transferred {times} {scans}")
    warehouse.expect_reply("OPEN w2 AKE12345BA ramp", "OK 1")

    ramp.expect_reply("SEALS AKE12345BA", "OK 0")
    ramp.expect_reply("CONFIRM r2 1", "OK transferred")
    ramp.expect_reply("OPEN r3 AKE12345BA warehouse", "OK 2")
    ramp.expect_reply("SCAN r4 2 AKE12345BA S-0099", "OK awaiting_scans")
    warehouse.expect_reply("SCAN w4 2 AKE12345BA S-0099", "OK awaiting_confirmation")
    warehouse.expect_reply("CONFIRM w5 2", "OK transferred")
    ramp.expect_reply("SEALS AKE12345BA", "OK 1")
    ramp.expect_page_line("1 S-0099 ramp transfer T 2")
  })

  // The old handover's seal isn't on record, but an entry still names that handover.
  on_old_data(port, before_seals, (warehouse, ramp) => {
    ramp.expect_reply("RESEAL r3 AKE12345BA S-0042 inspected", "OK 1")
    warehouse.expect_reply("SEALS AKE12345BA", "OK 1")
    warehouse.expect_page_line("1 S-0042 ramp inspected T 1")
  })

  // A record that ends before it opens stays as it is, and its container can be handed over again.
  on_old_data(port, fast_clock, (_, ramp) => {
    ramp.expect_reply("OPEN r3 AKE12345BA warehouse", "OK 2")
    ramp.expect_reply("CANCEL r4 1", "ERR ended transferred")

    times = "2027-03-02T09:00:00.416Z 2027-03-01T10:16:01.066Z"
    scans = "AKE12345BA/S-0042 AKE12345BA/S-0042"
    ramp.expect_reply("STATUS 1", "OK 1 AKE12345BA warehouse ramp transferred {times} {scans}")
  })

  // The old handover is found by its seal.
  for old_files in [before_seals, before_trace] {
    on_old_data(port, old_files, (_, ramp) => {
      scans = "AKE12345BA/S-0042 AKE12345BA/S-0042"
      ramp.expect_reply("TRACE S-0042", "OK 1")
      ramp.expect_page_line("1 AKE12345BA warehouse ramp transferred T T {scans}")
    })
  }
}
