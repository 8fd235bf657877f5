// These tests run the real main on a simulated network, disk and clock.
import tasks
import server/scenarios {
  checkpoint, close, power_loss, send_sigterm, set_disk_fault, start, wait, write_bytes,
}
import ./scanners { ask, send, token }

with scenarios

fn with_server(scenario: fn()) {
  scenarios.run(main, settings: ["--listen", "127.0.0.1:8090", scanners.tokens_setting()], scenario)
}

// ## Sessions

test "a token signs a scanner in as its crew, once" {
  with_server(() => {
    expect send("first", "AUTH {token("ramp")}") == "OK ramp"
    expect send("second", "AUTH {token("ramp-spare")}") == "OK ramp"
    expect send("first", "AUTH {token("warehouse")}") == "ERR already_signed_in"
  })
}

test "a scanner that doesn't sign in first is turned away, and its later lines aren't run" {
  with_server(() => {
    for (first_line, expected) in [
      ("AUTH guess", "ERR bad_token\n"),
      ("AUTH", "ERR not_signed_in\n"),
      ("HOLDER AKE1", "ERR not_signed_in\n"),
    ] {
      reply = write_bytes("stranger", "{first_line}\nAUTH {token("ramp")}\nHOLDER AKE1\n", 1s)
      expect reply.bytes() == expected
      expect reply.is_closed()
      close("stranger")
    }
  })
}

test "bad arguments leave the connection open, and an unknown command closes it" {
  with_server(() => {
    reply = write_bytes("a", "AUTH {token("ramp")}\r\nHOLDER ake1\nHELLO\nHOLDER AKE1\n", 1s)
    expect reply.bytes() == "OK ramp\nERR bad_arguments\nERR unknown_command\n"
    expect reply.is_closed()
    expect ask("ramp", "HOLDER {"A".repeat(1_024)}") == "ERR too_long"
  })
}

test "a silent scanner is dropped after ten seconds, or five minutes once it has signed in" {
  with_server(() => {
    expect send("crew", "AUTH {token("ramp")}") == "OK ramp"
    expect not write_bytes("stranger", "", 9s).is_closed()
    expect write_bytes("stranger", "", 2s).is_closed()
    wait(4m)
    expect not write_bytes("crew", "", 1s).is_closed()
    expect write_bytes("crew", "", 1m).is_closed()
  })
}

test "a shutdown doesn't wait for an idle scanner" {
  with_server(() => {
    expect send("a", "AUTH {token("ramp")}") == "OK ramp"
    since = checkpoint()
    send_sigterm()
    expect since.exit_codes() == [0]
    expect checkpoint().at - since.at < 1000
  })
}

test "the server won't start with a crew's name that the protocol can't carry" {
  scenarios.run(main, autostart: false, settings: ["TOKENS=Ramp 2:{token("ramp")}"], () => {
    expect scenarios.run_command("--listen 127.0.0.1:8090").exit_code == 2
  })
}

// ## Custody

test "the crew that registers a container holds it, even after a power failure" {
  with_server(() => {
    expect ask("ramp", "HOLDER AKE1") == "ERR unknown_container"
    expect ask("warehouse", "REGISTER w1 AKE1") == "OK"
    power_loss()
    start([])
    expect ask("ramp", "REGISTER r1 AKE1") == "ERR already_registered"
    expect ask("ramp", "HOLDER AKE1") == "OK warehouse"
  })
}

test "when crews register a container at once, only one gets it" {
  with_server(() => {
    crews = ["warehouse", "ramp", "airline"]
    replies = simulate(only: [], () => tasks.map(crews, crew => ask(crew, "REGISTER 1 AKE1", crew)))
    expect replies.sorted() == ["ERR already_registered", "ERR already_registered", "OK"]
    winner = replies.find("OK") else panic("nobody got it")
    expect ask("ramp", "HOLDER AKE1") == "OK {crews[winner]}"
  })
}

// ## Repeats

test "an ID belongs to one crew and one request" {
  with_server(() => {
    expect ask("ramp", "REGISTER 1 AKE1") == "OK"
    expect ask("ramp-spare", "REGISTER 1 AKE1") == "OK"
    expect ask("ramp", "REGISTER 1 AKE2") == "ERR id_reused"
    expect ask("ramp", "HOLDER AKE2") == "ERR unknown_container"
    expect ask("ramp", "REGISTER 2 AKE1") == "ERR already_registered"
    expect ask("warehouse", "REGISTER 1 AKE2") == "OK"
  })
}

test "a repeat that races its original gets the same reply" {
  with_server(() => {
    replies = simulate(only: [], () => {
      tasks.map(["old", "new"], connection => ask("ramp", "REGISTER 1 AKE1", connection))
    })

    expect replies == ["OK", "OK"]
  })
}

test "a line that's cut off by a dropped connection isn't run" {
  with_server(() => {
    expect send("a", "AUTH {token("ramp")}") == "OK ramp"
    expect write_bytes("a", "REGISTER 1 AKE1", 1s).bytes() == ""
    close("a")
    expect ask("ramp", "REGISTER 1 AKE12") == "OK"
    expect ask("ramp", "HOLDER AKE1") == "ERR unknown_container"
  })
}

test "while the disk is full, repeats and reads are answered, and a new write can be retried" {
  with_server(() => {
    expect ask("ramp", "REGISTER 1 AKE1") == "OK"
    set_disk_fault(:full)
    expect ask("ramp", "REGISTER 2 AKE2") == "ERR try_again"
    expect ask("ramp", "REGISTER 1 AKE1") == "OK"
    expect ask("ramp", "HOLDER AKE2") == "ERR unknown_container"

    set_disk_fault(:ok)
    wait(1m)
    expect ask("ramp", "REGISTER 2 AKE2") == "OK"
  })
}
