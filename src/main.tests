// These tests run the real main on a simulated network, disk and clock.
import server/scenarios { checkpoint, close, power_loss, send_sigterm, start, wait, write_bytes }
import ./scanners { ask, send, token }

with scenarios

fn with_server(scenario: fn()) {
  scenarios.run(main, settings: ["--listen", "127.0.0.1:8090", scanners.tokens_setting()], scenario)
}

// ## Sessions

test "a token signs a scanner in as its crew, once" {
  with_server(() => {
    expect send("first", "AUTH {token("ramp")}") == "OK ramp"
    expect send("second", "AUTH {token("ramp-spare")}") == "OK ramp"
    expect send("first", "AUTH {token("warehouse")}") == "ERR already_signed_in"
  })
}

test "a scanner that doesn't sign in first is turned away, and its later lines aren't run" {
  with_server(() => {
    for (first_line, expected) in [
      ("AUTH guess", "ERR bad_token\n"),
      ("AUTH", "ERR not_signed_in\n"),
      ("HOLDER AKE1", "ERR not_signed_in\n"),
    ] {
      reply = write_bytes("stranger", "{first_line}\nAUTH {token("ramp")}\nHOLDER AKE1\n", 1s)
      expect reply.bytes() == expected
      expect reply.is_closed()
      close("stranger")
    }
  })
}

test "bad arguments leave the connection open, and an unknown command closes it" {
  with_server(() => {
    reply = write_bytes("a", "AUTH {token("ramp")}\r\nHOLDER ake1\nHELLO\nHOLDER AKE1\n", 1s)
    expect reply.bytes() == "OK ramp\nERR bad_arguments\nERR unknown_command\n"
    expect reply.is_closed()
    expect ask("ramp", "HOLDER {"A".repeat(1_024)}") == "ERR too_long"
  })
}

test "a silent scanner is dropped after ten seconds, or five minutes once it has signed in" {
  with_server(() => {
    expect send("crew", "AUTH {token("ramp")}") == "OK ramp"
    expect not write_bytes("stranger", "", 9s).is_closed()
    expect write_bytes("stranger", "", 2s).is_closed()
    wait(4m)
    expect not write_bytes("crew", "", 1s).is_closed()
    expect write_bytes("crew", "", 1m).is_closed()
  })
}

test "a shutdown doesn't wait for an idle scanner" {
  with_server(() => {
    expect send("a", "AUTH {token("ramp")}") == "OK ramp"
    since = checkpoint()
    send_sigterm()
    expect since.exit_codes() == [0]
    expect checkpoint().at - since.at < 1000
  })
}

test "the server won't start with a crew's name that the protocol can't carry" {
  scenarios.run(main, autostart: false, settings: ["TOKENS=Ramp 2:{token("ramp")}"], () => {
    expect scenarios.run_command("--listen 127.0.0.1:8090").exit_code == 2
  })
}

// ## Custody

test "the crew that registers a container holds it, even after a power failure" {
  with_server(() => {
    expect ask("ramp", "HOLDER AKE1") == "ERR unknown_container"
    expect ask("warehouse", "REGISTER AKE1") == "OK"
    power_loss()
    start([])
    expect ask("ramp", "REGISTER AKE1") == "ERR already_registered"
    expect ask("ramp", "HOLDER AKE1") == "OK warehouse"
  })
}
