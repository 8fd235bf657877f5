// Signing in, and how a connection is read and closed.
import random
import server/scenarios { checkpoint, close, send_sigterm, start, wait, write_bytes }
import ./scanners {
  ask, expect_replies, open_and_scan, open_handover, send, send_backlog, token, tokens_setting,
}
import ./server { with_server }

with scenarios

test "a token signs a scanner in as its crew, once" {
  with_server(() => {
    expect send("first", "AUTH {token("ramp")}") == "OK ramp"
    expect send("second", "AUTH {token("ramp-spare")}") == "OK ramp"
    expect send("first", "AUTH {token("warehouse")}") == "ERR already_signed_in"
  })
}

test "a scanner that doesn't sign in first is turned away, and its later lines aren't run" {
  with_server(() => {
    for (first_line, expected) in [
      ("AUTH guess", "ERR bad_token\n"),
      ("AUTH", "ERR not_signed_in\n"),
      ("HOLDER AKE1", "ERR not_signed_in\n"),
    ] {
      reply = write_bytes("stranger", "{first_line}\nAUTH {token("ramp")}\nHOLDER AKE1\n", 1s)
      expect reply.bytes() == expected
      expect reply.is_closed()
      close("stranger")
    }
  })
}

test "a revoked token is refused after a restart, and the crew's other scanner carries on" {
  with_server(() => {
    open_and_scan()
    start(["TOKENS=warehouse:{token("warehouse")},ramp:{token("ramp-spare")}"])
    expect send("lost", "AUTH {token("ramp")}") == "ERR bad_token"
    expect ask("ramp-spare", "SCAN scan 1 AKE1 S1") == "OK awaiting_confirmation"
    expect ask("ramp-spare", "CONFIRM confirm 1") == "OK transferred"
    expect ask("ramp-spare", "OPEN onward AKE1 airline") == "ERR unknown_crew"
  })
}

test "a crew that loses its tokens keeps its containers, its scans and its replies" {
  with_server(() => {
    open_handover()
    expect ask("warehouse", "REGISTER register-2 AKE2") == "OK"
    expect ask("warehouse", "SCAN scan 1 AKE1 S1") == "OK awaiting_scans"

    start(["TOKENS=ramp:{token("ramp")}"])
    expect_replies([
      ("ramp", "SCAN scan 1 AKE1 S1", "OK awaiting_confirmation"),
      ("ramp", "CONFIRM confirm 1", "OK transferred"),
      ("ramp", "HOLDER AKE2", "OK warehouse -"),
      ("ramp", "OPEN back AKE1 warehouse", "ERR unknown_crew"),
    ])

    start([tokens_setting()])
    expect_replies([
      ("warehouse", "SCAN scan 1 AKE1 S1", "OK awaiting_scans"),
      ("ramp", "OPEN back AKE1 warehouse", "ERR unknown_crew"),
      ("ramp", "OPEN again AKE1 warehouse", "OK 2"),
    ])
  })
}

test "bad arguments leave the connection open, and an unknown command closes it" {
  with_server(() => {
    reply = write_bytes("a", "AUTH {token("ramp")}\r\nHOLDER ake1\nHELLO\nHOLDER AKE1\n", 1s)
    expect reply.bytes() == "OK ramp\nERR bad_arguments\nERR unknown_command\n"
    expect reply.is_closed()
    expect ask("ramp", "HOLDER {"A".repeat(1_024)}") == "ERR too_long"
  })
}

test "a line may have 1,024 bytes, and a longer one closes the connection" {
  with_server(() => {
    expect ask("ramp", "REGISTER register AKE1") == "OK"
    expect send_backlog("ramp", ["HOLDER AKE1".pad_end(1_024)]) == ["OK ramp -"]
    expect send_backlog("ramp", ["HOLDER AKE1".pad_end(1_025)]) == ["ERR too_long", "closed"]
  })
}

test "an empty line closes the connection, and the lines after it aren't run" {
  with_server(() => {
    expect send_backlog("ramp", ["REGISTER 1 AKE1", "", "REGISTER 2 AKE2"])
      == ["OK", "ERR unknown_command", "closed"]
    expect ask("ramp", "HOLDER AKE2") == "ERR unknown_container"
  })
}

test "a line that's cut off by a dropped connection isn't run" {
  with_server(() => {
    expect send("a", "AUTH {token("ramp")}") == "OK ramp"
    expect write_bytes("a", "REGISTER 1 AKE1", 1s).bytes() == ""
    close("a")
    expect ask("ramp", "REGISTER 1 AKE12") == "OK"
    expect ask("ramp", "HOLDER AKE1") == "ERR unknown_container"
  })
}

test "a silent scanner is dropped after ten seconds, or five minutes once it has signed in" {
  with_server(() => {
    expect send("crew", "AUTH {token("ramp")}") == "OK ramp"
    expect not write_bytes("stranger", "", 9s).is_closed()
    expect write_bytes("stranger", "", 2s).is_closed()
    wait(4m)
    expect not write_bytes("crew", "", 1s).is_closed()
    expect write_bytes("crew", "", 1m).is_closed()
  })
}

test "a stranger can't outstay the ten seconds by sending its first line slowly" {
  with_server(() => {
    expect not write_bytes("stranger", "AU", 6s).is_closed()
    expect write_bytes("stranger", "TH", 6s).is_closed()
  })
}

test "a sign-in counts only if all of it arrives in ten seconds, however it's split" (seed: u32) {
  with_server(() => {
    var rng = random.new(seed), waited = 0s

    // No sum of these pauses is within a second of the limit.
    for piece in ["", "AU", "TH ", token("ramp")] {
      pause = [10ms, 4s, 8s][rng.below(3)]
      waited += pause
      reply = write_bytes("slow", piece, pause)
      expect reply.bytes() == ""
      expect reply.is_closed() == (waited > 10s)
      if reply.is_closed() { return }
    }

    expect send("slow", "") == "OK ramp"

    // The limit ends with the sign-in.
    wait(20s)
    expect send("slow", "HOLDER AKE1") == "ERR unknown_container"
  })
}

test "a shutdown doesn't wait for an idle scanner" {
  with_server(() => {
    expect send("a", "AUTH {token("ramp")}") == "OK ramp"
    since = checkpoint()
    send_sigterm()
    expect since.exit_codes() == [0]
    expect checkpoint().at - since.at < 1000
  })
}
