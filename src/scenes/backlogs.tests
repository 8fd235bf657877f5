// Lines that a scanner sends together. quota.tests has the backlogs that use up the quota.
import server/scenarios { set_disk_fault, write_bytes }
import ./scanners { ask, expect_replies, open_and_scan, send, send_backlog, token }
import ./server { with_server }

with scenarios

test "a scanner that sends a backlog at once gets each reply without waiting for later writes" {
  with_server(() => {
    open_and_scan()
    expect send("a", "AUTH {token("ramp")}") == "OK ramp"

    set_disk_fault(:slow(1s))
    backlog = "CONFIRM confirm 1\nREGISTER 2 AKE2\nREGISTER 3 AKE2\n"
    expect write_bytes("a", backlog, 10s).bytes() == "OK transferred\n"
    expect write_bytes("a", "", 10s).bytes() == "OK\n"
    expect write_bytes("a", "", 10s).bytes() == "ERR already_registered\n"
  })
}

test "a refusal that's final doesn't stop a backlog" {
  with_server(() => {
    expect ask("ramp", "REGISTER 1 AKE1") == "OK"
    backlog: List<Text> = ["REGISTER 2 AKE1", "REGISTER 2 AKE2", "REGISTER 3", "REGISTER 3 AKE2"]
    expect send_backlog("ramp", backlog)
      == ["ERR already_registered", "ERR id_reused", "ERR bad_arguments", "OK"]
  })
}

fn fail_next_sync() {
  scenarios.main_host().edit_disk(disk => { disk.failing_syncs = 1 })
}

test "a backlog keeps its order through a failed save" {
  with_server(() => {
    expect ask("ramp", "REGISTER register AKE1") == "OK"
    backlog: List<Text> = ["RESEAL a AKE1 S1 packed", "RESEAL b AKE1 S2 inspected"]
    fail_next_sync()
    expect send_backlog("ramp", backlog) == ["ERR try_again", "closed"]
    expect send_backlog("ramp", backlog) == ["OK 1", "OK 2"]
    expect_replies([("ramp", "SEALS AKE1", "OK 2\n2 S2 ramp inspected T -\n1 S1 ramp packed T -")])
  })
}

test "a confirmation isn't used up behind a scan that wasn't saved" {
  with_server(() => {
    expect_replies([
      ("warehouse", "REGISTER register AKE1", "OK"),
      ("warehouse", "RESEAL pack AKE1 S1 packed", "OK 1"),
      ("warehouse", "OPEN open AKE1 ramp", "OK 1"),
      ("warehouse", "SCAN scan 1 AKE1 S1", "OK awaiting_scans"),
    ])

    backlog: List<Text> = ["SCAN scan 1 AKE1 S1", "CONFIRM confirm 1"]
    fail_next_sync()
    expect send_backlog("ramp", backlog) == ["ERR try_again", "closed"]
    expect send_backlog("ramp", backlog) == ["OK awaiting_confirmation", "OK transferred"]
  })
}

test "whatever fails, a backlog that's resent from where it stopped is saved in order" {
  set_time_limit(120s)
  with_server(() => {
    expect ask("ramp", "REGISTER register AKE1") == "OK"
    backlog = [1, 2, 3].map(n => "RESEAL {n} AKE1 S{n} packed")
    expected: List<Text> = ["OK 1", "OK 2", "OK 3"]
    replies = simulate(() => send_backlog("ramp", backlog))

    done = replies.count(reply => reply.starts_with("OK"))
    expect replies[..done] == expected[..done]
    if done < backlog.size {
      expect replies[done..] is ["closed"] | ["ERR try_again", "closed"]
      expect send_backlog("ramp", backlog[done..]) == expected[done..]
    }

    log = "OK 3\n3 S3 ramp packed T -\n2 S2 ramp packed T -\n1 S1 ramp packed T -"
    expect_replies([("ramp", "SEALS AKE1", log)])
  })
}
