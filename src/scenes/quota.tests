// Each crew's quota of new writes.
import random
import tasks
import server/scenarios { DiskFault, set_disk_fault, start, wait }
import ../model { Model }
import ./scanners { ask, expect_replies, open_handover, send, send_backlog, token }
import ./server { restart_with, with_server }

with scenarios

test "a crew that's over its quota can still repeat and read, and doesn't hold up other crews" {
  with_server(() => {
    restart_with(["--writes-per-hour", "2"])
    for id in 1..=2 { expect ask("ramp", "REGISTER {id} AKE{id}") == "OK" }
    expect ask("ramp", "REGISTER 3 AKE3") == "ERR over_quota"
    expect ask("ramp", "REGISTER 1 AKE1") == "OK"
    expect ask("ramp", "HOLDER AKE3") == "ERR unknown_container"
    expect ask("warehouse", "REGISTER 1 AKE4") == "OK"

    wait(2h, jumps: 4)
    expect ask("ramp", "REGISTER 3 AKE3") == "OK"
  })
}

test "a refused write counts toward the quota, and a restart resets the count" {
  with_server(() => {
    restart_with(["--writes-per-hour", "2"])
    for id in 1..=2 {
      expect ask("ramp", "CANCEL {id} 1") == "ERR unknown_handover"
    }

    expect ask("ramp-spare", "REGISTER 3 AKE1") == "ERR over_quota"

    restart_with(["--writes-per-hour", "2"])
    expect ask("ramp", "REGISTER 3 AKE1") == "OK"
  })
}

test "a RESEAL counts toward the quota, and its repeat doesn't" {
  with_server(() => {
    restart_with(["--writes-per-hour", "3"])
    expect_replies([
      ("ramp", "REGISTER 1 AKE1", "OK"),
      ("ramp", "RESEAL 2 AKE1 S1 packed", "OK 1"),
      ("ramp", "RESEAL 2 AKE1 S1 packed", "OK 1"),
      ("ramp", "RESEAL 3 AKE1 S1 packed", "ERR same_seal"),
      ("ramp", "RESEAL 4 AKE1 S2 damaged", "ERR over_quota"),
      ("ramp", "SEALS AKE1", "OK 1\n1 S1 ramp packed T -"),
    ])
  })
}

test "a TRACE doesn't count toward the quota, and needs neither that nor room on the disk" {
  with_server(() => {
    restart_with(["--writes-per-hour", "4"])
    open_handover()
    for _ in 0..4 { expect ask("warehouse", "TRACE S1") == "OK 0" }
    expect ask("warehouse", "SCAN scan 1 AKE1 S1") == "OK awaiting_scans"
    expect ask("warehouse", "CANCEL cancel 1") == "OK canceled"
    expect ask("warehouse", "OPEN again AKE1 ramp") == "ERR over_quota"

    set_disk_fault(:full, optional: true)
    record = "1 AKE1 warehouse ramp canceled T T AKE1/S1 -"
    expect_replies([("warehouse", "TRACE S1", "OK 1\n{record}")])
  })
}

test "a repeat that races its original gets the same reply, even if that uses up the quota" {
  with_server(() => {
    restart_with(["--writes-per-hour", "1"])
    replies = simulate(only: [], () => {
      tasks.map(["old", "new"], connection => ask("ramp", "REGISTER 1 AKE1", connection))
    })

    expect replies == ["OK", "OK"]
  })
}

test "a scanner that keeps trying while the disk is full doesn't use up its crew's quota" {
  with_server(() => {
    restart_with(["--writes-per-hour", "2"])
    set_disk_fault(:full)
    for _ in 0..2 { expect ask("ramp", "REGISTER 1 AKE1") == "ERR try_again" }

    set_disk_fault(:ok)
    wait(1m)
    expect ask("ramp", "REGISTER 1 AKE1") == "OK"
  })
}

// The ramp crew registers these containers at once, each on a connection of its own. The number is
// also the request's ID, so one that comes twice is a repeat.
fn register_at_once(numbers: [Int]) -> List<Text> {
  tasks.map_index(numbers.size, index => {
    ask("ramp", "REGISTER {numbers[index]} AKE{numbers[index]}", "scanner {index}")
  })
}

// Returns the numbers below `end` that `register_at_once` has saved.
fn registered(end: Size) -> List<Int> {
  List
    .filled_by(end, number => number)
    .filter(number => ask("airline", "HOLDER AKE{number}") == "OK ramp -")
}

test "a crew gets exactly its quota of saved writes, however they race, repeat or fail" (
  seed: u32,
) {
  set_time_limit(120s)
  with_server(() => {
    var rng = random.new(seed)
    quota = 1 + rng.below(5)
    restart_with(["--writes-per-hour", "{quota}"])
    for _ in 0..3 {
      numbers = List.filled_by(1 + rng.below(4), _ => rng.below(5))
      fault = [DiskFault.ok, :slow(500ms), :full][rng.below(3)]
      set_disk_fault(fault, optional: true)
      replies = register_at_once(numbers)
      set_disk_fault(:ok)
      wait(10s)

      saved = registered(5)
      expect saved.size <= quota
      for index, number in numbers {
        expected = if saved.has(number) {
          "OK"
        } else if saved.size < quota and fault is :full {
          "ERR try_again"
        } else {
          expect saved.size == quota
          "ERR over_quota"
        }

        expect replies[index] == expected
      }
    }

    // All the rest of the quota is still there.
    used = registered(5).size
    expect register_at_once([5, 6, 7, 8, 9, 10]).count(reply => reply == "OK") == quota - used
  })
}

test "a backlog stops where the quota runs out, and the crew's other connection carries on" {
  with_server(() => {
    restart_with(["--writes-per-hour", "1"])
    expect send("other", "AUTH {token("ramp")}") == "OK ramp"
    expect send_backlog("ramp", ["REGISTER 1 AKE1", "REGISTER 2 AKE2", "HOLDER AKE1"])
      == ["OK", "ERR over_quota", "closed"]
    expect send("other", "REGISTER 1 AKE1") == "OK"
    expect send("other", "HOLDER AKE2") == "ERR unknown_container"

    restart_with([])
    expect ask("ramp", "REGISTER 2 AKE2") == "OK"
  })
}

test "any backlog stops just where the quota runs out, and goes on as the model says" (seed: u32) {
  set_time_limit(120s)
  with_server(() => {
    var rng = random.new(seed), expected = Model {}
    var backlog = List<Text>(), replies = List<Text>(), new_writes = List<Int>()
    for at in 0..12 {
      id = if rng.below(4) == 0 { rng.below(at + 1) } else { at }
      request = if at == 0 { "REGISTER 0 AKE1" } else { expected.random_write(edit rng, "{id}") }
      saved = expected.writes.size
      replies.append([expected.write("ramp", request), expected.query("ramp", "HOLDER AKE1")])
      if expected.writes.size > saved { new_writes.push(backlog.size) }
      backlog.append([request, "HOLDER AKE1"])
    }

    // Each restart brings the quota back.
    quota = 1 + rng.below(5)
    restart_with(["--writes-per-hour", "{quota}"])
    var from = 0
    for used in quota..new_writes.size by quota {
      stop = new_writes[used]
      expect send_backlog("ramp", backlog[from..])
        == replies[from..stop] + ["ERR over_quota", "closed"]
      from = stop
      start([])
    }

    expect send_backlog("ramp", backlog[from..]) == replies[from..]
  })
}
