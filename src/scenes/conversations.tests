// The whole server against the plain model.
import random
import server/scenarios { kill, move_clock, power_loss, start, wait }
import ../model { Model, pick }
import ./scanners { ask, without_times }
import ./server { with_server }

with scenarios

// The model doesn't know how long a scene's steps take. writes.tests compares the times too.
test "any conversation goes as the model says, through restarts and expiry" (seed: u32) {
  set_time_limit(120s)
  with_server(() => {
    var rng = random.new(seed), expected = Model {}
    for request in ["REGISTER register AKE1", "OPEN open AKE1 ramp"] {
      expect ask("warehouse", request) == expected.write("warehouse", request)
    }

    for count in 0..30 {
      // About one ID in seven has been used before.
      crew = pick(edit rng, model.crews)
      request = expected.random_write(
        edit rng,
        "{if rng.below(7) == 0 { rng.below(count + 1) } else { count }}",
      )
      expect ask(crew, request) == expected.write(crew, request)

      match rng.below(20) {
        0 => {
          kill()
          start([])
        }
        1 => {
          power_loss()
          start([])
        }
        2 => {
          move_clock(15m)
          wait(5s)
          expected.pass_time(15m)
        }
        else => {}
      }

      earlier = expected.writes[rng.below(expected.writes.size)]
      expect ask(earlier.crew, earlier.request) == earlier.reply

      query = pick(edit rng, expected.random_queries(edit rng))
      expect without_times(ask(crew, query)) == without_times(expected.query(crew, query))
    }
  })
}
