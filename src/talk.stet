// Handles one scanner's connection. A write gets its reply only once it's safely on disk, and a
// read sees only what's on disk.
import error
import net
import tasks
import server/auth_throttle
import server/config
import server/listener
import server/rules
import server/saved_state
import server/store
import ./commands { Policy }
import ./names { Crew, RequestId }
import ./options { Options }
import ./protocol { Command, ParseError, Query, max_line_size }
import ./queries
import ./quota
import ./state { State, database, read_clock }
import ./writes { Reply }

const sign_in_timeout = 10s

pub const listener_options: listener.Options = listener.Options {
  idle_timeout: 5m,
  request_read_timeout: 30s,
  shutdown_timeout: 4s,
  evict_when_full: :any_idle,  // Scanners vanish without closing, and reconnect by themselves.
}

// Why a request has no final reply yet, so that the scanner has to send it again.
table SendAgain | reply: Str {
  try_again     | "ERR try_again"
  over_quota    | "ERR over_quota"
}

pub fn handle_connection(edit connection: listener.Connection, options: Options) {
  // Nothing is read or written before a sign-in, and each request is in the name of that crew.
  claim before answer_query(reader, _) {
    last sign_in returned some(signed_in) and signed_in == reader
  }

  claim before write(_, writer, _, _) {
    last sign_in returned some(signed_in) and signed_in == writer
  }

  // A query or a write is the one that was just parsed.
  claim before answer_query(_, query) {
    last protocol.parse returned request and request == :query(query)
  }

  claim before write(_, _, id, command) {
    last protocol.parse returned request and request == :write(id, command)
  }

  // Nothing overtakes a write that the scanner has to send again.
  claim before write(_, _, _, _) { write never failed }
  claim before answer_query(_, _) { write never failed }

  // Once a scanner has signed in, only that or an unknown command makes this function hang up.
  claim if succeeds {
    sign_in returned none or protocol.parse failed ParseError.unknown_command or write failed _
  }

  crew = sign_in(edit connection, options.tokens) else return
  loop {
    line = next_line(edit connection)
    request = protocol.parse(line) catch e {
      connection.send("ERR {e.name}\n")

      // The client may be speaking another protocol, so its later lines mustn't run as commands.
      if e is :unknown_command { return }
      continue
    }

    reply: Text = match request {
      :sign_in(_) => "ERR already_signed_in"
      :query(query) => answer_query(crew, query) catch e { report_failure(e).reply }
      :write(id, command) => {
        connection.flush()  // Earlier replies mustn't wait for the disk to save this one.
        write(options, crew, id, command) catch send_again {
          // The scanner's later lines mustn't get ahead of this one.
          connection.send("{send_again.reply}\n")
          return
        }
      }
    }

    connection.send("{reply}\n")
  }
}

fn next_line(edit connection: listener.Connection) -> List<u8> {
  connection.mark_idle()  // A shutdown doesn't wait for a connection that is between requests.
  connection.read_line(max_line_size)
}

// Reads the first line, and replies to it. Returns none unless it has a crew's token.
fn sign_in(edit connection: listener.Connection, tokens: config.Tokens) -> Crew? {
  claim if succeeds and result is some(signed_in) {
    last auth_throttle.verify_token_text(_, _, checked) returned :valid(owner)
      and owner == signed_in
      and identical(checked, tokens)
  }

  line = tasks.limit_waits(sign_in_timeout, () => next_line(edit connection))
  request = protocol.parse(line) catch _ { return turn_away(edit connection, "not_signed_in") }
  :sign_in(token) = request else return turn_away(edit connection, "not_signed_in")
  match auth_throttle.verify_token_text(connection.socket, token, tokens) {
    :invalid => turn_away(edit connection, "bad_token")
    :try_later => turn_away(edit connection, "try_again")
    :valid(name) => {
      crew = Crew.of(name) else panic("read_options has checked the crews' names")
      connection.send("OK {crew}\n")
      crew
    }
  }
}

fn turn_away(edit connection: listener.Connection, reason: Str) -> Crew? {
  connection.send("ERR {reason}\n")
  none
}

fn answer_query(crew: Crew, query: Query) -> Text {
  claim before queries.answer(_, by, asked) { (by, asked) == (crew, query) }

  store.read_state(database.state(), state => queries.answer(state, crew, query))
}

// Returns the final reply.
fn write(options: Options, crew: Crew, id: RequestId, command: Command) -> Text fails SendAgain {
  // It looks up and runs just the request that it was given.
  claim before writes.reply_to_repeat(_, by, under, what) {
    (by, under, what) == (crew, id, command)
  }

  claim before writes.run_once(_, _, by, under, what, _) {
    (by, under, what) == (crew, id, command)
  }

  // Its reply is from a receipt, or from a change that the store has saved.
  claim if succeeds {
    any writes.reply_to_repeat(_, _, _, _) returned saved { saved == result }
      or (any writes.run_once(_, _, _, _, _, _) returned reply { reply.text == result }
        and any saved_state.Database<State>.change<Reply>(_, _, _) returned saved {
          saved.text == result
        })
  }

  {
    // A repeat needs no change to the store, so it's answered even while nothing can be saved.
    look_up_repeat(crew, id, command) else save_within_quota(options, crew, id, command)
  } catch error.Error(e) {
    fail report_failure(e)
  }
}

fn save_within_quota(options: Options, crew: Crew, id: RequestId, command: Command) -> Text {
  saved =
    quota.run_within(options.writes_per_hour, crew, () => save(options.policy, crew, id, command))
  if saved is some(reply) { return reply }
  if tasks.is_canceled() { fail SendAgain.try_again }

  // It may be this request's own original that has just used up the quota.
  look_up_repeat(crew, id, command) else fail SendAgain.over_quota
}

// This may still be a repeat, if its original was on its way to the disk. `run_once` catches that.
fn save(policy: Policy, crew: Crew, id: RequestId, command: Command) -> Reply {
  database.change(rules.no_caller(), (state, _) => {
    writes.run_once(edit state, policy, crew, id, command, read_clock())
  })
}

fn look_up_repeat(crew: Crew, id: RequestId, command: Command) -> Text? {
  store.read_state(database.state(), state => writes.reply_to_repeat(state, crew, id, command))
}

// A write that fails may still have been saved. The scanner finds out by sending it again.
fn report_failure(failure: error.Error) -> SendAgain {
  claim result.reply == "ERR try_again"

  Log.line("the store failed: {failure}")
  :try_again
}

pub fn send_goodbye(socket: net.Conn, reason: listener.EndReason) {
  match reason {
    :full => _ = Net.write(socket, "ERR try_again\n")
    :too_long => _ = Net.write(socket, "ERR too_long\n")
    :draining | :idle | :stopped(_) | :closed | :aborted => {}
  }
}
