// custody --listen HOST:PORT [--expire-after 15m] [--writes-per-hour 100000]
//
// Keeps track of which crew is answerable for each sealed cargo container. TOKENS lists the
// scanners' tokens, and DATA names the folder for the records. README.md has the protocol.
import cli
import net
import settings
import system
import tasks
import server/config
import server/jobs
import server/listener
import server/saved_state
import server/saved_state_disk
import server/store
import ./commands { Policy, TimeAllowed, WritesPerHour }
import ./handover
import ./names { Crew }
import ./privacy  // so that its claims are proved
import ./queries
import ./receipts
import ./state { database }
import ./talk
import ./tokens { read_tokens }

// The records change only by a scanner's write or by expiry, so no other path escapes their claims.
claim never uses saved_state.Database.change except [talk.write, expire_handovers]
claim never uses receipts.run_once except [talk.write]
claim never uses commands.run except [receipts.run_once]
claim never uses handover.Handover.take_step except [receipts.run_once]
claim never uses handover.Handover.expire except [commands.expire_if_overdue]

// They're read only by the functions that need a sign-in.
claim never uses queries.answer except [talk.answer_query]
claim never uses store.read_state except [talk.answer_query, talk.write]

data Options is cli.Cli {
  listen: net.Address,                       // where scanners connect
  expire_after: Duration = 15m,              // how long a handover may stay open
  writes_per_hour: WritesPerHour = 100_000,  // how many new writes each crew may make
}

fn crews_in(tokens: config.Tokens) -> List<Crew> {
  tokens.names().map(name => {
    Crew.of(name)
      else fail settings.invalid("TOKENS", "a crew's name is 1 to 64 of a-z, 0-9, - and _")
  })
}

fn expire_handovers() {
  jobs.when_due(
    database,
    state => state.handovers.times(it => it.deadline),
    (state, _, id) => commands.expire_if_overdue(edit state, id, commands.read_clock()),
  )
}

fn serve(address: net.Address, tokens: config.Tokens, policy: Policy) {
  has_listened = listener.serve(
    address.host,
    address.port,
    talk.options,
    port => Console.line("listening on {address.line_with_port(port)}"),
    connection => talk.handle_connection(edit connection, tokens, policy),
    talk.send_goodbye,
    background: expire_handovers,
  )
  if not has_listened { tasks.quit(1) }
}

// The exit code is 2 for a bad setting, 3 if the data is in use, 4 if it's damaged, and 1 for any
// other failure.
fn main() {
  system.private_file_modes()  // so that this machine's other users can't read what it saves
  options = cli.read<Options>("custody")
  expire_after = TimeAllowed.of(options.expire_after)
    else fail cli.invalid("custody", "--expire-after has to be more than 0s")

  tokens = read_tokens()
  policy = Policy {
    crews: crews_in(tokens),
    expire_after,
    writes_per_hour: options.writes_per_hour,
  }

  with saved_state.Store = saved_state_disk.open(database) {
    database.upkeep().run(() => serve(options.listen, tokens, policy))
  }
}
