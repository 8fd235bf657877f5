// custody --listen HOST:PORT [--expire-after 15m] [--writes-per-hour 100000]
//
// Keeps track of which crew is answerable for each sealed cargo container. TOKENS lists the
// scanners' tokens, and DATA names the folder for the saved data. README.md has the protocol.
import system
import tasks
import server/jobs
import server/listener
import server/saved_state
import server/saved_state_disk
import server/store
import ./commands
import ./handover
import ./options { Options, read_options }
import ./rules/privacy  // so that its claims are proved
import ./queries
import ./writes
import ./state { database, read_clock }
import ./talk

// The saved data changes only by a scanner's write or by expiry, so no other path escapes the
// claims.
claim never uses saved_state.Database.change except [talk.write, expire_handovers]
claim never uses writes.run_once except [talk.write]
claim never uses commands.run except [writes.run_once]
claim never uses handover.Handover.take_step except [writes.run_once]
claim never uses handover.Handover.expire except [commands.expire_if_overdue]

// It's read only by the functions that need a sign-in.
claim never uses queries.answer except [talk.answer_query]
claim never uses store.read_state except [talk.answer_query, talk.write]

fn expire_handovers() {
  jobs.when_due(
    database,
    state => state.handovers.times(it => it.deadline),
    (state, _, id) => commands.expire_if_overdue(edit state, id, read_clock()),
  )
}

fn serve(options: Options) {
  address = options.listen
  has_listened = listener.serve(
    address.host,
    address.port,
    talk.listener_options,
    port => Console.line("listening on {address.line_with_port(port)}"),
    connection => talk.handle_connection(edit connection, options),
    talk.send_goodbye,
    background: expire_handovers,
  )
  if not has_listened { tasks.quit(1) }
}

// README.md lists the exit codes.
fn main() {
  system.private_file_modes()  // so that this machine's other users can't read what it saves
  options = read_options()
  with saved_state.Store = saved_state_disk.open(database) {
    database.upkeep().run(() => serve(options))
  }
}
