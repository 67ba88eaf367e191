// overtaken --listen HOST:PORT [--data DIR]
//
// Serves forecast bundles to slow clubs, and decides which edition each should download. README.md
// has the protocol.
import cli
import net
import system
import tasks
import server/config
import server/listener
import server/saved_state
import ./club_commands
import ./operator_commands
import ./state { database, State }
import ./sweep
import ./talk

// There's no way round the sign-in that `talk.handle_connection` proves.
claim never uses operator_commands.respond except [talk.handle_connection]
claim never uses club_commands.respond except [talk.handle_connection]
claim never uses State.put_piece except [operator_commands.respond]
claim never uses State.publish except [operator_commands.respond]
claim never uses State.withdraw except [operator_commands.respond]
claim never uses State.assign except [operator_commands.respond]
claim never uses State.plan except [club_commands.respond]
claim never uses State.gain_piece except [club_commands.respond]
claim never uses State.lose_piece except [club_commands.respond]
claim never uses State.activate except [club_commands.respond]

// No request sets off a sweep, so WITHDRAW is the only one that deletes an edition.
claim never uses State.sweep_editions except [sweep.run_regularly]
claim never uses State.sweep_pieces except [sweep.run_regularly]

data Options is cli.Cli {
  listen: net.Address,  // where clubs and operators connect
  data: cli.File?,      // the folder that holds the editions and downloads (data by default)
}

fn read_accounts() -> talk.Accounts {
  operators = config.tokens_from_env("OPERATORS")
  clubs = config.tokens_from_env("CLUBS")
  if operators.overlaps(clubs) { fail config.exit_error(2, "a club has an operator's token") }
  talk.Accounts { operators, clubs }
}

fn run_listener(address: net.Address, accounts: talk.Accounts) {
  has_listened = listener.serve(
    address.host,
    address.port,
    talk.options,
    port => Console.line("listening on {address.line_with_port(port)}"),
    connection => talk.handle_connection(edit connection, accounts),
    talk.send_goodbye,
    background: sweep.run_regularly,
  )
  if not has_listened { tasks.quit(1) }
}

// The exit code is 2 for a bad setting, 3 if the data is in use, 4 if it's damaged, and 1 for any
// other failure.
fn main() {
  system.private_file_modes()  // so that this machine's other users can't read what it saves
  options = cli.read<Options>("overtaken")
  accounts = read_accounts()
  data: Path = options.data?.path() else "data"
  with saved_state.Store = database.open_in(data, saved_state.Options {}) {
    database.upkeep().run(() => run_listener(options.listen, accounts))
  }
}
