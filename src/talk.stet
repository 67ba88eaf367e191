// Handles one connection: it signs the caller in, and then answers each line. A write gets its
// reply only once it's safely on disk.
import net
import tasks
import server/auth_throttle
import server/config
import server/listener
import ./club_commands
import ./connections
import ./editions
import ./operator_commands
import ./pieces
import ./rejection { Rejection }
import ./room
import ./uploads

const max_line_size = 1_024

// PUBLISH lists a whole manifest, and each hash takes 65 bytes with its space.
const max_operator_line_size = max_line_size + 65 * editions.max_pieces

// This is for the whole first line. The listener's own timeout begins again with each byte.
const sign_in_time = 1m

// One piece can take a slow club most of an hour, so a caller who has signed in gets this long to
// read a reply or to send the next request.
const patience = 2h

pub const options: listener.Options = listener.Options {
  files_per_connection: 0,
  memory_per_connection: 2 * pieces.max_piece_size,
  shutdown_timeout: 4s,
}

// The tokens that can sign in.
pub data Accounts { operators: config.Tokens, clubs: config.Tokens }

type Caller = operator | club(name: Text)

pub fn handle_connection(edit connection: listener.Connection, accounts: Accounts) {
  // Only a connection that gave an operator's token can upload, publish, withdraw or move a club.
  claim before operator_commands.respond(_, _, _) {
    any auth_throttle.verify_token_text(_, _, tokens) returned :valid(_) {
      identical(tokens, accounts.operators)
    }
  }

  // A club only ever acts as the one whose token it gave.
  claim before club_commands.respond(_, club, _) {
    any auth_throttle.verify_token_text(_, _, tokens) returned :valid(owner) {
      identical(tokens, accounts.clubs) and owner == club
    }
  }

  caller = sign_in(edit connection, accounts) catch Rejection(reason) {
    return connection.send("ERR {reason.name}\n")
  }

  if caller is :club(name) { connections.admit(name, connection.socket) }
  connection.idle_timeout = patience
  connection.write_timeout = patience
  connection.send("OK\n")
  loop {
    connection.mark_idle()  // A shutdown doesn't wait for a connection that is between requests.
    answer_request(edit connection, caller, accounts) catch Rejection(reason) {
      connection.send("ERR {reason.name}\n")
      if reason.closes_connection() { return }
    }
  }
}

fn sign_in(edit connection: listener.Connection, accounts: Accounts) -> Caller {
  connection.mark_idle()
  line = tasks.limit_waits(sign_in_time, () => read_text(edit connection, max_line_size))
  match line.words().list() {
    ["CLUB", token] => :club(owner_of(connection.socket, token, accounts.clubs))
    ["OPERATOR", token] => {
      _ = owner_of(connection.socket, token, accounts.operators)
      :operator
    }
    else => fail Rejection.bad
  }
}

fn owner_of(socket: net.Conn, token: Str, tokens: config.Tokens) -> Text {
  match auth_throttle.verify_token_text(socket, token, tokens) {
    :valid(name) => name
    :invalid => fail Rejection.denied
    :try_later => fail Rejection.later
  }
}

fn answer_request(edit connection: listener.Connection, caller: Caller, accounts: Accounts) {
  match caller {
    :operator => answer_operator(edit connection, accounts.clubs)
    :club(name) => {
      line = read_text(edit connection, max_line_size)
      club_commands.respond(edit connection, name, line.words().list())
    }
  }
}

// An operator's next request, as far as it's been read.
type Arrival =
  | ordinary(line: Text)
  | upload(line: Text)
  | long  // None of it has been taken from the connection.

// An upload waits for its turn. So does any long line, which takes memory just to read.
fn answer_operator(edit connection: listener.Connection, clubs: config.Tokens) {
  match next_arrival(edit connection) {
    :ordinary(line) => operator_commands.respond(edit connection, clubs, line.words().list())
    :upload(line) => room.serve_upload(
      edit connection,
      it => operator_commands.respond(edit it, clubs, line.words().list()),
    )
    :long => room.serve_upload(edit connection, it => {
      line = read_text(edit it, max_operator_line_size)
      operator_commands.respond(edit it, clubs, line.words().list())
    })
  }
}

fn next_arrival(edit connection: listener.Connection) -> Arrival {
  line = read_text(edit connection, max_line_size) catch listener.EndReason.too_long {
    return :long
  }

  if uploads.is_upload(line) { :upload(line) } else { :ordinary(line) }
}

fn read_text(edit connection: listener.Connection, max_size: Size) -> Text {
  connection.read_line(max_size).into_text() else fail Rejection.bad
}

// The listener calls this whenever a connection ends, unless handle_connection returned normally.
pub fn send_goodbye(socket: net.Conn, reason: listener.EndReason) {
  match reason {
    :full => _ = Net.write(socket, "ERR full\n")
    :too_long => _ = Net.write(socket, "ERR bad\n")
    :draining | :idle | :stopped(_) | :closed | :aborted => {}
  }
}
