// Signs in each connection, and hands it to the session for its role.
import net
import tasks
import server/auth_throttle
import server/config
import server/listener
import ./protocol
import ./publisher
import ./reader

const sign_in_timeout = 30s
const session_timeout = 1h  // A person may be typing the commands.

pub const options: listener.Options = listener.Options {
  idle_timeout: sign_in_timeout,
  request_read_timeout: 1m,
  shutdown_timeout: 4s,
  files_per_connection: 0,
  memory_per_connection: 256 << 10,
}

pub data Tokens { publishers: config.Tokens, readers: config.Tokens }

// A first line that doesn't sign in closes the connection, since the client may be speaking some
// other protocol.
pub fn handle_connection(edit connection: listener.Connection, tokens: Tokens) {
  // A session follows a valid token for its role, and a reader's has that token's name.
  claim before reader.serve(_, name) {
    last auth_throttle.verify_token_text(_, _, tokens.readers) returned :valid(name)
  }

  claim before publisher.serve(_) {
    last auth_throttle.verify_token_text(_, _, tokens.publishers) returned :valid(_)
  }

  connection.mark_idle()

  // The idle timeout alone would start again with each byte.
  line = tasks.limit_waits(sign_in_timeout, () => connection.read_line(protocol.max_sign_in_size))
  (role, token) = protocol.parse_sign_in(line) else return connection.send("ERR denied\n")
  known_tokens = match role {
    :publisher => tokens.publishers
    :reader => tokens.readers
  }

  name = match auth_throttle.verify_token_text(connection.socket, token, known_tokens) {
    :valid(owner) => owner
    :invalid => return connection.send("ERR denied\n")
    :try_later => return connection.send("BYE busy\n")
  }

  connection.send("OK {name}\n")
  connection.idle_timeout = session_timeout
  match role {
    :publisher => publisher.serve(edit connection)
    :reader => reader.serve(edit connection, name)
  }
}

pub fn send_goodbye(socket: net.Conn, reason: listener.EndReason) {
  word = match reason {
    :full => "busy"
    :idle => "idle"
    :draining => "shutdown"
    :too_long => "long"
    :stopped(_) | :closed | :aborted => return
  }

  _ = Net.write(socket, "BYE {word}\n")
}
