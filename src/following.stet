// Sends deliveries to a reader who has asked to follow them.
import error
import server/listener
import server/rules
import ./mailbox { Follower }
import ./protocol
import ./replies
import ./state { database, Reader }

// Sends deliveries as they come, and returns the reader's next request. Returns none if it has said
// goodbye.
pub fn send_until_request(
  edit connection: listener.Connection,
  reader: Reader,
  follower: Follower,
) -> List<u8>? {
  connection.idle_timeout = forever  // A follower may only listen. TCP keepalive drops a dead one.
  loop {
    news = database.watch(state => state.mailbox(reader).has_news_for(follower)) catch e {
      return give_up(edit connection, e)
    }

    connection.mark_idle()
    line = connection.read_line_or(protocol.max_line_size, news.key, () => news.is_due())
    if line is not none { return line }

    // They're saved as sent first, so that a crash can't make one arrive twice.
    batch = database.change(
      rules.no_caller(),
      (state, _) => state.take_unsent(reader, follower),
    ) catch e {
      return give_up(edit connection, e)
    }

    letters = batch else {
      connection.send("BYE replaced\n")
      return none
    }

    for letter in letters { connection.send("MATCH {replies.describe(letter)}\n") }

    connection.flush()
  }
}

fn give_up(edit connection: listener.Connection, failure: error.Error) -> List<u8>? {
  Log.line("can't send deliveries: {failure}")
  connection.send("BYE down\n")
  none
}
