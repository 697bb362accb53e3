// Sends deliveries to a reader who has asked to follow them.
import error
import server/listener
import server/saved_state
import ./letter { Letter }
import ./mailbox { Follower }
import ./protocol
import ./replies
import ./saving { save }
import ./state { database, Reader, State }

// Sends deliveries as they come, and returns the reader's next request. Returns none if it has said
// goodbye.
pub fn send_until_request(
  edit connection: listener.Connection,
  reader: Reader,
  follower: Follower,
) -> List<u8>? {
  // Each batch is sent once, after it's saved as sent and before the next is taken.
  claim before send_letters(_, letters) {
    last save_as_sent returned batch
      and batch == letters
      and send_letters.calls.size + 1 == save_as_sent.calls.size
  }

  claim before save_as_sent(owner, _) {
    owner == reader and send_letters.calls.size == save_as_sent.calls.size
  }

  claim if succeeds {
    after save_as_sent(_, _) returned some(letters) { send_letters(_, letters) called }
  }

  connection.idle_timeout = forever  // A follower may only listen. TCP keepalive drops a dead one.
  loop {
    news = database.watch(state => state.mailbox(reader).has_news_for(follower)) catch e {
      return give_up(edit connection, e)
    }

    connection.mark_idle()
    line = connection.read_line_or(protocol.max_line_size, news.key, () => news.is_due())
    if line is not none { return line }

    batch = save_as_sent(reader, follower) catch e { return give_up(edit connection, e) }
    letters = batch else {
      connection.send("BYE replaced\n")
      return none
    }

    send_letters(edit connection, letters)
  }
}

// Deliveries are saved as sent first, so that a crash can't make one arrive twice.
fn save_as_sent(reader: Reader, follower: Follower) -> List<Letter>? {
  claim if succeeds {
    any State.take_unsent(_, owner, taker) returned batch {
      owner == reader and taker == follower and batch == result
    }
  }

  claim saved_state.Database.change.calls.size == 1
  claim if succeeds { saved_state.Database.change returned _ }

  save(state => {
    claim State.take_unsent.calls.size == 1

    state.take_unsent(reader, follower)
  })
}

fn send_letters(edit connection: listener.Connection, letters: [Letter]) {
  claim before send_match(_, letter) { letters.get(send_match.calls.size) == letter }
  claim if succeeds {
    send_match.calls.size == letters.size and send_match never failed
  }

  for letter in letters { send_match(edit connection, letter) }

  connection.flush()
}

fn send_match(edit connection: listener.Connection, letter: Letter) {
  claim listener.Connection.send.calls.size == 1
  claim before listener.Connection.send(_, line) { line == replies.match_line(letter).bytes }

  connection.send(replies.match_line(letter))
}

fn give_up(edit connection: listener.Connection, failure: error.Error) -> List<u8>? {
  Log.line("can't send deliveries: {failure}")
  connection.send("BYE down\n")
  none
}
