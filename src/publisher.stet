// The session of a publisher that has signed in.
import server/listener
import server/rules
import ./article { Article }
import ./protocol
import ./replies
import ./state { database }

pub fn serve(edit connection: listener.Connection) {
  loop {
    connection.mark_idle()
    line = connection.read_line(protocol.max_line_size)
    reply = replies.or_error(() => respond(line))
    connection.send("{reply}\n")
  }
}

fn respond(line: [u8]) -> Text {
  :publish(reference, text) = protocol.parse_publisher_request(line)
  article = Article(text)
  publication = database.change(rules.no_caller(), (state, _) => state.publish(reference, article))
  "OK {publication.name}"
}
