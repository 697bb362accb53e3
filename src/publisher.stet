// The session of a publisher that has signed in.
import server/listener
import server/rules
import server/saved_state
import ./article { Article }
import ./protocol
import ./replies
import ./state { database, State }
import ./terms

pub fn serve(edit connection: listener.Connection) {
  loop {
    connection.mark_idle()
    line = connection.read_line(protocol.max_line_size)
    reply = replies.or_error(() => respond(line))
    connection.send("{reply}\n")
  }
}

fn respond(line: [u8]) -> Text {
  // An OK means that this line's article was published, and saved.
  claim if succeeds {
    saved_state.Database.change returned _ and State.publish returned _
  }

  claim before State.publish(_, name, offered) {
    protocol.parse_publisher_request(line) returned :publish(name, offered.text)
      and identical(offered.terms, terms.of(offered.text))
  }

  :publish(reference, text) = protocol.parse_publisher_request(line)
  article = Article(text)
  publication = database.change(rules.no_caller(), (state, _) => state.publish(reference, article))
  "OK {publication.name}"
}
