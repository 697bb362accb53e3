// The session of a publisher that has signed in.
import server/listener
import server/rules
import server/saved_state
import ./article { Article }
import ./protocol
import ./replies
import ./state { database, State }
import ./terms

pub fn serve(edit connection: listener.Connection) {
  loop {
    connection.mark_idle()
    line = connection.read_line(protocol.max_line_size)
    reply = replies.or_error(() => respond(line))
    connection.send("{reply}\n")
  }
}

fn respond(line: [u8]) -> Text {
  // An OK means that this line's article was published or corrected, as it asked, and saved.
  claim if succeeds {
    saved_state.Database.change returned _
      and (State.publish returned _ or State.correct returned _)
  }

  claim before State.publish(_, name, offered) {
    protocol.parse_publisher_request(line) returned :publish(name, offered.text)
      and identical(offered.terms, terms.of(offered.text))
  }

  claim before State.correct(_, name, offered) {
    protocol.parse_publisher_request(line) returned :correct(name, offered.text)
      and identical(offered.terms, terms.of(offered.text))
  }

  match protocol.parse_publisher_request(line) {
    :publish(reference, text) => {
      article = Article(text)
      outcome = database.change(rules.no_caller(), (state, _) => state.publish(reference, article))
      "OK {outcome.name}"
    }
    :correct(reference, text) => {
      article = Article(text)
      outcome = database.change(rules.no_caller(), (state, _) => state.correct(reference, article))
      "OK {outcome.name}"
    }
  }
}
