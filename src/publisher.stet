// The session of a publisher that has signed in.
import server/listener
import server/saved_state
import ./article { Article }
import ./protocol { PublisherRequest }
import ./replies
import ./saving { save }
import ./state { State }
import ./terms

pub fn serve(edit connection: listener.Connection) {
  loop {
    connection.mark_idle()
    line = connection.read_line(protocol.max_line_size)
    reply = replies.or_error(() => respond(line))
    connection.send("{reply}\n")
  }
}

fn respond(line: [u8]) -> Text {
  // An OK means that this line's article was published or corrected, as it asked, and saved.
  claim if succeeds {
    saved_state.Database.change returned _
      and (State.publish returned _ or State.correct returned _)
  }

  claim before State.publish(_, reference, offered) {
    protocol.parse_publisher_request(line) returned PublisherRequest {
      command: :publish,
      reference,
      text: offered.text,
    } and identical(offered.terms, terms.of(offered.text))
  }

  claim before State.correct(_, reference, offered) {
    protocol.parse_publisher_request(line) returned PublisherRequest {
      command: :correct,
      reference,
      text: offered.text,
    } and identical(offered.terms, terms.of(offered.text))
  }

  request = protocol.parse_publisher_request(line)
  article = Article(request.text)
  outcome = save(state => match request.command {
    :publish => copy state.publish(request.reference, article).name
    :correct => copy state.correct(request.reference, article).name
  })

  "OK {outcome}"
}
