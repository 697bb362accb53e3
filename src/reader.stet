// The session of a reader who has signed in.
import server/listener
import server/saved_state
import server/store
import ./article { Clipping }
import ./commands
import ./following
import ./looking_back { look_back }
import ./mailbox { Follower }
import ./pace { Wanted }
import ./profile { LabeledTerms, Profile }
import ./protocol
import ./rejection { Rejection }
import ./replies
import ./saving { save }
import ./state { database, Reader, State }
import ./terms

const max_samples = 20

type Session {
  reader: Reader,
  samples: List<Clipping> = [],  // These wait for SUBSCRIBE.
  follower: Follower? = none,
}

pub fn serve(edit connection: listener.Connection, reader: Reader) {
  // Whatever the client sends, it acts for this reader.
  claim before commands.answer(_, who, _) { who == reader }
  claim before State.subscribe(_, who, _, _) { who == reader }
  claim before State.follow(_, who) { who == reader }
  claim before following.send_until_request(_, who, _) { who == reader }
  claim before look_back(who, _) { who == reader }
  claim before State.mark(_, who, _, _) { who == reader }
  claim before State.unmark(_, who, _) { who == reader }
  claim before State.set_wanted(_, who, _) { who == reader }
  claim before State.unsubscribe(_, who) { who == reader }

  var session = Session { reader }
  loop {
    connection.mark_idle()
    line = match session.follower {
      none => connection.read_line(protocol.max_line_size)
      some(follower) => following.send_until_request(edit connection, reader, follower) else return
    }

    reply = replies.or_error(() => session.respond(line))
    connection.send("{reply}\n")
  }
}

fn Session.respond(edit self, line: [u8]) -> Text {
  claim before commands.apply(_, _, asked) {
    protocol.parse_reader_request(line) returned :change(asked)
  }

  claim before commands.answer(_, _, asked) {
    protocol.parse_reader_request(line) returned :query(asked)
  }

  claim before look_back(_, asked) {
    protocol.parse_reader_request(line) returned :look_back(asked)
  }

  claim if succeeds and protocol.parse_reader_request(line) returns :change(_) {
    commands.apply returned _ and saved_state.Database.change returned _
  }

  match protocol.parse_reader_request(line) {
    :sample(text) => @add_sample(text)
    :subscribe(wanted) => @subscribe(wanted)
    :follow => @follow()
    :look_back(search) => look_back(@reader, search)
    :change(change) => {
      save(state => commands.apply(edit state, @reader, change))
      "OK"
    }
    :query(query) =>
      store.read_state(database.state(), state => commands.answer(state, @reader, query))
  }
}

fn Session.add_sample(edit self, text: Clipping) -> Text {
  if @samples.size >= max_samples { fail Rejection.full }
  if terms.of(text).is_empty() { fail Rejection.empty }
  @samples.push(text)
  replies.count(@samples.size)
}

fn Session.subscribe(edit self, wanted: Wanted) -> Text {
  // A subscription starts from just the samples that were set aside.
  claim before State.subscribe(_, who, first, rate) {
    who == old @reader and rate == wanted and every labeled: LabeledTerms {
      first.is_learned_from((old @samples).map(sample => terms.of(sample)), labeled)
    }
  }

  // An OK means that the subscription was saved.
  claim if succeeds {
    State.subscribe returned _ and saved_state.Database.change returned _
  }

  if @samples.is_empty() { fail Rejection.empty }
  profile = Profile(@samples.map(sample => terms.of(sample)))
  save(state => state.subscribe(@reader, profile, wanted))
  @samples.clear()
  "OK"
}

fn Session.follow(edit self) -> Text {
  (follower, sent) = save(state => state.follow(@reader))
  @follower = follower
  replies.count(sent)
}
