// The session of a reader who has signed in.
import server/listener
import server/rules
import server/store
import ./article { Clipping }
import ./following
import ./mailbox { Follower }
import ./pace { Wanted }
import ./profile { Profile }
import ./protocol
import ./rejection { Rejection }
import ./replies
import ./state { database, Reader, State }
import ./terms

const max_samples = 20

type Session {
  reader: Reader,
  samples: List<Clipping> = [],  // These wait for SUBSCRIBE.
  follower: Follower? = none,
}

pub fn serve(edit connection: listener.Connection, reader: Reader) {
  var session = Session { reader }
  loop {
    connection.mark_idle()
    line = match session.follower {
      none => connection.read_line(protocol.max_line_size)
      some(follower) => following.send_until_request(edit connection, reader, follower) else return
    }

    reply = replies.or_error(() => session.respond(line))
    connection.send("{reply}\n")
  }
}

fn Session.respond(edit self, line: [u8]) -> Text {
  match protocol.parse_reader_request(line) {
    :sample(text) => @add_sample(text)
    :subscribe(wanted) => @subscribe(wanted)
    :unsubscribe => save(state => state.unsubscribe(@reader))
    :want(wanted) => save(state => state.set_wanted(@reader, wanted))
    :follow => @follow()
    :reread(number) => {
      letter = store.read_state(database.state(), state => state.sent_letter(@reader, number))
      "OK {replies.describe(letter)}"
    }
    :mark(number, verdict) => save(state => state.mark(@reader, number, verdict))
    :unmark(number) => save(state => state.unmark(@reader, number))
    :marks => replies.marks(database.state().profile(@reader))
    :profile =>
      replies.top_words(store.read_state(database.state(), state => state.top_words(@reader)))
    :status => {
      state = database.state()
      replies.status(state.pace(@reader), state.mailbox(@reader))
    }
  }
}

fn Session.add_sample(edit self, text: Clipping) -> Text {
  if @samples.size >= max_samples { fail Rejection.full }
  if terms.of(text).is_empty() { fail Rejection.empty }
  @samples.push(text)
  "OK {@samples.size}"
}

fn Session.subscribe(edit self, wanted: Wanted) -> Text {
  if @samples.is_empty() { fail Rejection.empty }
  profile = Profile(@samples.map(sample => terms.of(sample)))
  reply = save(state => state.subscribe(@reader, profile, wanted))
  @samples.clear()
  reply
}

fn Session.follow(edit self) -> Text {
  (follower, sent) = database.change(rules.no_caller(), (state, _) => state.follow(@reader))
  @follower = follower
  "OK {sent}"
}

// Returns the reply once the change is on disk.
fn save(apply: fn(edit State) fails Rejection) -> Text {
  database.change(rules.no_caller(), (state, _) => apply(edit state))
  "OK"
}
