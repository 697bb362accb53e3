// Profiles that are near their quota, or over it.
import ../article { Clipping }

const quota = 250_000  // words and marks

fn profile_with_words(count: Size) -> Profile {
  Profile([Terms.of(List.filled_by(count, i => i), i => ("word{i}", 1))])
}

// Ann's profile has room for this many more words and marks. It has none of the words of "a", which
// has this text, or of "b", which is "Fire".
fn near_quota(room: Size, text: Clipping) -> State {
  var state = State {}
  state.subscribe("ann", profile_with_words(quota - room), 10)
  state.print("a", text)
  state.print("b", "Fire")
  state
}

// Neither "a" nor "b" matches Ann, so these two give them to her by hand, and return their labels.
fn State.find_both(edit self) -> (Label, Label) {
  _ = @add_finds("ann", ["a", "b"].map(article => Find { article, score: 0, words: [] }))
  (:find(1), :find(2))
}

fn State.deliver_both(edit self) -> (Label, Label) {
  var mailbox = Mailbox()
  for article in ["a", "b"] {
    delivery = Delivery { article, score: 0, threshold: 0, words: [] }
    @deliveries.insert(("ann", mailbox.add()), delivery)
  }

  _ = mailbox.take_unsent(2)
  @mailboxes.put("ann", mailbox)
  (:delivery(1), :delivery(2))
}

test "a subscription can't start over its quota" {
  var state = State {}
  expect state.subscribe("ann", profile_with_words(quota + 1), 10) fails Rejection.full
  expect state.pace("ann") fails Rejection.unsubscribed
  state.subscribe("ann", profile_with_words(quota), 10)
}

test "a profile can't grow past its quota, and a mark can still be taken back" {
  var state = near_quota(4, "Fire at dawn")  // The first mark and its three words just fit.
  (a, b) = if each(true, false) { state.deliver_both() } else { state.find_both() }

  state.mark("ann", a, :useful)
  expect state.mark("ann", b, :useful) fails Rejection.full
  state.unmark("ann", a)
  state.mark("ann", b, :useful)
}

test "a correction may take a profile past its quota, and the mark can still be taken back" {
  room = 3  // Both marks and their one word would fit, but for the correction.
  var state = near_quota(room, "Fire")
  (a, b) = state.find_both()
  state.mark("ann", a, :useful)

  state.fix("a", "Fire at the mill")
  expect state.mark("ann", b, :useful) fails Rejection.full
  state.unmark("ann", a)
  expect state.profile("ann") == profile_with_words(quota - room)
  state.mark("ann", b, :useful)
}

test "a profile that's over its quota takes a repeated mark, or one that makes it no larger" {
  var state = near_quota(2, "Fire")  // The mark and its word just fit, until the correction.
  (a, _) = state.find_both()
  state.mark("ann", a, :useful)
  state.fix("a", "Fire at the mill")

  before = state.profile("ann")
  expect state.mark("ann", a, :useful) succeeds
  expect state.profile("ann") == before
  expect state.mark("ann", a, :useless) succeeds
}
