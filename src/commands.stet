// What a reader's commands do with the state, apart from those that need their session.
import ./label { Label }
import ./pace { Wanted }
import ./profile { Verdict }
import ./replies
import ./state { Reader, State }

pub type Change = unsubscribe | want(Wanted) | mark(Label, Verdict) | unmark(Label)
pub type Query = status | reread(Label) | marks | profile | finds

pub fn apply(edit state: State, reader: Reader, change: Change) {
  claim if succeeds {
    match change {
      :unsubscribe => State.unsubscribe(_, reader) returned _
      :want(wanted) => State.set_wanted(_, reader, wanted) returned _
      :mark(label, verdict) => State.mark(_, reader, label, verdict) returned _
      :unmark(label) => State.unmark(_, reader, label) returned _
    }
  }

  // It does nothing else, so marks and thresholds aren't lost as a side effect.
  claim before State.unsubscribe(_, _) { change == :unsubscribe }
  claim before State.set_wanted(_, _, wanted) { change == :want(wanted) }
  claim before State.mark(_, _, label, verdict) { change == :mark(label, verdict) }
  claim before State.unmark(_, _, label) { change == :unmark(label) }

  match change {
    :unsubscribe => state.unsubscribe(reader)
    :want(wanted) => state.set_wanted(reader, wanted)
    :mark(label, verdict) => state.mark(reader, label, verdict)
    :unmark(label) => state.unmark(reader, label)
  }
}

pub fn answer(state: State, reader: Reader, query: Query) -> Text {
  match query {
    :status => replies.status(state.pace(reader), state.mailbox(reader))
    :reread(label) => replies.reread(state.reread(reader, label))
    :finds => replies.count(state.find_count(reader))
    :marks => replies.marks(state.profile(reader))
    :profile => replies.top_words(state.top_words(reader))
  }
}
