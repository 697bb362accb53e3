// The stored data, and the rules that every change to it has to follow.
import server/saved_state
import server/store
import ./article { Article, Clipping, Reference }
import ./pace { Pace, Wanted }
import ./profile { Profile }
import ./rejection { Rejection }

// The name that goes with a reader's token.
pub type Reader = Text

pub type State {
  articles: store.Table<Reference, Article, store.OnDisk> = store.Table(),

  // A subscription is a row in each of these. They're apart because a profile is large, and every
  // article rewrites every pace.
  profiles: store.Table<Reader, Profile> = store.Table(),
  paces: store.Table<Reader, Pace> = store.Table(),
}

pub State is store.Tables

pub const database = saved_state.Database<State>.new()

pub State is saved_state.Stored {
  // This runs after every change, and nothing is saved if a rule is broken.
  fn rules(before: State, after: State, edit tx: saved_state.Tx) {
    articles_are_fixed = after.articles.all_old_rows(before.articles, _ => false)
    tx.guard_rule("an article is never changed or removed", articles_are_fixed)
  }
}

// ## Subscriptions

pub fn State.subscribe(edit self, reader: Reader, profile: Profile, wanted: Wanted) {
  if @profiles.has(reader) { fail Rejection.subscribed }
  @profiles.put(reader, profile)
  @paces.put(reader, Pace(wanted))
}

pub fn State.unsubscribe(edit self, reader: Reader) {
  if not @profiles.has(reader) { fail Rejection.unsubscribed }
  @profiles.remove(reader)
  @paces.remove(reader)
}

pub fn State.set_wanted(edit self, reader: Reader, wanted: Wanted) {
  if not @paces.update(reader, pace => { pace.wanted = wanted }) { fail Rejection.unsubscribed }
}

pub fn State.pace(self, reader: Reader) -> Pace {
  @paces.get(reader) else fail Rejection.unsubscribed
}

// ## Publishing

pub type Publication = new | repeat

// A repeat changes nothing, so a publisher that got no reply can safely send an article again.
pub fn State.publish(edit self, reference: Reference, text: Clipping) -> Publication {
  if @articles.get(reference) is some(earlier) {
    if earlier.text != text { fail Rejection.conflict }
    return :repeat
  }

  @articles.insert(reference, Article { text })
  :new
}
