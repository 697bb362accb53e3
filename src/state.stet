// The stored data. Its parts, in state/, have the rules and each kind of change.
part state/correcting, state/counting, state/finding, state/held_counts, state/independence
part state/marking, state/publishing, state/reading, state/rules, state/searching, state/sending
part state/subscribing

import server/saved_state
import server/store
import ./article { Article, Reference }
import ./finds { Find }
import ./label { Label, Number }
import ./letter { Letter }
import ./mailbox { Delivery, Follower, Mailbox }
import ./pace { Pace, Wanted }
import ./profile { LabeledTerms, Profile, Verdict }
import ./rejection { Rejection }
import ./terms { Terms }

const words_per_delivery = 5

// The name that goes with a reader's token.
pub type Reader = Text

pub type State {
  articles: store.Table<Reference, Article, store.OnDisk> = store.Table(),
  articles_with_word: store.Table<Text, Int, store.OnDisk> = store.Table(),

  // A subscription is a row in each of these. They're apart because a profile is large, and every
  // article rewrites every pace.
  profiles: store.Table<Reader, Profile> = store.Table(),
  paces: store.Table<Reader, Pace> = store.Table(),

  mailboxes: store.Table<Reader, Mailbox> = store.Table(),
  deliveries: store.Table<(Reader, Number), Delivery, store.OnDisk> = store.Table(),
  finds: store.Table<(Reader, Number), Find, store.OnDisk> = store.Table(),
}

pub State is store.Tables

pub const database = saved_state.Database<State>.new()

pub fn State.new() -> State { State {} }

fn State.article(self, reference: Reference) -> Article {
  @articles.get(reference) else panic("an article is never removed")
}
