// The stored data, and the rules that every change to it has to follow.
import server/saved_state
import server/store
import ./article { Article, Clipping, Reference }
import ./rejection { Rejection }

pub type State { articles: store.Table<Reference, Article, store.OnDisk> = store.Table() }

pub State is store.Tables

pub const database = saved_state.Database<State>.new()

pub State is saved_state.Stored {
  // This runs after every change, and nothing is saved if a rule is broken.
  fn rules(before: State, after: State, edit tx: saved_state.Tx) {
    articles_are_fixed = after.articles.all_old_rows(before.articles, _ => false)
    tx.guard_rule("an article is never changed or removed", articles_are_fixed)
  }
}

pub type Publication = new | repeat

// A repeat changes nothing, so a publisher that got no reply can safely send an article again.
pub fn State.publish(edit self, reference: Reference, text: Clipping) -> Publication {
  if @articles.get(reference) is some(earlier) {
    if earlier.text != text { fail Rejection.conflict }
    return :repeat
  }

  @articles.insert(reference, Article { text })
  :new
}
