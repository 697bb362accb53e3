// A reader's deliveries, and how many there are. They outlast a subscription, so that no number is
// used twice.
import server/store
import ./article { Reference }
import ./profile { Score }

// Each reader's deliveries are numbered from 1, with no gaps.
pub type Number = Int

pub data Delivery {
  article: Reference,
  score: Score,
  threshold: Score,   // the reader's, when the article was published
  words: List<Text>,  // those that counted most, from the strongest down
}

pub type Mailbox { pub readonly matched: Int = 0 } where 0 <= matched

pub Mailbox is store.Row

pub fn Mailbox.new() -> Mailbox { Mailbox {} }

pub fn Mailbox.add(edit self) -> Number {
  @matched += 1
  @matched
}
