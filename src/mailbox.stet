// A reader's deliveries, and how far they have been sent. They outlast a subscription, so that no
// number is used twice.
import server/store
import ./article { Reference }
import ./label { Number }
import ./profile { Score }

pub data Delivery {
  article: Reference,
  score: Score,
  threshold: Score,   // the reader's, when the article was published
  words: List<Text>,  // those that counted most, from the strongest down
}

// Stands for one FOLLOW command. Only a reader's latest is sent anything, or a connection that has
// silently died could swallow deliveries.
pub type Follower = Int

pub type Mailbox {
  pub readonly matched: Int = 0,
  pub readonly sent: Int = 0,
  pub readonly follower: Follower = 0,
} where 0 <= sent <= matched
  claim every method except [take_unsent] { @sent == old @sent }

pub Mailbox is store.Row

pub fn Mailbox.new() -> Mailbox { Mailbox {} }

pub fn Mailbox.add(edit self) -> Number {
  @matched += 1
  @matched
}

pub fn Mailbox.follow(edit self) -> Follower {
  @follower += 1
  @follower
}

pub fn Mailbox.has_news_for(self, follower: Follower) -> Bool {
  claim if @sent < @matched { result }

  follower != @follower or @sent < @matched
}

// Counts the next few deliveries as sent, and returns their numbers.
pub fn Mailbox.take_unsent(edit self, limit: Size) -> List<Number> {
  // It gives exactly the numbers that `sent` moves past, in order, so none is given twice or
  // skipped.
  claim @sent == min(old @sent + limit, @matched) and result.size == @sent - old @sent
  claim every i in 0..result.size { result[i] == old @sent + 1 + i }
  claim @matched == old @matched

  already_sent = @sent
  count = min(limit, @matched - @sent)
  @sent += count
  List.filled_by(count, i => already_sent + 1 + i)
}
