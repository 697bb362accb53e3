// The stored data. Its parts, in state/, have the rules and each kind of change.
part state/correcting, state/independence, state/looking_back, state/marking, state/rules
part state/subscribing

import server/saved_state
import server/store
import ./article { Article, Reference }
import ./finds { Find }
import ./label { Label }
import ./mailbox { Delivery, Follower, Letter, Mailbox, Number }
import ./pace { Pace, Wanted }
import ./profile { Archive, Profile, Verdict }
import ./rejection { Rejection }
import ./terms { Terms }

const words_per_delivery = 5
const letters_per_batch = 8  // One save covers this many, and each may hold a whole page.

// The name that goes with a reader's token.
pub type Reader = Text

pub type State {
  articles: store.Table<Reference, Article, store.OnDisk> = store.Table(),
  articles_with_word: store.Table<Text, Int, store.OnDisk> = store.Table(),

  // A subscription is a row in each of these. They're apart because a profile is large, and every
  // article rewrites every pace.
  profiles: store.Table<Reader, Profile> = store.Table(),
  paces: store.Table<Reader, Pace> = store.Table(),

  mailboxes: store.Table<Reader, Mailbox> = store.Table(),
  deliveries: store.Table<(Reader, Number), Delivery, store.OnDisk> = store.Table(),

  // Each reader's are numbered from 1, with no gaps, and apart from their deliveries.
  finds: store.Table<(Reader, Number), Find, store.OnDisk> = store.Table(),
}

pub State is store.Tables

pub const database = saved_state.Database<State>.new()

pub fn State.new() -> State { State {} }

// ## Publishing

pub type Publication = new | repeat

// A repeat changes nothing, so a publisher that got no reply can safely send an article again.
pub fn State.publish(edit self, reference: Reference, article: Article) -> Publication {
  claim identical(@profiles, old @profiles)
  claim if (old @articles).row(reference) is some(earlier) {
    identical(self, old self)
      and if earlier.text == article.text {
        succeeds and result == :repeat
      } else {
        fails Rejection.conflict
      }
  } else {
    succeeds and result == :new and @has_added(old self, reference, article)
  }

  // Every subscriber is offered the same words, weighted by counts that include this article.
  claim if succeeds and result == :new {
    counts = article.terms.keys().map(word => @exact_count(word))
    weighted = terms.weighted_by_rarity(article.terms, counts, @articles.count_in(:all))
    every reader: Reader { @was_offered(old self, reader, reference, weighted) }
  }

  if @articles.get(reference) is some(earlier) {
    if earlier.text != article.text { fail Rejection.conflict }
    return :repeat
  }

  @articles.insert(reference, article)
  for word, _ in article.terms {
    invariant every other: Text {
      is_done = article.terms.has(other) and not _rest.has(other)
      @exact_count(other) == (old self).exact_count(other) + if is_done { 1 } else { 0 }
    }

    @articles_with_word.put(word, @count_with(word) + 1)
  }

  counts = @counts_with(article.terms.keys())
  @offer_to_all(reference, terms.weighted_by_rarity(article.terms, counts, @articles.size()))
  :new
}

// Whether the article has joined the others, and each of its words has been counted once.
spec fn State.has_added(self, was: State, reference: Reference, article: Article) -> Bool {
  identical(@articles.row(reference), some(article))
    and @articles.differs_only_at(was.articles, reference)
    and every word: Text {
      @exact_count(word) == was.exact_count(word) + if article.terms.has(word) { 1 } else { 0 }
    }
}

spec fn State.exact_count(self, word: Str) -> Int { @articles_with_word.row(word) else 0 }

fn State.count_with(self, word: Str) -> Int { @articles_with_word.get(word) else 0 }

fn State.counts_with(self, words: [Text]) -> List<Int> {
  claim result == words.map(word => @exact_count(word))

  words.map(word => @count_with(word))
}

fn State.offer_to_all(edit self, article: Reference, weighted: Terms) {
  claim every reader: Reader { @was_offered(old self, reader, article, weighted) }

  readers = @paces.all().keys()
  for done, reader in readers {
    invariant every other: Reader {
      if readers[..done].has(other) {
        @was_offered(old self, other, article, weighted)
      } else {
        @has_same_mail(old self, other) and @paces.row(other) == (old @paces).row(other)
      }
    }

    @offer(reader, article, weighted)
  }
}

// Whether a subscriber got the article exactly if their own profile's score met their own
// threshold, and that threshold has moved to suit. Anyone else is left as they were.
spec fn State.was_offered(
  self,
  was: State,
  reader: Reader,
  article: Reference,
  weighted: Terms,
) -> Bool {
  pace =
    was.paces.row(reader) else return @has_same_mail(was, reader) and @paces.row(reader) is none
  profile = was.profiles.row(reader) else return false
  score = profile.exact_score(weighted)

  @paces.row(reader) is some(moved)
    and moved.wanted == pace.wanted
    and moved.threshold == pace.next_threshold(score)
    and if score >= pace.threshold {
      @has_one_more_delivery(was, reader)
        and @deliveries.row((reader, @mailbox(reader).matched)) is some(delivery)
        and delivery.article == article
        and delivery.score == score
        and delivery.threshold == pace.threshold
        and delivery.words == profile.strongest_words(weighted, words_per_delivery)
    } else {
      @has_same_mail(was, reader)
    }
}

spec fn State.has_same_mail(self, was: State, reader: Reader) -> Bool {
  @mailboxes.row(reader) == was.mailboxes.row(reader) and every number: Number {
    @deliveries.row((reader, number)) == was.deliveries.row((reader, number))
  }
}

// The new one isn't counted as sent.
spec fn State.has_one_more_delivery(self, was: State, reader: Reader) -> Bool {
  earlier = was.mailbox(reader)
  later = @mailbox(reader)
  later.matched == earlier.matched + 1
    and later.sent == earlier.sent
    and later.follower == earlier.follower
    and every number: Number {
      number == later.matched
        or @deliveries.row((reader, number)) == was.deliveries.row((reader, number))
    }
}

// Delivers a new article to a subscriber if it meets their threshold.
fn State.offer(edit self, reader: Reader, article: Reference, weighted: Terms) {
  score = @profiles.read(reader, profile => profile.score(weighted))
    else panic("a subscriber has a profile")
  var pace = @paces.get(reader) else panic("a subscriber has a pace")
  threshold = pace.threshold
  is_delivered = pace.admit(score)
  @paces.put(reader, pace)
  if not is_delivered { return }

  words = @profiles.read(reader, profile => profile.strongest_words(weighted, words_per_delivery))
    else panic("a subscriber has a profile")
  var mailbox = @mailbox(reader)
  @deliveries.insert((reader, mailbox.add()), Delivery { article, score, threshold, words })
  @mailboxes.put(reader, mailbox)
}

// ## Deliveries

pub fn State.mailbox(self, reader: Reader) -> Mailbox { @mailboxes.get(reader) else Mailbox() }

// Whether everything but this reader's mailbox is as it was, and so is their count of matches.
spec fn State.changed_only_sending(self, was: State, reader: Reader) -> Bool {
  identical(self, State { ..was, mailboxes: @mailboxes })
    and @mailboxes.differs_only_at(was.mailboxes, reader)
    and @mailbox(reader).matched == was.mailbox(reader).matched
}

// Makes the caller the reader's only follower. Also returns how many deliveries were sent before.
pub fn State.follow(edit self, reader: Reader) -> (Follower, Int) {
  spec earlier = (old self).mailbox(reader)
  claim @changed_only_sending(old self, reader)
  claim @mailbox(reader).sent == earlier.sent and result.1 == earlier.sent
  claim @mailbox(reader).follower == result.0 and result.0 == earlier.follower + 1

  var mailbox = @mailbox(reader)
  follower = mailbox.follow()
  @mailboxes.put(reader, mailbox)
  (follower, mailbox.sent)
}

// Counts the next few deliveries as sent, and returns them. Returns none if there's a newer
// follower.
pub fn State.take_unsent(edit self, reader: Reader, follower: Follower) -> List<Letter>? {
  spec earlier = (old self).mailbox(reader)
  claim @changed_only_sending(old self, reader) and @mailbox(reader).follower == earlier.follower
  claim (result is none) == (follower != earlier.follower)

  // It returns exactly the deliveries that the count of those sent moves past.
  claim if result is some(letters) {
    letters.size == min(earlier.matched - earlier.sent, letters_per_batch)
      and @mailbox(reader).sent == earlier.sent + letters.size
      and every i in 0..letters.size {
        letters[i].number == earlier.sent + 1 + i and @is_letter_to(reader, letters[i])
      }
  } else {
    identical(self, old self)
  }

  // So a follower never waits while a delivery does.
  claim if result is some(letters) and earlier.sent < earlier.matched { not letters.is_empty() }

  var mailbox = @mailbox(reader)
  if mailbox.follower != follower { return none }
  numbers = mailbox.take_unsent(letters_per_batch)
  @mailboxes.put(reader, mailbox)
  numbers.map(number => @letter(reader, number))
}

// Whether it shows this reader's own delivery of that number, with its article's text.
spec fn State.is_letter_to(self, reader: Reader, letter: Letter) -> Bool {
  @deliveries.row((reader, letter.number)) == letter.delivery
    and @articles.row(letter.delivery.article) is some(article)
    and article.text == letter.text
}

pub fn State.sent_letter(self, reader: Reader, number: Number) -> Letter {
  claim succeeds == (1 <= number <= @mailbox(reader).sent)
  claim if succeeds { result.number == number and @is_letter_to(reader, result) }

  @check_sent(reader, number)
  @letter(reader, number)
}

// A delivery that's still waiting can't be seen, or it would arrive again when it's sent.
fn State.check_sent(self, reader: Reader, number: Number) {
  if not (1 <= number <= @mailbox(reader).sent) { fail Rejection.missing }
}

fn State.letter(self, reader: Reader, number: Number) -> Letter {
  delivery = @delivery(reader, number)
  Letter { number, delivery, text: @article(delivery.article).text }
}

fn State.delivery(self, reader: Reader, number: Number) -> Delivery {
  @deliveries.get((reader, number)) else panic("deliveries are numbered with no gaps")
}

fn State.article(self, reference: Reference) -> Article {
  @articles.get(reference) else panic("an article is never removed")
}
