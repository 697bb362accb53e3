// Saves a new article, and offers it to every subscriber.
part of state

pub type Publication = new | repeat

// A repeat changes nothing, so a publisher that got no reply can safely send an article again.
pub fn State.publish(edit self, reference: Reference, article: Article) -> Publication {
  claim identical(@profiles, old @profiles)
  claim if (old @articles).row(reference) is some(earlier) {
    identical(self, old self)
      and if earlier.text == article.text {
        succeeds and result == :repeat
      } else {
        fails Rejection.conflict
      }
  } else {
    succeeds and result == :new and @has_added(old self, reference, article)
  }

  // Every subscriber is offered the same words, weighted by counts that include this article.
  claim if succeeds and result == :new {
    counts = article.terms.keys().map(word => @exact_count(word))
    weighted = terms.weighted_by_rarity(article.terms, counts, @articles.count_in(:all))
    every reader: Reader { @was_offered(old self, reader, reference, weighted) }
  }

  if @articles.get(reference) is some(earlier) {
    if earlier.text != article.text { fail Rejection.conflict }
    return :repeat
  }

  @articles.insert(reference, article)
  @recount(Terms(), article.terms)

  counts = @counts_with(article.terms.keys())
  @offer_to_all(reference, terms.weighted_by_rarity(article.terms, counts, @articles.size()))
  :new
}

// Whether the article has joined the others, and each of its words has been counted once.
spec fn State.has_added(self, was: State, reference: Reference, article: Article) -> Bool {
  identical(@articles.row(reference), some(article))
    and @articles.differs_only_at(was.articles, reference)
    and every word: Text {
      @exact_count(word) == was.exact_count(word) + one_if(article.terms.has(word))
    }
}

// ## Offering

fn State.offer_to_all(edit self, article: Reference, weighted: Terms) {
  claim every reader: Reader { @was_offered(old self, reader, article, weighted) }

  readers = @paces.all().keys()
  for done, reader in readers {
    invariant every other: Reader {
      if readers[..done].has(other) {
        @was_offered(old self, other, article, weighted)
      } else {
        @has_same_mail(old self, other) and @paces.row(other) == (old @paces).row(other)
      }
    }

    @offer(reader, article, weighted)
  }
}

// Whether a subscriber got the article exactly if their own profile's score met their own
// threshold, and that threshold has moved to suit. Anyone else is left as they were.
spec fn State.was_offered(
  self,
  was: State,
  reader: Reader,
  article: Reference,
  weighted: Terms,
) -> Bool {
  pace =
    was.paces.row(reader) else return @has_same_mail(was, reader) and @paces.row(reader) is none
  profile = was.profiles.row(reader) else return false
  score = profile.exact_score(weighted)

  @paces.row(reader) is some(moved)
    and moved.wanted == pace.wanted
    and moved.threshold == pace.next_threshold(score)
    and if score >= pace.threshold {
      @has_one_more_delivery(was, reader)
        and @deliveries.row((reader, @mailbox(reader).matched)) is some(delivery)
        and delivery.article == article
        and delivery.score == score
        and delivery.threshold == pace.threshold
        and delivery.words == profile.strongest_words(weighted, words_per_delivery)
    } else {
      @has_same_mail(was, reader)
    }
}

spec fn State.has_same_mail(self, was: State, reader: Reader) -> Bool {
  @mailboxes.row(reader) == was.mailboxes.row(reader) and every number: Number {
    @deliveries.row((reader, number)) == was.deliveries.row((reader, number))
  }
}

// The new one isn't counted as sent.
spec fn State.has_one_more_delivery(self, was: State, reader: Reader) -> Bool {
  earlier = was.mailbox(reader)
  later = @mailbox(reader)
  later.matched == earlier.matched + 1
    and later.sent == earlier.sent
    and later.follower == earlier.follower
    and every number: Number {
      number == later.matched
        or @deliveries.row((reader, number)) == was.deliveries.row((reader, number))
    }
}

// Delivers a new article to a subscriber if it meets their threshold.
fn State.offer(edit self, reader: Reader, article: Reference, weighted: Terms) {
  score = @profiles.read(reader, profile => profile.score(weighted))
    else panic("a subscriber has a profile")
  var pace = @paces.get(reader) else panic("a subscriber has a pace")
  threshold = pace.threshold
  is_delivered = pace.admit(score)
  @paces.put(reader, pace)
  if not is_delivered { return }

  words = @profiles.read(reader, profile => profile.strongest_words(weighted, words_per_delivery))
    else panic("a subscriber has a profile")
  var mailbox = @mailbox(reader)
  @deliveries.insert((reader, mailbox.add()), Delivery { article, score, threshold, words })
  @mailboxes.put(reader, mailbox)
}
