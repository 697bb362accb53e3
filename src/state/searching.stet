// Searches the archive for the best articles that a reader hasn't had.
part of state

import ../finds { Search }

// Whether they're in order, and no candidate that's left out would have had a place.
spec fn State.are_best(self, reader: Reader, search: Search, best: [Find]) -> Bool {
  best.size <= search.count
    and finds.is_ranked(best)
    and every find in best { @is_true_find(reader, search, find) }
    and every article: Reference {
      if @is_candidate(reader, search, article) {
        finds.accounts_for(best, search.count, article, @score_now(reader, article))
      }
    }
}

spec fn State.is_candidate(self, reader: Reader, search: Search, article: Reference) -> Bool {
  @articles.row(article) is not none
    and article.starts_with(search.prefix)
    and not @has_had(reader, article)
    and @score_now(reader, article) >= 20_000
}

spec fn State.is_true_find(self, reader: Reader, search: Search, find: Find) -> Bool {
  @is_candidate(reader, search, find.article)
    and find.score == @score_now(reader, find.article)
    and @profiles.row(reader) is some(profile)
    and @articles.row(find.article) is some(saved)
    and find.words == profile.strongest_words(@weighted_now(saved.terms), words_per_delivery)
}

spec fn State.score_now(self, reader: Reader, article: Reference) -> Int {
  profile = @profiles.row(reader) else return 0
  saved = @articles.row(article) else return 0
  profile.exact_score(@weighted_now(saved.terms))
}

spec fn State.weighted_now(self, saved: Terms) -> Terms {
  opaque
  counts = saved.keys().map(word => @saved_count(word))
  terms.weighted_by_rarity(saved, counts, @articles.count_in(:all))
}

// Returns the finds from the best down. It reads every article under the prefix, so call it on a
// snapshot, and not in a change, which would hold up every other. It holds up to `held` words'
// counts in memory, which changes only its speed.
pub fn State.search(self, reader: Reader, search: Search, held: Size) -> List<Find> {
  claim if @is_subscribed(reader) {
    succeeds and @are_best(reader, search, result)
  } else {
    fails Rejection.unsubscribed
  }

  claim if succeeds {
    every find in result { not @is_scrap(find.article) }
  }

  profile = @profile(reader)
  had = @articles_had(reader)
  articles = @articles.size()
  repeated = @counts_to_hold(search.prefix, held)

  var best = List<Find>()
  for row in @articles.all().with_prefix(search.prefix) {
    invariant best.size <= search.count and finds.is_ranked(best)
    invariant every find in best { @is_true_find(reader, search, find) }
    invariant every find in best { not @is_scrap(find.article) }
    invariant every find in best { not _rest.rows_left().has(find.article) }
    invariant every other: Reference {
      if @is_candidate(reader, search, other) and not _rest.rows_left().has(other) {
        @score_now(reader, other) <= Int.max_value()
          and finds.accounts_for(best, search.count, other, @score_now(reader, other))
      }
    }

    article = row.key()
    if had.has(article) { continue }
    prove article.starts_with(search.prefix)
    weighted = row.read(saved => {
      prove identical(@articles.row(article), some(saved))
      @weigh_saved(saved.terms, repeated, articles)
    })

    prove if @is_scrap(article) { weighted.is_empty() }
    prove @articles.row(article) is some(stored)
      and identical(weighted, @weighted_now(stored.terms))
    score = profile.score(weighted)
    prove if @is_scrap(article) { score == 0 }
    prove score == @score_now(reader, article)
    prove @is_candidate(reader, search, article) == (score >= finds.min_score)
    if score >= finds.min_score and finds.has_place(best, search.count, article, score) {
      words = profile.strongest_words(weighted, words_per_delivery)
      finds.rank(edit best, search.count, Find { article, score, words })
    }
  }

  best
}

fn State.weigh_saved(self, saved: Terms, repeated: RepeatedWords, articles: Int) -> Terms {
  proved require articles == @articles.count_in(:all)
  proved require @agrees_with(repeated)
  claim identical(result, @weighted_now(saved))
  claim if terms.is_scrap(saved) { result.is_empty() }

  terms.weighted_by_rarity(saved, @saved_counts(saved.keys(), repeated), articles)
}

// ## What a reader has had

// Whether it's among their deliveries, sent or waiting, or their finds.
spec fn State.has_had(self, reader: Reader, article: Reference) -> Bool {
  any key: (Reader, Number) {
    key.0 == reader
      and (@deliveries.row(key)?.article == article or @finds.row(key)?.article == article)
  }
}

fn State.articles_had(self, reader: Reader) -> Set<Reference> {
  claim every article: Reference { result.has(article) == @has_had(reader, article) }

  var had = Set<Reference>()
  for row in @deliveries.all().under(reader) {
    invariant every article: Reference {
      if had.has(article) { @has_had(reader, article) }
    }

    invariant every key: (Reader, Number) {
      if key.0 == reader and @deliveries.row(key) is some(delivery) {
        had.has(delivery.article) or _rest.rows_left().has(key)
      }
    }

    had.add(row.value().article)
  }

  for row in @finds.all().under(reader) {
    invariant every article: Reference {
      if had.has(article) { @has_had(reader, article) }
    }

    invariant every key: (Reader, Number) {
      if key.0 == reader and @deliveries.row(key) is some(delivery) { had.has(delivery.article) }
    }

    invariant every key: (Reader, Number) {
      if key.0 == reader and @finds.row(key) is some(find) {
        had.has(find.article) or _rest.rows_left().has(key)
      }
    }

    had.add(row.value().article)
  }

  had
}
