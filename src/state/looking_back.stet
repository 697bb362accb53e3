// Searches the archive for the best articles that a reader hasn't had, and keeps them as finds.
part of state

import ../article { Clipping }
import ../finds { Search }

// Reading all of the words' counts in one pass is quicker than looking each one up, if a search
// covers more than one article in this many.
const broad_search_ratio = 20

// The most counts that a search holds in memory. It's the most words that 20,000 articles of 200
// words can repeat.
pub const max_held = 2_000_000

// The counts of words that are in more than one article. That leaves out most of a scanner's noise.
// Unless it has them all, a word that isn't here has to be looked up.
data RepeatedWords { counts: Map<Text, Int> = Map(), has_all: Bool = false }

// Whether they're in order, and no candidate that's left out would have had a place.
spec fn State.are_best(self, reader: Reader, search: Search, best: [Find]) -> Bool {
  best.size <= search.count
    and finds.is_ranked(best)
    and every find in best { @is_true_find(reader, search, find) }
    and every article: Reference {
      if @is_candidate(reader, search, article) {
        finds.accounts_for(best, search.count, article, @score_now(reader, article))
      }
    }
}

spec fn State.is_candidate(self, reader: Reader, search: Search, article: Reference) -> Bool {
  @articles.row(article) is not none
    and article.starts_with(search.prefix)
    and not @has_had(reader, article)
    and @score_now(reader, article) >= 20_000
}

spec fn State.is_true_find(self, reader: Reader, search: Search, find: Find) -> Bool {
  @is_candidate(reader, search, find.article)
    and find.score == @score_now(reader, find.article)
    and @profiles.row(reader) is some(profile)
    and @articles.row(find.article) is some(saved)
    and find.words == profile.strongest_words(@weighted_now(saved.terms), words_per_delivery)
}

spec fn State.score_now(self, reader: Reader, article: Reference) -> Int {
  profile = @profiles.row(reader) else return 0
  saved = @articles.row(article) else return 0
  profile.exact_score(@weighted_now(saved.terms))
}

spec fn State.weighted_now(self, saved: Terms) -> Terms {
  opaque
  counts = saved.keys().map(word => max(@exact_count(word), 1))
  terms.weighted_by_rarity(saved, counts, @articles.count_in(:all))
}

// Returns them from the best down. It reads every article under the prefix, so call it on a
// snapshot, and not in a change, which would hold up every other. It holds up to `held` words'
// counts in memory, which changes only its speed.
pub fn State.search(self, reader: Reader, search: Search, held: Size = max_held) -> List<Find> {
  claim if @is_subscribed(reader) {
    succeeds and @are_best(reader, search, result)
  } else {
    fails Rejection.unsubscribed
  }

  claim if succeeds {
    every find in result { not @is_scrap(find.article) }
  }

  profile = @profile(reader)
  had = @articles_had(reader)
  articles = @articles.size()
  is_broad = @articles.count_prefix(search.prefix) > articles / broad_search_ratio
  repeated = if is_broad { @repeated_words(held) } else { RepeatedWords {} }

  var best = List<Find>()
  for row in @articles.all().with_prefix(search.prefix) {
    invariant best.size <= search.count and finds.is_ranked(best)
    invariant every find in best { @is_true_find(reader, search, find) }
    invariant every find in best { not @is_scrap(find.article) }
    invariant every find in best { not _rest.rows_left().has(find.article) }
    invariant every other: Reference {
      if @is_candidate(reader, search, other) and not _rest.rows_left().has(other) {
        @score_now(reader, other) <= Int.max_value()
          and finds.accounts_for(best, search.count, other, @score_now(reader, other))
      }
    }

    article = row.key()
    if had.has(article) { continue }
    prove article.starts_with(search.prefix)
    weighted = row.read(saved => {
      prove identical(@articles.row(article), some(saved))
      @weigh_saved(saved.terms, repeated, articles)
    })

    prove if @is_scrap(article) { weighted.is_empty() }
    prove @articles.row(article) is some(stored)
      and identical(weighted, @weighted_now(stored.terms))
    score = profile.score(weighted)
    prove if @is_scrap(article) { score == 0 }
    prove score == @score_now(reader, article)
    prove @is_candidate(reader, search, article) == (score >= finds.min_score)
    if score >= finds.min_score and finds.has_place(best, search.count, article, score) {
      words = profile.strongest_words(weighted, words_per_delivery)
      finds.rank(edit best, search.count, Find { article, score, words })
    }
  }

  best
}

// Whether it's among their deliveries, sent or waiting, or their finds.
spec fn State.has_had(self, reader: Reader, article: Reference) -> Bool {
  any key: (Reader, Number) {
    key.0 == reader
      and (@deliveries.row(key)?.article == article or @finds.row(key)?.article == article)
  }
}

fn State.articles_had(self, reader: Reader) -> Set<Reference> {
  claim every article: Reference { result.has(article) == @has_had(reader, article) }

  var had = Set<Reference>()
  for row in @deliveries.all().under(reader) {
    invariant every article: Reference {
      if had.has(article) { @has_had(reader, article) }
    }

    invariant every key: (Reader, Number) {
      if key.0 == reader and @deliveries.row(key) is some(delivery) {
        had.has(delivery.article) or _rest.rows_left().has(key)
      }
    }

    had.add(row.value().article)
  }

  for row in @finds.all().under(reader) {
    invariant every article: Reference {
      if had.has(article) { @has_had(reader, article) }
    }

    invariant every key: (Reader, Number) {
      if key.0 == reader and @deliveries.row(key) is some(delivery) { had.has(delivery.article) }
    }

    invariant every key: (Reader, Number) {
      if key.0 == reader and @finds.row(key) is some(find) {
        had.has(find.article) or _rest.rows_left().has(key)
      }
    }

    had.add(row.value().article)
  }

  had
}

spec fn State.agrees_with(self, repeated: RepeatedWords) -> Bool {
  every word: Text {
    match repeated.counts.get(word) {
      some(count) => count == max(@exact_count(word), 1)
      none => not repeated.has_all or @exact_count(word) <= 1
    }
  }
}

// Returns the first `limit` of them.
fn State.repeated_words(self, limit: Size) -> RepeatedWords {
  claim @agrees_with(result) and result.counts.size <= limit

  var counts = Map<Text, Int>()
  for row in @articles_with_word.all() {
    invariant every word: Text {
      match counts.get(word) {
        some(count) => count == max(@exact_count(word), 1)
        none => _rest.rows_left().has(word) or @exact_count(word) <= 1
      }
    }

    if row.value() <= 1 { continue }
    if counts.size == limit { return RepeatedWords { counts } }
    counts[row.key()] = row.value()
  }

  RepeatedWords { counts, has_all: true }
}

fn State.weigh_saved(self, saved: Terms, repeated: RepeatedWords, articles: Int) -> Terms {
  proved require articles == @articles.count_in(:all)
  proved require @agrees_with(repeated)
  claim identical(result, @weighted_now(saved))
  claim if terms.is_scrap(saved) { result.is_empty() }

  terms.weighted_by_rarity(saved, @saved_counts(saved.keys(), repeated), articles)
}

// A saved article has already been counted, so each of its words is in one article at least.
fn State.saved_counts(self, words: [Text], repeated: RepeatedWords) -> List<Int> {
  proved require @agrees_with(repeated)
  claim result == words.map(word => max(@exact_count(word), 1))

  words.map(word => {
    repeated.counts.get(word) else if repeated.has_all { 1 } else { max(@count_with(word), 1) }
  })
}

// ## Finds

pub fn State.find_count(self, reader: Reader) -> Int { @finds.count_under(reader) }

// Whether everything but this reader's finds is as it was, including every threshold.
spec fn State.changed_only_finds(self, was: State, reader: Reader) -> Bool {
  identical(self, State { ..was, finds: @finds })
    and every other: Reader { other == reader or @has_same_finds(was, other) }
}

spec fn State.has_same_finds(self, was: State, reader: Reader) -> Bool {
  @finds.count_in(:under(reader)) == was.finds.count_in(:under(reader)) and every number: Number {
    @finds.row((reader, number)) == was.finds.row((reader, number))
  }
}

spec fn State.keeps_finds(self, was: State, reader: Reader) -> Bool {
  every number: Number {
    if was.finds.row((reader, number)) is some(find) { @finds.row((reader, number)) == find }
  }
}

// Whether these follow the reader's earlier finds, in order.
spec fn State.has_added_finds(self, was: State, reader: Reader, found: [Find]) -> Bool {
  earlier = was.finds.count_in(:under(reader))
  @finds.count_in(:under(reader)) == earlier + found.size and every number: Number {
    if earlier < number <= earlier + found.size {
      @finds.row((reader, number)) == found[number - earlier - 1]
    } else {
      @finds.row((reader, number)) == was.finds.row((reader, number))
    }
  }
}

// Gives the results of a search the reader's next numbers, and returns those.
pub fn State.add_finds(edit self, reader: Reader, found: [Find]) -> List<Number> {
  spec earlier = (old @finds).count_in(:under(reader))
  claim @changed_only_finds(old self, reader)
  claim if any find in found { (old self).has_had(reader, find.article) } {
    fails Rejection.busy and identical(self, old self)
  } else {
    succeeds
      and @has_added_finds(old self, reader, found)
      and result.size == found.size
      and every i in 0..result.size { result[i] == earlier + 1 + i }
  }

  claim @keeps_finds(old self, reader)
  claim if (old self).is_valid() { @is_valid() }

  // The search can't have seen an earlier look back whose save was still in doubt.
  var had = @articles_had(reader)
  if found.any(find => had.has(find.article)) { fail Rejection.busy }

  first = @find_count(reader) + 1
  for i, find in found {
    invariant @changed_only_finds(old self, reader) and @keeps_finds(old self, reader)
    invariant @has_added_finds(old self, reader, found[..i])
    invariant every article: Reference { had.has(article) == @has_had(reader, article) }
    invariant if (old self).is_valid() { @is_valid() }

    if not had.add(find.article) { panic("a search lists an article once") }
    @add_find(reader, first + i, find)
  }

  List.filled_by(found.size, i => first + i)
}

fn State.add_find(edit self, reader: Reader, number: Number, find: Find) {
  proved require number == @finds.count_in(:under(reader)) + 1
  proved require not @has_had(reader, find.article)
  claim @changed_only_finds(old self, reader)
  claim @finds.count_in(:under(reader)) == number
  claim (old @finds).row((reader, number)) is none and @finds.row((reader, number)) == find
  claim @finds.differs_only_at(old @finds, (reader, number))
  claim if (old self).is_valid() { @is_valid() }

  if not @articles.has(find.article) { panic("an article is never removed") }
  @finds.insert((reader, number), find)
}

pub fn State.find_with_text(self, reader: Reader, number: Number) -> (Find, Clipping) {
  claim succeeds == (@finds.row((reader, number)) is not none)
  claim if succeeds {
    @finds.row((reader, number)) == result.0 and @articles.row(result.0.article)?.text == result.1
  }

  find = @find(reader, number)
  (find, @article(find.article).text)
}

fn State.find(self, reader: Reader, number: Number) -> Find {
  @finds.get((reader, number)) else fail Rejection.missing
}
