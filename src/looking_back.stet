// Searches the archive for the best articles that a reader hasn't had, and keeps them as finds.
part of state

import ./article { Clipping }
import ./finds { Search }

// Reading all of the words' counts in one pass is quicker than looking each one up, if a search
// covers more than one article in this many.
const broad_search_ratio = 20

// A search holds no more counts than this in memory, and looks each one up if there are more. It's
// the most words that 20,000 articles of 200 words can repeat.
const max_repeated_words = 2_000_000

// The count of every word that's in more than one article. That leaves out most of a scanner's
// noise.
type RepeatedWords = Map<Text, Int>

// Returns them from the best down. It reads every article under the prefix, so call it on a
// snapshot, and not in a change, which would hold up every other.
pub fn State.search(self, reader: Reader, search: Search) -> List<Find> {
  profile = @profile(reader)
  had = @articles_had(reader)
  articles = @articles.size()
  is_broad = @articles.count_prefix(search.prefix) > articles / broad_search_ratio
  repeated = if is_broad { @repeated_words(max_repeated_words) } else { none }

  var best = List<Find>()
  for row in @articles.all().with_prefix(search.prefix) {
    article = row.key()
    if had.has(article) { continue }
    weighted = row.read(saved => @weigh_saved(saved.terms, repeated, articles))
    score = profile.score(weighted)
    place = best.find_where(find => not find.outranks(article, score)) else best.size
    if score >= finds.min_score and place < search.count {
      words = profile.strongest_words(weighted, words_per_delivery)
      best.insert(place, Find { article, score, words })
      best.truncate(search.count)
    }
  }

  best
}

// Their deliveries, whether sent or waiting, and their finds.
fn State.articles_had(self, reader: Reader) -> Set<Reference> {
  var had = Set<Reference>()
  for row in @deliveries.all().under(reader) { had.add(row.value().article) }
  for row in @finds.all().under(reader) { had.add(row.value().article) }
  had
}

// Returns none if there are over `limit` of them.
fn State.repeated_words(self, limit: Int) -> RepeatedWords? {
  var repeated = RepeatedWords()
  for row in @articles_with_word.all() {
    if row.value() > 1 { repeated[row.key()] = row.value() }
    if repeated.size > limit { return none }
  }

  repeated
}

// A saved article has already been counted, so each of its words is in one article at least.
fn State.weigh_saved(self, saved: Terms, repeated: RepeatedWords?, articles: Int) -> Terms {
  counts = saved.keys().map(word => match repeated {
    some(known) => known.get(word) else 1
    none => max(@count_with(word), 1)
  })

  terms.weighted_by_rarity(saved, counts, articles)
}

// ## Finds

pub fn State.find_count(self, reader: Reader) -> Int { @finds.count_under(reader) }

// Gives the results of a search the reader's next numbers, and returns those.
pub fn State.add_finds(edit self, reader: Reader, found: [Find]) -> List<Number> {
  var had = @articles_had(reader)
  first = @find_count(reader) + 1
  for i, find in found {
    if not @articles.has(find.article) { panic("an article is never removed") }

    // The search can't have seen an earlier look back whose save was still in doubt.
    if not had.add(find.article) { fail Rejection.busy }
    @finds.insert((reader, first + i), find)
  }

  List.filled_by(found.size, i => first + i)
}

pub fn State.find_with_text(self, reader: Reader, number: Number) -> (Find, Clipping) {
  find = @find(reader, number)
  (find, @article(find.article).text)
}

fn State.find(self, reader: Reader, number: Number) -> Find {
  @finds.get((reader, number)) else fail Rejection.missing
}
