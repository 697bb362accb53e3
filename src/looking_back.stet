// Searches the archive for the best articles that a reader hasn't had, and keeps them as finds.
part of state

import ./article { Clipping }
import ./finds { Search }

// A search remembers this many words' counts, and reads any others from the disk each time. The
// common words are among the first that it meets.
const max_remembered_words = 200_000

// Returns them from the best down. It reads every article under the prefix, so call it on a
// snapshot, and not in a change, which would hold up every other.
pub fn State.search(self, reader: Reader, search: Search) -> List<Find> {
  profile = @profile(reader)
  had = @articles_had(reader)
  var best = List<Find>(), remembered = Map<Text, Int>()
  articles = @articles.size()
  for row in @articles.all().with_prefix(search.prefix) {
    article = row.key()
    if had.has(article) { continue }
    weighted = row.read(saved => {
      counts = @recall_counts(saved.terms.keys(), edit remembered)
      terms.weighted_by_rarity(saved.terms, counts, articles)
    })

    score = profile.score(weighted)
    place = best.find_where(find => not find.outranks(article, score)) else best.size
    if score >= finds.min_score and place < search.count {
      words = profile.strongest_words(weighted, words_per_delivery)
      best.insert(place, Find { article, score, words })
      best.truncate(search.count)
    }
  }

  best
}

// Their deliveries, whether sent or waiting, and their finds.
fn State.articles_had(self, reader: Reader) -> Set<Reference> {
  var had = Set<Reference>()
  for row in @deliveries.all().under(reader) { had.add(row.value().article) }
  for row in @finds.all().under(reader) { had.add(row.value().article) }
  had
}

fn State.recall_counts(self, words: [Text], edit remembered: Map<Text, Int>) -> List<Int> {
  var counts = List<Int>()
  for word in words { counts.push(@recall_count(word, edit remembered)) }
  counts
}

fn State.recall_count(self, word: Text, edit remembered: Map<Text, Int>) -> Int {
  if remembered.get(word) is some(known) { return known }
  count = @count_with(word)
  if remembered.size < max_remembered_words { remembered[word] = count }
  count
}

// ## Finds

pub fn State.find_count(self, reader: Reader) -> Int { @finds.count_under(reader) }

// Gives the results of a search the reader's next numbers, and returns those.
pub fn State.add_finds(edit self, reader: Reader, found: [Find]) -> List<Number> {
  var had = @articles_had(reader)
  first = @find_count(reader) + 1
  for i, find in found {
    if not @articles.has(find.article) { panic("an article is never removed") }

    // The search can't have seen an earlier look back whose save was still in doubt.
    if not had.add(find.article) { fail Rejection.busy }
    @finds.insert((reader, first + i), find)
  }

  List.filled_by(found.size, i => first + i)
}

pub fn State.find_with_text(self, reader: Reader, number: Number) -> (Find, Clipping) {
  find = @find(reader, number)
  (find, @article(find.article).text)
}

fn State.find(self, reader: Reader, number: Number) -> Find {
  @finds.get((reader, number)) else fail Rejection.missing
}
