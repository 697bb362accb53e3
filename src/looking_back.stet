// Searches the archive for the best articles that a reader hasn't had.
part of state

import ./finds { Search }

// A search remembers this many words' counts, and reads any others from the disk each time. The
// common words are among the first that it meets.
const max_remembered_words = 200_000

// Returns them from the best down. It reads every article under the prefix, so call it on a
// snapshot, and not in a change, which would hold up every other.
pub fn State.search(self, reader: Reader, search: Search) -> List<Find> {
  profile = @profile(reader)
  had = @articles_had(reader)
  var best = List<Find>(), remembered = Map<Text, Int>()
  articles = @articles.size()
  for row in @articles.all().with_prefix(search.prefix) {
    article = row.key()
    if had.has(article) { continue }
    weighted = row.read(saved => {
      counts = @recall_counts(saved.terms.keys(), edit remembered)
      terms.weighted_by_rarity(saved.terms, counts, articles)
    })

    score = profile.score(weighted)
    place = best.find_where(find => not find.outranks(article, score)) else best.size
    if score >= finds.min_score and place < search.count {
      words = profile.strongest_words(weighted, words_per_delivery)
      best.insert(place, Find { article, score, words })
      best.truncate(search.count)
    }
  }

  best
}

// Their deliveries, whether sent or waiting, and their finds.
fn State.articles_had(self, reader: Reader) -> Set<Reference> {
  var had = Set<Reference>()
  for row in @deliveries.all().under(reader) { had.add(row.value().article) }
  for row in @finds.all().under(reader) { had.add(row.value().article) }
  had
}

fn State.recall_counts(self, words: [Text], edit remembered: Map<Text, Int>) -> List<Int> {
  var counts = List<Int>()
  for word in words { counts.push(@recall_count(word, edit remembered)) }
  counts
}

fn State.recall_count(self, word: Text, edit remembered: Map<Text, Int>) -> Int {
  if remembered.get(word) is some(known) { return known }
  count = @count_with(word)
  if remembered.size < max_remembered_words { remembered[word] = count }
  count
}
