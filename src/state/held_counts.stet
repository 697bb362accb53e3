// Holds words' counts in memory for a search, which would otherwise look each one up on disk.
part of state

// Reading all of the words' counts in one pass is quicker than looking each one up, if a search
// covers more than one article in this many.
const broad_search_ratio = 20

// The counts of words that are in more than one article. That leaves out most of a scanner's noise.
// Unless it has them all, a word that isn't here has to be looked up.
data RepeatedWords { counts: Map<Text, Int> = Map(), has_all: Bool = false }

// The count of a word that's in a saved article. That article has been counted, so it's 1 at least.
// Saying so here lets a search take 1 for a word that isn't repeated, without looking it up.
spec fn State.saved_count(self, word: Str) -> Int { max(@exact_count(word), 1) }

spec fn State.agrees_with(self, repeated: RepeatedWords) -> Bool {
  every word: Text {
    match repeated.counts.get(word) {
      some(count) => count == @saved_count(word)
      none => not repeated.has_all or @exact_count(word) <= 1
    }
  }
}

// Returns the counts that a search of this prefix should hold, which is none if it's narrow.
fn State.counts_to_hold(self, prefix: Str, limit: Size) -> RepeatedWords {
  claim @agrees_with(result)

  is_broad = @articles.count_prefix(prefix) > @articles.size() / broad_search_ratio
  if is_broad { @repeated_words(limit) } else { RepeatedWords {} }
}

// Returns the repeated words' counts. If there are over `limit` such words, it leaves out those
// that come last in the table.
fn State.repeated_words(self, limit: Size) -> RepeatedWords {
  claim @agrees_with(result) and result.counts.size <= limit

  var counts = Map<Text, Int>()
  for row in @articles_with_word.all() {
    invariant every word: Text {
      match counts.get(word) {
        some(count) => count == @saved_count(word)
        none => _rest.rows_left().has(word) or @exact_count(word) <= 1
      }
    }

    if row.value() <= 1 { continue }
    if counts.size == limit { return RepeatedWords { counts } }
    counts[row.key()] = row.value()
  }

  RepeatedWords { counts, has_all: true }
}

// Returns each word's `saved_count`, from the counts that are held or else from the disk.
fn State.saved_counts(self, words: [Text], repeated: RepeatedWords) -> List<Int> {
  proved require @agrees_with(repeated)
  claim result == words.map(word => @saved_count(word))

  words.map(word => {
    repeated.counts.get(word) else if repeated.has_all { 1 } else { max(@count_with(word), 1) }
  })
}
