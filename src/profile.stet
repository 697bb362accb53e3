// What a reader is looking for, and how closely an article matches it.
//
// A profile keeps only integer sums of its clippings' weights. Rarity is applied to the article's
// side of a comparison, so a profile doesn't depend on what had been published when it was made.
import server/store
import ./terms { Terms }

// In millionths, so an article that's just like the samples scores close to `perfect_score`.
pub type Score = Int
pub const perfect_score = 1_000_000

// The sum of some clippings' terms.
data Tally { clippings: Int = 0, weights: Map<Text, Int> = Map() }

fn Tally.weight(self, word: Str) -> Int { @weights.get(word) else 0 }

fn Tally.add(edit self, clipping: Terms) {
  @clippings += 1
  for word, weight in clipping { @weights[word] = @weight(word) + weight }
}

pub type Profile { liked: Tally }

pub Profile is store.Row

pub fn Profile.new(samples: [Terms]) -> Profile {
  require not samples.is_empty()

  var liked = Tally {}
  for sample in samples { liked.add(sample) }

  Profile { liked }
}

// A word's average weight in the samples.
fn Profile.interest_in(self, word: Str) -> Score {
  @liked.weight(word) * (perfect_score / terms.unit) / @liked.clippings
}

// The article's average cosine similarity to the samples.
pub fn Profile.score(self, article: Terms) -> Score {
  var total = 0
  for word, weight in article { total += weight * @interest_in(word) }

  total / terms.unit
}

// Returns the words that add most to the article's score, from the strongest down.
pub fn Profile.strongest_words(self, article: Terms, count: Size) -> List<Text> {
  var ranked = article.map((word, weight) => (-weight * @interest_in(word), word))
  ranked.retain(((rank, _)) => rank < 0)
  ranked.sort()
  ranked.first_items(count).map(((_, word)) => word)
}
