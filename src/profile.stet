// What a reader is looking for, and how closely an article matches it.
//
// A profile keeps only integer sums of its clippings' weights. Rarity is applied to the article's
// side of a comparison, so a profile doesn't depend on what had been published when it was made,
// or on the order of its marks.
import server/store
import ./mailbox { Number }
import ./terms { Terms }

// In millionths, so an article that's just like the samples scores close to `perfect_score`.
pub type Score = Int
pub const perfect_score = 1_000_000

// A quota, since every profile is in memory. It's enough for several thousand marks.
const max_words_and_marks = 250_000

pub type Verdict = useful | useless

// The sum of some clippings' terms. It has no entry for a word whose sum is 0, so that removing a
// clipping leaves no trace of it.
data Tally { clippings: Int = 0, weights: Map<Text, Int> = Map() }

fn Tally.weight(self, word: Str) -> Int { @weights.get(word) else 0 }

// Adds a clipping if `times` is 1, and removes it if that's -1.
fn Tally.add(edit self, clipping: Terms, times: Int) {
  @clippings += times
  for word, weight in clipping {
    sum = @weight(word) + times * weight
    if sum == 0 { _ = @weights.swap_remove(word) } else { @weights[word] = sum }
  }
}

pub type Profile {
  liked: Tally,                // the samples, and the deliveries that are marked useful
  disliked: Tally = Tally {},  // the deliveries that are marked useless
  pub readonly marks: Map<Number, Verdict> = Map(),
}

pub Profile is store.Row

pub fn Profile.new(samples: [Terms]) -> Profile {
  require not samples.is_empty()

  var liked = Tally {}
  for sample in samples { liked.add(sample, 1) }

  Profile { liked }
}

// ## Marks
// Each of these is given the terms of the delivery with that number.

// Replaces any earlier mark on the delivery.
pub fn Profile.mark(edit self, number: Number, delivered: Terms, verdict: Verdict) {
  @unmark(number, delivered)
  @marks[number] = verdict
  match verdict {
    :useful => @liked.add(delivered, 1)
    :useless => @disliked.add(delivered, 1)
  }
}

// Does nothing if the delivery has no mark.
pub fn Profile.unmark(edit self, number: Number, delivered: Terms) {
  match @marks.swap_remove(number) {
    some(:useful) => @liked.add(delivered, -1)
    some(:useless) => @disliked.add(delivered, -1)
    none => {}
  }
}

pub fn Profile.is_within_quota(self) -> Bool {
  @liked.weights.size + @disliked.weights.size + @marks.size <= max_words_and_marks
}

// ## Matching

// A word's average weight in the liked clippings, less a penalty for the disliked ones. One of
// those counts as much as a liked one, until together they count half as much as all the liked. So
// no number of useless marks can turn a profile against its own samples.
fn Profile.interest_in(self, word: Str) -> Score {
  scale = perfect_score / terms.unit
  @liked.weight(word) * scale / @liked.clippings
    - @disliked.weight(word) * scale / max(@liked.clippings, 2 * @disliked.clippings)
}

// The article's average cosine similarity to the liked clippings, less the penalty.
pub fn Profile.score(self, article: Terms) -> Score {
  var total = 0
  for word, weight in article { total += weight * @interest_in(word) }

  total / terms.unit
}

// Returns the words that add most to the article's score, from the strongest down.
pub fn Profile.strongest_words(self, article: Terms, count: Size) -> List<Text> {
  var ranked = article.map((word, weight) => (-weight * @interest_in(word), word))
  ranked.retain(((rank, _)) => rank < 0)
  ranked.sort()
  ranked.first_items(count).map(((_, word)) => word)
}

// Returns the words that the reader is most interested in, with that interest times their rarity.
pub fn Profile.top_words(self, count: Size, rarity_of: fn(Str) -> F64) -> List<(Text, F64)> {
  var ranked = List<(Text, F64)>()
  for word, _ in @liked.weights {
    interest = @interest_in(word)
    if interest > 0 {
      ranked.push((word, F64(interest) / F64(perfect_score) * rarity_of(word)))
    }
  }

  ranked.sort_by(((word, weight)) => (-weight, word[..]))
  ranked.truncate(count)
  ranked
}
