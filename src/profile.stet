// What a reader is looking for, and how closely an article matches it.
//
// A profile keeps only integer sums of its clippings' weights. Rarity is applied to the article's
// side of a comparison, so a profile doesn't depend on what had been published when it was made,
// or on the order of its marks.
part profile/learning

import server/store
import ./label { Label, Number }
import ./terms { Terms }

// In millionths, so an article that's just like the samples scores close to `perfect_score`.
pub type Score = Int
pub const perfect_score = 1_000_000

pub type Verdict = useful | useless

// The sum of some clippings' terms. It has no entry for a word whose sum is 0, so that removing a
// clipping leaves no trace of it.
data Tally { clippings: Int = 0, weights: Map<Text, Int> = Map() }

fn Tally.weight(self, word: Str) -> Int { @weights.get(word) else 0 }

// Adds a clipping if `times` is 1, and removes it if that's -1.
fn Tally.add(edit self, clipping: Terms, times: Int) {
  claim @clippings == old @clippings + times
  claim every word: Text {
    @weight(word) == (old self).weight(word) + times * weight_in(clipping, word)
  }

  @clippings += times
  for word, weight in clipping {
    sum = @weight(word) + times * weight
    if sum == 0 { _ = @weights.swap_remove(word) } else { @weights[word] = sum }
  }
}

fn Tally.replace(edit self, earlier: Terms, later: Terms) {
  @add(earlier, -1)
  @add(later, 1)
}

pub type Profile {
  liked: Tally,                // the samples, and the articles that are marked useful
  disliked: Tally = Tally {},  // the articles that are marked useless
  pub readonly marks: Map<Label, Verdict> = Map(),
}

pub fn Profile.new(samples: [Terms]) -> Profile {
  require not samples.is_empty()
  claim result.marks.is_empty()
  claim every labeled: LabeledTerms { result.is_learned_from(samples, labeled) }

  var liked = Tally {}
  for done, sample in samples {
    invariant every word: Text {
      liked.weight(word) == samples[..done].sum(earlier => weight_in(earlier, word))
    }

    liked.add(sample, 1)
  }

  Profile { liked }
}

// ## Matching

// A word's average weight in the liked clippings, less a penalty for the disliked ones. One of
// those counts as much as a liked one, until together they count half as much as all the liked.
// That's enough to outweigh one sample among several.
fn Profile.interest_in(self, word: Str) -> Score {
  scale = perfect_score / terms.unit
  @liked.weight(word) * scale / @liked.clippings
    - @disliked.weight(word) * scale / max(@liked.clippings, 2 * @disliked.clippings)
}

// The article's average cosine similarity to the liked clippings, less the penalty.
pub fn Profile.score(self, article: Terms) -> Score {
  claim result == @exact_score(article)

  var total = 0
  for word, weight in article { total += weight * @interest_in(word) }

  total / terms.unit
}

// README.md's formula. Weights are in ten-thousandths, and scores in millionths.
pub spec fn Profile.exact_score(self, article: Terms) -> Int {
  article.entry_list().sum(term => term.value * @exact_interest(term.key)) / 10_000
}

spec fn Profile.exact_interest(self, word: Str) -> Int {
  penalty_divisor = max(@liked.clippings, 2 * @disliked.clippings)
  if @liked.clippings == 0 or penalty_divisor == 0 { return 0 }  // A real profile has a sample.
  (@liked.weights.get(word) else 0) * 100 / @liked.clippings
    - (@disliked.weights.get(word) else 0) * 100 / penalty_divisor
}

// Returns the words that add most to the article's score, from the strongest down.
pub fn Profile.strongest_words(self, article: Terms, count: Size) -> List<Text> {
  var ranked = article.map((word, weight) => (-weight * @interest_in(word), word))
  ranked.retain(((rank, _)) => rank < 0)
  ranked.sort()
  ranked.first_items(count).map(((_, word)) => word)
}

pub fn Profile.liked_words(self) -> List<Text> { @liked.weights.keys() }

// Returns the words that the reader is most interested in, with that interest times their rarity.
// There's a count for each of `liked_words`.
pub fn Profile.top_words(
  self,
  count: Size,
  articles_with_word: [Int],
  articles: Int,
) -> List<(Text, F64)> {
  var ranked = List<(Text, F64)>()
  for i, word in @liked_words() {
    interest = @interest_in(word)
    if interest > 0 {
      rarity = terms.rarity(word, articles_with_word[i], articles)
      ranked.push((word, F64(interest) / F64(perfect_score) * rarity))
    }
  }

  ranked.sort_by(((word, weight)) => (-weight, word[..]))
  ranked.truncate(count)
  ranked
}

// ## Marks
// Each of these is given the terms of the article with that label.

// Replaces any earlier mark on the article.
pub fn Profile.mark(edit self, label: Label, article: Terms, verdict: Verdict) {
  claim @marks.get(label) == verdict
  claim every other: Label {
    other == label or @marks.get(other) == (old @marks).get(other)
  }

  claim every samples: List<Terms>, labeled: LabeledTerms {
    if labeled.get(label) == article and (old self).is_learned_from(samples, labeled) {
      @is_learned_from(samples, labeled)
    }
  }

  @unmark(label, article)
  @marks[label] = verdict
  match verdict {
    :useful => @liked.add(article, 1)
    :useless => @disliked.add(article, 1)
  }
}

// Does nothing if the article has no mark.
pub fn Profile.unmark(edit self, label: Label, article: Terms) {
  claim not @marks.has(label)
  claim every other: Label {
    other == label or @marks.get(other) == (old @marks).get(other)
  }

  claim every samples: List<Terms>, labeled: LabeledTerms {
    if labeled.get(label) == article and (old self).is_learned_from(samples, labeled) {
      @is_learned_from(samples, labeled)
    }
  }

  match @marks.swap_remove(label) {
    some(:useful) => @liked.add(article, -1)
    some(:useless) => @disliked.add(article, -1)
    none => {}
  }
}

// Returns the profile that the same marks give once a marked article's terms have changed.
pub fn Profile.corrected(take self, label: Label, earlier: Terms, later: Terms) -> Profile {
  claim result.is_correction_of(old self, label, earlier, later)

  match @marks.get(label) else panic("the article is marked") {
    :useful => @liked.replace(earlier, later)
    :useless => @disliked.replace(earlier, later)
  }

  self
}

// ## The quota

// Every profile is in memory, so each has a limit. It's enough for several thousand marks.
const max_words_and_marks = 250_000

pub fn Profile.size(self) -> Int { @liked.weights.size + @disliked.weights.size + @marks.size }

pub fn Profile.is_within_quota(self) -> Bool { @size() <= max_words_and_marks }

// A correction may already have taken it past the quota, so a mark that adds nothing is allowed.
pub fn Profile.is_allowed_after_mark(self, earlier_size: Int) -> Bool {
  @is_within_quota() or @size() <= earlier_size
}

// Whether it's both over the quota and larger than it was, by NOTES.md's way of counting.
pub spec fn Profile.has_outgrown(self, was: Profile) -> Bool {
  @exact_size() > 250_000 and @exact_size() > was.exact_size()
}

spec fn Profile.exact_size(self) -> Int {
  @liked.weights.size + @disliked.weights.size + @marks.size
}

// ## Saving

pub Profile is store.Row {
  version = 2

  fn upgrade(take old: ProfileV1) -> Profile {
    var marks = Map<Label, Verdict>()
    for number, verdict in old.marks { marks[:delivery(number)] = verdict }
    Profile { liked: old.liked, disliked: old.disliked, marks }
  }
}

// A profile as it was saved when only deliveries could be marked.
data ProfileV1 { liked: Tally, disliked: Tally = Tally {}, marks: Map<Number, Verdict> = Map() }

pub ProfileV1 is store.Row
