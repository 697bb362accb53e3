fn profile_of(samples: [Str]) -> Profile { Profile(samples.map(sample => terms.of(sample))) }

test "a score is the average similarity to the samples" {
  expect profile_of(["fire"]).score(terms.of("fire")) == 1_000_000
  expect profile_of(["fire"]).score(terms.of("fire at the mill")) == 500_000
  expect profile_of(["fire", "flood"]).score(terms.of("fire")) == 500_000
  expect profile_of(["fire"]).score(terms.of("flood")) == 0
  expect profile_of(["fire"]).score(terms.of("...")) == 0
}

test "the strongest words are shared ones, and ties go alphabetically" {
  profile = profile_of(["mill fire smoke", "mill engine"])
  article = terms.of("smoke and fire at the mill")
  expect profile.strongest_words(article, 5) == ["mill", "fire", "smoke"]
  expect profile.strongest_words(article, 2) == ["mill", "fire"]
}

test "no score is over the perfect one" (sample: Text, article: Text) {
  expect profile_of([sample]).score(terms.of(article)) <= perfect_score
  expect profile_of([sample]).score(terms.of(sample)) <= perfect_score
}
