import ../looking_back { max_held }

fn State.best_for_ann(self, search: Search) -> List<Reference> {
  @search("ann", search, max_held).map(find => find.article)
}

test "a search puts higher scores first, and equal ones in the byte order of their references" {
  var state = State {}
  for reference in ["a9", "B", "a10", "a", "~"] { state.print(reference, "Fire, smoke") }
  state.print("c", "Fire")
  state.print("!", "Flood")
  state.subscribe_to("ann", "Fire")

  ranking: List<Reference> = ["c", "B", "a", "a10", "a9", "~"]
  count = each(1..8)
  expect state.best_for_ann(Search { count }) == ranking.first_items(count)
}

test "a prefix keeps just the references that begin with exactly it" {
  var state = State {}
  for reference in ["A1", "a", "a1", "a1/2", "a10", "a1~~", "a2", "ba1"] {
    state.print(reference, "Fire")
  }

  state.subscribe_to("ann", "Fire")
  expect state.best_for_ann(Search { count: 100, prefix: "a1" }) == ["a1", "a1/2", "a10", "a1~~"]
  expect state.best_for_ann(Search { count: 100, prefix: "a*" }).is_empty()
}

test "a search leaves out the reader's own deliveries, sent or waiting, and nobody else's" {
  var state = State {}
  state.subscribe_to("anna", "Fire")
  state.print("early", "Fire")
  state.subscribe_to("ann", "Fire")
  state.print("sent", "Fire")
  (follower, _) = state.follow("ann")
  _ = state.take_unsent("ann", follower)
  state.print("waiting", "Fire")
  expect state.best_for_ann(Search { count: 100 }) == ["early"]
}

test "a search gives the latest article the very score and words that a delivery of it had" {
  var state = State {}
  state.print("1848", "Smoke over the town")
  state.subscribe_to("bo", "Fire at the cotton mill in the night")
  state.print("1849", "Fire! Fire and smoke in the night at the cotton mill")
  state.subscribe_to("ann", "Fire at the cotton mill in the night")

  Letter { article, score, words, .. } = state.letter("bo", :delivery(1))
  expect state.search("ann", Search { count: 1, prefix: "1849" }, max_held)
    == [Find { article, score, words }]
}

test "a narrow search gives the same scores as a broad one, which reads the counts in one pass" {
  var state = State {}
  for i in 10..50 {
    state.print("{i}", "Fire{" smoke".repeat(i % 3)} street{i / 2} noise{i}")
  }

  state.subscribe_to("ann", "Smoke street7 noise20")

  broad = state.search("ann", Search { count: 100 }, max_held)
  expect broad.size == 28  // Number 15 has the street but no smoke.
  for find in broad {
    expect state.search("ann", Search { count: 100, prefix: find.article }, max_held) == [find]
  }

  // However few of the 22 repeated words' counts it holds, it looks up the rest.
  for held in 0..=23 {
    expect state.search("ann", Search { count: 100 }, held) == broad
    repeated = state.repeated_words(held)
    expect repeated.counts.size == min(held, 22) and repeated.has_all == (held >= 22)
  }
}

test "a search finds a score of exactly 0.02, and nothing lower" {
  var state = State {}
  state.print("at", "Fire")
  state.print("below", "Flood")
  state.print("wordless", "* * *")
  state.subscribe("ann", Profile([Terms.of_pairs([("fire", 200), ("flood", 199)])]), 10)
  expect state.search("ann", Search { count: 100 }, max_held)
    == [Find { article: "at", score: 20_000, words: ["fire"] }]
}
