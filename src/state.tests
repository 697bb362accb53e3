fn State.subscribe_to(edit self, reader: Reader, sample: Str) {
  @subscribe(reader, Profile([terms.of(sample)]), 10)
}

fn State.print(edit self, reference: Reference, text: Clipping) {
  expect @publish(reference, Article(text)) == :new
}

fn State.fix(edit self, reference: Reference, text: Clipping) {
  expect @correct(reference, Article(text)) == :corrected
}

test "an article matches by its rare words, and not by its common ones" {
  var state = State {}
  for day in 0..20 {
    state.print("filler-{day}", "The report of the day {day} in the town")
  }

  state.subscribe_to("ann", "The report of the cholera in the town")
  state.print("fair", "The report of the fair in the town")
  state.print("cholera", "Cholera spreads by the docks")

  expect state.deliveries.all().keys() == [("ann", 1)]
  delivery = state.deliveries.get(("ann", 1)) else panic("it's listed")
  expect delivery.article == "cholera" and delivery.words == ["cholera", "the"]
  expect delivery.threshold == 99_950
}

test "even an archive's first article doesn't match on filler words alone" {
  var state = State {}
  state.subscribe_to("ann", "Cholera has broken out near the docks")
  state.print("wheat", "The price of wheat rose again at the market")
  expect state.mailbox("ann").matched == 0
}

test "a sample in plain letters finds an article that was printed with ligatures" {
  var state = State {}
  state.subscribe_to("ann", "diarrhoea")
  state.subscribe_to("bo", "Caesar")
  state.print("a", "Diarrhœa")
  state.print("b", "CÆSAR")
  expect state.mailbox("ann").matched == 1
  expect state.mailbox("bo").matched == 1
}

test "a word is found next to a footnote's number, a symbol or an invisible space" {
  var state = State {}
  state.subscribe_to("ann", "Cholera")
  state.print("a", each("Cholera¹", "Cholera™", "l´cholera", "Asiatic\u{200b}cholera"))
  expect state.mailbox("ann").matched == 1
}

test "a price of 1½ isn't taken for 11" {
  var state = State {}
  state.subscribe_to("ann", "11")
  state.print("a", "1½")
  expect state.mailbox("ann").matched == 0
}

test "an article with no words matches nobody" {
  var state = State {}
  state.subscribe_to("ann", "Fire")
  state.print("rule", "* * *")
  expect state.mailbox("ann").matched == 0
}

test "only those who are subscribed when an article is published can get it" {
  var state = State {}
  state.subscribe_to("ann", "Fire")
  state.print("a", "Fire")
  state.unsubscribe("ann")
  state.subscribe_to("bo", "Fire")
  state.print("b", "Fire")
  state.subscribe_to("ann", "Fire")
  state.print("c", "Fire")
  expect state.deliveries.all()
      .to_list()
      .map(((key, delivery)) => "{key.0} {key.1} {delivery.article}")
    == ["ann 1 a", "ann 2 c", "bo 1 b", "bo 2 c"]
}

// ## Looking back

fn State.best_for_ann(self, search: Search) -> List<Reference> {
  @search("ann", search).map(find => find.article)
}

test "a search puts higher scores first, and equal ones in the byte order of their references" {
  var state = State {}
  for reference in ["a9", "B", "a10", "a", "~"] { state.print(reference, "Fire, smoke") }
  state.print("c", "Fire")
  state.print("!", "Flood")
  state.subscribe_to("ann", "Fire")

  ranking: List<Reference> = ["c", "B", "a", "a10", "a9", "~"]
  count = each(1..8)
  expect state.best_for_ann(Search { count }) == ranking.first_items(count)
}

test "a prefix keeps just the references that begin with exactly it" {
  var state = State {}
  for reference in ["A1", "a", "a1", "a1/2", "a10", "a1~~", "a2", "ba1"] {
    state.print(reference, "Fire")
  }

  state.subscribe_to("ann", "Fire")
  expect state.best_for_ann(Search { count: 100, prefix: "a1" }) == ["a1", "a1/2", "a10", "a1~~"]
  expect state.best_for_ann(Search { count: 100, prefix: "a*" }).is_empty()
}

test "a search leaves out the reader's own deliveries, sent or waiting, and nobody else's" {
  var state = State {}
  state.subscribe_to("anna", "Fire")
  state.print("early", "Fire")
  state.subscribe_to("ann", "Fire")
  state.print("sent", "Fire")
  (follower, _) = state.follow("ann")
  _ = state.take_unsent("ann", follower)
  state.print("waiting", "Fire")
  expect state.best_for_ann(Search { count: 100 }) == ["early"]
}

test "a search gives the latest article the very score and words that a delivery of it had" {
  var state = State {}
  state.print("1848", "Smoke over the town")
  state.subscribe_to("bo", "Fire at the cotton mill in the night")
  state.print("1849", "Fire! Fire and smoke in the night at the cotton mill")
  state.subscribe_to("ann", "Fire at the cotton mill in the night")

  Delivery { article, score, words, .. } = state.delivery("bo", 1)
  expect state.search("ann", Search { count: 1, prefix: "1849" })
    == [Find { article, score, words }]
}

test "a narrow search gives the same scores as a broad one, which reads the counts in one pass" {
  var state = State {}
  for i in 10..50 {
    state.print("{i}", "Fire{" smoke".repeat(i % 3)} street{i / 2} noise{i}")
  }

  state.subscribe_to("ann", "Smoke street7 noise20")

  broad = state.search("ann", Search { count: 100 })
  expect broad.size == 28  // Number 15 has the street but no smoke.
  for find in broad {
    expect state.search("ann", Search { count: 100, prefix: find.article }) == [find]
  }

  // However few of the 22 repeated words' counts it holds, it looks up the rest.
  for held in 0..=23 {
    expect state.search("ann", Search { count: 100 }, held) == broad
    repeated = state.repeated_words(held)
    expect repeated.counts.size == min(held, 22) and repeated.has_all == (held >= 22)
  }
}

test "a search finds a score of exactly 0.02, and nothing lower" {
  var state = State {}
  state.print("at", "Fire")
  state.print("below", "Flood")
  state.print("wordless", "* * *")
  state.subscribe("ann", Profile([Terms.of_pairs([("fire", 200), ("flood", 199)])]), 10)
  expect state.search("ann", Search { count: 100 })
    == [Find { article: "at", score: 20_000, words: ["fire"] }]
}

test "a search's results can be saved after a later delivery, but not after they've been found" {
  var state = State {}
  state.print("a", "Fire")
  state.subscribe_to("ann", "Fire")
  found = state.search("ann", Search { count: 1 })
  state.print("b", "Fire")
  expect state.add_finds("ann", found) == [1]
  expect state.add_finds("ann", found) fails Rejection.busy
}

// ## Correcting

const scans = ["Cbolera at Leith", "Cholera at Leith", "Cholera, cholera!", "Wheat", "* * *"]

type Scan = Int where 0 <= it < 5
type Page = a | b | c

test "corrections leave the counts that publishing the last texts would" (
  printings: List<(Page, Scan)>,
) {
  var state = State {}, texts = Map<Text, Text>()
  for (page, scan) in printings {
    text = scans[scan]
    match texts.put(page.name, text) {
      none => state.print(page.name, text)
      some(earlier) =>
        expect (state.correct(page.name, Article(text)) == :repeat) == (earlier == text)
    }
  }

  var fresh = State {}
  for reference, text in texts { fresh.print(reference, text) }
  expect state.articles_with_word.all().to_list() == fresh.articles_with_word.all().to_list()
  expect state.articles.all().to_list() == fresh.articles.all().to_list()
}

test "a correction takes out the words that were saved, even if they'd be split another way now" {
  var state = State {}
  _ = state.publish("a", Article {
    text: "Diarrhœa",
    terms: Terms.of_pairs([("diarrhœa", 10_000)]),
  })

  expect state.correct("a", Article("Diarrhœa")) == :repeat
  expect state.articles_with_word.all().keys() == ["diarrhœa"]
  state.fix("a", "Diarrhœa.")
  expect state.articles_with_word.all().keys() == ["diarrhoea"]
}

test "a correction changes only the marks on its own article, whatever their labels" {
  var state = State {}
  state.print("a", "Fire at the rnill")
  state.print("b", "Flood at the rnill")
  for (reader, sample) in [("ann", "Fire"), ("bo", "Flood"), ("cy", "Fire")] {
    state.subscribe_to(reader, sample)
    _ = state.add_finds(reader, state.search(reader, Search { count: 1 }))
  }

  for reader in ["ann", "bo"] { state.mark(reader, :find(1), :useful) }
  before = copy state
  state.fix("a", "Fire at the mill")
  expect state.profile("ann").liked_words().sorted() == ["at", "fire", "mill", "the"]
  for reader in ["bo", "cy"] { expect state.profile(reader) == before.profile(reader) }
}
