import ../looking_back { max_held }

const scans = ["Cbolera at Leith", "Cholera at Leith", "Cholera, cholera!", "Wheat", "* * *"]

type Scan = Int where 0 <= it < 5
type Page = a | b | c

test "corrections leave the counts that publishing the last texts would" (
  printings: List<(Page, Scan)>,
) {
  var state = State {}, texts = Map<Text, Text>()
  for (page, scan) in printings {
    text = scans[scan]
    match texts.put(page.name, text) {
      none => state.print(page.name, text)
      some(earlier) =>
        expect (state.correct(page.name, Article(text)) == :repeat) == (earlier == text)
    }
  }

  var fresh = State {}
  for reference, text in texts { fresh.print(reference, text) }
  expect state.articles_with_word.all().to_list() == fresh.articles_with_word.all().to_list()
  expect state.articles.all().to_list() == fresh.articles.all().to_list()
}

test "a correction takes out the words that were saved, even if they'd be split another way now" {
  var state = State {}
  _ = state.publish("a", Article {
    text: "Diarrhœa",
    terms: Terms.of_pairs([("diarrhœa", 10_000)]),
  })

  expect state.correct("a", Article("Diarrhœa")) == :repeat
  expect state.articles_with_word.all().keys() == ["diarrhœa"]
  state.fix("a", "Diarrhœa.")
  expect state.articles_with_word.all().keys() == ["diarrhoea"]
}

test "a correction changes only the marks on its own article, whatever their labels" {
  var state = State {}
  state.print("a", "Fire at the rnill")
  state.print("b", "Flood at the rnill")
  for (reader, sample) in [("ann", "Fire"), ("bo", "Flood"), ("cy", "Fire")] {
    state.subscribe_to(reader, sample)
    _ = state.add_finds(reader, state.search(reader, Search { count: 1 }, max_held))
  }

  for reader in ["ann", "bo"] { state.mark(reader, :find(1), :useful) }
  before = copy state
  state.fix("a", "Fire at the mill")
  expect state.profile("ann").liked_words().sorted() == ["at", "fire", "mill", "the"]
  for reader in ["bo", "cy"] { expect state.profile(reader) == before.profile(reader) }
}
