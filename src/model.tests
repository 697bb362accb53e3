// Compares the broker with a slow model of README.md's formulas. The model keeps only texts and
// marks, works each score out afresh in floats, and calls none of the broker's code.
import ./article { Article }
import ./finds { Search }
import ./label { Label }
import ./looking_back { max_held }
import ./profile { Profile, Verdict }
import ./rejection { Rejection }
import ./state { State }
import ./terms

const texts = [
  "the fire at the mill",
  "fire fire in the town",
  "the flood at the town bridge",
  "wheat at the mill and the market and the docks",
  "cholera",
  "the mayor opened a new school in the town hall today",
  "the",
  "and at the",
]

// The broker rounds each weight down to a ten-thousandth, twice.
const rounding = 0.001

type Person = ann | bo
type TextIndex = Int where 0 <= it < 8
type Place = Int where 1 <= it <= 16
type Few = Int where 1 <= it <= 4
type Kind = delivery | find

table Kind.label(self, number: Int) -> Label {
  :delivery | _ => :delivery(number)
  :find     | _ => :find(number)
}

type Step =
  | publish(TextIndex)
  | correct(Place, TextIndex)
  | subscribe(Person, TextIndex, TextIndex)
  | unsubscribe(Person)
  | want(Person, Few)
  | mark(Person, Kind, Few, Verdict)
  | unmark(Person, Kind, Few)
  | look_back(Person, Few, Few?)

data ModelReader {
  samples: List<Text> = [],  // It's empty if they aren't subscribed.
  wanted: Int = 0,
  threshold: F64 = 0.0,
  delivered: List<Text> = [],  // These two hold references.
  found: List<Text> = [],
  marks: Map<Label, Verdict> = Map(),
}

// The present text under each reference.
type Published = Map<Text, Text>

fn is_filler(word: Str) -> Bool { word is "the" | "at" | "in" | "and" | "a" }

fn cosine(clipping: Str, article: Str, published: Published) -> F64 {
  var product = 0.0, clipping_squares = 0.0, article_squares = 0.0
  for word in Set.of("{clipping} {article}".words().map(each_word => "{each_word}")) {
    with_word = published.count((_, text) => text.words().has(word))
    rarity = (F64(published.size + 1) / (F64(with_word) + 0.5)).ln()
    discount = if is_filler(word) { 0.1 } else { 1.0 }
    in_clipping = strength(word, clipping)
    in_article = strength(word, article) * rarity * discount
    product += in_clipping * in_article
    clipping_squares += in_clipping * in_clipping
    article_squares += in_article * in_article
  }

  product / (clipping_squares * article_squares).sqrt()
}

fn strength(word: Str, text: Str) -> F64 {
  count = text.words().list().count(other => other == word)
  if count == 0 { 0.0 } else { 1.0 + F64(count).ln() }
}

fn ModelReader.reference_of(self, label: Label) -> Text? {
  match label {
    :delivery(number) => @delivered.get(number - 1)
    :find(number) => @found.get(number - 1)
  }
}

fn ModelReader.marked(self, wanted: Verdict, published: Published) -> List<Text> {
  @marks
    .filter_map((label, verdict) => if verdict == wanted { @reference_of(label) } else { none })
    .map(reference => published[reference])
}

fn ModelReader.score(self, article: Str, published: Published) -> F64 {
  if article.words().all(word => is_filler(word)) { return 0.0 }

  liked = @samples + @marked(:useful, published)
  disliked = @marked(:useless, published)
  liked.sum(text => cosine(text, article, published)) / F64(liked.size)
    - disliked.sum(text => cosine(text, article, published)) / F64(
      max(liked.size, 2 * disliked.size)
    )
}

type Both {
  state: State = State.new(),
  readers: List<ModelReader> = [ModelReader {}, ModelReader {}],
  published: Published = Map(),
}

fn Both.publish(edit self, text: Str) {
  reference = "article-{@published.size + 1}"
  @published[reference] = text
  expect @state.publish(reference, Article(text)) == :new

  for person in Person.all {
    (follower, _) = @state.follow(person.name)
    letters = @state.take_unsent(person.name, follower) else panic("it's the newest follower")
    edit reader = @readers[Int(person)]
    if reader.samples.is_empty() {
      expect letters.is_empty()
      continue
    }

    score = reader.score(text, @published)
    if letters.is_empty() {
      expect score < reader.threshold + rounding
    } else {
      [letter] = letters else panic("an article arrived twice")
      reader.delivered.push(reference)
      expect letter.label == :delivery(reader.delivered.size)
      expect letter.article == reference and letter.text == text
      expect (F64(letter.score) / 1e6 - score).abs() < rounding
      expect F64(letter.score) / 1e6 > reader.threshold - 1e-9
      reader.threshold += 0.005
    }

    reader.threshold = max(reader.threshold - 0.005 * F64(reader.wanted) / 1000.0, 0.02)
    expect (F64(@state.pace(person.name).threshold) / 1e6 - reader.threshold).abs() < 1e-9
  }
}

// No reader's part of the model changes. The next article shows any stray delivery or threshold.
fn Both.correct(edit self, reference: Str, text: Str) {
  if not @published.has(reference) {
    expect @state.correct(reference, Article(text)) fails Rejection.missing
    return
  }

  outcome = @state.correct(reference, Article(text))
  expect (outcome == :repeat) == (@published[reference] == text)
  @published[reference] = text
}

fn Both.look_back(edit self, person: Person, search: Search) {
  edit reader = @readers[Int(person)]
  if reader.samples.is_empty() {
    expect @state.search(person.name, search, max_held) fails Rejection.unsubscribed
    return
  }

  var left = Map<Text, (Text, F64)>()
  had = reader.delivered + reader.found
  for reference, text in @published {
    if reference.starts_with(search.prefix) and not had.has(reference) {
      left[reference] = (text, reader.score(text, @published))
    }
  }

  numbers = @state.add_finds(person.name, @state.search(person.name, search, max_held))
  expect numbers.size <= search.count
  for number in numbers {
    find = @state.reread(person.name, :find(number))
    (text, score) = left.swap_remove(find.article) else panic("it was had, or has another prefix")
    reader.found.push(find.article)
    expect number == reader.found.size and find.text == text
    expect (F64(find.score) / 1e6 - score).abs() < rounding and find.score >= 20_000
    expect left.all((_, other) => other.1 < score + rounding)
  }

  expect numbers.size == search.count or left.all((_, other) => other.1 < 0.02 + rounding)
}

fn Both.take_step(edit self, step: Step) {
  match step {
    :publish(index) => @publish(texts[index])
    :correct(place, index) => @correct("article-{place}", texts[index])
    :subscribe(person, first, second) => {
      edit reader = @readers[Int(person)]
      profile = Profile([terms.of(texts[first]), terms.of(texts[second])])
      expect succeeds_at(() => @state.subscribe(person.name, profile, 10))
        == reader.samples.is_empty()
      if reader.samples.is_empty() {
        samples: List<Text> = [texts[first], texts[second]]
        reader = ModelReader { ..reader, samples, wanted: 10, threshold: 0.1, marks: Map() }
      }
    }
    :unsubscribe(person) => {
      edit reader = @readers[Int(person)]
      expect succeeds_at(() => @state.unsubscribe(person.name)) != reader.samples.is_empty()
      reader.samples.clear()
    }
    :want(person, quarters) => {
      edit reader = @readers[Int(person)]
      reader.wanted = 250 * quarters
      expect succeeds_at(() => @state.set_wanted(person.name, 250 * quarters))
        != reader.samples.is_empty()
    }
    :mark(person, kind, number, verdict) => {
      edit reader = @readers[Int(person)]
      label = kind.label(number)
      expect succeeds_at(() => @state.mark(person.name, label, verdict)) == reader.can_mark(label)
      if reader.can_mark(label) { reader.marks[label] = verdict }
    }
    :unmark(person, kind, number) => {
      edit reader = @readers[Int(person)]
      label = kind.label(number)
      expect succeeds_at(() => @state.unmark(person.name, label)) == reader.can_mark(label)
      _ = reader.marks.swap_remove(label)
    }
    :look_back(person, count, digit) => {
      prefix = if digit is some(first) { "article-{first}" } else { "" }
      @look_back(person, Search { count, prefix })
    }
  }
}

fn ModelReader.can_mark(self, label: Label) -> Bool {
  not @samples.is_empty() and @reference_of(label) is not none
}

fn succeeds_at(action: fn() fails Rejection) -> Bool {
  action() catch _ { return false }
  true
}

test "the broker agrees with the model" (steps: List<Step>, starts_marked: Bool) {
  // Both readers start with finds and deliveries to mark, and every text is scored again at the
  // end.
  var both = Both {}
  for text in texts { both.publish(text) }
  both.take_step(:subscribe(:ann, 0, 1))
  both.take_step(:subscribe(:bo, 2, 3))
  for text in texts { both.publish(text) }
  for person in Person.all { both.look_back(person, Search { count: 2 }) }
  if starts_marked {
    both.take_step(:mark(:ann, :delivery, 1, :useful))
    both.take_step(:mark(:bo, :find, 1, :useless))
  }

  for step in steps { both.take_step(step) }
  for person in Person.all { both.look_back(person, Search { count: 100 }) }
  for text in texts { both.publish(text) }
}
