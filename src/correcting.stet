// Replaces an article's text, and brings the words' counts and the readers' marks into line.
part of state

pub type Correction = corrected | repeat

// A repeat changes nothing, so a publisher that got no reply can safely send a correction again.
pub fn State.correct(edit self, reference: Reference, article: Article) -> Correction {
  earlier = @articles.get(reference) else fail Rejection.missing
  if earlier.text == article.text { return :repeat }

  @articles.put(reference, article)
  @recount(earlier.terms, article.terms)
  for reader in @profiles.all().keys() {
    @correct_mark(reader, reference, earlier.terms, article.terms)
  }

  :corrected
}

fn State.recount(edit self, earlier: Terms, later: Terms) {
  for word, _ in earlier {
    if not later.has(word) { @add_to_count(word, -1) }
  }

  for word, _ in later {
    if not earlier.has(word) { @add_to_count(word, 1) }
  }
}

// A word that's no longer in any article leaves no row behind.
fn State.add_to_count(edit self, word: Str, step: Int) {
  count = @count_with(word) + step
  if count == 0 { @articles_with_word.remove(word) } else { @articles_with_word.put(word, count) }
}

// UNMARK subtracts an article's present words, so a profile has to hold those. The quota doesn't
// apply, or one reader's marks could keep a correction from everyone.
fn State.correct_mark(
  edit self,
  reader: Reader,
  reference: Reference,
  earlier: Terms,
  later: Terms,
) {
  labels = @profiles.read(reader, profile => profile.marks.keys()) else panic("it's listed")
  match labels.filter(label => @labeled(reader, label) == reference) {
    [] => {}
    [label] => {
      profile = @profiles.get(reader) else panic("it's listed")
      @profiles.put(reader, profile.corrected(label, earlier, later))
    }
    else => panic("a reader has an article once")
  }
}

fn State.labeled(self, reader: Reader, label: Label) -> Reference? {
  match label {
    :delivery(number) => @deliveries.get((reader, number))?.article
    :find(number) => @finds.get((reader, number))?.article
  }
}
