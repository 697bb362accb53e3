// Counts the articles that have each word, which is what makes a word rare or common.
part of state

spec fn State.exact_count(self, word: Str) -> Int { @articles_with_word.row(word) else 0 }

fn State.count_with(self, word: Str) -> Int { @articles_with_word.get(word) else 0 }

fn State.counts_with(self, words: [Text]) -> List<Int> {
  claim result == words.map(word => @exact_count(word))

  words.map(word => @count_with(word))
}

// Whether each word's count is the number of articles that have it now. Rarity then depends on
// their present texts alone, and not on what they said before.
spec fn State.has_true_counts(self) -> Bool {
  every word: Text {
    @exact_count(word) == @articles.sum(saved => one_if(saved.terms.has(word)))
  }
}

spec fn one_if(condition: Bool) -> Int {
  if condition { 1 } else { 0 }
}

spec fn State.has_recounted(self, was: State, earlier: Terms, later: Terms) -> Bool {
  every word: Text {
    @exact_count(word)
      == was.exact_count(word) - one_if(earlier.has(word)) + one_if(later.has(word))
  }
}

// Counts an article under its later words, in place of its earlier ones. A new article has no
// earlier ones.
fn State.recount(edit self, earlier: Terms, later: Terms) {
  claim identical(self, State { ..old self, articles_with_word: @articles_with_word })
  claim @has_recounted(old self, earlier, later)

  for word, _ in earlier {
    invariant every other: Text {
      is_gone = earlier.has(other) and not later.has(other)
      @exact_count(other)
        == (old self).exact_count(other) - one_if(is_gone and not _rest.has(other))
    }

    if not later.has(word) { @add_to_count(word, -1) }
  }

  spec halfway = self
  for word, _ in later {
    invariant every other: Text {
      is_new = later.has(other) and not earlier.has(other)
      @exact_count(other) == halfway.exact_count(other) + one_if(is_new and not _rest.has(other))
    }

    if not earlier.has(word) { @add_to_count(word, 1) }
  }
}

// A word that's no longer in any article leaves no row behind.
fn State.add_to_count(edit self, word: Str, step: Int) {
  count = @count_with(word) + step
  if count == 0 { @articles_with_word.remove(word) } else { @articles_with_word.put(word, count) }
}
