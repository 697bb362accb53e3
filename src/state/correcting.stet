// Replaces an article's text, and brings the words' counts and the readers' marks into line.
part of state

pub type Correction = corrected | repeat

// A repeat changes nothing, so a publisher that got no reply can safely send a correction again,
// until a later one of that article is sent. The last to arrive wins.
pub fn State.correct(edit self, reference: Reference, article: Article) -> Correction {
  // So it makes no delivery, and moves no threshold.
  claim identical(self, State {
    ..old self,
    articles: @articles,
    articles_with_word: @articles_with_word,
    profiles: @profiles,
  })

  claim match (old @articles).row(reference) {
    none => fails Rejection.missing and identical(self, old self)
    some(earlier) => succeeds
      and if earlier.text == article.text {
        result == :repeat and identical(self, old self)
      } else {
        result == :corrected
          and @has_replaced(old self, reference, earlier, article)
          and every reader: Reader {
            @has_corrected_mark(old self, reader, reference, earlier.terms, article.terms)
          }
      }
  }

  claim every reader: Reader, samples: List<Terms> {
    if (old self).has_learned(reader, samples) { @has_learned(reader, samples) }
  }

  earlier = @articles.get(reference) else fail Rejection.missing
  if earlier.text == article.text { return :repeat }

  @articles.put(reference, article)
  @recount(earlier.terms, article.terms)
  @correct_marks(reference, earlier.terms, article.terms)
  prove every reader: Reader, samples: List<Terms> {
    if (old self).has_learned(reader, samples) { @has_learned(reader, samples) }
  } by {
    correction_keeps_learning(old self, self, reader, samples, reference, earlier, article)
  }

  :corrected
}

// ## Rarity

// Whether the article has taken the earlier one's place, and its words are counted instead.
spec fn State.has_replaced(
  self,
  was: State,
  reference: Reference,
  earlier: Article,
  article: Article,
) -> Bool {
  identical(@articles.row(reference), some(article))
    and @articles.differs_only_at(was.articles, reference)
    and @has_recounted(was, earlier.terms, article.terms)
}

// Publishes a bad scan and corrects it, and in another copy of the state publishes the good text
// at once. Every word is then as rare in both. Nothing calls this, and `stet prove` proves it.
pub fn correction_is_like_publishing(
  edit corrected: State,
  edit direct: State,
  reference: Reference,
  scan: Article,
  proofread: Article,
) -> ProofOnly<Bool> {
  proved require identical(corrected, direct)
  proved require direct.articles.row(reference) is none and scan.text != proofread.text
  claim succeeds and result

  _ = corrected.publish(reference, scan)
  _ = corrected.correct(reference, proofread)
  _ = direct.publish(reference, proofread)
  proof_only(
    corrected.articles.count_in(:all) == direct.articles.count_in(:all)
      and every word: Text { corrected.exact_count(word) == direct.exact_count(word) }
  )
}

// ## Marks

// Whether the reader's profile has followed the correction, or is as it was if they have no mark on
// the article.
spec fn State.has_corrected_mark(
  self,
  was: State,
  reader: Reader,
  reference: Reference,
  earlier: Terms,
  later: Terms,
) -> Bool {
  before = was.profiles.row(reader) else return @profiles.row(reader) is none
  after = @profiles.row(reader) else return false
  every label: Label {
    if was.has_marked(reader, label, reference) {
      identical(after, before.corrected(label, earlier, later))
        and after.is_correction_of(before, label, earlier, later)
        and every other: Label {
          other == label or not was.has_marked(reader, other, reference)
        }
    }
  } and (identical(after, before) or any label: Label { was.has_marked(reader, label, reference) })
}

spec fn State.has_marked(self, reader: Reader, label: Label, reference: Reference) -> Bool {
  @mark_on(reader, label) is not none and @reference_of(reader, label) == reference
}

// UNMARK subtracts an article's present words, so a profile has to hold those. The quota doesn't
// apply, or one reader's marks could keep a correction from everyone.
fn State.correct_marks(edit self, reference: Reference, earlier: Terms, later: Terms) {
  claim identical(self, State { ..old self, profiles: @profiles })
  claim every reader: Reader {
    @has_corrected_mark(old self, reader, reference, earlier, later)
  }

  readers = @profiles.all().keys()
  for done, reader in readers {
    invariant every other: Reader {
      if readers[..done].has(other) {
        @has_corrected_mark(old self, other, reference, earlier, later)
      } else {
        identical(@profiles.row(other), (old @profiles).row(other))
      }
    }

    label = @marked_label(reader, reference) else continue
    profile = @profiles.get(reader) else panic("it's listed")
    @profiles.put(reader, profile.corrected(label, earlier, later))
  }
}

// Returns the label under which the reader has marked the article, if they have.
fn State.marked_label(self, reader: Reader, reference: Reference) -> Label? {
  claim every label: Label { (result == label) == @has_marked(reader, label, reference) }

  var found: Label? = none
  labels = try @profiles.read(reader, profile => profile.marks.keys())
  for done, label in labels {
    invariant every other: Label {
      (found == other) == (labels[..done].has(other) and @reference_of(reader, other) == reference)
    }

    if @labeled(reader, label) != reference { continue }
    if found is not none { panic("a reader has an article once") }
    found = label
  }

  found
}

// A profile that held just its samples and marks still does, by the corrected article's words.
proof fn correction_keeps_learning(
  was: State,
  now: State,
  reader: Reader,
  samples: [Terms],
  reference: Reference,
  earlier: Article,
  article: Article,
) {
  require was.has_learned(reader, samples)
  require identical(now.deliveries, was.deliveries), identical(now.finds, was.finds)
  require identical(was.articles.row(reference), some(earlier))
  require now.has_replaced(was, reference, earlier, article)
  require now.has_corrected_mark(was, reader, reference, earlier.terms, article.terms)
  claim now.has_learned(reader, samples)

  before = was.profiles.row(reader) else return
  after = now.profiles.row(reader) else return
  prove every labeled: LabeledTerms {
    if now.is_listed_in(reader, labeled) { after.is_learned_from(samples, labeled) }
  } by {
    labels = labeled.keys().filter(label => was.reference_of(reader, label) == reference)
    uncorrected = with_terms(labeled, labels, earlier.terms)
    prove was.is_listed_in(reader, uncorrected)
    prove before.is_learned_from(samples, uncorrected)
    if before.marks.keys().first_where(label => was.has_marked(reader, label, reference))
        is some(label) {
      profile.correction_is_learned(
        before, after, label, earlier.terms, article.terms, samples, uncorrected, labeled,
      )
    } else {
      profile.unmarked_articles_are_ignored(before, samples, uncorrected, labeled)
    }
  }
}

// Returns `labeled` with these terms under each of the labels.
spec fn with_terms(labeled: LabeledTerms, labels: [Label], words: Terms) -> LabeledTerms {
  claim every label: Label {
    identical(result.get(label), if labels.has(label) { some(words) } else { labeled.get(label) })
  }

  last = labels.last() else return labeled
  with_terms(labeled, labels[..labels.size - 1], words).with_entry(last, words)
}
