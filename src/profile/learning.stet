// Defines the profile that some samples and marks should give, and proves what follows from that.
// None of this runs.
part of profile

// The terms of each of one reader's deliveries and finds, under its label.
pub type LabeledTerms = SpecMap<Label, Terms>

spec fn weight_in(clipping: Terms, word: Str) -> Int { clipping.get(word) else 0 }

// Whether the profile holds its samples and its present marks, and nothing else.
pub spec fn Profile.is_learned_from(self, samples: [Terms], labeled: LabeledTerms) -> Bool {
  @liked.clippings == samples.size + @marked_count(:useful)
    and @disliked.clippings == @marked_count(:useless)
    and every word: Text {
      @liked.weight(word)
          == samples.sum(sample => weight_in(sample, word)) + @marked_weight(:useful, labeled, word)
        and @disliked.weight(word) == @marked_weight(:useless, labeled, word)
    }
}

spec fn Profile.marked_count(self, verdict: Verdict) -> Int {
  @marks.entry_list().count(mark => mark.value == verdict)
}

spec fn Profile.marked_weight(self, verdict: Verdict, labeled: LabeledTerms, word: Str) -> Int {
  @marks.entry_list().sum(mark => taught(mark, verdict, labeled, word))
}

spec fn taught(
  mark: MapEntry<Label, Verdict>,
  verdict: Verdict,
  labeled: LabeledTerms,
  word: Str,
) -> Int {
  if mark.value == verdict and labeled.get(mark.key) is some(clipping) {
    weight_in(clipping, word)
  } else {
    0
  }
}

// So it doesn't matter in what order the marks were made, or what others were made and taken back.
pub proof fn same_marks_give_same_profile(
  a: Profile,
  b: Profile,
  samples: [Terms],
  labeled: LabeledTerms,
  word: Text,
) {
  require a.is_learned_from(samples, labeled), b.is_learned_from(samples, labeled)
  require a.marks == b.marks
  claim a.liked.clippings == b.liked.clippings and a.disliked.clippings == b.disliked.clippings
  claim a.liked.weight(word) == b.liked.weight(word)
    and a.disliked.weight(word) == b.disliked.weight(word)

  permutation_of_equal_maps(a.marks, b.marks)
}

// And so a mark that was taken back makes no difference to any later article's score.
pub proof fn same_marks_give_same_score(
  a: Profile,
  b: Profile,
  samples: [Terms],
  labeled: LabeledTerms,
  article: Terms,
) {
  require a.is_learned_from(samples, labeled), b.is_learned_from(samples, labeled)
  require a.marks == b.marks
  claim a.exact_score(article) == b.exact_score(article)

  prove every word: Text { a.exact_interest(word) == b.exact_interest(word) } by {
    same_marks_give_same_profile(a, b, samples, labeled, word)
  }
}

// Whether it has the same marks, and only the words that this one teaches have changed.
pub spec fn Profile.is_correction_of(
  self,
  was: Profile,
  label: Label,
  earlier: Terms,
  later: Terms,
) -> Bool {
  verdict = was.marks.get(label) else return false
  identical(@marks, was.marks)
    and @liked.clippings == was.liked.clippings
    and @disliked.clippings == was.disliked.clippings
    and every word: Text {
      shift = weight_in(later, word) - weight_in(earlier, word)
      @liked.weight(word) == was.liked.weight(word) + (if verdict == :useful { shift } else { 0 })
        and @disliked.weight(word)
          == was.disliked.weight(word) + (if verdict == :useless { shift } else { 0 })
    }
}

pub proof fn correction_is_learned(
  was: Profile,
  now: Profile,
  label: Label,
  earlier: Terms,
  later: Terms,
  samples: [Terms],
  before: LabeledTerms,
  after: LabeledTerms,
) {
  require was.is_learned_from(samples, before), now.is_correction_of(was, label, earlier, later)
  require before.get(label) == earlier, after.get(label) == later
  require every other, _ in was.marks { other == label or before.get(other) == after.get(other) }
  claim now.is_learned_from(samples, after)

  at = was.marks.position(label) else return
  prove every verdict: Verdict, word: Text {
    shift = weight_in(later, word) - weight_in(earlier, word)
    was.marked_weight(verdict, after, word)
      == was.marked_weight(verdict, before, word)
        + (if was.marks.get(label) == verdict { shift } else { 0 })
  } by {
    sum_differs_at(
      was.marks.entry_list(),
      at,
      mark => taught(mark, verdict, before, word),
      mark => taught(mark, verdict, after, word),
    )
  }
}

pub proof fn unmarked_articles_are_ignored(
  profile: Profile,
  samples: [Terms],
  before: LabeledTerms,
  after: LabeledTerms,
) {
  require profile.is_learned_from(samples, before)
  require every label, _ in profile.marks { before.get(label) == after.get(label) }
  claim profile.is_learned_from(samples, after)

  prove every verdict: Verdict, word: Text {
    profile.marked_weight(verdict, after, word) == profile.marked_weight(verdict, before, word)
  } by {
    sum_same(
      profile.marks.entry_list(),
      mark => taught(mark, verdict, before, word),
      mark => taught(mark, verdict, after, word),
    )
  }
}
