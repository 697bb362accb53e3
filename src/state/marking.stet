// Makes and takes back a reader's marks.
part of state

// Whether the reader's profile holds these samples, and the words of each article that they have
// marked, and nothing else.
spec fn State.has_learned(self, reader: Reader, samples: [Terms]) -> Bool {
  @profiles.row(reader) is some(profile) and every labeled: LabeledTerms {
    if @is_listed_in(reader, labeled) { profile.is_learned_from(samples, labeled) }
  }
}

// Whether `labeled` has the words of each of the reader's deliveries and finds, under its label.
spec fn State.is_listed_in(self, reader: Reader, labeled: LabeledTerms) -> Bool {
  every label: Label {
    if @reference_of(reader, label) is some(reference)
        and @articles.row(reference) is some(article) {
      labeled.get(label) == article.terms
    }
  }
}

spec fn State.mark_on(self, reader: Reader, label: Label) -> Verdict? {
  (try @profiles.row(reader)).marks.get(label)
}

spec fn State.can_mark(self, reader: Reader, label: Label) -> Bool {
  @is_subscribed(reader) and @can_read(reader, label)
}

// Whether this is now the mark on one delivery or find, and the reader's profile has followed suit.
spec fn State.has_set_mark(self, was: State, reader: Reader, label: Label, mark: Verdict?) -> Bool {
  @mark_on(reader, label) == mark
    and every other: Label {
      other == label or @mark_on(reader, other) == was.mark_on(reader, other)
    }
    and every samples: List<Terms> {
      if was.has_learned(reader, samples) { @has_learned(reader, samples) }
    }
}

// Whether this mark would leave the reader's profile both over the quota and larger than it is.
spec fn State.would_outgrow(self, reader: Reader, label: Label, verdict: Verdict) -> Bool {
  was = @profiles.row(reader) else return false
  reference = @reference_of(reader, label) else return false
  article = @articles.row(reference) else return false
  var marked = copy was
  marked.mark(label, article.terms, verdict)
  marked.has_outgrown(was)
}

pub fn State.mark(edit self, reader: Reader, label: Label, verdict: Verdict) {
  // It changes nothing but this reader's profile, and so moves no threshold.
  claim @changed_only_subscription(old self, reader)
  claim identical(@paces, old @paces)

  // A subscriber can mark whatever they can read, unless the quota is in the way.
  claim (succeeds or fails Rejection.full) == (old self).can_mark(reader, label)

  // It sets just this mark, and the profile learns from it.
  claim if succeeds { @has_set_mark(old self, reader, label, verdict) }

  // The quota refuses every mark that would outgrow it, and no other.
  claim if succeeds {
    @profiles.row(reader) is some(marked)
      and (old @profiles).row(reader) is some(was)
      and not marked.has_outgrown(was)
  }

  claim if fails Rejection.full { (old self).would_outgrow(reader, label, verdict) }

  // It's always safe to retry.
  claim if (old self).can_mark(reader, label) and (old self).mark_on(reader, label) == verdict {
    succeeds and identical(self, old self)
  }

  var profile = @profile(reader)
  article = @terms_to_mark(reader, label)
  if profile.marks.get(label) == verdict { return }

  earlier_size = profile.size()
  profile.mark(label, article, verdict)
  if not profile.is_allowed_after_mark(earlier_size) { fail Rejection.full }
  @profiles.put(reader, profile)
}

pub fn State.unmark(edit self, reader: Reader, label: Label) {
  claim @changed_only_subscription(old self, reader)
  claim identical(@paces, old @paces)
  claim succeeds == (old self).can_mark(reader, label)
  claim if succeeds { @has_set_mark(old self, reader, label, none) }

  var profile = @profile(reader)
  profile.unmark(label, @terms_to_mark(reader, label))
  @profiles.put(reader, profile)
}

fn State.terms_to_mark(self, reader: Reader, label: Label) -> Terms {
  @check_readable(reader, label)
  @article(@labeled(reader, label) else panic("a readable label has a row")).terms
}
