// The rules that every change to the state has to follow.
part of state

pub State is saved_state.Stored {
  // This runs after every change, and nothing is saved if a rule is broken.
  fn rules(before: State, after: State, edit tx: saved_state.Tx) {
    enforce(edit tx, "an article is never removed", articles_stay(before, after))
    enforce(
      edit tx,
      "a correction makes no delivery and moves no threshold",
      corrections_are_quiet(before, after),
    )
    enforce(edit tx, "a delivery is never changed or removed", deliveries_are_fixed(before, after))
    enforce(edit tx, "a find is never changed or removed", finds_are_fixed(before, after))
    enforce(edit tx, "a delivery met its reader's threshold", thresholds_are_met(before, after))
    enforce(
      edit tx,
      "an article is matched once to a reader, as it's published",
      are_first_deliveries(before, after),
    )
    enforce(edit tx, "a delivery that was sent stays sent", counts_only_rise(before, after))

    // The rest are about every reader or word, which is too much to check at each save. So they're
    // proved for every change, and never run.
    if tx.skips_proof { return }

    // While a subscription lasts, its profile is what its samples and present marks give.
    proved require every reader: Reader, samples: List<Terms> {
      if before.has_learned(reader, samples) and after.profiles.row(reader) is not none {
        after.has_learned(reader, samples)
      }
    }

    // A threshold moves only as an article is published.
    proved require every reader: Reader {
      if before.is_valid()
          and before.paces.row(reader) is some(earlier)
          and after.paces.row(reader) is some(later) {
        later.threshold == earlier.threshold
          or after.articles.count_in(:all) > before.articles.count_in(:all)
      }
    }

    // Nobody is matched with a scrap, whatever their profile and threshold.
    proved require every key: (Reader, Number) {
      if after.deliveries.row(key) is some(delivery) and before.deliveries.row(key) is none {
        not after.is_scrap(delivery.article)
      }
    }

    proved require if before.has_true_counts() { after.has_true_counts() }
    proved require if before.is_valid() { after.is_valid() }
  }
}

// Checks a rule as each change is saved, and also has it proved. The proof shows that no command
// can break the rule, so the check never refuses an honest request. But a proof trusts the store's
// library, and a build needn't have been proved, so the check is what keeps a bad change off the
// disk.
inline fn enforce(edit tx: saved_state.Tx, name: Literal, holds: Bool) {
  kept = tx.keeps_rule(name, holds)
  proved require kept
}

// ## Rules that are checked and proved
// Each reads only the rows that the change has touched.

fn articles_stay(before: State, after: State) -> Bool {
  after.articles.all_changes(before.articles, (_, _, row) => row is not none)
}

fn corrections_are_quiet(before: State, after: State) -> Bool {
  is_correction = not after.articles.all_old_rows(before.articles, _ => false)
  not is_correction
    or (after.deliveries.all_changes(before.deliveries, (_, _, _) => false)
      and after.paces.all_changes(before.paces, (_, _, _) => false))
}

fn deliveries_are_fixed(before: State, after: State) -> Bool {
  after.deliveries.all_old_rows(before.deliveries, _ => false)
}

fn finds_are_fixed(before: State, after: State) -> Bool {
  after.finds.all_old_rows(before.finds, _ => false)
}

fn thresholds_are_met(before: State, after: State) -> Bool {
  after.deliveries.all_changes(before.deliveries, ((reader, _), _, row) => {
    row is some(delivery)
      and before.paces.get(reader) is some(pace)
      and delivery.threshold == pace.threshold
      and delivery.score >= pace.threshold
  })
}

// Only one number can be the next, so a change makes at most one delivery to a reader.
fn are_first_deliveries(before: State, after: State) -> Bool {
  after.deliveries.all_changes(before.deliveries, ((reader, number), _, row) => {
    row is some(delivery)
      and number - 1 == before.mailbox(reader).matched
      and after.articles.has(delivery.article)
      and not before.articles.has(delivery.article)
  })
}

fn counts_only_rise(before: State, after: State) -> Bool {
  after.mailboxes.all_changes(before.mailboxes, (reader, _, row) => {
    earlier = before.mailbox(reader)
    row is some(later) and later.matched >= earlier.matched and later.sent >= earlier.sent
  })
}

// ## What's true of every saved state

spec fn State.is_valid(self) -> Bool {
  every reader: Reader {
    // Otherwise they'd be offered nothing, or publishing would panic.
    @is_subscribed(reader) == (@paces.row(reader) is not none)
      and @has_every_delivery(reader)
      and @has_every_find(reader)
      and @has_no_article_twice(reader)
  }
}

// Whether each number that the reader's mailbox has counted, and no other, has a delivery whose
// article can be sent.
spec fn State.has_every_delivery(self, reader: Reader) -> Bool {
  every number: Number {
    is_counted = 1 <= number <= (@mailboxes.row(reader)?.matched else 0)
    match @deliveries.row((reader, number)) {
      some(delivery) => is_counted and @articles.row(delivery.article) is not none
      none => not is_counted
    }
  }
}

// Whether the reader's finds are numbered from 1 with no gaps, and each has an article to show.
spec fn State.has_every_find(self, reader: Reader) -> Bool {
  every number: Number {
    is_counted = 1 <= number <= @finds.count_in(:under(reader))
    match @finds.row((reader, number)) {
      some(find) => is_counted and @articles.row(find.article) is not none
      none => not is_counted
    }
  }
}

spec fn State.has_no_article_twice(self, reader: Reader) -> Bool {
  every first: Label, second: Label {
    if @reference_of(reader, first) is some(a) and @reference_of(reader, second) is some(b) {
      first == second or a != b
    }
  }
}

spec fn State.is_scrap(self, reference: Reference) -> Bool {
  @articles.row(reference) is some(saved) and terms.is_scrap(saved.terms)
}

pub proof fn new_state_is_valid() {
  claim State.new().is_valid() and State.new().has_true_counts()
}
