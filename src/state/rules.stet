// The rules that every change to the state has to follow.
part of state

pub State is saved_state.Stored {
  // This runs after every change, and nothing is saved if a rule is broken.
  fn rules(before: State, after: State, edit tx: saved_state.Tx) {
    articles_stay = after.articles.all_changes(before.articles, (_, _, row) => row is not none)
    kept_articles_stay = tx.keeps_rule("an article is never removed", articles_stay)
    proved require kept_articles_stay

    is_correction = not after.articles.all_old_rows(before.articles, _ => false)
    corrections_are_quiet = not is_correction
      or (after.deliveries.all_changes(before.deliveries, (_, _, _) => false)
        and after.paces.all_changes(before.paces, (_, _, _) => false))
    kept_corrections_are_quiet =
      tx.keeps_rule("a correction makes no delivery and moves no threshold", corrections_are_quiet)
    proved require kept_corrections_are_quiet

    deliveries_are_fixed = after.deliveries.all_old_rows(before.deliveries, _ => false)
    kept_deliveries_are_fixed =
      tx.keeps_rule("a delivery is never changed or removed", deliveries_are_fixed)
    proved require kept_deliveries_are_fixed

    finds_are_fixed = after.finds.all_old_rows(before.finds, _ => false)
    kept_finds_are_fixed = tx.keeps_rule("a find is never changed or removed", finds_are_fixed)
    proved require kept_finds_are_fixed

    thresholds_are_met = after.deliveries.all_changes(before.deliveries, ((reader, _), _, row) => {
      row is some(delivery)
        and before.paces.get(reader) is some(pace)
        and delivery.threshold == pace.threshold
        and delivery.score >= pace.threshold
    })

    kept_thresholds_are_met =
      tx.keeps_rule("a delivery met its reader's threshold", thresholds_are_met)
    proved require kept_thresholds_are_met

    // Only one number can be the next, so a change makes at most one delivery to a reader.
    are_first_deliveries = after.deliveries.all_changes(
      before.deliveries,
      ((reader, number), _, row) => {
        row is some(delivery)
          and number - 1 == before.mailbox(reader).matched
          and after.articles.has(delivery.article)
          and not before.articles.has(delivery.article)
      },
    )
    kept_are_first_deliveries = tx.keeps_rule(
      "an article is matched once to a reader, as it's published",
      are_first_deliveries,
    )
    proved require kept_are_first_deliveries

    counts_only_rise = after.mailboxes.all_changes(before.mailboxes, (reader, _, row) => {
      earlier = before.mailbox(reader)
      row is some(later) and later.matched >= earlier.matched and later.sent >= earlier.sent
    })

    kept_counts_only_rise = tx.keeps_rule("a delivery that was sent stays sent", counts_only_rise)
    proved require kept_counts_only_rise

    // The rest are proved for every change, and never run.
    if tx.skips_proof { return }

    // While a subscription lasts, its profile is what its samples and present marks give.
    proved require every reader: Reader, samples: List<Terms> {
      if before.has_learned(reader, samples) and after.profiles.row(reader) is not none {
        after.has_learned(reader, samples)
      }
    }

    // A threshold moves only as an article is published.
    proved require every reader: Reader {
      if before.is_valid()
          and before.paces.row(reader) is some(earlier)
          and after.paces.row(reader) is some(later) {
        later.threshold == earlier.threshold
          or after.articles.count_in(:all) > before.articles.count_in(:all)
      }
    }

    // Nobody is matched with a scrap, whatever their profile and threshold.
    proved require every key: (Reader, Number) {
      if after.deliveries.row(key) is some(delivery) and before.deliveries.row(key) is none {
        not after.is_scrap(delivery.article)
      }
    }

    proved require if before.has_true_counts() { after.has_true_counts() }
    proved require if before.is_valid() { after.is_valid() }
  }
}

spec fn State.is_valid(self) -> Bool {
  every reader: Reader {
    // Otherwise they'd be offered nothing, or publishing would panic.
    @is_subscribed(reader) == (@paces.row(reader) is not none)
      and @has_every_delivery(reader)
      and @has_every_find(reader)
      and @has_no_article_twice(reader)
  }
}

// Whether each number that the reader's mailbox has counted, and no other, has a delivery whose
// article can be sent.
spec fn State.has_every_delivery(self, reader: Reader) -> Bool {
  every number: Number {
    is_counted = 1 <= number <= (@mailboxes.row(reader)?.matched else 0)
    match @deliveries.row((reader, number)) {
      some(delivery) => is_counted and @articles.row(delivery.article) is not none
      none => not is_counted
    }
  }
}

// Whether the reader's finds are numbered from 1 with no gaps, and each has an article to show.
spec fn State.has_every_find(self, reader: Reader) -> Bool {
  every number: Number {
    is_counted = 1 <= number <= @finds.count_in(:under(reader))
    match @finds.row((reader, number)) {
      some(find) => is_counted and @articles.row(find.article) is not none
      none => not is_counted
    }
  }
}

spec fn State.has_no_article_twice(self, reader: Reader) -> Bool {
  every first: Label, second: Label {
    if @reference_of(reader, first) is some(a) and @reference_of(reader, second) is some(b) {
      first == second or a != b
    }
  }
}

// Whether each word's count is the number of articles that have it now. Rarity then depends on
// their present texts alone, and not on what they said before.
spec fn State.has_true_counts(self) -> Bool {
  every word: Text {
    @exact_count(word) == @articles.sum(saved => one_if(saved.terms.has(word)))
  }
}

spec fn State.is_scrap(self, reference: Reference) -> Bool {
  @articles.row(reference) is some(saved) and terms.is_scrap(saved.terms)
}

pub proof fn new_state_is_valid() {
  claim State.new().is_valid() and State.new().has_true_counts()
}
