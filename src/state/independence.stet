// Proves that nothing that other readers do changes what a reader is told or sent. Nothing calls
// this code, and `stet prove` proves it.
part of state

import ../commands { Change, Query }

// Every change that a reader's connections make, apart from saving finds, which is an `Event`. Add
// a case for a new one that isn't a `Change`.
pub type Action = subscribe(Profile, Wanted) | follow | take_unsent(Follower) | change(Change)

pub type Event =
  | publish(Reference, Article)
  | correct(Reference, Article)
  | act(Reader, Action)
  | ask(Query)
  | add_finds(Reader, List<Find>)

type Outcome =
  | done
  | followed((Follower, Int))
  | sent(List<Letter>?)
  | answered(Text)
  | refused(Rejection)

// Runs any history twice, once in full and once without all that the other readers did. This reader
// gets the same replies, refusals and deliveries in both, and has the same profile.
pub fn others_make_no_difference(start: State, reader: Reader, history: [Event]) -> ProofOnly<Bool>
    fails nothing {
  claim result

  var crowded = copy start, alone = copy start
  for event in history {
    // The others' rows differ, but no step lets that reach this reader's.
    invariant crowded.looks_same_as(alone, reader)

    match event {
      :publish(reference, article) =>
        publish_in_both(edit crowded, edit alone, reader, reference, article)
      :correct(reference, article) =>
        correct_in_both(edit crowded, edit alone, reader, reference, article)
      :act(actor, action) if actor == reader => {
        if not acts_alike(edit crowded, edit alone, reader, action) { return proof_only(false) }
      }
      :act(actor, action) => _ = crowded.act(actor, action)
      :ask(query) => if not answers_alike(crowded, alone, reader, query) {
        return proof_only(false)
      }
      :add_finds(actor, found) if actor == reader => {
        if not adds_alike(edit crowded, edit alone, reader, found) { return proof_only(false) }
      }
      :add_finds(actor, found) => _ = crowded.try_adding(actor, found)
    }
  }

  proof_only(crowded.looks_same_as(alone, reader))
}

// Whether the two have the same archive, and the same rows for this reader.
spec fn State.looks_same_as(self, other: State, reader: Reader) -> Bool {
  @articles.count_in(:all) == other.articles.count_in(:all)
    and every reference: Reference {
      identical(@articles.row(reference), other.articles.row(reference))
    }
    and every word: Text { @exact_count(word) == other.exact_count(word) }
    and identical(@profiles.row(reader), other.profiles.row(reader))
    and @paces.row(reader) == other.paces.row(reader)
    and @has_same_mail(other, reader)
    and @has_same_finds(other, reader)
}

fn State.act(edit self, actor: Reader, action: Action) -> Outcome {
  claim every reader: Reader { reader == actor or @looks_same_as(old self, reader) }

  match action {
    :subscribe(profile, wanted) => @subscribe(actor, profile, wanted) catch e { return :refused(e) }
    :change(change) => commands.apply(edit self, actor, change) catch e { return :refused(e) }
    :follow => return :followed(@follow(actor))
    :take_unsent(follower) => return :sent(@take_unsent(actor, follower))
  }

  :done
}

fn State.ask(self, reader: Reader, query: Query) -> Outcome {
  :answered(commands.answer(self, reader, query) catch e { return :refused(e) })
}

fn acts_alike(edit a: State, edit b: State, reader: Reader, action: Action) -> Bool {
  proved require a.looks_same_as(b, reader)
  claim result
  claim a.looks_same_as(b, reader)

  a.act(reader, action) == b.act(reader, action)
}

fn answers_alike(a: State, b: State, reader: Reader, query: Query) -> Bool {
  proved require a.looks_same_as(b, reader)
  claim result

  prove if a.profiles.row(reader) is some(own) {
    own.liked_words().map(word => a.exact_count(word))
      == own.liked_words().map(word => b.exact_count(word))
  }

  a.ask(reader, query) == b.ask(reader, query)
}

// Returns none if it's refused as busy.
fn State.try_adding(edit self, actor: Reader, found: [Find]) -> List<Number>? {
  claim every reader: Reader { reader == actor or @looks_same_as(old self, reader) }

  @add_finds(actor, found) catch _ { return none }
}

fn adds_alike(edit a: State, edit b: State, reader: Reader, found: [Find]) -> Bool {
  proved require a.looks_same_as(b, reader)
  claim result
  claim a.looks_same_as(b, reader)

  a.try_adding(reader, found) == b.try_adding(reader, found)
}

fn publish_in_both(
  edit a: State,
  edit b: State,
  reader: Reader,
  reference: Reference,
  article: Article,
) {
  proved require a.looks_same_as(b, reader)
  claim a.looks_same_as(b, reader)

  _ = a.publish(reference, article) catch _ {}
  _ = b.publish(reference, article) catch _ {}
}

fn correct_in_both(
  edit a: State,
  edit b: State,
  reader: Reader,
  reference: Reference,
  article: Article,
) {
  proved require a.looks_same_as(b, reader)
  claim a.looks_same_as(b, reader)

  _ = a.correct(reference, article) catch _ {}
  _ = b.correct(reference, article) catch _ {}
}
