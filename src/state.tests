// The helpers that the tests in state/ share.
import ./article { Clipping }

fn State.subscribe_to(edit self, reader: Reader, sample: Str) {
  @subscribe(reader, Profile([terms.of(sample)]), 10)
}

fn State.print(edit self, reference: Reference, text: Clipping) {
  expect @publish(reference, Article(text)) == :new
}

fn State.fix(edit self, reference: Reference, text: Clipping) {
  expect @correct(reference, Article(text)) == :corrected
}
