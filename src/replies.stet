// The wording of the lines that the server sends.
import error
import ./finds { Find }
import ./label { Label, Number }
import ./mailbox { Letter, Mailbox }
import ./pace { Pace }
import ./profile { Profile, Score }
import ./rejection { Rejection }

// Returns the reply that `respond` gives, or the ERR line for its failure.
pub fn or_error(respond: fn() -> Text fails Rejection | error.Error) -> Text {
  respond() catch e {
    match e {
      Rejection(reason) => "ERR {reason.name}"
      error.Error(failure) => {
        Log.line("the store failed: {failure}")
        if failure.had_no_effect() { "ERR down" } else { "ERR unsure" }
      }
    }
  }
}

pub fn status(pace: Pace, mailbox: Mailbox) -> Text {
  counts = "matched={mailbox.matched} sent={mailbox.sent}"
  "OK wanted={pace.wanted} threshold={decimal(pace.threshold)} {counts}"
}

pub fn marks(profile: Profile) -> Text {
  in_order = profile.marks.entry_list().sorted_by(mark => mark.key.sort_key())
  "OK{in_order.map(mark => " {mark.key}={mark.value.name}").join("")}"
}

pub fn top_words(words: [(Text, F64)]) -> Text {
  "OK{words.map(((word, weight)) => " {word}={weight.to_fixed(3)}").join("")}"
}

pub fn match_line(letter: Letter) -> Text { "MATCH {describe(letter)}\n" }

// What follows MATCH, or the OK of a READ.
pub fn describe(letter: Letter) -> Text {
  Letter { number, delivery, text } = letter
  scores = "{decimal(delivery.score)} {decimal(delivery.threshold)}"
  "{number} {delivery.article} {scores} {delivery.words.join(",")} {text}"
}

pub fn new_finds(numbers: [Number]) -> Text {
  "OK{numbers.map(number => " {Label.find(number)}").join("")}"
}

// It has a delivery's fields, with a dash for the threshold.
pub fn find(number: Number, found: Find, text: Str) -> Text {
  Find { article, score, words } = found
  "OK {Label.find(number)} {article} {decimal(score)} - {words.join(",")} {text}"
}

fn decimal(score: Score) -> Text {
  require score >= 0

  "{score / profile.perfect_score}.{(score % profile.perfect_score).zero_pad(6)}"
}
