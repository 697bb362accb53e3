// The wording of the lines that the server sends.
import error
import ./label { Label, Number }
import ./letter { Letter }
import ./mailbox { Mailbox }
import ./pace { Pace }
import ./profile { Profile, Score }
import ./rejection { Rejection }

// Returns the reply that `respond` gives, or the ERR line for its failure.
pub fn or_error(respond: fn() -> Text fails Rejection | error.Error) -> Text {
  respond() catch e {
    match e {
      Rejection(reason) => "ERR {reason.name}"
      error.Error(failure) => {
        Log.line("the store failed: {failure}")
        if failure.had_no_effect() { "ERR down" } else { "ERR unsure" }
      }
    }
  }
}

pub fn count(number: Int) -> Text { "OK {number}" }

pub fn status(pace: Pace, mailbox: Mailbox) -> Text {
  counts = "matched={mailbox.matched} sent={mailbox.sent}"
  "OK wanted={pace.wanted} threshold={decimal(pace.threshold)} {counts}"
}

pub fn marks(profile: Profile) -> Text {
  in_order = profile.marks.entry_list().sorted_by(mark => mark.key.sort_key())
  "OK{in_order.map(mark => " {mark.key}={mark.value.name}").join("")}"
}

pub fn top_words(words: [(Text, F64)]) -> Text {
  "OK{words.map(((word, weight)) => " {word}={weight.to_fixed(3)}").join("")}"
}

pub fn new_finds(numbers: [Number]) -> Text {
  "OK{numbers.map(number => " {Label.find(number)}").join("")}"
}

pub fn reread(letter: Letter) -> Text { "OK {fields(letter)}" }

pub fn match_line(letter: Letter) -> Text { "MATCH {fields(letter)}\n" }

fn fields(letter: Letter) -> Text {
  Letter { label, article, score, threshold, words, text } = letter
  met = threshold.map(decimal) else "-"
  "{label} {article} {decimal(score)} {met} {words.join(",")} {text}"
}

fn decimal(score: Score) -> Text {
  require score >= 0

  "{score / profile.perfect_score}.{(score % profile.perfect_score).zero_pad(6)}"
}
