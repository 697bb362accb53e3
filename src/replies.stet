// The wording of the lines that the server sends.
import error
import ./mailbox { Mailbox }
import ./pace { Pace }
import ./profile { Score }
import ./rejection { Rejection }

// Returns the reply that `respond` gives, or the ERR line for its failure.
pub fn or_error(respond: fn() -> Text fails Rejection | error.Error) -> Text {
  respond() catch e {
    match e {
      Rejection(reason) => "ERR {reason.name}"
      error.Error(failure) => {
        Log.line("the store failed: {failure}")
        if failure.had_no_effect() { "ERR down" } else { "ERR unsure" }
      }
    }
  }
}

pub fn status(pace: Pace, mailbox: Mailbox) -> Text {
  "OK wanted={pace.wanted} threshold={decimal(pace.threshold)} matched={mailbox.matched}"
}

fn decimal(score: Score) -> Text {
  require score >= 0

  "{score / profile.perfect_score}.{(score % profile.perfect_score).zero_pad(6)}"
}
