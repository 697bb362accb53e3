// The wording of the lines that the server sends.
import error
import ./rejection { Rejection }

// Returns the reply that `respond` gives, or the ERR line for its failure.
pub fn or_error(respond: fn() -> Text fails Rejection | error.Error) -> Text {
  respond() catch e {
    match e {
      Rejection(reason) => "ERR {reason.name}"
      error.Error(failure) => {
        Log.line("the store failed: {failure}")
        if failure.had_no_effect() { "ERR down" } else { "ERR unsure" }
      }
    }
  }
}
