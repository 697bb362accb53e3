// Why a request was rejected. The client gets "ERR" and the case's name.
pub type Rejection =
  | unknown       // There's no such command.
  | bad           // An argument is missing, malformed or out of range.
  | conflict      // The article with that reference has another text.
  | empty         // A sample has no words, or there are no samples to subscribe with.
  | full          // There are too many samples, or the profile would grow, and be over its quota.
  | subscribed    // The reader already has a subscription.
  | unsubscribed  // The reader has no subscription.
  | missing       // There's no such article or find, or no such delivery has been sent.
  | busy          // Another look back of the reader's hasn't finished.
