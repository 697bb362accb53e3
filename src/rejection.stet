// Why a request was rejected. The client gets "ERR" and the case's name.
pub type Rejection =
  | unknown       // There's no such command.
  | bad           // An argument is missing, malformed or out of range.
  | conflict      // Another text was already published under that reference.
  | empty         // A sample has no words, or there are no samples to subscribe with.
  | full          // There are too many samples, or the profile would be over its quota.
  | subscribed    // The reader already has a subscription.
  | unsubscribed  // The reader has no subscription.
  | missing       // The reader has no such find, or hasn't been sent such a delivery.
  | busy          // Another look back of the reader's hasn't finished.
