// Why a request was rejected. The client gets "ERR" and the case's name.
pub type Rejection =
  | unknown   // There's no such command.
  | bad       // An argument is missing, malformed or out of range.
  | denied    // The token is wrong, or the client hasn't signed in.
  | conflict  // Another text was already published under that reference.
