// Why a request was rejected. The client gets "ERR" and the case's name.
pub type Rejection =
  | unknown  // There's no such command.
  | bad      // An argument is missing, extra, malformed or out of range.
  | exists   // A board already has that name.
  | full     // The bench has no free seat.
