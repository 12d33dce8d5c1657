// Why a request was rejected. The client gets "ERR" and the case's name.
pub type Rejection =
  | unknown  // There's no such command.
  | denied   // The client hasn't signed in, or its token or key is wrong.
  | busy     // The server can't serve this client now.
  | bad      // An argument is missing, extra, malformed or out of range.
  | exists   // A board already has that name.
  | missing  // No board has that name.
  | taken    // Another board has that key.
  | stale    // This board has no test with that ticket, or a SWAP came on an outdated connection.
  | full     // The bench has no free seat.

// After these, the client's later lines mustn't run as commands. It may be speaking another
// protocol, or guessing.
pub fn Rejection.ends_connection(self) -> Bool { self is :unknown | :denied | :busy }
