// Why a request was rejected. The client gets "ERR" and the case's name.
pub type Rejection =
  | syntax  // The line isn't a request.
  | bad     // An argument is malformed or out of range.
  | quota   // It would go over one of the server's quotas.
