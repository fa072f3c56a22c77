// Why a request was rejected. The client gets "ERR" and the case's name.
pub type Rejection =
  | syntax  // The line isn't a request that this client may make.
  | bad     // An argument is malformed or out of range.
  | denied  // The first line isn't AUTH with a good token.
  | quota   // It would go over one of the server's quotas.
