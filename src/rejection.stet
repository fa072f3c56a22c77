// Why a request was rejected. The client gets "ERR" and the case's name.
pub type Rejection =
  | syntax       // The line isn't a request that this client may make.
  | bad          // An argument is malformed or out of range.
  | denied       // The first line isn't AUTH with a good token.
  | no_work      // No such work has been deposited.
  | no_location  // No such location has been declared.
  | no_copy      // The work isn't placed at that location.
  | deposited    // The work or the part has been deposited with another checksum.
  | duplicate    // A main file would share its checksum with another file.
  | taken        // Two files would have one name at a location.
  | busy         // The location's latest sweep isn't over.
  | not_open     // That isn't the location's open sweep.
  | order        // The report's number isn't the next one.
  | incomplete   // The server doesn't have that number of reports.
  | quota        // It would go over one of the server's quotas.
