// Why a request was rejected. The client gets "ERR" and the case's name.
pub type Rejection =
  | bad         // It isn't a command that this caller has, or an argument is malformed.
  | denied      // The token is wrong.
  | later       // There have been too many wrong tokens from this address.
  | missing     // There's no such piece, edition, region or club.
  | exists      // That edition has been published already, with these pieces.
  | taken       // An edition with that name has been published, with other pieces.
  | stale       // A newer edition has been published in that region, or that one was withdrawn.
  | future      // The edition's issue time hasn't come yet.
  | newest      // It's its region's newest edition, which can't be withdrawn.
  | range       // The offset is past the end of the piece.
  | empty       // Nothing has been published in the club's region yet.
  | unwanted    // The club isn't downloading that edition, or can't report that piece with GOT.
  | incomplete  // The club doesn't hold every piece of the edition.
  | already     // That edition is already the club's active one.
  | full        // The server has no room for more data.
  | down        // The change couldn't be confirmed, and may or may not have been saved.

// After a bad line, the bytes that follow may be a piece or another protocol, and mustn't be run.
pub fn Rejection.closes_connection(self) -> Bool { self is :bad | :denied | :later | :down }
