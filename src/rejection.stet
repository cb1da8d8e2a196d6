// Why a request was rejected. The client gets "ERR" and the case's name.
pub type Rejection =
  | unknown  // There's no such command.
  | bad  // An argument is missing, malformed or out of range.
  | face  // The bridge has no such face.
  | outside  // Part of the entry is off the face.
  | closed  // That inspection isn't the open one, or for REOPEN, one that can be reopened.
  | exists  // The inspector has already used that label for a different entry.
  | missing  // The inspector has no entry with that label.
  | withdrawn  // The inspector has withdrawn the entry with that label, so it can't be used again.
  | quota  // The inspector has made too many entries in this inspection, or they cover too much.
  | forbidden  // Only a lead inspector may do that.
  | uncracked  // The repair or dismissal covers no cell of a crack that the last inspection showed.
  | started  // The next inspection has entries, which have to be withdrawn before a REOPEN.
