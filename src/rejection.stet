// Why a command was rejected. Staff get "ERR" and the case's name.
pub type Rejection =
  | unknown  // There's no such command, or it has the wrong number of arguments.
  | bad      // An argument is malformed or out of range.
  | exists   // A label already has that id.
  | missing  // No label has that id.
  | size     // The picture isn't the size of the label's screen.
  | past     // The time for a price to start has gone by.
  | full     // There are too many labels, or upcoming prices on this one, or memory is short.
  | busy     // The server can't make the list just now.
