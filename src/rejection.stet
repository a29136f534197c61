// Why a command was rejected. Staff get "ERR" and the case's name.
pub type Rejection =
  | unknown  // There's no such command, or it has the wrong number of arguments.
  | bad      // An argument is malformed or out of range.
  | exists   // A label already has that id.
  | full     // There's no room for another label.
