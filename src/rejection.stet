// Why a command was rejected. Staff get "ERR" and the case's name.
pub type Rejection =
  | unknown  // There's no such command, or it has the wrong number of arguments.
  | bad      // An argument is malformed or out of range, or an end isn't after its start.
  | exists   // A label already has that id, or a promotion that name.
  | missing  // There's no such label or promotion, or the label isn't in the promotion.
  | size     // The picture isn't the size of the label's screen.
  | past     // The time for a price to start, or for a promotion to end, has gone by.
  | full     // There are too many labels, promotions or upcoming prices, or memory is short.
  | busy     // The server can't make the list just now.
