import ./label { LabelId }

// Why a command was rejected. Staff get "ERR" and the case's name.
pub type Rejection =
  | unknown   // There's no such command, or it has the wrong number of arguments.
  | bad       // An argument is malformed or out of range, or an end isn't after its start.
  | exists    // A label already has that id, or a promotion that name.
  | missing   // There's no such label or promotion, or the label isn't in the promotion.
  | size      // The picture isn't the size of the label's screen.
  | past      // The time for a price to start, or for a promotion to end, has gone by.
  | full      // There are too many labels, promotions or upcoming prices, or memory is short.
  | launched  // The promotion is no longer a draft.
  | empty     // The draft has no labels.
  | busy      // The server can't make the list just now.

// Why a label stops a launch or a later end. Staff get "ERR", the fault's name and the id.
pub data LabelAtFault { id: LabelId, fault: Fault }

pub type Fault =
  | unpriced  // It has no regular price that has started, and so none to go back to.
  | overlap   // It's in another launched promotion whose times overlap.
