// Why a request was refused. The caller is sent the case's name, and nothing has changed.
pub type Refusal =
  | unknown         // The line isn't a command.
  | bad_argument    // What follows the command's name isn't what it takes.
  | no_such_caller  // CALL named a stranger, or the caller themselves.
  | no_call         // The command needs a CALL first.
  | too_long        // The draft or the abbreviation would be over its limit.
  | empty           // There's nothing to send.
  | not_yours       // LISTEN is for whoever has the turn.
  | not_waiting     // KNOCK is for when the other person has the turn.
  | not_delivered   // GOT named a message that this connection hasn't been given.
  | full            // There are too many abbreviations, or unconfirmed messages.
