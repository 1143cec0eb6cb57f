// Why a request was refused. The caller is sent the case's name, and nothing has changed.
pub type Refusal =
  | unknown       // The line isn't a command.
  | bad_argument  // What follows the command's name isn't what it takes.
