// Why a request was refused. The client gets "ERR" and the case's name.
pub type Refusal =
  | bad_request    // There's no such command, or its arguments are wrong.
  | bad_words      // The text is blank, is too long, or has a control character.
  | sign_in_first  // The first line wasn't LOGIN.
  | bad_token      // The token isn't on the roll.
  | too_fast       // The client has to slow down.
  | not_clerk      // Only a clerk may do that.
