// Why a request was refused. The client gets "ERR" and the case's name.
pub type Refusal =
  | bad_request       // There's no such command, or its arguments are wrong.
  | bad_words         // The text is blank, is too long, or has a control character.
  | too_long          // The line is longer than any request can be.
  | sign_in_first     // The first line wasn't LOGIN.
  | bad_token         // The token isn't on the roll, or is too short for a member or a clerk.
  | too_fast          // The client has to slow down.
  | not_clerk         // Only a clerk may do that.
  | not_chair         // Only the chair may do that, or for PRIVATE a clerk.
  | not_member        // Only a member may do that, or be the chair.
  | no_such_item      // The agenda has no item with that number.
  | excluded          // The person is excluded from the item.
  | moved_on          // The open item, the question or the turn isn't the one that AT meant.
  | no_open_item      // No item is open.
  | item_open         // The open item has to be closed first.
  | item_closed       // The item has been closed, and can't be opened again.
  | has_chair         // The chair has no interest in the item, so a clerk can't abandon it.
  | no_floor          // The person doesn't hold the floor.
  | no_rules          // The clerk hasn't supplied the rules of debate.
  | already_queued    // The member is in the queue already.
  | no_speeches_left  // The member has made all the speeches allowed on this question.
  | not_queued        // The member isn't in the queue.
  | queue_empty       // Nobody is waiting to speak.
  | floor_taken       // Someone has the floor.
  | no_speaker        // Nobody has the floor.
  | no_motion         // No motion is being debated.
  | undecided         // The motion that's being debated has to be decided first.
  | too_deep          // The rules allow no further amendment until one is decided.
  | on_point          // A point of order is being heard.
  | own_speech        // A member can't interrupt their own speech.
  | no_points_left    // The member has raised all the points of order allowed on this question.
  | voting            // A vote is open, and has to be counted first.
  | no_vote           // No vote is open.
  | vote_required     // The item has a quorum, so only a count can carry a question or lose it.
  | tied              // The vote is tied, so it needs the chair's casting vote.
  | not_tied          // There's no tie for a casting vote to break.
