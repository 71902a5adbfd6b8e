# Notes

## Open questions for the owner
1. **May the public listen without a name?** If they could, a member who had declared an interest
   could reconnect as the public and hear the item, which the spec forbids. So everyone signs in,
   the public with a pass. A council that publishes one pass for all gets an open gallery, and
   accepts that a member could use it for public items. Private items stay closed either way.
2. **What if a queued member declares an interest during an amendment?** The spec says both that
   they leave and that the earlier queue resumes exactly. They leave every queue of that item, and
   everyone else keeps their order.
3. **Does exclusion reach back?** It does here. After a declaration, or once an item is made
   private, its earlier words are withheld too. Neither can be undone, even if it was a mistake.
4. **Who counts the votes?** The spec has no voting, so the chair announces each outcome.

## Rules that must always hold
1. Only the chair and the member holding the floor are broadcast.
2. Nobody excluded from an item receives its words, even by reconnecting and asking for history.
3. When an amendment ends, the earlier queue resumes in exactly its former order.
4. Everyone entitled to hear gets every word, once, and in the order it was said.
5. A member who has declared an interest takes no further part in that item.
6. Nobody jumps the queue, and a speaker who is interrupted gets the rest of their time back.
7. What the server has confirmed or broadcast survives a crash, and the record is never rewritten.
