# Notes

## Open questions for the owner
None.

## Rules that must always hold
1. Only the chair and the member holding the floor are broadcast.
2. Nobody excluded from an item receives its words, even by reconnecting and asking for history.
3. When an amendment ends, the earlier queue resumes in exactly its former order.
4. Everyone entitled to hear gets every word, once, and in the order it was said.
5. A member who has declared an interest takes no further part in that item.
6. Nobody jumps the queue, and a speaker who is interrupted gets the rest of their time back.
7. What the server has confirmed or broadcast survives a crash, and the record is never rewritten.
8. With a clerk's help, the meeting can always get past an item, whoever has declared an interest in
   it.
9. A clerk can end an item only while its chair has an interest in it, and never decides a motion.
10. The server never runs with a declared interest whose name isn't on the roll.
11. A counted outcome is just what the standing votes and any casting vote give. Nobody counts
    twice, and nobody who has declared an interest by then counts at all.
12. In an item with a quorum, nothing is carried or lost without a count that meets it.
13. Voting never disturbs a queue's order, or leaves the meeting unable to get past an item.
14. Each listed decision agrees with its transcript on the question, the outcome and the totals.
15. Reading the decisions page after page gives just what one long page would.
16. A command sent with `AT` never acts on another item, question or turn, and tells an excluded
    person nothing new.
17. No member or clerk signs in with a token under 16 bytes.
18. While the server runs, setting the clock neither gives a speaker time nor takes it away.
19. A turn never has more time left than its rules allow.

## Other rules that a user would notice
- Everyone signs in, the public with a pass, so that a member with an interest can't just reconnect
  as the public. If a council publishes one pass for all, such a member could use it for public
  items. Private items stay closed either way.
- No item can open until the clerk has supplied the rules of debate. A closed item can't reopen.
- The chair is a member, and may queue like one. To propose something, they need the floor too.
- A chair who has declared an interest can do nothing in that item, so the clerk appoints another
  or abandons it.
- `ABANDON` is refused with the first that applies of `not_clerk`, `no_open_item`, `excluded` and
  `has_chair`. Any turn ends with the item, motions and amendments lapse undecided, any vote is
  dropped uncounted, and no queue resumes. The transcript gets only `abandoned name`, and the item
  is then closed like any other.
- A clerk may put a member with an interest in the chair, and then abandon the item. So in two steps
  they can end any item in which some member has an interest, though another chair was running it.
  Everyone is sent `NOTICE chair` first.
- A clerk who declared an interest in the open item, back when they were a member, gets
  `ERR excluded` for `ABANDON`. If every member has an interest too, it takes another clerk to get
  past the item.
- An interest may be declared before, during or after an item. Only its audience is told.
- A member who declares an interest leaves every queue of that item, even a suspended one, and
  everyone else keeps their order.
- Exclusion reaches back. After a declaration, or once an item is made private, its earlier words
  are withheld too. Neither can be undone, even if it was a mistake.
- An interest stays with the name, whatever role it's later given.
- Clerks hear private items too, but can't speak. A title isn't broadcast, since it's their words.
- Someone excluded from an item still sees its number, its access, and when it opens and closes.
  Nothing else that they're sent depends on what happens in it, and nor does keeping their place.
  But someone who times thousands of requests a second sees more slow replies while it's debated.
  They learn no words or names.
- Exclusion also drops the lines that a slow listener hasn't been sent yet. Those that were already
  on their way still arrive.
- A mover keeps the floor with the time that they had left, and that counts as their first speech on
  the new question. There's one motion at a time, and it needs no seconder.
- A vote is on the current amendment or motion, whoever is still queued, and starts from nothing.
  Any member may vote, the chair too. Every `VOTE` is recorded, and only a member's latest stands.
- More for than against is carried, and fewer is lost. A tie, even of nought each, leaves the vote
  open for the chair's casting vote, which they have whether or not they voted. It isn't in the
  totals.
- Abstentions count toward the quorum, and with no quorum one vote is enough. A count with too few
  is never a tie. It ends the vote, and the question stays pending with its queue.
- In an item with a quorum, the chair can only withdraw a question without a vote. With no quorum,
  they may also announce that it's carried or lost, even after an inquorate count.
- While a vote is open, `CALL`, `DECIDE` and `DIVIDE` are refused, so only a count or `ABANDON` ends
  it. Members may still queue and raise points of order, and may vote during one.
- Declaring an interest strikes out that member's vote, with no line of its own. After the count, it
  changes no result.
- Votes stand through a disconnection, a crash, a new chair or a changed roll, even if the voter is
  no longer a member, and so can't declare an interest. A crash leaves all of a count or none.
- A member who is renamed on the roll while a vote is open is a new person to the server. Their vote
  stands under the old name, they could vote again under the new one, and declaring an interest
  wouldn't strike out the first. So rule 11 holds by name. The totals name every voter, so it would
  show.
- Once the sender and the item have been checked, `DIVIDE`, `VOTE`, `COUNT` and `DECIDE` are refused
  with the first that applies of `floor_taken` (never for `VOTE`), `voting`, `no_vote`, `no_motion`,
  `vote_required`, `tied` and `not_tied`. For `CALL`, `voting` comes between `floor_taken` and
  `queue_empty`.
- A request that can't be read gets `bad_request` or `bad_words`, and one that's over the pace limit
  gets `too_fast`, before its `AT` is looked at.
- `AT` doesn't notice a change of queue, of chair or of audience. So `AT … CALL` calls whoever is
  first by then, and `AT … COUNT` counts the votes that have come in since.
- An amendment that's carried doesn't rewrite the motion's text. The transcript has both.
- `DECISIONS` leaves out every decision of an item that the person is excluded from, even one from
  before the exclusion, and those take up no room on a page. Naming such an item isn't refused.
- Each page of `DECISIONS` shows the meeting as it is when it's asked for. Items can be taken in any
  order, so a new decision may come before a place that a reader has already passed.
- An abandoned item's earlier decisions are still listed.
- Nobody can join or leave a suspended queue, except by declaring an interest.
- The floor has to be free for `CALL`, `DECIDE`, `DIVIDE`, `COUNT` and `CLOSE`, and `CLOSE` needs
  every motion decided.
- One point of order is heard at a time. Nobody may propose anything on one, or interrupt
  themselves.
- A member keeps their place and their turn if they disconnect, and may have several connections.
- A turn's time runs on while the server is down, by the machine's clock. If that's set back
  meanwhile, the turn has at most what it had when something was last saved. Setting it in the last
  fifth of a second before a crash, or while the disk is failing, counts as if the server were down.
- A person may send 1,000 commands in a burst, and then 10 a second. Listings don't count, so a
  flood of them slows everyone. 200 connections asking for the decisions on a motion with 16,000
  amendments held up the chair for 13 seconds.
- A vote of 1,000 members, with them and 1,000 of the public connected, takes 20 to 26 seconds.
  With 120 members it takes 0.3.
- Words that are padded with spaces can look like someone else's line where a terminal wraps them.
  The record is right, and a program that reads lines isn't fooled.
- Words with a mark of direction, such as U+200F in Hebrew, get `ERR bad_words`.
- Guesses at a token aren't limited from a local or private address, which is where all of a
  tunnel's clients may come from.
- A connection is closed if it's silent for 30 seconds before signing in, hasn't signed in a minute
  after it connected, or reads nothing for a minute while output is waiting. Once a person has
  signed in, they may take as long as they like over a line.
- A quarter of the server's places are kept from the public, or one for each member and clerk if
  that's more. Once the gallery has the rest, the public gets `BYE full`.
- When the server is full, a newcomer may take the place of a client that hasn't signed in. Nobody
  who has signed in loses theirs.
- One person's connections aren't limited, so one pass can take every seat in the gallery, and one
  member every place on the server. A flood of clients that are refused and go on sending can also
  keep members out, since each holds a place for up to 8 seconds. Stopping that takes a limit by
  address, in front of the server.
- The whole record stays in memory. Once that's three quarters full, speaking, voting and even
  `CLOSE` and `ABANDON` get `ERR not_saved`, though `DECLARE`, `PRIVATE` and history still work. The
  server then needs more memory or a new data folder.
- Outside harm to the data folder can lose what was confirmed, even an exclusion. After a crash, a
  journal that has been cut short is taken for a torn write, and the server logs that and starts.
  If the folder is swapped while it's in use, one command may get `OK` and not be in the new one.
- SIGHUP, as when its terminal closes, ends the server with no `BYE`.
