# Notes

## Open questions for the owner
None.

## Rules that must always hold
1. Only the chair and the member holding the floor are broadcast.
2. Nobody excluded from an item receives its words, even by reconnecting and asking for history.
3. When an amendment ends, the earlier queue resumes in exactly its former order.
4. Everyone entitled to hear gets every word, once, and in the order it was said.
5. A member who has declared an interest takes no further part in that item, and the server never
   runs without their name on the roll.
6. Nobody jumps the queue, and voting never disturbs its order.
7. A turn never has more time left than its rules allow. An interrupted speaker gets the rest of
   theirs back, and setting the clock while the server runs neither gives time nor takes it away.
8. What the server has confirmed or broadcast survives a crash, which leaves all of a command or
   none of it. The record is never rewritten.
9. With a clerk's help, the meeting can always get past an item, whoever has declared an interest in
   it and however a vote stands.
10. A clerk can end an item only while its chair has an interest in it, and never decides a motion.
11. A counted outcome is just what the standing votes and any casting vote give. No name counts
    twice, and nobody who has declared an interest by then counts at all. In an item with a quorum,
    nothing is carried or lost without a count that meets it.
12. Each listed decision agrees with its transcript on the question, the outcome and the totals, and
    reading page after page gives just what one long page would.
13. A command sent with `AT` never acts on another item, question or turn, and tells an excluded
    person nothing new.
14. No member or clerk signs in with a token under 16 bytes.

## Other rules that a user would notice

### The debate
- No item can open until the clerk has supplied the rules of debate. A closed item can't reopen.
- The chair is a member, and may queue and vote like one. To propose something, they need the floor
  too.
- The floor has to be free for `CALL`, `DECIDE`, `DIVIDE`, `COUNT` and `CLOSE`, and `CLOSE` needs
  every motion decided.
- A mover keeps the floor with the time that they had left, and that counts as their first speech on
  the new question. There's one motion at a time, and it needs no seconder.
- Nobody can join or leave a suspended queue, except by declaring an interest.
- An amendment that's carried doesn't rewrite the motion's text. The transcript has both.
- One point of order is heard at a time. Nobody may propose anything on one, or interrupt
  themselves.
- A member keeps their place in a queue and their turn if they disconnect.
- A turn's time runs on while the server is down, by the machine's clock. If that's set back
  meanwhile, the turn has at most what it had when something was last saved. Setting it in the last
  fifth of a second before a crash, or while the disk is failing, counts as if the server were down.

### Exclusion
- An interest may be declared before, during or after an item. Only its audience is told.
- Exclusion reaches back. After a declaration, or once an item is made private, its earlier words
  and decisions are withheld too, and so are the lines that a slow listener hasn't been sent yet.
  Those that were already on their way still arrive. Neither kind can be undone, even if it was a
  mistake.
- An interest stays with the name, whatever role it's later given. So a clerk who declared one as a
  member can't abandon that item, and if every member has one too, it takes another clerk.
- Clerks hear private items too, but can't speak. A title isn't broadcast, since it's their words.
- Someone excluded from an item still sees its number and its access, and keeping their connection
  doesn't depend on what happens in it. But if they time thousands of requests a second, they see
  more slow replies while it's debated. They learn no words or names.

### Votes and decisions
- A vote may be opened while members are still queued. During it they may queue and raise points of
  order, and may vote while one is being heard.
- Nought each is a tie, but a count with too few votes never is. The chair has a casting vote
  whether or not they voted.
- With no quorum, the chair may `DECIDE` a question even after an inquorate count.
- Striking out a vote has no line of its own, and an interest that's declared after the count
  changes no result. A voter who is no longer a member can't declare one, so their vote stands.
- Each page of `DECISIONS` shows the meeting as it is when it's asked for. Items can be taken in any
  order, so a new decision may come before a line that a reader has already passed.
- `DECISIONS` lists an abandoned item's earlier decisions, and isn't refused for naming an item that
  the person is excluded from.

### Refusals
- A request that can't be read gets `bad_request` or `bad_words`, and one that's over the pace limit
  gets `too_fast`, before its `AT` is looked at.
- `AT` doesn't notice a change of queue, of chair or of audience. So `AT … CALL` calls whoever is
  first by then, and `AT … COUNT` counts the votes that have come in since.
- `ABANDON` is refused with the first that applies of `not_clerk`, `no_open_item`, `excluded` and
  `has_chair`.
- Once the sender and the item have been checked, `DIVIDE`, `VOTE`, `COUNT` and `DECIDE` are refused
  with the first that applies of `floor_taken` (never for `VOTE`), `voting`, `no_vote`, `no_motion`,
  `vote_required`, `tied` and `not_tied`. For `CALL`, `voting` comes between `floor_taken` and
  `queue_empty`.
- Words with a mark of direction, such as U+200F in Hebrew, get `ERR bad_words`. Words that are
  padded with spaces don't, and can look like someone else's line where a terminal wraps them. The
  record is right, and a program that reads lines isn't fooled.

### Connections
- Guesses at a token aren't limited from a local or private address, which is where all of a
  tunnel's clients may come from.
- A connection is closed if it's silent for 30 seconds before signing in, hasn't signed in a minute
  after it connected, or reads nothing for a minute while output is waiting. Once a person has
  signed in, they may take as long as they like over a line.
- A quarter of the server's places are kept from the public, or one for each member and clerk if
  that's more. Once the gallery has the rest, the public gets `BYE full`.
- When the server is full, a newcomer may take the place of a client that hasn't signed in. Nobody
  who has signed in loses theirs.
- A person may have any number of connections, so one pass can take every seat in the gallery, and
  one member every place on the server. A flood of clients that are refused and go on sending can
  also keep members out, since each holds a place for up to 8 seconds. Stopping that takes a limit
  by address, in front of the server.
- SIGHUP, as when its terminal closes, ends the server with no `BYE`.

### Load and storage
- A person may send 1,000 commands in a burst, and then 10 a second. Listings don't count, so a
  flood of them slows everyone. 200 connections asking for the decisions on a motion with 16,000
  amendments held up the chair for 13 seconds.
- A vote of 1,000 members, with them and 1,000 of the public connected, takes 20 to 26 seconds.
  With 120 members it takes 0.3.
- Once memory is three quarters full, speaking, voting and even `CLOSE` and `ABANDON` get
  `ERR not_saved`, though `DECLARE`, `PRIVATE` and history still work. The server then needs more
  memory or a new data folder.
- Outside harm to the data folder can lose what was confirmed, even an exclusion. After a crash, a
  journal that has been cut short is taken for a torn write, and the server logs that and starts.
  If the folder is swapped while it's in use, one command may get `OK` and not be in the new one.
