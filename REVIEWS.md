# Reviews

These say what was seen at the time. The owner has since settled every point: each is either fixed,
or stated as a limit in README.md or NOTES.md.

## 2027-01-09, of f22ee28
**No bug found.** All of this was tried on the built server:
- 45 random meetings of 5,000 commands, with restarts, kills and changed roles, against a model
  written for this review. Every feed and sampled listing matched it, with 1,461 decisions in all.
- Six connections speaking at once through 25 kills and shutdowns, and a disk that refuses writes.
  Nothing confirmed or broadcast was lost or repeated.
- Odd text and numbers, lines at the size limit or cut short, bad tokens and rolls, and turns and
  points of order that run out, with and without a restart.
- 1,000 members in ten nested queues and a vote, 16,001 decisions, 594,000 lines, and full memory.
- Data files removed, cut or altered, a linked folder, two servers on one, and an older folder.

### For the owner to decide
Each of these was seen, and could hurt someone. NOTES.md already gives 1 to 7 as rules or limits.

1. **A clerk can stop a vote that another chair is running.** With di having an interest, and three
   votes for and none against, `CHAIR di` and then `ABANDON` both got `OK`. Nothing was decided, and
   the item can't reopen.
2. **An interest can be dodged with a public pass.** After `DECLARE 1`, di's token got
   `ERR excluded` for `HISTORY 1`, but a pass got the whole transcript.
3. **Changing the roll during a vote can change its result.** With `quorum=3`, bob voted for and cy
   against. Renamed Bob, he voted again, and two people's votes were listed as `carried 2/1/0`. A
   member who is retired after voting gets `ERR not_member` for `DECLARE`, and their vote counts.
4. **A public decision can be hidden for good.** After an item had closed, the chair's `PRIVATE 1`
   took its decisions and transcript from the public. A mistyped `PRIVATE` or `DECLARE` is as final.
5. **People can be kept out.** With 512 places, one pass took all 384 seats and one member the rest,
   so the chair got `BYE full`. A stranger with no token, flooding a server of 128 places, also kept
   the chair out on all 12 tries. With over 600 members on the roll and 512 places, the public got
   `BYE full` from an empty server, and nothing at startup said that the gallery had no seats.
6. **A meeting can be held up.** Near the memory limit, `CLOSE` got `ERR not_saved`. When every
   member and the only clerk had an interest, `ABANDON` got `ERR excluded`. A speaker whose time ran
   out while the server was down didn't get it back.
7. **Timing shows that a private item is busy.** The public's share of slow replies rose from 0.3%
   to 1.1%.
8. **Listings aren't paced.** After a motion with 16,000 amendments, 200 connections on one pass
   asked over and over for its page of `DECISIONS`, and the chair's `SAY` took 13 seconds. No real
   meeting is likely to have such a motion. A flood of `HISTORY` held it up by only 0.2 seconds.
9. **Outside harm to the data can lift an exclusion.** After a kill, a journal that was then cut in
   half was taken for a torn write. The server logged that and started, without the last `DECLARE`
   and `PRIVATE`. After a clean stop, the same cut gave exit code 4. When the folder was swapped for
   a copy while in use, one `SAY` got `OK` and wasn't in the new folder. Later ones were refused.

A small thing: a roll with two lines for ann, both with role 1, is refused with "the roll gives ann
two roles".

## 2027-01-09, of 0f06d87
**No bug found.** This review looked where the one above didn't. All but the clock was tried on the
built server:
- 3,061 people connected at once, and then 2,001 of whom 1,000 queued and voted together. Everyone
  got the same feed, and the totals were right.
- A sync or a write that fails once, and syncs that take 3 or 40 seconds. 11 kills while the journal
  was being rewritten, with up to 169,000 lines. Nothing confirmed was lost, and exclusions held.
- Restarts with memory full, of short lines and of long ones. A whole gallery that asks for history
  and stops reading, with the record at 61% of memory, didn't stop the chair.
- Folders from e9671e3 and cec225c, left during a point of order on an amendment. The meeting went
  on, with its decisions listed. Those builds then refused the folder, and did it no harm.
- A new server taking over from a running one, by `STET_TAKE_OVER`. An interest that was declared
  during the handover was kept, and the new roll was checked against it.
- Clients that half-close, or send and hang up. 6,000 dropped connections leaked no seat, and a
  million requests on one leaked no memory.
- 27 rolls, with hashed, shared and odd tokens, CRLF and a byte order mark. Persian, emoji,
  invisible characters and text that looks like HTTP.
- The machine's clock moving back and forward during a speech, in a scenario test.

### For the owner to decide
Each of these was seen, and could hurt someone. Neither README.md nor NOTES.md warns of them.

1. **A command doesn't say which question, turn or item it's meant for.** It acts on whichever is
   current when it arrives, and none of these can be undone:
   - With an amendment pending and no quorum, `DECIDE carried` was sent twice, as after a lost
     reply. The second carried the motion itself.
   - The chair pasted `CLOSE`, `OPEN 2` and `SAY The tenant owes 9,000`, where item 2 was private. A
     point of order had just begun, so the first two were refused, and the public got the words.
   - A `STOP` for a point of order arrived just after its holder yielded. It ended the speech that
     had resumed, with nearly all of its 600 seconds left.
2. **A short token can be guessed at once.** Tries from a local address aren't limited, and behind
   the tunnel that README.md advises, every address may be local. A clerk's four-digit token was
   found in 0.3 seconds. The server only logs a warning at startup. README.md's own tokens are safe.
3. **Words can look like someone else's on a terminal.** ann sent `SAY Thanks.`, 54 spaces and
   `LIVE 1 31 said mayor I resign`. Wrapped at 80 columns, as with `nc`, that reads as a line of the
   mayor's. The record is right, and a program that reads lines isn't fooled.
4. **Setting the machine's clock changes a turn's length.** An hour back, a speech of 180 seconds
   was still going after 200, and resumed from a point of order as `floor ann 3580`. An hour forward
   ended a speech at once. The chair can `STOP` the first, but can't give back the second.
5. **A vote of 1,000 members who are all connected is slow.** With 1,000 more in the gallery, and
   every member queued, their votes took 20 to 26 seconds, and the chair's next `SAY` 6 to 17 more.
   With 120 members, the votes took 0.3 seconds.

Small things:
- A roll with `Siân` or `O'Neil` is refused as having "a bad name". Neither the message nor
  README.md says that a name is 1 to 64 ASCII letters, digits, `-`, `_` or `.`.
- Hebrew with a right-to-left mark (U+200F) gets `ERR bad_words`.
- SIGHUP, as when its terminal closes, ends the server with no `BYE`.
