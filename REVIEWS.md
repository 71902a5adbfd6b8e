# Reviews

## 2027-01-09, of f22ee28
**No bug found.** All of this was tried on the built server:
- 45 random meetings of 5,000 commands, with restarts, kills and changed roles, against a model
  written for this review. Every feed and sampled listing matched it, with 1,461 decisions in all.
- Six connections speaking at once through 25 kills and shutdowns, and a disk that refuses writes.
  Nothing confirmed or broadcast was lost or repeated.
- Odd text and numbers, lines at the size limit or cut short, bad tokens and rolls, and turns and
  points of order that run out, with and without a restart.
- 1,000 members in ten nested queues and a vote, 16,001 decisions, 594,000 lines, and full memory.
- Data files removed, cut or altered, a linked folder, two servers on one, and an older folder.

### For the owner to decide
Each of these was seen, and could hurt someone. NOTES.md already gives 1 to 7 as rules or limits.

1. **A clerk can stop a vote that another chair is running.** With di having an interest, and three
   votes for and none against, `CHAIR di` and then `ABANDON` both got `OK`. Nothing was decided, and
   the item can't reopen.
2. **An interest can be dodged with a public pass.** After `DECLARE 1`, di's token got
   `ERR excluded` for `HISTORY 1`, but a pass got the whole transcript.
3. **Changing the roll during a vote can change its result.** With `quorum=3`, bob voted for and cy
   against. Renamed Bob, he voted again, and two people's votes were listed as `carried 2/1/0`. A
   member who is retired after voting gets `ERR not_member` for `DECLARE`, and their vote counts.
4. **A public decision can be hidden for good.** After an item had closed, the chair's `PRIVATE 1`
   took its decisions and transcript from the public. A mistyped `PRIVATE` or `DECLARE` is as final.
5. **People can be kept out.** With 512 places, one pass took all 384 seats and one member the rest,
   so the chair got `BYE full`. A stranger with no token, flooding a server of 128 places, also kept
   the chair out on all 12 tries. With over 600 members on the roll and 512 places, the public got
   `BYE full` from an empty server, and nothing at startup said that the gallery had no seats.
6. **A meeting can be held up.** Near the memory limit, `CLOSE` got `ERR not_saved`. When every
   member and the only clerk had an interest, `ABANDON` got `ERR excluded`. A speaker whose time ran
   out while the server was down didn't get it back.
7. **Timing shows that a private item is busy.** The public's share of slow replies rose from 0.3%
   to 1.1%.
8. **Listings aren't paced.** After a motion with 16,000 amendments, 200 connections on one pass
   asked over and over for its page of `DECISIONS`, and the chair's `SAY` took 13 seconds. No real
   meeting is likely to have such a motion. A flood of `HISTORY` held it up by only 0.2 seconds.
9. **Outside harm to the data can lift an exclusion.** After a kill, a journal that was then cut in
   half was taken for a torn write. The server logged that and started, without the last `DECLARE`
   and `PRIVATE`. After a clean stop, the same cut gave exit code 4. When the folder was swapped for
   a copy while in use, one `SAY` got `OK` and wasn't in the new folder. Later ones were refused.

A small thing: a roll with two lines for ann, both with role 1, is refused with "the roll gives ann
two roles".
