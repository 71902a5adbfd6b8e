# The Council Has the Floor

This is a server on which a council holds its meetings in text. Members, clerks and the public
connect to it over TCP, and it decides whose words are broadcast and who may hear them.

The clerk supplies the rules of debate and the agenda, and puts a member in the chair. The chair
opens each item and calls members from a queue. The member who has the floor may speak, or move a
motion or an amendment, which gets a queue of its own. Others may interrupt on a point of order. The
chair then announces the outcome or takes a recorded vote. A member who declares an interest in an
item leaves its audience, and a private item is closed to the public. The whole record is kept on
disk.

## A first meeting
Paste this into bash, in the project's folder. It starts a server on port 9000, takes one motion
through to its decision, and shows what the public gallery is sent. Its files go in a new temporary
folder.

```bash
stet build

# Make a roll of a clerk, two members and the public, each with a random token.
demo=$(mktemp -d)
for person in "cleo 2" "mayor 1" "ann 1" "gallery 0"; do
  echo "$person $(od -An -N16 -tx1 /dev/urandom | tr -d ' ')"
done > "$demo/roll.txt"

# Start the server, and wait until it says that it's listening.
exec 5< <(exec tmp/main --listen 127.0.0.1:9000 --roll "$demo/roll.txt" --data "$demo/data")
server=$!
read -r <&5

login_line() { awk -v name="$1" '$1 == name { print "LOGIN " $3 }' "$demo/roll.txt"; }

# Connects as a person and sends one request. It prints the reply only if that's a refusal.
send() {
  { login_line "$1" >&3; echo "${*:2}" >&3; sed -n '/^ERR/p; 2q' <&3; } 3<>/dev/tcp/127.0.0.1/9000
}

# The gallery signs in, and stays connected to listen.
exec 4<>/dev/tcp/127.0.0.1/9000
login_line gallery >&4
head -n 1 <&4

send cleo  RULES speech_seconds=180 speeches=2 amendment_depth=1 point_seconds=30 points=2
send cleo  CHAIR mayor
send cleo  ITEM public Library hours
send mayor OPEN 1
send ann   QUEUE
send mayor CALL
send ann   MOVE That the library opens on Sundays
send ann   SAY Many people can come on no other day.
send ann   YIELD
send mayor DIVIDE
send ann   VOTE for
send mayor VOTE abstain
send mayor COUNT
send mayor CLOSE

# Show what the gallery heard, have it ask what was decided, and stop the server.
sed '/^NOTICE closed/q' <&4
echo DECISIONS >&4
head -n 2 <&4
kill "$server"
```

The server warns that it's starting with no data and no backup, and then you see this:

```text
OK gallery public
NOTICE rules speech_seconds=180 speeches=2 amendment_depth=1 point_seconds=30 points=2
NOTICE chair mayor
NOTICE opened 1
LIVE 1 1 queued ann
LIVE 1 2 floor ann 180
LIVE 1 3 motion ann That the library opens on Sundays
LIVE 1 4 said ann Many people can come on no other day.
LIVE 1 5 ended ann yielded
LIVE 1 6 division mayor
LIVE 1 7 voted ann for
LIVE 1 8 voted mayor abstain
LIVE 1 9 votes for 1 ann
LIVE 1 10 votes against 0
LIVE 1 11 votes abstain 1 mayor
LIVE 1 12 decided carried
LIVE 1 13 resumed
NOTICE closed 1
OK 1
DECISION 1 12 carried 1/0/1 motion ann That the library opens on Sundays
```

In a real meeting, each person keeps a connection open with any line client, such as
`nc 127.0.0.1 9000`. They type `LOGIN` and their token, and then their requests.

## Running a server
    tmp/main --listen HOST:PORT --roll FILE [--data FOLDER]

The record is kept in the data folder, which is `data` unless you name another. The server exits
with 2 if an option or the roll is bad, with 3 if another server is using the folder, with 4 if the
folder is damaged, and with 1 for any other failure.

Nothing is encrypted, so put a TLS tunnel in front of the server on any network that you don't
trust. The whole record is also held in memory, where 100,000 of the longest lines take about
260 MB.

How many connections the server has places for depends on its memory and on how many files it may
open. One place is kept for each member and clerk. If that leaves the gallery no seats, the server
starts and says so on standard error. Raise `ulimit -n` or the memory limit (`STET_MEMORY`, or else
the machine's), or shorten the roll.

### The roll
Everyone signs in with a token from the roll, so keep that file where nobody else can read it. Each
line has a name, a role and a token, and one that begins with `#` is a comment. The roles are 0 for
the public, 1 for a member and 2 for a clerk. A name has 1 to 64 ASCII letters, digits, `-`, `_` or
`.`, and is listed only once.

A member's or a clerk's token needs at least 16 bytes, and should be random. If the roll gives any
of them a shorter one, the server names them on standard error and exits with 2. A line may have
`sha256:` and the token's hash in hex instead, and a token that's too short then gets
`ERR bad_token`. End the last line with a line break, or a short token there is taken for a sign
that the file is half written.

The public's tokens are called passes. They may be short, but then they can be guessed. The public
has to sign in so that a member with an interest can't just reconnect as one of them. If a council
publishes one pass for all, such a member could use it for public items. Private items stay closed
either way.

### Changing the roll
The roll is read at startup. Interests are saved by name, so a name that has declared one has to
stay on the roll, spelled just as it was. If any is missing, the server lists them on standard error
and exits with 2, without listening or changing the record. Other names may change or go.

To retire a member, keep their line, change its role to 0, and restart. They're then one of the
public, and still excluded from the items that they left. If they shouldn't sign in at all, also
give the line a new token that nobody is told.

The server can't know who is who. Someone who is added under a second name counts as a new person,
and isn't excluded from the items that they left under the first. A vote stands under the name that
gave it, even once that's off the roll, so don't rename a member while a vote is open. They could
vote a second time, and declaring an interest wouldn't strike out their first vote. The totals name
every voter, so it would show.

## The protocol
A request is one line of UTF-8, which ends with a line feed, or with a carriage return and a line
feed. The first has to be `LOGIN token`, which gets `OK name role`. If it's refused, the connection
is closed. Words and titles may have 2,000 bytes, and no control characters.

### Requests
| Who | Request | What it does |
|-|-|-|
| clerk | `RULES name=number …` | Sets all five rules of debate, and any quorum, for the items that open from now on |
| clerk | `CHAIR name` | Puts a member in the chair |
| clerk | `ITEM public title`, `ITEM private title` | Adds an item to the agenda, and replies with its number |
| clerk | `ABANDON` | Closes the open item, if its chair has declared an interest in it. Any turn ends, any motion or amendment lapses undecided, and any vote is dropped uncounted |
| clerk or chair | `PRIVATE item` | Closes an item to the public |
| chair | `OPEN item`, `CLOSE` | Begins and ends an item. One is open at a time |
| chair | `CALL`, `STOP` | Gives the floor to the first in the queue, or ends the current turn |
| chair | `DECIDE carried`, `lost` or `withdrawn` | Ends the current amendment or motion, and resumes the earlier queue. With a quorum, only `withdrawn` is allowed |
| chair | `DIVIDE` | Opens a vote on the current amendment or motion |
| member | `VOTE for`, `against` or `abstain` | Votes, without needing the floor. Their latest vote stands |
| chair | `COUNT` | Ends the vote, and decides the question if enough votes stand |
| chair | `COUNT for`, `COUNT against` | Does the same with a casting vote, which is only for a tie |
| member | `QUEUE`, `UNQUEUE` | Joins or leaves the queue for the current question |
| member | `POINT` | Takes the floor at once for a point of order, and pauses any speech |
| member | `DECLARE item` | Declares an interest, leaves that item's audience, and strikes out their vote if one is open |
| chair or floor holder | `SAY words` | Speaks |
| floor holder | `MOVE words`, `AMEND words` | Proposes a motion or an amendment, which gets its own queue |
| floor holder | `YIELD` | Ends their turn |
| as for the command | `AT item line command` | Gives a command for the open item, unless the meeting has moved on since that line |
| anyone | `STATUS` | Lists the chair, the rules, the open item, its questions and queues, any open vote's totals, and the floor |
| anyone | `AGENDA [after]` | Lists up to 50 items, after the one with that number |
| anyone | `HISTORY item [after]` | Lists up to 50 lines of an item's transcript, after the one with that number |
| anyone | `DECISIONS [item line]` | Lists up to 50 decisions, after that line of that item |

A *question* is the discussion of the item itself, a motion or an amendment. A *turn* is a speech or
a point of order.

### What the server sends
Each request gets `OK …` or `ERR reason`, and a listing is `OK n` followed by n lines.
src/refusal.stet explains the reasons, apart from two for a failing disk. After `not_saved` nothing
has changed, and after `maybe_saved` you should check before you try again. Three kinds of line
arrive between replies:

- `NOTICE` goes to everyone, with `chair name`, `rules …`, `opened item`, `closed item` or
  `private item`.
- `LIVE item number` goes to that item's audience, with one of the events below. History has the
  same lines, with `PAST` for `LIVE`.
- `BYE reason` says that the server is closing the connection. The reason is `full`, `idle`,
  `too_long` or `shutting_down`.

| Subject | Events |
|-|-|
| Words | `said name words`, `motion name words`, `amendment name words` |
| The queue | `queued name`, `unqueued name`, `resumed names…` |
| The floor | `floor name seconds`, `point name seconds`, and `ended name` with one of `yielded`, `stopped`, `time_up` and `left` |
| A vote | `division name`, `voted name choice`, `votes choice n names…`, `casting name choice`, `inquorate` |
| Others | `decided outcome`, `interest name`, `abandoned name` |

A connection is sent what happens after it signs in. To catch up, ask for `HISTORY` after the last
line number that you saw.

`AGENDA` gives a line `ITEM item access stage title` for each item. The stage is `listed`, `open` or
`closed`, and there's no title if you're excluded. `STATUS` gives whichever of these apply, in this
order: `CHAIR`, `RULES`, the open `ITEM`, a `QUESTION` and its `QUEUE` for each pending question,
`VOTES`, and then `FLOOR`, or `POINT` and `PAUSED`, each with a name and the seconds left.

### The rules of debate
| Rule | Range | Meaning |
|-|-|-|
| `speech_seconds`, `point_seconds` | 1 to 86,400 | How long a speech or a point of order may last |
| `speeches` | 1 to 1,000 | How many speeches each member may make on one question |
| `points` | 0 to 1,000 | How many points of order each member may raise on one question |
| `amendment_depth` | 0 to 10 | How many amendments may be pending at once, each amending the last |
| `quorum` | 1 to 1,000, or left out | How many votes a count needs, with abstentions. Without it, one is enough |

### Votes and decisions
A count records `votes for`, `votes against` and `votes abstain`, each with its total and its names
in byte order. More for than against is carried, and fewer is lost. On a tie, `COUNT` gets
`ERR tied` and the vote stays open. With too few votes it records `inquorate`, and the question
stays pending. While a vote is open, `CALL`, `DECIDE` and `DIVIDE` get `ERR voting`, and `STATUS`
has the totals so far as `VOTES` lines.

`DECISIONS` gives a line `DECISION item line outcome totals question` for each motion or amendment
that has been decided, by item and then by the number of its `decided` line:

    OK 2
    DECISION 1 17 carried 2/1/1 amendment bob By 2%
    DECISION 1 19 lost - motion ann Raise the tax

The totals are for, against and abstain, without any casting vote, or `-` after `DECIDE`. The open
item is included, and any item that you're excluded from is left out. A page is short only if it's
the last, and for the next you give the two numbers of its last line. They needn't name a real
line, so `DECISIONS 2 0` starts at item 2.

### Saying where a command is meant for
A command that names no item acts on whichever item, question and turn are current when it arrives,
and that can't be undone. To be sure of them, send `AT item line command`, where `line` is the last
that you've seen of that item, or 0. It gets `ERR moved_on`, and records nothing, if the item isn't
open, if it has fewer lines, or if a later one is a *landmark*. The landmarks are `floor`, `point`,
`ended`, `motion`, `amendment`, `decided`, `division` and `inquorate`. Otherwise the command does
just what it would alone. `no_such_item`, `excluded` and `moved_on` are about the named item, and
come in that order, before the command's own refusals.

`AT` takes `SAY`, `QUEUE`, `UNQUEUE`, `CALL`, `YIELD`, `STOP`, `POINT`, `MOVE`, `AMEND`, `DECIDE`,
`DIVIDE`, `VOTE`, `COUNT`, `CLOSE` and `ABANDON`. A chair should use it:

| When | Send | Without `AT` |
|-|-|-|
| speaking in private, above all straight after pasting `CLOSE` and `OPEN 2` | `AT 2 0 SAY The tenant owes 9,000` | If those two are refused, the words go to the audience of item 1 |
| deciding, above all when trying again after a lost reply | `AT 1 8 DECIDE carried` | A repeat carries the motion as well as its amendment |
| stopping a turn that may be about to end | `AT 1 3 STOP` | A `STOP` for a point of order can end the speech that has resumed |

After `ERR moved_on`, read the lines that you missed before you send it again with a later number.

## What's proved
SPEC.md makes three promises, and the compiler proves this much of each:

1. **Only the chair and the member holding the floor are broadcast.** Words are recorded only in
   their names, and the live feed is read from that record.
2. **Nobody excluded from an item receives its words.** The live feed, history and the other
   listings all withhold those words from them, and an exclusion is never lifted.
3. **When an amendment ends, the earlier queue resumes in its former order.** It loses only the
   members who declared an interest meanwhile. If the clerk abandons the item, no queue resumes.

Those promises also rest on things that are only tested. Among them are that a token's owner is
found on the roll, that requests are read and lines are written correctly, that a connection goes by
the latest exclusions, and that the record survives a crash.

The server knows people only by the name that they sign in under. So nothing stops a member with an
interest from listening on a public pass, or someone with two names from voting twice.

The rest of this section gives the details, and the next one says what the proofs leave out.

### Every saved change
These hold whether a command or the timer made the change.

- Words are recorded only in the name of the chair or of the member who holds the floor and has time
  left, and never in that of a member who has declared an interest in the item.
- No exclusion is lifted, and the record only grows at its end.
- Whatever happens during an amendment, the earlier queue resumes in exactly its former order, less
  any members who declared an interest meanwhile. A `resumed` line is recorded just when a queue
  resumes, and names that queue.
- A member who has declared an interest is in none of that item's queues, doesn't have its floor,
  and has no standing vote in it.
- While a vote is open, an outcome is recorded only if enough votes stand, and it's the one that
  they give. On a tie it's the one that the chair's casting vote gives, on the line before. In an
  item with a quorum, nothing is recorded as carried or lost without such a vote.
- Members join a queue at the back, and a speech begins only for the one at the front. A point of
  order notes the time that the speaker had left, and ending it gives back the time that was noted,
  up to a whole speech.
- An item is abandoned only while its chair has an interest in it. It then closes, with just the
  `abandoned` line and the notice. No queue or interrupted speech resumes, which is the one
  exception to the rules above.

### Commands
- Only a clerk appoints the chair, sets the rules, or adds or abandons an item, and only a member on
  the roll is appointed. Only the chair opens, closes, calls, stops, decides, divides or counts.
  Only members take part in a debate, and nobody can do anything in an item that they're excluded
  from.
- Once accepted, `DECLARE` excludes its sender from the item, and `PRIVATE` and `ITEM private`
  exclude the public. No command excludes anyone else.
- `SAY` is accepted from the chair or the floor holder, unless they have an interest, and records
  just their words, in their own name.
- A turn begins with the time that the clerk's rules allowed when the item opened. Only the member
  who holds the floor can yield it.
- A vote starts from nothing, stays on the same motion or amendment, and ends only by a count or by
  abandoning the item. While it's open, `VOTE` is accepted from any member without an interest, and
  recorded in their name. Their latest vote stands until they declare an interest, and nothing else
  changes it.
- A count's three totals name just the members whose votes stand, each once, and nobody who has
  declared an interest. With enough votes it decides the question. With too few, it records
  `inquorate` and leaves the question and every queue as they were. `DIVIDE` and `VOTE` change no
  queue.
- The open item can always be ended, by a clerk who isn't excluded from it and any one member. The
  clerk puts them in the chair, and abandons the item if they have an interest. Otherwise they can
  count any vote, wind up the debate and close it. A chair can then open any item that's still to
  come, unless they have an interest in it.
- The only line that a clerk ever adds to a transcript is `abandoned`. No single command of a
  clerk's changes or ends a debate whose chair has no interest in it. But two can, even during a
  vote: a clerk may put a member who has an interest in the chair, and then abandon the item.
- A command with `AT` runs only on a meeting in which the named item is open, has the named line,
  and has no later landmark. It changes no other item. Otherwise the check refuses it, for the
  reason given above. While an item is open, no command or timer changes its turn or its question,
  or begins or ends a vote, without recording a landmark.

The pace limit, the disk or a lack of memory may still refuse any of these commands.

### What a person is given
- The live feed, history, the agenda, the status and the list of decisions give nobody a line, a
  title, a decision or the debate of an item that they're excluded from.
- An excluded person gets the same feed, listings and refusals whatever the item's title, debate,
  votes and transcript are, with or without `AT`. Nothing from it comes out later in a notice or
  another item. They do learn when it opens, closes or becomes private, but not whether it was
  abandoned. How long a reply takes does show when it's busy (see NOTES.md).
- From where it starts, a person's feed has every line and notice that they may hear, once and in
  order. History and the agenda give the next lines or items by number, and a page is short only if
  it's the last.
- Each listed decision agrees with its transcript. Its outcome is the one on its `decided` line, and
  its question is the latest that was still pending there. Its totals are those of the count just
  before that line, if there is one.
- A page of decisions has the next ones that the person may hear, each once and in order, and is
  short only if it's the last. While the meeting doesn't change, page after page gives just what one
  long page would.
- A connection acts and asks only as the person who signed in on it. It sends each part of the feed
  before it fetches the next, which begins where that one ended.

### Time, signing in and starting
- Commands, the timer and `STATUS` all go by the meeting's clock, which tells the time without
  looking at the machine's date.
- At the time that's worked out for that clock to start from, the current turn has no more left than
  its rules allow. No command, timer or wait then takes a turn past that limit.
- No token under 16 bytes signs in a member or a clerk.
- The check of the roll passes just when it has every name that has declared an interest, in any
  item. The server doesn't listen or change the meeting until that check has passed.

## What isn't proved
One rule is checked at each change instead: an item's lines are numbered 1, 2, 3 and so on, in the
order that they were said. History's order, the proofs about the list of decisions, and that `AT`
takes a new line for a later one all rest on that. The proof that nobody is given a decision of an
item that they're excluded from doesn't.

The proofs take the store and the listener on trust, and cover only calls that return. These things
are only tested:
- reading the roll and looking people up in it, parsing requests, and the text of each line
- that the roll is checked against the saved meeting, refusing one with a short token, the messages
  and exit codes, and the warning that the gallery has no seats
- that a request's `AT` reaches the check, and that a command which passes it is then run
- that the meeting's clock keeps true time, and goes on by the date after a restart
- that a connection lists the page that was asked for, from the meeting as it stands then, with its
  latest exclusions
- that the feed starts at sign-in, wakes for news, and sends nothing twice, and that a connection
  broadcasts nothing but its feed
- that a command is accepted when it should be, except where that's said above. `PRIVATE`, `QUEUE`
  and `POINT`, for example, are only tested for this
- that the lines which report a debate are right, other than `said`, `voted`, `resumed` and a
  count's
- that a total's names are in byte order, and the totals in `STATUS`
- that each `decided` line has a question, which is the one that `STATUS` showed, and that a
  `DECIDE` is never listed with an earlier count's totals
- that an excluded person learns nothing from a failing disk, from the numbers of new lines, or from
  when a connection is closed
- which reason a refusal gives, other than `AT`'s three
- the limits on speeches, points of order and amendments, and that the timer runs
- the pace limit, the time to sign in, lines that arrive slowly, dropping a stalled reader, and who
  gets into a full server
- surviving crashes and a failing disk

The tests include races, disk faults, random meetings compared with a plain model, two meetings
compared byte for byte as outsiders see them, meetings with and without the clock being set, and 300
listeners, 1,000 voters and older builds' data folders on the built server.

## How it's built
`talk` runs a connection, with `protocol` to read its lines and `output` to write them. `roll` knows
who may sign in, and `gallery` counts the places that the public holds.

`meeting` is the saved state and its commands, and is the only way to an item's words. An `item`
knows its audience, its `debate` has the floor, each `question` has a queue, and a `division` is an
open vote. Broadcasting is appending to the record, which each connection reads at its own pace.

Turns are measured by `meeting_clock`, which doesn't follow the machine's date, and `timekeeper`
ends them. `older_turns` makes the allowances for a turn that an older build saved.

| Folder | What's in it |
|-|-|
| src/meeting | The other parts of `meeting` that run. `saved_rules` checks every change, with the help of `item_rules` |
| src/meeting/specs | The terms that its claims use |
| src/meeting/proofs | Code that nothing calls, which is only there for its claims to be proved |
| src/scenes | Tests of the whole server on a simulated network, disk and clock, with a file for each subject |
| test | Scripts that run the built server, and data folders from older builds |

Some specs, saved rules and test models look just like the code that they check. They're kept apart
on purpose, so that one slip can't change both.

To check a change, run `stet prove --thorough`, and then `stet test --thorough --scripts`.
