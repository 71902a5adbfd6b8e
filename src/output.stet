// Writes what the server sends. Each function returns whole lines.
import error
import server/listener
import ./debate { Debate, whole_seconds }
import ./debate_rules { Rules }
import ./events { Choice, Entry, Event, Line, Notice, Proposal }
import ./item { ItemId }
import ./meeting { Decision, Listing, Status }
import ./older_turns
import ./people { Name, Person }
import ./refusal { Refusal }

pub fn welcome(person: Person) -> Text { "OK {person.name} {person.role.name}\n" }

pub fn refused(reason: Refusal) -> Text { "ERR {reason.name}\n" }

pub fn save_failed(failure: error.Error) -> Text {
  if failure.had_no_effect() { "ERR not_saved\n" } else { "ERR maybe_saved\n" }
}

// Nothing is sent if the client has gone, or if it might land partway through a reply.
pub fn goodbye(reason: listener.EndReason) -> Text? {
  match reason {
    :full => "BYE full\n"
    :draining => "BYE shutting_down\n"
    :idle => "BYE idle\n"
    :too_long => "BYE too_long\n"
    :stopped(_) | :closed | :aborted => none
  }
}

pub fn done(new_item: ItemId?) -> Text {
  if new_item is some(id) { "OK {id}\n" } else { "OK\n" }
}

pub fn agenda(listings: [Listing]) -> Text { counted(listings.map(it => listing_text(it))) }

pub fn status(current: Status, now: Moment) -> Text {
  var lines = List<Text>()
  if current.chair is some(name) { lines.push("CHAIR {name}") }
  if current.rules is some(rules) { lines.push("RULES {rules_text(rules)}") }
  if current.item is some(listing) { lines.push(listing_text(listing)) }
  if current.debate is some(debate) {
    lines.append(question_lines(debate) + vote_lines(debate) + floor_lines(debate, now))
  }

  counted(lines)
}

pub fn history(lines: [Line]) -> Text { counted(lines.map(line => "PAST {line_text(line)}")) }

pub fn decisions(page: [Decision]) -> Text { counted(page.map(it => decision_text(it))) }

pub fn broadcast(entries: [Entry]) -> Text { joined(entries.map(entry => entry_text(entry))) }

// A reply of several lines begins by saying how many follow.
fn counted(lines: [Text]) -> Text { "OK {lines.size}\n{joined(lines)}" }

fn joined(lines: [Text]) -> Text {
  var text = ""
  for line in lines { text.add("{line}\n") }

  text
}

fn listing_text(listing: Listing) -> Text {
  heading = "ITEM {listing.id} {listing.access.name} {listing.stage}"
  if listing.title is some(title) { "{heading} {title}" } else { heading }
}

fn decision_text(decision: Decision) -> Text {
  totals = decision.totals.map(it => "{it.ayes}/{it.noes}/{it.abstentions}") else "-"
  "DECISION {decision.item} {decision.line} {decision.outcome.name} {totals}"
    + " {proposal_text(decision.question)}"
}

// The last question is the one that's being debated.
fn question_lines(debate: Debate) -> List<Text> {
  var lines = List<Text>()
  for question in debate.suspended + [debate.question] {
    subject: Text = if question.proposal is some(it) { proposal_text(it) } else { "discussion" }
    lines.push("QUESTION {subject}")
    lines.push(with_names("QUEUE", question.queue))
  }

  lines
}

fn vote_lines(debate: Debate) -> List<Text> {
  division = debate.division else return []
  Choice.all.map(choice => "VOTES {total_text(choice, division.voters(choice))}")
}

fn floor_lines(debate: Debate, now: Moment) -> List<Text> {
  turn = debate.floor.turn() else return []
  holder = "{turn.member} {whole_seconds(turn.time_left(now))}"
  :point(_, interrupted) = debate.floor else return ["FLOOR {holder}"]
  paused = interrupted else return ["POINT {holder}"]
  time_left = older_turns.time_owed(paused, debate.rules)
  ["POINT {holder}", "PAUSED {paused.member} {whole_seconds(time_left)}"]
}

fn entry_text(entry: Entry) -> Text {
  match entry {
    :notice(notice) => "NOTICE {notice_text(notice)}"
    :line(line) => "LIVE {line_text(line)}"
  }
}

fn notice_text(notice: Notice) -> Text {
  match notice {
    :chair(name) => "chair {name}"
    :rules(rules) => "rules {rules_text(rules)}"
    :opened(id) => "opened {id}"
    :closed(id) => "closed {id}"
    :private(id) => "private {id}"
  }
}

fn rules_text(rules: Rules) -> Text {
  "speech_seconds={rules.speech_seconds} speeches={rules.speeches}"
    + " amendment_depth={rules.amendment_depth}"
    + " point_seconds={rules.point_seconds} points={rules.points}"
    + if rules.quorum is some(quorum) { " quorum={quorum}" } else { "" }
}

fn line_text(line: Line) -> Text { "{line.item} {line.number} {event_text(line.event)}" }

fn event_text(event: Event) -> Text {
  match event {
    :said(speaker, words) => "said {speaker} {words}"
    :interest(member) => "interest {member}"
    :queued(member) => "queued {member}"
    :unqueued(member) => "unqueued {member}"
    :floor(member, seconds) => "floor {member} {seconds}"
    :point(member, seconds) => "point {member} {seconds}"
    :ended(member, ending) => "ended {member} {ending.name}"
    :moved(proposal) => proposal_text(proposal)
    :decided(outcome) => "decided {outcome.name}"
    :resumed(queue) => with_names("resumed", queue)
    :abandoned(clerk) => "abandoned {clerk}"
    :division(chair) => "division {chair}"
    :voted(member, choice) => "voted {member} {choice.name}"
    :votes(choice, members) => "votes {total_text(choice, members)}"
    :casting(chair, side) => "casting {chair} {side.name}"
    :inquorate => "inquorate"
  }
}

fn total_text(choice: Choice, members: [Name]) -> Text {
  with_names("{choice.name} {members.size}", members)
}

fn proposal_text(proposal: Proposal) -> Text {
  "{proposal.kind.name} {proposal.mover} {proposal.words}"
}

fn with_names(heading: Str, names: [Name]) -> Text {
  var text: Text = heading
  for name in names { text.add(" {name}") }

  text
}
