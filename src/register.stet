// Writes the register of decisions, and below it the changes to the roll and rules, and the flags.
import ./amendment { Amendment }
import ./assembly { Assembly, ChangeEntry, Concern, Flag, Subject, is_about }
import ./business { Business, Question, Step }
import ./majority { Share }
import ./motion { Numbered }
import ./poll { Fault, Poll }
import ./wording { Misfit, Wording }

pub fn write(assembly: Assembly) -> Text {
  flags = assembly.final_flags()
  in_doubt = labels_in_doubt(flags)
  var text = "REGISTER OF DECISIONS\n"
  if assembly.motions.is_empty() { text.add("\nNo motions.\n") }
  for business in assembly.motions {
    text.add("\n{entry(business, in_doubt.has(business.proposal.label))}")
  }

  if not assembly.changes.is_empty() {
    text.add("\nCHANGES\n\n")
    for change in assembly.changes {
      text.add("{change.stamp.date} {change.stamp.place}: {describe_change(change)}\n")
    }

    text.add("Roll now: {assembly.roll.names_in_order().join(", ")}\n")
  }

  text.add(if flags.is_empty() { "\nNo flags.\n" } else { "\nFLAGS\n\n" })
  for flag in flags { text.add("{flag.place}: {describe_concern(flag.concern)}\n") }
  text
}

// Says how many are present, which question is pending, and what its motion says so far.
pub fn describe_floor(assembly: Assembly) -> Text {
  present = "{assembly.roll.present.size} present"
  business = assembly.pending() else return "{present}; nothing is pending"
  motion = "{business.proposal.label} {quoted(business.motion.wording)}"
  question = business.question()
  if question is :motion { return "{present}; pending: {motion}" }
  "{present}; pending: {describe_question(question)} of {motion}"
}

fn labels_in_doubt(flags: [Flag]) -> Set<Text> {
  claim every label: Text {
    result.has(label) == any flag in flags { is_about(flag, label) }
  }

  Set.of(flags.filter_map(flag => motion_of(flag.concern)))
}

fn motion_of(concern: Concern) -> Text? {
  match concern {
    :slip(_, _) => none
    :count(subject, _, _) | :wording(subject, _) => subject.label
    :undecided(label) | :not_adopted(label) => label
  }
}

fn entry(business: Business, is_in_doubt: Bool) -> Text {
  proposal = business.proposal
  latest = business.history.last() else panic("a history begins when its motion is moved")
  var text = "{proposal.label} ({proposal.kind}): {business.status.name.upper_ascii()} on {latest.stamp.date}"
  text.add(if is_in_doubt { ", IN DOUBT (see the flags)\n" } else { "\n" })

  (wording, as_moved) = (quoted(business.motion.wording), quoted(proposal.wording))
  text.add("  Wording:  {wording}\n")
  if wording != as_moved { text.add("  As moved: {as_moved}\n") }
  for waiting in business.motion.amendments {
    text.add("  Waiting:  {describe_amendment(waiting)}\n")
  }

  if business.is_postponement_pending { text.add("  Waiting:  the postponement\n") }

  for past in business.history {
    text.add("  {past.stamp.date} {past.stamp.place}: {describe_step(past.step)}\n")
  }

  text
}

// The wording is never wrapped, so that it can be copied exactly.
fn quoted(wording: Wording) -> Text { "“{wording.text()}”" }

fn describe_operation(amendment: Amendment) -> Text {
  own = quoted(amendment.wording)
  match amendment.operation {
    :strike => "strike {own}"
    :replace(phrase) => "strike {quoted(phrase)} and insert {own}"
    :insert_after(phrase) => "insert {own} after {quoted(phrase)}"
    :insert_before(phrase) => "insert {own} before {quoted(phrase)}"
    :add => "add {own}"
    :substitute => "substitute {own}"
  }
}

fn describe_amendment(numbered: Numbered) -> Text {
  parent = if numbered.parent is some(number) { " to amendment {number}" } else { "" }
  "amendment {numbered.number}{parent} ({describe_operation(numbered.amendment)})"
}

fn describe_question(question: Question) -> Text {
  match question {
    :motion => "the motion"
    :amendment(numbered) => describe_amendment(numbered)
    :postponement => "the postponement"
  }
}

fn describe_step(step: Step) -> Text {
  match step {
    :moved => "moved"
    :voted(question, poll, misfit) => {
      // A unanimous vote has no figures to compare with what was needed. If it falls short, its
      // flag gives that.
      needed = if poll.vote.voting is :unanimous { "" } else { describe_needed(poll) }
      verdict = describe_result(question, poll, misfit)
      "{describe_question(question)} {verdict}\n      {describe_count(poll)}{needed}"
    }
    :withdrawn(question) => "{describe_question(question)} was withdrawn"
    :left_unfinished => "still pending when the next meeting opened"
    :resumed => "resumed"
  }
}

fn recorded(poll: Poll) -> Str {
  if poll.vote.is_recorded_as_passed { "passed" } else { "failed" }
}

fn counted(poll: Poll) -> Str {
  match poll.outcome() {
    :passed => "passed"
    :failed => "failed"
    :void => "had a void vote"
  }
}

fn describe_result(question: Question, poll: Poll, misfit: Misfit?) -> Text {
  var text = copy counted(poll)
  if counted(poll) != recorded(poll) {
    verb = if question is :postponement { "is taken as recorded:" } else { "was recorded as" }
    text.add(", but {verb} {recorded(poll)}")
  }

  if misfit is not none {
    text.add(", and doesn't fit the wording, which is unchanged")
  }

  text
}

fn describe_share(share: Share) -> Text {
  "{if share.is_strict { "more than" } else { "at least" }} {share.numerator}/{share.denominator}"
}

fn describe_ballots(poll: Poll) -> Text {
  :counted(tally) = poll.vote.voting else {
    return if poll.vote.is_recorded_as_passed { "unanimously for" } else { "unanimously against" }
  }

  var text = "{tally.in_favor} for, {tally.against} against, {tally.abstaining} abstaining"
  if tally.casting is some(side) {
    text.add(if side is :in_favor { ", casting vote for" } else { ", casting vote against" })
  }

  text
}

fn describe_count(poll: Poll) -> Text {
  "{describe_ballots(poll)}; {poll.room.present} of {poll.room.members} present"
}

// This follows a count. It is empty for a void vote, which no majority could have passed.
fn describe_needed(poll: Poll) -> Text {
  if poll.outcome() is :void { return "" }
  needed = poll.rule.votes_needed(poll.room, poll.tally())
  "; needed {needed} ({describe_share(poll.rule.majority)} of {poll.rule.base.phrase})"
}

fn describe_change(change: ChangeEntry) -> Text {
  motion = if change.by_label is some(label) { " by {label}" } else { "" }
  match change.made {
    :admitted(name, members) => "{name} admitted{motion}; {members} on the roll"
    :removed(name, members) => "{name} removed{motion}; {members} on the roll"
    :rule_changed(kind, setting) => "{kind} changed{motion}; {setting}"
  }
}

fn describe_subject(subject: Subject) -> Text {
  match subject.question {
    :motion => subject.label
    :amendment(numbered) => "amendment {numbered.number} of {subject.label}"
    :postponement => "the postponement of {subject.label}"
  }
}

fn describe_fault(fault: Fault, poll: Poll) -> Text {
  present = poll.room.present
  match fault {
    :uncertain_attendance => "an unknown name left earlier, so the attendance is uncertain"
    :too_many_ballots => "more ballots ({poll.tally().ballots()}) than members present ({present})"
    :no_quorum =>
      "no quorum, with {present} present and {poll.rule.members_needed(poll.room)} needed"
    :stray_casting_vote => if poll.rule.has_casting_vote {
      "the casting vote is ignored, since there was no tie to break"
    } else {
      "the casting vote is ignored, since the rule doesn't give one"
    }
    :disagrees_with_record => "recorded as {recorded(poll)}, but it {counted(poll)}: {describe_count(poll)}{describe_needed(poll)}"
  }
}

fn describe_concern(concern: Concern) -> Text {
  match concern {
    :slip(name, :not_on_roll) => "{name} is neither a member nor a guest, and isn't counted"
    :slip(name, :no_longer_member) => "{name} is no longer a member, and isn't counted"
    :slip(name, :already_present) => "{name} arrives, but was already present"
    :slip(name, :not_present) => "{name} leaves, but wasn't present"
    :slip(name, :already_member) => "{name} is admitted, but was already a member"
    :slip(name, :not_member) => "{name} is removed, but wasn't a member"
    :count(subject, poll, fault) => "{describe_subject(subject)}: {describe_fault(fault, poll)}"
    :wording(subject, :missing) =>
      "{describe_subject(subject)}: the words that it names aren't in the wording beneath it"
    :wording(subject, :ambiguous) => "{describe_subject(subject)}: the words that it names are in more than one place, so quote more of them"
    :undecided(label) => "{label}: never decided, so check for a missing vote"
    :not_adopted(label) => "{label}: not adopted, so this change isn't made"
  }
}
