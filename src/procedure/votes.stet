// What `Assembly.follow` claims about votes.
// The claims come first, in their order there, and then their terms.
part of assembly

// A meeting has the date and the call that its mark gave it, until the next one opens.
spec fn meeting_keeps_its_call(before: Assembly, event: Event, after: Assembly) -> Bool {
  :meeting(date, call) = event else return after.meeting == before.meeting
  after.meeting == Meeting { date, call }
}

// A vote goes on record with the rule and the room of that moment.
spec fn vote_is_recorded(before: Assembly, vote: Vote, after: Assembly) -> Bool {
  at = before.floor else return true
  after.motions[at].history.last() is some(entry)
    and entry.step is :voted(_, poll, _)
    and before.terms() == (poll.rule, poll.room)
    and poll.vote == vote
    and poll.tally() == tally_of(vote, poll.room)
}

// No later mark alters that record, or any other step in a motion's history.
spec fn histories_are_kept(before: Assembly, after: Assembly) -> Bool {
  every at, was in before.motions { keeps_history(was, after.motions[at]) }
}

// "Unanimous" never lets too few members decide, and never holds back enough of them.
spec fn unanimity_needs_enough(before: Assembly, event: Event, after: Assembly) -> Bool {
  :vote(vote) = event else return true
  if vote.voting is not :unanimous { return true }
  (rule, room) = before.terms() else return true
  has_passed = before.outcome_of(event) == :passed
  has_passed == (vote.is_recorded_as_passed and are_enough_to_pass(rule, room))
    and not has_count_flag(after.flags, before.flags.size, :too_many_ballots)
    and not has_count_flag(after.flags, before.flags.size, :stray_casting_vote)
}

// Gives what a vote would be tested against now: the rule for the pending kind of question, and
// the room.
spec fn Assembly.terms(self) -> (Rule, Room)? {
  business = try @motions.get(try @floor)
  kind = if business.is_postponement_pending {
    NameKey("postponement")
  } else if business.motion.amendments.size > 0 {
    NameKey("amendment")
  } else {
    NameKey(business.proposal.kind)
  }

  call = try @meeting?.call
  (try @rules.get(kind), Room { members: @roll.members.size, present: @roll.present.size, call })
}

// Gives the count that a vote stands for.
spec fn tally_of(vote: Vote, room: Room) -> Tally {
  if vote.voting is :counted(tally) { return tally }
  in_favor = if vote.is_recorded_as_passed { room.present } else { 0 }
  Tally { in_favor, against: room.present - in_favor, abstaining: 0, casting: none }
}

// Gives what the count comes to, if the event is a vote.
spec fn Assembly.outcome_of(self, event: Event) -> Outcome? {
  :vote(vote) = event else return none
  (rule, room) = try @terms()
  tally = tally_of(vote, room)
  if passes(rule, room, tally) { return :passed }
  if is_overcounted(tally, room.present) or not is_quorate(rule, room) { :void } else { :failed }
}

spec fn keeps_history(was: Business, now: Business) -> Bool {
  was.history.size <= now.history.size
    and every at, entry in was.history { identical(entry, now.history[at]) }
}

// Says that the members present can pass a question, if they all want to.
spec fn are_enough_to_pass(rule: Rule, room: Room) -> Bool {
  whole = if rule.base is :all_members { room.members } else { room.present }
  room.present > 0 and is_quorate(rule, room) and reaches(room.present, rule.majority, whole)
}
