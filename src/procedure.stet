// The assembly's procedure, as the claims of `Assembly.follow` state it. None of this is ever run.
// It is kept apart from the code that it judges, so that one slip can't change both.
part of assembly

// Gives what a vote would be tested against now: the rule for the pending kind of question, and
// the room.
spec fn Assembly.terms(self) -> (Rule, Room)? {
  business = try @motions.get(try @floor)
  kind = if business.is_postponement_pending {
    NameKey("postponement")
  } else if business.motion.amendments.size > 0 {
    NameKey("amendment")
  } else {
    NameKey(business.proposal.kind)
  }

  call = try @meeting?.call
  (try @rules.get(kind), Room { members: @roll.members.size, present: @roll.present.size, call })
}

spec fn is_labeled(business: Business, label: Str) -> Bool {
  NameKey(business.proposal.label) == NameKey(label)
}

spec fn Assembly.is_in_order(self, event: Event) -> Bool {
  is_floor_free = every business in @motions { business.status is not :pending }
  match event {
    :meeting(date, _) => not (@meeting is some(last) and date < last.date)
    :arrive(_) | :leave(_) => true
    :motion(proposal) => is_floor_free
      and @rules.has(NameKey(proposal.kind))
      and every business in @motions { not is_labeled(business, proposal.label) }
    :amend(_) | :postpone => any business in @motions {
      business.status is :pending and not business.is_postponement_pending
    }
    :vote(_) => @terms() is not none
    :withdraw => not is_floor_free
    :resume(label) => is_floor_free and any business in @motions {
      is_labeled(business, label) and business.status is :postponed | :unfinished
    }
  }
}

spec fn begins_as(proposal: Proposal, business: Business) -> Bool {
  identical(business.proposal, proposal)
    and identical(business.motion.wording, proposal.wording)
    and business.motion.amendments.is_empty()
    and business.status is :pending
    and not business.is_postponement_pending
}

// Gives what the count comes to, if the event is a vote.
spec fn Assembly.outcome_of(self, event: Event) -> Outcome? {
  :vote(vote) = event else return none
  (rule, room) = try @terms()
  if passes(rule, room, vote.tally) { return :passed }
  if is_overcounted(vote.tally, room.present) or not is_quorate(rule, room) {
    :void
  } else {
    :failed
  }
}

// Says what an event does to the motion that is on the floor.
spec fn takes_effect(event: Event, outcome: Outcome?, was: Business, now: Business) -> Bool {
  is_untouched = identical(was.motion, now.motion)
  is_on_floor = now.status is :pending and not now.is_postponement_pending
  match event {
    :meeting(_, _) => is_untouched and now.status is :unfinished
    :amend(amendment) => is_on_floor and stacks(amendment, was.motion, now.motion)
    :postpone => is_untouched and now.status is :pending and now.is_postponement_pending
    :withdraw => match was.question() {
      :postponement => is_untouched and is_on_floor
      :amendment(_) => is_on_floor and drops_last(was.motion, now.motion)
      :motion => is_untouched and now.status is :withdrawn
    }
    :vote(vote) => match was.question() {
      :postponement => is_untouched
        and if vote.is_recorded_as_passed { now.status is :postponed } else { is_on_floor }
      :amendment(_) => is_on_floor
        and if outcome == :passed and not was.motion.is_last_misfit() {
          applies_last(was.motion, now.motion)
        } else {
          drops_last(was.motion, now.motion)
        }
      :motion => is_untouched and match outcome {
        some(:passed) => now.status is :adopted
        some(:failed) => now.status is :rejected
        else => now.status is :void
      }
    }
    :arrive(_) | :leave(_) | :motion(_) | :resume(_) => identical(was, now)
  }
}

spec fn is_flagged(flags: [Flag], place: Place, fault: Fault) -> Bool {
  any flag in flags {
    flag.place == place and flag.concern is :count(_, _, found) and found == fault
  }
}

spec fn is_named(names: [Text], person: NameKey) -> Bool {
  any name in names { NameKey(name) == person }
}

// Says that this person counts as present once the event is over.
spec fn Assembly.is_present_after(self, event: Event, person: NameKey) -> Bool {
  was_present = @roll.present.has(person)
  match event {
    :meeting(_, _) => false
    :arrive(names) => was_present or (is_named(names, person) and @roll.members.has(person))
    :leave(names) => was_present and not is_named(names, person)
    else => was_present
  }
}
