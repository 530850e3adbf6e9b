// What `Assembly.follow` claims about motions and their wording.
// The claims come first, in their order there, and then their terms.
part of assembly

// A mark is accepted just when it is in order.
spec fn Assembly.is_in_order(self, event: Event) -> Bool {
  is_floor_free = every business in @motions { business.status is not :pending }
  match event {
    :meeting(date, _) => not (@meeting is some(last) and date < last.date)
    :arrive(_) | :leave(_) => true
    :motion(proposal) => is_floor_free
      and @rules.has(NameKey(proposal.kind))
      and every business in @motions { not is_labeled(business, proposal.label) }
    :amend(_) | :postpone => any business in @motions {
      business.status is :pending and not business.is_postponement_pending
    }
    :vote(_) => @terms() is not none
    :withdraw => not is_floor_free
    :resume(label) => is_floor_free and any business in @motions {
      is_labeled(business, label) and business.status is :postponed | :unfinished
    }
    :change(change, by_label) => {
      is_moved = if by_label is some(label) {
        any business in @motions { is_labeled(business, label) }
      } else {
        true
      }

      is_moved and match change {
        :admit(names) => not @hides_a_motion(names)
        :remove(names) => not @hides_a_motion(names)
          and (@change_to_make(event) is none
            or any person, _ in @roll.members { not is_named(names, person) })
        :rule(kind, _, _) => @rules.has(NameKey(kind))
      }
    }
  }
}

// A motion mark adds one motion, which begins with the words that were moved. No other mark does.
spec fn motion_begins_as_moved(before: Assembly, mark: Mark, after: Assembly) -> Bool {
  :motion(proposal) = mark.event else return after.motions.size == before.motions.size
  after.motions.size == before.motions.size + 1
    and begins_as(proposal, mark.place, after.motions[before.motions.size])
}

// Every motion keeps the record of what was moved, and where.
spec fn proposals_are_kept(before: Assembly, after: Assembly) -> Bool {
  every at, was in before.motions {
    identical(was.proposal, after.motions[at].proposal)
      and was.moved_at == after.motions[at].moved_at
  }
}

// No wording changes, and nothing is adopted, except by a vote that passed.
spec fn only_a_passed_vote_decides(before: Assembly, event: Event, after: Assembly) -> Bool {
  before.outcome_of(event) == :passed or every at, was in before.motions {
    reads_the_same(was.motion, after.motions[at].motion)
      and (after.motions[at].status is :adopted) == (was.status is :adopted)
  }
}

// Each mark does to the motion on the floor just what `takes_effect` gives for it.
spec fn floor_follows_the_mark(before: Assembly, event: Event, after: Assembly) -> Bool {
  at = before.floor else return true
  takes_effect(event, before.outcome_of(event), before.motions[at], after.motions[at])
}

// No other motion is touched, except that one which is resumed by its label is pending again.
spec fn other_motions_are_untouched(before: Assembly, event: Event, after: Assembly) -> Bool {
  every at, was in before.motions {
    if event is :resume(label) and is_labeled(was, label) {
      after.motions[at].status is :pending and not after.motions[at].is_postponement_pending
    } else {
      before.floor == at or identical(was, after.motions[at])
    }
  }
}

// A motion keeps its wording and all of its amendments as it leaves the floor, while it is set
// aside and as it returns. A decided one is never touched.
spec fn motions_set_aside_are_kept(before: Assembly, after: Assembly) -> Bool {
  every at, was in before.motions {
    stays_on_floor = was.status is :pending and after.motions[at].status is :pending
    (stays_on_floor or identical(was.motion, after.motions[at].motion))
      and (not was.status.is_final or identical(was, after.motions[at]))
  }
}

spec fn is_labeled(business: Business, label: Str) -> Bool {
  NameKey(business.proposal.label) == NameKey(label)
}

spec fn begins_as(proposal: Proposal, place: Place, business: Business) -> Bool {
  identical(business.proposal, proposal)
    and business.moved_at == place
    and identical(business.motion.wording, proposal.wording)
    and business.motion.amendments.is_empty()
    and business.status is :pending
    and not business.is_postponement_pending
}

// Says what an event does to the motion that is on the floor.
spec fn takes_effect(event: Event, outcome: Outcome?, was: Business, now: Business) -> Bool {
  is_untouched = identical(was.motion, now.motion)
  is_on_floor = now.status is :pending and not now.is_postponement_pending
  match event {
    :meeting(_, _) => is_untouched and now.status is :unfinished
    :amend(amendment) => is_on_floor and stacks(amendment, was.motion, now.motion)
    :postpone => is_untouched and now.status is :pending and now.is_postponement_pending
    :withdraw => match was.question() {
      :postponement => is_untouched and is_on_floor
      :amendment(_) => is_on_floor and drops_last(was.motion, now.motion)
      :motion => is_untouched and now.status is :withdrawn
    }
    :vote(vote) => match was.question() {
      :postponement => is_untouched
        and if vote.is_recorded_as_passed { now.status is :postponed } else { is_on_floor }
      :amendment(_) => is_on_floor
        and if outcome == :passed and not was.motion.is_last_misfit() {
          applies_last(was.motion, now.motion)
        } else {
          drops_last(was.motion, now.motion)
        }
      :motion => is_untouched and match outcome {
        some(:passed) => now.status is :adopted
        some(:failed) => now.status is :rejected
        else => now.status is :void
      }
    }
    :arrive(_) | :leave(_) | :motion(_) | :resume(_) | :change(_, _) => identical(was, now)
  }
}
