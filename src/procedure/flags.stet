// What `Assembly.follow` claims about flags.
// The claims come first, in their order there, and then their terms.
part of assembly

// A vote gets a flag for each fault that it has, and for no other.
spec fn faults_are_flagged(before: Assembly, vote: Vote, after: Assembly) -> Bool {
  (rule, room) = before.terms() else return true
  every fault: Fault {
    has_count_flag(after.flags, before.flags.size, fault)
      == before.has_fault(rule, room, vote, fault)
  }
}

// A vote is also flagged just when its amendment doesn't fit, even if it failed. All of a vote's
// flags name the motion on the floor.
spec fn misfits_are_flagged(before: Assembly, after: Assembly) -> Bool {
  at = before.floor else return true
  was = before.motions[at]
  is_misfit = not was.is_postponement_pending and was.motion.is_last_misfit()
  has_wording_flag(after.flags, before.flags.size) == is_misfit
    and every new in before.flags.size..after.flags.size {
      is_about(after.flags[new], was.proposal.label)
    }
}

// The attendance is uncertain from when an unknown name leaves until the next meeting opens.
spec fn uncertainty_lasts_the_meeting(before: Assembly, event: Event, after: Assembly) -> Bool {
  after.roll.is_uncertain == match event {
    :meeting(_, _) => false
    :leave(names) => before.roll.is_uncertain or names_a_stranger(before.roll, names)
    else => before.roll.is_uncertain
  }
}

// While it is uncertain, every vote puts its motion in doubt.
spec fn uncertain_votes_are_in_doubt(before: Assembly, after: Assembly) -> Bool {
  if not before.roll.is_uncertain { return true }
  before.floor is some(at)
    and before.flags.size < after.flags.size
    and is_about(after.flags[before.flags.size], before.motions[at].proposal.label)
}

// A change whose motion isn't adopted gets one flag, which is about that motion.
spec fn barred_change_is_flagged(before: Assembly, event: Event, after: Assembly) -> Bool {
  :change(_, some(label)) = event else return true
  if before.change_to_make(event) is not none { return true }
  after.flags.size == before.flags.size + 1
    and after.flags[before.flags.size].concern is :not_adopted(as_moved)
    and any business in before.motions {
      is_labeled(business, label) and business.proposal.label == as_moved
    }
}

// Any other mark is flagged just when there is a slip in its names, which is about no motion.
spec fn slips_are_flagged(before: Assembly, event: Event, after: Assembly) -> Bool {
  is_barred = event is :change(_, _) and before.change_to_make(event) is none
  if event is :vote(_) or is_barred { return true }
  (after.flags.size > before.flags.size) == before.has_slip(event)
    and every new in before.flags.size..after.flags.size { after.flags[new].concern is :slip(_, _) }
}

// Each new flag has its mark's file and line.
spec fn flags_have_their_place(before: Assembly, place: Place, after: Assembly) -> Bool {
  every new in before.flags.size..after.flags.size { after.flags[new].place == place }
}

// No flag is ever taken back.
spec fn flags_are_kept(before: Assembly, after: Assembly) -> Bool {
  before.flags.size <= after.flags.size
    and every at, flag in before.flags { identical(flag, after.flags[at]) }
}

spec fn Assembly.has_fault(self, rule: Rule, room: Room, vote: Vote, fault: Fault) -> Bool {
  tally = tally_of(vote, room)
  match fault {
    :uncertain_attendance => @roll.is_uncertain
    :too_many_ballots => is_overcounted(tally, room.present)
    :no_quorum => not is_quorate(rule, room)
    :stray_casting_vote => has_stray_casting_vote(rule, tally)
    :disagrees_with_record => vote.is_recorded_as_passed != passes(rule, room, tally)
  }
}

// These two look only at the flags from `first` on, since an earlier vote may share a line.
spec fn has_count_flag(flags: [Flag], first: Size, fault: Fault) -> Bool {
  any at in first..flags.size { flags[at].concern is :count(_, _, found) and found == fault }
}

spec fn has_wording_flag(flags: [Flag], first: Size) -> Bool {
  any at in first..flags.size { flags[at].concern is :wording(_, _) }
}

// Says that the flag is on this motion, on an amendment to it or on its postponement.
pub spec fn is_about(flag: Flag, label: Str) -> Bool {
  match flag.concern {
    :slip(_, _) => false
    :count(subject, _, _) => subject.label == label
    :wording(subject, _) => subject.label == label
    :undecided(named) | :not_adopted(named) => named == label
  }
}

spec fn names_a_stranger(roll: Roll, names: [Text]) -> Bool {
  any name in names { standing(roll, NameKey(name)) is :stranger }
}

spec fn Assembly.has_slip(self, event: Event) -> Bool {
  match event {
    :arrive(names) => any at in 0..names.size { slips_at(@roll, :arrival, names, at) }
    :leave(names) => any at in 0..names.size { slips_at(@roll, :departure, names, at) }
    :change(:admit(names), _) => any at in 0..names.size { readmits_at(@roll, names, at) }
    :change(:remove(names), _) => any at in 0..names.size { removes_nobody_at(@roll, names, at) }
    else => false
  }
}

// Says that name `at` is a stranger, a former member who arrives, or a member who is named twice or
// has already come or gone.
spec fn slips_at(roll: Roll, passage: Passage, names: [Text], at: Size) -> Bool {
  name = names.get(at) else return false
  person = NameKey(name)
  if roll.former_members.has(person) { return passage is :arrival }
  if not roll.members.has(person) { return not roll.guests.has(person) }
  roll.present.has(person) == (passage is :arrival) or is_named(names[..at], person)
}

spec fn readmits_at(roll: Roll, names: [Text], at: Size) -> Bool {
  name = names.get(at) else return false
  roll.members.has(NameKey(name)) or is_named(names[..at], NameKey(name))
}

spec fn removes_nobody_at(roll: Roll, names: [Text], at: Size) -> Bool {
  name = names.get(at) else return false
  not roll.members.has(NameKey(name)) or is_named(names[..at], NameKey(name))
}

// Says that the old flags are kept, and that any new ones are slips at this place.
spec fn adds_slips(before: [Flag], after: [Flag], place: Place) -> Bool {
  before.size <= after.size
    and (every at, flag in before { identical(flag, after[at]) })
    and every new in before.size..after.size {
      after[new].place == place and after[new].concern is :slip(_, _)
    }
}
