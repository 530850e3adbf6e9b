// The assembly's procedure, as the claims of `Assembly.follow` state it. None of this is ever run.
// It is kept apart from the code that it judges, so that one slip can't change both.
part of assembly

spec fn Assembly.has_fault(self, rule: Rule, room: Room, vote: Vote, fault: Fault) -> Bool {
  tally = tally_of(vote, room)
  match fault {
    :uncertain_attendance => @roll.is_uncertain
    :too_many_ballots => is_overcounted(tally, room.present)
    :no_quorum => not is_quorate(rule, room)
    :stray_casting_vote => has_stray_casting_vote(rule, tally)
    :disagrees_with_record => vote.is_recorded_as_passed != passes(rule, room, tally)
  }
}

// These two look only at the flags from `first` on, since an earlier vote may share a line.
spec fn has_count_flag(flags: [Flag], first: Size, fault: Fault) -> Bool {
  any at in first..flags.size { flags[at].concern is :count(_, _, found) and found == fault }
}

spec fn has_wording_flag(flags: [Flag], first: Size) -> Bool {
  any at in first..flags.size { flags[at].concern is :wording(_, _) }
}

// Says that the flag is on this motion, on an amendment to it or on its postponement.
pub spec fn is_about(flag: Flag, label: Str) -> Bool {
  match flag.concern {
    :slip(_, _) => false
    :count(subject, _, _) => subject.label == label
    :wording(subject, _) => subject.label == label
    :undecided(named) | :not_adopted(named) => named == label
  }
}

spec fn names_a_stranger(roll: Roll, names: [Text]) -> Bool {
  any name in names { standing(roll, NameKey(name)) is :stranger }
}

// Says that, once the event is over, an unknown name has left the meeting that is open.
spec fn Assembly.is_uncertain_after(self, event: Event) -> Bool {
  match event {
    :meeting(_, _) => false
    :leave(names) => @roll.is_uncertain or names_a_stranger(@roll, names)
    else => @roll.is_uncertain
  }
}

// Says that name `at` is a stranger, a former member who arrives, or a member who is named twice or
// has already come or gone.
spec fn slips_at(roll: Roll, passage: Passage, names: [Text], at: Size) -> Bool {
  name = names.get(at) else return false
  person = NameKey(name)
  if roll.former_members.has(person) { return passage is :arrival }
  if not roll.members.has(person) { return not roll.guests.has(person) }
  roll.present.has(person) == (passage is :arrival) or is_named(names[..at], person)
}

spec fn readmits_at(roll: Roll, names: [Text], at: Size) -> Bool {
  name = names.get(at) else return false
  roll.members.has(NameKey(name)) or is_named(names[..at], NameKey(name))
}

spec fn removes_nobody_at(roll: Roll, names: [Text], at: Size) -> Bool {
  name = names.get(at) else return false
  not roll.members.has(NameKey(name)) or is_named(names[..at], NameKey(name))
}

// Says that the old flags are kept, and that any new ones are slips at this place.
spec fn adds_slips(before: [Flag], after: [Flag], place: Place) -> Bool {
  before.size <= after.size
    and (every at, flag in before { identical(flag, after[at]) })
    and every new in before.size..after.size {
      after[new].place == place and after[new].concern is :slip(_, _)
    }
}

spec fn Assembly.has_slip(self, event: Event) -> Bool {
  match event {
    :arrive(names) => any at in 0..names.size { slips_at(@roll, :arrival, names, at) }
    :leave(names) => any at in 0..names.size { slips_at(@roll, :departure, names, at) }
    :change(:admit(names), _) => any at in 0..names.size { readmits_at(@roll, names, at) }
    :change(:remove(names), _) => any at in 0..names.size { removes_nobody_at(@roll, names, at) }
    else => false
  }
}
