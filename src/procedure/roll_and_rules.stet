// What `Assembly.follow` claims about the roll and the rules.
// The claims come first, in their order there, and then their terms.
part of assembly

// Every meeting opens with an empty room, and then people come and go, and join and leave the roll,
// just as they are marked.
spec fn people_move_as_marked(before: Assembly, event: Event, after: Assembly) -> Bool {
  every person: NameKey {
    standing(after.roll, person) == before.standing_after(event, person)
  }
}

// Only an admission or a removal touches the lists of members and guests.
spec fn roll_changes_only_as_marked(before: Assembly, event: Event, after: Assembly) -> Bool {
  if before.change_to_make(event) is some(:admit(_) | :remove(_)) { return true }
  identical(after.roll.members, before.roll.members)
    and identical(after.roll.guests, before.roll.guests)
}

// No mark takes the last member off the roll.
spec fn roll_is_never_emptied(before: Assembly, after: Assembly) -> Bool {
  before.roll.members.is_empty() or not after.roll.members.is_empty()
}

// A rule mark changes one setting of one kind, and nothing else changes a rule.
spec fn rules_change_only_as_marked(before: Assembly, event: Event, after: Assembly) -> Bool {
  if before.change_to_make(event) is some(:rule(kind, setting, _)) {
    changes_one_setting(NameKey(kind), setting, before.rules, after.rules)
  } else {
    identical(after.rules, before.rules)
  }
}

// Nobody gains or loses a vote, and no rule changes, by a motion that the assembly didn't adopt.
spec fn change_needs_adoption(before: Assembly, label: Str, after: Assembly) -> Bool {
  (identical(after.roll, before.roll) and identical(after.rules, before.rules))
    or any business in before.motions {
      is_labeled(business, label) and business.status is :adopted
    }
}

// There is a change on record for each person and setting that changed, and for nothing else.
spec fn each_change_is_listed(before: Assembly, event: Event, after: Assembly) -> Bool {
  after.changes.size - before.changes.size == match before.change_to_make(event) {
    some(:admit(_)) => after.roll.members.size - before.roll.members.size
    some(:remove(_)) => before.roll.members.size - after.roll.members.size
    some(:rule(_, _, _)) => 1
    none => 0
  }
}

// Gives the event's change to the roll or the rules, unless it names a motion that isn't adopted.
spec fn Assembly.change_to_make(self, event: Event) -> Change? {
  :change(change, by_label) = event else return none
  label = by_label else return change
  is_adopted = any business in @motions {
    is_labeled(business, label) and business.status is :adopted
  }

  if is_adopted { change } else { none }
}

spec fn changes_one_setting(
  kind: NameKey,
  setting: RuleSetting,
  before: Map<NameKey, Rule>,
  after: Map<NameKey, Rule>,
) -> Bool {
  was = before.get(kind) else return false
  now = match setting {
    :quorum(quorum) => Rule { ..was, quorum }
    :second_call_quorum(share) => Rule { ..was, second_call_quorum: share }
    :majority(share, base) => Rule { ..was, majority: share, base }
    :tie(has_casting_vote) => Rule { ..was, has_casting_vote }
  }

  after.get(kind) == now
    and every other: NameKey { other == kind or after.get(other) == before.get(other) }
}

// Says that one of these is nobody whom the assembly knows, and has a motion's label in it.
spec fn Assembly.hides_a_motion(self, names: [Text]) -> Bool {
  any name in names {
    standing(@roll, NameKey(name)) is :stranger and any business in @motions {
      is_among(NameKey(business.proposal.label).words(), NameKey(name).words())
    }
  }
}

spec fn is_named(names: [Text], person: NameKey) -> Bool {
  any name in names { NameKey(name) == person }
}

// Only those who are `present` count toward a quorum or a majority.
type Standing = present | absent | guest_in_room | guest_away | former_member | stranger

spec fn standing(roll: Roll, person: NameKey) -> Standing {
  if roll.present.has(person) { return :present }
  if roll.members.has(person) { return :absent }
  if roll.guests_in_room.has(person) { return :guest_in_room }
  if roll.guests.has(person) { return :guest_away }
  if roll.former_members.has(person) { :former_member } else { :stranger }
}

spec fn going_out(was: Standing) -> Standing {
  match was {
    :present => :absent
    :guest_in_room => :guest_away
    else => was
  }
}

spec fn after_passage(roll: Roll, passage: Passage, names: [Text], person: NameKey) -> Standing {
  was = standing(roll, person)
  if not is_named(names, person) { return was }
  match (passage, was) {
    (:departure, _) => going_out(was)
    (:arrival, :absent) => :present
    (:arrival, :guest_away) => :guest_in_room
    else => was
  }
}

spec fn after_admission(roll: Roll, names: [Text], person: NameKey) -> Standing {
  was = standing(roll, person)
  if not is_named(names, person) { return was }
  if was is :present | :guest_in_room { :present } else { :absent }
}

spec fn after_removal(roll: Roll, names: [Text], person: NameKey) -> Standing {
  was = standing(roll, person)
  if is_named(names, person) and was is :present | :absent { :former_member } else { was }
}

// Gives this person's standing once the event is over.
spec fn Assembly.standing_after(self, event: Event, person: NameKey) -> Standing {
  match event {
    :meeting(_, _) => going_out(standing(@roll, person))
    :arrive(names) => after_passage(@roll, :arrival, names, person)
    :leave(names) => after_passage(@roll, :departure, names, person)
    else => match @change_to_make(event) {
      some(:admit(names)) => after_admission(@roll, names, person)
      some(:remove(names)) => after_removal(@roll, names, person)
      else => standing(@roll, person)
    }
  }
}
