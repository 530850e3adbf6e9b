// Follows the marks in order. It keeps track of who is present, of each motion and which question
// is pending, and of the changes to the roll and the rules. It flags what the secretary should
// check, and refuses a mark that is out of order.
part procedure/roll_and_rules, procedure/motions, procedure/votes, procedure/flags

import time { Date }
import ./business { Business, Question, Stamp }
import ./bylaws { Bylaws }
import ./labels { Labels, is_among }
import ./majority {
  Call, Outcome, Room, Rule, RuleSetting, Tally, has_stray_casting_vote, is_overcounted, is_quorate,
  passes, reaches,
}
import ./marks { Change, Event, Mark, Proposal }
import ./motion { applies_last, drops_last, reads_the_same, stacks }
import ./name_key { NameKey }
import ./name_rules
import ./place { Place }
import ./poll { Fault, Poll, Vote }
import ./roll { Roll, Slip }
import ./wording { Misfit }

pub data Subject { label: Text, question: Question }

pub type Concern =
  | slip(name: Text, Slip)  // in an arrival, a departure, an admission or a removal
  | count(Subject, Poll, Fault)
  | wording(Subject, Misfit)
  | undecided(label: Text)
  | not_adopted(label: Text)

// Something that the secretary should check. Unlike a Mistake, it doesn't stop the register.
pub data Flag { place: Place, concern: Concern }

// The register's line for a Change that was made. A mark has one for each person whom it admitted
// or removed. `members` is the size of the roll just afterwards.
pub data ChangeEntry { stamp: Stamp, by_label: Text?, made: ChangeMade }

pub type ChangeMade =
  | admitted(name: Text, members: Size)
  | removed(name: Text, members: Size)
  | rule_changed(kind: Text, setting: Text)

type Passage = arrival | departure

data Meeting { date: Date, call: Call }

pub type Assembly {
  rules: Map<NameKey, Rule>,
  pub readonly roll: Roll,
  meeting: Meeting? = none,
  pub readonly motions: List<Business> = [],  // in the order that they were moved
  labels: Labels = Labels(),                  // with the position of each in `motions`
  floor: Size? = none,                        // the position of the motion that is being discussed
  pub readonly changes: List<ChangeEntry> = [],
  flags: List<Flag> = [],  // on the marks so far. See `final_flags`.
}
  // The motion on the floor is pending.
  claim if @floor is some(at) { at < @motions.size and @motions[at].status is :pending }

  // No motion is pending but the one on the floor.
  claim every at, business in @motions { business.status is not :pending or @floor == at }

  // A label names one motion, and is always found.
  claim every at, business in @motions {
    @labels.positions.get(NameKey(business.proposal.label)) == at
  }
  claim every label, at in @labels.positions {
    at < @motions.size and NameKey(@motions[at].proposal.label) == label
  }

pub fn Assembly.new(bylaws: Bylaws) -> Assembly {
  claim identical(result.rules, bylaws.rules) and identical(result.roll, bylaws.roll)
  claim result.motions.is_empty() and result.flags.is_empty()

  Assembly { rules: bylaws.rules, roll: bylaws.roll }
}

pub fn Assembly.pending(self) -> read Business? { @motions[try @floor] }

// Returns all that is to be flagged, if the minutes end here.
pub fn Assembly.final_flags(self) -> List<Flag> {
  // A record is never clean while a motion is left hanging.
  claim if result.is_empty() {
    every business in @motions {
      business.status is :adopted | :rejected | :void | :withdrawn | :postponed
    }
  }

  // The marks' flags come first. Then there is one for each such motion, and for no other.
  spec hanging = @motions.filter(business => business.status is :pending | :unfinished)
  claim result.size == @flags.size + hanging.size
    and every at, flag in @flags { identical(flag, result[at]) }
  claim every at, business in hanging {
    flag = result[@flags.size + at]
    flag.place == business.moved_at
      and flag.concern is :undecided(label)
      and label == business.proposal.label
  }

  undecided = @motions.filter(business => business.status is :pending | :unfinished)
  @flags + undecided.map(business => Flag {
    place: business.moved_at,
    concern: :undecided(business.proposal.label),
  })
}

// Follows one mark, or refuses it.
//
// The claims are grouped as in README.md, and each group is spelled out in a file in procedure/.
// Those files are never run. They are kept apart from the code that they judge, so that one slip
// can't change both.
pub fn Assembly.follow(edit self, mark: Mark) {
  spec earlier = old self

  // The roll and the rules
  claim if succeeds { people_move_as_marked(earlier, mark.event, self) }
  claim roll_changes_only_as_marked(earlier, mark.event, self)
  claim roll_is_never_emptied(earlier, self)
  claim if succeeds { rules_change_only_as_marked(earlier, mark.event, self) }
  claim if mark.event is :change(_, some(label)) { change_needs_adoption(earlier, label, self) }
  claim if succeeds { each_change_is_listed(earlier, mark.event, self) }

  // Motions and their wording
  claim succeeds == earlier.is_in_order(mark.event)
  claim if fails { identical(self, earlier) }  // A mark that is refused changes nothing.
  claim if succeeds { motion_begins_as_moved(earlier, mark, self) }
  claim proposals_are_kept(earlier, self)
  claim only_a_passed_vote_decides(earlier, mark.event, self)
  claim if succeeds { floor_follows_the_mark(earlier, mark.event, self) }
  claim if succeeds { other_motions_are_untouched(earlier, mark.event, self) }
  claim motions_set_aside_are_kept(earlier, self)

  // Votes
  claim if succeeds { meeting_keeps_its_call(earlier, mark.event, self) }
  claim if succeeds and mark.event is :vote(vote) { vote_is_recorded(earlier, vote, self) }
  claim histories_are_kept(earlier, self)
  claim unanimity_needs_enough(earlier, mark.event, self)

  // Flags
  claim if succeeds and mark.event is :vote(vote) { faults_are_flagged(earlier, vote, self) }
  claim if succeeds and mark.event is :vote(_) { misfits_are_flagged(earlier, self) }
  claim if succeeds { uncertainty_lasts_the_meeting(earlier, mark.event, self) }
  claim if succeeds and mark.event is :vote(_) { uncertain_votes_are_in_doubt(earlier, self) }
  claim if succeeds { barred_change_is_flagged(earlier, mark.event, self) }
  claim if succeeds { slips_are_flagged(earlier, mark.event, self) }
  claim flags_have_their_place(earlier, mark.place, self)
  claim flags_are_kept(earlier, self)

  place = mark.place
  match mark.event {
    :meeting(date, call) => @open_meeting(Meeting { date, call }, place)
    :arrive(names) => @flags.append(take_attendance(edit @roll, :arrival, names, place))
    :leave(names) => @flags.append(take_attendance(edit @roll, :departure, names, place))
    :motion(proposal) => @move(proposal, place)
    :amend(amendment) => @motions[@open_to_motions("amend", place)].move_amendment(amendment)
    :postpone => @motions[@open_to_motions("postpone", place)].move_postponement()
    :vote(vote) => @vote(vote, place)
    :withdraw => @withdraw(place)
    :resume(label) => @resume(label, place)
    :change(change, by_label) => @follow_change(change, by_label, place)
  }
}

fn Assembly.current_meeting(self) -> Meeting {
  @meeting else panic("each file of minutes begins with a meeting")
}

fn Assembly.stamp(self, place: Place) -> Stamp { Stamp { date: @current_meeting().date, place } }

fn Assembly.open_meeting(edit self, meeting: Meeting, place: Place) {
  if @meeting is some(last) and meeting.date < last.date {
    fail place.mistake("this meeting is earlier than the one before it, on {last.date}")
  }

  if @floor is some(at) { @motions[at].leave_unfinished(@stamp(place)) }
  @floor = none
  @meeting = meeting
  @roll.empty_the_room()
}

// Returns a flag for each name that is a slip.
fn take_attendance(edit roll: Roll, passage: Passage, names: [Text], place: Place) -> List<Flag> {
  spec before = old roll
  claim identical(roll.members, before.members) and identical(roll.guests, before.guests)
  claim every person: NameKey {
    standing(roll, person) == after_passage(before, passage, names, person)
  }

  claim roll.is_uncertain
    == (before.is_uncertain or (passage is :departure and names_a_stranger(before, names)))

  claim (result.size > 0) == any at in 0..names.size { slips_at(before, passage, names, at) }
  claim every flag in result { flag.place == place and flag.concern is :slip(_, _) }

  var flags = List<Flag>()
  for at, name in names {
    invariant every person: NameKey {
      standing(roll, person) == after_passage(before, passage, names[..at], person)
    }

    invariant roll.is_uncertain
      == (before.is_uncertain or (passage is :departure and names_a_stranger(before, names[..at])))

    invariant (flags.size > 0) == any done in 0..at { slips_at(before, passage, names, done) }

    slip = match passage {
      :arrival => roll.arrive(NameKey(name))
      :departure => roll.leave(NameKey(name))
    }

    if slip is some(reason) { flags.push(Flag { place, concern: :slip(name, reason) }) }
  }

  flags
}

fn Assembly.rule_for(self, kind: Str, place: Place) -> Rule {
  @rules.get(NameKey(kind)) else fail place.mistake("the rules have no \"kind: {kind}\"")
}

fn Assembly.position_of(self, label: Str, place: Place) -> Size {
  @labels.positions.get(NameKey(label)) else fail place.mistake("there is no motion {label}")
}

fn Assembly.check_floor_is_free(self, place: Place) {
  if @pending() is some(business) {
    fail place.mistake(
      "{business.proposal.label} is still pending. Is a vote or a withdrawal missing?"
    )
  }
}

fn Assembly.on_floor(self, action: Str, place: Place) -> Size {
  @floor else fail place.mistake("there is no pending question to {action}")
}

// A motion to postpone has to be settled before anything else is moved.
fn Assembly.open_to_motions(self, action: Str, place: Place) -> Size {
  at = @on_floor(action, place)
  if @motions[at].is_postponement_pending {
    fail place.mistake("the postponement of {@motions[at].proposal.label} is still pending")
  }

  at
}

fn Assembly.move(edit self, proposal: Proposal, place: Place) {
  @check_floor_is_free(place)
  _ = @rule_for(proposal.kind, place)
  (at, stamp) = (@motions.size, @stamp(place))
  if not @labels.add(proposal.label, at) {
    fail place.mistake("there is already a motion {proposal.label}")
  }

  @motions.push(Business(proposal, stamp))
  @floor = at
}

fn Assembly.resume(edit self, label: Str, place: Place) {
  @check_floor_is_free(place)
  at = @position_of(label, place)
  status = @motions[at].status
  if status.is_final {
    fail place.mistake("{label} can't return, since it is {status.name}")
  }

  @motions[at].resume(@stamp(place))
  @floor = at
}

fn Assembly.withdraw(edit self, place: Place) {
  at = @on_floor("withdraw", place)
  @motions[at].withdraw(@stamp(place))
  if @motions[at].status is not :pending { @floor = none }
}

fn Assembly.vote(edit self, vote: Vote, place: Place) {
  at = @on_floor("vote on", place)
  subject = Subject { label: @motions[at].proposal.label, question: @motions[at].question() }
  kind = match subject.question {
    :motion => @motions[at].proposal.kind
    :amendment(_) => "amendment"
    :postponement => "postponement"
  }

  poll = Poll {
    rule: @rule_for(kind, place),
    room: Room {
      members: @roll.members.size,
      present: @roll.present.size,
      call: @current_meeting().call,
    },
    vote,
    is_attendance_uncertain: @roll.is_uncertain,
  }

  @flags.append(poll.faults().map(fault => Flag { place, concern: :count(subject, poll, fault) }))
  if @motions[at].vote(poll, @stamp(place)) is some(misfit) {
    @flags.push(Flag { place, concern: :wording(subject, misfit) })
  }

  if @motions[at].status is not :pending { @floor = none }
}

fn Assembly.check_names(self, names: [Text], place: Place) {
  claim fails == @hides_a_motion(names)

  prove every business in @motions { @labels.positions.has(NameKey(business.proposal.label)) }
  for at, name in names {
    invariant not @hides_a_motion(names[..at])

    name_rules.check_hides_no_label(name, @roll, @labels, place)
  }
}

fn Assembly.follow_change(edit self, change: Change, by_label: Text?, place: Place) {
  // These mistakes are refused even if the change wouldn't be made.
  match change {
    :admit(names) | :remove(names) => @check_names(names, place)
    :rule(kind, _, _) => _ = @rule_for(kind, place)
  }

  var as_moved: Text? = none
  if by_label is some(label) {
    business = @motions[@position_of(label, place)]
    if business.status is not :adopted {
      return @flags.push(Flag { place, concern: :not_adopted(business.proposal.label) })
    }

    as_moved = business.proposal.label
  }

  stamp = @stamp(place)
  match change {
    :admit(names) => @admit(names, as_moved, stamp)
    :remove(names) => @remove(names, as_moved, stamp)
    :rule(kind, setting, as_marked) => {
      @rules[NameKey(kind)].set(setting)
      @changes.push(ChangeEntry { stamp, by_label: as_moved, made: :rule_changed(kind, as_marked) })
    }
  }
}

fn Assembly.admit(edit self, names: [Text], by_label: Text?, stamp: Stamp) {
  spec before = old @roll
  spec first_new = old @flags.size

  for at, name in names {
    invariant every person: NameKey {
      standing(@roll, person) == after_admission(before, names[..at], person)
    }

    invariant (@flags.size > first_new) == any done in 0..at { readmits_at(before, names, done) }
    invariant adds_slips(old @flags, @flags, stamp.place)
    invariant @changes.size - old @changes.size == @roll.members.size - before.members.size

    if @roll.admit(name) is some(slip) {
      @flags.push(Flag { place: stamp.place, concern: :slip(name, slip) })
    } else {
      @changes.push(ChangeEntry { stamp, by_label, made: :admitted(name, @roll.members.size) })
    }
  }
}

fn Assembly.remove(edit self, names: [Text], by_label: Text?, stamp: Stamp) {
  spec before = old @roll
  spec first_new = old @flags.size

  if not @roll.has_member_besides(names) {
    fail stamp.place.mistake("the last member can't be removed")
  }

  for at, name in names {
    invariant every person: NameKey {
      standing(@roll, person) == after_removal(before, names[..at], person)
    }

    invariant any person, _ in @roll.members { not is_named(names, person) }
    invariant (@flags.size > first_new)
      == any done in 0..at { removes_nobody_at(before, names, done) }
    invariant adds_slips(old @flags, @flags, stamp.place)
    invariant @changes.size - old @changes.size == before.members.size - @roll.members.size

    if @roll.remove(NameKey(name)) is some(slip) {
      @flags.push(Flag { place: stamp.place, concern: :slip(name, slip) })
    } else {
      @changes.push(ChangeEntry { stamp, by_label, made: :removed(name, @roll.members.size) })
    }
  }
}
