// A vote as it was taken, and what is wrong with it.
import ./majority {
  Outcome, Room, Rule, Tally, has_stray_casting_vote, is_overcounted, is_quorate, passes,
}

pub type Voting = counted(Tally) | unanimous

// A vote as the minutes mark it.
pub data Vote { voting: Voting, is_recorded_as_passed: Bool }

// A vote, with the rule and the room that it is tested against.
pub data Poll { rule: Rule, room: Room, vote: Vote, is_attendance_uncertain: Bool = false }

pub type Fault =
  | uncertain_attendance
  | too_many_ballots
  | no_quorum
  | stray_casting_vote
  | disagrees_with_record

// In a unanimous vote, every member present is on the side of the recorded outcome.
pub fn Poll.tally(self) -> Tally {
  match @vote.voting {
    :counted(tally) => tally
    :unanimous if @vote.is_recorded_as_passed => Tally { in_favor: @room.present, against: 0 }
    :unanimous => Tally { in_favor: 0, against: @room.present }
  }
}

pub fn Poll.outcome(self) -> Outcome { @rule.outcome(@room, @tally()) }

// Each fault is tested by itself, so that one never hides another.
pub fn Poll.faults(self) -> List<Fault> {
  claim result.has(:uncertain_attendance) == @is_attendance_uncertain
  claim result.has(:too_many_ballots) == is_overcounted(@tally(), @room.present)
  claim result.has(:no_quorum) == not is_quorate(@rule, @room)
  claim result.has(:stray_casting_vote) == has_stray_casting_vote(@rule, @tally())
  claim result.has(:disagrees_with_record)
    == (@vote.is_recorded_as_passed != passes(@rule, @room, @tally()))

  tally = @tally()
  var faults = List<Fault>()
  if @is_attendance_uncertain { faults.push(:uncertain_attendance) }
  if tally.ballots() > @room.present { faults.push(:too_many_ballots) }
  if @room.present < @rule.members_needed(@room) { faults.push(:no_quorum) }
  if tally.casting is not none and @rule.casting_side(tally) is none {
    faults.push(:stray_casting_vote)
  }

  if @vote.is_recorded_as_passed != (@outcome() is :passed) { faults.push(:disagrees_with_record) }
  faults
}
