// A vote as it was taken, and what is wrong with it.
import ./majority {
  Outcome, Room, Rule, Tally, has_stray_casting_vote, is_overcounted, is_quorate, passes,
}

pub data Poll {
  rule: Rule,
  room: Room,
  tally: Tally,
  is_recorded_as_passed: Bool,
  is_attendance_uncertain: Bool = false,
  is_unanimous: Bool = false,  // Nobody took a count, and the tally comes from the attendance.
}

pub type Fault =
  | uncertain_attendance
  | too_many_ballots
  | no_quorum
  | stray_casting_vote
  | disagrees_with_record

pub fn Poll.outcome(self) -> Outcome { @rule.outcome(@room, @tally) }

// Each fault is tested by itself, so that one never hides another.
pub fn Poll.faults(self) -> List<Fault> {
  claim result.has(:uncertain_attendance) == @is_attendance_uncertain
  claim result.has(:too_many_ballots) == is_overcounted(@tally, @room.present)
  claim result.has(:no_quorum) == not is_quorate(@rule, @room)
  claim result.has(:stray_casting_vote) == has_stray_casting_vote(@rule, @tally)
  claim result.has(:disagrees_with_record)
    == (@is_recorded_as_passed != passes(@rule, @room, @tally))

  var faults = List<Fault>()
  if @is_attendance_uncertain { faults.push(:uncertain_attendance) }
  if @tally.ballots() > @room.present { faults.push(:too_many_ballots) }
  if @room.present < @rule.members_needed(@room) { faults.push(:no_quorum) }
  if @tally.casting is not none and @rule.casting_side(@tally) is none {
    faults.push(:stray_casting_vote)
  }

  if @is_recorded_as_passed != (@outcome() is :passed) { faults.push(:disagrees_with_record) }
  faults
}
