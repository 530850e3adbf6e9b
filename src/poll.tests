import ./majority { simple_majority }

// Ten members, by simple majority.
fn faults_of(present: Size, tally: Tally, is_recorded_as_passed: Bool) -> List<Fault> {
  rule = Rule { ..simple_majority, has_casting_vote: true }
  room = Room { members: 10, present, call: :first }
  Poll { rule, room, vote: Vote { voting: :counted(tally), is_recorded_as_passed } }.faults()
}

test "a count is compared with the record, both ways" {
  expect faults_of(8, Tally { in_favor: 5, against: 3 }, true) == []
  expect faults_of(8, Tally { in_favor: 4, against: 4 }, false) == []
  expect faults_of(8, Tally { in_favor: 5, against: 3 }, false) == [:disagrees_with_record]
  expect faults_of(8, Tally { in_favor: 4, against: 4 }, true) == [:disagrees_with_record]
}

test "too many ballots are flagged, whatever else is true of the vote" {
  expect faults_of(8, Tally { in_favor: 1, against: 7, abstaining: 1 }, false)
    == [:too_many_ballots]
  expect faults_of(5, Tally { in_favor: 6, against: 0 }, true)
    == [:too_many_ballots, :no_quorum, :disagrees_with_record]
}

test "a casting vote is no ballot, and is flagged if there was no tie" {
  expect faults_of(8, Tally { in_favor: 4, against: 4, casting: :in_favor }, true) == []
  expect faults_of(8, Tally { in_favor: 5, against: 3, casting: :in_favor }, true)
    == [:stray_casting_vote]
}
