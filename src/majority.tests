const over_half = Share { is_strict: true, numerator: 1, denominator: 2 }
const two_thirds = Share { is_strict: false, numerator: 2, denominator: 3 }
const anyone = Share { is_strict: false, numerator: 0, denominator: 1 }

pub const simple_majority = Rule {
  quorum: over_half,
  second_call_quorum: anyone,
  majority: over_half,
  base: :votes_cast,
  has_casting_vote: false,
}

const room = Room { members: 15, present: 12, call: :first }

fn tally(in_favor: Count, against: Count, abstaining: Count = 0) -> Tally {
  Tally { in_favor, against, abstaining }
}

test "a share is never rounded in a question's favor" {
  expect [over_half.fewest_of(10), over_half.fewest_of(11), over_half.fewest_of(0)] == [6, 6, 1]
  expect [two_thirds.fewest_of(9), two_thirds.fewest_of(10), two_thirds.fewest_of(11)] == [6, 7, 8]
  expect two_thirds.fewest_of(30_000_000_000_000_001) == 20_000_000_000_000_001
}

test "each base has its own bar" {
  (base, needed) =
    each((Base.votes_cast, 4), (Base.ballots, 5), (Base.members_present, 7), (Base.all_members, 8))

  expect Rule { ..simple_majority, base }.votes_needed(room, tally(4, 2, 2)) == needed
}

test "exactly two thirds is enough, and exactly half is not more than half" {
  special = Rule { ..simple_majority, majority: two_thirds, base: :members_present }
  expect special.outcome(room, tally(8, 4)) == :passed
  expect special.outcome(room, tally(7, 0)) == :failed
  expect simple_majority.outcome(room, tally(6, 6)) == :failed
  expect simple_majority.outcome(room, tally(6, 5, 1)) == :passed
}

test "nothing passes when everyone abstains" {
  expect Rule { ..simple_majority, majority: two_thirds }.outcome(room, tally(0, 0, 12)) == :failed
}

test "too many ballots void a vote, however large the numbers" {
  most = Int.max_value()
  expect simple_majority.outcome(room, each(tally(13, 0), tally(10, 2, 1), tally(most, most, most)))
    == :void
}

test "the quorum depends on the call" {
  expect simple_majority.outcome(Room { ..room, present: 8 }, tally(7, 0)) == :passed
  expect simple_majority.outcome(Room { ..room, present: 7 }, tally(7, 0)) == :void
  expect simple_majority.outcome(Room { ..room, present: 7, call: :second }, tally(7, 0)) == :passed
}

test "a second call follows a changed quorum, until it has one of its own" {
  second = Room { ..room, call: :second }
  var rule = Rule { ..simple_majority, second_call_quorum: none }
  expect rule.members_needed(second) == 8
  rule.set(:quorum(two_thirds))
  expect rule.members_needed(second) == 10
  rule.set(:second_call_quorum(two_thirds))
  rule.set(:quorum(anyone))
  expect rule.members_needed(second) == 10 and rule.members_needed(room) == 0
}

test "a casting vote counts only in a tie, and only if the rule gives one" {
  rule = Rule { ..simple_majority, has_casting_vote: true }
  expect rule.outcome(room, Tally { ..tally(6, 6), casting: :in_favor }) == :passed
  expect rule.outcome(room, Tally { ..tally(6, 6), casting: :against }) == :failed
  expect rule.outcome(room, tally(6, 6)) == :failed
  expect rule.outcome(room, Tally { ..tally(6, 5), casting: :against }) == :passed
  expect rule.outcome(room, Tally { ..tally(0, 0), casting: :in_favor }) == :failed
  expect simple_majority.outcome(room, Tally { ..tally(6, 6), casting: :in_favor }) == :failed
}

test "a casting vote doesn't carry a question that the votes against are enough to block" {
  rule = Rule {
    ..simple_majority,
    majority: two_thirds,
    base: each(Base.all),
    has_casting_vote: true,
  }

  four = Room { members: 4, present: 4, call: :first }
  expect rule.outcome(four, Tally { ..tally(2, 2), casting: :in_favor }) == :failed

  unanimous = Rule { ..rule, majority: Share { is_strict: false, numerator: 1, denominator: 1 } }
  expect unanimous.outcome(four, Tally { ..tally(1, 1), casting: :in_favor }) == :failed
}
