// Tests the count of a vote against a rule. All of the arithmetic is in whole numbers.

pub type Count = Int where it >= 0

// A share of some people, such as "more than 1/2" or "at least 2/3".
pub data Share { is_strict: Bool, numerator: Count, denominator: Count }
  where denominator > 0 and numerator <= denominator

// What a majority is a share of.
pub table Base    | phrase: Str {
  votes_cast      | "votes cast"  // Those for and against, without the abstentions.
  ballots         | "ballots"     // Those for, against and abstaining.
  members_present | "members present"
  all_members     | "all members"
}

// An assembly that failed to gather may be called again, often with a lower quorum.
pub type Call = first | second

// What the assembly asks of one kind of question.
pub data Rule {
  quorum: Share,               // of all members
  second_call_quorum: Share?,  // If none was given, a second call follows `quorum`.
  majority: Share,
  base: Base,
  has_casting_vote: Bool,
}

// One setting of a rule, with its value.
pub type RuleSetting =
  | quorum(Share)
  | second_call_quorum(Share)
  | majority(Share, Base)
  | tie(has_casting_vote: Bool)

pub data Room { members: Size, present: Size, call: Call }

pub type Side = in_favor | against

// A casting vote breaks a tie. It is no ballot, so it doesn't count toward too many ballots.
pub data Tally { in_favor: Count, against: Count, abstaining: Count = 0, casting: Side? = none }

pub type Outcome = passed | failed | void

// The claims below compare fractions by cross-multiplying, which the code never does.
pub spec fn reaches(part: Int, share: Share, whole: Int) -> Bool {
  if share.is_strict {
    part * share.denominator > whole * share.numerator
  } else {
    part * share.denominator >= whole * share.numerator
  }
}

pub spec fn is_quorate(rule: Rule, room: Room) -> Bool {
  match room.call {
    :first => reaches(room.present, rule.quorum, room.members)
    :second => reaches(room.present, rule.second_call_quorum else rule.quorum, room.members)
  }
}

pub spec fn is_overcounted(tally: Tally, present: Int) -> Bool {
  tally.in_favor + tally.against + tally.abstaining > present
}

pub spec fn has_majority(rule: Rule, room: Room, tally: Tally) -> Bool {
  whole = match rule.base {
    :votes_cast => tally.in_favor + tally.against
    :ballots => tally.in_favor + tally.against + tally.abstaining
    :members_present => room.present
    :all_members => room.members
  }

  if tally.in_favor == 0 { return false }
  if rule.has_casting_vote and tally.in_favor == tally.against and tally.casting is some(side) {
    ayes = tally.in_favor + 1
    return side is :in_favor
      and reaches(ayes, rule.majority, whole)
      and reaches(ayes, rule.majority, ayes + tally.against)
  }

  reaches(tally.in_favor, rule.majority, whole)
}

pub spec fn passes(rule: Rule, room: Room, tally: Tally) -> Bool {
  not is_overcounted(tally, room.present)
    and is_quorate(rule, room)
    and has_majority(rule, room, tally)
}

// Says that there is a casting vote, though the rule gives none or there was no tie to break.
pub spec fn has_stray_casting_vote(rule: Rule, tally: Tally) -> Bool {
  tally.casting is not none
    and (not rule.has_casting_vote or tally.in_favor != tally.against or tally.against == 0)
}

// What a share is taken of: at most a Size of people, and a casting vote.
pub type Whole = Int where 0 <= it <= (1 << 56) + 1

// Returns the fewest people, out of `whole`, who make up this share.
pub fn Share.fewest_of(self, whole: Whole) -> Int {
  claim every part: Int { (part >= result) == reaches(part, self, whole) }

  scaled = i128(whole) * @numerator
  rounded_down = Int(scaled / @denominator)
  is_exact = scaled % @denominator == 0
  if is_exact and not @is_strict { rounded_down } else { rounded_down + 1 }
}

pub fn Tally.ballots(self) -> i128 { i128(@in_favor) + @against + @abstaining }

pub fn Rule.set(edit self, setting: RuleSetting) {
  match setting {
    :quorum(share) => @quorum = share
    :second_call_quorum(share) => @second_call_quorum = share
    :majority(share, base) => {
      @majority = share
      @base = base
    }
    :tie(has_casting_vote) => @has_casting_vote = has_casting_vote
  }
}

pub fn Rule.members_needed(self, room: Room) -> Int {
  share = match room.call {
    :first => @quorum
    :second => @second_call_quorum else @quorum
  }

  share.fewest_of(room.members)
}

// Returns the votes in favor that would pass the question. It always takes at least one, even
// though "at least 2/3" of no votes is none.
pub fn Rule.votes_needed(self, room: Room, tally: Tally) -> Int {
  require tally.ballots() <= room.present

  var whole: Whole = match @base {
    :votes_cast => tally.in_favor + tally.against
    :ballots => tally.in_favor + tally.against + tally.abstaining
    :members_present => room.present
    :all_members => room.members
  }

  // A casting vote is one more vote cast, and no share is taken of fewer than those.
  if @casting_side(tally) is not none { whole = max(whole, tally.in_favor + tally.against + 1) }
  max(@majority.fewest_of(whole), 1)
}

// Returns the side that has the casting vote, or none if there is none that counts.
pub fn Rule.casting_side(self, tally: Tally) -> Side? {
  is_tie = tally.in_favor == tally.against and tally.in_favor > 0
  if @has_casting_vote and is_tie { tally.casting } else { none }
}

pub fn Rule.outcome(self, room: Room, tally: Tally) -> Outcome {
  claim (result is :passed) == passes(self, room, tally)
  claim (result is :void) == (is_overcounted(tally, room.present) or not is_quorate(self, room))

  // Nothing passes that nobody voted for, or on more votes than there were members to cast them.
  claim if result is :passed { 1 <= tally.in_favor <= room.present - tally.against }

  // If the rule asks for half or more, the smaller side never wins.
  claim if result is :passed
      and 2 * @majority.numerator >= @majority.denominator
      and room.present <= room.members {
    tally.in_favor >= tally.against
  }

  // Whatever the base, those against can't be overruled: the side that wins has the rule's share of
  // the votes on the two sides, even when one of them is a casting vote.
  claim if result is :passed {
    is_tie_broken = tally.in_favor == tally.against and tally.casting == :in_favor
    ayes = tally.in_favor + if is_tie_broken { 1 } else { 0 }
    if room.present <= room.members { reaches(ayes, @majority, ayes + tally.against) }
  }

  if tally.ballots() > room.present or room.present < @members_needed(room) { return :void }

  var support = tally.in_favor
  if @casting_side(tally) is some(side) {
    if side is :against { return :failed }
    support += 1
  }

  if support >= @votes_needed(room, tally) { :passed } else { :failed }
}
