// A motion, and the amendments that are stacked on it while they wait for a vote.
import ./amendment { Amendment, amends, fits }
import ./wording { Misfit, Wording }

// A motion's amendments are numbered from 1 as they are moved. `parent` is the number of the one
// that this amends, or none if it amends the motion itself.
pub data Numbered { number: Int, parent: Int?, amendment: Amendment }

pub type Motion {
  pub readonly wording: Wording,
  pub readonly amendments: List<Numbered> = [],  // Each amends the one before it.
  amendments_moved: Int = 0,
}

pub fn Motion.new(take wording: Wording) -> Motion { Motion { wording } }

// Level 0 is the motion, level 1 its amendment, level 2 the amendment to that, and so on.
pub fn Motion.wording_at(self, level: Size) -> read Wording {
  require level <= @amendments.size

  if level == 0 { @wording } else { @amendments[level - 1].amendment.wording }
}

// Says that every question that is in both still reads the same. It doesn't say which are in both.
pub spec fn reads_the_same(before: Motion, after: Motion) -> Bool {
  identical(before.wording, after.wording)
    and every at in 0..min(before.amendments.size, after.amendments.size) {
      identical(before.amendments[at], after.amendments[at])
    }
}

// Says that this amendment is now on top, and that all beneath it is as it was.
pub spec fn stacks(amendment: Amendment, before: Motion, after: Motion) -> Bool {
  reads_the_same(before, after)
    and after.amendments.size == before.amendments.size + 1
    and identical(after.amendments[before.amendments.size].amendment, amendment)
}

// Says that the top amendment is gone, and that all beneath it is as it was.
pub spec fn drops_last(before: Motion, after: Motion) -> Bool {
  reads_the_same(before, after) and after.amendments.size == before.amendments.size - 1
}

// Says that the top amendment is gone, and has changed the words directly beneath it and no more.
pub spec fn applies_last(before: Motion, after: Motion) -> Bool {
  last = before.amendments.last() else return false
  level = before.amendments.size - 1
  after.amendments.size == level
    and amends(last.amendment, before.wording_at(level), after.wording_at(level))
    and (every lower in 0..level { identical(after.wording_at(lower), before.wording_at(lower)) })
    and every at, kept in after.amendments {
      was = before.amendments[at]
      kept.number == was.number
        and kept.parent == was.parent
        and identical(kept.amendment.operation, was.amendment.operation)
    }
}

// Says that the top amendment names words that aren't in exactly one place beneath it.
pub spec fn Motion.is_last_misfit(self) -> Bool {
  last = @amendments.last() else return false
  not fits(last.amendment, @wording_at(@amendments.size - 1))
}

pub fn Motion.move_amendment(edit self, take amendment: Amendment) {
  claim stacks(old amendment, old self, self)

  @amendments_moved += 1
  parent = @amendments.last()?.number
  @amendments.push(Numbered { number: @amendments_moved, parent, amendment })
}

// Disposes of the last amendment, which failed or was withdrawn.
pub fn Motion.drop_amendment(edit self) {
  require @amendments.size > 0
  claim drops_last(old self, self)

  _ = @amendments.pop()
}

// Disposes of the last amendment by a vote. Returns why it didn't fit the wording beneath it, even
// if it failed, since that may mean that the minutes left something out.
pub fn Motion.settle_amendment(edit self, has_passed: Bool) -> Misfit? {
  require @amendments.size > 0
  claim (result is not none) == (old self).is_last_misfit()
  claim if has_passed and result is none {
    applies_last(old self, self)
  } else {
    drops_last(old self, self)
  }

  last = @amendments.pop() else panic("there is an amendment")
  level = @amendments.size
  amended = last.amendment.applied_to(@wording_at(level)) catch misfit { return misfit }
  if has_passed {
    if level == 0 { @wording = amended } else { @amendments[level - 1].amendment.wording = amended }
  }

  none
}
