// A motion, and the amendments that are stacked on it while they wait for a vote.
import ./amendment { Amendment, amends, fits }
import ./wording { Misfit, Wording }

// A motion's amendments are numbered from 1 as they are moved. `parent` is the number of the one
// that this amends, or none if it amends the motion itself.
pub data Numbered { number: Int, parent: Int?, amendment: Amendment }

pub type Motion {
  pub readonly wording: Wording,
  pub readonly amendments: List<Numbered> = [],  // Each amends the one before it.
  amendments_moved: Int = 0,
}

pub fn Motion.new(take wording: Wording) -> Motion { Motion { wording } }

// Level 0 is the motion, level 1 its amendment, level 2 the amendment to that, and so on.
pub fn Motion.wording_at(self, level: Size) -> read Wording {
  require level <= @amendments.size

  if level == 0 { @wording } else { @amendments[level - 1].amendment.wording }
}

// Says that every question that is in both still reads the same.
pub spec fn reads_the_same(before: Motion, after: Motion) -> Bool {
  identical(before.wording, after.wording)
    and every at in 0..min(before.amendments.size, after.amendments.size) {
      identical(before.amendments[at], after.amendments[at])
    }
}

pub fn Motion.move_amendment(edit self, take amendment: Amendment) {
  claim reads_the_same(old self, self) and @amendments.size == (old @amendments).size + 1

  @amendments_moved += 1
  parent = @amendments.last()?.number
  @amendments.push(Numbered { number: @amendments_moved, parent, amendment })
}

// Disposes of the last amendment, which failed or was withdrawn.
pub fn Motion.drop_amendment(edit self) {
  require @amendments.size > 0
  claim reads_the_same(old self, self) and @amendments.size == (old @amendments).size - 1

  _ = @amendments.pop()
}

// Disposes of the last amendment by a vote. Returns why it didn't fit the wording beneath it, even
// if it failed, since that may mean that the minutes left something out.
pub fn Motion.settle_amendment(edit self, has_passed: Bool) -> Misfit? {
  require @amendments.size > 0
  spec beneath = (old @amendments).size - 1
  spec settled = (old @amendments)[beneath].amendment
  claim @amendments.size == beneath
  claim (result is none) == fits(settled, (old self).wording_at(beneath))
  claim if has_passed and result is none {
    amends(settled, (old self).wording_at(beneath), @wording_at(beneath))
  } else {
    reads_the_same(old self, self)
  }

  // An amendment to an amendment doesn't reach the motion.
  claim every level in 0..beneath { identical(@wording_at(level), (old self).wording_at(level)) }

  last = @amendments.pop() else panic("there is an amendment")
  level = @amendments.size
  amended = last.amendment.applied_to(@wording_at(level)) catch misfit { return misfit }
  if has_passed {
    if level == 0 { @wording = amended } else { @amendments[level - 1].amendment.wording = amended }
  }

  none
}
