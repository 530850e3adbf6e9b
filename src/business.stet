// One motion's way through the assembly, from being moved to being decided.
import time { Date }
import ./amendment { Amendment }
import ./majority { passes }
import ./marks { Proposal }
import ./motion { Motion, Numbered, reads_the_same }
import ./place { Place }
import ./poll { Poll }
import ./wording { Misfit }

pub table Status | is_final: Bool {
  pending        | false
  postponed      | false
  unfinished     | false  // Its meeting ended while it was pending.
  adopted        | true
  rejected       | true
  void           | true
  withdrawn      | true
}

pub type Question = motion | amendment(Numbered) | postponement

pub type Step =
  | moved
  | voted(Question, Poll, Misfit?)
  | withdrawn(Question)
  | left_unfinished
  | resumed

pub data Stamp { date: Date, place: Place }
pub data Entry { stamp: Stamp, step: Step }

pub type Business {
  pub readonly proposal: Proposal,  // as it was moved
  pub readonly moved_at: Place,
  pub readonly motion: Motion,  // as it stands
  pub readonly status: Status = :pending,
  pub readonly is_postponement_pending: Bool = false,
  pub readonly history: List<Entry>,
}
  // A motion to postpone never outlasts the discussion that it was moved in.
  claim if @is_postponement_pending { @status is :pending }

pub fn Business.new(take proposal: Proposal, stamp: Stamp) -> Business {
  Business {
    motion: Motion(proposal.wording),
    proposal,
    moved_at: stamp.place,
    history: [Entry { stamp, step: :moved }],
  }
}

// Returns the question that the next vote would decide.
pub fn Business.question(self) -> Question {
  claim match result {
    :postponement => @is_postponement_pending
    :amendment(top) =>
      not @is_postponement_pending and identical(@motion.amendments.last(), some(top))
    :motion => not @is_postponement_pending and @motion.amendments.is_empty()
  }

  if @is_postponement_pending { return :postponement }
  if @motion.amendments.last() is some(last) { :amendment(last) } else { :motion }
}

pub fn Business.move_amendment(edit self, take amendment: Amendment) {
  require not @is_postponement_pending

  @motion.move_amendment(amendment)
}

pub fn Business.move_postponement(edit self) {
  require @status is :pending

  @is_postponement_pending = true
}

// If the vote was on an amendment that doesn't fit the wording beneath it, this returns why.
pub fn Business.vote(edit self, poll: Poll, stamp: Stamp) -> Misfit? {
  require @status is :pending
  spec has_passed = passes(poll.rule, poll.room, poll.tally())
  spec is_on_motion = not old @is_postponement_pending and (old @motion).amendments.size == 0
  claim (@status is :adopted) == (is_on_motion and has_passed)
  claim if not has_passed { reads_the_same(old @motion, @motion) }
  claim if is_on_motion or old @is_postponement_pending { identical(@motion, old @motion) }

  question = @question()
  var misfit: Misfit? = none
  match question {
    :motion => @status = match poll.outcome() {
      :passed => :adopted
      :failed => :rejected
      :void => :void
    }
    :amendment(_) => misfit = @motion.settle_amendment(poll.outcome() is :passed)

    // The minutes go on as the meeting did, so here alone the record counts, and not the tally.
    :postponement => {
      @is_postponement_pending = false
      if poll.vote.is_recorded_as_passed { @status = :postponed }
    }
  }

  @history.push(Entry { stamp, step: :voted(question, poll, misfit) })
  misfit
}

pub fn Business.withdraw(edit self, stamp: Stamp) {
  question = @question()
  match question {
    :motion => @status = :withdrawn
    :amendment(_) => @motion.drop_amendment()
    :postponement => @is_postponement_pending = false
  }

  @history.push(Entry { stamp, step: :withdrawn(question) })
}

// The amendments stay pending, but a motion to postpone lapses with its meeting.
pub fn Business.leave_unfinished(edit self, stamp: Stamp) {
  @status = :unfinished
  @is_postponement_pending = false
  @history.push(Entry { stamp, step: :left_unfinished })
}

pub fn Business.resume(edit self, stamp: Stamp) {
  require not @status.is_final
  claim @status is :pending and identical(@motion, old @motion)

  @status = :pending
  @history.push(Entry { stamp, step: :resumed })
}
