import ./majority { Room, Tally, simple_majority }
import ./poll { Vote }
import ./wording { Wording }

fn stamp() -> Stamp {
  Stamp { date: Date { year: 2027, month: 1, day: 10 }, place: Place { file: "acta", line: 1 } }
}

fn fee() -> Business {
  Business(Proposal { label: "M1", kind: "ordinary", wording: Wording("Pagar $500.") }, stamp())
}

fn Business.move_discount(edit self) {
  @move_amendment(Amendment { operation: :replace(Wording("500")), wording: Wording("300") })
}

// Nine members are present, and three vote against.
fn Business.count(edit self, in_favor: u8, is_recorded_as_passed: Bool) {
  room = Room { members: 9, present: 9, call: :first }
  vote = Vote { voting: :counted(Tally { in_favor, against: 3 }), is_recorded_as_passed }
  _ = @vote(Poll { rule: simple_majority, room, vote }, stamp())
}

test "the count decides a motion, whatever was recorded" (recorded: Bool) {
  (in_favor, status) = each((u8(4), Status.adopted), (u8(3), Status.rejected), (u8(7), Status.void))
  var business = fee()
  business.count(in_favor, recorded)
  expect business.status == status
}

test "the count decides an amendment, whatever was recorded" (recorded: Bool) {
  (in_favor, text) = each((u8(4), "Pagar $300."), (u8(3), "Pagar $500."), (u8(7), "Pagar $500."))
  var business = fee()
  business.move_discount()
  business.count(in_favor, recorded)
  expect business.motion.wording.text() == text
  expect business.status == :pending and business.question() == :motion
}

test "the record decides a postponement" (in_favor: u8, recorded: Bool) {
  var business = fee()
  business.move_postponement()
  business.count(in_favor, recorded)
  expect business.status == if recorded { :postponed } else { :pending }
}

test "a motion returns with its amendment still pending" (was_postponed: Bool) {
  var business = fee()
  business.move_discount()
  business.move_postponement()
  if was_postponed { business.count(4, true) } else { business.leave_unfinished(stamp()) }
  business.resume(stamp())
  business.count(4, true)
  expect business.motion.wording.text() == "Pagar $300." and business.status == :pending
}

test "a withdrawal takes away just the pending question" {
  var business = fee()
  business.move_discount()
  business.move_postponement()
  business.withdraw(stamp())
  expect business.question() is :amendment(_)
  business.withdraw(stamp())
  expect business.question() == :motion and business.motion.wording.text() == "Pagar $500."
  business.withdraw(stamp())
  expect business.status == :withdrawn
}
