fn swap_words(struck: Str, inserted: Str) -> Amendment {
  Amendment { operation: :replace(Wording(struck)), wording: Wording(inserted) }
}

test "an amendment to an amendment reaches the motion only if both pass" {
  (inner_passes, outer_passes, expected) = each(
    (true, true, "Pagar $400 al mes."),
    (false, true, "Pagar $300 al mes."),
    (true, false, "Pagar $500 al año."),
    (false, false, "Pagar $500 al año."),
  )

  var motion = Motion(Wording("Pagar $500 al año."))
  motion.move_amendment(swap_words("500 al año", "300 al mes"))
  motion.move_amendment(swap_words("300", "400"))
  expect motion.amendments.map(pending => (pending.number, pending.parent)) == [(1, none), (2, 1)]
  expect motion.settle_amendment(inner_passes) is none
  expect motion.wording.text() == "Pagar $500 al año."
  expect motion.settle_amendment(outer_passes) is none
  expect motion.wording.text() == expected
}

test "amending a plain strike changes what is struck" {
  var motion = Motion(Wording("Sembrar maíz, frijol y chile."))
  motion.move_amendment(Amendment { operation: :strike, wording: Wording(", frijol y chile") })
  motion.move_amendment(Amendment { operation: :strike, wording: Wording("y chile") })
  expect motion.settle_amendment(true) is none
  expect motion.settle_amendment(true) is none
  expect motion.wording.text() == "Sembrar maíz y chile."
}

test "an amendment that doesn't fit is reported, and changes nothing" (has_passed: Bool) {
  var motion = Motion(Wording("Pagar $500."))
  motion.move_amendment(swap_words("50", "60"))
  expect motion.settle_amendment(has_passed) == :missing
  expect motion.wording.text() == "Pagar $500." and motion.amendments.is_empty()
}
