fn ana_and_a_guest() -> Roll {
  var roll = Roll()
  roll.add_member(NameKey("Ana Pérez"))
  roll.add_guest(NameKey("Lic. Soto"))
  roll
}

test "a member counts once, however the name is typed" {
  var roll = ana_and_a_guest()
  expect roll.arrive(NameKey("ANA\n  PE\u{301}REZ")) is none
  expect roll.arrive(NameKey("Ana Pérez")) == :already_present
  expect roll.present.size == 1
  expect roll.leave(NameKey("ana pérez")) is none
  expect roll.leave(NameKey("Ana Pérez")) == :not_present
  expect roll.present.size == 0
}

test "names that differ in more than case or the width of a space are different people" {
  expect NameKey("Ana María") != NameKey(each("Anamaría", "Ana Maria", "María Ana", "Ana"))
  expect NameKey("Peña") != NameKey("Pena")
}

test "guests and strangers are never counted" {
  var roll = ana_and_a_guest()
  expect roll.arrive(NameKey("Lic. Soto")) is none
  expect roll.arrive(NameKey("Ana Perez")) == :not_on_roll
  expect roll.present.size == 0
  expect roll.leave(NameKey("Lic. Soto")) is none
  expect roll.leave(NameKey("Beto")) == :not_on_roll
}
