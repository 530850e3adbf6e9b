fn ana_and_a_guest() -> Roll {
  var roll = Roll()
  _ = roll.admit("Ana Pérez")
  roll.add_guest(NameKey("Lic. Soto"))
  roll
}

test "a member counts once, however the name is typed" {
  var roll = ana_and_a_guest()
  expect roll.arrive(NameKey("ANA\n  PE\u{301}REZ")) is none
  expect roll.arrive(NameKey("Ana Pérez")) == :already_present
  expect roll.present.size == 1
  expect roll.leave(NameKey("ana pérez")) is none
  expect roll.leave(NameKey("Ana Pérez")) == :not_present
  expect roll.present.size == 0
}

test "guests and strangers are never counted" {
  var roll = ana_and_a_guest()
  expect roll.arrive(NameKey("Lic. Soto")) is none
  expect roll.arrive(NameKey("Ana Perez")) == :not_on_roll
  expect roll.present.size == 0
  expect roll.leave(NameKey("Lic. Soto")) is none
  expect roll.leave(NameKey("Beto")) == :not_on_roll
}

test "an admitted guest is present at once, if they are in the room" {
  var roll = ana_and_a_guest()
  _ = roll.arrive(NameKey("Lic. Soto"))
  expect roll.admit("lic. soto") is none
  expect roll.present.size == 1 and roll.guests.is_empty()
  expect roll.arrive(NameKey("Lic. Soto")) == :already_present
  expect roll.names_in_order() == ["Ana Pérez", "lic. soto"]
}

test "a guest who left, or who came to an earlier meeting, has to arrive again" (has_left: Bool) {
  var roll = ana_and_a_guest()
  for _ in 0..2 { _ = roll.arrive(NameKey("Lic. Soto")) }
  if has_left { _ = roll.leave(NameKey("Lic. Soto")) } else { roll.empty_the_room() }
  expect roll.admit("Lic. Soto") is none and roll.present.size == 0
  expect roll.arrive(NameKey("Lic. Soto")) is none and roll.present.size == 1
}

test "a stranger who is admitted has to arrive afterwards" {
  var roll = ana_and_a_guest()
  _ = roll.arrive(NameKey("Beto"))
  expect roll.admit("Beto") is none and roll.present.size == 0
  expect roll.arrive(NameKey("Beto")) is none and roll.present.size == 1
}

test "admitting a member changes nothing" {
  var roll = ana_and_a_guest()
  expect roll.admit("ANA PÉREZ") == :already_member
  expect roll == ana_and_a_guest()
}

test "a former member may leave, but isn't counted until admitted and back" {
  name = each("Ana Pérez", "Lic. Soto")
  var roll = ana_and_a_guest()
  _ = roll.arrive(NameKey(name))
  _ = roll.admit(name)
  expect roll.remove(NameKey(name)) is none and roll.present.size == 0
  expect roll.remove(NameKey(name)) == :not_member
  for _ in 0..2 {
    expect roll.leave(NameKey(name)) is none and not roll.is_uncertain
  }

  expect roll.arrive(NameKey(name)) == :no_longer_member
  expect roll.admit(name) is none and roll.present.size == 0
  expect roll.leave(NameKey(name)) == :not_present
  expect roll.arrive(NameKey(name)) is none and roll.present.size == 1
}

test "removing a guest or a stranger changes nothing" {
  var roll = ana_and_a_guest()
  expect roll.remove(NameKey(each("Lic. Soto", "Beto"))) == :not_member
  expect roll == ana_and_a_guest()
}
