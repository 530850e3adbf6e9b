test "names that differ in more than case or the width of a space are different people" {
  expect NameKey("Ana María") != NameKey(each("Anamaría", "Ana Maria", "María Ana", "Ana"))
  expect NameKey("Peña") != NameKey("Pena")
}
