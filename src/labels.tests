test "labels with the same words are both kept, and a name is said to have the later" {
  var labels = Labels()
  expect labels.add("A-1", 0) and labels.add("A - 1", 1) and not labels.add("a-1", 2)
  expect labels.positions.get(NameKey("a-1")) == 0 and labels.positions.get(NameKey("a  - 1")) == 1
  expect labels.find_in(NameKey("Rosa (a-1)")) == "A - 1"
  expect labels.find_in(NameKey("Rosa (a 1)")) is none
}
