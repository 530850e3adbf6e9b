// Writes random minutes, and works out by a plain model what the register has to say of them. The
// model uses nothing of the program's. Its words are single letters, so that phrases often repeat.
import sim
import ./assembly { Assembly }
import ./bylaws
import ./marks
import ./register

const rules = """
  member: 0
  member: 1
  member: 2
  member: 3
  member: 4
  kind: ordinary
  quorum: more than 1/2
  majority: more than 1/2 of votes cast
  kind: land
  quorum: at least 3/4
  majority: at least 2/3 of members present
  kind: amendment
  quorum: none
  majority: at least 1/2 of ballots
  kind: postponement
  quorum: none
  majority: more than 1/5 of all members
  """

// A question's own letters, and for an amendment, what it does and the letters that it names.
data Layer { verb: Text, own: Text, named: Text = "" }

data Item { kind: Text, status: Text, layers: List<Layer>, is_postponing: Bool = false }

data Model {
  minutes: List<Text> = ["[meeting: 2027-01-10] [arrive: 0, 1, 2, 3, 4]"],
  present: List<Int> = [0, 1, 2, 3, 4],
  items: List<Item> = [],
  flagged_lines: List<Int> = [],
}

fn pick(choices: [Str]) -> Text { choices[Sim.below(choices.size)] }

fn letters(most: Int) -> Text {
  var text = ""
  for _ in 0..=Sim.below(most) { text.add(pick(["a", "b", "c", "d"])) }
  text
}

fn spelled(letters: Str) -> Text { letters.char_list().map(c => "{c}").join(" ") }

fn amended(beneath: Str, layer: Layer) -> Text? {
  if layer.verb == "add" { return "{beneath}{layer.own}" }
  if layer.verb == "substitute" { return layer.own }
  named = if layer.verb == "strike" { layer.own } else { layer.named }
  var places = 0
  for at in 0..beneath.size {
    if beneath.bytes[at..].starts_with(named) { places += 1 }
  }

  if places != 1 or named.is_empty() { return none }
  match layer.verb {
    "strike" => beneath.replace(named, "")
    "replace" => beneath.replace(named, layer.own)
    "after" => beneath.replace(named, "{named}{layer.own}")
    else => beneath.replace(named, "{layer.own}{named}")
  }
}

fn Model.flag(edit self) { @flagged_lines.push(@minutes.size) }

fn Model.come_or_go(edit self) {
  person = Sim.below(6)  // The last is a stranger.
  if @present.find(person) is some(at) {
    @minutes.push("[leave: {person}]")
    _ = @present.remove(at)
  } else {
    @minutes.push("[arrive: {person}]")
    if person < 5 { @present.push(person) } else { @flag() }
  }
}

fn Model.meet_again(edit self) {
  @minutes.push("[meeting: 2027-01-10] [arrive: 0, 1, 2, 3]")
  @present = [0, 1, 2, 3]
  for edit item in @items {
    if item.status == "pending" { item.status = "unfinished" }
    item.is_postponing = false
  }
}

fn Model.take_up_business(edit self) {
  waiting = @items.find_where(item => item.status is "postponed" | "unfinished")
  if waiting is some(at) and Sim.below(2) == 0 {
    @minutes.push("[resume: M{at}]")
    @items[at].status = "pending"
  } else {
    kind = pick(["ordinary", "land"])
    own = letters(5)
    @minutes.push("[motion: M{@items.size}, {kind}, «{spelled(own)}»]")
    @items.push(Item { kind, status: "pending", layers: [Layer { verb: "move", own }] })
  }
}

fn Model.amend(edit self, at: Size) {
  verb = pick(["strike", "replace", "after", "before", "add", "substitute"])
  layer = Layer { verb, own: letters(3), named: letters(2) }
  (own, named) = ("«{spelled(layer.own)}»", "«{spelled(layer.named)}»")
  @minutes.push(match verb {
    "replace" => "[amend: strike {named} insert {own}]"
    "after" | "before" => "[amend: insert {own} {verb} {named}]"
    else => "[amend: {verb} {own}]"
  })

  @items[at].layers.push(layer)
}

fn Model.withdraw(edit self, at: Size) {
  @minutes.push("[withdraw]")
  edit item = @items[at]
  if item.is_postponing {
    item.is_postponing = false
  } else if item.layers.size > 1 {
    _ = item.layers.pop()
  } else {
    item.status = "withdrawn"
  }
}

fn Model.vote(edit self, at: Size) {
  (yes, no, blank) = (Sim.below(5), Sim.below(3), Sim.below(2))
  recorded = pick(["passed", "failed"])
  @minutes.push("[vote: {yes} for, {no} against, {blank} abstaining, {recorded}]")

  var item = copy @items[at]
  here = @present.size
  (is_quorate, is_enough) = if item.is_postponing {
    (true, yes >= 2)
  } else if item.layers.size > 1 {
    (true, yes >= no + blank)
  } else if item.kind == "land" {
    (here >= 4, 3 * yes >= 2 * here)
  } else {
    (here >= 3, yes > no)
  }

  is_valid = is_quorate and yes + no + blank <= here
  has_passed = is_valid and is_enough and yes > 0
  if yes + no + blank > here { @flag() }
  if not is_quorate { @flag() }
  if has_passed != (recorded == "passed") { @flag() }

  if item.is_postponing {
    item.is_postponing = false
    if recorded == "passed" { item.status = "postponed" }
  } else if item.layers.size > 1 {
    layer = item.layers.pop() else panic("there are two layers")
    edit beneath = item.layers[item.layers.size - 1]
    match amended(beneath.own, layer) {
      some(text) => if has_passed { beneath.own = text }
      none => @flag()
    }
  } else {
    item.status = if has_passed { "adopted" } else if is_valid { "rejected" } else { "void" }
  }

  @items[at] = item
}

fn Model.step(edit self) {
  choice = Sim.below(20)
  if choice == 19 { return @meet_again() }
  if choice >= 16 { return @come_or_go() }
  at = @items.find_where(item => item.status == "pending") else return @take_up_business()
  if choice == 15 { return @withdraw(at) }
  if choice < 8 or @items[at].is_postponing { return @vote(at) }
  if choice < 14 { return @amend(at) }
  @minutes.push("[postpone]")
  @items[at].is_postponing = true
}

fn register_of(minutes: Str) -> Text {
  var assembly = Assembly(bylaws.parse("rules", rules))
  for mark in marks.parse("acta", minutes) { assembly.follow(mark) }
  register.write(assembly)
}

test "the register agrees with a plain model" (steps: u8) {
  var model = Model {}
  for _ in 0..steps { model.step() }

  text = register_of(model.minutes.join("\n"))
  lines = text.lines()
  headings = lines.filter(line => line.starts_with("M")).map(line => copy line.cut_text(" on ").0)
  wordings = lines.filter_map(line => line.strip_prefix("  Wording:  "))
  expect headings.size == model.items.size and wordings.size == model.items.size
  for at, item in model.items {
    expect headings[at] == "M{at} ({item.kind}): {item.status.upper_ascii()}"
    expect wordings[at] == "“{spelled(item.layers[0].own)}”"
  }

  expect lines.filter_map(line => line.strip_prefix("acta:")?.cut(':').0.to_int())
    == model.flagged_lines
}

const example_rules: Str = embed "../example/rules.txt"
const example_minutes: Str = embed "../example/enero.txt"

fn damaged(text: Str, position: u16, replacement: Char?) -> Text {
  var chars = text.char_list()
  at = Int(position) % chars.size
  if replacement is some(c) { chars[at] = c } else { _ = chars.remove(at) }
  chars.map(c => "{c}").join("")
}

test "a damaged file gives a register or a mistake, and never a crash" (
  position: u16,
  replacement: Char?,
  is_in_rules: Bool,
) {
  rules_text = if is_in_rules {
    damaged(example_rules, position, replacement)
  } else {
    copy example_rules
  }

  minutes = if is_in_rules {
    copy example_minutes
  } else {
    damaged(example_minutes, position, replacement)
  }

  {
    var assembly = Assembly(bylaws.parse("rules", rules_text))
    for mark in marks.parse("acta", minutes) { assembly.follow(mark) }
    expect register.write(assembly).starts_with("REGISTER")
  } catch mistake {
    expect mistake.place.line >= 1
  }
}
