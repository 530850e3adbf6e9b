// Writes random minutes, and works out by a plain model what the register has to say of them. The
// model uses nothing of the program's. It keeps each word or punctuation mark as one letter, and
// has few of them, so that phrases often repeat.
import sim
import ./assembly { Assembly }
import ./bylaws
import ./marks
import ./register

const rules = """
  member: p0
  member: p1
  member: p2
  member: p3
  member: p4
  guest: p5
  kind: ordinary
  quorum: more than 1/2
  second call quorum: none
  majority: more than 1/2 of votes cast
  tie: casting vote
  kind: land
  quorum: at least 3/4
  second call quorum: at least 2/5
  majority: at least 2/3 of members present
  kind: amendment
  quorum: at least 2/5
  majority: at least 1/2 of ballots
  tie: casting vote
  kind: postponement
  quorum: none
  majority: more than 1/5 of all members
  """

// At first, those before the guest are the members, and the one after is a stranger.
const guest = 5

type Standing = member | guest | former | stranger

type Kind = ordinary | land | amendment | postponement

// A rule, in the words of the rules file.
data Terms { quorum: Text, second_quorum: Text?, share: Text, base: Text, tie: Text }

fn first_terms() -> Map<Kind, Terms> {
  rows: List<(Kind, Str, Str?, Str, Str, Str)> = [
    (:ordinary, "more than 1/2", "none", "more than 1/2", "votes cast", "casting vote"),
    (:land, "at least 3/4", "at least 2/5", "at least 2/3", "members present", "none"),
    (:amendment, "at least 2/5", none, "at least 1/2", "ballots", "casting vote"),
    (:postponement, "none", none, "more than 1/5", "all members", "none"),
  ]

  Map.of(
    rows,
    ((kind, quorum, second_quorum, share, base, tie)) => (
      kind,
      Terms { quorum, second_quorum, share, base, tie },
    ),
  )
}

const shares: List<Text> = [
  "more than 1/5", "at least 2/5", "at least 1/2", "more than 1/2", "at least 2/3", "at least 3/4",
]

// Counts up to the fewest people who are enough.
fn fewest(share: Str, whole: Int) -> Int {
  var part = 0
  loop {
    is_enough = match share {
      "none" => true
      "more than 1/5" => 5 * part > whole
      "at least 2/5" => 5 * part >= 2 * whole
      "at least 1/2" => 2 * part >= whole
      "more than 1/2" => 2 * part > whole
      "at least 2/3" => 3 * part >= 2 * whole
      "at least 3/4" => 4 * part >= 3 * whole
      else => panic("the model has no such share")
    }

    if is_enough { return part }
    part += 1
  }
}

data Ballots { yes: Int, no: Int, blank: Int, casting: Text?, unanimously: Text? = none }

// A question's own letters, and for an amendment, what it does and the letters that it names.
data Layer { verb: Text, own: Text, named: Text = "", number: Int = 0 }

data Item {
  kind: Kind,
  as_moved: Text,
  line_moved: Int,
  layers: List<Layer>,
  status: Text = "pending",
  is_postponing: Bool = false,
  amendments_moved: Int = 0,
  is_in_doubt: Bool = false,
  history: List<Text> = [],
}

data Model {
  minutes: List<Text> = ["[meeting: 2027-01-10] [arrive: p0, p1, p2, p3, p4]"],
  year: Int = 2027,
  is_second_call: Bool = false,
  terms: Map<Kind, Terms> = first_terms(),
  standings: List<Standing> = [:member, :member, :member, :member, :member, :guest, :stranger],
  roll: List<(Int, Text)> = [(0, "p0"), (1, "p1"), (2, "p2"), (3, "p3"), (4, "p4")],
  present: List<Int> = [0, 1, 2, 3, 4],
  is_guest_here: Bool = false,
  has_stranger_left: Bool = false,
  items: List<Item> = [],
  changes: List<Text> = [],
  flags: List<Text> = [],
}

fn pick(choices: [Str]) -> Text { choices[Sim.below(choices.size)] }

fn letters(most: Int) -> Text {
  var text = ""
  for _ in 0..=Sim.below(most) {
    text.add(
      if Sim.below(2) == 0 {
        pick(["a", "b"])
      } else {
        pick(["A", "1", "5", "n", ",", ".", "?", "$", "S", "!"])
      }
    )
  }

  text
}

// Spaces the words as a typist would. The number "1,5" is one word, though 1, 5 and the comma are
// too. An S is a $ with a space after it.
fn spelled(letters: Str) -> Text {
  var text = "", follows_opening = true
  for letter in letters.chars {
    if not follows_opening and letter is not ',' | '.' | '?' { text.add(" ") }
    text.add(match letter {
      'n' => "1,5"
      '!' => "¿"
      'S' => "$"
      else => "{letter}"
    })

    follows_opening = letter is '$' | '!'
  }

  text
}

// Mostly draws a phrase that is there, since few random ones would be.
fn phrase_for(beneath: Str) -> Text {
  if beneath.is_empty() or Sim.below(4) == 0 { return letters(2) }
  start = Sim.below(beneath.size)
  beneath[start..].first_bytes(1 + Sim.below(3))
}

fn quoted(letters: Str) -> Text { "“{spelled(letters)}”" }

type Role = word | opening | closing | lone_sign

// A $ opens the word right after it, and is otherwise alone.
fn roles(letters: Str) -> List<Role> {
  List.filled_by(letters.size, at => match (letters[at], letters.get(at + 1)) {
    ('$', some('a' | 'b' | 'A' | '1' | '5' | 'n')) | ('!', _) => Role.opening
    ('$' | 'S', _) => Role.lone_sign
    (',' | '.' | '?', _) => Role.closing
    else => Role.word
  })
}

fn is_sign(letter: u8?) -> Bool { letter is some('$' | 'S') }
fn is_number(letter: u8?) -> Bool { letter is some('1' | '5' | 'n') }

// Puts `own` in place of `start..end`, and settles whether a space follows a $ at either seam.
fn spliced(beneath: Str, start: Size, end: Size, own: Str, verb: Str) -> Text {
  was = roles(beneath)
  var now = was[..start] + roles(own) + was[end..]
  last = start + own.size - 1
  if own.is_empty() {
    if is_sign(beneath.get(last)) and was[start..end].has(:word) { now[last] = :lone_sign }
  } else if now[last] is :lone_sign {
    named = if verb == "after" { beneath.get(start - 1) } else { none }
    is_taken = is_number(own.get(own.size - 2) else named)
    is_attached = if start == end {
      is_number(beneath.get(end)) and not is_taken
    } else {
      is_sign(beneath[end - 1]) and was[end - 1] is :opening
    }

    if is_attached { now[last] = :opening }
  }

  var letters = beneath.bytes[..start] + own.bytes + beneath.bytes[end..]
  for (seam, old_seam) in [(start, start), (start + own.size, end)] {
    if not is_sign(letters.get(seam - 1)) or seam == letters.size { continue }
    is_as_typed = now.get(seam - 1) == was.get(old_seam - 1) and now.get(seam) == was.get(old_seam)
    sticks = now[seam - 1] is :opening or (is_as_typed and beneath[old_seam - 1] == '$')
    letters[seam - 1] = if sticks { '$' } else { 'S' }
  }

  letters.into_text() else panic("the letters are ASCII")
}

// Returns the amended letters, or none and why.
fn amended(beneath: Str, layer: Layer) -> (Text?, Str) {
  if layer.verb == "add" {
    return (spliced(beneath, beneath.size, beneath.size, layer.own, "add"), "")
  }

  if layer.verb == "substitute" { return (layer.own, "") }
  named = (if layer.verb == "strike" { layer.own } else { layer.named }).replace("S", "$")
  searched = beneath.replace("S", "$")
  var places = 0, start = 0
  for at in 0..beneath.size {
    if searched.bytes[at..].starts_with(named) {
      places += 1
      start = at
    }
  }

  if places == 0 or named.is_empty() { return (none, "aren't in the wording beneath it") }
  if places > 1 {
    return (none, "are in more than one place, so quote more of them")
  }

  end = start + named.size
  (from, to, own) = match layer.verb {
    "strike" => (start, end, "")
    "replace" => (start, end, "{layer.own}")
    "after" => (end, end, "{layer.own}")
    else => (start, start, "{layer.own}")
  }

  (spliced(beneath, from, to, own, layer.verb), "")
}

// Gives the amendment as both the minutes and the register word it.
fn Layer.operation(self) -> Text {
  match @verb {
    "replace" => "strike {quoted(@named)} and insert {quoted(@own)}"
    "after" | "before" => "insert {quoted(@own)} {@verb} {quoted(@named)}"
    else => "{@verb} {quoted(@own)}"
  }
}

fn Item.amendment(self, level: Size) -> Text {
  parent = if level > 1 { " to amendment {@layers[level - 1].number}" } else { "" }
  "amendment {@layers[level].number}{parent} ({@layers[level].operation()})"
}

fn Item.question(self) -> Text {
  if @is_postponing { return "the postponement" }
  if @layers.size > 1 { @amendment(@layers.size - 1) } else { "the motion" }
}

fn Item.voting_kind(self) -> Kind {
  if @is_postponing { :postponement } else if @layers.size > 1 { :amendment } else { @kind }
}

fn Model.floor(self) -> Size? { @items.find_where(item => item.status == "pending") }

fn Model.flag(edit self, message: Str) { @flags.push("acta:{@minutes.size}: {message}") }

fn Model.doubt(edit self, at: Size, message: Str) {
  subject = match @items[at].voting_kind() {
    :postponement => "the postponement of M{at}"
    :amendment => "amendment {@items[at].layers[@items[at].layers.size - 1].number} of M{at}"
    :ordinary | :land => "M{at}"
  }

  @flag("{subject}: {message}")
  @items[at].is_in_doubt = true
}

fn Model.record(edit self, at: Size, step: Str) {
  entry = "{@year}-01-10 acta:{@minutes.size}: {step}"
  @items[at].history.push(entry)
}

// Draws a few people, who may repeat, each with their name as the mark spells it.
fn draw_people() -> List<(Int, Text)> {
  letter = pick(["p", "P"])
  List
    .filled_by(1 + Sim.below(3), _ => Sim.below(guest + 2))
    .map(person => (person, "{letter}{person}"))
}

fn listed(people: [(Int, Text)]) -> Text { people.map(person => person.1).join(", ") }

fn Model.come_or_go(edit self) {
  verb = pick(["arrive", "leave"])
  people = draw_people()
  @minutes.push("[{verb}: {listed(people)}]")
  for (person, name) in people {
    match (@standings[person], verb) {
      (:guest, _) => @is_guest_here = verb == "arrive"
      (:stranger, _) => {
        @flag("{name} is neither a member nor a guest, and isn't counted")
        if verb == "leave" { @has_stranger_left = true }
      }
      (:former, "arrive") => @flag("{name} is no longer a member, and isn't counted")
      (:former, _) => {}
      (:member, "arrive") => if @present.has(person) {
        @flag("{name} arrives, but was already present")
      } else {
        @present.push(person)
      }
      (:member, _) => {
        if not @present.has(person) { @flag("{name} leaves, but wasn't present") }
        @present.retain(other => other != person)
      }
    }
  }
}

// Writes a change's mark, and says whether the change is to be made.
fn Model.propose(edit self, change: Str, motion: Size?) -> Bool {
  ending = if motion is some(at) { ", by {pick(["M", "m"])}{at}" } else { "" }
  @minutes.push("[{change}{ending}]")
  at = motion else return true
  if @items[at].status == "adopted" { return true }
  @flag("M{at}: not adopted, so this change isn't made")
  @items[at].is_in_doubt = true
  false
}

fn Model.record_change(edit self, what: Str, motion: Size?, rest: Str) {
  cause = if motion is some(at) { " by M{at}" } else { "" }
  @changes.push("{@year}-01-10 acta:{@minutes.size}: {what}{cause}; {rest}")
}

fn Model.admit(edit self, motion: Size?) {
  people = draw_people()
  if not @propose("admit: {listed(people)}", motion) { return }
  for (person, name) in people {
    if @standings[person] is :member {
      @flag("{name} is admitted, but was already a member")
      continue
    }

    if @standings[person] is :guest and @is_guest_here { @present.push(person) }
    @standings[person] = :member
    @roll.push((person, name))
    @record_change("{name} admitted", motion, "{@roll.size} on the roll")
  }
}

fn Model.remove(edit self, motion: Size?) {
  people = draw_people()

  // Removing the last member would be refused, and refusals have their own tests.
  if @roll.all(member => people.any(named => named.0 == member.0)) { return @admit(motion) }
  if not @propose("remove: {listed(people)}", motion) { return }
  for (person, name) in people {
    if @standings[person] is not :member {
      @flag("{name} is removed, but wasn't a member")
      continue
    }

    @standings[person] = :former
    @roll.retain(member => member.0 != person)
    @present.retain(other => other != person)
    @record_change("{name} removed", motion, "{@roll.size} on the roll")
  }
}

fn Model.change_rule(edit self, motion: Size) {
  (kind, share) = (sim.one_of(Kind.all), sim.one_of(shares))
  quorum = pick(["none", share, share])
  var terms = @terms[kind], setting = ""
  match Sim.below(4) {
    0 => {
      terms.quorum = quorum
      setting = "quorum: {quorum}"
    }
    1 => {
      terms.second_quorum = quorum
      setting = "second call quorum: {quorum}"
    }
    2 => {
      terms.share = share
      terms.base = pick(["votes cast", "ballots", "members present", "all members"])
      setting = "majority: {share} of {terms.base}"
    }
    else => {
      terms.tie = pick(["casting vote", "none"])
      setting = "tie: {terms.tie}"
    }
  }

  name = pick([kind.name, kind.name.upper_ascii()])
  if not @propose("rule: {name}, {setting}", motion) { return }
  @terms[kind] = terms
  @record_change("{name} changed", motion, setting)
}

// Mostly names an adopted motion, if it names any, since few random ones would be.
fn Model.draw_change(edit self) {
  var motion: Size? = none
  if not @items.is_empty() and Sim.below(4) > 0 {
    adopted = @items.find_last_where(item => item.status == "adopted")
    motion = if adopted is not none and Sim.below(3) > 0 { adopted } else { Sim.below(@items.size) }
  }

  if motion is some(at) and Sim.below(2) == 0 { return @change_rule(at) }
  if Sim.below(3) == 0 { @remove(motion) } else { @admit(motion) }
}

// The next meeting is on the same date or a year later, and some of the members come.
fn Model.meet_again(edit self) {
  years_later = Sim.below(2)
  @is_second_call = Sim.below(2) == 0
  @has_stranger_left = false
  @present = @roll.first_items(@roll.size - Sim.below(@roll.size)).map(member => member.0)
  @is_guest_here = @standings[guest] is :guest and Sim.below(4) > 0
  call = if @is_second_call { ", second call" } else { "" }
  names = @present.map(person => "p{person}").join(", ")
  visitor = if @is_guest_here { ", p{guest}" } else { "" }
  @minutes.push("[meeting: {@year + years_later}-01-10{call}] [arrive: {names}{visitor}]")
  if @floor() is some(at) {
    @record(at, "still pending when the next meeting opened")
    @items[at].status = "unfinished"
    @items[at].is_postponing = false
  }

  @year += years_later
}

fn Model.take_up_business(edit self) {
  waiting = @items.find_where(item => item.status is "postponed" | "unfinished")
  if waiting is some(at) and Sim.below(2) == 0 {
    @minutes.push("[resume: {pick(["M", "m"])}{at}]")
    @items[at].status = "pending"
    @record(at, "resumed")
  } else {
    kind = if Sim.below(2) == 0 { Kind.ordinary } else { Kind.land }
    own = letters(5)
    @minutes.push("[motion: M{@items.size}, {kind.name}, «{spelled(own)}»]")
    layers: List<Layer> = [Layer { verb: "move", own }]
    @items.push(Item { kind, as_moved: own, line_moved: @minutes.size, layers })
    @record(@items.size - 1, "moved")
  }
}

fn Model.amend(edit self, at: Size) {
  @items[at].amendments_moved += 1
  verb = pick(["strike", "replace", "after", "before", "add", "substitute"])
  named = phrase_for(@items[at].layers[@items[at].layers.size - 1].own)
  own = if verb == "strike" { copy named } else { letters(3) }
  layer = Layer { verb, own, named, number: @items[at].amendments_moved }
  @minutes.push("[amend: {layer.operation()}]")
  @items[at].layers.push(layer)
}

fn Model.withdraw(edit self, at: Size) {
  @minutes.push("[withdraw]")
  @record(at, "{@items[at].question()} was withdrawn")
  edit item = @items[at]
  if item.is_postponing {
    item.is_postponing = false
  } else if item.layers.size > 1 {
    _ = item.layers.pop()
  } else {
    item.status = "withdrawn"
  }
}

fn draw_ballots() -> Ballots {
  yes = Sim.below(5)
  no = if Sim.below(4) == 0 { yes } else { Sim.below(2) }
  has_casting_vote = Sim.below(if yes == no { 2 } else { 8 }) == 0
  casting: Text? = if has_casting_vote { pick(["for", "against"]) } else { none }
  Ballots { yes, no, blank: Sim.below(2), casting }
}

fn Model.all_present(self, recorded: Str) -> Ballots {
  nobody = Ballots { yes: 0, no: 0, blank: 0, casting: none }
  if recorded == "passed" {
    Ballots { ..nobody, yes: @present.size, unanimously: "for" }
  } else {
    Ballots { ..nobody, no: @present.size, unanimously: "against" }
  }
}

fn Ballots.as_marked(self) -> Text {
  if @unanimously is not none { return "unanimous" }
  casting = if @casting is some(side) { ", casting vote {side}" } else { "" }
  "{@yes} for, {@no} against, {@blank} abstaining{casting}"
}

// Flags what is wrong with a count. Returns its outcome, its details and what it needed, in the
// register's words.
fn Model.count(edit self, at: Size, ballots: Ballots) -> (Text, Text, Text) {
  terms = copy @terms[@items[at].voting_kind()]
  (here, cast) = (@present.size, ballots.yes + ballots.no + ballots.blank)
  quorum_share = if @is_second_call { terms.second_quorum else terms.quorum } else { terms.quorum }
  quorum = fewest(quorum_share, @roll.size)
  if cast > here {
    @doubt(at, "more ballots ({cast}) than members present ({here})")
  }

  if here < quorum {
    @doubt(at, "no quorum, with {here} present and {quorum} needed")
  }

  var support = ballots.yes, on_both_sides = ballots.yes + ballots.no
  if ballots.casting is some(side) {
    if terms.tie == "none" {
      @doubt(at, "the casting vote is ignored, since the rule doesn't give one")
    } else if ballots.yes != ballots.no or ballots.yes == 0 {
      @doubt(at, "the casting vote is ignored, since there was no tie to break")
    } else {
      support = if side == "for" { support + 1 } else { 0 }
      on_both_sides += 1
    }
  }

  sides = if ballots.unanimously is some(side) { "unanimously {side}" } else { ballots.as_marked() }
  details = "{sides}; {here} of {@roll.size} present"
  if cast > here or here < quorum { return ("had a void vote", details, "") }
  whole = match terms.base {
    "votes cast" => on_both_sides
    "ballots" => cast
    "members present" => here
    else => @roll.size
  }

  // Any casting vote is one of those that are `on_both_sides`.
  needed = max(1, max(fewest(terms.share, whole), fewest(terms.share, on_both_sides)))
  (
    if support >= needed { "passed" } else { "failed" },
    details,
    "; needed {needed} ({terms.share} of {terms.base})",
  )
}

fn Model.vote(edit self, at: Size) {
  recorded = pick(["passed", "failed"])
  ballots = if Sim.below(4) == 0 { @all_present(recorded) } else { draw_ballots() }
  @minutes.push("[vote: {ballots.as_marked()}, {recorded}]")
  if @has_stranger_left {
    @doubt(at, "an unknown name left earlier, so the attendance is uncertain")
  }

  (counted, details, needed) = @count(at, ballots)
  if (counted == "passed") != (recorded == "passed") {
    @doubt(at, "recorded as {recorded}, but it {counted}: {details}{needed}")
  }

  var step = "{@items[at].question()} {counted}"
  if counted != recorded {
    verb = if @items[at].is_postponing { "is taken as recorded:" } else { "was recorded as" }
    step.add(", but {verb} {recorded}")
  }

  top = @items[at].layers.size - 1
  if @items[at].is_postponing {
    @items[at].is_postponing = false
    if recorded == "passed" { @items[at].status = "postponed" }
  } else if top > 0 {
    (new, why_not) = amended(@items[at].layers[top - 1].own, @items[at].layers[top])
    if new is some(text) {
      if counted == "passed" { @items[at].layers[top - 1].own = text }
    } else {
      @doubt(at, "the words that it names {why_not}")
      step.add(", and doesn't fit the wording, which is unchanged")
    }

    _ = @items[at].layers.pop()
  } else {
    @items[at].status = match counted {
      "passed" => "adopted"
      "failed" => "rejected"
      else => "void"
    }
  }

  @record(at, "{step}\n      {details}{if ballots.unanimously is none { needed } else { "" }}")
}

fn Model.step(edit self) {
  choice = Sim.below(20)
  if choice == 19 { return @meet_again() }
  if choice >= 16 { return @come_or_go() }
  at = @floor() else return @take_up_business()
  if choice == 15 { return @withdraw(at) }
  if choice < 8 or @items[at].is_postponing { return @vote(at) }
  if choice < 14 { return @amend(at) }
  @minutes.push("[postpone]")
  @items[at].is_postponing = true
}

fn Model.register(self) -> Text {
  var lines: List<Text> = ["REGISTER OF DECISIONS", ""], flags = @flags
  if @items.is_empty() { lines.append(["No motions.", ""]) }
  for at, item in @items {
    is_hanging = item.status is "pending" | "unfinished"
    if is_hanging {
      flags.push("acta:{item.line_moved}: M{at}: never decided, so check for a missing vote")
    }

    date = item.history[item.history.size - 1].cut(' ').0
    doubt = if item.is_in_doubt or is_hanging { ", IN DOUBT (see the flags)" } else { "" }
    lines.push("M{at} ({item.kind.name}): {item.status.upper_ascii()} on {date}{doubt}")
    lines.push("  Wording:  {quoted(item.layers[0].own)}")
    if spelled(item.layers[0].own) != spelled(item.as_moved) {
      lines.push("  As moved: {quoted(item.as_moved)}")
    }

    for level in 1..item.layers.size { lines.push("  Waiting:  {item.amendment(level)}") }
    if item.is_postponing { lines.push("  Waiting:  the postponement") }
    for entry in item.history { lines.push("  {entry}") }
    lines.push("")
  }

  if not @changes.is_empty() {
    lines.append(["CHANGES", ""])
    lines.append(@changes + ["Roll now: {listed(@roll)}", ""])
  }

  if flags.is_empty() { lines.push("No flags.") } else { lines.append(["FLAGS", ""]) }
  (lines + flags).join("\n") + "\n"
}

fn Model.trace(self) -> Text {
  at = @floor() else return "{@present.size} present; nothing is pending"
  item = @items[at]
  question = if item.question() == "the motion" { "" } else { "{item.question()} of " }
  "{@present.size} present; pending: {question}M{at} {quoted(item.layers[0].own)}"
}

fn compare_with_model(steps: u8, has_changes: Bool) {
  var model = Model {}, expected_trace: List<Text> = [model.trace()]
  for _ in 0..steps {
    if has_changes and Sim.below(5) == 0 { model.draw_change() } else { model.step() }
    expected_trace.push(model.trace())
  }

  // Keeps what is pending at the end of each line.
  var assembly = Assembly(bylaws.parse("rules", rules))
  var floors = List<Text>.filled(model.minutes.size, "")
  for mark in marks.parse("acta", model.minutes.join("\n")) {
    assembly.follow(mark)
    floors[mark.place.line - 1] = register.describe_floor(assembly)
  }

  expect floors == expected_trace
  expect register.write(assembly) == model.register()
}

test "the trace and the register agree with a plain model" (steps: u8) {
  compare_with_model(steps, has_changes: false)
}

test "they agree with it as the roll and the rules change" (steps: u8) {
  compare_with_model(steps, has_changes: true)
}
