import sim

const ejido = """
  # The roll
  member: Ana Pérez
  Member:   Beto Ruiz  # parcel 14
  guest: Lic. Soto

  kind: Uso Común
  quorum: at least 3/4
  second call quorum: none
  majority: At least 2/3 of members present
  tie: casting vote

  kind: amendment
  majority: more than 1/2 of votes cast
  quorum: more than 1/2
  """

fn refusal(text: Str) -> Text {
  _ = parse("rules", text) catch e { return "{e.place.line}: {e.message}" }
  "accepted"
}

test "the roll and the rules are read" {
  bylaws = parse("rules", ejido)
  expect bylaws.roll.members.keys() == [NameKey("Ana Pérez"), NameKey("Beto Ruiz")]
  expect bylaws.roll.names_in_order() == ["Ana Pérez", "Beto Ruiz"]
  expect bylaws.roll.guests == Set.of([NameKey("Lic. Soto")])
  expect bylaws.rules.get(NameKey("uso común")) == Rule {
    quorum: Share { is_strict: false, numerator: 3, denominator: 4 },
    second_call_quorum: Share { is_strict: false, numerator: 0, denominator: 1 },
    majority: Share { is_strict: false, numerator: 2, denominator: 3 },
    base: :members_present,
    has_casting_vote: true,
  }

  over_half = Share { is_strict: true, numerator: 1, denominator: 2 }
  expect bylaws.rules.get(NameKey("amendment")) == Rule {
    quorum: over_half,
    second_call_quorum: none,
    majority: over_half,
    base: :votes_cast,
    has_casting_vote: false,
  }
}

test "a roll that could be miscounted is refused" {
  expect refusal("") == "1: the roll has no members"
  expect refusal("member: Ana\n{each("member", "guest")}: ANA") == "2: ANA is listed twice"
  expect refusal(each("member:", "member: Ana, Beto"))
    == "1: write one name on each line, with no comma in it"
  expect refusal("Ana") == `1: expected a setting and its value, as in "member: Ana Pérez"`
  expect refusal("quorum: none") == `1: expected "member", "guest" or "kind"`
}

test "a colon is refused in a person's name, but not in a comment or a kind" {
  expect refusal("member: Ana\nguest: Soto guest: Paz")
    == `2: the name "Soto guest: Paz" has a colon in it`
  expect refusal(ejido.replace("Uso Común", "land: sale # see: page 2")) == "accepted"
  expect refusal(ejido.replace("Uso Común", "land member: Eva"))
    == `6: the kind "land member: Eva" has a member in it, who needs a line of their own`
}

test "no member is lost from the roll when a line break is" (_round: u16) {
  var lines: List<Text> = ["kind: land", "quorum: none", "majority: at least 1/2 of ballots"]
  for person in ["member: Ana", "guest: Soto", "Member : Beto", "member:Chela"] {
    lines.insert(Sim.below(lines.size + 1), person)
  }

  at = 1 + Sim.below(lines.size - 1)
  gap = sim.one_of(["", " ", "\t", "; ", "\r", "\u{b}", "\u{2028}"])
  bylaws = parse("rules", lines[..at].join("\n") + gap + lines[at..].join("\n")) catch _ { return }
  expect bylaws.roll.names_in_order().sorted() == ["Ana", "Beto", "Chela"]
}

test "no part of a rule is guessed" {
  start = "member: Ana\nkind: land\n"
  expect refusal("{start}quorum: none") == "2: land has no majority"
  expect refusal("{start}majority: at least 1/1 of ballots") == "2: land has no quorum"
  expect refusal("{start}quorum: none\nquorum: none") == "4: land already has its quorum"
  expect refusal("{start}quorom: none") == `3: there is no setting called "quorom"`
  expect refusal("{start}tie: {each("passes", "none")}") == `3: expected "tie: casting vote"`
  expect refusal("{start}majority: more than 1/2").starts_with("3: a majority has to end with")
  expect refusal("{ejido}\nkind: Amendment") == "15: there is already a rule for Amendment"
  expect refusal("{ejido}\nkind:") == "15: the kind has no name"
}

test "a share is a fraction that can be reached" {
  start = "member: Ana\nkind: land\nquorum: "
  malformed =
    each("1/2", "at least 50%", "at least 0/0", "at least -1/2", "at least 1/99999999999999999999")
  expect refusal("{start}{malformed}").starts_with("3: expected a share")
  impossible = each("at least 3/2", "more than 1/1")
  expect refusal("{start}{impossible}") == "3: no assembly could reach {impossible}"
}
