// Reads the rules file, which has the roll and a rule for each kind of question.
import unicode
import ./majority { Base, Count, Rule, RuleSetting, Share }
import ./name_key { NameKey }
import ./name_rules
import ./place { Place }
import ./roll { Roll }

pub data Bylaws { roll: Roll, rules: Map<NameKey, Rule> }

// A rule whose lines are still being read.
data Draft {
  place: Place,
  kind: Text,
  settings_seen: Set<Text> = Set(),
  quorum: Share? = none,
  second_call_quorum: Share? = none,
  majority: (Share, Base)? = none,
  has_casting_vote: Bool = false,
}

pub fn parse(file: Str, text: Str) -> Bylaws {
  var people = Roll(), drafts = List<Draft>()
  for index, line in text.lines() {
    place = Place { file, line: index + 1 }
    content = unicode.words(line.cut('#').0).join(" ")
    if content.is_empty() { continue }
    (before, some(after)) = content.cut(':')
      else fail place.mistake(`expected a setting and its value, as in "member: Ana Pérez"`)

    setting = before.trim().lower_ascii()
    value = after.trim()
    match setting {
      "member" | "guest" => {
        name_rules.check_listed(value, people, place)
        if setting == "member" { _ = people.admit(value) } else { people.add_guest(NameKey(value)) }
      }
      "kind" => drafts.push(Draft { place, kind: new_kind(value, place) })
      else => {
        if drafts.is_empty() { fail place.mistake(`expected "member", "guest" or "kind"`) }
        drafts[drafts.size - 1].set(setting, value.lower_ascii(), place)
      }
    }
  }

  if people.members.is_empty() {
    fail Place { file, line: 1 }.mistake("the roll has no members")
  }

  var rules = Map<NameKey, Rule>()
  for draft in drafts {
    kind = NameKey(draft.kind)
    if rules.has(kind) {
      fail draft.place.mistake("there is already a rule for {draft.kind}")
    }

    rules[kind] = draft.finish()
  }

  Bylaws { roll: people, rules }
}

// A kind may have a colon in it, but a member who ran into it would be lost from the roll.
fn new_kind(kind: Str, place: Place) -> Text {
  if kind.lower_ascii().replace(" :", ":").contains("member:") {
    fail place.mistake("the kind \"{kind}\" has a member in it, who needs a line of their own")
  }

  kind
}

fn Draft.set(edit self, setting: Str, value: Str, place: Place) {
  if not @settings_seen.add(setting) { fail place.mistake("{@kind} already has its {setting}") }

  // Only a mark has a casting vote to take away.
  if setting == "tie" and value != "casting vote" {
    fail place.mistake(`expected "tie: casting vote"`)
  }

  match parse_setting(setting, value, place) {
    :quorum(share) => @quorum = share
    :second_call_quorum(share) => @second_call_quorum = share
    :majority(share, base) => @majority = (share, base)
    :tie(has_casting_vote) => @has_casting_vote = has_casting_vote
  }
}

// The setting and its value are both in lower case.
pub fn parse_setting(setting: Str, value: Str, place: Place) -> RuleSetting {
  match setting {
    "quorum" => :quorum(parse_quorum(value, place))
    "second call quorum" => :second_call_quorum(parse_quorum(value, place))
    "majority" => {
      (share, base) = parse_majority(value, place)
      :majority(share, base)
    }
    "tie" => match value {
      "casting vote" => :tie(true)
      "none" => :tie(false)
      else => fail place.mistake(`expected "tie: casting vote" or "tie: none"`)
    }
    else => fail place.mistake("there is no setting called \"{setting}\"")
  }
}

fn Draft.finish(self) -> Rule {
  if @kind.is_empty() { fail @place.mistake("the kind has no name") }
  quorum = @quorum else fail @place.mistake("{@kind} has no quorum")
  (share, base) = @majority else fail @place.mistake("{@kind} has no majority")
  Rule {
    quorum,
    second_call_quorum: @second_call_quorum,
    majority: share,
    base,
    has_casting_vote: @has_casting_vote,
  }
}

fn parse_quorum(value: Str, place: Place) -> Share {
  if value == "none" {
    return Share { is_strict: false, numerator: 0, denominator: 1 }
  }

  parse_share(value, place)
}

fn parse_majority(value: Str, place: Place) -> (Share, Base) {
  (share, whole) = value.cut_text(" of ")
  base = Base.all.first_where(base => whole == base.phrase) else {
    choices = Base.all.map(base => "\"of {base.phrase}\"").join(", ")
    fail place.mistake("a majority has to end with one of {choices}")
  }

  (parse_share(share, place), base)
}

fn parse_share(text: Str, place: Place) -> Share {
  malformed = place.mistake(`expected a share, such as "more than 1/2" or "at least 2/3"`)
  is_strict = text.starts_with("more than ")
  fraction =
    text.strip_prefix(if is_strict { "more than " } else { "at least " }) else fail malformed
  (above, some(below)) = fraction.cut('/') else fail malformed
  numerator = Count.of(above.parse_digits(10) else fail malformed) else fail malformed
  denominator = Count.of(below.parse_digits(10) else fail malformed) else fail malformed
  if denominator == 0 { fail malformed }
  if numerator > denominator or (is_strict and numerator == denominator) {
    fail place.mistake("no assembly could reach {text}")
  }

  Share { is_strict, numerator, denominator }
}
