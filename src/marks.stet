// Reads what each mark says.
import time { Date }
import unicode
import ./amendment { Amendment, Operation }
import ./bylaws
import ./majority { Call, Count, RuleSetting, Side, Tally }
import ./name_rules
import ./narrative
import ./place { Place }
import ./poll { Vote, Voting }
import ./wording { Wording }

pub data Proposal { label: Text, kind: Text, wording: Wording }

// A change to the roll or the rules, which holds from its mark on.
pub type Change =
  | admit(List<Text>)
  | remove(List<Text>)
  | rule(kind: Text, RuleSetting, as_marked: Text)

pub type Event =
  | meeting(Date, Call)
  | arrive(List<Text>)
  | leave(List<Text>)
  | motion(Proposal)
  | amend(Amendment)
  | postpone
  | vote(Vote)
  | withdraw
  | resume(Text)
  | change(Change, by_label: Text?)

pub data Mark { place: Place, event: Event }

table Keyword | form: Str {
  meeting     | "[meeting: 2027-01-10] or [meeting: 2027-01-10, second call]"
  arrive      | "[arrive: NAME, NAME]"
  leave       | "[leave: NAME, NAME]"
  motion      | `[motion: LABEL, KIND, "WORDS"]`
  amend       | `[amend: strike "WORDS" insert "WORDS"], or strike, insert…after, insert…before, add or substitute`
  postpone    | "[postpone]"
  vote        | "[vote: 7 for, 3 against, 1 abstaining, passed] or [vote: unanimous, passed], or failed"
  withdraw    | "[withdraw]"
  resume      | "[resume: LABEL]"
  admit       | "[admit: NAME, NAME] or [admit: NAME, NAME, by LABEL]"
  remove      | "[remove: NAME, NAME] or [remove: NAME, NAME, by LABEL]"
  rule        | "[rule: KIND, SETTING: VALUE, by LABEL]"
}

// Reads one file of minutes. It has to begin a meeting, so that nobody is counted as present
// because the file before it left them there.
pub fn parse(file: Str, minutes: Str) -> List<Mark> {
  claim if succeeds {
    result.first() is some(first) and first.event is :meeting(_, _)
  }

  var marks = List<Mark>()
  for found in narrative.find_marks(file, minutes) {
    marks.push(Mark { place: found.place, event: parse_event(found.text, found.place) })
  }

  if marks.first() is some(first) and first.event is :meeting(_, _) { return marks }
  start = marks.first()?.place else Place { file, line: 1 }
  fail start.mistake("the first mark has to be {Keyword.meeting.form}")
}

fn parse_event(raw: Str, place: Place) -> Event {
  text = unicode.words(raw).join(" ")
  if text.char_list().any(c => c.is_unsafe_to_print()) {
    fail place.mistake("this mark has a control character in it")
  }

  (head, details) = text.cut(':')
  keyword = Keyword.from_name(head.trim().lower_ascii()) else {
    known = Keyword.all.map(keyword => keyword.name).join(", ")
    fail place.mistake("a mark begins with one of {known}. For plain brackets, write \\[ and \\]")
  }

  parse_details(keyword, details else "", place) else fail place.mistake("expected {keyword.form}")
}

fn parse_details(keyword: Keyword, details: Str, place: Place) -> Event? {
  match keyword {
    :meeting => parse_meeting(details)
    :arrive => :arrive(try items(details))
    :leave => :leave(try items(details))
    :motion => :motion(try parse_proposal(details))
    :amend => :amend(try parse_amendment(details))
    :postpone => if details.is_empty() { :postpone } else { none }
    :vote => :vote(try parse_vote(details))
    :withdraw => if details.is_empty() { :withdraw } else { none }
    :resume => if try items(details) is [label] { :resume(label) } else { none }
    :admit => {
      (names, label) = try parse_names_and_label(details)
      for name in names { name_rules.check_admitted(name, keyword.form, place) }
      :change(:admit(names), label)
    }
    :remove => {
      (names, label) = try parse_names_and_label(details)
      for name in names { name_rules.check_removed(name, keyword.form, place) }
      :change(:remove(names), label)
    }
    :rule => parse_rule(details, place)
  }
}

// Splits at commas, and returns none if an item is blank.
fn items(details: Str) -> List<Text>? {
  parts = details.split(',').map(part => copy part.trim())
  if parts.any(part => part.is_empty()) { none } else { parts }
}

// Reads "by LABEL".
fn parse_label(item: Str) -> Text? {
  (word, label) = item.cut(' ')
  if word.equals_no_case_ascii("by") { try label } else { none }
}

fn parse_names_and_label(details: Str) -> (List<Text>, Text?)? {
  var names = try items(details)
  label = parse_label(try names.last())
  if label is not none { _ = names.pop() }
  if names.is_empty() { none } else { (names, label) }
}

fn parse_rule(details: Str, place: Place) -> Event? {
  [kind, as_marked, last] = try items(details) else return none
  label = try parse_label(last)
  lowered = as_marked.lower_ascii()
  (name, some(value)) = lowered.cut(':') else return none
  :change(:rule(kind, bylaws.parse_setting(name.trim(), value.trim(), place), as_marked), label)
}

fn parse_meeting(details: Str) -> Event? {
  (date, call) = details.cut(',')
  day = try Date.parse(date.trim())
  match (call else "first call").trim().lower_ascii() {
    "first call" => :meeting(day, :first)
    "second call" => :meeting(day, :second)
    else => none
  }
}

fn parse_wording(quotation: Str) -> Wording? {
  wording = Wording(quotation)
  if wording.words.is_empty() { none } else { wording }
}

fn parse_proposal(details: Str) -> Proposal? {
  outline = try narrative.outline(details)
  [quotation] = outline.quotations else return none
  [label, kind, `"`] = try items(outline.frame) else return none
  Proposal { label, kind, wording: try parse_wording(quotation) }
}

fn parse_amendment(details: Str) -> Amendment? {
  outline = try narrative.outline(details)
  var quoted = List<Wording>()
  for quotation in outline.quotations { quoted.push(try parse_wording(quotation)) }

  frame = outline.frame.lower_ascii().replace(",", " ").words().list().join(" ")
  match (frame, quoted) {
    (`strike "`, [wording]) => Amendment { operation: :strike, wording }
    (`strike " insert "` | `strike " and insert "`, [phrase, wording]) => Amendment {
      operation: :replace(phrase),
      wording,
    }
    (`insert " after "`, [wording, phrase]) => Amendment {
      operation: :insert_after(phrase),
      wording,
    }
    (`insert " before "`, [wording, phrase]) => Amendment {
      operation: :insert_before(phrase),
      wording,
    }
    (`add "`, [wording]) => Amendment { operation: :add, wording }
    (`substitute "`, [wording]) => Amendment { operation: :substitute, wording }
    else => none
  }
}

fn parse_vote(details: Str) -> Vote? {
  parts = try items(details.lower_ascii())
  recorded = try parts.last()
  if recorded is not "passed" | "failed" { return none }
  voting: Voting = match parts[..parts.size - 1] {
    ["unanimous"] => :unanimous
    counts => :counted(try parse_tally(counts))
  }

  Vote { voting, is_recorded_as_passed: recorded == "passed" }
}

fn parse_tally(parts: [Text]) -> Tally? {
  [in_favor, against, ..] = parts else return none
  var tally = Tally {
    in_favor: try count(in_favor, " for"),
    against: try count(against, " against"),
  }

  var extras = parts[2..]
  if extras.first() is some(first) and count(first, " abstaining") is some(abstaining) {
    tally.abstaining = abstaining
    extras = extras[1..]
  }

  match extras {
    [] => {}
    ["casting vote for"] => tally.casting = :in_favor
    ["casting vote against"] => tally.casting = :against
    else => return none
  }

  tally
}

fn count(part: Str, suffix: Str) -> Count? {
  digits = try part.strip_suffix(suffix)
  Count.of(try digits.parse_digits(10))
}
