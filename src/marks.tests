import ./majority { Share }

fn event(text: Str) -> Event { parse_event(text, Place { file: "acta", line: 1 }) }

fn refusal(minutes: Str) -> Text {
  _ = parse("acta", minutes) catch e { return "{e.place}: {e.message}" }
  "accepted"
}

test "meetings, attendance and procedure" {
  day = Date.parse("2027-01-10") else panic("it's a date")
  expect event("meeting: 2027-01-10") == :meeting(day, :first)
  expect event("Meeting : 2027-01-10,\n  Second call ") == :meeting(day, :second)
  expect event("arrive: Ana\nPérez, Beto") == :arrive(["Ana Pérez", "Beto"])
  expect event("leave: Beto") == :leave(["Beto"])
  expect event("postpone") == :postpone
  expect event("withdraw") == :withdraw
  expect event("resume: 2027/4") == :resume("2027/4")
}

test "a change to the roll may name a motion" {
  expect event("admit: Abby, Byron Paz") == :change(:admit(["Abby", "Byron Paz"]), none)
  expect event("Remove: Ana,\n By  Acuerdo 5") == :change(:remove(["Ana"]), "Acuerdo 5")
}

test "a rule mark takes each setting of the rules file, and keeps how it was written" {
  half = Share { is_strict: false, numerator: 1, denominator: 2 }
  (text, setting) = each(
    ("quorum: none", RuleSetting.quorum(Share { ..half, numerator: 0, denominator: 1 })),
    ("Second Call Quorum : At least 1/2", RuleSetting.second_call_quorum(half)),
    ("majority:at least 1/2 of ballots", RuleSetting.majority(half, :ballots)),
    ("tie: casting vote", RuleSetting.tie(true)),
    ("tie: None", RuleSetting.tie(false)),
  )

  expect event("rule: Uso Común, {text}, by M5") == :change(:rule("Uso Común", setting, text), "M5")
}

test "a rule mark with a bad setting is refused" {
  (setting, message) = each(
    ("member: Ana", `there is no setting called "member"`),
    ("tie: passes", `expected "tie: casting vote" or "tie: none"`),
    ("quorum: at least 3/2", "no assembly could reach at least 3/2"),
  )

  expect refusal("[meeting: 2027-01-10]\n[rule: land, {setting}, by M1]") == "acta:2: {message}"
}

test "a motion keeps the commas and colons in its wording" {
  expect event("motion: M1, uso común, “Cercar: hoy, no mañana.”") == :motion(Proposal {
    label: "M1",
    kind: "uso común",
    wording: Wording("Cercar: hoy, no mañana."),
  })
}

test "each form of amendment" {
  (text, operation) = each(
    (`strike "A"`, Operation.strike),
    (`strike "B" insert "A"`, Operation.replace(Wording("B"))),
    (`Strike «B», and insert «A»`, Operation.replace(Wording("B"))),
    (`insert "A" after "B"`, Operation.insert_after(Wording("B"))),
    (`insert "A" before "B"`, Operation.insert_before(Wording("B"))),
    (`add "A"`, Operation.add),
    (`substitute "A"`, Operation.substitute),
  )

  expect event("amend: {text}") == :amend(Amendment { operation, wording: Wording("A") })
}

test "a vote reads back as it was written" (tally: Tally, is_recorded_as_passed: Bool) {
  var text = "vote: {tally.in_favor} for, {tally.against} against"
  if tally.abstaining > 0 { text.add(", {tally.abstaining} abstaining") }
  if tally.casting is some(side) {
    text.add(if side is :in_favor { ", casting vote for" } else { ", casting vote against" })
  }

  text.add(if is_recorded_as_passed { ", passed" } else { ", failed" })
  expect event(text) == :vote(Vote { voting: :counted(tally), is_recorded_as_passed })
}

test "a unanimous vote has only its outcome" {
  (text, is_recorded_as_passed) = each(
    ("vote: unanimous, passed", true),
    ("vote:unanimous,failed", false),
    (" VOTE :\tUnanimous\n, FAILED ", false),
  )

  expect event(text) == :vote(Vote { voting: :unanimous, is_recorded_as_passed })
}

test "a mark that isn't in its form is refused" {
  mark = each(
    "meeting: 2027-02-30",
    "meeting: 2027-01-10, third call",
    "arrive",
    "leave: Ana,, Beto",
    `motion: M1, "Cercar"`,
    `motion: M1, ordinary, " "`,
    `motion: M1, ordinary, "Cercar "La Loma" hoy"`,
    `motion: M1, ordinary, "Cercar`,
    `amend: insert "A"`,
    `amend: strike ""`,
    "postpone: M1",
    "withdraw: M1",
    "resume: M1, M2",
    "admit",
    "admit: Ana,",
    "remove:",
    "rule: land, quorum: none",
    "rule: land, quorum: none, M1",
    "rule: land, quorum none, by M1",
    "rule: quorum: none, by M1",
    "rule: land, quorum: none, tie: none, by M1",
    "admit: by M1",
    "remove: by M1",
    "admit: Ana, by",
    "admit: by M1, Ana",
    "admit: Ana, by M1, by M2",
    "remove: Ana, Beto by M1",
    "vote: 7 for, 3 against",
    "vote: 7 for, passed",
    "vote: 3 against, 7 for, passed",
    "vote: 1,200 for, 3 against, passed",
    "vote: 7 for, -3 against, passed",
    "vote: 7 for, 3 against, 1 abstaining, 2 abstaining, passed",
    "vote: 99999999999999999999 for, 0 against, passed",
    "vote: passed",
    "vote: unanimous",
    "vote: unanimous,",
    "vote: unanimous passed",
    "vote: unanimous, for",
    "vote: passed, unanimous",
    "vote: unanimous, passed, failed",
    "vote: unanimous, unanimous, passed",
    "vote: unanimous, 7 for, 0 against, passed",
    "vote: 7 for, 0 against, unanimous, passed",
    "vote: 7 for, unanimous, passed",
    "vote: unanimous, 0 abstaining, passed",
    "vote: unanimous, casting vote against, failed",
  )

  expect refusal("[meeting: 2027-01-10]\n[{mark}]")
    .starts_with("acta:2: expected [{mark.cut(':').0}")
}

test "no mark that is run into an admission is taken for a name" {
  (gap, keyword) = (each("", " ", ", ", "; "), each(Keyword.all))
  expect refusal(
    "[meeting: 2027-01-10]\n[admit: Ana{gap}{keyword.name}: Beto{each("", ", by M1")}]"
  ).starts_with("acta:2: ")
}

test "other slips" {
  expect refusal("[vot: 1 for, 0 against, passed]").starts_with("acta:1: a mark begins with one of")
  expect refusal("[arrive: A\u{1b}na]") == "acta:1: this mark has a control character in it"
  expect refusal("\n[arrive: Ana]").starts_with("acta:2: the first mark has to be [meeting")
  expect refusal("").starts_with("acta:1: the first mark has to be [meeting")
}
