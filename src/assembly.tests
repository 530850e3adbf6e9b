import sim
import ./bylaws
import ./marks

const rules = """
  member: Ana
  member: Beto
  member: Chela
  member: Darío
  member: Eva
  guest: Lic. Soto

  kind: ordinary
  quorum: more than 1/2
  second call quorum: none
  majority: more than 1/2 of votes cast

  kind: land
  quorum: at least 3/4
  majority: at least 2/3 of members present

  kind: amendment
  quorum: more than 1/2
  majority: more than 1/2 of members present

  kind: postponement
  quorum: none
  majority: more than 1/2 of votes cast
  """

const opening = "[meeting: 2027-01-10] [arrive: Ana, Beto, Chela, Darío, Eva, Lic. Soto]\n"
const fee = `[motion: M1, ordinary, "Pagar $500."]`

fn after(minutes: Str) -> Assembly {
  var assembly = Assembly(bylaws.parse("rules", rules))
  for mark in marks.parse("acta", opening + minutes) { assembly.follow(mark) }
  assembly
}

// Gives each motion's status and wording, and then the flags.
fn summary(minutes: Str) -> Text {
  assembly = after(minutes) catch e { return "refused: {e.message}" }
  motions =
    assembly.motions.map(business => "{business.status.name} {business.motion.wording.text()}")
  flags = assembly.flags.map(flag => match flag.concern {
    :slip(name, slip) => "{name} {slip.name}"
    :count(subject, _, fault) => "{subject.label} {fault.name}"
    :wording(subject, misfit) => "{subject.label} {misfit.name}"
    :undecided(label) => "{label} undecided"
    :not_adopted(label) => "{label} not_adopted"
  })

  (motions + flags).join(" | ")
}

test "each kind of question is tested against its own rule" {
  vote = "[vote: 2 for, 1 against, passed]"
  expect summary(fee + vote) == "adopted Pagar $500."
  expect summary(`[motion: M1, Land, "Cercar."]` + vote)
    == "rejected Cercar. | M1 disagrees_with_record"
  expect summary(fee + `[amend: add "Hoy."]` + vote)
    == "pending Pagar $500. | M1 disagrees_with_record"
  expect summary(fee + "[postpone]" + vote) == "postponed Pagar $500."
}

test "ballots are compared with the members who are there at the vote" {
  vote = "[vote: 5 for, 0 against, passed]"
  void = "void Pagar $500. | M1 too_many_ballots | M1 disagrees_with_record"
  expect summary(fee + "[leave: Eva]" + vote) == void
  expect summary("[leave: Eva]" + fee + "[arrive: Eva]" + vote) == "adopted Pagar $500."
  expect summary(fee + "[vote: 6 for, 0 against, passed]") == void
}

test "slips in the attendance are flagged" {
  expect summary("[arrive: Ana, Zoe] [leave: Eva, Eva]")
    == "Ana already_present | Zoe not_on_roll | Eva not_present"
}

test "each meeting begins with an empty room, and has its own call" {
  rest = "[arrive: Ana] {fee} [vote: 1 for, 0 against, passed]"
  expect summary("[meeting: 2027-01-20, second call]" + rest) == "adopted Pagar $500."
  expect summary("[meeting: 2027-01-20]" + rest)
    == "void Pagar $500. | M1 no_quorum | M1 disagrees_with_record"
}

test "a second call on the same date takes the roll again" {
  expect summary(
    "[meeting: 2027-01-10, second call] [arrive: Ana] {fee} [vote: 2 for, 0 against, passed]"
  ) == "void Pagar $500. | M1 too_many_ballots | M1 disagrees_with_record"
}

test "a postponed motion returns after other business, with its amendment" {
  yes = "[vote: 3 for, 0 against, passed]"
  expect summary(
    fee
      + `[amend: strike "500" insert "300"] [postpone]`
      + yes
      + `[motion: M2, ordinary, "Cercar."]`
      + yes
      + "[meeting: 2027-02-07] [arrive: Ana, Beto, Eva] [resume: m1]"
      + yes
      + yes
  ) == "adopted Pagar $300. | adopted Cercar."
}

test "a motion that its meeting left pending waits to be resumed" {
  expect summary(fee + "[meeting: 2027-02-07]") == "unfinished Pagar $500."
  expect summary(fee + "[meeting: 2027-02-07] [resume: M1] [withdraw]") == "withdrawn Pagar $500."
}

test "an amendment that doesn't fit is flagged" {
  expect summary(fee + `[amend: strike "50"] [vote: 5 for, 0 against, passed]`)
    == "pending Pagar $500. | M1 missing"
}

test "an admission raises the quorum of later votes only" {
  vote = "[vote: 5 for, 0 against, passed]"
  expect summary(
    `[motion: M1, land, "Cercar."]`
      + vote
      + `[motion: M2, land, "Rentar."] [admit: Flor, Gil]`
      + vote
  ) == "adopted Cercar. | void Rentar. | M2 no_quorum | M2 disagrees_with_record"
}

test "admitting an unknown name that left doesn't make the attendance certain" {
  expect summary("[leave: Zoe] [admit: Zoe] {fee} [vote: 5 for, 0 against, passed]")
    == "adopted Pagar $500. | Zoe not_on_roll | M1 uncertain_attendance"
}

test "one member is enough, however often the others are named" {
  expect summary("[remove: Ana, Beto, Chela, Darío, ana, Zoe]") == "ana not_member | Zoe not_member"
}

test "a change by a motion that isn't adopted gets one flag, and does nothing else" {
  yes = "[vote: 5 for, 0 against, passed]"
  so_far = fee + each(
    "",
    "[amend: add «Hoy.»] {yes}",
    "[postpone] {yes}",
    "[meeting: 2027-02-07]",
    "[withdraw]",
    "[vote: 2 for, 2 against, passed]",
    "[vote: 6 for, 0 against, passed]",
  )

  change = each(
    "admit: Ana, Zoe, Lic. Soto",
    "remove: Zoe, Ana, Beto, Chela, Darío, Eva",
    "rule: land, quorum: none",
  )
  minutes = "{so_far} [{change}, by m1]"
  expect summary(minutes) == "{summary(so_far)} | M1 not_adopted"
  expect Assembly { ..after(minutes), flags: after(so_far).flags } == after(so_far)
}

test "only a stranger's name is refused for a label" {
  so_far = "[motion: {each("Ana", "Eva", "soto")}, ordinary, «No.»] [withdraw]"
  expect summary("{so_far} [remove: Ana, Eva] [admit: Eva, Lic. Soto]") == "withdrawn No."
  expect summary("{so_far} [admit: Ana Eva Soto]").starts_with("refused: ")
}

test "a label is found in a name only as whole words, and once it has been moved" {
  so_far = "[admit: Zoe Acuerdo 5] [motion: Acuerdo 5, ordinary, «No.»] [withdraw]"
  name = each("Acuerdo 51", "Desacuerdo 5", "5 Acuerdo", "Acuerdo", "byAcuerdo 5")
  expect summary("{so_far} [admit: {name}]") == "withdrawn No."
}

// Draws a mark that has `words` among its names, with any punctuation around them.
fn change_mentioning(words: Str) -> Text {
  marks: List<Text> = [" ", " ", ",", ":", ".", "-", "/", "_", "(", ")", "«", "’", "#", "—", "¿"]
  start = sim.one_of(["admit: Lic. Soto", "admit: Zoe, por", "remove: Ana", "remove: Ana, "])
  spelled = sim.one_of([copy words, words.lower_ascii(), words.upper_ascii()])
  (left, right) = (sim.one_of(marks), sim.one_of(marks))
  ending = sim.one_of(["", right, "{right}Beto", "{right}, by Passed"])
  "[{start}{left}{spelled}{ending}]"
}

const passed_motion = `[motion: Passed, ordinary, "Sí."] [vote: unanimous, passed]`

test "no mark changes the roll if it mentions a motion that isn't adopted" (_round: u16) {
  label = sim.one_of(["M1", "7", "Acuerdo 5", "2027/4", "#2", "Peña", "(b)"])
  fate = sim.one_of([
    "",
    "[withdraw]",
    "[postpone] [vote: unanimous, passed]",
    "[meeting: 2027-02-07]",
    "[vote: unanimous, failed]",
    "[vote: 6 for, 0 against, passed]",
  ])

  so_far = "{passed_motion} [motion: {label}, ordinary, «No.»] {fate}"
  mark = change_mentioning(sim.one_of(["", "by "]) + label)
  assembly = after(so_far + mark) catch _ { return }
  expect assembly.roll == after(so_far).roll
}

test "a stray \"by\" is refused, even if no label is known after it" (_round: u16) {
  expect after(passed_motion + change_mentioning("By")) fails _
}

test "a pending amendment is voted under the rule that stands at its vote" {
  vote = "[vote: 2 for, 1 against, passed]"
  pending = fee + vote + `[motion: M2, land, "Cercar."] [amend: add "Hoy."]`
  expect summary(pending + "[rule: Amendment, majority: more than 1/2 of ballots, by M1]" + vote)
    == "adopted Pagar $500. | pending Cercar. Hoy."
}

test "a unanimous vote needs a quorum, on either side" {
  so_far = `[leave: Darío, Eva] [motion: M1, land, "Cercar."]`
  expect summary(so_far + "[vote: unanimous, passed]")
    == "void Cercar. | M1 no_quorum | M1 disagrees_with_record"
  expect summary(so_far + "[vote: unanimous, failed]") == "void Cercar. | M1 no_quorum"
}

test "a room with only a guest in it adopts nothing unanimously" {
  expect summary(
    "[meeting: 2027-01-20, second call] [arrive: Lic. Soto] {fee} [vote: unanimous, passed]"
  ) == "rejected Pagar $500. | M1 disagrees_with_record"
}

test "a unanimous vote is in doubt after an unknown name has left" {
  expect summary("[leave: Zoe] {fee} [vote: unanimous, passed]")
    == "adopted Pagar $500. | Zoe not_on_roll | M1 uncertain_attendance"
}

test "marks that can't be followed are refused" {
  (minutes, message) = each(
    ("[vote: 1 for, 0 against, passed]", "there is no pending question to vote on"),
    ("[vote: unanimous, failed]", "there is no pending question to vote on"),
    (`[amend: add "Hoy."]`, "there is no pending question to amend"),
    ("[postpone]", "there is no pending question to postpone"),
    ("[withdraw]", "there is no pending question to withdraw"),
    ("[remove: Ana, Beto, Zoe, Chela, Darío, EVA]", "the last member can't be removed"),
    ("[remove: Ana, by M9]", "there is no motion M9"),
    (
      "{fee}[admit: Zoe por m1, by M1]",
      `the name "Zoe por m1" has the label M1 in it. To name a motion, end with ", by M1"`,
    ),
    ("[rule: land, tie: none, by M9]", "there is no motion M9"),
    ("{fee}[rule: water, tie: none, by M1]", `the rules have no "kind: water"`),
    ("[resume: M9]", "there is no motion M9"),
    ("[meeting: 2027-01-09]", "this meeting is earlier than the one before it, on 2027-01-10"),
    (`[motion: M1, water, "Regar."]`, `the rules have no "kind: water"`),
    ("{fee}{fee}", "M1 is still pending. Is a vote or a withdrawal missing?"),
    ("{fee}[resume: M1]", "M1 is still pending. Is a vote or a withdrawal missing?"),
    ("{fee}[withdraw]{fee}", "there is already a motion M1"),
    ("{fee}[withdraw][resume: M1]", "M1 can't return, since it is withdrawn"),
    ("{fee}[postpone][postpone]", "the postponement of M1 is still pending"),
    ("{fee}[postpone][amend: add “Hoy.”]", "the postponement of M1 is still pending"),
  )

  expect summary(minutes) == "refused: {message}"
}
