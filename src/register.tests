import ./bylaws
import ./marks

const rules: Str = embed "../example/rules.txt"

fn register_of(minutes: Str) -> Text {
  var assembly = Assembly(bylaws.parse("rules", rules))
  for mark in marks.parse("acta", minutes) { assembly.follow(mark) }
  write(assembly)
}

test "a meeting with no business" {
  expect register_of("[meeting: 2027-01-10]")
    == "REGISTER OF DECISIONS\n\nNo motions.\n\nNo flags.\n"
}

const opening = "[meeting: 2027-01-10, second call] [arrive: Ana Pérez]\n"
const carried = "[vote: 1 for, 0 against, passed]"

test "a wording that was amended back to how it was moved is shown once" {
  text = register_of(
    opening
      + `[motion: M1, ordinary, "Pagar."]`
      + `[amend: insert "No" before "Pagar"]`
      + carried
      + `[amend: strike "No"]`
      + carried
  )

  expect text.contains("  Wording:  “Pagar.”\n") and not text.contains("As moved")
}

test "any one flag on a vote puts its motion in doubt, and no other" {
  marks_on_m2 = each(
    "[vote: 2 for, 0 against, failed]",
    "[meeting: 2027-01-10] [resume: M2] [vote: 0 for, 0 against, failed]",
    "[vote: 1 for, 0 against, casting vote against, passed]",
    "[vote: 1 for, 0 against, failed]",
    "[postpone] [vote: 0 for, 1 against, passed]",
    "[amend: strike «hoy»] {carried} {carried}",
    "[amend: strike «no»] [vote: 0 for, 1 against, failed] {carried}",
    "[amend: add «Hoy.»] [amend: strike «Ayer»] {carried} [withdraw] {carried}",
  )

  lines = register_of(
    "{opening} [motion: M1, ordinary, «Sí.»] {carried} [motion: M2, ordinary, «no y no»] {marks_on_m2}"
  )
    .lines()
    .map(line => copy line)

  expect lines.count(line => line.starts_with("acta:")) == 1
  expect lines.filter(line => line.contains("IN DOUBT")) is [heading] and heading.starts_with("M2 ")
}

test "an unknown arrival puts no motion in doubt" {
  text = register_of("{opening} [motion: Zoe, ordinary, «Sí.»] [arrive: Zoe] {carried}")
  expect text.contains("Zoe is neither") and not text.contains("IN DOUBT")
}

test "the steps and the flags that the example doesn't have" {
  minutes = """
    [meeting: 2027-01-10, second call] [arrive: Ana Pérez, Eva Castañeda]
    [arrive: Ana Pérez, Zoe] [leave: Mateo Salas]
    [motion: M1, ordinary, "Cercar el pozo y el vado."]
    [amend: strike "el"] [vote: 2 for, 0 against, passed]
    [amend: insert "sólo" before "canal"] [vote: 1 for, 1 against, casting vote for, failed]
    [amend: substitute "Nada."] [withdraw]
    [postpone] [vote: 0 for, 2 against, passed]
    [motion: M2, land, "Rentar."] [vote: 0 for, 2 against, failed]
    [resume: M1] [amend: add "Hoy."]
    [meeting: 2027-01-20] [resume: M1] [postpone]
    """

  expect register_of(minutes) == """
    REGISTER OF DECISIONS

    M1 (ordinary): PENDING on 2027-01-20, IN DOUBT (see the flags)
      Wording:  “Cercar el pozo y el vado.”
      Waiting:  amendment 4 (add “Hoy.”)
      Waiting:  the postponement
      2027-01-10 acta:3: moved
      2027-01-10 acta:4: amendment 1 (strike “el”) passed, and doesn't fit the wording, which is unchanged
          2 for, 0 against, 0 abstaining; 2 of 12 present; needed 2 (more than 1/2 of votes cast)
      2027-01-10 acta:5: amendment 2 (insert “sólo” before “canal”) failed, and doesn't fit the wording, which is unchanged
          1 for, 1 against, 0 abstaining, casting vote for; 2 of 12 present; needed 2 (more than 1/2 of votes cast)
      2027-01-10 acta:6: amendment 3 (substitute “Nada.”) was withdrawn
      2027-01-10 acta:7: the postponement failed, but is taken as recorded: passed
          0 for, 2 against, 0 abstaining; 2 of 12 present; needed 2 (more than 1/2 of votes cast)
      2027-01-10 acta:9: resumed
      2027-01-10 acta:10: still pending when the next meeting opened
      2027-01-20 acta:10: resumed

    M2 (land): VOID on 2027-01-10, IN DOUBT (see the flags)
      Wording:  “Rentar.”
      2027-01-10 acta:8: moved
      2027-01-10 acta:8: the motion had a void vote, but was recorded as failed
          0 for, 2 against, 0 abstaining; 2 of 12 present

    FLAGS

    acta:2: Ana Pérez arrives, but was already present
    acta:2: Zoe is neither a member nor a guest, and isn't counted
    acta:2: Mateo Salas leaves, but wasn't present
    acta:4: amendment 1 of M1: the words that it names are in more than one place, so quote more of them
    acta:5: amendment 2 of M1: the casting vote is ignored, since the rule doesn't give one
    acta:5: amendment 2 of M1: the words that it names aren't in the wording beneath it
    acta:7: the postponement of M1: recorded as passed, but it failed: 0 for, 2 against, 0 abstaining; 2 of 12 present; needed 2 (more than 1/2 of votes cast)
    acta:8: M2: no quorum, with 2 present and 7 needed
    acta:3: M1: never decided, so check for a missing vote

    """
}

const founders = "Ana Pérez, Benito Ruiz, Celia Montes, Darío Luna, Eva Castañeda, Fermín Ochoa, Gloria Téllez, Hilario Vega, Inés Robles, Jacinto Mora, Lucía Núñez, Mateo Salas"

test "the changes and the roll come before the flags" {
  expect register_of("{opening}[admit: Zoe, ana pérez, LIC. SOTO]") == """
    REGISTER OF DECISIONS

    No motions.

    CHANGES

    2027-01-10 acta:2: Zoe admitted; 13 on the roll
    2027-01-10 acta:2: LIC. SOTO admitted; 14 on the roll
    Roll now: {founders}, Zoe, LIC. SOTO

    FLAGS

    acta:2: ana pérez is admitted, but was already a member

    """
}

test "a mark that changed nothing is no change" {
  expect not register_of("{opening}[admit: Ana Pérez]").contains("CHANGES")
}

test "a slip in a change puts no motion in doubt" {
  so_far = "{opening} [admit: M1] [remove: M1] [motion: M1, ordinary, «Sí.»] {carried}"
  text = register_of("{so_far} [admit: Ana Pérez, by M1] [remove: M1, by M1]")

  expect text.contains("M1 is removed, but") and not text.contains("IN DOUBT")
}
