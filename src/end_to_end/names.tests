// Tests, through the whole command, what a name may be and how it is told from a label.
import server/scenarios
import ../main { clean, flagged, four_members, refusal, run_on_acta }

with scenarios

test "a rejected motion doesn't change the roll by being taken for a name" {
  (mark, name) = each(
    ("admit: Rosa Mora, by: M1", "by: M1"),
    ("admit: Rosa Mora, por M1", "por M1"),
    ("admit: Rosa Mora, M1", "M1"),
    ("admit: Rosa Mora (by M1)", "Rosa Mora (by M1)"),
    ("admit: by M1, Rosa Mora", "by M1"),
    ("remove: Ana Pérez, por m1", "por m1"),
  )

  acta = """
    [meeting: 2027-01-03] [arrive: Ana Pérez, Benito Ruiz, Celia Montes, Rosa Mora]
    [motion: M1, ordinary, "Aceptar a Rosa Mora."] [vote: 1 for, 2 against, failed]
    [{mark}]
    [motion: M2, ordinary, "Comprar una bomba."] [vote: 3 for, 1 against, passed]
    """

  result = run_on_acta(acta)
  expect result.exit_code == 2 and result.stdout == ""
  expect result.stderr.starts_with("minutes: acta.txt:3: ")
  expect result.stderr.contains("\"{name}\"")
}

test "a member may share a motion's label, and any name may have part of one" {
  acta = """
    [meeting: 2027-01-03] [arrive: Ana Pérez, Benito Ruiz, Celia Montes, Rosa Mora]
    [motion: Luna, ordinary, "Separar a Darío Luna."] [vote: 3 for, 0 against, passed]
    [remove: Darío Luna, by Luna]
    [motion: 1, ordinary, "Aceptar a dos avecindados."] [vote: 3 for, 0 against, passed]
    [admit: Abby Byron, Pedro Gil (parcela 12), by 1]
    """

  stdout = """
    REGISTER OF DECISIONS

    Luna (ordinary): ADOPTED on 2027-01-03
      Wording:  “Separar a Darío Luna.”
      2027-01-03 acta.txt:2: moved
      2027-01-03 acta.txt:2: the motion passed
          3 for, 0 against, 0 abstaining; 3 of 4 present; needed 2 (more than 1/2 of votes cast)

    1 (ordinary): ADOPTED on 2027-01-03
      Wording:  “Aceptar a dos avecindados.”
      2027-01-03 acta.txt:4: moved
      2027-01-03 acta.txt:4: the motion passed
          3 for, 0 against, 0 abstaining; 3 of 3 present; needed 2 (more than 1/2 of votes cast)

    CHANGES

    2027-01-03 acta.txt:3: Darío Luna removed by Luna; 3 on the roll
    2027-01-03 acta.txt:5: Abby Byron admitted by 1; 4 on the roll
    2027-01-03 acta.txt:5: Pedro Gil (parcela 12) admitted by 1; 5 on the roll
    Roll now: Ana Pérez, Benito Ruiz, Celia Montes, Abby Byron, Pedro Gil (parcela 12)

    No flags.

    """

  expect run_on_acta(acta) == clean(stdout)
}

test "two members on one line of the rules are refused" {
  acta = """
    [meeting: 2027-01-03] [arrive: Ana Pérez, Benito Ruiz]
    [motion: M1, ordinary, "Comprar una bomba."] [vote: 2 for, 0 against, passed]
    """

  run_together = four_members.replace("Celia Montes\n", "Celia Montes ")
  expect run_on_acta(acta, run_together)
    == refusal(`rules.txt:3: the name "Celia Montes member: Darío Luna" has a colon in it`)
}

test "a second mark isn't admitted as a member" {
  acta = """
    [meeting: 2027-01-03] [arrive: Ana Pérez, Benito Ruiz, Celia Montes, Rosa Mora]
    [admit: Rosa Mora, remove: Darío Luna]
    """

  expect run_on_acta(acta) == refusal(`acta.txt:2: the name "remove: Darío Luna" has a colon in it`)
}

test "labels that have the same words, spaced apart or not, name different motions" {
  acta = """
    [meeting: 2027-01-03] [arrive: Ana Pérez, Benito Ruiz, Celia Montes, Rosa Mora]
    [motion: A-1, ordinary, "Aceptar a Rosa Mora."] [vote: 1 for, 2 against, failed]
    [motion: A - 1, ordinary, "Aceptar a Pedro Gil."] [vote: 2 for, 1 against, passed]
    [admit: Rosa Mora, by a-1]
    [admit: Pedro Gil, by a  -  1]
    """

  stdout = """
    REGISTER OF DECISIONS

    A-1 (ordinary): REJECTED on 2027-01-03, IN DOUBT (see the flags)
      Wording:  “Aceptar a Rosa Mora.”
      2027-01-03 acta.txt:2: moved
      2027-01-03 acta.txt:2: the motion failed
          1 for, 2 against, 0 abstaining; 3 of 4 present; needed 2 (more than 1/2 of votes cast)

    A - 1 (ordinary): ADOPTED on 2027-01-03
      Wording:  “Aceptar a Pedro Gil.”
      2027-01-03 acta.txt:3: moved
      2027-01-03 acta.txt:3: the motion passed
          2 for, 1 against, 0 abstaining; 3 of 4 present; needed 2 (more than 1/2 of votes cast)

    CHANGES

    2027-01-03 acta.txt:5: Pedro Gil admitted by A - 1; 5 on the roll
    Roll now: Ana Pérez, Benito Ruiz, Celia Montes, Darío Luna, Pedro Gil

    FLAGS

    acta.txt:4: A-1: not adopted, so this change isn't made

    """

  expect run_on_acta(acta) == flagged(stdout)
}

test "a label is found after a hyphen in a name" {
  acta = """
    [meeting: 2027-01-03] [arrive: Ana Pérez, Benito Ruiz, Celia Montes, Rosa Mora]
    [motion: M1, ordinary, "Aceptar a Rosa Mora."] [vote: 1 for, 2 against, failed]
    [admit: Rosa Mora, por-M1]
    """

  expect run_on_acta(acta) == refusal(
    `acta.txt:3: the name "por-M1" has the label M1 in it. To name a motion, end with ", by M1"`
  )
}
