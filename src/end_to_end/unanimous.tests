// Tests unanimous votes through the whole command.
import server/scenarios
import ../main { clean, flagged, four_members, refusal, run_on_acta, run_on_files }

with scenarios

test "a unanimous vote shows its side and the attendance, without the guests" {
  acta = """
    [meeting: 2027-01-03] [arrive: Ana Pérez, Benito Ruiz, Celia Montes, Rosa Mora]
    [motion: M1, ordinary, "Aportar $500 al año para el camino."]
    Se aprueba por unanimidad [vote: unanimous, passed].
    """

  stdout = """
    REGISTER OF DECISIONS

    M1 (ordinary): ADOPTED on 2027-01-03
      Wording:  “Aportar $500 al año para el camino.”
      2027-01-03 acta.txt:2: moved
      2027-01-03 acta.txt:3: the motion passed
          unanimously for; 3 of 4 present

    No flags.

    """

  expect run_on_acta(acta) == clean(stdout)
}

test "a unanimous vote closes just the pending amendment, and a count is printed as one" {
  acta = """
    [meeting: 2027-01-03] [arrive: Ana Pérez, Benito Ruiz, Celia Montes, Rosa Mora]
    [motion: M1, ordinary, "Aportar $500 al año para el camino."]
    [amend: strike "$500 al año" insert "$30 al mes"]
    [amend: strike "30" insert "40"] [vote: unanimous, passed]
    Entra [arrive: Darío Luna]. [Vote:  UNANIMOUS ,
    Passed]
    [amend: insert "y el pozo" after "camino"] [vote: unanimous, failed]
    [vote: 4 for, 0 against, passed]
    """

  stdout = """
    REGISTER OF DECISIONS

    M1 (ordinary): ADOPTED on 2027-01-03
      Wording:  “Aportar $40 al mes para el camino.”
      As moved: “Aportar $500 al año para el camino.”
      2027-01-03 acta.txt:2: moved
      2027-01-03 acta.txt:4: amendment 2 to amendment 1 (strike “30” and insert “40”) passed
          unanimously for; 3 of 4 present
      2027-01-03 acta.txt:5: amendment 1 (strike “$500 al año” and insert “$40 al mes”) passed
          unanimously for; 4 of 4 present
      2027-01-03 acta.txt:7: amendment 3 (insert “y el pozo” after “camino”) failed
          unanimously against; 4 of 4 present
      2027-01-03 acta.txt:8: the motion passed
          4 for, 0 against, 0 abstaining; 4 of 4 present; needed 3 (more than 1/2 of votes cast)

    No flags.

    """

  expect run_on_acta(acta) == clean(stdout)
}

test "unanimous votes postpone a motion and reject it" {
  enero = """
    [meeting: 2027-01-03] [arrive: Ana Pérez, Benito Ruiz, Celia Montes, Rosa Mora]
    [motion: M1, land, "Rentar La Loma por diez años."]
    [amend: strike "diez" insert "cinco"]
    [postpone] [vote: unanimous, failed]
    [postpone] [vote: unanimous, passed]
    """

  febrero = """
    [meeting: 2027-02-07] [arrive: Ana Pérez, Benito Ruiz, Celia Montes, Darío Luna]
    [resume: M1] [vote: 3 for, 1 against, passed]
    Nadie la apoya [vote: unanimous, failed].
    """

  stdout = """
    REGISTER OF DECISIONS

    M1 (land): REJECTED on 2027-02-07
      Wording:  “Rentar La Loma por cinco años.”
      As moved: “Rentar La Loma por diez años.”
      2027-01-03 enero.txt:2: moved
      2027-01-03 enero.txt:4: the postponement failed
          unanimously against; 3 of 4 present
      2027-01-03 enero.txt:5: the postponement passed
          unanimously for; 3 of 4 present
      2027-02-07 febrero.txt:2: resumed
      2027-02-07 febrero.txt:2: amendment 1 (strike “diez” and insert “cinco”) passed
          3 for, 1 against, 0 abstaining; 4 of 4 present; needed 3 (more than 1/2 of votes cast)
      2027-02-07 febrero.txt:3: the motion failed
          unanimously against; 4 of 4 present

    No flags.

    """

  expect run_on_files([("enero.txt", enero), ("febrero.txt", febrero)]) == clean(stdout)
}

test "a motion that is adopted unanimously changes the roll" {
  acta = """
    [meeting: 2027-01-03] [arrive: Ana Pérez, Benito Ruiz, Celia Montes, Rosa Mora]
    [motion: M1, land, "Aceptar a Rosa Mora como ejidataria."]
    [vote: unanimous, passed] [admit: Rosa Mora, by M1]
    [motion: M2, ordinary, "Comprar una bomba."] [vote: unanimous, passed]
    Sale [leave: Ana Pérez].
    [motion: M3, ordinary, "Pintar la casa ejidal."] [vote: unanimous, passed]
    """

  stdout = """
    REGISTER OF DECISIONS

    M1 (land): ADOPTED on 2027-01-03
      Wording:  “Aceptar a Rosa Mora como ejidataria.”
      2027-01-03 acta.txt:2: moved
      2027-01-03 acta.txt:3: the motion passed
          unanimously for; 3 of 4 present

    M2 (ordinary): ADOPTED on 2027-01-03
      Wording:  “Comprar una bomba.”
      2027-01-03 acta.txt:4: moved
      2027-01-03 acta.txt:4: the motion passed
          unanimously for; 4 of 5 present

    M3 (ordinary): ADOPTED on 2027-01-03
      Wording:  “Pintar la casa ejidal.”
      2027-01-03 acta.txt:6: moved
      2027-01-03 acta.txt:6: the motion passed
          unanimously for; 3 of 5 present

    CHANGES

    2027-01-03 acta.txt:3: Rosa Mora admitted by M1; 5 on the roll
    Roll now: Ana Pérez, Benito Ruiz, Celia Montes, Darío Luna, Rosa Mora

    No flags.

    """

  expect run_on_acta(acta) == clean(stdout)
}

test "a unanimous amendment that doesn't fit changes nothing" {
  acta = """
    [meeting: 2027-01-03] [arrive: Ana Pérez, Benito Ruiz, Celia Montes, Rosa Mora]
    [motion: M1, ordinary, "Aportar $500 al año para el camino."]
    [amend: strike "pozo"] [vote: unanimous, passed]
    [vote: unanimous, passed]
    """

  stdout = """
    REGISTER OF DECISIONS

    M1 (ordinary): ADOPTED on 2027-01-03, IN DOUBT (see the flags)
      Wording:  “Aportar $500 al año para el camino.”
      2027-01-03 acta.txt:2: moved
      2027-01-03 acta.txt:3: amendment 1 (strike “pozo”) passed, and doesn't fit the wording, which is unchanged
          unanimously for; 3 of 4 present
      2027-01-03 acta.txt:4: the motion passed
          unanimously for; 3 of 4 present

    FLAGS

    acta.txt:3: amendment 1 of M1: the words that it names aren't in the wording beneath it

    """

  expect run_on_acta(acta) == flagged(stdout)
}

test "a unanimous vote that is short of a majority of all members fails" {
  acta = """
    [meeting: 2027-01-03] [arrive: Ana Pérez, Benito Ruiz, Celia Montes, Rosa Mora]
    [motion: M1, land, "Vender La Loma."] [vote: unanimous, passed]
    [remove: Darío Luna, by M1] [arrive: Darío Luna]
    [motion: M2, land, "Rentar La Loma."] [vote: unanimous, passed]
    """

  stdout = """
    REGISTER OF DECISIONS

    M1 (land): REJECTED on 2027-01-03, IN DOUBT (see the flags)
      Wording:  “Vender La Loma.”
      2027-01-03 acta.txt:2: moved
      2027-01-03 acta.txt:2: the motion failed, but was recorded as passed
          unanimously for; 3 of 4 present

    M2 (land): ADOPTED on 2027-01-03
      Wording:  “Rentar La Loma.”
      2027-01-03 acta.txt:4: moved
      2027-01-03 acta.txt:4: the motion passed
          unanimously for; 4 of 4 present

    FLAGS

    acta.txt:2: M1: recorded as passed, but it failed: unanimously for; 3 of 4 present; needed 4 (more than 3/4 of all members)
    acta.txt:3: M1: not adopted, so this change isn't made

    """

  strict = four_members.replace("at least 2/3 of members present", "more than 3/4 of all members")
  expect run_on_acta(acta, strict) == flagged(stdout)
}

test "a unanimous vote is refused with abstentions, no outcome or nothing pending" {
  forms = "[vote: 7 for, 3 against, 1 abstaining, passed] or [vote: unanimous, passed], or failed"
  (votes, message) = each(
    ("[vote: unanimous, 1 abstaining, passed]", "acta.txt:3: expected {forms}"),
    ("[vote: unanimous]", "acta.txt:3: expected {forms}"),
    (
      "[vote: unanimous, passed]\n[vote: unanimous, passed]",
      "acta.txt:4: there is no pending question to vote on",
    ),
  )

  acta = """
    [meeting: 2027-01-03] [arrive: Ana Pérez, Benito Ruiz, Celia Montes, Rosa Mora]
    [motion: M1, ordinary, "Aportar $500 al año para el camino."]
    {votes}
    """

  expect run_on_acta(acta) == refusal(message)
}
