// Tests, through the whole command, what is flagged and which motions that puts in doubt.
import server/scenarios
import ../main { example_rules, flagged, four_members, run_on_acta, run_on_files }

with scenarios

test "any one flag is printed, and exits with 1" {
  (marks, flag) = each(
    ("[arrive: Zoe] [withdraw]", "Zoe is neither a member nor a guest, and isn't counted"),
    ("[vote: 2 for, 0 against, failed]", "M1: more ballots (2) than members present (1)"),
    (
      "[amend: strike «hoy»] [vote: 1 for, 0 against, passed] [withdraw]",
      "amendment 1 of M1: the words that it names aren't in the wording beneath it",
    ),
  )

  opening = "[meeting: 2027-01-10, second call] [arrive: Ana Pérez] [motion: M1, ordinary, «Sí.»]"
  result = run_on_files([("acta", "{opening}\n{marks}")], example_rules)
  expect result.exit_code == 1 and result.stdout.ends_with("\nFLAGS\n\nacta:2: {flag}\n")
}

test "a missing vote leaves its motion flagged and in doubt" {
  acta = """
    [meeting: 2027-01-03] [arrive: Ana Pérez, Benito Ruiz, Celia Montes, Darío Luna]
    [motion: M1, ordinary, "Cuota de $500."]
    [amend: strike "500" insert "900"] La enmienda no prospera.
    Se aprueba la cuota [vote: 3 for, 1 against, passed]
    """

  stdout = """
    REGISTER OF DECISIONS

    M1 (ordinary): PENDING on 2027-01-03, IN DOUBT (see the flags)
      Wording:  “Cuota de $900.”
      As moved: “Cuota de $500.”
      2027-01-03 acta.txt:2: moved
      2027-01-03 acta.txt:4: amendment 1 (strike “500” and insert “900”) passed
          3 for, 1 against, 0 abstaining; 4 of 4 present; needed 3 (more than 1/2 of votes cast)

    FLAGS

    acta.txt:2: M1: never decided, so check for a missing vote

    """

  expect run_on_acta(acta) == flagged(stdout)
}

test "only a motion that is never taken up again is flagged, after all else" {
  enero = """
    [meeting: 2027-01-03] [arrive: Ana Pérez, Benito Ruiz, Celia Montes, Darío Luna]
    [motion: M1, ordinary, "Reparar el camino."]
    [meeting: 2027-01-17] [arrive: Ana Pérez, Benito Ruiz, Celia Montes, Darío Luna]
    [motion: M2, ordinary, "Comprar una bomba."]
    """

  febrero = """
    [meeting: 2027-02-07] [arrive: Ana Pérez, Benito Ruiz, Celia Montes, Darío Luna]
    [resume: M2] [vote: 3 for, 1 against, passed]
    [motion: M3, ordinary, "Cercar el panteón."] [postpone] [vote: 3 for, 1 against, passed]
    [motion: M4, ordinary, "Pintar la escuela."] [vote: 1 for, 3 against, passed]
    """

  stdout = """
    REGISTER OF DECISIONS

    M1 (ordinary): UNFINISHED on 2027-01-03, IN DOUBT (see the flags)
      Wording:  “Reparar el camino.”
      2027-01-03 enero.txt:2: moved
      2027-01-03 enero.txt:3: still pending when the next meeting opened

    M2 (ordinary): ADOPTED on 2027-02-07
      Wording:  “Comprar una bomba.”
      2027-01-17 enero.txt:4: moved
      2027-01-17 febrero.txt:1: still pending when the next meeting opened
      2027-02-07 febrero.txt:2: resumed
      2027-02-07 febrero.txt:2: the motion passed
          3 for, 1 against, 0 abstaining; 4 of 4 present; needed 3 (more than 1/2 of votes cast)

    M3 (ordinary): POSTPONED on 2027-02-07
      Wording:  “Cercar el panteón.”
      2027-02-07 febrero.txt:3: moved
      2027-02-07 febrero.txt:3: the postponement passed
          3 for, 1 against, 0 abstaining; 4 of 4 present; needed 3 (more than 1/2 of votes cast)

    M4 (ordinary): REJECTED on 2027-02-07, IN DOUBT (see the flags)
      Wording:  “Pintar la escuela.”
      2027-02-07 febrero.txt:4: moved
      2027-02-07 febrero.txt:4: the motion failed, but was recorded as passed
          1 for, 3 against, 0 abstaining; 4 of 4 present; needed 3 (more than 1/2 of votes cast)

    FLAGS

    febrero.txt:4: M4: recorded as passed, but it failed: 1 for, 3 against, 0 abstaining; 4 of 4 present; needed 3 (more than 1/2 of votes cast)
    enero.txt:2: M1: never decided, so check for a missing vote

    """

  expect run_on_files([("enero.txt", enero), ("febrero.txt", febrero)]) == flagged(stdout)
}

test "a misspelled departure puts the rest of its meeting's votes in doubt" {
  acta = """
    [meeting: 2027-01-03] [arrive: Ana Pérez, Benito Ruiz, Celia Montes, Darío Luna]
    [motion: M1, ordinary, "Reparar el camino."] [vote: 3 for, 1 against, passed]
    [leave: Ana Perez, Nadie]
    [motion: M2, ordinary, "Cuota de $500."] [amend: strike "500" insert "400"] [vote: 3 for, 1 against, passed]
    [vote: 2 for, 2 against, passed]
    [meeting: 2027-02-07] [arrive: Ana Pérez, Benito Ruiz, Celia Montes, Darío Luna]
    [arrive: Nadie, Lic. Soto] [leave: Lic. Soto]
    [motion: M3, ordinary, "Comprar una bomba."] [vote: 3 for, 1 against, passed]
    """

  stdout = """
    REGISTER OF DECISIONS

    M1 (ordinary): ADOPTED on 2027-01-03
      Wording:  “Reparar el camino.”
      2027-01-03 acta.txt:2: moved
      2027-01-03 acta.txt:2: the motion passed
          3 for, 1 against, 0 abstaining; 4 of 4 present; needed 3 (more than 1/2 of votes cast)

    M2 (ordinary): REJECTED on 2027-01-03, IN DOUBT (see the flags)
      Wording:  “Cuota de $400.”
      As moved: “Cuota de $500.”
      2027-01-03 acta.txt:4: moved
      2027-01-03 acta.txt:4: amendment 1 (strike “500” and insert “400”) passed
          3 for, 1 against, 0 abstaining; 4 of 4 present; needed 3 (more than 1/2 of votes cast)
      2027-01-03 acta.txt:5: the motion failed, but was recorded as passed
          2 for, 2 against, 0 abstaining; 4 of 4 present; needed 3 (more than 1/2 of votes cast)

    M3 (ordinary): ADOPTED on 2027-02-07
      Wording:  “Comprar una bomba.”
      2027-02-07 acta.txt:8: moved
      2027-02-07 acta.txt:8: the motion passed
          3 for, 1 against, 0 abstaining; 4 of 4 present; needed 3 (more than 1/2 of votes cast)

    FLAGS

    acta.txt:3: Ana Perez is neither a member nor a guest, and isn't counted
    acta.txt:3: Nadie is neither a member nor a guest, and isn't counted
    acta.txt:4: amendment 1 of M2: an unknown name left earlier, so the attendance is uncertain
    acta.txt:5: M2: an unknown name left earlier, so the attendance is uncertain
    acta.txt:5: M2: recorded as passed, but it failed: 2 for, 2 against, 0 abstaining; 4 of 4 present; needed 3 (more than 1/2 of votes cast)
    acta.txt:7: Nadie is neither a member nor a guest, and isn't counted

    """

  expect run_on_acta(acta, four_members + "guest: Lic. Soto") == flagged(stdout)
}

test "slips and a postponement against its count are flagged, but a broken tie isn't" {
  water = """
    kind: agua
    quorum: at least 3/4
    second call quorum: none
    majority: more than 1/2 of ballots
    tie: casting vote
    """

  acta = """
    [meeting: 2027-01-03, second call] Dijo \\[sic\\] el comisariado [arrive: Ana Pérez, Benito Ruiz]
    [arrive: ANA PÉREZ] [leave: Darío Luna]
    [motion: M1, agua, «Cercar el pozo "El Sauz".»] [vote: 1 for, 1 against, casting vote against, failed]
    [motion: M2, agua, “Comprar una bomba.”] [postpone] [vote: 0 for, 2 against, passed]
    [arrive: Celia Montes] [resume: M2] [vote: 1 for, 0 against, 2 abstaining, failed]
    """

  stdout = """
    REGISTER OF DECISIONS

    M1 (agua): REJECTED on 2027-01-03
      Wording:  “Cercar el pozo "El Sauz".”
      2027-01-03 acta.txt:3: moved
      2027-01-03 acta.txt:3: the motion failed
          1 for, 1 against, 0 abstaining, casting vote against; 2 of 4 present; needed 2 (more than 1/2 of ballots)

    M2 (agua): REJECTED on 2027-01-03, IN DOUBT (see the flags)
      Wording:  “Comprar una bomba.”
      2027-01-03 acta.txt:4: moved
      2027-01-03 acta.txt:4: the postponement failed, but is taken as recorded: passed
          0 for, 2 against, 0 abstaining; 2 of 4 present; needed 2 (more than 1/2 of votes cast)
      2027-01-03 acta.txt:5: resumed
      2027-01-03 acta.txt:5: the motion failed
          1 for, 0 against, 2 abstaining; 3 of 4 present; needed 2 (more than 1/2 of ballots)

    FLAGS

    acta.txt:2: ANA PÉREZ arrives, but was already present
    acta.txt:2: Darío Luna leaves, but wasn't present
    acta.txt:4: the postponement of M2: recorded as passed, but it failed: 0 for, 2 against, 0 abstaining; 2 of 4 present; needed 2 (more than 1/2 of votes cast)

    """

  expect run_on_acta(acta, four_members + water) == flagged(stdout)
}
