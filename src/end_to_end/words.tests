// Tests, through the whole command, where an amendment's words are found.
import server/scenarios
import ../main { flagged, run_on_acta }

with scenarios

test "an amount in millions is one word, whichever apostrophe it has" {
  acta = """
    [meeting: 2027-01-03] [arrive: Ana Pérez, Benito Ruiz, Celia Montes, Darío Luna]
    [motion: M1, ordinary, "Vender en $1´500,000."]
    [amend: strike "500,000" insert "800,000"] [vote: 3 for, 1 against, passed]
    [amend: strike "1'500,000" insert "2’000,000"] [vote: 3 for, 1 against, passed]
    [vote: 3 for, 1 against, passed]
    """

  stdout = """
    REGISTER OF DECISIONS

    M1 (ordinary): ADOPTED on 2027-01-03, IN DOUBT (see the flags)
      Wording:  “Vender en $2’000,000.”
      As moved: “Vender en $1´500,000.”
      2027-01-03 acta.txt:2: moved
      2027-01-03 acta.txt:3: amendment 1 (strike “500,000” and insert “800,000”) passed, and doesn't fit the wording, which is unchanged
          3 for, 1 against, 0 abstaining; 4 of 4 present; needed 3 (more than 1/2 of votes cast)
      2027-01-03 acta.txt:4: amendment 2 (strike “1'500,000” and insert “2’000,000”) passed
          3 for, 1 against, 0 abstaining; 4 of 4 present; needed 3 (more than 1/2 of votes cast)
      2027-01-03 acta.txt:5: the motion passed
          3 for, 1 against, 0 abstaining; 4 of 4 present; needed 3 (more than 1/2 of votes cast)

    FLAGS

    acta.txt:3: amendment 1 of M1: the words that it names aren't in the wording beneath it

    """

  expect run_on_acta(acta) == flagged(stdout)
}

test "a name is in two places, though its apostrophes differ" {
  acta = """
    [meeting: 2027-01-03] [arrive: Ana Pérez, Benito Ruiz, Celia Montes, Darío Luna]
    [motion: M1, ordinary, "Rentar K’an y vender K'an."]
    [amend: strike "K’an" insert "La Loma"] [vote: 3 for, 1 against, passed]
    [amend: insert "Norte" after "vender K´an"] [vote: 3 for, 1 against, passed]
    [vote: 3 for, 1 against, passed]
    """

  stdout = """
    REGISTER OF DECISIONS

    M1 (ordinary): ADOPTED on 2027-01-03, IN DOUBT (see the flags)
      Wording:  “Rentar K’an y vender K'an Norte.”
      As moved: “Rentar K’an y vender K'an.”
      2027-01-03 acta.txt:2: moved
      2027-01-03 acta.txt:3: amendment 1 (strike “K’an” and insert “La Loma”) passed, and doesn't fit the wording, which is unchanged
          3 for, 1 against, 0 abstaining; 4 of 4 present; needed 3 (more than 1/2 of votes cast)
      2027-01-03 acta.txt:4: amendment 2 (insert “Norte” after “vender K´an”) passed
          3 for, 1 against, 0 abstaining; 4 of 4 present; needed 3 (more than 1/2 of votes cast)
      2027-01-03 acta.txt:5: the motion passed
          3 for, 1 against, 0 abstaining; 4 of 4 present; needed 3 (more than 1/2 of votes cast)

    FLAGS

    acta.txt:3: amendment 1 of M1: the words that it names are in more than one place, so quote more of them

    """

  expect run_on_acta(acta) == flagged(stdout)
}

test "a point before a digit is part of the number" {
  acta = """
    [meeting: 2027-01-03] [arrive: Ana Pérez, Benito Ruiz, Celia Montes, Rosa Mora]
    [motion: M1, ordinary, "Recargo de .5% al mes."]
    [amend: strike "5%" insert "10%"] [vote: 3 for, 0 against, passed] [vote: 3 for, 0 against, passed]
    [motion: M2, ordinary, "Cobrar el recargo. 5% irá al pozo."]
    [amend: strike ".5%" insert "1%"] [vote: 3 for, 0 against, passed] [vote: 3 for, 0 against, passed]
    [motion: M3, ordinary, "Recargo de .5% y multa de 5%."]
    [amend: strike "5%" insert "10%"] [vote: 3 for, 0 against, passed] [vote: 3 for, 0 against, passed]
    [motion: M4, ordinary, "Cobrar $.50 el kilo."]
    [amend: strike ".50" insert ".75"] [vote: 3 for, 0 against, passed] [vote: 3 for, 0 against, passed]
    """

  stdout = """
    REGISTER OF DECISIONS

    M1 (ordinary): ADOPTED on 2027-01-03, IN DOUBT (see the flags)
      Wording:  “Recargo de .5% al mes.”
      2027-01-03 acta.txt:2: moved
      2027-01-03 acta.txt:3: amendment 1 (strike “5%” and insert “10%”) passed, and doesn't fit the wording, which is unchanged
          3 for, 0 against, 0 abstaining; 3 of 4 present; needed 2 (more than 1/2 of votes cast)
      2027-01-03 acta.txt:3: the motion passed
          3 for, 0 against, 0 abstaining; 3 of 4 present; needed 2 (more than 1/2 of votes cast)

    M2 (ordinary): ADOPTED on 2027-01-03, IN DOUBT (see the flags)
      Wording:  “Cobrar el recargo. 5% irá al pozo.”
      2027-01-03 acta.txt:4: moved
      2027-01-03 acta.txt:5: amendment 1 (strike “.5%” and insert “1%”) passed, and doesn't fit the wording, which is unchanged
          3 for, 0 against, 0 abstaining; 3 of 4 present; needed 2 (more than 1/2 of votes cast)
      2027-01-03 acta.txt:5: the motion passed
          3 for, 0 against, 0 abstaining; 3 of 4 present; needed 2 (more than 1/2 of votes cast)

    M3 (ordinary): ADOPTED on 2027-01-03
      Wording:  “Recargo de .5% y multa de 10%.”
      As moved: “Recargo de .5% y multa de 5%.”
      2027-01-03 acta.txt:6: moved
      2027-01-03 acta.txt:7: amendment 1 (strike “5%” and insert “10%”) passed
          3 for, 0 against, 0 abstaining; 3 of 4 present; needed 2 (more than 1/2 of votes cast)
      2027-01-03 acta.txt:7: the motion passed
          3 for, 0 against, 0 abstaining; 3 of 4 present; needed 2 (more than 1/2 of votes cast)

    M4 (ordinary): ADOPTED on 2027-01-03
      Wording:  “Cobrar $.75 el kilo.”
      As moved: “Cobrar $.50 el kilo.”
      2027-01-03 acta.txt:8: moved
      2027-01-03 acta.txt:9: amendment 1 (strike “.50” and insert “.75”) passed
          3 for, 0 against, 0 abstaining; 3 of 4 present; needed 2 (more than 1/2 of votes cast)
      2027-01-03 acta.txt:9: the motion passed
          3 for, 0 against, 0 abstaining; 3 of 4 present; needed 2 (more than 1/2 of votes cast)

    FLAGS

    acta.txt:3: amendment 1 of M1: the words that it names aren't in the wording beneath it
    acta.txt:5: amendment 1 of M2: the words that it names aren't in the wording beneath it

    """

  expect run_on_acta(acta) == flagged(stdout)
}
