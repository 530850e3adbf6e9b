// Tests, through the whole command, the spaces at an amendment's seams.
import server/scenarios
import ../main { clean, run_on_acta }

with scenarios

test "an insertion doesn't run into the number after it" {
  acta = """
    [meeting: 2027-01-03] [arrive: Ana Pérez, Benito Ruiz, Celia Montes, Darío Luna]
    [motion: M1, ordinary, "Recargo: .5% al mes."]
    [amend: insert "desde 2028" after "Recargo:"] [vote: 3 for, 1 against, passed]
    [vote: 3 for, 1 against, passed]
    """

  stdout = """
    REGISTER OF DECISIONS

    M1 (ordinary): ADOPTED on 2027-01-03
      Wording:  “Recargo: desde 2028 .5% al mes.”
      As moved: “Recargo: .5% al mes.”
      2027-01-03 acta.txt:2: moved
      2027-01-03 acta.txt:3: amendment 1 (insert “desde 2028” after “Recargo:”) passed
          3 for, 1 against, 0 abstaining; 4 of 4 present; needed 3 (more than 1/2 of votes cast)
      2027-01-03 acta.txt:4: the motion passed
          3 for, 1 against, 0 abstaining; 4 of 4 present; needed 3 (more than 1/2 of votes cast)

    No flags.

    """

  expect run_on_acta(acta) == clean(stdout)
}

test "a replacement doesn't run into the number before it" {
  acta = """
    [meeting: 2027-01-03] [arrive: Ana Pérez, Benito Ruiz, Celia Montes, Rosa Mora]
    [motion: M1, ordinary, "Cobrar desde 2027, sin recargo."]
    [amend: strike ", sin recargo" insert ".5% de recargo"] [vote: 3 for, 0 against, passed] [vote: 3 for, 0 against, passed]
    [motion: M2, ordinary, "Cuota: 5%."]
    [amend: strike ": 5%" insert ".5%"] [vote: 3 for, 0 against, passed] [vote: 3 for, 0 against, passed]
    [motion: M3, ordinary, "Cobrar desde 2027, sin recargo."]
    [amend: strike ", sin recargo" insert "; con recargo"] [vote: 3 for, 0 against, passed] [vote: 3 for, 0 against, passed]
    [motion: M4, ordinary, "Pagar $500."]
    [amend: insert ".50" after "500"] [vote: 3 for, 0 against, passed] [vote: 3 for, 0 against, passed]
    """

  stdout = """
    REGISTER OF DECISIONS

    M1 (ordinary): ADOPTED on 2027-01-03
      Wording:  “Cobrar desde 2027 .5% de recargo.”
      As moved: “Cobrar desde 2027, sin recargo.”
      2027-01-03 acta.txt:2: moved
      2027-01-03 acta.txt:3: amendment 1 (strike “, sin recargo” and insert “.5% de recargo”) passed
          3 for, 0 against, 0 abstaining; 3 of 4 present; needed 2 (more than 1/2 of votes cast)
      2027-01-03 acta.txt:3: the motion passed
          3 for, 0 against, 0 abstaining; 3 of 4 present; needed 2 (more than 1/2 of votes cast)

    M2 (ordinary): ADOPTED on 2027-01-03
      Wording:  “Cuota .5%.”
      As moved: “Cuota: 5%.”
      2027-01-03 acta.txt:4: moved
      2027-01-03 acta.txt:5: amendment 1 (strike “: 5%” and insert “.5%”) passed
          3 for, 0 against, 0 abstaining; 3 of 4 present; needed 2 (more than 1/2 of votes cast)
      2027-01-03 acta.txt:5: the motion passed
          3 for, 0 against, 0 abstaining; 3 of 4 present; needed 2 (more than 1/2 of votes cast)

    M3 (ordinary): ADOPTED on 2027-01-03
      Wording:  “Cobrar desde 2027; con recargo.”
      As moved: “Cobrar desde 2027, sin recargo.”
      2027-01-03 acta.txt:6: moved
      2027-01-03 acta.txt:7: amendment 1 (strike “, sin recargo” and insert “; con recargo”) passed
          3 for, 0 against, 0 abstaining; 3 of 4 present; needed 2 (more than 1/2 of votes cast)
      2027-01-03 acta.txt:7: the motion passed
          3 for, 0 against, 0 abstaining; 3 of 4 present; needed 2 (more than 1/2 of votes cast)

    M4 (ordinary): ADOPTED on 2027-01-03
      Wording:  “Pagar $500.50.”
      As moved: “Pagar $500.”
      2027-01-03 acta.txt:8: moved
      2027-01-03 acta.txt:9: amendment 1 (insert “.50” after “500”) passed
          3 for, 0 against, 0 abstaining; 3 of 4 present; needed 2 (more than 1/2 of votes cast)
      2027-01-03 acta.txt:9: the motion passed
          3 for, 0 against, 0 abstaining; 3 of 4 present; needed 2 (more than 1/2 of votes cast)

    No flags.

    """

  expect run_on_acta(acta) == clean(stdout)
}

test "a sign with no word of its own doesn't move to a neighbor" {
  acta = """
    [meeting: 2027-01-03] [arrive: Ana Pérez, Benito Ruiz, Celia Montes, Rosa Mora]
    [motion: M1, ordinary, "Pagar 500 $."]
    [amend: insert "2 veces al año" after "500 $"] [vote: 3 for, 0 against, passed] [vote: 3 for, 0 against, passed]
    [motion: M2, ordinary, "Pagar 500 pesos 2 veces al año."]
    [amend: strike "pesos" insert "$"] [vote: 3 for, 0 against, passed] [vote: 3 for, 0 against, passed]
    [motion: M3, ordinary, "Pagar $500 2 veces."]
    [amend: strike "500"] [vote: 3 for, 0 against, passed] [vote: 3 for, 0 against, passed]
    [motion: M4, ordinary, "Dar el monto de la cosecha."]
    [amend: strike "monto" insert "%"] [vote: 3 for, 0 against, passed] [vote: 3 for, 0 against, passed]
    [motion: M5, ordinary, "Pagar 500 al mes."]
    [amend: insert "$" before "500"] [vote: 3 for, 0 against, passed] [vote: 3 for, 0 against, passed]
    [motion: M6, ordinary, "Dar 10 de la renta."]
    [amend: insert "%" after "10"] [vote: 3 for, 0 against, passed] [vote: 3 for, 0 against, passed]
    """

  stdout = """
    REGISTER OF DECISIONS

    M1 (ordinary): ADOPTED on 2027-01-03
      Wording:  “Pagar 500 $ 2 veces al año.”
      As moved: “Pagar 500 $.”
      2027-01-03 acta.txt:2: moved
      2027-01-03 acta.txt:3: amendment 1 (insert “2 veces al año” after “500 $”) passed
          3 for, 0 against, 0 abstaining; 3 of 4 present; needed 2 (more than 1/2 of votes cast)
      2027-01-03 acta.txt:3: the motion passed
          3 for, 0 against, 0 abstaining; 3 of 4 present; needed 2 (more than 1/2 of votes cast)

    M2 (ordinary): ADOPTED on 2027-01-03
      Wording:  “Pagar 500 $ 2 veces al año.”
      As moved: “Pagar 500 pesos 2 veces al año.”
      2027-01-03 acta.txt:4: moved
      2027-01-03 acta.txt:5: amendment 1 (strike “pesos” and insert “$”) passed
          3 for, 0 against, 0 abstaining; 3 of 4 present; needed 2 (more than 1/2 of votes cast)
      2027-01-03 acta.txt:5: the motion passed
          3 for, 0 against, 0 abstaining; 3 of 4 present; needed 2 (more than 1/2 of votes cast)

    M3 (ordinary): ADOPTED on 2027-01-03
      Wording:  “Pagar $ 2 veces.”
      As moved: “Pagar $500 2 veces.”
      2027-01-03 acta.txt:6: moved
      2027-01-03 acta.txt:7: amendment 1 (strike “500”) passed
          3 for, 0 against, 0 abstaining; 3 of 4 present; needed 2 (more than 1/2 of votes cast)
      2027-01-03 acta.txt:7: the motion passed
          3 for, 0 against, 0 abstaining; 3 of 4 present; needed 2 (more than 1/2 of votes cast)

    M4 (ordinary): ADOPTED on 2027-01-03
      Wording:  “Dar el % de la cosecha.”
      As moved: “Dar el monto de la cosecha.”
      2027-01-03 acta.txt:8: moved
      2027-01-03 acta.txt:9: amendment 1 (strike “monto” and insert “%”) passed
          3 for, 0 against, 0 abstaining; 3 of 4 present; needed 2 (more than 1/2 of votes cast)
      2027-01-03 acta.txt:9: the motion passed
          3 for, 0 against, 0 abstaining; 3 of 4 present; needed 2 (more than 1/2 of votes cast)

    M5 (ordinary): ADOPTED on 2027-01-03
      Wording:  “Pagar $500 al mes.”
      As moved: “Pagar 500 al mes.”
      2027-01-03 acta.txt:10: moved
      2027-01-03 acta.txt:11: amendment 1 (insert “$” before “500”) passed
          3 for, 0 against, 0 abstaining; 3 of 4 present; needed 2 (more than 1/2 of votes cast)
      2027-01-03 acta.txt:11: the motion passed
          3 for, 0 against, 0 abstaining; 3 of 4 present; needed 2 (more than 1/2 of votes cast)

    M6 (ordinary): ADOPTED on 2027-01-03
      Wording:  “Dar 10% de la renta.”
      As moved: “Dar 10 de la renta.”
      2027-01-03 acta.txt:12: moved
      2027-01-03 acta.txt:13: amendment 1 (insert “%” after “10”) passed
          3 for, 0 against, 0 abstaining; 3 of 4 present; needed 2 (more than 1/2 of votes cast)
      2027-01-03 acta.txt:13: the motion passed
          3 for, 0 against, 0 abstaining; 3 of 4 present; needed 2 (more than 1/2 of votes cast)

    No flags.

    """

  expect run_on_acta(acta) == clean(stdout)
}
