// Tests, through the whole command, the spaces at an amendment's seams.
import server/scenarios
import ../main { clean, run_on_acta }

with scenarios

test "an insertion doesn't run into the number after it" {
  acta = """
    [meeting: 2027-01-03] [arrive: Ana Pérez, Benito Ruiz, Celia Montes, Darío Luna]
    [motion: M1, ordinary, "Recargo: .5% al mes."]
    [amend: insert "desde 2028" after "Recargo:"] [vote: 3 for, 1 against, passed]
    [vote: 3 for, 1 against, passed]
    """

  stdout = """
    REGISTER OF DECISIONS

    M1 (ordinary): ADOPTED on 2027-01-03
      Wording:  “Recargo: desde 2028 .5% al mes.”
      As moved: “Recargo: .5% al mes.”
      2027-01-03 acta.txt:2: moved
      2027-01-03 acta.txt:3: amendment 1 (insert “desde 2028” after “Recargo:”) passed
          3 for, 1 against, 0 abstaining; 4 of 4 present; needed 3 (more than 1/2 of votes cast)
      2027-01-03 acta.txt:4: the motion passed
          3 for, 1 against, 0 abstaining; 4 of 4 present; needed 3 (more than 1/2 of votes cast)

    No flags.

    """

  expect run_on_acta(acta) == clean(stdout)
}

test "a replacement doesn't run into the number before it" {
  acta = """
    [meeting: 2027-01-03] [arrive: Ana Pérez, Benito Ruiz, Celia Montes, Rosa Mora]
    [motion: M1, ordinary, "Cobrar desde 2027, sin recargo."]
    [amend: strike ", sin recargo" insert ".5% de recargo"] [vote: 3 for, 0 against, passed] [vote: 3 for, 0 against, passed]
    [motion: M2, ordinary, "Cuota: 5%."]
    [amend: strike ": 5%" insert ".5%"] [vote: 3 for, 0 against, passed] [vote: 3 for, 0 against, passed]
    [motion: M3, ordinary, "Cobrar desde 2027, sin recargo."]
    [amend: strike ", sin recargo" insert "; con recargo"] [vote: 3 for, 0 against, passed] [vote: 3 for, 0 against, passed]
    [motion: M4, ordinary, "Pagar $500."]
    [amend: insert ".50" after "500"] [vote: 3 for, 0 against, passed] [vote: 3 for, 0 against, passed]
    """

  stdout = """
    REGISTER OF DECISIONS

    M1 (ordinary): ADOPTED on 2027-01-03
      Wording:  “Cobrar desde 2027 .5% de recargo.”
      As moved: “Cobrar desde 2027, sin recargo.”
      2027-01-03 acta.txt:2: moved
      2027-01-03 acta.txt:3: amendment 1 (strike “, sin recargo” and insert “.5% de recargo”) passed
          3 for, 0 against, 0 abstaining; 3 of 4 present; needed 2 (more than 1/2 of votes cast)
      2027-01-03 acta.txt:3: the motion passed
          3 for, 0 against, 0 abstaining; 3 of 4 present; needed 2 (more than 1/2 of votes cast)

    M2 (ordinary): ADOPTED on 2027-01-03
      Wording:  “Cuota .5%.”
      As moved: “Cuota: 5%.”
      2027-01-03 acta.txt:4: moved
      2027-01-03 acta.txt:5: amendment 1 (strike “: 5%” and insert “.5%”) passed
          3 for, 0 against, 0 abstaining; 3 of 4 present; needed 2 (more than 1/2 of votes cast)
      2027-01-03 acta.txt:5: the motion passed
          3 for, 0 against, 0 abstaining; 3 of 4 present; needed 2 (more than 1/2 of votes cast)

    M3 (ordinary): ADOPTED on 2027-01-03
      Wording:  “Cobrar desde 2027; con recargo.”
      As moved: “Cobrar desde 2027, sin recargo.”
      2027-01-03 acta.txt:6: moved
      2027-01-03 acta.txt:7: amendment 1 (strike “, sin recargo” and insert “; con recargo”) passed
          3 for, 0 against, 0 abstaining; 3 of 4 present; needed 2 (more than 1/2 of votes cast)
      2027-01-03 acta.txt:7: the motion passed
          3 for, 0 against, 0 abstaining; 3 of 4 present; needed 2 (more than 1/2 of votes cast)

    M4 (ordinary): ADOPTED on 2027-01-03
      Wording:  “Pagar $500.50.”
      As moved: “Pagar $500.”
      2027-01-03 acta.txt:8: moved
      2027-01-03 acta.txt:9: amendment 1 (insert “.50” after “500”) passed
          3 for, 0 against, 0 abstaining; 3 of 4 present; needed 2 (more than 1/2 of votes cast)
      2027-01-03 acta.txt:9: the motion passed
          3 for, 0 against, 0 abstaining; 3 of 4 present; needed 2 (more than 1/2 of votes cast)

    No flags.

    """

  expect run_on_acta(acta) == clean(stdout)
}

test "a sign with no word of its own doesn't move to a neighbor" {
  acta = """
    [meeting: 2027-01-03] [arrive: Ana Pérez, Benito Ruiz, Celia Montes, Rosa Mora]
    [motion: M1, ordinary, "Pagar 500 $."]
    [amend: insert "2 veces al año" after "500 $"] [vote: 3 for, 0 against, passed] [vote: 3 for, 0 against, passed]
    [motion: M2, ordinary, "Pagar 500 pesos 2 veces al año."]
    [amend: strike "pesos" insert "$"] [vote: 3 for, 0 against, passed] [vote: 3 for, 0 against, passed]
    [motion: M3, ordinary, "Pagar $500 2 veces."]
    [amend: strike "500"] [vote: 3 for, 0 against, passed] [vote: 3 for, 0 against, passed]
    [motion: M4, ordinary, "Dar el monto de la cosecha."]
    [amend: strike "monto" insert "%"] [vote: 3 for, 0 against, passed] [vote: 3 for, 0 against, passed]
    [motion: M5, ordinary, "Pagar 500 al mes."]
    [amend: insert "$" before "500"] [vote: 3 for, 0 against, passed] [vote: 3 for, 0 against, passed]
    [motion: M6, ordinary, "Dar 10 de la renta."]
    [amend: insert "%" after "10"] [vote: 3 for, 0 against, passed] [vote: 3 for, 0 against, passed]
    """

  stdout = """
    REGISTER OF DECISIONS

    M1 (ordinary): ADOPTED on 2027-01-03
      Wording:  “Pagar 500 $ 2 veces al año.”
      As moved: “Pagar 500 $.”
      2027-01-03 acta.txt:2: moved
      2027-01-03 acta.txt:3: amendment 1 (insert “2 veces al año” after “500 $”) passed
          3 for, 0 against, 0 abstaining; 3 of 4 present; needed 2 (more than 1/2 of votes cast)
      2027-01-03 acta.txt:3: the motion passed
          3 for, 0 against, 0 abstaining; 3 of 4 present; needed 2 (more than 1/2 of votes cast)

    M2 (ordinary): ADOPTED on 2027-01-03
      Wording:  “Pagar 500 $ 2 veces al año.”
      As moved: “Pagar 500 pesos 2 veces al año.”
      2027-01-03 acta.txt:4: moved
      2027-01-03 acta.txt:5: amendment 1 (strike “pesos” and insert “$”) passed
          3 for, 0 against, 0 abstaining; 3 of 4 present; needed 2 (more than 1/2 of votes cast)
      2027-01-03 acta.txt:5: the motion passed
          3 for, 0 against, 0 abstaining; 3 of 4 present; needed 2 (more than 1/2 of votes cast)

    M3 (ordinary): ADOPTED on 2027-01-03
      Wording:  “Pagar $ 2 veces.”
      As moved: “Pagar $500 2 veces.”
      2027-01-03 acta.txt:6: moved
      2027-01-03 acta.txt:7: amendment 1 (strike “500”) passed
          3 for, 0 against, 0 abstaining; 3 of 4 present; needed 2 (more than 1/2 of votes cast)
      2027-01-03 acta.txt:7: the motion passed
          3 for, 0 against, 0 abstaining; 3 of 4 present; needed 2 (more than 1/2 of votes cast)

    M4 (ordinary): ADOPTED on 2027-01-03
      Wording:  “Dar el % de la cosecha.”
      As moved: “Dar el monto de la cosecha.”
      2027-01-03 acta.txt:8: moved
      2027-01-03 acta.txt:9: amendment 1 (strike “monto” and insert “%”) passed
          3 for, 0 against, 0 abstaining; 3 of 4 present; needed 2 (more than 1/2 of votes cast)
      2027-01-03 acta.txt:9: the motion passed
          3 for, 0 against, 0 abstaining; 3 of 4 present; needed 2 (more than 1/2 of votes cast)

    M5 (ordinary): ADOPTED on 2027-01-03
      Wording:  “Pagar $500 al mes.”
      As moved: “Pagar 500 al mes.”
      2027-01-03 acta.txt:10: moved
      2027-01-03 acta.txt:11: amendment 1 (insert “$” before “500”) passed
          3 for, 0 against, 0 abstaining; 3 of 4 present; needed 2 (more than 1/2 of votes cast)
      2027-01-03 acta.txt:11: the motion passed
          3 for, 0 against, 0 abstaining; 3 of 4 present; needed 2 (more than 1/2 of votes cast)

    M6 (ordinary): ADOPTED on 2027-01-03
      Wording:  “Dar 10% de la renta.”
      As moved: “Dar 10 de la renta.”
      2027-01-03 acta.txt:12: moved
      2027-01-03 acta.txt:13: amendment 1 (insert “%” after “10”) passed
          3 for, 0 against, 0 abstaining; 3 of 4 present; needed 2 (more than 1/2 of votes cast)
      2027-01-03 acta.txt:13: the motion passed
          3 for, 0 against, 0 abstaining; 3 of 4 present; needed 2 (more than 1/2 of votes cast)

    No flags.

    """

  expect run_on_acta(acta) == clean(stdout)
}

test "a sign or a point keeps its own word, and doesn't take another" {
  acta = """
    [meeting: 2027-01-03] [arrive: Ana Pérez, Benito Ruiz, Celia Montes, Rosa Mora]
    [motion: M1, ordinary, "Cobrar 5% anual."]
    [amend: strike "% anual" insert "% al mes"] [vote: unanimous, passed] [vote: unanimous, passed]
    [motion: M2, ordinary, "Pagar 500 2 veces."]
    [amend: insert "$" after "500"] [vote: unanimous, passed] [vote: unanimous, passed]
    [motion: M3, ordinary, "Pagar 500 al mes."]
    [amend: insert "hasta $" after "Pagar"] [vote: unanimous, passed] [vote: unanimous, passed]
    [motion: M4, ordinary, "Cobrar el 5%/mes."]
    [amend: strike "el 5%" insert "un 6%"] [vote: unanimous, passed] [vote: unanimous, passed]
    [motion: M5, ordinary, "Dar 10%. (a)5 ha serán del ejido."]
    [amend: strike "(a)"] [vote: unanimous, passed] [vote: unanimous, passed]
    """

  stdout = """
    REGISTER OF DECISIONS

    M1 (ordinary): ADOPTED on 2027-01-03
      Wording:  “Cobrar 5% al mes.”
      As moved: “Cobrar 5% anual.”
      2027-01-03 acta.txt:2: moved
      2027-01-03 acta.txt:3: amendment 1 (strike “% anual” and insert “% al mes”) passed
          unanimously for; 3 of 4 present
      2027-01-03 acta.txt:3: the motion passed
          unanimously for; 3 of 4 present

    M2 (ordinary): ADOPTED on 2027-01-03
      Wording:  “Pagar 500 $ 2 veces.”
      As moved: “Pagar 500 2 veces.”
      2027-01-03 acta.txt:4: moved
      2027-01-03 acta.txt:5: amendment 1 (insert “$” after “500”) passed
          unanimously for; 3 of 4 present
      2027-01-03 acta.txt:5: the motion passed
          unanimously for; 3 of 4 present

    M3 (ordinary): ADOPTED on 2027-01-03
      Wording:  “Pagar hasta $500 al mes.”
      As moved: “Pagar 500 al mes.”
      2027-01-03 acta.txt:6: moved
      2027-01-03 acta.txt:7: amendment 1 (insert “hasta $” after “Pagar”) passed
          unanimously for; 3 of 4 present
      2027-01-03 acta.txt:7: the motion passed
          unanimously for; 3 of 4 present

    M4 (ordinary): ADOPTED on 2027-01-03
      Wording:  “Cobrar un 6%/mes.”
      As moved: “Cobrar el 5%/mes.”
      2027-01-03 acta.txt:8: moved
      2027-01-03 acta.txt:9: amendment 1 (strike “el 5%” and insert “un 6%”) passed
          unanimously for; 3 of 4 present
      2027-01-03 acta.txt:9: the motion passed
          unanimously for; 3 of 4 present

    M5 (ordinary): ADOPTED on 2027-01-03
      Wording:  “Dar 10%. 5 ha serán del ejido.”
      As moved: “Dar 10%. (a)5 ha serán del ejido.”
      2027-01-03 acta.txt:10: moved
      2027-01-03 acta.txt:11: amendment 1 (strike “(a)”) passed
          unanimously for; 3 of 4 present
      2027-01-03 acta.txt:11: the motion passed
          unanimously for; 3 of 4 present

    No flags.

    """

  expect run_on_acta(acta) == clean(stdout)
}

test "apostrophes, a plus and parentheses are spaced as a typist would" {
  acta = """
    [meeting: 2027-01-03] [arrive: Ana Pérez, Benito Ruiz, Celia Montes, Rosa Mora]
    [motion: M1, ordinary, "Rentar K."]
    [amend: insert "'an" after "K"] [vote: unanimous, passed] [vote: unanimous, passed]
    [motion: M2, ordinary, "Rentar el paraje."]
    [amend: insert "'La Loma'" after "paraje"] [vote: unanimous, passed] [vote: unanimous, passed]
    [motion: M3, ordinary, "Pagar $500."]
    [amend: insert "+ IVA" after "500"] [vote: unanimous, passed] [vote: unanimous, passed]
    [motion: M4, ordinary, "Rentar el pozo (muy hondo)."]
    [amend: strike "muy"] [vote: unanimous, passed] [vote: unanimous, passed]
    """

  stdout = """
    REGISTER OF DECISIONS

    M1 (ordinary): ADOPTED on 2027-01-03
      Wording:  “Rentar K'an.”
      As moved: “Rentar K.”
      2027-01-03 acta.txt:2: moved
      2027-01-03 acta.txt:3: amendment 1 (insert “'an” after “K”) passed
          unanimously for; 3 of 4 present
      2027-01-03 acta.txt:3: the motion passed
          unanimously for; 3 of 4 present

    M2 (ordinary): ADOPTED on 2027-01-03
      Wording:  “Rentar el paraje 'La Loma'.”
      As moved: “Rentar el paraje.”
      2027-01-03 acta.txt:4: moved
      2027-01-03 acta.txt:5: amendment 1 (insert “'La Loma'” after “paraje”) passed
          unanimously for; 3 of 4 present
      2027-01-03 acta.txt:5: the motion passed
          unanimously for; 3 of 4 present

    M3 (ordinary): ADOPTED on 2027-01-03
      Wording:  “Pagar $500 + IVA.”
      As moved: “Pagar $500.”
      2027-01-03 acta.txt:6: moved
      2027-01-03 acta.txt:7: amendment 1 (insert “+ IVA” after “500”) passed
          unanimously for; 3 of 4 present
      2027-01-03 acta.txt:7: the motion passed
          unanimously for; 3 of 4 present

    M4 (ordinary): ADOPTED on 2027-01-03
      Wording:  “Rentar el pozo (hondo).”
      As moved: “Rentar el pozo (muy hondo).”
      2027-01-03 acta.txt:8: moved
      2027-01-03 acta.txt:9: amendment 1 (strike “muy”) passed
          unanimously for; 3 of 4 present
      2027-01-03 acta.txt:9: the motion passed
          unanimously for; 3 of 4 present

    No flags.

    """

  expect run_on_acta(acta) == clean(stdout)
}
