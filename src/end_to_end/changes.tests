// Tests, through the whole command, the marks that change the roll and the rules.
import server/scenarios
import ../main { clean, flagged, four_members, refusal, run_on_acta, run_on_files }

with scenarios

fn with_casting_vote() -> Text {
  four_members.replace("kind: ordinary\n", "kind: ordinary\ntie: casting vote\n")
}

test "an heir takes a member's place, and the earlier vote stands" {
  enero = """
    [meeting: 2027-01-03] [arrive: Ana Pérez, Benito Ruiz, Darío Luna]
    [motion: M1, land, "Rentar La Loma."] [vote: 2 for, 1 against, passed]
    """

  febrero = """
    [meeting: 2027-02-07] Falleció don Darío [remove: Darío Luna], y lo sucede [admit: Elena Luna].
    [arrive: Ana Pérez, Benito Ruiz, Elena Luna]
    [motion: M2, land, "Rentar El Llano."] [vote: 3 for, 0 against, passed]
    """

  stdout = """
    REGISTER OF DECISIONS

    M1 (land): ADOPTED on 2027-01-03
      Wording:  “Rentar La Loma.”
      2027-01-03 enero.txt:2: moved
      2027-01-03 enero.txt:2: the motion passed
          2 for, 1 against, 0 abstaining; 3 of 4 present; needed 2 (at least 2/3 of members present)

    M2 (land): ADOPTED on 2027-02-07
      Wording:  “Rentar El Llano.”
      2027-02-07 febrero.txt:3: moved
      2027-02-07 febrero.txt:3: the motion passed
          3 for, 0 against, 0 abstaining; 3 of 4 present; needed 2 (at least 2/3 of members present)

    CHANGES

    2027-02-07 febrero.txt:1: Darío Luna removed; 3 on the roll
    2027-02-07 febrero.txt:1: Elena Luna admitted; 4 on the roll
    Roll now: Ana Pérez, Benito Ruiz, Celia Montes, Elena Luna

    No flags.

    """

  expect run_on_files([("enero.txt", enero), ("febrero.txt", febrero)]) == clean(stdout)
}

test "names are admitted and removed in order, and a slip changes nothing" {
  acta = """
    [meeting: 2027-01-03] [arrive: Ana Pérez, Benito Ruiz, Celia Montes, Darío Luna]
    [admit: Ana Pérez, Saúl Paz, saúl paz]
    [remove: Nadie, Rosa Mora, benito ruiz]
    [admit: Benito RUIZ]
    [motion: M1, ordinary, "Reparar el camino."] [vote: 2 for, 1 against, passed]
    [motion: M2, ordinary, "Comprar una bomba."] [arrive: Benito Ruiz] [remove: Saúl Paz]
    [vote: 3 for, 1 against, passed]
    """

  stdout = """
    REGISTER OF DECISIONS

    M1 (ordinary): ADOPTED on 2027-01-03
      Wording:  “Reparar el camino.”
      2027-01-03 acta.txt:5: moved
      2027-01-03 acta.txt:5: the motion passed
          2 for, 1 against, 0 abstaining; 3 of 5 present; needed 2 (more than 1/2 of votes cast)

    M2 (ordinary): ADOPTED on 2027-01-03
      Wording:  “Comprar una bomba.”
      2027-01-03 acta.txt:6: moved
      2027-01-03 acta.txt:7: the motion passed
          3 for, 1 against, 0 abstaining; 4 of 4 present; needed 3 (more than 1/2 of votes cast)

    CHANGES

    2027-01-03 acta.txt:2: Saúl Paz admitted; 5 on the roll
    2027-01-03 acta.txt:3: benito ruiz removed; 4 on the roll
    2027-01-03 acta.txt:4: Benito RUIZ admitted; 5 on the roll
    2027-01-03 acta.txt:6: Saúl Paz removed; 4 on the roll
    Roll now: Ana Pérez, Celia Montes, Darío Luna, Benito RUIZ

    FLAGS

    acta.txt:2: Ana Pérez is admitted, but was already a member
    acta.txt:2: saúl paz is admitted, but was already a member
    acta.txt:3: Nadie is removed, but wasn't a member
    acta.txt:3: Rosa Mora is removed, but wasn't a member

    """

  expect run_on_acta(acta) == flagged(stdout)
}

test "removing the last member is refused" {
  acta = """
    [meeting: 2027-01-03] [remove: Ana Pérez, Benito Ruiz]
    [remove: Celia Montes, Darío Luna]
    """

  expect run_on_acta(acta) == refusal("acta.txt:2: the last member can't be removed")
}

test "of those whom a motion admits, only the guest in the room counts at once" {
  acta = """
    [meeting: 2027-01-03] [arrive: Ana Pérez, Benito Ruiz, Celia Montes, Darío Luna]
    [arrive: Rosa Mora, Pedro Gil] [leave: Pedro Gil]
    [motion: M1, ordinary, "Aceptar a Rosa Mora, Pedro Gil y Saúl Paz."] [vote: 3 for, 1 against, passed]
    [admit: Rosa Mora, Pedro Gil, Saúl Paz, by m1]
    [motion: M2, ordinary, "Reparar el camino."] [vote: 3 for, 2 against, passed]
    [motion: M3, land, "Rentar La Loma."] [vote: 5 for, 0 against, passed]
    """

  stdout = """
    REGISTER OF DECISIONS

    M1 (ordinary): ADOPTED on 2027-01-03
      Wording:  “Aceptar a Rosa Mora, Pedro Gil y Saúl Paz.”
      2027-01-03 acta.txt:3: moved
      2027-01-03 acta.txt:3: the motion passed
          3 for, 1 against, 0 abstaining; 4 of 4 present; needed 3 (more than 1/2 of votes cast)

    M2 (ordinary): ADOPTED on 2027-01-03
      Wording:  “Reparar el camino.”
      2027-01-03 acta.txt:5: moved
      2027-01-03 acta.txt:5: the motion passed
          3 for, 2 against, 0 abstaining; 5 of 7 present; needed 3 (more than 1/2 of votes cast)

    M3 (land): VOID on 2027-01-03, IN DOUBT (see the flags)
      Wording:  “Rentar La Loma.”
      2027-01-03 acta.txt:6: moved
      2027-01-03 acta.txt:6: the motion had a void vote, but was recorded as passed
          5 for, 0 against, 0 abstaining; 5 of 7 present

    CHANGES

    2027-01-03 acta.txt:4: Rosa Mora admitted by M1; 5 on the roll
    2027-01-03 acta.txt:4: Pedro Gil admitted by M1; 6 on the roll
    2027-01-03 acta.txt:4: Saúl Paz admitted by M1; 7 on the roll
    Roll now: Ana Pérez, Benito Ruiz, Celia Montes, Darío Luna, Rosa Mora, Pedro Gil, Saúl Paz

    FLAGS

    acta.txt:6: M3: no quorum, with 5 present and 6 needed
    acta.txt:6: M3: recorded as passed, but it had a void vote: 5 for, 0 against, 0 abstaining; 5 of 7 present

    """

  expect run_on_acta(acta, four_members + "guest: Pedro Gil") == flagged(stdout)
}

test "a change isn't made by a motion that failed, or that passes later" {
  acta = """
    [meeting: 2027-01-03] [arrive: Ana Pérez, Benito Ruiz, Celia Montes, Darío Luna] [arrive: Rosa Mora]
    [motion: M1, ordinary, "Aceptar a Rosa Mora."] [vote: 2 for, 2 against, passed]
    [admit: Rosa Mora, Ana Pérez, by M1]
    [motion: M2, ordinary, "Reparar el camino."] [vote: 3 for, 2 against, passed]
    [motion: M3, ordinary, "Separar a Darío Luna."] [remove: Darío Luna, by M3]
    [vote: 3 for, 1 against, passed]
    """

  stdout = """
    REGISTER OF DECISIONS

    M1 (ordinary): REJECTED on 2027-01-03, IN DOUBT (see the flags)
      Wording:  “Aceptar a Rosa Mora.”
      2027-01-03 acta.txt:2: moved
      2027-01-03 acta.txt:2: the motion failed, but was recorded as passed
          2 for, 2 against, 0 abstaining; 4 of 4 present; needed 3 (more than 1/2 of votes cast)

    M2 (ordinary): VOID on 2027-01-03, IN DOUBT (see the flags)
      Wording:  “Reparar el camino.”
      2027-01-03 acta.txt:4: moved
      2027-01-03 acta.txt:4: the motion had a void vote, but was recorded as passed
          3 for, 2 against, 0 abstaining; 4 of 4 present

    M3 (ordinary): ADOPTED on 2027-01-03, IN DOUBT (see the flags)
      Wording:  “Separar a Darío Luna.”
      2027-01-03 acta.txt:5: moved
      2027-01-03 acta.txt:6: the motion passed
          3 for, 1 against, 0 abstaining; 4 of 4 present; needed 3 (more than 1/2 of votes cast)

    FLAGS

    acta.txt:2: M1: recorded as passed, but it failed: 2 for, 2 against, 0 abstaining; 4 of 4 present; needed 3 (more than 1/2 of votes cast)
    acta.txt:3: M1: not adopted, so this change isn't made
    acta.txt:4: M2: more ballots (5) than members present (4)
    acta.txt:4: M2: recorded as passed, but it had a void vote: 3 for, 2 against, 0 abstaining; 4 of 4 present
    acta.txt:5: M3: not adopted, so this change isn't made

    """

  expect run_on_acta(acta, with_casting_vote()) == flagged(stdout)
}

test "a motion that is adopted in doubt still removes a member" {
  acta = """
    [meeting: 2027-01-03] [arrive: Ana Pérez, Benito Ruiz, Celia Montes, Darío Luna]
    [motion: M1, ordinary, "Separar a Darío Luna."] [vote: 3 for, 1 against, failed]
    [remove: Darío Luna, by M1]
    [motion: M2, ordinary, "Reparar el camino."] [vote: 3 for, 1 against, passed]
    [leave: Darío Luna]
    [motion: M3, ordinary, "Comprar una bomba."] [vote: 2 for, 1 against, passed]
    [meeting: 2027-02-07] [arrive: Ana Pérez, Benito Ruiz, Celia Montes, Darío Luna]
    [motion: M4, land, "Rentar La Loma."] [vote: 2 for, 1 against, passed]
    """

  stdout = """
    REGISTER OF DECISIONS

    M1 (ordinary): ADOPTED on 2027-01-03, IN DOUBT (see the flags)
      Wording:  “Separar a Darío Luna.”
      2027-01-03 acta.txt:2: moved
      2027-01-03 acta.txt:2: the motion passed, but was recorded as failed
          3 for, 1 against, 0 abstaining; 4 of 4 present; needed 3 (more than 1/2 of votes cast)

    M2 (ordinary): VOID on 2027-01-03, IN DOUBT (see the flags)
      Wording:  “Reparar el camino.”
      2027-01-03 acta.txt:4: moved
      2027-01-03 acta.txt:4: the motion had a void vote, but was recorded as passed
          3 for, 1 against, 0 abstaining; 3 of 3 present

    M3 (ordinary): ADOPTED on 2027-01-03
      Wording:  “Comprar una bomba.”
      2027-01-03 acta.txt:6: moved
      2027-01-03 acta.txt:6: the motion passed
          2 for, 1 against, 0 abstaining; 3 of 3 present; needed 2 (more than 1/2 of votes cast)

    M4 (land): ADOPTED on 2027-02-07
      Wording:  “Rentar La Loma.”
      2027-02-07 acta.txt:8: moved
      2027-02-07 acta.txt:8: the motion passed
          2 for, 1 against, 0 abstaining; 3 of 3 present; needed 2 (at least 2/3 of members present)

    CHANGES

    2027-01-03 acta.txt:3: Darío Luna removed by M1; 3 on the roll
    Roll now: Ana Pérez, Benito Ruiz, Celia Montes

    FLAGS

    acta.txt:2: M1: recorded as failed, but it passed: 3 for, 1 against, 0 abstaining; 4 of 4 present; needed 3 (more than 1/2 of votes cast)
    acta.txt:4: M2: more ballots (4) than members present (3)
    acta.txt:4: M2: recorded as passed, but it had a void vote: 3 for, 1 against, 0 abstaining; 3 of 3 present
    acta.txt:7: Darío Luna is no longer a member, and isn't counted

    """

  expect run_on_acta(acta) == flagged(stdout)
}

test "a change by a motion that hasn't been moved is refused" {
  acta = """
    [meeting: 2027-01-03] [arrive: Ana Pérez, Benito Ruiz, Celia Montes, Darío Luna]
    [admit: Rosa Mora, by M9]
    [motion: M9, ordinary, "Aceptar a Rosa Mora."] [vote: 3 for, 1 against, passed]
    """

  expect run_on_acta(acta) == refusal("acta.txt:2: there is no motion M9")
}

test "a postponed motion returns under the rules as they were changed" {
  enero = """
    [meeting: 2027-01-03] [arrive: Ana Pérez, Benito Ruiz, Celia Montes, Darío Luna]
    [motion: M1, land, "Rentar La Loma."] [postpone] [vote: 4 for, 0 against, passed]
    [motion: M2, ordinary, "Reformar el reglamento."] [vote: 2 for, 2 against, casting vote for, passed]
    [rule: land, majority: at least 3/4 of all members, by M2]
    [rule: land, quorum: at least 1/2, by M2]
    [rule: ordinary, tie: none, by M2]
    """

  febrero = """
    [meeting: 2027-02-07, second call] [arrive: Ana Pérez, Benito Ruiz]
    [resume: M1] [vote: 2 for, 0 against, failed]
    [arrive: Celia Montes, Darío Luna]
    [motion: M3, ordinary, "Comprar una bomba."] [vote: 2 for, 2 against, casting vote for, passed]
    """

  stdout = """
    REGISTER OF DECISIONS

    M1 (land): REJECTED on 2027-02-07
      Wording:  “Rentar La Loma.”
      2027-01-03 enero.txt:2: moved
      2027-01-03 enero.txt:2: the postponement passed
          4 for, 0 against, 0 abstaining; 4 of 4 present; needed 3 (more than 1/2 of votes cast)
      2027-02-07 febrero.txt:2: resumed
      2027-02-07 febrero.txt:2: the motion failed
          2 for, 0 against, 0 abstaining; 2 of 4 present; needed 3 (at least 3/4 of all members)

    M2 (ordinary): ADOPTED on 2027-01-03
      Wording:  “Reformar el reglamento.”
      2027-01-03 enero.txt:3: moved
      2027-01-03 enero.txt:3: the motion passed
          2 for, 2 against, 0 abstaining, casting vote for; 4 of 4 present; needed 3 (more than 1/2 of votes cast)

    M3 (ordinary): REJECTED on 2027-02-07, IN DOUBT (see the flags)
      Wording:  “Comprar una bomba.”
      2027-02-07 febrero.txt:4: moved
      2027-02-07 febrero.txt:4: the motion failed, but was recorded as passed
          2 for, 2 against, 0 abstaining, casting vote for; 4 of 4 present; needed 3 (more than 1/2 of votes cast)

    CHANGES

    2027-01-03 enero.txt:4: land changed by M2; majority: at least 3/4 of all members
    2027-01-03 enero.txt:5: land changed by M2; quorum: at least 1/2
    2027-01-03 enero.txt:6: ordinary changed by M2; tie: none
    Roll now: Ana Pérez, Benito Ruiz, Celia Montes, Darío Luna

    FLAGS

    febrero.txt:4: M3: the casting vote is ignored, since the rule doesn't give one
    febrero.txt:4: M3: recorded as passed, but it failed: 2 for, 2 against, 0 abstaining, casting vote for; 4 of 4 present; needed 3 (more than 1/2 of votes cast)

    """

  expect run_on_files([("enero.txt", enero), ("febrero.txt", febrero)], with_casting_vote())
    == flagged(stdout)
}

test "only a mark may take the casting vote away" {
  rules = four_members.replace("votes cast\n\nkind: land", "votes cast\ntie: none\n\nkind: land")
  acta = "[meeting: 2027-01-03] [arrive: Ana Pérez, Benito Ruiz, Celia Montes, Rosa Mora]"
  expect run_on_acta(acta, rules) == refusal(`rules.txt:10: expected "tie: casting vote"`)
}
