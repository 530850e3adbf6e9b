// Runs the real main on a simulated machine. This file has the helpers for that, and tests the
// command itself. The files in end_to_end/ use them to test one subject each.
import sim
import server/scenarios { CommandResult, run_command, start_command, write_file }

with scenarios

pub const example_rules: Str = embed "../example/rules.txt"
const january: Str = embed "../example/enero.txt"
const february: Str = embed "../example/febrero.txt"
const example_register: Str = embed "../example/register.txt"

// A test that needs anything else adds it to these rules.
pub const four_members = """
  member: Ana Pérez
  member: Benito Ruiz
  member: Celia Montes
  member: Darío Luna
  guest: Rosa Mora

  kind: ordinary
  quorum: more than 1/2
  majority: more than 1/2 of votes cast

  kind: land
  quorum: at least 3/4
  majority: at least 2/3 of members present

  kind: amendment
  quorum: more than 1/2
  majority: more than 1/2 of votes cast

  kind: postponement
  quorum: none
  majority: more than 1/2 of votes cast

  """

fn with_casting_vote() -> Text {
  four_members.replace("kind: ordinary\n", "kind: ordinary\ntie: casting vote\n")
}

// Each file is a name and its text.
fn with_files(files: [(Str, Str)], scene: fn()) {
  scenarios.run(main, autostart: false, files: files.map(file => (file.0, file.1.bytes)), scene)
}

fn example_files() -> List<(Str, Str)> {
  [("rules.txt", example_rules), ("enero.txt", january), ("febrero.txt", february)]
}

// Runs the tool on these files of minutes in order, with the rules in rules.txt.
pub fn run_on_files(
  files: [(Str, Str)],
  rules: Str = four_members,
  options: Str = "",
) -> CommandResult {
  var result = CommandResult { exit_code: 0 }
  with_files([("rules.txt", rules)], () => {
    for (name, text) in files { write_file(name, text) }
    result = run_command("{options} rules.txt {files.map(file => file.0).join(" ")}")
  })

  result
}

pub fn run_on_acta(acta: Str, rules: Str = four_members, options: Str = "") -> CommandResult {
  run_on_files([("acta.txt", acta)], rules, options)
}

pub fn clean(stdout: Str) -> CommandResult { CommandResult { exit_code: 0, stdout } }
pub fn flagged(stdout: Str) -> CommandResult { CommandResult { exit_code: 1, stdout } }

pub fn refusal(message: Str) -> CommandResult {
  CommandResult { exit_code: 2, stderr: "minutes: {message}\n" }
}

test "the example's register, with its flags" {
  with_files(example_files(), () => {
    expect run_command("rules.txt enero.txt febrero.txt") == flagged(example_register)
  })
}

test "minutes with nothing to flag exit with 0" {
  with_files(example_files(), () => {
    result = run_command("rules.txt enero.txt")
    expect result.exit_code == 0 and result.stdout.ends_with("\nNo flags.\n")
    expect result.stdout.contains("M2 (land): POSTPONED on 2027-01-03\n")
    expect result.stdout.contains("  Waiting:  amendment 1 (strike “diez” and insert “cinco”)\n")
  })
}

test "files saved on Windows give the same register" {
  with_files(example_files(), () => {
    for (name, text) in [("rules.txt", example_rules), ("enero.txt", january)] {
      write_file(name, "\u{feff}" + text.replace("\n", "\r\n"))
    }

    expect run_command("rules.txt enero.txt febrero.txt").stdout == example_register
  })
}

test "a soft hyphen doesn't hide that a word is in two places" {
  minutes = """
    [meeting: 2027-01-10, second call] [arrive: Ana Pérez]
    [motion: M1, ordinary, "Cerrar el ca\u{ad}mino y abrir el camino."]
    [amend: strike "camino" insert "pozo"] [vote: 1 for, 0 against, passed] [withdraw]
    """

  result = run_on_acta(minutes, example_rules)
  expect result.stdout.contains("  Wording:  “Cerrar el camino y abrir el camino.”\n")
  expect result.stdout.ends_with("are in more than one place, so quote more of them\n")
}

test "a zero-width space doesn't put a member on the roll twice" {
  expect run_on_acta(january, "member: Ana\nmember: Ana\u{200b}")
    == refusal("rules.txt:2: Ana is listed twice")
}

test "files that look the same give the same register" (positions: List<u16>) {
  with_files(example_files(), () => {
    for (name, text) in example_files() {
      var chars = text.char_list()
      for position in positions {
        unseen = sim.one_of(['\u{ad}', '\u{200b}', '\u{2060}', '\u{feff}'])
        chars.insert(Int(position) % chars.size, unseen)
      }

      write_file(name, chars.map(c => "{c}").join(""))
    }

    expect run_command("rules.txt enero.txt febrero.txt") == flagged(example_register)
  })
}

test "a copy of earlier minutes is refused, before any of its marks is traced" {
  enero = """
    [meeting: 2027-01-03] [arrive: Ana Pérez, Benito Ruiz, Celia Montes, Darío Luna]
    [motion: M1, ordinary, "Reparar el camino."] [postpone] [vote: 3 for, 1 against, passed]
    """

  febrero = """
    [meeting: 2027-02-07] [arrive: Ana Pérez, Benito Ruiz, Celia Montes, Darío Luna]
    [resume: M1] [amend: add "Y el pozo."] [vote: 3 for, 1 against, passed]
    [postpone] [vote: 3 for, 1 against, passed]
    """

  originals: List<(Str, Str)> = [("enero.txt", enero), ("febrero.txt", febrero)]
  refused = refusal("copia.txt:1: these are the same minutes as febrero.txt")
  expect run_on_files(originals + [("copia.txt", febrero)]) == refused

  traced = run_on_files(originals + [("copia.txt", febrero)], options: "--trace")
  expect traced.stderr == refused.stderr and not traced.stdout.contains("copia.txt")

  marked = "\u{feff}{febrero}"
  expect run_on_files(originals + [("copia.txt", marked)]) == refused
}

// These meetings are in order however they are arranged, so nothing else can refuse them.
test "a run is refused just when a text returns, under any name" (_round: u8) {
  stories: List<Text> = ["", " ", " Llueve.", " llueve.", " [arrive: Ana Pérez]"]
  var files = List<(Text, Text)>(), expected: CommandResult? = none
  for at in 0..=Sim.below(5) {
    text = "[meeting: 2027-01-10]{sim.one_of(stories)}"
    first = files.first_where(file => file.1 == text)?.0
    name = if Sim.below(2) == 0 { first else "acta{at}" } else { "acta{at}" }
    if expected is none and first is some(earlier) {
      expected = refusal("{name}:1: these are the same minutes as {earlier}")
    }

    files.push((name, text))
  }

  expect run_on_files(files.map(file => (file.0[..], file.1[..])))
    == (expected else clean("REGISTER OF DECISIONS\n\nNo motions.\n\nNo flags.\n"))
}

test "an heir takes a member's place, and the earlier vote stands" {
  enero = """
    [meeting: 2027-01-03] [arrive: Ana Pérez, Benito Ruiz, Darío Luna]
    [motion: M1, land, "Rentar La Loma."] [vote: 2 for, 1 against, passed]
    """

  febrero = """
    [meeting: 2027-02-07] Falleció don Darío [remove: Darío Luna], y lo sucede [admit: Elena Luna].
    [arrive: Ana Pérez, Benito Ruiz, Elena Luna]
    [motion: M2, land, "Rentar El Llano."] [vote: 3 for, 0 against, passed]
    """

  stdout = """
    REGISTER OF DECISIONS

    M1 (land): ADOPTED on 2027-01-03
      Wording:  “Rentar La Loma.”
      2027-01-03 enero.txt:2: moved
      2027-01-03 enero.txt:2: the motion passed
          2 for, 1 against, 0 abstaining; 3 of 4 present; needed 2 (at least 2/3 of members present)

    M2 (land): ADOPTED on 2027-02-07
      Wording:  “Rentar El Llano.”
      2027-02-07 febrero.txt:3: moved
      2027-02-07 febrero.txt:3: the motion passed
          3 for, 0 against, 0 abstaining; 3 of 4 present; needed 2 (at least 2/3 of members present)

    CHANGES

    2027-02-07 febrero.txt:1: Darío Luna removed; 3 on the roll
    2027-02-07 febrero.txt:1: Elena Luna admitted; 4 on the roll
    Roll now: Ana Pérez, Benito Ruiz, Celia Montes, Elena Luna

    No flags.

    """

  expect run_on_files([("enero.txt", enero), ("febrero.txt", febrero)]) == clean(stdout)
}

test "names are admitted and removed in order, and a slip changes nothing" {
  acta = """
    [meeting: 2027-01-03] [arrive: Ana Pérez, Benito Ruiz, Celia Montes, Darío Luna]
    [admit: Ana Pérez, Saúl Paz, saúl paz]
    [remove: Nadie, Rosa Mora, benito ruiz]
    [admit: Benito RUIZ]
    [motion: M1, ordinary, "Reparar el camino."] [vote: 2 for, 1 against, passed]
    [motion: M2, ordinary, "Comprar una bomba."] [arrive: Benito Ruiz] [remove: Saúl Paz]
    [vote: 3 for, 1 against, passed]
    """

  stdout = """
    REGISTER OF DECISIONS

    M1 (ordinary): ADOPTED on 2027-01-03
      Wording:  “Reparar el camino.”
      2027-01-03 acta.txt:5: moved
      2027-01-03 acta.txt:5: the motion passed
          2 for, 1 against, 0 abstaining; 3 of 5 present; needed 2 (more than 1/2 of votes cast)

    M2 (ordinary): ADOPTED on 2027-01-03
      Wording:  “Comprar una bomba.”
      2027-01-03 acta.txt:6: moved
      2027-01-03 acta.txt:7: the motion passed
          3 for, 1 against, 0 abstaining; 4 of 4 present; needed 3 (more than 1/2 of votes cast)

    CHANGES

    2027-01-03 acta.txt:2: Saúl Paz admitted; 5 on the roll
    2027-01-03 acta.txt:3: benito ruiz removed; 4 on the roll
    2027-01-03 acta.txt:4: Benito RUIZ admitted; 5 on the roll
    2027-01-03 acta.txt:6: Saúl Paz removed; 4 on the roll
    Roll now: Ana Pérez, Celia Montes, Darío Luna, Benito RUIZ

    FLAGS

    acta.txt:2: Ana Pérez is admitted, but was already a member
    acta.txt:2: saúl paz is admitted, but was already a member
    acta.txt:3: Nadie is removed, but wasn't a member
    acta.txt:3: Rosa Mora is removed, but wasn't a member

    """

  expect run_on_acta(acta) == flagged(stdout)
}

test "removing the last member is refused" {
  acta = """
    [meeting: 2027-01-03] [remove: Ana Pérez, Benito Ruiz]
    [remove: Celia Montes, Darío Luna]
    """

  expect run_on_acta(acta) == refusal("acta.txt:2: the last member can't be removed")
}

test "of those whom a motion admits, only the guest in the room counts at once" {
  acta = """
    [meeting: 2027-01-03] [arrive: Ana Pérez, Benito Ruiz, Celia Montes, Darío Luna]
    [arrive: Rosa Mora, Pedro Gil] [leave: Pedro Gil]
    [motion: M1, ordinary, "Aceptar a Rosa Mora, Pedro Gil y Saúl Paz."] [vote: 3 for, 1 against, passed]
    [admit: Rosa Mora, Pedro Gil, Saúl Paz, by m1]
    [motion: M2, ordinary, "Reparar el camino."] [vote: 3 for, 2 against, passed]
    [motion: M3, land, "Rentar La Loma."] [vote: 5 for, 0 against, passed]
    """

  stdout = """
    REGISTER OF DECISIONS

    M1 (ordinary): ADOPTED on 2027-01-03
      Wording:  “Aceptar a Rosa Mora, Pedro Gil y Saúl Paz.”
      2027-01-03 acta.txt:3: moved
      2027-01-03 acta.txt:3: the motion passed
          3 for, 1 against, 0 abstaining; 4 of 4 present; needed 3 (more than 1/2 of votes cast)

    M2 (ordinary): ADOPTED on 2027-01-03
      Wording:  “Reparar el camino.”
      2027-01-03 acta.txt:5: moved
      2027-01-03 acta.txt:5: the motion passed
          3 for, 2 against, 0 abstaining; 5 of 7 present; needed 3 (more than 1/2 of votes cast)

    M3 (land): VOID on 2027-01-03, IN DOUBT (see the flags)
      Wording:  “Rentar La Loma.”
      2027-01-03 acta.txt:6: moved
      2027-01-03 acta.txt:6: the motion had a void vote, but was recorded as passed
          5 for, 0 against, 0 abstaining; 5 of 7 present

    CHANGES

    2027-01-03 acta.txt:4: Rosa Mora admitted by M1; 5 on the roll
    2027-01-03 acta.txt:4: Pedro Gil admitted by M1; 6 on the roll
    2027-01-03 acta.txt:4: Saúl Paz admitted by M1; 7 on the roll
    Roll now: Ana Pérez, Benito Ruiz, Celia Montes, Darío Luna, Rosa Mora, Pedro Gil, Saúl Paz

    FLAGS

    acta.txt:6: M3: no quorum, with 5 present and 6 needed
    acta.txt:6: M3: recorded as passed, but it had a void vote: 5 for, 0 against, 0 abstaining; 5 of 7 present

    """

  expect run_on_acta(acta, four_members + "guest: Pedro Gil") == flagged(stdout)
}

test "a change isn't made by a motion that failed, or that passes later" {
  acta = """
    [meeting: 2027-01-03] [arrive: Ana Pérez, Benito Ruiz, Celia Montes, Darío Luna] [arrive: Rosa Mora]
    [motion: M1, ordinary, "Aceptar a Rosa Mora."] [vote: 2 for, 2 against, passed]
    [admit: Rosa Mora, Ana Pérez, by M1]
    [motion: M2, ordinary, "Reparar el camino."] [vote: 3 for, 2 against, passed]
    [motion: M3, ordinary, "Separar a Darío Luna."] [remove: Darío Luna, by M3]
    [vote: 3 for, 1 against, passed]
    """

  stdout = """
    REGISTER OF DECISIONS

    M1 (ordinary): REJECTED on 2027-01-03, IN DOUBT (see the flags)
      Wording:  “Aceptar a Rosa Mora.”
      2027-01-03 acta.txt:2: moved
      2027-01-03 acta.txt:2: the motion failed, but was recorded as passed
          2 for, 2 against, 0 abstaining; 4 of 4 present; needed 3 (more than 1/2 of votes cast)

    M2 (ordinary): VOID on 2027-01-03, IN DOUBT (see the flags)
      Wording:  “Reparar el camino.”
      2027-01-03 acta.txt:4: moved
      2027-01-03 acta.txt:4: the motion had a void vote, but was recorded as passed
          3 for, 2 against, 0 abstaining; 4 of 4 present

    M3 (ordinary): ADOPTED on 2027-01-03, IN DOUBT (see the flags)
      Wording:  “Separar a Darío Luna.”
      2027-01-03 acta.txt:5: moved
      2027-01-03 acta.txt:6: the motion passed
          3 for, 1 against, 0 abstaining; 4 of 4 present; needed 3 (more than 1/2 of votes cast)

    FLAGS

    acta.txt:2: M1: recorded as passed, but it failed: 2 for, 2 against, 0 abstaining; 4 of 4 present; needed 3 (more than 1/2 of votes cast)
    acta.txt:3: M1: not adopted, so this change isn't made
    acta.txt:4: M2: more ballots (5) than members present (4)
    acta.txt:4: M2: recorded as passed, but it had a void vote: 3 for, 2 against, 0 abstaining; 4 of 4 present
    acta.txt:5: M3: not adopted, so this change isn't made

    """

  expect run_on_acta(acta, with_casting_vote()) == flagged(stdout)
}

test "a motion that is adopted in doubt still removes a member" {
  acta = """
    [meeting: 2027-01-03] [arrive: Ana Pérez, Benito Ruiz, Celia Montes, Darío Luna]
    [motion: M1, ordinary, "Separar a Darío Luna."] [vote: 3 for, 1 against, failed]
    [remove: Darío Luna, by M1]
    [motion: M2, ordinary, "Reparar el camino."] [vote: 3 for, 1 against, passed]
    [leave: Darío Luna]
    [motion: M3, ordinary, "Comprar una bomba."] [vote: 2 for, 1 against, passed]
    [meeting: 2027-02-07] [arrive: Ana Pérez, Benito Ruiz, Celia Montes, Darío Luna]
    [motion: M4, land, "Rentar La Loma."] [vote: 2 for, 1 against, passed]
    """

  stdout = """
    REGISTER OF DECISIONS

    M1 (ordinary): ADOPTED on 2027-01-03, IN DOUBT (see the flags)
      Wording:  “Separar a Darío Luna.”
      2027-01-03 acta.txt:2: moved
      2027-01-03 acta.txt:2: the motion passed, but was recorded as failed
          3 for, 1 against, 0 abstaining; 4 of 4 present; needed 3 (more than 1/2 of votes cast)

    M2 (ordinary): VOID on 2027-01-03, IN DOUBT (see the flags)
      Wording:  “Reparar el camino.”
      2027-01-03 acta.txt:4: moved
      2027-01-03 acta.txt:4: the motion had a void vote, but was recorded as passed
          3 for, 1 against, 0 abstaining; 3 of 3 present

    M3 (ordinary): ADOPTED on 2027-01-03
      Wording:  “Comprar una bomba.”
      2027-01-03 acta.txt:6: moved
      2027-01-03 acta.txt:6: the motion passed
          2 for, 1 against, 0 abstaining; 3 of 3 present; needed 2 (more than 1/2 of votes cast)

    M4 (land): ADOPTED on 2027-02-07
      Wording:  “Rentar La Loma.”
      2027-02-07 acta.txt:8: moved
      2027-02-07 acta.txt:8: the motion passed
          2 for, 1 against, 0 abstaining; 3 of 3 present; needed 2 (at least 2/3 of members present)

    CHANGES

    2027-01-03 acta.txt:3: Darío Luna removed by M1; 3 on the roll
    Roll now: Ana Pérez, Benito Ruiz, Celia Montes

    FLAGS

    acta.txt:2: M1: recorded as failed, but it passed: 3 for, 1 against, 0 abstaining; 4 of 4 present; needed 3 (more than 1/2 of votes cast)
    acta.txt:4: M2: more ballots (4) than members present (3)
    acta.txt:4: M2: recorded as passed, but it had a void vote: 3 for, 1 against, 0 abstaining; 3 of 3 present
    acta.txt:7: Darío Luna is no longer a member, and isn't counted

    """

  expect run_on_acta(acta) == flagged(stdout)
}

test "a change by a motion that hasn't been moved is refused" {
  acta = """
    [meeting: 2027-01-03] [arrive: Ana Pérez, Benito Ruiz, Celia Montes, Darío Luna]
    [admit: Rosa Mora, by M9]
    [motion: M9, ordinary, "Aceptar a Rosa Mora."] [vote: 3 for, 1 against, passed]
    """

  expect run_on_acta(acta) == refusal("acta.txt:2: there is no motion M9")
}

test "a postponed motion returns under the rules as they were changed" {
  enero = """
    [meeting: 2027-01-03] [arrive: Ana Pérez, Benito Ruiz, Celia Montes, Darío Luna]
    [motion: M1, land, "Rentar La Loma."] [postpone] [vote: 4 for, 0 against, passed]
    [motion: M2, ordinary, "Reformar el reglamento."] [vote: 2 for, 2 against, casting vote for, passed]
    [rule: land, majority: at least 3/4 of all members, by M2]
    [rule: land, quorum: at least 1/2, by M2]
    [rule: ordinary, tie: none, by M2]
    """

  febrero = """
    [meeting: 2027-02-07, second call] [arrive: Ana Pérez, Benito Ruiz]
    [resume: M1] [vote: 2 for, 0 against, failed]
    [arrive: Celia Montes, Darío Luna]
    [motion: M3, ordinary, "Comprar una bomba."] [vote: 2 for, 2 against, casting vote for, passed]
    """

  stdout = """
    REGISTER OF DECISIONS

    M1 (land): REJECTED on 2027-02-07
      Wording:  “Rentar La Loma.”
      2027-01-03 enero.txt:2: moved
      2027-01-03 enero.txt:2: the postponement passed
          4 for, 0 against, 0 abstaining; 4 of 4 present; needed 3 (more than 1/2 of votes cast)
      2027-02-07 febrero.txt:2: resumed
      2027-02-07 febrero.txt:2: the motion failed
          2 for, 0 against, 0 abstaining; 2 of 4 present; needed 3 (at least 3/4 of all members)

    M2 (ordinary): ADOPTED on 2027-01-03
      Wording:  “Reformar el reglamento.”
      2027-01-03 enero.txt:3: moved
      2027-01-03 enero.txt:3: the motion passed
          2 for, 2 against, 0 abstaining, casting vote for; 4 of 4 present; needed 3 (more than 1/2 of votes cast)

    M3 (ordinary): REJECTED on 2027-02-07, IN DOUBT (see the flags)
      Wording:  “Comprar una bomba.”
      2027-02-07 febrero.txt:4: moved
      2027-02-07 febrero.txt:4: the motion failed, but was recorded as passed
          2 for, 2 against, 0 abstaining, casting vote for; 4 of 4 present; needed 3 (more than 1/2 of votes cast)

    CHANGES

    2027-01-03 enero.txt:4: land changed by M2; majority: at least 3/4 of all members
    2027-01-03 enero.txt:5: land changed by M2; quorum: at least 1/2
    2027-01-03 enero.txt:6: ordinary changed by M2; tie: none
    Roll now: Ana Pérez, Benito Ruiz, Celia Montes, Darío Luna

    FLAGS

    febrero.txt:4: M3: the casting vote is ignored, since the rule doesn't give one
    febrero.txt:4: M3: recorded as passed, but it failed: 2 for, 2 against, 0 abstaining, casting vote for; 4 of 4 present; needed 3 (more than 1/2 of votes cast)

    """

  expect run_on_files([("enero.txt", enero), ("febrero.txt", febrero)], with_casting_vote())
    == flagged(stdout)
}

test "a rejected motion doesn't change the roll by being taken for a name" {
  (mark, name) = each(
    ("admit: Rosa Mora, by: M1", "by: M1"),
    ("admit: Rosa Mora, por M1", "por M1"),
    ("admit: Rosa Mora, M1", "M1"),
    ("admit: Rosa Mora (by M1)", "Rosa Mora (by M1)"),
    ("admit: by M1, Rosa Mora", "by M1"),
    ("remove: Ana Pérez, por m1", "por m1"),
  )

  acta = """
    [meeting: 2027-01-03] [arrive: Ana Pérez, Benito Ruiz, Celia Montes, Rosa Mora]
    [motion: M1, ordinary, "Aceptar a Rosa Mora."] [vote: 1 for, 2 against, failed]
    [{mark}]
    [motion: M2, ordinary, "Comprar una bomba."] [vote: 3 for, 1 against, passed]
    """

  result = run_on_acta(acta)
  expect result.exit_code == 2 and result.stdout == ""
  expect result.stderr.starts_with("minutes: acta.txt:3: ")
  expect result.stderr.contains("\"{name}\"")
}

test "a member may share a motion's label, and any name may have part of one" {
  acta = """
    [meeting: 2027-01-03] [arrive: Ana Pérez, Benito Ruiz, Celia Montes, Rosa Mora]
    [motion: Luna, ordinary, "Separar a Darío Luna."] [vote: 3 for, 0 against, passed]
    [remove: Darío Luna, by Luna]
    [motion: 1, ordinary, "Aceptar a dos avecindados."] [vote: 3 for, 0 against, passed]
    [admit: Abby Byron, Pedro Gil (parcela 12), by 1]
    """

  stdout = """
    REGISTER OF DECISIONS

    Luna (ordinary): ADOPTED on 2027-01-03
      Wording:  “Separar a Darío Luna.”
      2027-01-03 acta.txt:2: moved
      2027-01-03 acta.txt:2: the motion passed
          3 for, 0 against, 0 abstaining; 3 of 4 present; needed 2 (more than 1/2 of votes cast)

    1 (ordinary): ADOPTED on 2027-01-03
      Wording:  “Aceptar a dos avecindados.”
      2027-01-03 acta.txt:4: moved
      2027-01-03 acta.txt:4: the motion passed
          3 for, 0 against, 0 abstaining; 3 of 3 present; needed 2 (more than 1/2 of votes cast)

    CHANGES

    2027-01-03 acta.txt:3: Darío Luna removed by Luna; 3 on the roll
    2027-01-03 acta.txt:5: Abby Byron admitted by 1; 4 on the roll
    2027-01-03 acta.txt:5: Pedro Gil (parcela 12) admitted by 1; 5 on the roll
    Roll now: Ana Pérez, Benito Ruiz, Celia Montes, Abby Byron, Pedro Gil (parcela 12)

    No flags.

    """

  expect run_on_acta(acta) == clean(stdout)
}

test "two members on one line of the rules are refused" {
  acta = """
    [meeting: 2027-01-03] [arrive: Ana Pérez, Benito Ruiz]
    [motion: M1, ordinary, "Comprar una bomba."] [vote: 2 for, 0 against, passed]
    """

  run_together = four_members.replace("Celia Montes\n", "Celia Montes ")
  expect run_on_acta(acta, run_together)
    == refusal(`rules.txt:3: the name "Celia Montes member: Darío Luna" has a colon in it`)
}

test "a second mark isn't admitted as a member" {
  acta = """
    [meeting: 2027-01-03] [arrive: Ana Pérez, Benito Ruiz, Celia Montes, Rosa Mora]
    [admit: Rosa Mora, remove: Darío Luna]
    """

  expect run_on_acta(acta) == refusal(`acta.txt:2: the name "remove: Darío Luna" has a colon in it`)
}

test "a refused file gives its place, and no register" {
  with_files(example_files(), () => {
    expect run_command("rules.txt febrero.txt") == refusal("febrero.txt:5: there is no motion M2")
    expect run_command("enero.txt rules.txt")
      == refusal(`enero.txt:1: expected a setting and its value, as in "member: Ana Pérez"`)
    expect run_command("rules.txt marzo.txt") == refusal("marzo.txt: no such file or folder")
    write_file("latin.txt", [0xe9])
    expect run_command("rules.txt latin.txt") == refusal("latin.txt: it isn't UTF-8 text")
    expect run_command("rules.txt").exit_code == 2
    expect run_command("--help").stdout.contains("usage")
  })
}

test "a trace shows what was pending, up to a mark that can't be followed" {
  minutes = """
    [meeting: 2027-01-10, second call]
    [arrive: Ana Pérez]
    [motion: M1, ordinary, "Pagar $500."]
    [amend: strike "500" insert "300"]
    [amend: add "al mes"]
    [vote: 1 for, 0 against, passed]
    [vote: 1 for, 0 against, passed]
    [postpone]
    [resume: M1]
    """

  stdout = """
    acta:1: 0 present; nothing is pending
    acta:2: 1 present; nothing is pending
    acta:3: 1 present; pending: M1 “Pagar $500.”
    acta:4: 1 present; pending: amendment 1 (strike “500” and insert “300”) of M1 “Pagar $500.”
    acta:5: 1 present; pending: amendment 2 to amendment 1 (add “al mes”) of M1 “Pagar $500.”
    acta:6: 1 present; pending: amendment 1 (strike “500” and insert “300 al mes”) of M1 “Pagar $500.”
    acta:7: 1 present; pending: M1 “Pagar $300 al mes.”
    acta:8: 1 present; pending: the postponement of M1 “Pagar $300 al mes.”

    """

  refused = refusal("acta:9: M1 is still pending. Is a vote or a withdrawal missing?")
  expect run_on_files([("acta", minutes)], example_rules, "--trace")
    == CommandResult { ..refused, stdout }
}

test "a reader that goes away ends the tool with 141" {
  with_files(example_files(), () => {
    process = start_command("rules.txt enero.txt")
    process.close_output()
    expect process.wait_for_exit(1m) == 141
  })
}
