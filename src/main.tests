// Runs the real main on a simulated machine. This file has the helpers for that, and tests the
// command itself. The files in end_to_end/ use them to test one subject each.
import server/scenarios { CommandResult, run_command, start_command, write_file }

with scenarios

pub const example_rules: Str = embed "../example/rules.txt"
pub const january: Str = embed "../example/enero.txt"
const february: Str = embed "../example/febrero.txt"
pub const example_register: Str = embed "../example/register.txt"

// A test that needs anything else adds it to these rules.
pub const four_members = """
  member: Ana Pérez
  member: Benito Ruiz
  member: Celia Montes
  member: Darío Luna
  guest: Rosa Mora

  kind: ordinary
  quorum: more than 1/2
  majority: more than 1/2 of votes cast

  kind: land
  quorum: at least 3/4
  majority: at least 2/3 of members present

  kind: amendment
  quorum: more than 1/2
  majority: more than 1/2 of votes cast

  kind: postponement
  quorum: none
  majority: more than 1/2 of votes cast

  """

// Each file is a name and its text.
pub fn with_files(files: [(Str, Str)], scene: fn()) {
  scenarios.run(main, autostart: false, files: files.map(file => (file.0, file.1.bytes)), scene)
}

pub fn example_files() -> List<(Str, Str)> {
  [("rules.txt", example_rules), ("enero.txt", january), ("febrero.txt", february)]
}

// Runs the tool on these files of minutes in order, with the rules in rules.txt.
pub fn run_on_files(
  files: [(Str, Str)],
  rules: Str = four_members,
  options: Str = "",
) -> CommandResult {
  var result = CommandResult { exit_code: 0 }
  with_files([("rules.txt", rules)], () => {
    for (name, text) in files { write_file(name, text) }
    result = run_command("{options} rules.txt {files.map(file => file.0).join(" ")}")
  })

  result
}

pub fn run_on_acta(acta: Str, rules: Str = four_members, options: Str = "") -> CommandResult {
  run_on_files([("acta.txt", acta)], rules, options)
}

pub fn clean(stdout: Str) -> CommandResult { CommandResult { exit_code: 0, stdout } }
pub fn flagged(stdout: Str) -> CommandResult { CommandResult { exit_code: 1, stdout } }

pub fn refusal(message: Str) -> CommandResult {
  CommandResult { exit_code: 2, stderr: "minutes: {message}\n" }
}

test "the example's register, with its flags" {
  with_files(example_files(), () => {
    expect run_command("rules.txt enero.txt febrero.txt") == flagged(example_register)
  })
}

test "minutes with nothing to flag exit with 0" {
  with_files(example_files(), () => {
    result = run_command("rules.txt enero.txt")
    expect result.exit_code == 0 and result.stdout.ends_with("\nNo flags.\n")
    expect result.stdout.contains("M2 (land): POSTPONED on 2027-01-03\n")
    expect result.stdout.contains("  Waiting:  amendment 1 (strike “diez” and insert “cinco”)\n")
  })
}

test "a trace shows what was pending, up to a mark that can't be followed" {
  minutes = """
    [meeting: 2027-01-10, second call]
    [arrive: Ana Pérez]
    [motion: M1, ordinary, "Pagar $500."]
    [amend: strike "500" insert "300"]
    [amend: add "al mes"]
    [vote: 1 for, 0 against, passed]
    [vote: 1 for, 0 against, passed]
    [postpone]
    [resume: M1]
    """

  stdout = """
    acta:1: 0 present; nothing is pending
    acta:2: 1 present; nothing is pending
    acta:3: 1 present; pending: M1 “Pagar $500.”
    acta:4: 1 present; pending: amendment 1 (strike “500” and insert “300”) of M1 “Pagar $500.”
    acta:5: 1 present; pending: amendment 2 to amendment 1 (add “al mes”) of M1 “Pagar $500.”
    acta:6: 1 present; pending: amendment 1 (strike “500” and insert “300 al mes”) of M1 “Pagar $500.”
    acta:7: 1 present; pending: M1 “Pagar $300 al mes.”
    acta:8: 1 present; pending: the postponement of M1 “Pagar $300 al mes.”

    """

  refused = refusal("acta:9: M1 is still pending. Is a vote or a withdrawal missing?")
  expect run_on_files([("acta", minutes)], example_rules, "--trace")
    == CommandResult { ..refused, stdout }
}

test "a trace shows each question that is withdrawn, and comes before the register" {
  acta = """
    [meeting: 2027-01-03] [arrive: Ana Pérez, Benito Ruiz, Celia Montes, Rosa Mora]
    [motion: M1, ordinary, "Sembrar maíz, frijol y chile."]
    [amend: strike ", frijol y chile"]
    [amend: strike "y chile"]
    [vote: 2 for, 1 against, passed]
    [postpone]
    [withdraw]
    [vote: 2 for, 1 against, passed]
    [amend: substitute "Sembrar sorgo."]
    [withdraw]
    [leave: Celia Montes] [withdraw]
    """

  stdout = """
    acta.txt:1: 0 present; nothing is pending
    acta.txt:1: 3 present; nothing is pending
    acta.txt:2: 3 present; pending: M1 “Sembrar maíz, frijol y chile.”
    acta.txt:3: 3 present; pending: amendment 1 (strike “, frijol y chile”) of M1 “Sembrar maíz, frijol y chile.”
    acta.txt:4: 3 present; pending: amendment 2 to amendment 1 (strike “y chile”) of M1 “Sembrar maíz, frijol y chile.”
    acta.txt:5: 3 present; pending: amendment 1 (strike “, frijol”) of M1 “Sembrar maíz, frijol y chile.”
    acta.txt:6: 3 present; pending: the postponement of M1 “Sembrar maíz, frijol y chile.”
    acta.txt:7: 3 present; pending: amendment 1 (strike “, frijol”) of M1 “Sembrar maíz, frijol y chile.”
    acta.txt:8: 3 present; pending: M1 “Sembrar maíz y chile.”
    acta.txt:9: 3 present; pending: amendment 3 (substitute “Sembrar sorgo.”) of M1 “Sembrar maíz y chile.”
    acta.txt:10: 3 present; pending: M1 “Sembrar maíz y chile.”
    acta.txt:11: 2 present; pending: M1 “Sembrar maíz y chile.”
    acta.txt:11: 2 present; nothing is pending
    REGISTER OF DECISIONS

    M1 (ordinary): WITHDRAWN on 2027-01-03
      Wording:  “Sembrar maíz y chile.”
      As moved: “Sembrar maíz, frijol y chile.”
      2027-01-03 acta.txt:2: moved
      2027-01-03 acta.txt:5: amendment 2 to amendment 1 (strike “y chile”) passed
          2 for, 1 against, 0 abstaining; 3 of 4 present; needed 2 (more than 1/2 of votes cast)
      2027-01-03 acta.txt:7: the postponement was withdrawn
      2027-01-03 acta.txt:8: amendment 1 (strike “, frijol”) passed
          2 for, 1 against, 0 abstaining; 3 of 4 present; needed 2 (more than 1/2 of votes cast)
      2027-01-03 acta.txt:10: amendment 3 (substitute “Sembrar sorgo.”) was withdrawn
      2027-01-03 acta.txt:11: the motion was withdrawn

    No flags.

    """

  expect run_on_acta(acta, options: "--trace") == clean(stdout)
}

test "a reader that goes away ends the tool with 141" {
  with_files(example_files(), () => {
    process = start_command("rules.txt enero.txt")
    process.close_output()
    expect process.wait_for_exit(1m) == 141
  })
}
