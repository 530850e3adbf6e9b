// Runs the real main on a simulated machine. This file has the helpers for that, and tests the
// command itself. The files in end_to_end/ use them to test one subject each.
import sim
import server/scenarios { CommandResult, run_command, start_command, write_file }

with scenarios

pub const example_rules: Str = embed "../example/rules.txt"
const january: Str = embed "../example/enero.txt"
const february: Str = embed "../example/febrero.txt"
const example_register: Str = embed "../example/register.txt"

// A test that needs anything else adds it to these rules.
pub const four_members = """
  member: Ana Pérez
  member: Benito Ruiz
  member: Celia Montes
  member: Darío Luna
  guest: Rosa Mora

  kind: ordinary
  quorum: more than 1/2
  majority: more than 1/2 of votes cast

  kind: land
  quorum: at least 3/4
  majority: at least 2/3 of members present

  kind: amendment
  quorum: more than 1/2
  majority: more than 1/2 of votes cast

  kind: postponement
  quorum: none
  majority: more than 1/2 of votes cast

  """

// Each file is a name and its text.
fn with_files(files: [(Str, Str)], scene: fn()) {
  scenarios.run(main, autostart: false, files: files.map(file => (file.0, file.1.bytes)), scene)
}

fn example_files() -> List<(Str, Str)> {
  [("rules.txt", example_rules), ("enero.txt", january), ("febrero.txt", february)]
}

// Runs the tool on these files of minutes in order, with the rules in rules.txt.
pub fn run_on_files(
  files: [(Str, Str)],
  rules: Str = four_members,
  options: Str = "",
) -> CommandResult {
  var result = CommandResult { exit_code: 0 }
  with_files([("rules.txt", rules)], () => {
    for (name, text) in files { write_file(name, text) }
    result = run_command("{options} rules.txt {files.map(file => file.0).join(" ")}")
  })

  result
}

pub fn run_on_acta(acta: Str, rules: Str = four_members, options: Str = "") -> CommandResult {
  run_on_files([("acta.txt", acta)], rules, options)
}

pub fn clean(stdout: Str) -> CommandResult { CommandResult { exit_code: 0, stdout } }
pub fn flagged(stdout: Str) -> CommandResult { CommandResult { exit_code: 1, stdout } }

pub fn refusal(message: Str) -> CommandResult {
  CommandResult { exit_code: 2, stderr: "minutes: {message}\n" }
}

test "the example's register, with its flags" {
  with_files(example_files(), () => {
    expect run_command("rules.txt enero.txt febrero.txt") == flagged(example_register)
  })
}

test "minutes with nothing to flag exit with 0" {
  with_files(example_files(), () => {
    result = run_command("rules.txt enero.txt")
    expect result.exit_code == 0 and result.stdout.ends_with("\nNo flags.\n")
    expect result.stdout.contains("M2 (land): POSTPONED on 2027-01-03\n")
    expect result.stdout.contains("  Waiting:  amendment 1 (strike “diez” and insert “cinco”)\n")
  })
}

test "files saved on Windows give the same register" {
  with_files(example_files(), () => {
    for (name, text) in [("rules.txt", example_rules), ("enero.txt", january)] {
      write_file(name, "\u{feff}" + text.replace("\n", "\r\n"))
    }

    expect run_command("rules.txt enero.txt febrero.txt").stdout == example_register
  })
}

test "a soft hyphen doesn't hide that a word is in two places" {
  minutes = """
    [meeting: 2027-01-10, second call] [arrive: Ana Pérez]
    [motion: M1, ordinary, "Cerrar el ca\u{ad}mino y abrir el camino."]
    [amend: strike "camino" insert "pozo"] [vote: 1 for, 0 against, passed] [withdraw]
    """

  result = run_on_acta(minutes, example_rules)
  expect result.stdout.contains("  Wording:  “Cerrar el camino y abrir el camino.”\n")
  expect result.stdout.ends_with("are in more than one place, so quote more of them\n")
}

test "a zero-width space doesn't put a member on the roll twice" {
  expect run_on_acta(january, "member: Ana\nmember: Ana\u{200b}")
    == refusal("rules.txt:2: Ana is listed twice")
}

test "files that look the same give the same register" (positions: List<u16>) {
  with_files(example_files(), () => {
    for (name, text) in example_files() {
      var chars = text.char_list()
      for position in positions {
        unseen = sim.one_of(['\u{ad}', '\u{200b}', '\u{2060}', '\u{feff}'])
        chars.insert(Int(position) % chars.size, unseen)
      }

      write_file(name, chars.map(c => "{c}").join(""))
    }

    expect run_command("rules.txt enero.txt febrero.txt") == flagged(example_register)
  })
}

test "a copy of earlier minutes is refused, before any of its marks is traced" {
  enero = """
    [meeting: 2027-01-03] [arrive: Ana Pérez, Benito Ruiz, Celia Montes, Darío Luna]
    [motion: M1, ordinary, "Reparar el camino."] [postpone] [vote: 3 for, 1 against, passed]
    """

  febrero = """
    [meeting: 2027-02-07] [arrive: Ana Pérez, Benito Ruiz, Celia Montes, Darío Luna]
    [resume: M1] [amend: add "Y el pozo."] [vote: 3 for, 1 against, passed]
    [postpone] [vote: 3 for, 1 against, passed]
    """

  originals: List<(Str, Str)> = [("enero.txt", enero), ("febrero.txt", febrero)]
  refused = refusal("copia.txt:1: these are the same minutes as febrero.txt")
  expect run_on_files(originals + [("copia.txt", febrero)]) == refused

  traced = run_on_files(originals + [("copia.txt", febrero)], options: "--trace")
  expect traced.stderr == refused.stderr and not traced.stdout.contains("copia.txt")

  marked = "\u{feff}{febrero}"
  expect run_on_files(originals + [("copia.txt", marked)]) == refused
}

// These meetings are in order however they are arranged, so nothing else can refuse them.
test "a run is refused just when a text returns, under any name" (_round: u8) {
  stories: List<Text> = ["", " ", " Llueve.", " llueve.", " [arrive: Ana Pérez]"]
  var files = List<(Text, Text)>(), expected: CommandResult? = none
  for at in 0..=Sim.below(5) {
    text = "[meeting: 2027-01-10]{sim.one_of(stories)}"
    first = files.first_where(file => file.1 == text)?.0
    name = if Sim.below(2) == 0 { first else "acta{at}" } else { "acta{at}" }
    if expected is none and first is some(earlier) {
      expected = refusal("{name}:1: these are the same minutes as {earlier}")
    }

    files.push((name, text))
  }

  expect run_on_files(files.map(file => (file.0[..], file.1[..])))
    == (expected else clean("REGISTER OF DECISIONS\n\nNo motions.\n\nNo flags.\n"))
}

test "a refused file gives its place, and no register" {
  with_files(example_files(), () => {
    expect run_command("rules.txt febrero.txt") == refusal("febrero.txt:5: there is no motion M2")
    expect run_command("enero.txt rules.txt")
      == refusal(`enero.txt:1: expected a setting and its value, as in "member: Ana Pérez"`)
    expect run_command("rules.txt marzo.txt") == refusal("marzo.txt: no such file or folder")
    write_file("latin.txt", [0xe9])
    expect run_command("rules.txt latin.txt") == refusal("latin.txt: it isn't UTF-8 text")
    expect run_command("rules.txt").exit_code == 2
    expect run_command("--help").stdout.contains("usage")
  })
}

test "a trace shows what was pending, up to a mark that can't be followed" {
  minutes = """
    [meeting: 2027-01-10, second call]
    [arrive: Ana Pérez]
    [motion: M1, ordinary, "Pagar $500."]
    [amend: strike "500" insert "300"]
    [amend: add "al mes"]
    [vote: 1 for, 0 against, passed]
    [vote: 1 for, 0 against, passed]
    [postpone]
    [resume: M1]
    """

  stdout = """
    acta:1: 0 present; nothing is pending
    acta:2: 1 present; nothing is pending
    acta:3: 1 present; pending: M1 “Pagar $500.”
    acta:4: 1 present; pending: amendment 1 (strike “500” and insert “300”) of M1 “Pagar $500.”
    acta:5: 1 present; pending: amendment 2 to amendment 1 (add “al mes”) of M1 “Pagar $500.”
    acta:6: 1 present; pending: amendment 1 (strike “500” and insert “300 al mes”) of M1 “Pagar $500.”
    acta:7: 1 present; pending: M1 “Pagar $300 al mes.”
    acta:8: 1 present; pending: the postponement of M1 “Pagar $300 al mes.”

    """

  refused = refusal("acta:9: M1 is still pending. Is a vote or a withdrawal missing?")
  expect run_on_files([("acta", minutes)], example_rules, "--trace")
    == CommandResult { ..refused, stdout }
}

test "a reader that goes away ends the tool with 141" {
  with_files(example_files(), () => {
    process = start_command("rules.txt enero.txt")
    process.close_output()
    expect process.wait_for_exit(1m) == 141
  })
}
