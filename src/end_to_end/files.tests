// Tests how files are read: their invisible characters, copies of them and damage to them.
import sim
import server/scenarios { CommandResult, run_command, write_file }
import ../assembly { Assembly }
import ../bylaws
import ../main {
  clean, example_files, example_register, example_rules, flagged, january, refusal, run_on_acta,
  run_on_files, with_files,
}
import ../marks
import ../register

with scenarios

test "files saved on Windows give the same register" {
  with_files(example_files(), () => {
    for (name, text) in [("rules.txt", example_rules), ("enero.txt", january)] {
      write_file(name, "\u{feff}" + text.replace("\n", "\r\n"))
    }

    expect run_command("rules.txt enero.txt febrero.txt").stdout == example_register
  })
}

test "a soft hyphen doesn't hide that a word is in two places" {
  minutes = """
    [meeting: 2027-01-10, second call] [arrive: Ana Pérez]
    [motion: M1, ordinary, "Cerrar el ca\u{ad}mino y abrir el camino."]
    [amend: strike "camino" insert "pozo"] [vote: 1 for, 0 against, passed] [withdraw]
    """

  result = run_on_acta(minutes, example_rules)
  expect result.stdout.contains("  Wording:  “Cerrar el camino y abrir el camino.”\n")
  expect result.stdout.ends_with("are in more than one place, so quote more of them\n")
}

test "a zero-width space doesn't put a member on the roll twice" {
  expect run_on_acta(january, "member: Ana\nmember: Ana\u{200b}")
    == refusal("rules.txt:2: Ana is listed twice")
}

test "files that look the same give the same register" (positions: List<u16>) {
  with_files(example_files(), () => {
    for (name, text) in example_files() {
      var chars = text.char_list()
      for position in positions {
        unseen = sim.one_of(['\u{ad}', '\u{200b}', '\u{2060}', '\u{feff}'])
        chars.insert(Int(position) % chars.size, unseen)
      }

      write_file(name, chars.map(c => "{c}").join(""))
    }

    expect run_command("rules.txt enero.txt febrero.txt") == flagged(example_register)
  })
}

test "a copy of earlier minutes is refused, before any of its marks is traced" {
  enero = """
    [meeting: 2027-01-03] [arrive: Ana Pérez, Benito Ruiz, Celia Montes, Darío Luna]
    [motion: M1, ordinary, "Reparar el camino."] [postpone] [vote: 3 for, 1 against, passed]
    """

  febrero = """
    [meeting: 2027-02-07] [arrive: Ana Pérez, Benito Ruiz, Celia Montes, Darío Luna]
    [resume: M1] [amend: add "Y el pozo."] [vote: 3 for, 1 against, passed]
    [postpone] [vote: 3 for, 1 against, passed]
    """

  originals: List<(Str, Str)> = [("enero.txt", enero), ("febrero.txt", febrero)]
  refused = refusal("copia.txt:1: these are the same minutes as febrero.txt")
  expect run_on_files(originals + [("copia.txt", febrero)]) == refused

  traced = run_on_files(originals + [("copia.txt", febrero)], options: "--trace")
  expect traced.stderr == refused.stderr and not traced.stdout.contains("copia.txt")

  marked = "\u{feff}{febrero}"
  expect run_on_files(originals + [("copia.txt", marked)]) == refused
}

// These meetings are in order however they are arranged, so nothing else can refuse them.
test "a run is refused just when a text returns, under any name" (_round: u8) {
  stories: List<Text> = ["", " ", " Llueve.", " llueve.", " [arrive: Ana Pérez]"]
  var files = List<(Text, Text)>(), expected: CommandResult? = none
  for at in 0..=Sim.below(5) {
    text = "[meeting: 2027-01-10]{sim.one_of(stories)}"
    first = files.first_where(file => file.1 == text)?.0
    name = if Sim.below(2) == 0 { first else "acta{at}" } else { "acta{at}" }
    if expected is none and first is some(earlier) {
      expected = refusal("{name}:1: these are the same minutes as {earlier}")
    }

    files.push((name, text))
  }

  expect run_on_files(files.map(file => (file.0[..], file.1[..])))
    == (expected else clean("REGISTER OF DECISIONS\n\nNo motions.\n\nNo flags.\n"))
}

test "a refused file gives its place, and no register" {
  with_files(example_files(), () => {
    expect run_command("rules.txt febrero.txt") == refusal("febrero.txt:5: there is no motion M2")
    expect run_command("enero.txt rules.txt")
      == refusal(`enero.txt:1: expected a setting and its value, as in "member: Ana Pérez"`)
    expect run_command("rules.txt marzo.txt") == refusal("marzo.txt: no such file or folder")
    write_file("latin.txt", [0xe9])
    expect run_command("rules.txt latin.txt") == refusal("latin.txt: it isn't UTF-8 text")
    expect run_command("rules.txt").exit_code == 2
    expect run_command("--help").stdout.contains("usage")
  })
}

fn damaged(text: Str, position: u16, replacement: Char?) -> Text {
  var chars = text.char_list()
  at = Int(position) % chars.size
  if replacement is some(c) { chars[at] = c } else { _ = chars.remove(at) }
  chars.map(c => "{c}").join("")
}

test "a damaged file gives a register or a mistake, and never a crash" (
  position: u16,
  replacement: Char?,
  is_in_rules: Bool,
) {
  rules_text = if is_in_rules {
    damaged(example_rules, position, replacement)
  } else {
    copy example_rules
  }

  minutes = if is_in_rules { copy january } else { damaged(january, position, replacement) }

  {
    var assembly = Assembly(bylaws.parse("rules", rules_text))
    for mark in marks.parse("acta", minutes) { assembly.follow(mark) }
    expect register.write(assembly).starts_with("REGISTER")
  } catch mistake {
    expect mistake.place.line >= 1
  }
}
