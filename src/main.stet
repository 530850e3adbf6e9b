// minutes RULES MINUTES...
//
// Reads the files and prints the register. This is the only module that uses ports.
must only panic explicitly

import cli
import io
import printf
import system
import ./assembly { Assembly }
import ./bylaws
import ./marks
import ./place { Mistake, Place }
import ./register

// Follows the motions, amendments and votes that are marked in an assembly's minutes, and prints a
// register of its decisions. Exits with 1 if anything is flagged, and with 2 if a file is refused.
data Options {
  rules: cli.File,  // the roll and the rule for each kind of question, as they stood at first
  minutes: Files,   // the minutes, oldest first
  trace: Bool,      // first show what is pending after each mark
}

type Files = List<cli.File> where it.size > 0

Options is cli.Cli { rules as "RULES", minutes as "MINUTES" }

// Editors leave these in a text, where nobody can see them: the soft hyphen, the zero-width space,
// the word joiner and the byte-order mark. They would make words differ that look the same.
const invisibles: List<Text> = ["\u{ad}", "\u{200b}", "\u{2060}", "\u{feff}"]

fn read(file: cli.File) -> Text {
  var text = io.read_text(file.path())
  for invisible in invisibles { text = text.replace(invisible, "") }
  text
}

fn name_of(file: cli.File) -> Text { printf.replace_control_chars(file.text()) }

fn follow_minutes(options: Options) -> Assembly {
  var assembly = Assembly(bylaws.parse(name_of(options.rules), read(options.rules)))
  var names_by_text = Map<Text, Text>()
  for file in options.minutes {
    (name, text) = (name_of(file), read(file))
    if names_by_text.get(text) is some(earlier) {
      fail Place { file: name, line: 1 }.mistake("these are the same minutes as {earlier}")
    }

    names_by_text[text] = name
    for mark in marks.parse(name, text) {
      assembly.follow(mark)
      if options.trace {
        Console.print("{mark.place}: {register.describe_floor(assembly)}")
      }
    }
  }

  assembly
}

fn report_error(exit_code: u8, message: Str) -> u8 {
  io.report(exit_code, "minutes: {system.unquoted_line(message)}")
}

fn main() -> u8 {
  options = cli.read<Options>("minutes") catch e { return cli.report(e) }
  assembly = follow_minutes(options) catch e {
    return match e {
      Mistake(mistake) => report_error(2, "{mistake.place}: {mistake.message}")
      io.Error(error) => report_error(2, error.unquoted())
    }
  }

  io.with_stdout(add => add(register.write(assembly))) catch e {
    return report_error(3, "the register is incomplete: {e.text()}")
  }

  if assembly.final_flags().is_empty() { 0 } else { 1 }
}
