import sim

test "a phrase neither parts a number nor makes one" {
  expect replaced("pagar 1,500", each("1", ",", "500", "1,", ",500", "1, 500"), "x") fails :missing
  expect replaced("lotes 1, 500", "1,500", "x") fails :missing
  expect replaced("lotes 1, 500 a 1,500", "1,500", "900") == "lotes 1, 500 a 900"
}

test "a space or an en dash parts a number" {
  expect replaced("pagar 1 500", "500", "600") == "pagar 1 600"
  expect replaced("pagar 100–500", "500", "600") == "pagar 100–600"
}

test "an accent matches however it was typed" {
  expect replaced("el an\u{303}o que viene", "año", "mes") == "el mes que viene"
}

test "a phrase has to be whole words, in exactly one place" {
  expect replaced("pagar 1,500 o 5000", "500", "600") fails :missing
  expect replaced("el Pozo", "pozo", "canal") fails :missing
  expect replaced("el pozo", each("", "el pozo nuevo"), "canal") fails :missing
  expect replaced("el pozo y el canal", "el", "un") fails :ambiguous
  expect replaced("no no no", "no no", "sí") fails :ambiguous
  expect replaced("el pozo y el canal", "el canal", "un canal") == "el pozo y un canal"
}

// Draws text with points and digits in any spacing.
fn figures(most: Int) -> Text {
  pieces: List<Text> = [".", ".", "5", "5", " ", " ", "%", "$", "a", ")"]
  List.filled_by(1 + Sim.below(most), _ => sim.one_of(pieces)).join("")
}

// Writes each ".5" as one character, and drops the spaces.
fn with_whole_points(text: Str) -> Text { text.replace(".5", "#").replace(" ", "") }

test "a point and its digits are found together or not at all" (_round: u16) {
  middle = figures(3)
  text = figures(3) + middle + figures(3)
  phrase = sim.one_of([copy middle, middle.replace(" ", ""), middle.replace(".", ". ")])
  marked = replaced(text, phrase, "@") catch _ { return }
  expect with_whole_points(marked).replace("@", with_whole_points(phrase))
    == with_whole_points(text)
}
