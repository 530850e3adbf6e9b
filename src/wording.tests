import sim

fn replaced(text: Str, phrase: Str, new: Str) -> Text {
  wording = Wording(text)
  struck = Wording(phrase)
  at = wording.locate(struck)
  wording.spliced(at, at + struck.words.size, Wording(new)).text()
}

// Gives each shortest run of words that doesn't end at a join.
fn whole_words(text: Str) -> List<Text> {
  wording = Wording(text)
  var wholes = List<Text>()
  for at, word in wording.words {
    if not wording.joins_at(at) and not wording.joins_at(at - 1) { wholes.push("") }
    wholes[wholes.size - 1].add(word)
  }

  wholes
}

test "punctuation is split off, but not from inside a word or a number" {
  expect whole_words("¿Pagar $1,500.50 a las 10:30, o no?")
    == ["¿", "Pagar", "$", "1,500.50", "a", "las", "10:30", ",", "o", "no", "?"]
  expect whole_words("y/o k'an k’an ex-juez a;b a ,b a..b $-5 5-$").join(" ")
    == "y/o k'an k’an ex-juez a ; b a , b a . . b $ - 5 5 - $"
}

test "a phrase neither parts a number nor makes one" {
  expect replaced("pagar 1,500", each("1", ",", "500", "1,", ",500", "1, 500"), "x") fails :missing
  expect replaced("lotes 1, 500", "1,500", "x") fails :missing
  expect replaced("lotes 1, 500 a 1,500", "1,500", "900") == "lotes 1, 500 a 900"
}

test "a space or an en dash parts a number" {
  expect replaced("pagar 1 500", "500", "600") == "pagar 1 600"
  expect replaced("pagar 100–500", "500", "600") == "pagar 100–600"
}

test "line breaks and runs of spaces become one space" {
  expect Wording("  Reparar\r\n   el\u{a0}camino. ").text() == "Reparar el camino."
}

test "an accent matches however it was typed" {
  expect replaced("el an\u{303}o que viene", "año", "mes") == "el mes que viene"
}

test "a phrase has to be whole words, in exactly one place" {
  expect replaced("pagar 1,500 o 5000", "500", "600") fails :missing
  expect replaced("el Pozo", "pozo", "canal") fails :missing
  expect replaced("el pozo", each("", "el pozo nuevo"), "canal") fails :missing
  expect replaced("el pozo y el canal", "el", "un") fails :ambiguous
  expect replaced("no no no", "no no", "sí") fails :ambiguous
  expect replaced("el pozo y el canal", "el canal", "un canal") == "el pozo y un canal"
}

test "the spaces at a seam follow the punctuation" {
  expect replaced("pagar $500.", "500", "600") == "pagar $600."
  expect replaced("pagar $ 500 .", "500", "600") == "pagar $ 600 ."
  expect replaced("pagar $500.", "$500", "la mitad") == "pagar la mitad."
  expect replaced("maíz y frijol", "y", ",") == "maíz, frijol"
  expect replaced("maíz, frijol", ",", "y") == "maíz y frijol"
  expect replaced("maíz, frijol", ",", "") == "maíz frijol"
  expect replaced("el pozo nuevo.", "nuevo", "") == "el pozo."
  expect replaced("el pozo (muy hondo)", "muy", "") == "el pozo (hondo)"
  expect replaced("Hoy se paga", "Hoy", "") == "se paga"
  expect replaced(`el paraje "La Loma"`, "Loma", "Joya") == `el paraje "La Joya"`
  expect replaced(`el paraje "La Loma" hoy`, "La", "") == `el paraje "Loma" hoy`
  expect replaced(`el paraje "La Loma" hoy`, "Loma", "") == `el paraje "La" hoy`
  expect replaced(`en "La Loma" hoy`, `"La Loma"`, "casa") == "en casa hoy"
  expect replaced("en casa.", "casa", `"La Loma"`) == `en "La Loma".`
  expect replaced("pagar $500 hoy", "$", "") == "pagar 500 hoy"
}

test "each opening mark sticks to the next word, and each closing mark to the last" {
  for mark in "([¿¡«“‘".chars { expect replaced("a b c", "b", "{mark}") == "a {mark}c" }
  for mark in ")]?!»”’.,;:…".chars { expect replaced("a b c", "b", "{mark}") == "a{mark} c" }
}

test "a sign that is attached to no word is spaced like a word" {
  sign = each("$", "%", "+")
  expect replaced("a b c", "b", sign) == "a {sign} c"
  expect replaced("1 b 2", "b", sign) == "1 {sign} 2"
  expect replaced("a (b).", "b", sign) == "a ({sign})."
}

test "any text reads back as it was written, apart from its spaces" (text: Text) {
  composed = unicode.nfc(text)
  expect Wording(text).text() == unicode.words(composed).join(" ")
}

// Draws text with points and digits in any spacing.
fn figures(most: Int) -> Text {
  pieces: List<Text> = [".", ".", "5", "5", " ", " ", "%", "$", "a", ")"]
  List.filled_by(1 + Sim.below(most), _ => sim.one_of(pieces)).join("")
}

// Writes each ".5" as one character, and drops the spaces.
fn with_whole_points(text: Str) -> Text { text.replace(".5", "#").replace(" ", "") }

test "a point and its digits are found together or not at all" (_round: u16) {
  middle = figures(3)
  text = figures(3) + middle + figures(3)
  phrase = sim.one_of([copy middle, middle.replace(" ", ""), middle.replace(".", ". ")])
  marked = replaced(text, phrase, "@") catch _ { return }
  expect with_whole_points(marked).replace("@", with_whole_points(phrase))
    == with_whole_points(text)
}
