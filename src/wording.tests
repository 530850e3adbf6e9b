fn replaced(text: Str, phrase: Str, new: Str) -> Text {
  wording = Wording(text)
  struck = Wording(phrase)
  at = wording.locate(struck)
  wording.spliced(at, at + struck.words.size, Wording(new)).text()
}

// Gives each shortest run of words that doesn't end at a join.
fn whole_words(text: Str) -> List<Text> {
  wording = Wording(text)
  var wholes = List<Text>()
  for at, word in wording.words {
    if not wording.joins_at(at) and not wording.joins_at(at - 1) { wholes.push("") }
    wholes[wholes.size - 1].add(word)
  }

  wholes
}

test "punctuation is split off, but not from inside a word or a number" {
  expect whole_words("¿Pagar $1,500.50 a las 10:30, o no?")
    == ["¿", "Pagar", "$", "1,500.50", "a", "las", "10:30", ",", "o", "no", "?"]
  expect whole_words("y/o k'an k’an ex-juez a;b a ,b a..b $-5 5-$").join(" ")
    == "y/o k'an k’an ex-juez a ; b a , b a . . b $ - 5 5 - $"
}

test "line breaks and runs of spaces become one space" {
  expect Wording("  Reparar\r\n   el\u{a0}camino. ").text() == "Reparar el camino."
}

test "any text reads back as it was written, apart from its spaces" (text: Text) {
  composed = unicode.nfc(text)
  expect Wording(text).text() == unicode.words(composed).join(" ")
}
