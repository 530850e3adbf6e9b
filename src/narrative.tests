fn found(minutes: Str) -> Text {
  marks = find_marks("acta", minutes) catch e { return "{e.place}: {e.message}" }
  marks.map(mark => "{mark.place.line}={mark.text}").join("|")
}

test "marks are found in prose, and may run over lines" {
  expect found("Llegó Ana [arrive:\nAna] y\r\ndespués [postpone][withdraw].")
    == "1=arrive:\nAna|3=postpone|3=withdraw"
  expect found("Sin marcas.") == ""
}

test "a backslash makes a bracket plain" {
  expect found(`Dijo \[sic\] a\b [uno \[2\] c\d]`) == `1=uno [2] c\d`
}

test "a lost bracket is noticed" {
  expect found("\n[vote: 1 for\n[postpone]").starts_with("acta:2: this mark isn't closed")
  expect found("[postpone").starts_with("acta:1: this mark isn't closed")
  expect found("\n\nvote: 1 for]").starts_with("acta:3: this ] closes no mark")
}

test "quotations come in three styles, and may nest" {
  expect outline(`a "b «c»"d“e “f” "g"”«h»`)
    == Outline { frame: `a  " d "  " `, quotations: ["b «c»", `e “f” "g"`, "h"] }
  expect outline(each(`"a`, "“a “b”", `«a"`)) is none
}
