// Picks the marks out of the narrative. Every square bracket belongs to a mark unless it has a
// backslash before it, so a mark with a slip in it is refused instead of being taken for prose.
import ./place { Mistake, Place }

// The text between a pair of brackets, and where it began.
pub data Bracketed { place: Place, text: Text }

pub fn find_marks(file: Str, minutes: Str) -> List<Bracketed> {
  var marks = List<Bracketed>(), open: Bracketed? = none, rest = minutes, line = 1
  while rest.next_char() is some(c) {
    if c == '[' {
      if open is some(mark) { fail unclosed(mark) }
      open = Bracketed { place: Place { file, line }, text: "" }
    } else if c == ']' {
      mark = open.take()
        else fail Place { file, line }.mistake(`this ] closes no mark. For a plain one, write \]`)

      marks.push(mark)
    } else {
      if c == '\n' { line += 1 }
      is_escape = c == '\\' and (rest.starts_with("[") or rest.starts_with("]"))
      literal = if is_escape { rest.next_char() else panic("a bracket follows") } else { c }
      if edit open is some(mark) { mark.text.push_char(literal) }
    }
  }

  if open is some(mark) { fail unclosed(mark) }
  marks
}

fn unclosed(mark: Bracketed) -> Mistake {
  mark.place.mistake(`this mark isn't closed. For a plain bracket, write \[`)
}

// A mark's text with each quotation cut out, and one straight quote left in its place.
pub data Outline { frame: Text, quotations: List<Text> }

table closing_quote(opening: Char) -> Char? {
  '"'  => '"'
  '“'  => '”'
  '«'  => '»'
  else => none
}

// Returns none if a quotation isn't closed. A quotation may hold others, unless both are in
// straight quotes.
pub fn outline(text: Str) -> Outline? {
  var frame = "", quotations = List<Text>(), rest = text
  while rest.next_char() is some(c) {
    if closing_quote(c) is some(closing) {
      quotations.push(try read_quotation(edit rest, c, closing))
      frame.add(" \" ")
    } else {
      frame.push_char(c)
    }
  }

  Outline { frame, quotations }
}

fn read_quotation(edit rest: Str, opening: Char, closing: Char) -> Text? {
  var quotation = "", depth = 1
  loop {
    c = try rest.next_char()
    if c == closing { depth -= 1 } else if c == opening { depth += 1 }
    if depth == 0 { return quotation }
    quotation.push_char(c)
  }
}
