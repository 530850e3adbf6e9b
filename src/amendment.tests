import sim

fn amended(text: Str, take operation: Operation, own: Str) -> Text {
  Amendment { operation, wording: Wording(own) }.applied_to(Wording(text)).text()
}

const motion = "Reparar el camino viejo."

test "each kind of amendment" {
  expect amended(motion, :strike, "viejo") == "Reparar el camino."
  expect amended(motion, :replace(Wording("camino")), "pozo") == "Reparar el pozo viejo."
  expect amended(motion, :insert_after(Wording("viejo")), "en mayo")
    == "Reparar el camino viejo en mayo."
  expect amended(motion, :insert_after(Wording("viejo")), ", hoy")
    == "Reparar el camino viejo, hoy."
  expect amended(motion, :insert_before(Wording("Reparar")), "Urge:") == "Urge: {motion}"
  expect amended(motion, :add, "Habrá faena.") == "{motion} Habrá faena."
  expect amended(motion, :substitute, "Cerrar el camino.") == "Cerrar el camino."
}

test "an amendment whose words aren't in one place doesn't fit" {
  expect amended(motion, :strike, "nuevo") fails :missing
  expect amended("sí o sí", :insert_after(Wording("sí")), "no") fails :ambiguous
}

test "a number that an amendment completes is one word to the next" {
  cents = Amendment { operation: :insert_after(Wording("500")), wording: Wording(".50") }
  raise = Amendment { operation: :replace(Wording("500.50")), wording: Wording("600") }
  once = cents.applied_to(Wording("Pagar $500 hoy."))
  expect raise.applied_to(once).text() == "Pagar $600 hoy."
  expect Amendment { operation: :strike, wording: Wording("50") }.applied_to(once) fails :missing

  twice = cents.applied_to(Wording("Pagar $500 hoy y $500.50 mañana."))
  expect twice.text() == "Pagar $500.50 hoy y $500.50 mañana."
  expect raise.applied_to(twice) fails :ambiguous
}

test "an amendment doesn't run its words into a neighbor that it didn't name" {
  expect amended("Cobrar en 2027 5%", :replace(Wording("5")), ".5") == "Cobrar en 2027 .5%"
  expect amended("Rentar 2 ha", :replace(Wording("2")), ".5") == "Rentar .5 ha"
  expect amended("en 2027 anual", :insert_before(Wording("anual")), ".5%") == "en 2027 .5% anual"
  expect amended("en 2027", :add, ".5%") == "en 2027 .5%"
  expect amended("lotes 12 (norte),140", :strike, "(norte)") == "lotes 12 ,140"
  expect amended("de $100-$200", :replace(Wording("$200")), "300") == "de $100-300"
}

test "a space among the struck words parts what would join, and nothing else" {
  expect amended("Lotes 5; 100.", :replace(Wording("; 100")), ",100") == "Lotes 5 ,100."
  expect amended("Dar 5%, o más", :replace(Wording(", o más")), ".5%") == "Dar 5% .5%"
  expect amended("lotes 12 (sur),140", :replace(Wording("12 (sur)")), "13") == "lotes 13 ,140"
  expect amended("lotes 12(al sur),140", :strike, "(al sur)") == "lotes 12 ,140"
  expect amended("lotes 12(sur),140", :strike, "(sur)") == "lotes 12,140"
  expect amended("Dar el 5%/mes", :replace(Wording("el 5%")), "un 6%") == "Dar un 6%/mes"
}

test "an amendment doesn't turn a full stop into a decimal point" {
  expect amended("Dar 10%. (a)5 ha", :strike, "(a)") == "Dar 10%. 5 ha"
}

test "an insertion may complete the number or the word that it follows, but not mix the two" {
  expect amended("Pagar $500.", :insert_after(Wording("500")), ",000") == "Pagar $500,000."
  expect amended("en ejido hoy", :insert_after(Wording("ejido")), ".mx") == "en ejido.mx hoy"
  expect amended("Cobrar.", :insert_after(Wording("Cobrar")), ".5%") == "Cobrar .5%."
  expect amended("el ciclo", :insert_after(Wording("ciclo")), "’27") == "el ciclo ’27"
}

test "an insertion completes only the word that it follows, and never the next" {
  (named, mark) = (each("Recargo:", "(a)", "5%", "a"), each(".", ",", ":", "/", "-", "'", "’", "´"))
  (own, next) = (each("desde 2028", "hoy"), each("5", "b"))
  expect amended("{named} {mark}{next}", :insert_after(Wording(named)), own)
    == "{named} {own} {mark}{next}"
}

test "any apostrophe may complete a word, and any pair of them may quote" {
  mark = each("'", "’", "´")
  expect amended("en $1 hoy", :insert_after(Wording("1")), "{mark}500,000")
    == "en $1{mark}500,000 hoy"
  expect amended("Rentar K.", :insert_after(Wording("K")), "{mark}an") == "Rentar K{mark}an."
  expect amended("el paraje.", :insert_after(Wording("paraje")), "{mark}La Loma{mark}")
    == "el paraje {mark}La Loma{mark}."
  expect amended("el paraje.", :insert_after(Wording("paraje")), "{mark}K{mark}an{mark}")
    == "el paraje {mark}K{mark}an{mark}."
  expect amended("el paraje.", :insert_after(Wording("paraje")), "{mark}Loma{mark}-norte")
    == "el paraje {mark}Loma{mark}-norte."
}

test "an insertion isn't attached by its slash or hyphen" {
  expect amended("Pagar $500.", :insert_after(Wording("500")), "/mes") == "Pagar $500 /mes."
  expect amended("el juez", :insert_before(Wording("juez")), "ex-") == "el ex- juez"
}

test "the README's limits on quoting, and its ways around them" {
  expect amended("Pagar $500.", :insert_before(Wording("500")), "hasta") == "Pagar $hasta 500."
  expect amended("Pagar $500.", :insert_before(Wording("$500")), "hasta") == "Pagar hasta $500."
  expect amended("$500/mes", :replace(Wording("$500")), "$600") fails :missing
  expect amended("$500/mes y $500", :replace(Wording("$500")), "$600") == "$500/mes y $600"
  expect amended("$500/mes", :replace(Wording("$500/mes")), "$600/mes") == "$600/mes"
  expect amended("2027, sin recargo", :replace(Wording(",")), ".5%") == "2027.5% sin recargo"
  expect amended("2027, sin recargo", :replace(Wording(", sin")), ".5% sin")
    == "2027 .5% sin recargo"
}

test "a sign keeps its spaces, whatever punctuation is near" {
  expect amended("Pagar $500.", :insert_after(Wording("500")), "+ IVA") == "Pagar $500 + IVA."
  expect amended("(500)", :insert_before(Wording("500")), "IVA +") == "(IVA + 500)"
  expect amended("maíz, 2 ha", :replace(Wording("2")), ".5") == "maíz, .5 ha"
  expect amended("Pagar 100 - $20.", :strike, "$") == "Pagar 100 - 20."
  expect amended("Pagar 500$.", :insert_after(Wording("500$")), "netos") == "Pagar 500$ netos."
}

test "a sign stays with its word, and with no other" {
  expect amended("Dar 5% anual", :replace(Wording("% anual")), "% al mes") == "Dar 5% al mes"
  expect amended("Pagar $500", :replace(Wording("Pagar $")), "Dar $") == "Dar $500"
  expect amended("a 500 $/ha 2 años", :strike, "/ha") == "a 500 $ 2 años"
  expect amended("a 500 $/ha", :replace(Wording("/ha")), "2 veces") == "a 500 $ 2 veces"
  expect amended("a 500 $/ha", :replace(Wording("/ha")), "/m2") == "a 500 $/m2"
  expect amended("en 2027 5% más", :strike, "5") == "en 2027 % más"
  expect amended("Dar $-5 2 veces", :strike, "5") == "Dar $- 2 veces"
  expect amended("Dar $-5", :strike, "-") == "Dar $5"
  expect amended("Pagar 500 $", :add, "2 veces") == "Pagar 500 $ 2 veces"
}

test "an inserted sign attaches to a number, unless it is a $ that follows one that is quoted" {
  expect amended("en 2027 500 netos", :insert_before(Wording("500")), "$") == "en 2027 $500 netos"
  expect amended("Pagar 500", :insert_after(Wording("Pagar")), "hasta $") == "Pagar hasta $500"
  expect amended("Pagar 500 2 veces", :insert_after(Wording("500")), "$") == "Pagar 500 $ 2 veces"
  expect amended("Pagar 2 veces", :insert_before(Wording("2")), "500 $") == "Pagar 500 $ 2 veces"
  expect amended("de 100–200", :insert_before(Wording("200")), "$") == "de 100–$200"
  expect amended("Dar 10.", :insert_after(Wording("10")), "%/mes") == "Dar 10%/mes."
  expect amended("Dar 10 partes", :replace(Wording("partes")), "%") == "Dar 10 %"
}

test "an amendment may have lost all of its own words" {
  expect amended(motion, :replace(Wording("viejo")), "") == "Reparar el camino."
  expect amended(motion, each(Operation.add, :insert_after(Wording("el"))), "") == motion
  expect amended(motion, :strike, "") fails :missing
}

const any_pieces: List<Text> = [
  "1", "5", "a", " ", " ", ",", ".", "-", "/", "’", "+", ";", "$", "\"",
]

// Draws words and marks with any spacing, however odd.
fn jumble(most: Int, pieces: [Text] = any_pieces) -> Wording {
  Wording(List.filled_by(1 + Sim.below(most), _ => pieces[Sim.below(pieces.size)]).join(""))
}

fn place_of(wording: Wording, phrase: Wording) -> Text {
  "{wording.locate(phrase)}" catch misfit { "{misfit.name}" }
}

// The secretary quotes from the printed wording, and can't see how it was put together.
test "an amended wording is matched just as if it had been moved that way" (rounds: u8) {
  var wording = jumble(8)
  for _ in 0..rounds % 16 {
    (named, own) = (jumble(2), jumble(3))
    operations = operations_naming(named)
    wording = Amendment {
      operation: operations[Sim.below(operations.size)],
      wording: own,
    }.applied_to(wording) catch _ {
      continue
    }

    as_printed = Wording(wording.text())
    expect wording.words == as_printed.words
    for phrase in [named, own, as_printed] {
      expect place_of(wording, phrase) == place_of(as_printed, phrase)
    }
  }
}

// Types each apostrophe afresh, as any of the three.
fn retyped(wording: Wording) -> Wording {
  chars = wording.text().char_list()
  Wording(
    chars.map(c => if c == '’' { sim.one_of(['\'', '’', '´']) } else { c }).map(c => "{c}").join("")
  )
}

fn operations_naming(named: Wording) -> List<Operation> {
  [:strike, :replace(named), :insert_after(named), :insert_before(named), :add]
}

// The two wordings go through the same amendments, since one may join words for the next.
test "which apostrophe was typed never changes where words are found" (rounds: u8) {
  pieces: List<Text> = ["1", "a", "’", "’", " ", "+"]
  var curly = jumble(8, pieces)
  var mixed = retyped(curly)
  for _ in 0..rounds % 16 {
    (named, own, verb) = (jumble(3, pieces), jumble(3, pieces), Sim.below(5))
    (mixed_named, mixed_own) = (retyped(named), retyped(own))
    expect place_of(mixed, mixed_named) == place_of(curly, named)
    expect place_of(mixed, mixed_own) == place_of(curly, own)

    curly = Amendment { operation: operations_naming(named)[verb], wording: own }.applied_to(
      curly
    ) catch _ {
      continue
    }

    mixed = Amendment {
      operation: operations_naming(mixed_named)[verb],
      wording: mixed_own,
    }.applied_to(mixed)

    expect mixed.text().replace("'", "’").replace("´", "’") == curly.text()
  }
}

// Whatever a space parts from the place that is amended can still be quoted as it was.
test "an amendment leaves whole the words beyond a space" (is_on_the_left: Bool, _round: u16) {
  (left, right) = ("first {jumble(3).text()}", "{jumble(3).text()} last")
  named = sim.one_of([" z ", "(z)", " (z) ", "$z%"])
  verb = sim.one_of(["strike", "replace", "insert", "add"])
  (kept, beneath) = match (verb, is_on_the_left) {
    ("add", _) => (left, left)
    (_, true) => (left, "{left} {named}{right}")
    (_, false) => (right, "{left}{named} {right}")
  }

  operation: Operation = match verb {
    "strike" => :strike
    "replace" => :replace(Wording(named))
    "insert" if is_on_the_left => :insert_before(Wording(named))
    "insert" => :insert_after(Wording(named))
    else => :add
  }

  own = if operation is :strike { copy named } else { jumble(3).text() }
  expect Wording(amended(beneath, operation, own)).locate(Wording(kept)) succeeds
}

test "striking a space with other words leaves whole the words on both sides" (_round: u16) {
  (left, right) = ("first {jumble(3).text()}", "{jumble(3).text()} last")
  named =
    sim.one_of(["(", ", ", ";y", ". "]) + sim.one_of([" ", " z "]) + sim.one_of([")", "z%", ";"])
  beneath = left + named + right
  own = sim.one_of(["", jumble(3).text(), jumble(3).text()])
  wording = Wording(amended(beneath, :replace(Wording(named)), own)) catch _ { return }
  for kept in [Wording(left), Wording(right)] {
    if place_of(Wording(beneath), kept) != "missing" { expect wording.locate(kept) succeeds }
  }
}

// Draws things that a typist would put a space between.
fn spaced_items(fewest: Int) -> List<Text> {
  items: List<Text> = [
    "a",
    "+",
    "&",
    "-",
    "+/-",
    "$5",
    "5$",
    "5%",
    "-5",
    ".5",
    "’27",
    "3°",
    "(a)",
    `"a"`,
  ]
  List.filled_by(fewest + Sim.below(3), _ => sim.one_of(items))
}

test "an amendment of whole items reads as if the result had been typed" (_round: u16) {
  (before, own, after) = (spaced_items(0), spaced_items(1), spaced_items(0))
  (opening, closing) = (sim.one_of(["", "(", "¿"]), sim.one_of(["", ".", ")", ","]))
  named: List<Text> = ["z"]
  (operation, middle) = match Sim.below(4) {
    0 => (Operation.strike, List<Text>())
    1 => (Operation.replace(Wording("z")), own)
    2 => (Operation.insert_before(Wording("z")), own + named)
    else => (Operation.insert_after(Wording("z")), named + own)
  }

  beneath = "{opening}{(before + named + after).join(" ")}{closing}"
  expect amended(beneath, operation, (if operation is :strike { named } else { own }).join(" "))
    == "{opening}{(before + middle + after).join(" ")}{closing}"
}

fn items_with_signs(fewest: Int) -> List<Text> {
  items: List<Text> = ["a", "5", ".5", "$", "$", "%", "%", "$5", "5$", "5%", "(a)"]
  List.filled_by(fewest + Sim.below(3), _ => sim.one_of(items))
}

fn begins_with_number(item: Str) -> Bool { item.starts_with("5") or item.starts_with(".5") }

// The wording goes through several amendments, since one may leave a sign alone for the next.
test "a sign is attached only to its own word, or to a number that it's inserted at" (_round: u16) {
  var items = items_with_signs(0)
  for name in ["x", "y", "z"] {
    items.insert(
      Sim.below(items.size + 1),
      sim.one_of([copy name, "${name}", "{name}%", "{name}$"]),
    )
  }

  var wording = Wording(items.join(" "))
  for name in ["x", "y", "z"] {
    at = items.find_where(item => item.contains(name)) else panic("no other amendment names it")
    (item, own) = (Wording(items[at]), items_with_signs(1))
    var amendment = Amendment { operation: :replace(item), wording: Wording(own.join(" ")) }
    var new = own, start = at, end = at + 1
    match Sim.below(4) {
      0 => {}
      1 => {
        amendment = Amendment { operation: :strike, wording: Wording(name) }
        new = if items[at] == name { [] } else { [items[at].replace(name, "")] }
      }
      2 => {
        amendment.operation = :insert_before(item)
        end = at
      }
      else => {
        amendment.operation = :insert_after(item)
        start = at + 1
      }
    }

    // A $ that is inserted along with a number before it, as in "500 $", belongs to that one.
    if start == end {
      is_taken = new.size > 1 and new[new.size - 2].ends_with("5")
      if new[0] == "%" and start > 0 and items[start - 1].ends_with("5") {
        start -= 1
        new[0] = items[start] + "%"
      }

      if new[new.size - 1] == "$"
          and not is_taken
          and end < items.size
          and begins_with_number(items[end]) {
        new[new.size - 1] = "$" + items[end]
        end += 1
      }
    }

    items = items[..start] + new + items[end..]
    wording = amendment.applied_to(wording)
    expect wording.text() == items.join(" ")
  }
}
