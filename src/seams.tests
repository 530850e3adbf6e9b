test "the spaces at a seam follow the punctuation" {
  expect replaced("pagar $500.", "500", "600") == "pagar $600."
  expect replaced("pagar $ 500 .", "500", "600") == "pagar $ 600 ."
  expect replaced("pagar $500.", "$500", "la mitad") == "pagar la mitad."
  expect replaced("maíz y frijol", "y", ",") == "maíz, frijol"
  expect replaced("maíz, frijol", ",", "y") == "maíz y frijol"
  expect replaced("maíz, frijol", ",", "") == "maíz frijol"
  expect replaced("el pozo nuevo.", "nuevo", "") == "el pozo."
  expect replaced("el pozo (muy hondo)", "muy", "") == "el pozo (hondo)"
  expect replaced("Hoy se paga", "Hoy", "") == "se paga"
  expect replaced(`el paraje "La Loma"`, "Loma", "Joya") == `el paraje "La Joya"`
  expect replaced(`el paraje "La Loma" hoy`, "La", "") == `el paraje "Loma" hoy`
  expect replaced(`el paraje "La Loma" hoy`, "Loma", "") == `el paraje "La" hoy`
  expect replaced(`en "La Loma" hoy`, `"La Loma"`, "casa") == "en casa hoy"
  expect replaced("en casa.", "casa", `"La Loma"`) == `en "La Loma".`
  expect replaced("pagar $500 hoy", "$", "") == "pagar 500 hoy"
}

test "each opening mark sticks to the next word, and each closing mark to the last" {
  for mark in "([¿¡«“‘".chars { expect replaced("a b c", "b", "{mark}") == "a {mark}c" }
  for mark in ")]?!»”’.,;:…".chars { expect replaced("a b c", "b", "{mark}") == "a{mark} c" }
}

test "a sign that is attached to no word is spaced like a word" {
  sign = each("$", "%", "+")
  expect replaced("a b c", "b", sign) == "a {sign} c"
  expect replaced("1 b 2", "b", sign) == "1 {sign} 2"
  expect replaced("a (b).", "b", sign) == "a ({sign})."
}
