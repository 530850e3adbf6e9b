# Reviews
Bugs 1 to 4 have been fixed since. So have question 10, the labels in question 3 and the struck amount
in question 15. The owner has settled the other questions as built.

## 2027-01-08, at e9f70a8
Two bugs. Each gives a wrong register with "No flags" and exit 0. The inputs use example/rules.txt.

### Bug 1. A rejected motion changes the roll, if its `by` touches punctuation

    [meeting: 2027-01-03, second call] [arrive: Ana Pérez, Benito Ruiz, Celia Montes, Lic. Soto]
    [motion: M1, ordinary, "Aceptar al Lic. Soto."] [vote: 1 for, 2 against, failed]
    [admit: Lic. Soto, by: M1]
    [motion: M2, ordinary, "Comprar una bomba."] [vote: 3 for, 1 against, passed]

- **Right:** line 3 is refused, since README.md says that "a `by` among the names" is. Or else it is
  read as `by M1` and changes nothing (NOTES.md, rule 12), so that M2 is VOID, with 4 ballots from 3
  members. The colon is an easy slip, since a mark's keyword and a rule's setting both take one.
- **Seen:** Lic. Soto is admitted, and so is a person called "by: M1". The roll has 14, and M2 is
  ADOPTED with 4 present.
- `[admit: Lic. Soto, (by M1)]` does the same, and `[admit: Lic. Soto (by M1)]` admits one person of
  that whole name. `[remove: Ana Pérez, by: M1]` removes Ana, and flags only that "by: M1" wasn't a
  member.

### Bug 2. "5%" is found in ".5%", which makes a figure that nobody moved

    [meeting: 2027-01-03, second call] [arrive: Ana Pérez]
    [motion: M1, ordinary, "Recargo de .5% al mes."]
    [amend: strike "5%" insert "10%"] [vote: unanimous, passed] [vote: unanimous, passed]

- **Right:** the amendment doesn't fit, changes nothing and is flagged, as it is with "0.5%". An
  amendment has to name whole words, and nothing is guessed (rule 2). README.md and NOTES.md both use
  ".5%" as a number, and this is neither of README.md's two limits.
- **Seen:** ADOPTED as “Recargo de .10% al mes.”
- Likewise "50" to "100" in "$.50" gives "$.100", and "hasta" before "5 ha" in "Rentar .5 ha." gives
  "Rentar .hasta 5 ha." The other way round, ".5%" to "1%" in "Cobrar el recargo. 5% irá al pozo."
  takes the full stop, and gives "Cobrar el recargo 1% irá al pozo."

### For the owner to decide
Each of these was seen. They look deliberate, or could be wanted, but could hurt a user.

1. **Should a unanimous "no" in an empty room be flagged?** If the arrivals aren't marked again at a
   second call with no quorum rule, `[vote: unanimous, failed]` gives REJECTED, "unanimously against;
   0 of 12 present" and no flag. The same slip is flagged with `passed`, or with a real count.
2. **Should a unanimous vote pass "whatever its kind"?** This is the open question in NOTES.md. 3 of 5
   under 2/3 of all members is REJECTED and flagged, and an admission by that motion isn't made.
3. **Should other stray text in an admission be caught?** `[admit: Rosa, por M1]`, `[admit: Rosa, M1]`
   and `[admit: Rosa, byM1]` admit Rosa and a second "person", though M1 failed. `[admit: Rosa y Pedro]`
   admits one person. CHANGES shows them, but there is no flag, and later quorums use that roll.
4. **Should a misspelled removal put later votes in doubt,** as a misspelled departure does? After
   `[remove: Dario Luna]`, which is flagged, Darío still counts, and later motions aren't IN DOUBT.
5. **Should any adopted motion be able to change any rule?** An ordinary motion to buy a pump can
   lower the majority for land to 1/10, with no flag.
6. **Should a meeting that is given twice be caught inside other text?** One that resumes a motion,
   adds "Y el pozo." and postpones it gives "Y el pozo. Y el pozo." with no flag, if its copy has other
   line endings, is pasted twice in a file, or is both in a yearly file and in its own.
7. **Should more spellings make one word?** With no flag, "500" is changed in "1 500" (a stated
   limit), "500,000" in ``$1`500,000`` and "$1‘500,000", and "Ek" in "Ek' Balam". The letter `ʼ`
   (U+02BC) isn't one of the three apostrophes, so "K'an" is found just once in "Kʼan y K'an".
8. **Should numbers be kept apart where no space parted them?** Striking "(norte)" from "lotes
   12(norte),140" gives "lotes 12,140". Also, ".5%" after "2027" gives "2027.5%", as NOTES.md allows.

### Tried, with nothing more found
- 1,500 random minutes against a separate model in exact fractions, with unanimous and counted votes,
  stacked amendments, postponements, and changes to the roll and the rules. Each unanimous vote had
  the outcome and the flags of its count, and counted minutes printed just as they did at 8dd860e.
- 4,000 amendments among amounts, times, signs and quotations, 4,000 damaged files, the example cut
  short at every character, malformed unanimous votes and the largest counts. Nothing panicked.
- A link, a pipe, a folder, Latin-1, files in the wrong order, the register as input and a full disk.
- 100,000 motions, 100,000 postponements, 3,000 files, and 2,000 amendments to 20,000 words. Each
  took under a second.

## 2027-01-08, a second review, at 8b780de
Two more bugs. Each adopts a figure that nobody moved, with "No flags" and exit 0. The code is as it
was in the review above, so all of that still stands, and the numbers go on from it. The inputs use
example/rules.txt.

### Bug 3. A replacement that begins at a comma runs into the number before it

    [meeting: 2027-01-03, second call] [arrive: Ana Pérez]
    [motion: M1, ordinary, "Cobrar desde 2027, sin recargo."]
    [amend: strike ", sin recargo" insert ".5% de recargo"]
    [vote: unanimous, passed] [vote: unanimous, passed]

- **Right:** “Cobrar desde 2027 .5% de recargo.”, as it is when there is no comma. NOTES.md says that
  an amendment doesn't join words that were apart, and that only `insert … after` may complete a
  word. Unlike in question 8, a space did part these, and the amendment doesn't name "2027".
- **Seen:** ADOPTED as “Cobrar desde 2027.5% de recargo.”
- Likewise "; 100" to ",100" in "Lotes 5; 100." gives "Lotes 5,100.", and ": 5%" to ".5%" in
  "Cuota: 5%." gives "Cuota.5%."

### Bug 4. The `$` of "500 $" moves to the next number

    [meeting: 2027-01-03, second call] [arrive: Ana Pérez]
    [motion: M1, ordinary, "Pagar 500 $."]
    [amend: insert "2 veces al año" after "500 $"]
    [vote: unanimous, passed] [vote: unanimous, passed]

- **Right:** “Pagar 500 $ 2 veces al año.” NOTES.md says that a sign that is attached to no word is
  spaced like a word, and "500$" does keep its sign.
- **Seen:** ADOPTED as “Pagar 500 $2 veces al año.”
- `add` does the same, and so does changing "pesos" to "$" in "Pagar 500 pesos 2 veces al año."
  Striking "/ha" from "Rentar a 500 $/ha 2 años." gives "Rentar a 500 $2 años." A lone `%` sticks
  too: "monto" to "%" in "el monto de la cosecha" gives "el% de la cosecha".
- A test in src/wording.tests expects a lone `$` and `%` to stick, so it and NOTES.md disagree.

### For the owner to decide
Each of these was seen. They look deliberate, or could be wanted, but could hurt a user.

9. **Should an amendment be flagged if its words also appear in another form?** "$500" to "$600" in
   "Pagar $500/mes y $500 de multa." changes the fine, with no flag, since "500/mes" is one word. The
   same goes for a missing space ("maíz,frijol"), for “La Loma” beside "La Loma", for the "ﬁ" of
   text from a PDF, and for an invisible U+200D or U+FE0F after one of the two.
10. **Should two members on one line of the rules be refused?** `member: Lucía Núñez member: Mateo
    Salas` is one person. While both are absent, 6 of the 12 make a quorum of more than 1/2, and a
    motion is ADOPTED with no flag. It's the same if a lone CR, a vertical tab or U+2028 parts the
    two, which an editor may show as two lines.
11. **Should a misspelled arrival put votes in doubt,** as a misspelled departure does? If ten arrive
    and one is "Lucia Núñez", a land motion at 6 to 3 is ADOPTED and not IN DOUBT, though 6 of 10 is
    short of 2/3. Only the name is flagged.
12. **Should an old motion be able to undo a later one?** M1 admits Rosa and M2 removes her. If
    `[admit: Rosa, by M1]` comes again, as when earlier minutes are quoted, she is back with no flag.
13. **Should a first call after that day's second call be refused?** Two such files are taken in
    either order. In the wrong one, the second call's removals lower the first call's quorum, and a
    void motion is ADOPTED with no flag.
14. **Should a motion with no words left be flagged?** It is ADOPTED as “”, with exit 0.
15. **Should an amendment be able to part an amount from its sign?** "2 cuotas de" before "500" in
    "Pagar $500." gives "Pagar $2 cuotas de 500." Striking "500" from "Pagar $500 2 veces." gives
    "Pagar $2 veces." Neither is flagged.

Two small things: if the minutes' lines end in CR alone, every place is given as line 1. And an
escape character in a name in the rules file is printed as it is in "Roll now", though a mark with
one is refused.

### Tried, with nothing more found
- 60,000 amendments that begin or end at punctuation, among 36 kinds of word, amount and sign, looking
  for a figure that was in neither the motion nor the amendment.
- UTF-16, a file name with a line break and a bad byte, the rules given as minutes, output sent over
  an input, a closed output, and `--trace` to a full disk or with 100,000 marks.
- Escaped brackets inside a mark, the first and last dates, and removing and readmitting a member who
  is in the room.
- 50,000 meetings or readmissions on a roll of 50,000, one motion resumed 100,000 times, a wording of
  20,000 equal words, 200,000 nested quotations and 46 MB of narrative. Each took under a second.
