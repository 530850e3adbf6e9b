# Notes

## Open questions
- **Should a replacement be kept from the number before it when the only space comes after the
  struck words?** Changing just "," to ".5%" in "desde 2027, sin recargo" gives "desde 2027.5% sin
  recargo", with no flag. No space parted "2027" from what was struck, so this is taken as the
  reviews' question 8, which is settled as built.

## Rules that must always hold
1. Only an amendment that passed changes the wording beneath it.
2. An amendment changes just the words that it names. If they could be in two places, or aren't
   there, nothing is guessed.
3. A majority is tested in whole numbers, with no rounding, against the rule for that kind of
   question.
4. A vote with more ballots than eligible people present is always flagged.
5. A vote that disagrees with its recorded outcome is always flagged.
6. A postponed proposal returns just as it was left, and a decided one never changes again.
7. Only current members count as present, and each counts once.
8. If a run has no flags, every motion in it was decided, withdrawn or postponed.
9. Which apostrophe was typed never changes where an amendment's words are found.
10. A vote taken after an unknown name left that meeting always puts its motion in doubt.
11. Each vote is tested against the roll and rules as they stood when it was taken. No later change
    alters its count or outcome.
12. A change that names a motion is made only if that motion was adopted, even if the label is
    written among the names.
13. A unanimous vote closes just the pending question.
14. Minutes that have only counted votes give the same register as before there were unanimous ones.
15. An amendment never finds its words in part of a number that begins with a point.
16. Words that a space parted never become one, except where `insert … after` completes the word
    that it names.

## Other rules that a user would notice
- The count stands over the recorded outcome, and a void vote passes nothing. But a postponement is
  followed as it was recorded, even on a void vote, and is flagged all the same.
- A unanimous vote is the count of all the members present on one side, with that count's outcome
  and flags. So it needs a quorum, a member in the room and its kind's majority, and one against is
  void with no quorum too. If one falls short of its majority, the flag says what was needed, though
  the vote's own line doesn't.
- The marks and the register are in English. The narrative, the names, the kinds of question and the
  wording can be in any language.
- The rules file says how things stood at first. `admit`, `remove` and `rule` marks change that from
  where they stand, through later files, and the register lists each change.
- An admitted guest who is in the room counts as present at once. Anyone else has to arrive
  afterwards, even an unknown name or a former member who had been marked as arriving.
- A guest who was admitted and then removed is a former member, and not a guest again.
- Admitting an unknown name that has left doesn't lift the doubt on that meeting's votes.
- Admitting a member or removing someone who isn't one is flagged, but puts no motion in doubt, even
  if the mark names one. The mark's other names still take effect.
- A mark whose motion isn't ADOPTED gets its one flag whomever it names, even if it would have
  removed the last member. An unknown kind, a bad setting or a name that isn't allowed is still
  refused.
- Any punctuation parts the words of a name, so the label M1 is found in "por-M1", and the label 1
  in "parcela 1/2". A label's own punctuation has to be there too: "#2" isn't found in "parcela 2".
- A rule mark is listed as a change even if the setting already had that value.
- `tie: none` is for rule marks only. Once a kind has a second call quorum, no mark takes it away.
- The chair may vote and then break a tie: with 8 present, 4 to 4 and a casting vote isn't flagged.
- Every vote closes its question, even a void one. If a vote was taken again, mark only the count
  that stood, or move the question again.
- A void vote that was recorded as passed gets two flags: why it's void, and the disagreement.
- A vote that follows an unknown name's departure gets that flag once, before its other flags. It
  does so even if the same name had arrived. A second call is a new meeting, and starts afresh.
- A label names one motion across all the files of a run. A motion's amendments are numbered from 1.
- Names, labels and kinds are compared without regard to case or spacing, but accents count. A name
  can't have a comma in it, nor a `#` if it is in the rules file.
- A kind may have a colon in it, but is refused if it has "member:". A removal of a name with a colon
  is only flagged, as for anyone who isn't a member.
- A proxy is marked as the arrival of the member whom they stand for.
- A casting vote for adds one vote to that side, which must then still reach the majority, both of
  the rule's base and of the votes on the two sides. So 2 to 2 and a casting vote is 3 of 5, and
  short of 2/3. A casting vote against defeats the question. Neither counts as a ballot. 0 to 0 is
  no tie.
- Soft hyphens, zero-width spaces, word joiners and byte-order marks are dropped from every file.
- In a wording, each run of spaces and line breaks becomes one space, and accents are composed
  (NFC). Where an amendment joins words, the space between them follows the punctuation.
  A sign that is attached to no word, as in "+ IVA", is spaced like a word.
- A `$` or `%` is attached only to a word or a number that it touches, so the `$` of "500 $/ha" is
  alone. A lone one that replaces an attached `$` or `%` is attached in its place.
- An inserted `$` attaches to a number after it whether the mark says `before` or `after`, unless it
  follows a number that the amendment quotes: "$" after "500" in "500 2 veces" gives "500 $ 2 veces".
- `. , : / - ' ’ ´` between two letters or digits are part of the word, so "500" isn't found in
  "1,500". That holds too where an amendment brought them together.
- The three apostrophes are spaced alike at an amendment's seams. One that stands alone sticks to
  the word before it. They are the same character in a wording, but not in a name on the roll.
- An inserted apostrophe attaches to the word before it, so "'an" after "K" gives "K'an", unless a
  later one closes it as a quotation, as in "'La Loma'".
- An amendment doesn't join words that were apart, so changing "5" to ".5" in "2027 5%" gives
  "2027 .5%". A space among the struck words counts at both of their ends. `insert … after` may
  complete what it names, digits with digits (".50" after "500") or letters with letters.
- Where no space was at that end of the struck words or among them, words may join: striking "(sur)"
  from "12(sur),140" gives "12,140".
- A space or `–` parts a number, and an insertion isn't attached by its slash or hyphen.
- Amendments may be stacked to any depth, and may strike all the words beneath them.
- A motion is ADOPTED, REJECTED, VOID, WITHDRAWN, POSTPONED, UNFINISHED (a later meeting opened while
  it was pending) or PENDING (the minutes end there). After the last file, each of the last two
  gets one flag, at the place where it was moved. These follow all others, in the register's order.
- A motion to postpone lapses with its meeting. A postponement has no date, and nothing checks when
  the motion returns.
- Two files are the same minutes if their texts are equal once the invisible characters above are
  dropped. The later one is refused when its turn comes, so `--trace` shows the files before it.
- These marks are refused: a vote, amendment, postponement or withdrawal with nothing pending; a new
  or resumed motion while another is pending; an amendment or a second postponement while a
  postponement is pending; resuming a decided motion; a kind with no rule; a meeting that is dated
  before the one before it; a change by a label that hasn't been moved; a rule mark with a bad
  setting or no `by`; `unanimous` with anything but `passed` or `failed` after it; and removing the
  last member. Only the first mistake is reported.
