# Notes

## Rules that must always hold
1. Only an amendment that passed changes the wording beneath it.
2. An amendment changes just the words that it names, and nothing is guessed if they could be in two
   places or aren't there. They are never found in part of a number that begins with a point, and
   which apostrophe was typed never changes where they are found.
3. Words that a space parted never become one, except where `insert … after` completes the word that
   it names.
4. A majority is tested in whole numbers, with no rounding, against the rule for that kind of
   question. Each vote is tested against the roll and the rules as they stood when it was taken, and
   no later change alters its count or outcome.
5. Only current members count as present, and each counts once.
6. A vote is always flagged, and puts its motion in doubt, if it has more ballots than eligible people
   present, disagrees with its recorded outcome, or is taken after an unknown name left that meeting.
7. A vote closes just the pending question, even if it is unanimous or void.
8. A postponed proposal returns just as it was left, and a decided one never changes again.
9. If a run has no flags, every motion in it was decided, withdrawn or postponed.
10. A change that names a motion is made only if that motion was adopted, even if the label is
    written among the names.

## Other rules that a user would notice
Files:
- The marks and the register are in English. The narrative, the names, the kinds of question and the
  wording can be in any language.
- Soft hyphens, zero-width spaces, word joiners and byte-order marks are dropped from every file,
  before it is compared with the earlier ones. A copy is refused when its turn comes, so `--trace`
  shows the files before it. A CR alone doesn't end a line.
- These marks are refused: a vote, amendment, postponement or withdrawal with nothing pending; a new
  or resumed motion while another is pending; an amendment or a second postponement while a
  postponement is pending; resuming a decided motion; a kind with no rule; and a meeting that is dated
  before the one before it. Only the first mistake is reported.

Names, labels and kinds:
- They are compared without regard to case or spacing, but accents count, and so does which apostrophe
  was typed. A label names one motion across all the files of a run.
- Only a comma parts two names, so a name can't have one, and "Rosa y Pedro" is one person. In the
  rules file, a name can't have a `#`.
- A kind may have a colon in it, but is refused if it has "member:". A removal of a name with a colon
  is only flagged, as for anyone who isn't a member.
- Any punctuation parts the words of a name, so the label M1 is found in "por-M1", and the label 1
  in "parcela 1/2". A label's own punctuation has to be there too: "#2" isn't found in "parcela 2".

The roll and the rules:
- A proxy is marked as the arrival of the member whom they stand for.
- An unknown name or a former member who is admitted has to arrive afterwards, even if they had been
  marked as arriving. A guest who was admitted and then removed is a former member, and not a guest.
- Admitting a member or removing someone who isn't one puts no motion in doubt, even if the mark names
  one. The mark's other names still take effect.
- Any adopted motion may be named by any change, and by any number of them.
- A mark whose motion isn't ADOPTED gets its one flag whomever it names, even if it would have
  removed the last member. An unknown kind, a bad setting or a name that isn't allowed is still
  refused.
- A rule mark is listed as a change even if the setting already had that value. `tie: none` is for
  rule marks only. Once a kind has a second call quorum, no mark takes it away.

Motions:
- A motion is ADOPTED, REJECTED, VOID, WITHDRAWN, POSTPONED, UNFINISHED (a later meeting opened while
  it was pending) or PENDING (the minutes end there). The flags on the last two are in the register's
  order.
- A motion's amendments are numbered from 1, and may be stacked to any depth. They may strike all the
  words beneath them, and a motion with no words left isn't flagged.
- A motion to postpone lapses with its meeting. A postponement has no date, and nothing checks when
  the motion returns.

Votes:
- If a vote was taken again, mark only the count that stood, or move the question again.
- A void vote that was recorded as passed gets two flags: why it's void, and the disagreement. A
  postponement is followed as it was recorded even then.
- A unanimous vote against is void with no quorum too. If no quorum is needed, it rejects the question
  with no flag, even in an empty room. If a unanimous vote falls short of its majority, the flag says
  what was needed, though the vote's own line doesn't.
- A casting vote for adds one vote to that side, which must then still reach the majority, both of
  the rule's base and of the votes on the two sides. So 2 to 2 and a casting vote is 3 of 5, and
  short of 2/3. A casting vote against defeats the question. Neither counts as a ballot, so the chair
  may vote and then break a tie. 0 to 0 is no tie.
- A vote that follows an unknown name's departure gets that flag once, before its other flags. It
  does so even if the same name had arrived, or has been admitted since. A second call starts afresh.

Wording:
- Each run of spaces and line breaks becomes one space, and accents are composed (NFC).
- `. , : / - ' ’ ´` between two letters or digits are part of the word, so "500" isn't found in
  "1,500". That holds too where an amendment brought them together. No other mark joins words, and
  no other look-alike characters match each other.
- Where an amendment brings words together, the space between them follows the punctuation, and a
  sign that is attached to no word, as in "+ IVA", is spaced like a word. An apostrophe of any of the
  three kinds sticks to the word before it, so "'an" after "K" gives "K'an", unless a later one closes
  it as a quotation, as in "'La Loma'".
- For rule 3, a space counts if it was at that end of the struck words or among them. So changing "5"
  to ".5" in "2027 5%" gives "2027 .5%", but striking "(sur)" from "12(sur),140" gives "12,140". An
  insertion completes only digits with digits, as ".50" does "500", or letters with letters.
- A `$` or `%` is attached only to a word or a number that it touches, so the `$` of "500 $/ha" is
  alone. A lone one that replaces an attached one is attached in its place. An inserted `$` attaches
  to a number after it whether the mark says `before` or `after`, unless it follows a number that the
  amendment quotes: "$" after "500" in "500 2 veces" gives "500 $ 2 veces".
