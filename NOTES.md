# Notes

## Open questions
- **When the count and the recorded outcome disagree, which one stands?** The spec says to flag the
  vote, and to track the wording by the assembly's rules. So the count stands, and the motion is
  marked as in doubt. A postponement is the exception: the minutes go on as the meeting did, so the
  recorded outcome is followed, and the vote is flagged all the same.
- **Can a vote with too many ballots, or with no quorum, pass anything?** Here it can't. It is void.
- **Should the marks and the register be in Spanish?** The spec is in English, and so are they. The
  narrative, the names, the kinds of question and the wording can be in any language.
- **What if the roll or the rules change between meetings?** One run has one roll and one set of
  rules, for all the minutes that it is given.

## Rules that must always hold
1. Only an amendment that passed changes the wording beneath it.
2. An amendment changes just the words that it names. If they could be in two places, or aren't
   there, nothing is guessed.
3. A majority is tested in whole numbers, with no rounding, against the rule for that kind of
   question.
4. A vote with more ballots than eligible people present is always flagged.
5. A vote that disagrees with its recorded outcome is always flagged.
6. A postponed proposal returns just as it was left, and a decided one never changes again.
7. Only members on the roll count as present, and each counts once.
