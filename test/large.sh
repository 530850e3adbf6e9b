#!/bin/sh
# Runs far larger minutes than any assembly would write, to catch work that grows too fast.
set -eu

awk 'BEGIN {
  for (i = 1; i <= 20000; i++) print "member: Persona " i
  split("ordinary amendment postponement", kinds)
  for (k in kinds) print "kind: " kinds[k] "\nquorum: more than 1/2\nmajority: more than 1/2 of ballots"
}' > rules

awk 'BEGIN {
  passed = "[vote: 10001 for, 9999 against, passed]"
  print "[meeting: 2027-01-10]"
  for (i = 1; i <= 20000; i++) print "Llega [arrive: Persona " i "]."

  # Many motions, which are all postponed before any returns.
  for (i = 1; i <= 20000; i++) {
    print "[motion: M" i ", ordinary, \"Pagar $500.\"] [amend: strike \"500\" insert \"" i "\"]"
    print "[postpone]" passed
  }
  for (i = 1; i <= 20000; i++) print "[resume: M" i "]" passed passed

  # Amendments that are stacked very deep.
  print "[motion: Deep, ordinary, \"a\"]"
  for (i = 1; i <= 20000; i++) print "[amend: substitute \"nivel " i "\"]"
  for (i = 0; i <= 20000; i++) print passed

  # A long wording that is amended many times, and then has one ballot too many.
  printf "[motion: Long, ordinary, \""
  for (i = 1; i <= 50000; i++) print "w" i
  print "\"]"
  for (i = 1; i <= 200; i++) print "[amend: strike \"w" i "\"]" passed
  print "[vote: 1 for, 20000 against, failed]"
}' > minutes

code=0
"$PROGRAM" rules minutes > register || code=$?
test "$code" = 1
test "$(grep -c ': ADOPTED on 2027-01-10$' register)" = 20001
grep -qF 'Wording:  “Pagar $20000.”' register
grep -qF 'Wording:  “nivel 20000”' register
grep -qF 'Wording:  “w201 w202 ' register
test "$(grep -c '^minutes:' register)" = 1
tail -n 1 register | grep -qF 'Long: more ballots (20001) than members present (20000)'

# The whole roll is replaced, one heir at a time, by a motion with a long wording. Then all but one
# go in a single mark.
awk 'BEGIN {
  print "[meeting: 2027-01-10]"
  for (i = 1; i <= 20000; i++) print "[arrive: Persona " i "]"
  printf "[motion: Long, ordinary, \""
  for (i = 1; i <= 50000; i++) print "w" i
  print "\"] [vote: 20000 for, 0 against, passed]"
  for (i = 1; i <= 20000; i++) {
    print "[remove: Persona " i ", by Long] [admit: Heredera " i ", by Long] [arrive: Heredera " i "]"
    print "[rule: ordinary, quorum: at least " i "/20000, by Long]"
    print "[motion: M" i ", ordinary, \"Pagar.\"] [vote: 10001 for, 9999 against, passed]"
  }

  printf "[remove: Heredera 1"
  for (i = 2; i < 20000; i++) print ", Heredera " i
  print "]"
}' > changes

"$PROGRAM" rules changes > register
test "$(grep -c ': ADOPTED on 2027-01-10$' register)" = 20001
test "$(grep -c ' admitted by Long; 20000 on the roll$' register)" = 20000
test "$(grep -c ' ordinary changed by Long; ' register)" = 20000
test "$(grep -c ' removed[; ]' register)" = 39999
grep -qx 'Roll now: Heredera 20000' register

# The same changes, with every vote unanimous in a room of 20,000.
sed 's/vote: [0-9]* for, [0-9]* against/vote: unanimous/' changes > unanimous
"$PROGRAM" rules unanimous > register
test "$(grep -c ': ADOPTED on 2027-01-10$' register)" = 20001
test "$(grep -cx '      unanimously for; 20000 of 20000 present' register)" = 20001

# A very long name is searched for 20,000 labels, and the one at its end is found.
awk 'BEGIN {
  print "[meeting: 2027-01-10]"
  for (i = 1; i <= 20000; i++) print "[motion: Acuerdo " i ", ordinary, \"Pagar.\"] [withdraw]"
  printf "[admit:"
  for (i = 1; i <= 50000; i++) printf " Acuerdo w" i
  print " (acuerdo 20000)]"
}' > names

code=0
"$PROGRAM" rules names > register 2> error || code=$?
test "$code" = 2
test ! -s register
grep -qF 'names:20002: the name "Acuerdo w1 ' error
