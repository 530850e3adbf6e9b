REGISTER OF DECISIONS

M1 (ordinary): ADOPTED on 2027-01-03
  Wording:  “Cada ejidatario aportará $40 al mes para reparar el camino.”
  As moved: “Cada ejidatario aportará $500 al año para reparar el camino.”
  2027-01-03 enero.txt:6: moved
  2027-01-03 enero.txt:10: amendment 2 to amendment 1 (strike “30” and insert “40”) passed
      6 for, 3 against, 0 abstaining; 9 of 12 present; needed 5 (more than 1/2 of votes cast)
  2027-01-03 enero.txt:11: amendment 1 (strike “$500 al año” and insert “$40 al mes”) passed
      7 for, 2 against, 1 abstaining; 10 of 12 present; needed 5 (more than 1/2 of votes cast)
  2027-01-03 enero.txt:13: amendment 3 (insert “y el pozo” after “camino”) failed
      5 for, 5 against, 0 abstaining; 10 of 12 present; needed 6 (more than 1/2 of votes cast)
  2027-01-03 enero.txt:14: the motion passed
      9 for, 1 against, 0 abstaining; 10 of 12 present; needed 6 (more than 1/2 of votes cast)

M2 (land): REJECTED on 2027-02-07, IN DOUBT (see the flags)
  Wording:  “Rentar el paraje "La Loma" por cinco años.”
  As moved: “Rentar el paraje "La Loma" por diez años.”
  2027-01-03 enero.txt:16: moved
  2027-01-03 enero.txt:19: the postponement passed
      8 for, 1 against, 0 abstaining; 9 of 12 present; needed 5 (more than 1/2 of votes cast)
  2027-02-07 febrero.txt:5: resumed
  2027-02-07 febrero.txt:6: amendment 1 (strike “diez” and insert “cinco”) passed
      6 for, 2 against, 0 abstaining; 8 of 12 present; needed 5 (more than 1/2 of votes cast)
  2027-02-07 febrero.txt:7: the motion failed, but was recorded as passed
      5 for, 3 against, 0 abstaining; 8 of 12 present; needed 6 (at least 2/3 of members present)

M3 (ordinary): VOID on 2027-02-07, IN DOUBT (see the flags)
  Wording:  “Comprar una bomba para el pozo.”
  2027-02-07 febrero.txt:9: moved
  2027-02-07 febrero.txt:11: the motion had a void vote, but was recorded as passed
      6 for, 2 against, 0 abstaining; 7 of 12 present

FLAGS

febrero.txt:7: M2: recorded as passed, but it failed: 5 for, 3 against, 0 abstaining; 8 of 12 present; needed 6 (at least 2/3 of members present)
febrero.txt:11: M3: more ballots (8) than members present (7)
febrero.txt:11: M3: recorded as passed, but it had a void vote: 6 for, 2 against, 0 abstaining; 7 of 12 present
