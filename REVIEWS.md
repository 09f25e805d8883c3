# Reviews

## 2027-01-08, at bbe5b34
One small bug. I found no lost reading, no panic, and nobody seeing what isn't theirs, apart from the gap in 4 below.

### What I tried
- **The built server:** a stranger and an admin, 16 people joining at once, 230 requests at once to start another study, and a kill and restart.
- **The page in Chromium:** double clicks, Back after signing out, odd names in the table and the CSV file, and printing. I also tried the report's proved rules. A report of 12,000 readings opens in 2 s.
- **Scenes:** the form for another study across a reload, Back, an edit of the old study, an outage and a lost reply. Readings typed with commas, exponents and other scripts' digits, in English and German.
- **The statistics:** 3,000 tiny studies with ties, gaps and slips gave no panic. In 14 designs of 300 simulated studies each, the 90% range held the true share 87% to 94% of the time.

### Bug
**A reading that's left out still sets the smallest difference to trust.** This is minor, and shows only when people agree almost exactly.
- **Input:** Ann and Bo read six leaves in whole millimeters, as 61, 54, 58, 64, 50 and 70, in each of two sessions. But in session 1, Bo types 6.1 for 61. Close the study, and leave out the 6.1, which is flagged.
- **Right answer:** "a difference of at least 1.0 mm", which is what the report says if Bo skips that leaf. NOTES.md says that the advice follows the readings left out, and is never less than one in the readings' last decimal place.
- **What it did:** it said "at least 0.10 mm … You can trust that at 95%", though every reading that counts is a whole number.

### For the owner to decide
Each of these follows the rules as they're written, but could hurt a user. "The three leaves" are Torn, Spotted and Curled. In session 1, Ann reads 61.4, 54.8 and 58.2, and Bo 62.7, 55.8 and 60.0. In session 2, Ann reads 56.9, 51.4 and 53.6, and Bo 58.6, 51.9 and 56.2. That gives 11.5%, and Torn is 59.90 mm.

1. **Two open studies of the same leaves can give one code to two different leaves.** "Start another like this" invites measuring their width while their length is still being measured, so each leaf wears two labels. Each study draws its codes without regard to the other's, and a label doesn't name its study. A measurer who picks up the wrong leaf isn't warned. In ten tries at each size, the two first sessions shared a code never with 10 leaves, four times with 30, and every time with 100. There, 1 to 10 codes were shared: V9AD was Leaf 9 in one study and Leaf 59 in the other.
2. **Some gross slips are never flagged, so they can't be left out.** NOTES.md names only the first of these.
   - A session's only reading. Add a session 3 to the three leaves, in which Ann reads only Torn, as 569. Every leaf grows by 170 mm, so Torn is 229.85 mm, and the verdict reports 511.88 mm of drift.
   - A person's only reading. Instead, let Cy into session 2, to read only Torn, as 571. The headline is 100.0%, with a range of 99.3% to 100.0%, and Ann reads "171.78 mm low".
   - Four leaves with two readings each. Ann reads 61.4, 54.8, 58.2 and 64.3, and Bo 627, 55.8, 60.0 and 65.0. The headline is 99.2%, where 62.7 would give 4.8%.
3. **One slip with a decimal gets good readings flagged.** In the bug's study, let Bo also read 65 for the 64 in session 2. That's one step on his ruler, but it's listed as a slip beside the 6.1.
4. **Closing a copy first shows an open study's names,** as README.md says. Hal copies an open study, Ann joins both, and Hal closes the copy. Ann gets every name, with the copy's codes. If the leaves wear both studies' labels, that tells her the open study's key too.
5. **A measurer who starts another from an open study gets no specimens,** though the ticket carries them over. The form says why. This is the open question in NOTES.md.
6. **One newcomer's reading can turn off the allowance for drift.** Add a session 3 to the three leaves, in which only Cy measures, and reads Torn as 57.1. The headline goes from 11.5% to 48.2%. The verdict says why, but that reading can't be left out.
7. **The range is too narrow when two repeats link the sessions,** as README.md says. Ann read 30 leaves in session 1 and two of them again in session 2, when Bo read all 30. The 90% range held the true share in 29 of 40 such studies. The report warns of this only in its folded workings.
8. **A printout has only one page of "Every reading, decoded".** The example prints "1–25 of 72", and a page holds 100 at most. README.md speaks of printing the whole report.
