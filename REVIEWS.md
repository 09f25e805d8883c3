# Reviews

## 2027-01-08, at bbe5b34
One small bug. I found no lost reading, no panic, and nobody seeing what isn't theirs, apart from the gap in 4 below.

### What I tried
- **The built server:** a stranger and an admin, 16 people joining at once, 230 requests at once to start another study, and a kill and restart.
- **The page in Chromium:** double clicks, Back after signing out, odd names in the table and the CSV file, and printing. I also tried the report's proved rules. A report of 12,000 readings opens in 2 s.
- **Scenes:** the form for another study across a reload, Back, an edit of the old study, an outage and a lost reply. Readings typed with commas, exponents and other scripts' digits, in English and German.
- **The statistics:** 3,000 tiny studies with ties, gaps and slips gave no panic. In 14 designs of 300 simulated studies each, the 90% range held the true share 87% to 94% of the time.

### Bug
**A reading that's left out still sets the smallest difference to trust.** This is minor, and shows only when people agree almost exactly.
- **Input:** Ann and Bo read six leaves in whole millimeters, as 61, 54, 58, 64, 50 and 70, in each of two sessions. But in session 1, Bo types 6.1 for 61. Close the study, and leave out the 6.1, which is flagged.
- **Right answer:** "a difference of at least 1.0 mm", which is what the report says if Bo skips that leaf. NOTES.md says that the advice follows the readings left out, and is never less than one in the readings' last decimal place.
- **What it did:** it said "at least 0.10 mm … You can trust that at 95%", though every reading that counts is a whole number.

### For the owner to decide
Each of these follows the rules as they're written, but could hurt a user. "The three leaves" are Torn, Spotted and Curled. In session 1, Ann reads 61.4, 54.8 and 58.2, and Bo 62.7, 55.8 and 60.0. In session 2, Ann reads 56.9, 51.4 and 53.6, and Bo 58.6, 51.9 and 56.2. That gives 11.5%, and Torn is 59.90 mm.

1. **Two open studies of the same leaves can give one code to two different leaves.** "Start another like this" invites measuring their width while their length is still being measured, so each leaf wears two labels. Each study draws its codes without regard to the other's, and a label doesn't name its study. A measurer who picks up the wrong leaf isn't warned. In ten tries at each size, the two first sessions shared a code never with 10 leaves, four times with 30, and every time with 100. There, 1 to 10 codes were shared: V9AD was Leaf 9 in one study and Leaf 59 in the other.
2. **Some gross slips are never flagged, so they can't be left out.** NOTES.md names only the first of these.
   - A session's only reading. Add a session 3 to the three leaves, in which Ann reads only Torn, as 569. Every leaf grows by 170 mm, so Torn is 229.85 mm, and the verdict reports 511.88 mm of drift.
   - A person's only reading. Instead, let Cy into session 2, to read only Torn, as 571. The headline is 100.0%, with a range of 99.3% to 100.0%, and Ann reads "171.78 mm low".
   - Four leaves with two readings each. Ann reads 61.4, 54.8, 58.2 and 64.3, and Bo 627, 55.8, 60.0 and 65.0. The headline is 99.2%, where 62.7 would give 4.8%.
3. **One slip with a decimal gets good readings flagged.** In the bug's study, let Bo also read 65 for the 64 in session 2. That's one step on his ruler, but it's listed as a slip beside the 6.1.
4. **Closing a copy first shows an open study's names,** as README.md says. Hal copies an open study, Ann joins both, and Hal closes the copy. Ann gets every name, with the copy's codes. If the leaves wear both studies' labels, that tells her the open study's key too.
5. **A measurer who starts another from an open study gets no specimens,** though the ticket carries them over. The form says why. This is the open question in NOTES.md.
6. **One newcomer's reading can turn off the allowance for drift.** Add a session 3 to the three leaves, in which only Cy measures, and reads Torn as 57.1. The headline goes from 11.5% to 48.2%. The verdict says why, but that reading can't be left out.
7. **The range is too narrow when two repeats link the sessions,** as README.md says. Ann read 30 leaves in session 1 and two of them again in session 2, when Bo read all 30. The 90% range held the true share in 29 of 40 such studies. The report warns of this only in its folded workings.
8. **A printout has only one page of "Every reading, decoded".** The example prints "1–25 of 72", and a page holds 100 at most. README.md speaks of printing the whole report.

## 2027-01-08, a second review, at c1c4dc2
Three bugs, all in which readings count as slips. The first gives a wrong headline. I found no panic, and nobody seeing what isn't theirs.

### What I tried
I looked where the review above didn't. All but the simulated studies went through the built server, with the page in Chromium.
- **Slips and drift:** people and sessions with only one or two readings, the same readings with people joining in another order, and gaps that are just on the limit.
- **Entering readings:** typing ahead and correcting with up to 4 s of delay, choosing another code while a reading or a skip is on its way, and Undo.
- **The helper's desk:** relabeling 30 and 100 leaves, the key on a phone and after an outage, and double clicks on a specimen's "Remove" and on "Let in".
- **Accounts:** two people sharing a browser, a password changed while the key is showing, and an admin trying to withdraw or invite a measurer again, or disabling a helper.
- **The report:** negative and four-decimal readings in the table and the CSV file, sorting and searching, made-up addresses, and printing from dark mode.
- **The data:** a second server on the same folder is refused. With 200 bytes cut from the journal's end, the server starts, and of three readings only the last is gone.

### Bugs
Readings are in mm, in the leaves' order. A dash is a skip.

**1. One slip stops drift being taken out, though every session has a shift without it.** Leaving the slip out doesn't help, so the people are blamed for the leaves' drying.
- **Input:** four leaves, and a first session that's cut short. Close the study, and leave out the 594, which is the only reading that's listed as a slip.

  | Session | Ann | Bo |
  |-|-|-|
  | 1 | 61.4, 54.8, –, – | nothing |
  | 2 | **594**, 52.8, 56.2, 62.3 | 59.9, 53.1, 56.6, 62.8 |
  | 3 | 55.3, 48.9, 52.3, 58.2 | 55.9, 49.2, 52.6, 58.9 |
- **Right answer:** 0.6%, Excellent, with 6.00 mm of drift taken out. That's what the report says if Ann skips that leaf, which leaves the very same readings. It's also 0.6% if the slip is Bo's, as 599, and is left out. NOTES.md and README.md give up on drift only if a session has no shift without the flagged readings, or too few repeats remain. Here both of session 1's readings still have good repeats.
- **What it did:** it said 37.2%, Moderate, and "Drift couldn't be taken out, because too many of the repeats that would show it could be slips". The smallest difference for one person was 8.45 mm, where it should be 0.31 mm. Drift was also refused with six leaves, when the short session came last, and when it had only one reading, though NOTES.md says that a session's only reading is never flagged.

**2. A good reading is called a slip, depending on the order in which people joined.**
- **Input:** six leaves and one session. Ann, Bo, Cy and Di join in that order, and Ann measures only two leaves.

  | Measurer | Readings |
  |-|-|
  | Ann | 61.4, 54.8, –, –, –, – |
  | Bo | **616**, 54.9, 58.2, 64.3, 50.1, 70.2 |
  | Cy | 61.5, 54.7, 58.4, 64.1, 50.3, 70.0 |
  | Di | 61.3, 55.0, 58.3, 64.4, 50.2, 70.3 |
- **Right answer:** only the 616 is flagged. Both of Ann's readings are 0.05 mm from their leaves' medians, and NOTES.md's rule doesn't go by who joined first. The report does flag only the 616 if Ann joins last, or if Cy joins before Bo.
- **What it did:** it said "2 readings look like slips", and offered "Leave out Ann's 54.8 mm for Leaf 2 in session 1. That specimen's median is 54.85 mm."

**3. When a leaf's only two readings are just on the limit, one person is blamed.** This is minor.
- **Input:** one session. Ann reads 57.1, 72.8, **51.6**, 63.9, 69.2 and 74.7, and Bo 57.0, 72.7, **52.8**, 63.9, 69.2 and 74.7.
- **Right answer:** nothing is flagged. Each of the two is exactly 0.6 mm from their median, and NOTES.md asks for over six of the last decimal place. They're equally far out, so nothing could single one out. If Bo reads 52.7, nothing is flagged, and with 52.9 they're a pair, of which "the report can't tell which is wrong".
- **What it did:** it said "1 reading looks like a slip", and named Ann's 51.6 alone. With 71.6 and 72.8 for that leaf, it named Bo's alone.

### For the owner to decide
1. **"You can trust that at 95%" says too much for a small study.** The advice follows NOTES.md's formula, which takes the variance as known. I simulated 1,000 studies of each size, with two people and one session. One person's readings of two equal leaves then differed by the advised amount 19% of the time after a study of 3 leaves, 13% after 5, and 8% after 10. With 10 leaves and two sessions, and drift not taken out, it was 5%.
2. **Opening a session too soon loses track of the leaves that haven't been relabeled.** With 30 leaves, the key shows 25 to a page. Hal ticks those, and presses "Open session 2", which doesn't ask first. The "Take off" column goes, and he isn't sent session 1's codes again until the study is closed. If the other five leaves are known only by their old labels, he can't tell which new code each should get. "Cover the key" also clears his ticks.
3. **A correction that's typed just after Enter can be sealed for the next leaf.** With half a second of delay, Ann enters 61.7, and a moment later presses Backspace, 4 and Enter. The first code kept 61.7, and the next was sealed as 4, with no warning. With a second or more of delay, the correction was dropped, and she was warned.
4. **If a helper's account is disabled, their open studies' readings stay sealed.** Nobody else can close one. Its measurers are still told that the helper "will start another session, or close the study".
