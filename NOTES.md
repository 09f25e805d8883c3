# Notes

## Rules that always hold
Whoever starts a study is its **helper**. Whoever accepts its invitation before the first session opens is a **measurer**. Whoever accepts it later is **waiting**, until the helper answers. To anyone else, including the site's staff and admins, the study doesn't exist.

Who sees what:
1. While a study is open, only its helper sees which code, old or new, is which specimen, or what the specimens are called.
2. While a study is open, nobody sees a reading, not even the person who entered it. The helper, who could give a value away, sees only how far each person has got.
3. Once it's closed, its helper and its measurers see everything, decoded. Someone who only asked to join gets no code, specimen's name or reading, before or after.

Who does what:

4. Only the helper changes a study. All that anyone else can do to it is join it, or ask to. Once measuring has begun, nobody becomes a measurer unless they asked and the helper lets them in.
5. A study's helper never changes, and never measures in it. No measurer is listed twice.
6. A measurer enters only their own readings, and only for the session that's being measured.
7. Nobody who has answered for a code is removed from the study.

What's measured:

8. In each session, every specimen has exactly one code, which is the same for every measurer, and no code is used twice in a study. Codes are drawn at random, so they say nothing of the list's order or of another study's key.
9. Each measurer gets each specimen exactly once per session, in a shuffled order of their own, and can't jump ahead in it.
10. Once measuring has begun, the specimens, what's measured and the unit never change, and nor do the codes of a session that has been opened.
11. A missing reading never counts as zero, and a reading of zero never counts as missing.
12. A closed study never changes, and never reopens.

What the report says:

13. While drift is taken out, adding one amount to every reading of a session changes no share, range, tendency, inconsistency or flag, apart from the decimals that it brings.
14. The range includes the headline, stays within 0% to 100%, and is the same whenever the same choices are made.
15. Which readings are flagged, and whether drift is taken out, never depend on the order in which people joined. Leaving out a reading never changes which are flagged. While drift is taken out, a flagged reading never moves a shift.
16. The table and the CSV file keep every reading as entered, even one that's left out, and a missing one stays missing.

Starting another study like one:

17. It changes nothing in the old study, and no later change to either reaches the other.
18. The new study is started whole or not at all. It has its own invitation, and none of the old one's measurers, people waiting, codes, sessions or readings.

## Other rules that a user would notice
These are the ones that neither SPEC.md nor README.md gives.

### Setting up
- Names count as the same if they differ only in case, spacing or invisible characters. A second such specimen is refused. A second Sam is shown as "Sam (2)", and people who are waiting are numbered after the measurers.
- The list of specimens is fixed once codes are drawn. Until the first session opens, the helper can discard those codes and change the list, or delete the study.
- The title and the method can be reworded until the study is closed. The report and the labels show the study's latest wording. An edit that's refused changes nothing that was sent with it.

### Joining
- Someone who is waiting is told so, on their home screen too, and sees only what the invitation shows. They count in no progress, missing readings or results, and asking again changes nothing. They can be let in until the study is closed, which drops every request. The sessions that they missed count as missing readings.
- Removing a measurer, or turning someone away, replaces the invitation, and others who are waiting keep their places. Sending either again changes nothing. If a request has been answered one way, the other answer is refused.

### Sessions, keys and labels
- A session opens only if someone has joined. The first is refused if a measurer has joined whom the helper's screen didn't list. A session that's never opened isn't in the results.
- Drawing the next codes ends a session for good. Before the helper does that, or closes during a session, they're told how many of its readings will stay missing. It's refused just if more are missing by the time they agree, and they're told to look again.
- The key lists every specimen on one page. From the second session on, it also gives each one's code from the session before, under "Take off" until the session opens and then under "Old code". Earlier codes aren't shown until the study is closed.
- Printed labels are in alphabetical order, and name no specimen. A label grows taller to fit its small print, and is never split between pages.

### Readings
- A reading has up to seven digits and four decimals, and may be zero or negative.
- Until a session ends, a measurer can go back to a code that they skipped, or withdraw a reading, which is then missing. They can also replace one, without seeing it. Only the last counts, and the results say that it was re-entered.
- A reading that couldn't be sent stays in its field, but a reload loses it. Once its code has left the screen, it's never shown. To be sure of that, a page that has shown a reading's field quotes no lost typing, from any form, until it's reloaded.

### The report
- The reader's two choices, "Allow for drift" and which readings are left out, are kept only in the page's address. The range and the advice follow both, and are absent when there's no percentage.
- A tendency is measured from the group, and not from a true value. The size beside each share is called a standard deviation. A figure that the readings can't give is explained, and never shown as zero.
- If the range's ends have different ratings, the verdict names both, and says that more specimens would narrow it.
- A printout includes "How these figures were worked out", even if it's folded on the screen.

### Drift
- A session with no repeats gets no figure in the drift chart. If the rest fall into groups that no repeat links, none gets one.
- To take drift out, each session's shift, as the drift chart gives it, is subtracted from its readings. Shares, sizes, tendencies, inconsistencies and their dots come from what remains, and drift is nobody's share. The verdict gives the gap between the highest and lowest session, and warns that a change in everyone's technique also counts as drift. If nothing else varies, it says so, with no percentage.
- The shifts use up one fewer of the repeats' degrees of freedom than there are sessions with readings. Pooled inconsistency allows for that, and each person's is scaled by the same factor.
- If drift can't be taken out, the report is as if the box were unticked. It then warns that someone who missed a session may seem to read high or low.

### Slips
- A reading is flagged as a likely slip if its gap from its specimen's median is over six times the upper quartile of all such gaps, and over six of the readings' last decimal place. Each person's tendency is taken out first, and a specimen's only reading has no gap. A flagged reading counts until the reader leaves it out, and no other can be left out.
- While drift is taken out, slips are looked for without it too, going by each session's median shift, which is checked against everyone's readings of the same specimens. A flagged reading then has no dot in the drift chart, and the median that's quoted beside it is of the readings as entered.
- If both of a specimen's only two readings are flagged, they're one item, which says that they disagree and gives no median. The heading counts it as a pair, and not as slips. Either or both can be left out.

### Advice
- The smallest difference to trust between two specimens' single readings is 2.77 times the square root of a variance: all of the people's if different people measured the two, and that less "Reading high or low" if one person did. While drift is taken out, both are for two readings from the same session.
- Neither difference is less than one in the last decimal place of the readings that count, though a reading that's left out still sets how many decimals are shown.
- The report gives the fewest people, each measuring once, whose average would rate Excellent, with their variance divided by their number and the share rounded as the headline is. It says if one will do, and to tighten the method if 12 won't. If only one person's readings count, it gives only the one-person difference.

### The form for another study
- "Start another like this" isn't offered to someone who is waiting, on the example or on paper.
- The form has the old study's details as they were when it opened, and says how many specimens will be carried over. They're taken as they stand at "Create study". If by then the old study has been deleted, or the person removed from it, the form stays and creating is refused. "Cancel" goes back to the old study, with the report's choices as they were.
