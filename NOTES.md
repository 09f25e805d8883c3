# Notes

## Open questions
None.

## Rules that always hold
Whoever starts a study is its **helper**. Whoever accepts its invitation before the first session opens is a **measurer**. Whoever accepts it later is **waiting**, until the helper answers. To anyone else, including the site's staff and admins, the study doesn't exist.

Who sees what:
1. While a study is open, only its helper sees which code, old or new, is which specimen, or what the specimens are called.
2. While a study is open, nobody sees a reading, not even the person who entered it. The helper, who could give a value away, sees only how far each person has got.
3. Once it's closed, its helper and its measurers see everything, decoded. Someone who only asked to join gets no code, specimen's name or reading, before or after.

Who does what:

4. Only the helper changes a study. All that anyone else can do to it is join it, or ask to. Once measuring has begun, nobody becomes a measurer unless they asked and the helper lets them in.
5. A study's helper never changes, and never measures in it. No measurer is listed twice.
6. A measurer enters only their own readings, and only for the session that's being measured.
7. Nobody who has answered for a code is removed from the study.

What's measured:

8. In each session, every specimen has exactly one code, which is the same for every measurer, and no code is used twice in a study. Codes are drawn at random, so they say nothing of the list's order or of another study's key.
9. Each measurer gets each specimen exactly once per session, in a shuffled order of their own, and can't jump ahead in it.
10. Once measuring has begun, the specimens, what's measured and the unit never change, and nor do the codes of a session that has been opened.
11. A missing reading never counts as zero, and a reading of zero never counts as missing.
12. A closed study never changes, and never reopens.

What the report says:

13. While drift is taken out, adding one amount to every reading of a session changes no share, range, tendency, inconsistency or flag, apart from the decimals that it brings.
14. The range includes the headline, stays within 0% to 100%, and is the same whenever the same choices are made.
15. Which readings are flagged, and whether drift is taken out, never depend on the order in which people joined. Leaving out a reading never changes which are flagged. While drift is taken out, a flagged reading never moves a shift.
16. The table and the CSV file keep every reading as entered, even one that's left out, and a missing one stays missing.

Starting another study like one:

17. It changes nothing in the old study, and no later change to either reaches the other.
18. The new study is started whole or not at all. It has its own invitation, and none of the old one's measurers, people waiting, codes, sessions or readings.

## Other rules that a user would notice
- A study has 2 to 100 specimens, up to 10 sessions, and up to 12 measurers and people waiting together. Specimens' names have to differ by more than case, spacing or invisible characters.
- An account can be the helper of up to 200 studies, open or closed. Deleting one frees its place, and measuring in one takes none. An account that already has more keeps them.
- A study's helper and its measurers can "Start another like this" at any stage, but someone who is waiting can't. Whoever creates the new study is its helper, and it counts toward their 200. The button isn't printed, and isn't on the example.
- A measurer who starts another from an open study gets the details and no specimens, and the form says why. Once it's closed, they get the specimens too.
- That form has the old study's details as they were when it opened, and says how many specimens will be carried over. They're copied in order, as they stand at "Create study". If by then the old study has been deleted, or the person removed from it, the form stays and creating is refused. "Cancel" goes back to the old study, with the report's choices as they were.
- The list of specimens is fixed once codes are drawn. Until the first session opens, the helper can discard those codes and change the list, or delete the study.
- The title and the method can be reworded until the study is closed, and the report shows their last wording. An edit that's refused changes nothing that was sent with it.
- A session opens only if someone has joined. The first is refused if a measurer has joined whom the helper's screen didn't list. Drawing the next one's codes ends a session for good.
- Before the helper ends a session or closes during one, they're told how many of that session's readings will stay missing. If more are missing by the time they agree, it's refused, and they're told to look again. If as many or fewer are, it goes ahead.
- The key lists every specimen on one page. From the second session on, it also gives each one's code from the session before, under "Take off" until the session opens and then under "Old code". Earlier codes aren't shown until the study is closed.
- Printed labels are in alphabetical order, and name no specimen. Each has its code, and in small print the study's title and what's measured, as they're worded when it's printed. A label grows taller to fit those, and is never split between pages.
- A session that has codes but was never opened isn't in the results.
- Someone who is waiting is told so, on their home screen too, and sees only what the invitation shows. They count in no progress, missing readings or results. Asking again changes nothing, and closing drops every request.
- A latecomer can be let in until the study is closed. The sessions that they missed count as missing readings.
- Removing a measurer, or turning someone away, replaces the invitation. Others who are waiting keep their places. If a request has been answered one way, the other answer is refused.
- Until a session ends, a measurer can go back to a code that they skipped, or withdraw a reading, which is then missing. They can also replace one, without seeing it. Only the last counts, and the results say that it was re-entered.
- A reading that couldn't be sent stays in its field, but a reload loses it. Once its code has left the screen, it's never shown. To be sure of that, a page that has shown a reading's field quotes no lost typing, from any form, until it's reloaded.
- A reading has up to seven digits and four decimals, and may be zero or negative.
- A tendency is measured from the group, and not from a true value. A figure that the readings can't give is explained, and never shown as zero.
- "Allow for drift" is ticked at first, and that choice is kept only in the page's address. Ticked, each session's shift, as the drift chart gives it, is subtracted from its readings. Shares, sizes, tendencies, inconsistencies and their dots come from what remains, and drift is nobody's share. The verdict gives the gap between the highest and lowest session, and warns that a change in everyone's technique also counts as drift. If nothing else varies, it says so, with no percentage.
- Leaving out a slip never decides whether drift can be taken out. That's decided once, from the readings that set the shifts. If a session has no shift without the flagged readings, or the shifts would use up the other repeats' degrees of freedom, the report is as if unticked, whatever is left out.
- The shifts use up one fewer of the repeats' degrees of freedom than there are sessions with readings. Pooled inconsistency allows for that, and each person's is scaled by the same factor.
- Unticked, a tendency doesn't allow for drift, and the report warns of that. If the leaves shrink by 4 mm and Bo comes only to the second session, he seems to read 2 mm below Ann, even if they agreed exactly that day.
- Drift is worked out only from repeats, where one person measured one specimen in several sessions. A session with none gets no figure. If the rest fall into groups that no repeat links, none gets one.
- A reading is flagged as a likely slip, but still counts, if its gap from its specimen's median is over six times the upper quartile of all such gaps, and over six of the readings' last decimal place. Each person's habit of reading high or low is taken out first, and a specimen's only reading has no gap. A reader can leave out flagged readings, and no others. That choice is kept only in their page's address.
- While drift is taken out, slips are looked for without it too, going by each session's median shift, which is checked against everyone's readings of the same specimens. A session's only reading is never flagged. A flagged reading has no dot in the drift chart, and the median that's quoted beside it is of the readings as entered.
- If both of a specimen's only two readings are flagged, they're one item, which says that they disagree and gives no median. The heading counts it as a pair, and not as slips. Either or both can be left out.
- The headline has a 90% range. If its ends have different ratings, the verdict names both, and says that more specimens would narrow it. The size beside each share is called a standard deviation.
- The smallest difference to trust between two specimens' single readings, at 95%, is 2.77 times the square root of a variance: all of the people's if different people measured the two, and that less "Reading high or low" if one person did. Neither is less than one in the last decimal place of the readings that count. A reading that's left out still sets how many decimals are shown. While drift is taken out, they're for two readings from the same session.
- The report gives the fewest people, each measuring once, whose average would rate Excellent, with their variance divided by their number and the share rounded as the headline is. It says if one will do, and to tighten the method if 12 won't. If only one person's readings count, it gives only the one-person difference.
- A printout includes "How these figures were worked out", even if it's folded on the screen.
- The range and this advice follow the box and the readings left out, and are absent when there's no percentage.
- A second measurer called Sam is shown as "Sam (2)", whatever case or spacing they typed, and people who are waiting are numbered after the measurers. The report doesn't mark the reader's own row, so two Sams have to know who joined first.
