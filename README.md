# Blind Repeat

Blind Repeat is a web app that tells lab partners whether their measurements reflect the specimens, or whoever held the calipers. They measure the same specimens several times, under fresh codes and with no earlier reading in sight. The app then decodes the readings, and reports how much of the variation comes from the people.

A study has one *helper*, who labels the specimens and so can't measure them. The others are its *measurers*. In each *session*, every measurer reads every specimen once. A session's *key* says which code is which specimen, and only the helper sees it until the study is closed.

## Running a study
You need Stet, and Node 22.15 or later. Run this in the project's folder:

    stet run --watch

That serves the app at http://127.0.0.1:8081, and prints the mail that it would send. The page at /example shows a finished report, and needs no account.

In the study below, Hal is the helper, and Ann and Bo measure three leaves twice. To play all three yourself, give each of them a browser or a browser profile of their own.

1. Each person presses "Create an account", fills in the form and presses "Join". They then enter the code from their mail, which `stet run` prints, and press "Join" again.
2. Hal presses "Start a study". He enters "Oak leaves" as its title, "Blade length" as what's measured and "mm" as its unit, and presses "Create study".
3. He types Torn, Spotted and Curled, one on each line, and presses "Add specimens".
4. Ann and Bo type the invitation from Hal's screen into their home screens, and press "Join a study". They could open its link instead. Anyone who comes after the first session has opened can only ask to join, and Hal lets them in or turns them away.
5. Hal presses "Draw codes for session 1" and "Show the key", and labels each leaf out of the measurers' sight. "Labels to print" gives him a sheet to cut up. He then presses "Open session 1".
6. Ann and Bo are each shown one code at a time, in a shuffled order. They measure the leaf that wears it, type the reading and press "Seal this reading". The codes are random, so if you're playing everyone, look each one up in Hal's key, and type that leaf's reading for session 1 from the table below.
7. Hal presses "Next session" and "End it and draw codes", swaps the labels as the new key says, and presses "Open session 2". Ann and Bo measure again.
8. Hal presses "Close the study" and "Close and decode". All three of them now see the report.

| Session | Measurer | Torn | Spotted | Curled |
|-|-|-|-|-|
| 1 | Ann | 61.4 | 54.8 | 58.2 |
| 1 | Bo | 62.7 | 55.8 | 60.0 |
| 2 | Ann | 56.9 | 51.4 | 53.6 |
| 2 | Bo | 58.6 | 51.9 | 56.2 |

The report says that **11.5%** of the variation comes from the people measuring. It rates that Good, and gives it a 90% range of 0.7% to 53.1%. The leaves shrank, so it finds a gap of 4.05 mm between the sessions, and doesn't blame the people for that. To tell two leaves apart, it says to look for a difference of 1.55 mm if one person measured both, or 3.19 mm if different people did. It also says to average 2 people's readings.

Below that, charts show how the leaves differ, who reads high or low, who is inconsistent and whether anything drifted. A table lists every reading, and "Download CSV" saves them all.

## How far to trust a report
**Drift,** such as leaves drying between sessions, is taken out unless the reader unticks "Allow for drift". It's worked out from repeats, where one person measured one specimen in several sessions. It can't be taken out, and the verdict says why, if:
- a session has readings but no repeats, as when only a newcomer measured in it;
- the sessions fall into groups that no repeat links;
- the repeats are so few that the shifts would use them all up, as when two sessions share just one; or
- one of those is true once the readings that look like slips are set aside, whether or not the reader leaves them out.

With readings in only one session, there's no drift to take out.

**A slip,** such as a lost decimal point, is flagged so that the reader can leave it out. It's found only where other readings outvote it, and the order in which people joined makes no difference. If two readings disagree and nothing shows which is wrong, both are set aside. So:
- If a slip is one of a session's only two readings, that session gets no shift, and drift isn't taken out, even once the slip is left out. It takes three repeats in a session to tell which is its slip.
- A session's only reading is never flagged while drift is taken out, since it's taken for drift. A person's only reading is likewise taken for their tendency to read high or low.
- In a very small study, or one with many gaps, a slip can still go unflagged, or get good readings flagged with it.
- Among whole-number readings, a slip that has a decimal can get a difference of just one step flagged too.

**The 90% range** under the headline speaks for these same people, on other specimens like these, and not for people in general. It's a generalized confidence interval, which assumes roughly normal sizes and errors. It takes the sessions' shifts as known, so it's too narrow if people measured in different sessions and only two or three repeats link those.

**"What to do next"** gives the smallest difference between two specimens that can be trusted, and how many people's readings to average. Its "You can trust that at 95%" says too much for a small study. In simulated studies of one session by two people, equal leaves passed that difference about 19% of the time with 3 leaves, and 8% of the time with 10.

## What's proved, and what's only tested
What's proved holds for every input, and what's tested has been tried on some. NOTES.md has the rules in full. A measurer *answers* for a code by entering a reading or skipping it.

The proofs cover what the server saves and sends, and a few steps of the report. **Every screen is only tested,** including that it shows what it's sent, and sends what you typed or saw. So are the printed labels and the CSV file's text. That no label is split between pages was checked only by eye, in Chromium. The proofs assume that sign-in finds the right user, and that Stet's store works as it says.

**Proved of every change that's saved** (src/state.stet and keys.stet):
- Only its helper changes a study, but others can join it or ask to. That they need the invitation is only tested.
- A study's helper never changes, and never measures in it. No measurer is listed twice.
- Once measuring begins, only the helper adds a measurer, and only from those waiting. Closing leaves nobody waiting.
- Nobody starts a study that would make them the helper of more than 200.
- Each session has one code for each specimen, and no code is used twice in a study. Another study may use the same code.
- A session's key has just the codes that its measurers get.
- Each key and reading is locked to its own study.
- A measurer changes only their own answers, and only in the session that's being measured. Nobody who has answered is removed.
- Once measuring begins, the specimens, what's measured, the unit and the opened sessions' codes never change.
- A closed study and its readings never change.

The server also checks these as it saves each change, except for what's inside a key. In data from an earlier release, it checks only that keys and readings are locked to their own study, and that no measurer is listed twice.

**Proved about starting a study** (src/studies.stet):
- Starting one adds one study or none, and changes no other study or its readings.
- Whoever starts it is its helper. It has no measurers, people waiting, codes or sessions.
- Only a study's helper or a measurer can copy its specimens to a new study. They're copied as they stand, in order, but a measurer gets none while the old study is open.
- It's only tested that "Start another like this" picks the right study to copy, saves the details that you typed and draws a new invitation, and that no later change to either study reaches the other.

**Proved about the helper's steps** (src/sessions.stet and team.stet):
- The first session won't open with a measurer whom the helper's screen didn't list.
- Letting someone in adds them and nobody else.
- A session won't end, or the study close, if the server counts more missing readings than the helper was told. It counts none just when every reading of the session is in. That any other count is right is only tested.

**Proved about codes and readings** (src/sessions.stet, desk.stet, sheet.stet, readings.stet and results.stet):
- Each key is drawn using at least 16 fresh random bytes. That the codes and each measurer's order come out well shuffled, and so give nothing away, is only tested.
- The helper is sent each specimen with its code from that key, and with its code from the session before, if there was one. A measurer is sent each of those codes exactly once.
- An answer is accepted just when it's a measurer's, is for the open session, doesn't jump ahead in their order and doesn't come from an out-of-date screen. It's saved as it was sent, and changes no other answer.
- For each session, specimen and measurer, the results have just what that person saved under that specimen's code. A code that was skipped or never reached gives no number. Which readings are marked as re-entered is only tested.

**Proved about the report** (site/src/analysis/ and site/src/report/records.stet). None of its statistics is proved right. Just these steps are proved:
- Sorting the readings by specimen and person loses none and invents none. Sorting them to find drift or slips is only tested.
- Leaving out a reading blanks no other.
- The list behind the table and the CSV file keeps every reading as entered, even one that's left out, and a missing one stays missing. That each row names the right specimen, person and session is only tested.
- The first step in taking drift out loses no reading, fills in no missing one, and cancels any amount that was added to a whole session. That the report's figures and flags are then the same too is only tested.
- The range includes the headline, since it's widened if need be. That it stays within 0% to 100% is checked on every call.

**Proved about the secrets** (src/access.stet, study_page.stet and privacy.stet):
- A key can be opened only for its study's helper, or for a measurer once the study is closed. A reading can be opened only once its study is closed, and only for its helper and measurers. The server's code could still compare either with a guess, so the replies below are proved too.
- A study's screen is refused to outsiders. For someone who is waiting, it has no codes, specimens or results.
- While a study is open, a reading's value makes no difference to what anyone is sent for that study's screen, for their list of studies, or when they answer for a code in it.
- While a study is open, its keys and its specimens' names make no difference to what anyone but the helper is sent for its screen, or for the form that starts another like it. Nor do they change how such a person is refused its settings or labels, or is stopped from editing its specimens, discarding its codes, opening a session or closing it.
- That no other reply gives a secret away is only tested, by running the app twice with a reading, the names or the key changed (src/access.tests). Nothing covers how long a reply takes.

That only staff can set someone else's name isn't proved, but is checked on every change.

**These are also only tested:**
- The statistics, the charts and the advice, and how the report joins its steps up. That includes when drift can be taken out, which readings look like slips, that neither depends on who joined first, that a flagged one moves no shift, and that the range is the same each time and holds the true share about nine times in ten.
- That new studies, invitations and the helper's steps are accepted when they should be, and that a closed study's results always open.
- That an invitation is hard to guess, and is replaced when someone is removed or turned away.
- That a browser doesn't store, suggest or quote a reading.
- The limits on a study's size, which names count as the same, and accounts.

The statistics are compared with answers worked out separately, with the textbook's formulas, and with generated studies whose drift, slips and true share are known. Other tests cover out-of-date screens, races, lost replies, strangers and crashes, and test/largest_study.py runs 12,000 readings through the built server.

## Starting another study like one
To try again, swap roles or measure something else, a study's helper or a measurer presses "Start another like this", at any stage. That fills in the form, and carries the specimens over to a new study, whose helper they are. A measurer gets the specimens only once the old study is closed, since until then their names are secret, and the form says so.

Two studies can give one code to different specimens, so each printed label also has its study's title and what's measured. That doesn't help with handwritten labels, or if two studies have the same title and measure the same thing.

## Limits
- A study has 2 to 100 specimens, up to 10 sessions, and up to 12 measurers and people waiting together.
- An account can be the helper of up to 200 studies, open or closed, including those that it starts like another. Deleting one frees its place, and measuring in one takes none. An account that already has more keeps them.
- The number of accounts isn't limited, so someone who makes many can still fill a public server. To have staff invite everyone instead, see share/joining.stet.
- Nobody can close a study while its helper's account is disabled, so its readings stay sealed.
- On a slow connection, a correction that's typed just after Enter can be sealed for the next code.
- A printed report has only one page of the table of readings. The CSV file has them all.
- The report doesn't mark the reader's own row, so two people who have the same name need to know who joined first.

The app can't stop every way of learning a secret. A helper can give the key away, or measure under a second account, and a measurer may recognize a leaf. A helper who copies an open study and closes the copy first shows the copy's measurers the specimens' names. If the specimens wear both studies' labels, that gives away the open study's key too. Whoever can read the server's disk can read everything.

## Where things are
- src/ is the server. Start with study.stet and entry.stet for the data, state.stet and changes.stet for its rules, and access.stet for who may see what. The helper sees a *desk*, and a measurer a *sheet*. keys.stet, sealed.stet and privacy.stet are only for proofs.
- site/src/ is the page. analysis/ has the statistics, which analysis.stet joins up, and report/ draws them.
- `stet test` runs the tests, and `stet prove` the proofs. The tests in src/ run the page against the server, and share the helpers in lab.tests. Those of the report are in src/report/, and walkthrough.tests follows the study above. The statistics' tests get their studies from site/src/analysis/grid.tests.

The page uses Stet's look, data_table, dialog, toasts, avatar and icons. Stet has no part for charts, so those are written here. It leaves data_table's editable grid, since readings go in one at a time and mustn't stay on the screen. It also leaves tabs and tooltips, which would hide parts of the report on paper or on a phone.

## Putting it online
Stet's pages are experimental, and `stet doc KNOWN.pages` lists their known bugs.

Anyone can make an account, unless share/joining.stet says otherwise. Staff can invite and disable members. Admins give roles, and can demote or disable each other. Neither role shows anyone a study. The built server starts with no settings, but nobody can sign up until it has the mail settings below, or SMTP=log.

For a hosting service, run `stet release --verify --target x86_64-linux-gnu` and then `stet deploy docker`, which adds a Dockerfile and out/backup. Ship everything in out/, and give it these settings. `stet doc DEPLOY BACKUPS` has the rest.
- HOST=0.0.0.0 serves other machines, and PORT is 8080 by default. HOSTS lists the names that people call it by, separated by commas, such as notes.example.com or a router's nas.lan or nas.fritz.box. The server refuses any other, apart from an address or a local name such as localhost.
- STET_BEHIND_PROXY=https says that a proxy in front of it handles TLS. With no proxy, as on a local network, set it to `none`. Passwords and cookies then travel unencrypted.
- DATA is the folder that it saves in, which has to be on a disk that lasts. After the first start, set DATA_THERE=1, so that it won't start empty if that disk is missing. Back it up with `out/backup --from FOLDER --to NEW_FOLDER`, and never with cp.
- ADMIN_EMAIL and ADMIN_PASSWORD add an admin. Use an address that's yours, since its mail can reset the password. If no admin can sign in, a new address adds another.
- SMTP is the mail relay's HOST:PORT, and SMTP_LOGIN is user:password@HOST if it needs a login. MAIL_FROM is the sender's address, and SITE_URL is where a mail's links lead.
