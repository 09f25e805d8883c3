# Blind Repeat

Is it the leaf, or whoever held the calipers? A helper lists some specimens, and labels them with fresh codes for each session. Lab partners measure them in a shuffled order, and each reading is sealed as it's saved. When the helper closes the study, everyone sees how much of the variation comes from the people, with charts of the specimens, who reads high or low, who is inconsistent and whether anything drifted. /example shows such a report.

    stet run --watch    # serves it at http://127.0.0.1:8081, and prints the mail that it would send
    stet test           # both need Node 22.15 or later

Create an account with the printed code, and start a study. A helper can't measure, so join from a second account, in a private window. Once the first session has opened, the invitation only asks to join, and the helper lets each person in or turns them away. The built server starts with no settings too, but nobody can sign up until it has the mail settings below, or SMTP=log.

To try again, swap roles or measure something else, a study's helper or a measurer presses "Start another like this". That fills in the form, and carries the specimens over to a new study, whose helper they are. A measurer gets the specimens only once the old study is closed, since until then their names are secret.

An account can be the helper of up to 200 studies, open or closed. The number of accounts isn't limited, so someone who makes many can still fill a public server. To have staff invite everyone instead, see share/joining.stet.

## How far to trust a report
**Drift,** such as leaves drying between sessions, is taken out unless the reader unticks "Allow for drift". It's worked out from repeats, where one person measured one specimen in several sessions. It can't be taken out, and the verdict says why, if:
- a session has readings but no repeats, as when only a newcomer measured in it;
- the sessions fall into groups that no repeat links;
- the repeats are so few that the shifts would use them all up, as when two sessions share just one; or
- one of those is true once the readings that look like slips are set aside, whether or not the reader leaves them out.

With readings in only one session, there's no drift to take out.

**The 90% range** under the headline speaks for these same people, on other specimens like these, and not for people in general. It's a generalized confidence interval, which assumes roughly normal sizes and errors. It takes the sessions' shifts as known, so it's too narrow if people measured in different sessions and only two or three repeats link those.

**"What to do next"** gives the smallest difference between two specimens that can be trusted, and how many people's readings to average.

## What's proved, and what's only tested
NOTES.md has the rules in full.

**Proved for every mutation,** and checked again as it's saved (src/state.stet):
- Only its helper changes a study, apart from someone adding themselves as a measurer, or to those waiting. The helper never changes, and is never a measurer. That nobody joins or waits without the invitation is only tested.
- Once measuring begins, only the helper adds a measurer, and only from those waiting. Closing leaves nobody waiting.
- No study is started that would make an account the helper of more than 200.
- Each session has as many codes as there are specimens, and no code is used twice among a study's sessions.
- A measurer changes only their own entries, for the codes of the session that's being measured. Nobody who has an entry is removed.
- Once measuring begins, the specimens, what's measured, the unit and the opened sessions never change. A closed study and its entries never change.
- Each key and reading is sealed under its own study, and no measurer is listed twice. Only these are also checked on the rows that an earlier release saved.

It's also proved that every mutation leaves each key with a different code for each specimen, and with just the codes that the measurers get (src/keys.stet). Nothing checks that at run time, so it takes an earlier release's keys on trust.

**Proved about the helper's steps** (src/sessions.stet and src/team.stet):
- The first session opens only if each measurer is among those that the helper's page said it listed.
- Letting someone in adds them and nobody else.
- A session ends, or the study closes, only if the server's count of missing readings is no more than the page said it showed. That count is zero just when every reading of the session is in. That any other count is right, and that the page sends what it showed, is only tested.

**Proved about starting a study** (src/studies.stet):
- It adds one study or none, and changes no other study and no entry. The new one's helper is whoever started it, and it has no measurers, people waiting, codes or sessions.
- Only a study's helper or a measurer can start another like it. The new one has its specimens as they stand, in order, except that a measurer gets none while the old one is open.
- That the form shows the right details and count, that the invitation is a new one, and that no later change to either study reaches the other, is only tested.

**Proved along a reading's way:**
- A key is drawn from a seed of at least 16 fresh random bytes, and is saved in the order that it was drawn. That the seed shuffles well, so that a code says nothing of its specimen's place in the list, is only tested.
- The helper is sent each specimen with its code from that key. A measurer is sent each of those codes exactly once. That their order is well shuffled is only tested.
- A reading or a skip is accepted just when it comes from a measurer, in the open session, who hasn't jumped ahead and saw that code as it now stands. It's saved as it was sent, and changes no other entry.
- The results have exactly one slot for each session, specimen and measurer, with what that person saved under that specimen's code. A skipped or absent entry gives no number. That the results can always be opened, and which readings are marked as re-entered, is only tested.
- On the page, the grid that feeds most of the statistics has just each person's readings of each specimen, each less the shift that it was given for that session, and the rows for the table and the CSV file keep each reading or gap. Leaving out a slip blanks no other reading. Drift has its own grouping, which is only tested, as is how the report joins these up and prints them.

**Proved about the report** (site/src/analysis/origins.stet and range.stet):
- To take drift out, each session's readings are first measured from one of their own. That loses no reading and fills in no missing one, and gives exactly the same numbers whatever has been added to a session. That the shares, range, tendencies, inconsistencies and flags are then the same too is only tested.
- The range includes the headline. That it stays within 0% to 100% is checked on every call. That it holds the true share about nine times in ten, and is the same each time, is only tested.

**Proved about the secrets:**
- A saved key opens only for its study's helper, or for a measurer once that's closed. A saved reading opens only once its study is closed, for the people in it. No other code can open either, though any could compare one with a guess (src/access.stet).
- A study's screen is refused to anyone outside it who isn't waiting. Someone who's waiting is sent no desk, sheet or results (src/study_page.stet).
- While a study is open, a reading's value makes no difference to what anyone is sent for that study's screen or their list of studies, or to the reply when they record or skip in it (src/privacy.stet).
- For anyone but its helper, its keys and its specimens' names make no difference to what's sent for its screen, or for the form that starts another like it. Nor do they change the refusal to show its settings or labels, edit its specimens, discard its codes, open a session or close it.

That no other reply depends on a secret is only tested, by playing scenes twice with a reading, the names or the key changed (src/access.tests). One such scene is played for someone who only asked to join. Nothing covers how long a reply takes. The proofs assume that sign-in finds the right user, and that Stet's store works as it says.

**Only checked at run time:** that only staff can set someone else's name.

**Only tested:** all the statistics and the advice, when drift can be taken out, that a flagged reading moves no shift, which readings look like slips and which are shown as a pair, which names count as the same, the limits on a study's size, that an invitation is hard to guess and is replaced when someone is removed or turned away, that new studies, the helper's steps and invitations are accepted when they should be, accounts, and every screen. That includes keeping a browser from storing, suggesting or quoting a reading. The statistics are compared with answers worked out separately, with the textbook's formulas, and with generated studies whose drift, slips and true share are known. The scenes cover stale screens, races, lost replies, strangers and crashes, and test/largest_study.py runs 12,000 readings through the built server.

The app can't stop a helper from telling, or from measuring under a second account, or a measurer from recognizing a leaf. A helper also tells if they carry an open study's specimens over and close the new study first, since its report has their names, though none of the old codes. Whoever can read the server's disk can read everything.

## Where things are
- src/ is the server. Start with study.stet and entry.stet for the data, state.stet and changes.stet for its rules, and access.stet for who may see what. The helper sees a *desk*, and a measurer a *sheet*. keys.stet, sealed.stet and privacy.stet are only for proofs.
- site/src/ is the page. analysis/ has the statistics, and report/ draws them.
- Anyone can make an account, unless share/joining.stet says otherwise. Staff can invite and disable members. Admins give roles, and can demote or disable each other. Neither role shows anyone a study.

The page uses Stet's look, data_table, dialog, toasts, avatar and icons. Stet has no part for charts, so those are written here. It leaves data_table's editable grid, since readings go in one at a time and mustn't stay on the screen, and tabs and tooltips, so that the whole report can be printed, or read on a phone.

## Putting it online
Stet's pages are experimental, and `stet doc KNOWN.pages` lists their known bugs.

For a hosting service, run `stet release --verify --target x86_64-linux-gnu` and then `stet deploy docker`, which adds a Dockerfile and out/backup. Ship everything in out/, and give it these settings. `stet doc DEPLOY BACKUPS` has the rest.
- HOST=0.0.0.0 serves other machines, and PORT is 8080 by default. HOSTS lists the names that people call it by, separated by commas, such as notes.example.com or a router's nas.lan or nas.fritz.box. The server refuses any other, apart from an address or a local name such as localhost.
- STET_BEHIND_PROXY=https says that a proxy in front of it handles TLS. With no proxy, as on a local network, set it to `none`. Passwords and cookies then travel unencrypted.
- DATA is the folder that it saves in, which has to be on a disk that lasts. After the first start, set DATA_THERE=1, so that it won't start empty if that disk is missing. Back it up with `out/backup --from FOLDER --to NEW_FOLDER`, and never with cp.
- ADMIN_EMAIL and ADMIN_PASSWORD add an admin. Use an address that's yours, since its mail can reset the password. If no admin can sign in, a new address adds another.
- SMTP is the mail relay's HOST:PORT, and SMTP_LOGIN is user:password@HOST if it needs a login. MAIL_FROM is the sender's address, and SITE_URL is where a mail's links lead.
