# Blind Repeat

Is it the leaf, or whoever held the calipers? A helper lists some specimens, and labels them with fresh codes for each session. Lab partners measure them in a shuffled order, and each reading is sealed as it's saved. When the helper closes the study, everyone sees how much of the variation comes from the people, with charts of the specimens, who reads high or low, who is inconsistent and whether anything drifted. /example shows such a report.

    stet run --watch    # serves it at http://127.0.0.1:8081, and prints the mail that it would send
    stet test           # both need Node 22.15 or later

Create an account with the printed code, and start a study. A helper can't measure, so join from a second account, in a private window. The built server starts with no settings too, but nobody can sign up until it has the mail settings below, or SMTP=log.

## What's proved, and what's only tested
NOTES.md has the rules in full.

**Proved for every mutation** (src/state.stet):
- Only its helper changes a study, apart from someone adding themselves as a measurer. The helper never changes, and is never a measurer.
- Each session has as many codes as there are specimens, and no code is used twice in a study.
- A measurer changes only their own entries, for the codes of the session that's being measured. Nobody who has an entry is removed.
- Once measuring begins, the specimens, the unit and the opened sessions never change. A closed study and its entries never change.

**Proved for one function each:**
- A saved key opens only for its study's helper, or for a measurer once that's closed. A saved reading opens only once its study is closed, for the people in it. No other code can open either. It's only tested that each is saved as its own study's, and that no reply gives away them or the specimens' names by some other path.
- A measurer's sheet has each of the open session's codes exactly once. That those are the codes in the helper's key, and that the order is well shuffled and kept to, is only tested.
- An entry that's absent or skipped is decoded as no number, and `grid.taken`, which feeds the statistics, adds no number and drops none. The rest of the way to the screen and the CSV file is only tested.

**Only tested:** matching each reading to its specimen, all the statistics, and every screen. The statistics are compared with answers worked out separately, and with the textbook's formulas on generated studies. The scenes cover stale screens, races, lost replies, strangers and crashes, and test/largest_study.py runs 12,000 readings through the built server.

The app can't stop a helper from telling, or from measuring under a second account, or a measurer from recognizing a leaf. Whoever can read the server's disk can read everything.

## Where things are
- src/ is the server. Start with study.stet and entry.stet for the data, state.stet and changes.stet for its rules, and access.stet for who may see what. The helper sees a *desk*, and a measurer a *sheet*.
- site/src/ is the page. analysis/ has the statistics, and report/ draws them.
- Anyone can make an account, unless share/joining.stet says otherwise. Staff can invite and disable members. Admins give roles, and can demote or disable each other. Neither role shows anyone a study.

The page uses Stet's look, data_table, dialog, toasts, avatar and icons. Stet has no part for charts, so those are written here. It leaves data_table's editable grid, since readings go in one at a time and mustn't stay on the screen, and tabs and tooltips, so that the whole report can be printed, or read on a phone.

## Putting it online
Stet's pages are experimental, and `stet doc KNOWN.pages` lists their known bugs.

For a hosting service, run `stet release --verify --target x86_64-linux-gnu` and then `stet deploy docker`, which adds a Dockerfile and out/backup. Ship everything in out/, and give it these settings. `stet doc DEPLOY BACKUPS` has the rest.
- HOST=0.0.0.0 serves other machines, and PORT is 8080 by default. HOSTS lists the names that people call it by, separated by commas, such as notes.example.com or a router's nas.lan or nas.fritz.box. The server refuses any other, apart from an address or a local name such as localhost.
- STET_BEHIND_PROXY=https says that a proxy in front of it handles TLS. With no proxy, as on a local network, set it to `none`. Passwords and cookies then travel unencrypted.
- DATA is the folder that it saves in, which has to be on a disk that lasts. After the first start, set DATA_THERE=1, so that it won't start empty if that disk is missing. Back it up with `out/backup --from FOLDER --to NEW_FOLDER`, and never with cp.
- ADMIN_EMAIL and ADMIN_PASSWORD add an admin. Use an address that's yours, since its mail can reset the password. If no admin can sign in, a new address adds another.
- SMTP is the mail relay's HOST:PORT, and SMTP_LOGIN is user:password@HOST if it needs a login. MAIL_FROM is the sender's address, and SITE_URL is where a mail's links lead.
