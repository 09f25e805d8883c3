// Proves that a reply doesn't depend on an open study's secrets. Each function makes a call on the
// saved rows, makes it again with a secret changed, and compares the two replies or refusals.
// Nothing calls this code. access.tests tests the routes that it leaves out.
import calls { Seen }
import server/backend { Tx, User }
import server/private_rows { Private }
import ./desk
import ./entry { Entry, EntryKey, Reading }
import ./readings
import ./sessions { Standing }
import ./sheet { Turn }
import ./specimens
import ./state { State }
import ./studies
import ./study { Study }
import ./study_page
import ./team

type Outcome<T, E> = replied(T) | refused(E)

fn outcome<T, E>(db: State, call: fn(edit State) -> T fails E) -> Outcome<T, E> {
  var own = copy db

  // allow(lost-edit): only the reply is compared.
  :replied(call(edit own) catch refusal { return :refused(refusal) })
}

fn agree<T, E>(one: State, other: State, call: fn(edit State) -> T fails E) -> ProofOnly<Bool> {
  first = outcome(one, call)
  second = outcome(other, call)
  proof_only(identical(first, second))
}

// ## Nobody can tell what a reading was

// Replaces a reading, if there's one there and its study is open.
fn with_reading(db: State, key: EntryKey, other: Reading) -> State {
  var changed = copy db
  is_open = db.studies.get(key.0)?.closed_at is none
  if is_open and db.entries.get(key) is some(entry) and entry.reading is not none {
    changed.entries.put(key, Entry { ..entry, reading: Private(key.0, other) })
  }

  changed
}

pub fn screen_hides_readings(
  db: State,
  user: User,
  key: EntryKey,
  other: Reading,
) -> ProofOnly<Bool> fails nothing {
  claim result

  changed = with_reading(db, key, other)

  if db.studies.get(key.0) is some(study) {
    counts_agree = agree(db, changed, (edit it) => sessions.count_missing(it, key.0, study))
    prove counts_agree  // The same readings are missing in both.
    names_agree = agree(db, changed, (edit it) => team.waiting_names(it, study))
    prove names_agree
  }

  desks_agree = agree(db, changed, (edit it) => desk.of(it, user, key.0))
  prove desks_agree  // The helper's screen is the hard case.
  agree(db, changed, (edit it) => study_page.open(user, it, key.0))
}

pub fn list_hides_readings(db: State, user: User, key: EntryKey, other: Reading) -> ProofOnly<Bool>
    fails nothing {
  claim result

  agree(db, with_reading(db, key, other), (edit it) => studies.mine(user, it))
}

pub fn answering_hides_readings(
  db: State,
  user: User,
  key: EntryKey,
  other: Reading,
  seen: Seen<Turn>,
  guess: Reading?,
) -> ProofOnly<Bool> fails nothing {
  claim result

  agree(db, with_reading(db, key, other), (edit it) => match guess {
    some(reading) => readings.record(user, edit it, key.0, seen, reading)
    none => readings.skip(user, edit it, key.0, seen)
  })
}

// ## Only the helper can tell which code is which specimen

// Gives an open study the other's keys and specimens. This is none if the user may know those.
fn with_keys(db: State, user: User, id: Str, other: Study) -> State? {
  var study = try db.studies.get(id), changed = copy db
  if study.closed_at is not none or study.helper_id == user.id { return none }
  if not have_same_codes(study, other) { return none }
  (study.specimens, study.sessions, study.upcoming) =
    (other.specimens, other.sessions, other.upcoming)
  changed.studies.put(id, study)
  changed
}

fn have_same_codes(one: Study, other: Study) -> Bool {
  other.sessions.size == one.sessions.size
    and (every i, session in one.sessions { other.sessions[i].codes == session.codes })
    and other.upcoming?.codes == one.upcoming?.codes
}

pub fn screen_hides_keys(db: State, user: User, id: Text, other: Study) -> ProofOnly<Bool>
    fails nothing {
  claim result

  changed = with_keys(db, user, id, other) else return proof_only(true)
  agree(db, changed, (edit it) => study_page.open(user, it, id))
}

pub fn template_hides_keys(db: State, user: User, id: Text, other: Study) -> ProofOnly<Bool>
    fails nothing {
  claim result

  changed = with_keys(db, user, id, other) else return proof_only(true)
  agree(db, changed, (edit it) => studies.template(user, it, id))
}

// Each of these could give away the list or the key, or say whether a guess at it was right.
pub type Request =
  | settings
  | labels
  | add(Text)
  | remove(Text)
  | discard(Seen<Standing>)
  | open(Seen<Standing>, List<Text>)
  | close(Seen<Standing>, Int)

pub fn refusals_hide_keys(
  db: State,
  user: User,
  edit tx: Tx,
  id: Text,
  other: Study,
  request: Request,
) -> ProofOnly<Bool> fails nothing {
  claim result

  changed = with_keys(db, user, id, other) else return proof_only(true)
  if request is :discard(seen) | :open(seen, _) | :close(seen, _) and seen.value.study_id != id {
    return proof_only(true)
  }

  agree(db, changed, (edit it) => match request {
    :settings => { _ = studies.settings(user, it, id) }
    :labels => { _ = sessions.codes_to_print(user, it, id) }
    :add(names) => specimens.add(user, edit it, id, names)
    :remove(name) => specimens.remove(user, edit it, id, name)
    :discard(seen) => sessions.discard_codes(user, edit it, seen)
    :open(seen, listed) => sessions.open(user, edit it, seen, listed)
    :close(seen, missing) => sessions.close_study(user, edit it, edit tx, seen, missing)
  })
}
