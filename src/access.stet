// Who may see and do what. Queries and mutations get their rows from these functions, and don't
// test the user themselves.
import calls
import server/backend { User }
import server/private_rows { Private }
import ./entry { Reading }
import ./invitations
import ./sealed { key_of, reading_in }
import ./state { State }
import ./study { Session, SpecimenName, Study }

pub type Part = helper | measurer

pub fn part_in(saved: Study, user: User) -> Part? {
  if saved.helper_id == user.id { return :helper }
  if saved.measurer_ids.has(user.id) { :measurer } else { none }
}

// Someone who has only asked to join has no part in the study.
pub fn is_waiting(saved: Study, user: User) -> Bool {
  part_in(saved, user) is none and saved.waiting_ids.has(user.id)
}

// The studies that the user takes part in, with their ids, oldest first.
pub fn own_studies(db: State, user: User) -> List<(Text, Study)> {
  db.studies.all_with_key(it => it.member, user.id).to_list()
}

// Those that they're waiting to be let into, of which they may see only what the invitation shows.
pub fn studies_waited_for(db: State, user: User) -> List<(Text, Study)> {
  db.studies.all_with_key(it => it.waiting, user.id).to_list()
}

// A stranger can't tell a study from one that doesn't exist.
pub fn study(db: State, user: User, id: Str) -> Study {
  claim succeeds
    == (db.studies.row(id) is some(saved)
      and (saved.helper_id == user.id or saved.measurer_ids.has(user.id)))

  if db.studies.get(id) is some(saved) and part_in(saved, user) is not none { return saved }
  fail calls.not_found("That study doesn't exist, or you aren't in it.")
}

pub fn study_to_manage(db: State, user: User, id: Str) -> Study {
  claim succeeds
    == (db.studies.row(id) is some(it) and it.helper_id == user.id and it.closed_at is none)

  saved = study(db, user, id)
  if part_in(saved, user) != :helper {
    fail calls.forbidden("Only the study's helper can do that.")
  }

  check_open(saved)
  saved
}

pub fn study_to_measure(db: State, user: User, id: Str) -> Study {
  saved = study(db, user, id)
  if part_in(saved, user) != :measurer {
    fail calls.forbidden("The helper knows the codes, so they can't measure.")
  }

  check_open(saved)
  saved
}

// Someone who is waiting may go on seeing what the invitation showed them, even if it's replaced.
pub fn study_waited_for(db: State, user: User, id: Str) -> Study? {
  saved = try db.studies.get(id)
  if is_waiting(saved, user) { saved } else { none }
}

// Whoever has a study's invitation may see what it's about, and accept it. This returns its id too.
pub fn invited_study(db: State, user: User, typed: Str) -> (Text, Study) {
  (id, saved) = db.studies.find(it => it.invitation, invitations.from_typed(typed))
    else fail calls.not_found("That invitation isn't valid. Ask the helper for the current one.")
  if part_in(saved, user) is none { check_open(saved) }
  (id, saved)
}

// Whoever starts another study like this one is its helper, and reads its list. So this is none for
// a measurer until the study is closed.
pub fn specimens_to_carry_over(saved: Study, user: User) -> List<SpecimenName>? {
  match (part_in(saved, user), saved.stage()) {
    (some(:helper), _) | (some(:measurer), :closed) => saved.specimens
    else => none
  }
}

fn check_open(saved: Study) {
  if saved.stage() is :closed {
    fail calls.invalid("This study has been closed, so it can't be joined or changed.")
  }
}

// ## The secrets
// There's no other way to look inside a key or a reading (see main.stet). Each is owned by its
// study, which these look up for themselves, so a caller can't pass off one study as another.

// Which code is which specimen.
pub fn key(db: State, user: User, session: Session) -> List<Text> {
  claim succeeds
    == (db.studies.row(session.key.owner) is some(saved)
      and (saved.helper_id == user.id
        or (saved.closed_at is not none and saved.measurer_ids.has(user.id))))
  claim if succeeds { result == key_of(session) }

  id = session.key.owner
  owner = study(db, user, id)
  if owner.stage() is not :closed and part_in(owner, user) != :helper {
    fail calls.forbidden("Only the helper sees the key until the study is closed.")
  }

  session.key.read(private_rows.read_as(id)) else panic("the reader is its owner's")
}

pub fn reading(db: State, user: User, sealed: Private<Reading>) -> Reading {
  claim succeeds
    == (db.studies.row(sealed.owner) is some(saved)
      and saved.closed_at is not none
      and (saved.helper_id == user.id or saved.measurer_ids.has(user.id)))
  claim if succeeds { reading_in(sealed) == result }

  // This runs for each of a study's readings, so it doesn't copy the study.
  is_revealed = db.studies.read(
    sealed.owner,
    owner => owner.stage() is :closed and part_in(owner, user) is not none,
  )
  if is_revealed != true {
    fail calls.forbidden("Readings stay sealed until the study is closed.")
  }

  sealed.read(private_rows.read_as(sealed.owner)) else panic("the reader is its owner's")
}
