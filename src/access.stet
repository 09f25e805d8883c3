// Who may see and do what. Queries and mutations get their rows from these functions, and don't
// test the user themselves.
import calls
import server/backend { User }
import server/private_rows
import ./invitations
import ./state { State }
import ./study { Session, Study }

pub type Part = helper | measurer

pub fn part_in(saved: Study, user: User) -> Part? {
  if saved.helper_id == user.id { return :helper }
  if saved.measurer_ids.has(user.id) { :measurer } else { none }
}

// The studies that the user takes part in, with their ids, oldest first.
pub fn own_studies(db: State, user: User) -> List<(Text, Study)> {
  db.studies.all_with_key(it => it.member, user.id).to_list()
}

// A stranger can't tell a study from one that doesn't exist.
pub fn study(db: State, user: User, id: Str) -> Study {
  if db.studies.get(id) is some(saved) and part_in(saved, user) is not none { return saved }
  fail calls.not_found("That study doesn't exist, or you aren't in it.")
}

pub fn study_to_manage(db: State, user: User, id: Str) -> Study {
  saved = study(db, user, id)
  if part_in(saved, user) != :helper {
    fail calls.forbidden("Only the study's helper can do that.")
  }

  saved
}

pub fn study_to_measure(db: State, user: User, id: Str) -> Study {
  saved = study(db, user, id)
  if part_in(saved, user) != :measurer {
    fail calls.forbidden("The helper knows the codes, so they can't measure.")
  }

  saved
}

// Whoever has a study's invitation may see what it's about, and join it. This returns its id too.
pub fn invited_study(db: State, typed: Str) -> (Text, Study) {
  db.studies.find(it => it.invitation, invitations.from_typed(typed))
    else fail calls.not_found("That invitation isn't valid. Ask the helper for the current one.")
}

// Which code is which specimen. There's no other way to look inside a key (see main.stet).
pub fn key(db: State, user: User, session: Session) -> List<Text> {
  claim if succeeds { db.studies.row(session.key.owner)?.helper_id == user.id }

  id = session.key.owner
  _ = study_to_manage(db, user, id)
  session.key.read(private_rows.read_as(id)) else panic("the reader is its owner's")
}
