// Who may see and do what. Queries and mutations get their rows from these functions, and don't
// test the user themselves.
import calls
import server/backend { User }
import ./state { State }
import ./study { Study }

// The studies that the user takes part in, with their ids, oldest first.
pub fn own_studies(db: State, user: User) -> List<(Text, Study)> {
  db.studies.all_with_key(it => it.member, user.id).to_list()
}

// A stranger can't tell a study from one that doesn't exist.
pub fn study(db: State, user: User, id: Str) -> Study {
  if db.studies.get(id) is some(saved) and saved.helper_id == user.id { return saved }
  fail calls.not_found("That study doesn't exist, or you aren't in it.")
}

pub fn study_to_manage(db: State, user: User, id: Str) -> Study { study(db, user, id) }
