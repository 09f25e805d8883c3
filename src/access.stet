// Who may see and do what. Queries and mutations get their rows from these functions, and don't
// test the user themselves.
import server/backend { User }
import ./state { State }
import ./study { Study }

// The studies that the user takes part in, with their ids, oldest first.
pub fn own_studies(db: State, user: User) -> List<(Text, Study)> {
  db.studies.all_with_key(it => it.member, user.id).to_list()
}
