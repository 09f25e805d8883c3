// Listing studies and starting one.
import server/backend { Tx, User }
import ./access
import ./state { State }
import ./study { Details, Study }

pub data ListedStudy { key id: Text, details: Details, created_at: Moment }

// Newest first.
export query mine(user: User, db: State) -> List<ListedStudy> {
  access.own_studies(db, user)
    .reversed()
    .map(((id, study)) => ListedStudy { id, details: study.details, created_at: study.created_at })
}

export mutation create(user: User, edit db: State, edit tx: Tx, details: Details) -> Text {
  id = tx.new_id()
  db.studies.insert(id, Study { helper_id: user.id, details, created_at: tx.now })
  id
}
