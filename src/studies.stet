// Listing studies and starting one.
import server/backend { After, Tx, User }
import ./access
import ./invitations
import ./state { State }
import ./study { Details, Study }

pub data ListedStudy { key id: Text, details: Details, created_at: Moment, is_helper: Bool }

// Newest first.
export query mine(user: User, db: State) -> List<ListedStudy> {
  access.own_studies(db, user).reversed().map(((id, study)) => ListedStudy {
    id,
    details: study.details,
    created_at: study.created_at,
    is_helper: access.part_in(study, user) == :helper,
  })
}

// Returns the new study's id.
export mutation create(_user: User, details: Details) -> After<NewStudy, Text> {
  After(NewStudy { details, invitation: invitations.draw() })
}

data NewStudy { details: Details, invitation: Text }

NewStudy is backend.Change {
  fn save(self, user: User, edit db: State, edit tx: Tx) -> Text {
    id = tx.new_id()
    study = Study {
      helper_id: user.id,
      details: @details,
      created_at: tx.now,
      invitation: @invitation,
    }

    db.studies.insert(id, study)
    id
  }
}
