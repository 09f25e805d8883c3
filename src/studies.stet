// Listing, starting, editing and deleting studies.
import calls { Edit }
import server/backend { After, Tx, User }
import ../share/limits { max_studies }
import ./access
import ./invitations
import ./sheet
import ./state { State }
import ./study { Details, Stage, Study }

// `unanswered` counts the codes that this user has yet to answer for.
pub data ListedStudy {
  key id: Text,
  details: Details,
  created_at: Moment,
  is_helper: Bool,
  stage: Stage,
  session_number: Int,
  unanswered: Int,
}

// Newest first.
export query mine(user: User, db: State) -> List<ListedStudy> {
  access.own_studies(db, user).reversed().map(((id, study)) => listed(db, user, id, study))
}

fn listed(db: State, user: User, id: Str, study: Study) -> ListedStudy {
  is_helper = access.part_in(study, user) == :helper
  turns = if is_helper { [] } else { sheet.of(db, id, study, user.id).turns }
  ListedStudy {
    id,
    details: study.details,
    created_at: study.created_at,
    is_helper,
    stage: study.stage(),
    session_number: study.session_number(),
    unanswered: turns.count(turn => turn.status is :waiting),
  }
}

// Returns the new study's id.
export mutation create(_user: User, details: Details) -> After<NewStudy, Text> {
  After(NewStudy { details, invitation: invitations.draw() })
}

// What another study like this one would start with. There's no count if the specimens are secret.
pub data Template { details: Details, specimen_count: Int? }

// This is none if the study has gone or the user isn't in it. A refusal would take an open form's
// place, along with what they had typed.
export query template(user: User, db: State, id: Text) -> Template? {
  claim succeeds
    and (result is not none)
      == (db.studies.row(id) is some(saved)
        and (saved.helper_id == user.id or saved.measurer_ids.has(user.id)))

  study = access.study(db, user, id) catch _ { return none }
  Template {
    details: study.details,
    specimen_count: access.specimens_to_carry_over(study, user)?.size,
  }
}

// Starts a study with the specimens of the one that has this id, and returns the new one's id.
export mutation create_like(_user: User, id: Text, details: Details) -> After<NewStudy, Text> {
  After(NewStudy { details, invitation: invitations.draw(), like_id: id })
}

data NewStudy { details: Details, invitation: Text, like_id: Text? = none }

NewStudy is backend.Change {
  fn save(self, user: User, edit db: State, edit tx: Tx) -> Text {
    // One study is added or none, and no other study or entry changes.
    claim if fails {
      identical(db.studies, (old db).studies)
    } else {
      (old db).studies.row(result) is none and db.studies.differs_only_at((old db).studies, result)
    }

    claim identical(db.entries, (old db).entries)

    // It has no measurers, people waiting, codes or sessions.
    claim if succeeds {
      db.studies.row(result) is some(new)
        and (new.helper_id, new.details, new.invitation) == (user.id, @details, @invitation)
        and new.measurer_ids.is_empty()
        and new.waiting_ids.is_empty()
        and new.sessions.is_empty()
        and new.upcoming is none
        and new.closed_at is none
    }

    // It has the old study's specimens, unless that would show a measurer an open study's names.
    claim if succeeds {
      db.studies.row(result) is some(new)
        and if @like_id is some(like_id) {
          (old db).studies.row(like_id) is some(was)
            and (was.helper_id == user.id or was.measurer_ids.has(user.id))
            and if was.helper_id == user.id or was.closed_at is not none {
              new.specimens == was.specimens
            } else {
              new.specimens.is_empty()
            }
        } else {
          new.specimens.is_empty()
        }
    }

    if db.studies.count_by(it => it.helper, user.id) >= max_studies {
      fail calls.invalid(
        "You can be the helper of up to {max_studies} studies, open or closed. Deleting one that never began frees its place."
      )
    }

    specimens = match @like_id {
      some(like_id) => access.specimens_to_carry_over(access.study(db, user, like_id), user) else []
      none => []
    }

    id = tx.new_id()
    study = Study {
      helper_id: user.id,
      details: @details,
      created_at: tx.now,
      invitation: @invitation,
      specimens,
    }

    db.studies.insert(id, study)
    id
  }
}

pub data Settings { details: Details, has_begun: Bool }

export query settings(user: User, db: State, id: Text) -> Settings {
  study = access.study_to_manage(db, user, id)
  Settings { details: study.details, has_begun: study.has_begun() }
}

export mutation update(user: User, edit db: State, id: Text, change: Edit<Details>) -> Details {
  var study = access.study_to_manage(db, user, id)
  details = change.over(study.details)
  if details.quantity != study.details.quantity and study.has_begun() {
    fail calls.invalid("What's measured can't change once measuring has begun.", field: "quantity")
  }

  if details.unit != study.details.unit and study.has_begun() {
    fail calls.invalid("The unit can't change once measuring has begun.", field: "unit")
  }

  study.details = details
  db.studies.put(id, study)
  details
}

// Once measuring has begun, a study holds other people's work.
export mutation delete(user: User, edit db: State, id: Text) {
  study = access.study_to_manage(db, user, id)
  if study.has_begun() {
    fail calls.invalid("Measuring has begun, so this study can be closed but not deleted.")
  }

  // Nobody can answer before a session opens. But the proof that nobody who has answered is removed
  // starts from any rows at all, so it needs that ruled out here.
  if study.measurer_ids.any(it => sheet.has_answered(db, id, it)) {
    panic("every entry has a session")
  }

  db.studies.remove(id)
}
