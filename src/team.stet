// Joining a study as a measurer, and removing one.
import calls
import server/backend { After, Tx, User }
import ../share/limits { max_measurers }
import ./access
import ./account
import ./invitations
import ./names { key }
import ./sheet
import ./state { State }
import ./study { Details, Study }

// `study_id` is only for someone who is in the study already.
pub data Invitation { details: Details, helper_name: Text, study_id: Text? }

export query preview(user: User, db: State, invitation: Text) -> Invitation {
  (id, study) = access.invited_study(db, user, invitation)
  Invitation {
    details: study.details,
    helper_name: account.name_of(db, study.helper_id),
    study_id: if access.part_in(study, user) is none { none } else { id },
  }
}

// Returns the study's id. Accepting again does nothing.
export mutation accept(user: User, edit db: State, invitation: Text) -> Text {
  (id, study) = access.invited_study(db, user, invitation)
  match access.part_in(study, user) {
    some(:helper) => fail calls.forbidden("You're this study's helper, so you can't measure in it.")
    some(:measurer) => return id
    none => {}
  }

  if study.measurer_ids.size >= max_measurers {
    fail calls.invalid("This study is full, with {max_measurers} measurers.")
  }

  var joined = copy study
  joined.measurer_ids.push(user.id)
  db.studies.put(id, joined)
  id
}

// This replaces the invitation too, or they could come straight back.
export mutation remove(_user: User, id: Text, measurer_id: Text) -> After<Removal, ()> {
  After(Removal { id, measurer_id, invitation: invitations.draw() })
}

data Removal { id: Text, measurer_id: Text, invitation: Text }

Removal is backend.Change {
  fn save(self, user: User, edit db: State, edit _tx: Tx) {
    var study = access.study_to_manage(db, user, @id)
    if not study.measurer_ids.has(@measurer_id) { return }
    if sheet.has_begun(db, @id, @measurer_id) {
      fail calls.invalid("They've begun measuring, so they can't be removed.")
    }

    study.measurer_ids.retain(other => other != @measurer_id)
    study.invitation = @invitation
    db.studies.put(@id, study)
  }
}

// The measurers' names. A second Sam is "Sam (2)", so that a chart can tell them apart.
pub fn names(db: State, study: Study) -> List<Text> {
  claim are_names_of(result, db, study)

  numbered(study.measurer_ids.map(id => account.name_of(db, id)))
}

pub spec fn are_names_of(shown: [Text], db: State, study: Study) -> Bool {
  shown.size == study.measurer_ids.size
    and shown.all_distinct(name => key(name))
    and every i, id in study.measurer_ids { shown[i].starts_with(db.names.row(id) else "") }
}

fn numbered(given: [Text]) -> List<Text> {
  claim result.size == given.size and result.all_distinct(name => key(name))
  claim every i, name in given { result[i].starts_with(name) }

  var shown = List<Text>()
  for name in given {
    var unique = copy name, number = 1
    while shown.any(other => key(other) == key(unique)) {
      number += 1
      unique = "{name} ({number})"
    }

    shown.push(unique)
  }

  shown
}

expect numbered(["Sam", "Bo", "Sam", "Sam"]) == ["Sam", "Bo", "Sam (2)", "Sam (3)"]
