// Joining a study as a measurer, or asking to, and the helper's say in who measures.
import calls
import server/backend { After, Tx, User }
import ../share/limits { max_measurers }
import ./access
import ./account
import ./invitations
import ./names { normalized }
import ./sheet
import ./state { State }
import ./study { Details, Study }

pub data Invitation { details: Details, helper_name: Text, offer: Offer }

// The study's id is only for someone who has accepted already, or is its helper.
pub type Offer = join | ask | waiting(study_id: Text) | in_already(study_id: Text)

export query preview(user: User, db: State, invitation: Text) -> Invitation {
  (id, study) = access.invited_study(db, user, invitation)
  Invitation {
    details: study.details,
    helper_name: account.name_of(db, study.helper_id),
    offer: offer_to(user, id, study),
  }
}

fn offer_to(user: User, id: Str, study: Study) -> Offer {
  if access.part_in(study, user) is not none { return :in_already(id) }
  if access.is_waiting(study, user) { return :waiting(id) }
  if study.has_begun() { :ask } else { :join }
}

// Returns the study's id. Once measuring has begun, this only asks to join. Accepting again does
// nothing.
export mutation accept(user: User, edit db: State, invitation: Text) -> Text {
  (id, study) = access.invited_study(db, user, invitation)
  match access.part_in(study, user) {
    some(:helper) => fail calls.forbidden("You're this study's helper, so you can't measure in it.")
    some(:measurer) => return id
    none => if access.is_waiting(study, user) { return id }
  }

  if study.measurer_ids.size + study.waiting_ids.size >= max_measurers {
    counted = if study.waiting_ids.is_empty() { "measurers" } else { "people measuring or waiting" }
    fail calls.invalid("This study is full, with {max_measurers} {counted}.")
  }

  var joined = copy study
  if study.has_begun() {
    joined.waiting_ids.push(user.id)
  } else {
    joined.measurer_ids.push(user.id)
  }

  db.studies.put(id, joined)
  id
}

pub data Request { key study_id: Text, details: Details, helper_name: Text }

// The studies that the user is waiting to be let into, newest first.
export query my_requests(user: User, db: State) -> List<Request> {
  access.studies_waited_for(db, user).reversed().map(((id, study)) => Request {
    study_id: id,
    details: study.details,
    helper_name: account.name_of(db, study.helper_id),
  })
}

// Letting someone in again does nothing.
export mutation let_in(user: User, edit db: State, id: Text, person_id: Text) {
  // Nobody else comes in with them.
  claim if succeeds {
    (old db).studies.row(id) is some(was)
      and db.studies.row(id) is some(now)
      and every other: Text {
        now.measurer_ids.has(other) == (other == person_id or was.measurer_ids.has(other))
      }
  }

  var study = access.study_to_manage(db, user, id)
  if study.measurer_ids.has(person_id) { return }
  if not study.waiting_ids.has(person_id) { fail calls.invalid("They aren't waiting any more.") }

  // `accept` never lets the helper wait. But the proof that the helper never measures starts from
  // any rows at all, so it needs that ruled out here.
  if person_id == study.helper_id { panic("the helper can't ask to join") }

  study.waiting_ids.retain(other => other != person_id)
  study.measurer_ids.push(person_id)
  db.studies.put(id, study)
}

export mutation turn_away(_user: User, id: Text, person_id: Text) -> After<Dismissal, ()> {
  After(Dismissal { id, person_id, roster: :waiting_list, invitation: invitations.draw() })
}

export mutation remove(_user: User, id: Text, measurer_id: Text) -> After<Dismissal, ()> {
  After(Dismissal {
    id,
    person_id: measurer_id,
    roster: :measurers,
    invitation: invitations.draw(),
  })
}

type Roster = waiting_list | measurers

// Takes someone off a roster, and replaces the invitation, or they could come straight back. If
// they're off it already, nothing changes.
data Dismissal { id: Text, person_id: Text, roster: Roster, invitation: Text }

Dismissal is backend.Change {
  fn save(self, user: User, edit db: State, edit _tx: Tx) {
    var study = access.study_to_manage(db, user, @id)
    is_measurer = study.measurer_ids.has(@person_id)
    match @roster {
      :waiting_list => {
        if is_measurer { fail calls.invalid("They've been let in already.") }
        if not study.waiting_ids.has(@person_id) { return }
        study.waiting_ids.retain(other => other != @person_id)
      }
      :measurers => {
        if not is_measurer { return }
        if sheet.has_answered(db, @id, @person_id) {
          fail calls.invalid("They've begun measuring, so they can't be removed.")
        }

        study.measurer_ids.retain(other => other != @person_id)
      }
    }

    study.invitation = @invitation
    db.studies.put(@id, study)
  }
}

// The measurers' names. A second Sam is "Sam (2)", so that a chart can tell them apart.
pub fn names(db: State, study: Study) -> List<Text> {
  claim are_names_of(result, db, study)

  numbered(study.measurer_ids.map(id => account.name_of(db, id)))
}

// These are numbered after the measurers, so that a stranger can't pass for one of them.
pub fn waiting_names(db: State, study: Study) -> List<Text> {
  everyone = study.measurer_ids + study.waiting_ids
  numbered(everyone.map(id => account.name_of(db, id)))[study.measurer_ids.size..].list()
}

pub spec fn are_names_of(shown: [Text], db: State, study: Study) -> Bool {
  shown.size == study.measurer_ids.size
    and shown.all_distinct(name => normalized(name))
    and every i, id in study.measurer_ids { shown[i].starts_with(db.names.row(id) else "") }
}

fn numbered(given: [Text]) -> List<Text> {
  claim result.size == given.size and result.all_distinct(name => normalized(name))
  claim every i, name in given { result[i].starts_with(name) }

  var shown = List<Text>()
  for name in given {
    var unique = copy name, number = 1
    while shown.any(other => normalized(other) == normalized(unique)) {
      number += 1
      unique = "{name} ({number})"
    }

    shown.push(unique)
  }

  shown
}

expect numbered(["Sam", "Bo", "Sam", "Sam"]) == ["Sam", "Bo", "Sam (2)", "Sam (3)"]
