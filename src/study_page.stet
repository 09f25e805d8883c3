// What a study's screen shows. It's one query, so the screen moves on by itself as the study does.
import server/backend { User }
import ./access
import ./account
import ./desk { Desk }
import ./sheet { Sheet }
import ./state { State }
import ./study { Details }

pub data StudyPage { details: Details, helper_name: Text, content: Content }

pub type Content = desk(Desk) | sheet(Sheet)

export query open(user: User, db: State, id: Text) -> StudyPage {
  study = access.study(db, user, id)
  StudyPage {
    details: study.details,
    helper_name: account.name_of(db, study.helper_id),
    content: if access.part_in(study, user) == :helper {
      :desk(desk.of(db, user, id))
    } else {
      :sheet(sheet.of(db, id, study, user.id))
    },
  }
}
