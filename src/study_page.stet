// What a study's screen shows. It's one query, so the screen moves on by itself as the study does.
import server/backend { User }
import ./access
import ./account
import ./desk { Desk }
import ./results { Results }
import ./sheet { Sheet }
import ./state { State }
import ./study { Details }

pub data StudyPage { details: Details, helper_name: Text, content: Content }

pub type Content = waiting | desk(Desk) | sheet(Sheet) | results(Results)

export query open(user: User, db: State, id: Text) -> StudyPage {
  // Each person is sent their own part, just as its claims describe it.
  claim if succeeds {
    db.studies.row(id) is some(study)
      and result.content
        == if study.helper_id != user.id and not study.measurer_ids.has(user.id) {
          Content.waiting
        } else if study.closed_at is not none {
          Content.results(results.of(db, user, id))
        } else if study.helper_id == user.id {
          Content.desk(desk.of(db, user, id))
        } else {
          Content.sheet(sheet.of(db, id, study, user.id))
        }
  }

  // Nobody outside the study is sent anything, unless they're waiting to be let in.
  claim if succeeds and result.content is :waiting {
    db.studies.row(id) is some(study) and study.waiting_ids.has(user.id)
  }

  study = access.study_waited_for(db, user, id) else access.study(db, user, id)
  StudyPage {
    details: study.details,
    helper_name: account.name_of(db, study.helper_id),
    content: match (study.stage(), access.part_in(study, user)) {
      (_, none) => :waiting
      (:closed, _) => :results(results.of(db, user, id))
      (_, some(:helper)) => :desk(desk.of(db, user, id))
      else => :sheet(sheet.of(db, id, study, user.id))
    },
  }
}
