// What the helper sees of an open study.
import server/backend { User }
import ./access
import ./account
import ./state { State }

pub data Desk { specimens: List<Text>, measurers: List<Measurer>, invitation: Text }

pub data Measurer { key id: Text, name: Text }

pub fn of(db: State, user: User, id: Str) -> Desk {
  study = access.study_to_manage(db, user, id)
  Desk {
    specimens: study.specimens.map(name => Text(name)),
    measurers: study.measurer_ids.map(it => Measurer { id: it, name: account.name_of(db, it) }),
    invitation: study.invitation,
  }
}
