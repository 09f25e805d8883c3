// What the helper sees of an open study.
import server/backend { User }
import ./access
import ./state { State }

pub data Desk { specimens: List<Text> }

pub fn of(db: State, user: User, id: Str) -> Desk {
  study = access.study_to_manage(db, user, id)
  Desk { specimens: study.specimens.map(name => Text(name)) }
}
