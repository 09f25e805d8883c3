// A closed study, decoded. The page works out the statistics from this.
import server/backend { User }
import ./access
import ./entry { Entry, Figure }
import ./state { State }
import ./team

pub data Results {
  specimens: List<Text>,
  measurers: List<Text>,
  session_count: Size,
  slots: List<Slot>,
}

// One measurer's turn at one specimen in one session, each of which is given by its position.
// `reading` is none if it's missing.
pub data Slot {
  session: Size,
  specimen: Size,
  measurer: Size,
  code: Text,
  reading: Figure?,
  was_reentered: Bool = false,
}

pub fn of(db: State, user: User, id: Str) -> Results {
  study = access.study(db, user, id)
  var slots = List<Slot>()
  for session, saved in study.sessions {
    for specimen, code in access.key(db, user, saved) {
      for measurer, measurer_id in study.measurer_ids {
        entry = db.entries.get((id, measurer_id, code))
        reading = unsealed(db, user, entry)
        was_reentered = reading is not none and entry?.corrections != 0
        slots.push(Slot { session, specimen, measurer, code, reading, was_reentered })
      }
    }
  }

  Results {
    specimens: study.specimens.map(name => Text(name)),
    measurers: team.names(db, study),
    session_count: study.sessions.size,
    slots,
  }
}

fn unsealed(db: State, user: User, entry: Entry?) -> Figure? {
  // A code that was skipped or never reached gives no number, and any other gives one.
  claim if succeeds { (result is none) == (entry?.reading is none) }

  access.reading(db, user, try entry?.reading)
}
