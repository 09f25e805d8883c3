// A closed study, decoded. The page works out the statistics from this.
import server/backend { User }
import ./access
import ./entry { Entry, Figure }
import ./sealed { key_of, saved_reading }
import ./state { State }
import ./study { Study }
import ./team

pub data Results {
  specimens: List<Text>,
  measurers: List<Text>,
  session_count: Size,
  slots: List<Slot>,
}

// One measurer's turn at one specimen in one session, each of which is given by its position.
// `reading` is none if it's missing.
pub data Slot {
  session: Size,
  specimen: Size,
  measurer: Size,
  code: Text,
  reading: Figure?,
  was_reentered: Bool = false,
}

pub fn of(db: State, user: User, id: Str) -> Results {
  claim if succeeds {
    db.studies.row(id) is some(study)
      and has_its_names(result, db, study)
      and has_each_turn_before(result.slots, study, (study.sessions.size, 0, 0))
      and every slot in result.slots { is_decoded(slot, db, id, study) }
  }

  study = access.study(db, user, id)
  var slots = List<Slot>()
  for session, saved in study.sessions {
    invariant has_each_turn_before(slots, study, (session, 0, 0))

    for specimen, code in access.key(db, user, saved) {
      // Each loop says how far the slots have got.
      invariant has_each_turn_before(slots, study, (session, specimen, 0))

      for measurer, measurer_id in study.measurer_ids {
        invariant has_each_turn_before(slots, study, (session, specimen, measurer))

        entry = db.entries.get((id, measurer_id, code))
        reading = unsealed(db, user, entry)
        was_reentered = reading is not none and entry?.corrections != 0
        slots.push(Slot { session, specimen, measurer, code, reading, was_reentered })
      }
    }
  }

  Results {
    specimens: study.specimens.map(name => Text(name)),
    measurers: team.names(db, study),
    session_count: study.sessions.size,
    slots,
  }
}

fn unsealed(db: State, user: User, entry: Entry?) -> Figure? {
  // A code that was skipped or never reached gives no number, and any other gives one.
  claim if succeeds { (result is none) == (entry?.reading is none) }

  access.reading(db, user, try entry?.reading)
}

// ## What `of` claims

pub spec fn has_its_names(results: Results, db: State, study: Study) -> Bool {
  results.session_count == study.sessions.size
    and results.specimens.size == study.specimens.size
    and (every i, name in study.specimens { results.specimens[i] == name })
    and team.are_names_of(results.measurers, db, study)
}

// A turn is a session, a specimen and a measurer. Each one before `next` has exactly one slot, and
// there are no other slots.
pub spec fn has_each_turn_before(slots: [Slot], study: Study, next: (Int, Int, Int)) -> Bool {
  every turn: (Int, Int, Int) {
    slots.count(it => it.session == turn.0 and it.specimen == turn.1 and it.measurer == turn.2)
      == if is_turn(study, turn) and turn < next { 1 } else { 0 }
  }
}

pub spec fn is_turn(study: Study, turn: (Int, Int, Int)) -> Bool {
  (session, specimen, measurer) = turn
  0 <= session < study.sessions.size
    and 0 <= specimen < key_of(study.sessions[session]).size
    and 0 <= measurer < study.measurer_ids.size
}

// The slot has its specimen's code in that session, and what its measurer saved under that code.
pub spec fn is_decoded(slot: Slot, db: State, id: Str, study: Study) -> Bool {
  study.sessions.get(slot.session) is some(session)
    and study.measurer_ids.get(slot.measurer) is some(measurer_id)
    and key_of(session).get(slot.specimen) == slot.code
    and slot.reading == saved_reading(db.entries.row((id, measurer_id, slot.code)))
}
