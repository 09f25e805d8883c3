// What a measurer sees of an open study: which codes to measure, and which are done.
import ./codes
import ./entry { Entry }
import ./keys
import ./sealed { key_of }
import ./state { State }
import ./study { Study }

pub type Status = waiting | skipped | sealed

pub data Turn { key code: Text, status: Status, corrections: Int }

// There are no turns unless a session is being measured.
pub data Sheet { session_number: Int, turns: List<Turn> }

pub fn of(db: State, id: Str, study: Study, measurer_id: Str) -> Sheet {
  // A measurer gets each of the session's codes exactly once.
  claim is_permutation(result.turns.map(turn => turn.code), study.codes_being_measured())

  // So they get each specimen exactly once, under the code that the helper's key gives it.
  claim if keys.are_sound_in(study) and study.stage() is :measuring {
    study.sessions.last() is some(session)
      and is_permutation(result.turns.map(turn => turn.code), key_of(session))
      and key_of(session).size == study.specimens.size
      and key_of(session).all_distinct(code => code)
  }

  claim result.turns.map(turn => turn.code)
    == codes.shuffled(study.codes_being_measured(), measurer_id)
  claim every turn in result.turns { shows(turn, db.entries.row((id, measurer_id, turn.code))) }

  order = codes.shuffled(study.codes_being_measured(), measurer_id)
  Sheet {
    session_number: study.session_number(),
    turns: order.map(code => turn_for(db, id, measurer_id, code)),
  }
}

pub spec fn shows(turn: Turn, saved: Entry?) -> Bool {
  (turn.status is :waiting) == (saved is none)
    and (turn.status is :sealed) == (saved?.reading is not none)
    and turn.corrections == (saved?.corrections else 0)
}

fn turn_for(db: State, id: Str, measurer_id: Str, code: Str) -> Turn {
  entry = db.entries.get((id, measurer_id, code))
    else return Turn { code, status: :waiting, corrections: 0 }
  Turn {
    code,
    status: if entry.reading is none { :skipped } else { :sealed },
    corrections: entry.corrections,
  }
}

// Whether they have entered a reading or skipped a code, in any session.
pub fn has_answered(db: State, id: Str, measurer_id: Str) -> Bool {
  db.entries.count_under((id, measurer_id)) > 0
}
