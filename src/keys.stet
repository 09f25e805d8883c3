// What's true of every saved key. A rule that runs can't look inside one, so `State.rules` proves
// this of every change, and doesn't test it.
import ./sealed { key_of }
import ./state { State }
import ./study { Session, Study }

pub spec fn are_sound(db: State) -> Bool {
  every id: Text {
    if db.studies.row(id) is some(study) { are_sound_in(study) }
  }
}

pub proof fn are_sound_at_first() { claim are_sound(State {}) }

pub spec fn are_sound_in(study: Study) -> Bool {
  size = study.specimens.size
  opened = every i, session in study.sessions {
    fits(session, size) and every j in 0..i { share_no_code(session, study.sessions[j]) }
  }

  opened
    and if study.upcoming is some(next) {
      fits(next, size) and every session in study.sessions { share_no_code(next, session) }
    }
}

// The key has a different code for each specimen, and the measurers get just those codes.
pub spec fn fits(session: Session, specimen_count: Int) -> Bool {
  opaque

  key_of(session).size == specimen_count
    and key_of(session).all_distinct(code => code)
    and is_permutation(session.codes, key_of(session))
    and session.codes.is_sorted()
}

pub spec fn share_no_code(one: Session, other: Session) -> Bool {
  opaque

  every code in one.codes { not other.codes.has(code) }
}
