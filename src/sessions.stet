// How the helper moves a study on: drawing a session's codes, opening it once they're on the
// specimens, and at last closing the study.
import calls { Seen }
import codec
import server/backend { After, Tx, User }
import server/private_rows { Private }
import ../share/limits { max_sessions, min_specimens }
import ./access
import ./codes
import ./keys
import ./state { State }
import ./study { Session, Stage, Study }

// Where a study stood when the helper decided to move it on. Their screen may be out of date, and a
// second "next session" mustn't end the one that has only just begun.
pub data Standing { study_id: Text, stage: Stage, specimens: List<Text>, codes: List<Text> }

pub fn Standing.new(study_id: Str, study: Study) -> Standing {
  Standing {
    study_id,
    stage: study.stage(),
    specimens: study.specimens.map(name => Text(name)),
    codes: study.latest_session()?.codes else [],
  }
}

fn study_as_seen(db: State, user: User, seen: Seen<Standing>) -> Study {
  id = seen.value.study_id
  study = access.study_to_manage(db, user, id)
  seen.check_unchanged(
    Standing(id, study),
    message: "The study has moved on since you saw it. Look again first.",
  )
  study
}

// The readings that the session being measured still lacks. There are none between sessions.
pub fn count_missing(db: State, id: Str, study: Study) -> Int {
  // The helper is told that every reading is in just when it is.
  claim (result <= 0) == every measurer_id in study.measurer_ids {
    every code in study.codes_being_measured() {
      db.entries.row((id, measurer_id, code))?.reading is not none
    }
  }

  due = study.codes_being_measured()
  study.measurer_ids.sum(measurer_id => {
    due.count(code => db.entries.get((id, measurer_id, code))?.reading is none)
  })
}

// `missing` is how many readings the helper was told would stay missing. It isn't part of the
// Standing, since it changes as they watch, and they can't mind if it has fallen.
fn check_missing(db: State, id: Str, study: Study, missing: Int) {
  if count_missing(db, id, study) > missing {
    fail calls.invalid("More readings are missing than you were told. Look again first.")
  }
}

pub spec fn lacks_at_most(db: State, id: Text, missing: Int) -> Bool {
  db.studies.row(id) is some(study) and count_missing(db, id, study) <= missing
}

// Ends the session that's being measured, if there is one, and draws the next one's codes.
export mutation draw_codes(_user: User, seen: Seen<Standing>, missing: Int) -> After<Draw, ()> {
  // Anyone who could guess the seed could work out the key.
  claim if succeeds {
    any Random.bytes(count) returned bytes { count >= 16 and result.value.seed == codec.hex(bytes) }
  }

  claim if succeeds { result.value.missing == missing }

  After(Draw { seen, missing, seed: codec.hex(Random.bytes(32)) })
}

data Draw { seen: Seen<Standing>, missing: Int, seed: Text }

Draw is backend.Change {
  fn save(self, user: User, edit db: State, edit _tx: Tx) {
    // The key is saved in the order that the seed gave it, which has nothing to do with the list's.
    claim if succeeds {
      db.studies.row(@seen.value.study_id) is some(saved)
        and codes.draw(saved.specimens.size, saved.used_codes(), @seed) is some(drawn)
        and saved.upcoming?.key == Private(@seen.value.study_id, drawn)
    }

    claim if succeeds { lacks_at_most(old db, @seen.value.study_id, @missing) }

    id = @seen.value.study_id
    var study = study_as_seen(db, user, @seen)
    if why_not_draw(study) is some(reason) { fail calls.invalid(reason) }
    check_missing(db, id, study, @missing)
    key = codes.draw(study.specimens.size, study.used_codes(), @seed)
      else panic("the limits leave codes to spare")
    next = Session(id, key)
    prove keys.fits(next, study.specimens.size)
    prove every session in study.sessions { keys.share_no_code(next, session) }
    study.upcoming = next
    prove if keys.are_sound(db) { keys.are_sound_in(study) }
    db.studies.put(id, study)
  }
}

// The helper's desk asks this too, so it offers only what the server would allow.
pub fn why_not_draw(study: Study) -> Text? {
  if study.stage() is :labeling { return "The next session has its codes already." }
  if study.specimens.size < min_specimens {
    return "List at least {min_specimens} specimens first."
  }

  if study.sessions.size >= max_sessions {
    return "A study can have up to {max_sessions} sessions."
  }

  none
}

// Throws away the first session's codes, which no measurer has seen, so that the list can change.
export mutation discard_codes(user: User, edit db: State, seen: Seen<Standing>) {
  var study = study_as_seen(db, user, seen)
  if study.has_begun() {
    fail calls.invalid("The specimens can't change once measuring has begun.")
  }

  study.upcoming = none
  db.studies.put(seen.value.study_id, study)
}

// `listed` has the ids of the measurers on the helper's screen. Anyone with the invitation can join
// before the first session, so opening that one is how the helper approves of them.
export mutation open(user: User, edit db: State, seen: Seen<Standing>, listed: List<Text>) {
  spec id = seen.value.study_id
  claim if succeeds and (old db).studies.row(id)?.sessions.is_empty() == true {
    db.studies.row(id) is some(opened) and every it in opened.measurer_ids { listed.has(it) }
  }

  var study = study_as_seen(db, user, seen)
  labeled = study.upcoming.take() else fail calls.invalid("Draw the session's codes first.")
  if study.measurer_ids.is_empty() {
    fail calls.invalid("Nobody has joined yet. Share the invitation first.")
  }

  if not study.has_begun() and not study.measurer_ids.all(it => listed.has(it)) {
    fail calls.invalid("Someone has joined since you looked. Check the measurers first.")
  }

  study.sessions.push(labeled)
  prove if keys.are_sound(db) { keys.are_sound_in(study) }
  db.studies.put(seen.value.study_id, study)
}

export mutation close_study(
  user: User,
  edit db: State,
  edit tx: Tx,
  seen: Seen<Standing>,
  missing: Int,
) {
  claim if succeeds { lacks_at_most(old db, seen.value.study_id, missing) }

  var study = study_as_seen(db, user, seen)
  if not study.has_begun() {
    fail calls.invalid("No session has been opened, so there's nothing to decode.")
  }

  check_missing(db, seen.value.study_id, study, missing)
  study.upcoming = none
  study.waiting_ids.clear()
  study.closed_at = tx.now
  prove if keys.are_sound(db) { keys.are_sound_in(study) }
  db.studies.put(seen.value.study_id, study)
}

export query codes_to_print(user: User, db: State, id: Text) -> List<Text> {
  access.study_to_manage(db, user, id).latest_session()?.codes else []
}
