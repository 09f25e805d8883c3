// Entering readings. Nothing here returns one, or refuses because of one that's saved.
import calls { Seen }
import server/backend { User }
import server/private_rows { Private }
import ./access
import ./codes
import ./entry { Entry, Reading }
import ./sealed { saved_reading }
import ./sheet { Turn }
import ./state { State }

// This also fills in a code that was skipped, or replaces a reading that was mistyped.
export mutation record(user: User, edit db: State, id: Text, seen: Seen<Turn>, reading: Reading) {
  spec key = (id, user.id, seen.value.code)
  claim succeeds == may_answer(old db, user.id, id, seen.value)
  claim if succeeds { saved_reading(db.entries.row(key)) == reading }
  claim db.entries.differs_only_at(old db.entries, key)

  answer(edit db, user, id, seen, Private(id, reading))
}

export mutation skip(user: User, edit db: State, id: Text, seen: Seen<Turn>) {
  spec key = (id, user.id, seen.value.code)
  claim succeeds == may_answer(old db, user.id, id, seen.value)
  claim if succeeds { db.entries.row(key) is some(entry) and entry.reading is none }
  claim db.entries.differs_only_at(old db.entries, key)

  answer(edit db, user, id, seen, none)
}

// They measure in the open session, have answered for each code before this one in their order, and
// saw this one as it now stands.
pub spec fn may_answer(db: State, user_id: Text, id: Text, seen: Turn) -> Bool {
  study = db.studies.row(id) else return false
  order = codes.shuffled(study.codes_being_measured(), user_id)
  study.measurer_ids.has(user_id)
    and study.helper_id != user_id
    and order.find(seen.code) is some(place)
    and (every i in 0..place { db.entries.row((id, user_id, order[i])) is not none })
    and sheet.shows(seen, db.entries.row((id, user_id, seen.code)))
}

fn answer(edit db: State, user: User, id: Str, seen: Seen<Turn>, reading: Private<Reading>?) {
  study = access.study_to_measure(db, user, id)
  code = seen.value.code
  if not study.codes_being_measured().has(code) {
    fail calls.invalid("That code's session has ended, so this wasn't saved.")
  }

  turn = due_turn(sheet.of(db, id, study, user.id).turns, code)
  seen.check_unchanged(
    turn,
    message: "You've answered for that code on another screen, so this wasn't saved.",
  )
  corrections = if turn.status is :sealed { turn.corrections + 1 } else { turn.corrections }
  db.entries.put((id, user.id, code), Entry { reading, corrections })
}

// A measurer may go back to a code that they've answered for, but can't jump ahead.
fn due_turn(turns: [Turn], code: Str) -> Turn {
  for turn in turns {
    if turn.code == code { return turn }
    if turn.status is :waiting { break }
  }

  fail calls.invalid("That code isn't next. Measure in the order that you're given.")
}
