// Entering readings. Nothing here returns one, or refuses because of one that's saved.
import calls { Seen }
import server/backend { User }
import server/private_rows { Private }
import ./access
import ./entry { Entry, Reading }
import ./sheet { Turn }
import ./state { State }

// This also fills in a code that was skipped, or replaces a reading that was mistyped.
export mutation record(user: User, edit db: State, id: Text, seen: Seen<Turn>, reading: Reading) {
  answer(edit db, user, id, seen, Private(id, reading))
}

export mutation skip(user: User, edit db: State, id: Text, seen: Seen<Turn>) {
  answer(edit db, user, id, seen, none)
}

fn answer(edit db: State, user: User, id: Str, seen: Seen<Turn>, reading: Private<Reading>?) {
  study = access.study_to_measure(db, user, id)
  code = seen.value.code
  if not study.codes_being_measured().has(code) {
    fail calls.invalid("That code's session has ended, so this wasn't saved.")
  }

  turn = due_turn(sheet.of(db, id, study, user.id).turns, code)
  seen.check_unchanged(
    turn,
    message: "You've answered for that code on another screen, so this wasn't saved.",
  )
  corrections = if turn.status is :sealed { turn.corrections + 1 } else { turn.corrections }
  db.entries.put((id, user.id, code), Entry { reading, corrections })
}

// A measurer may go back to a code that they've answered for, but can't jump ahead.
fn due_turn(turns: [Turn], code: Str) -> Turn {
  for turn in turns {
    if turn.code == code { return turn }
    if turn.status is :waiting { break }
  }

  fail calls.invalid("That code isn't next. Measure in the order that you're given.")
}
