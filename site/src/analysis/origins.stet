// Measures each session's readings from one of its own, before drift is worked out.
//
// That's done in exact decimals, so an amount that's added to a whole session is gone before
// anything is rounded. Otherwise it could tip a figure such as 0.625.
import /src/entry { Figure }
import /src/results { Results, Slot }

// Each session's first reading, if it has one.
pub fn of(results: Results) -> List<Figure?> {
  List.filled_by(
    results.session_count,
    session => results.slots[try first_position(results, session)].reading,
  )
}

fn first_position(results: Results, session: Int) -> Int? {
  results.slots.find_where(slot => slot.session == session and slot.reading is not none)
}

pub fn subtract(results: Results, origins: [Figure?]) -> Results {
  // No reading is lost, gained or moved, and each loses just its session's origin.
  claim result.slots.size == results.slots.size
  claim every position, slot in results.slots {
    rebased = result.slots[position]
    Slot { ..rebased, reading: slot.reading } == slot
      and (rebased.reading is none) == (slot.reading is none)
      and if slot.reading is some(reading) {
        origins[slot.session] is some(origin) and rebased.reading == some(reading - origin)
      }
  }

  slots = results.slots.map(slot => Slot {
    ..slot,
    reading: slot.reading.map(it => it - (origins[slot.session] else panic("it has this reading"))),
  })

  Results { ..results, slots }
}

// Whatever has been added to each session, its readings are the same once they're measured from
// their origin.
pub proof fn amounts_cancel(plain: Results, moved: Results, amounts: [Figure]) {
  require amounts.size == plain.session_count and is_moved_by(plain, moved, amounts)
  claim if subtract(plain, of(plain)) returns before and subtract(moved, of(moved)) returns after {
    after.slots == before.slots
  }

  // Both take their origins from the same slots.
  prove every session in 0..plain.session_count {
    first_position(moved, session) == first_position(plain, session)
  }
}

// The two are alike but for an amount that's added to each session's readings.
pub spec fn is_moved_by(plain: Results, moved: Results, amounts: [Figure]) -> Bool {
  moved.session_count == plain.session_count
    and moved.slots.size == plain.slots.size
    and every position, slot in plain.slots {
      other = moved.slots[position]
      slot.session < amounts.size
        and Slot { ..other, reading: slot.reading } == slot
        and match (slot.reading, other.reading) {
          (some(before), some(after)) => after == before + amounts[slot.session]
          (none, none) => true
          else => false
        }
    }
}
