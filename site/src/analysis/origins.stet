// Measures each session's readings from one of its own, before drift is worked out.
//
// That's done in exact decimals, so an amount that's added to a whole session is gone before
// anything is rounded. Otherwise it could tip a figure such as 0.625, or a gap that's on the limit.
import /src/entry { Figure }
import /src/results { Results, Slot }

// Each session's first reading, if it has one.
pub fn of(results: Results) -> List<Figure?> {
  List.filled_by(results.session_count, session => {
    results.slots.first_where(slot => slot.session == session and slot.reading is not none)?.reading
  })
}

pub fn subtract(results: Results, origins: [Figure?]) -> Results {
  // No reading is lost, gained or moved, and each loses just its session's origin.
  claim result.slots.size == results.slots.size
  claim every position, slot in results.slots {
    rebased = result.slots[position]
    Slot { ..rebased, reading: slot.reading } == slot
      and (rebased.reading is none) == (slot.reading is none)
      and if slot.reading is some(reading) { origins[slot.session] is some(origin) and rebased.reading == some(reading - origin) }
  }

  slots = results.slots.map(slot => Slot {
    ..slot,
    reading: slot.reading.map(it => it - (origins[slot.session] else panic("it has this reading"))),
  })

  Results { ..results, slots }
}
