// What the readings say about each specimen, measurer and session.
import /src/results { Results, Slot }
import ./fit
import ./grid { Grid }
import ./numbers { mean, pooled_variance }
import ./variation { Outcome }

// One reading, or how far it is from what was expected of it.
pub data Mark { measurer: Size, value: F64 }

// `estimate` is none if the readings can't give one.
pub data Finding { estimate: F64? = none, marks: List<Mark> = [] }

// Each list is in the order of the study's specimens, measurers or sessions.
pub data Findings {
  variation: Outcome,
  sizes: List<Finding>,
  tendencies: List<Finding>,
  inconsistencies: List<Finding>,
  drifts: List<Finding>,
}

pub fn of(results: Results) -> Findings {
  readings = Grid(results.specimens.size, results.measurers.size, results.slots)
  fitted = fit.of(readings)
  var sizes = List.filled_by(results.specimens.size, it => size(readings.of_specimen(it), fitted))
  var by_measurer = List.filled(results.measurers.size, List<Mark>())
  var by_session = List.filled(results.session_count, List<Mark>())

  for slot in results.slots {
    (measurer, value) = (slot.measurer, F64(slot.reading else continue))
    sizes[slot.specimen].marks.push(Mark { measurer, value })
    tendency = fitted?.tendencies[measurer] else continue
    excess = value - (sizes[slot.specimen].estimate else panic("it has this reading"))
    by_measurer[measurer].push(Mark { measurer, value: excess })
    by_session[slot.session].push(Mark { measurer, value: excess - tendency })
  }

  // Without a repeat, the fit can take a session's drift for its specimens' sizes or its people's
  // tendencies, and leave it looking level.
  for session in 0..results.session_count {
    if not has_a_repeat(session, results.slots, readings) { by_session[session].clear() }
  }

  Findings {
    variation: variation.of(readings),
    sizes,
    tendencies: compared(by_measurer),
    inconsistencies: List.filled_by(
      results.measurers.size,
      it => inconsistency(readings.of_measurer(it)),
    ),
    drifts: compared(by_session),
  }
}

// Whether someone measured the same specimen in this session and in another.
fn has_a_repeat(session: Int, slots: [Slot], readings: Grid) -> Bool {
  slots.any(slot => {
    slot.session == session
      and slot.reading is not none
      and readings.of_specimen(slot.specimen)[slot.measurer].size > 1
  })
}

fn size(cells: [List<F64>], fitted: fit.Fit?) -> Finding {
  Finding { estimate: mean(fitted?.corrected(cells) else cells.flatten()) }
}

// The standard deviation of one person's readings of the same specimen.
fn inconsistency(cells: [List<F64>]) -> Finding {
  Finding { estimate: pooled_variance(cells)?.sqrt() }
}

// A group is only high or low beside another, so one that's alone gets no estimate.
fn compared(groups: [List<Mark>]) -> List<Finding> {
  if groups.count(marks => not marks.is_empty()) < 2 { return List.filled(groups.size, Finding {}) }
  groups.map(marks => Finding { estimate: mean(marks.map(mark => mark.value)), marks })
}
