// What the readings say about each specimen, measurer and session.
import /src/results { Results }
import ./fit
import ./grid { Grid }
import ./numbers { mean, pooled_variance }
import ./variation { Outcome }

// One reading, or how far it is from what was expected of it.
pub data Mark { measurer: Size, value: F64 }

// `estimate` is none if the readings can't give one.
pub data Finding { estimate: F64? = none, marks: List<Mark> = [] }

// Each list is in the order of the study's specimens, measurers or sessions.
pub data Findings {
  variation: Outcome,
  sizes: List<Finding>,
  tendencies: List<Finding>,
  inconsistencies: List<Finding>,
  drifts: List<Finding>,
}

pub fn of(results: Results) -> Findings {
  readings = Grid(results, grid.no_shifts(results))
  fitted = fit.of(readings)
  var sizes = List.filled_by(results.specimens.size, it => size(readings.of_specimen(it), fitted))
  var by_measurer = List.filled(results.measurers.size, List<Mark>())

  for slot in results.slots {
    (measurer, value) = (slot.measurer, F64(slot.reading else continue))
    sizes[slot.specimen].marks.push(Mark { measurer, value })
    if fitted is none { continue }
    excess = value - (sizes[slot.specimen].estimate else panic("it has this reading"))
    by_measurer[measurer].push(Mark { measurer, value: excess })
  }

  Findings {
    variation: variation.of(readings),
    sizes,
    tendencies: compared(by_measurer),
    inconsistencies: List.filled_by(
      results.measurers.size,
      it => inconsistency(readings.of_measurer(it)),
    ),
    drifts: drifts(results),
  }
}

// The sessions are fitted as the people are, from the repeats.
fn drifts(results: Results) -> List<Finding> {
  repeats = grid.repeats(results)
  var by_session = List.filled(results.session_count, List<Mark>())
  if fit.of_rows(repeats.values(), results.session_count) is some(fitted) {
    for (_, measurer), cells in repeats {
      usual = mean(fitted.corrected(cells)) else panic("a repeat has readings")
      for session, cell in cells {
        by_session[session].extend(cell.map(value => Mark { measurer, value: value - usual }))
      }
    }
  }

  compared(by_session)
}

fn size(cells: [List<F64>], fitted: fit.Fit?) -> Finding {
  Finding { estimate: mean(fitted?.corrected(cells) else cells.flatten()) }
}

// The standard deviation of one person's readings of the same specimen.
fn inconsistency(cells: [List<F64>]) -> Finding {
  Finding { estimate: pooled_variance(cells)?.sqrt() }
}

// A group is only high or low beside another, so one that's alone gets no estimate.
fn compared(groups: [List<Mark>]) -> List<Finding> {
  if groups.count(marks => not marks.is_empty()) < 2 { return List.filled(groups.size, Finding {}) }
  groups.map(marks => Finding { estimate: mean(marks.map(mark => mark.value)), marks })
}
