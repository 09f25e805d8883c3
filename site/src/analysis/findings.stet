// What the readings say about each specimen, measurer and session.
import /src/results { Results }
import ./drift { Drift }
import ./fit
import ./grid { Grid }
import ./numbers { freedom_within, mean, pooled_variance }
import ./origins
import ./repeat_grid { RepeatGrid }
import ./slips
import ./variation { Outcome }

// One reading, or how far it is from what was expected of it.
pub data Mark { measurer: Size, value: F64 }

// `estimate` is none if the readings can't give one.
pub data Finding { estimate: F64? = none, marks: List<Mark> = [] }

// Each list is in the order of the study's specimens, measurers or sessions.
pub data Findings {
  variation: Outcome,
  sizes: List<Finding>,
  tendencies: List<Finding>,
  inconsistencies: List<Finding>,
  drifts: List<Finding>,
}

pub fn of(results: Results) -> Findings {
  of_remainders(results, grid.no_shifts(results), used: 0, drift_chart: drifts(results))
}

// `results` may have had some of the flagged readings left out.
pub fn without_drift(results: Results, drift: Drift) -> Findings {
  rebased = origins.subtract(results, drift.origins)
  drift_chart = drifts(slips.without(results, drift.flagged.map(slip => slip.position)))
  var found = of_remainders(rebased, drift.shifts, drift.freedom_used(), drift_chart)
  found.sizes = found.sizes.map(it => raised(it, drift.mean_origin()))

  figures = grid.taken(results.slots)
  if found.variation is :blocked(:no_variation) and figures.any(it => it != figures[0]) {
    found.variation = :blocked(:only_drift)
  }

  found
}

// This goes by each reading less its session's shift. `used` is how many of the repeats' degrees of
// freedom the shifts took.
fn of_remainders(results: Results, shifts: [F64], used: Int, drift_chart: [Finding]) -> Findings {
  readings = Grid(results, shifts)
  fitted = fit.of_measurers(readings)
  var sizes = List.filled_by(results.specimens.size, it => size(readings.of_specimen(it), fitted))
  var by_measurer = List.filled(results.measurers.size, List<Mark>())

  for slot in results.slots {
    (measurer, value) = (slot.measurer, grid.remainder(slot, shifts) else continue)
    sizes[slot.specimen].marks.push(Mark { measurer, value })
    if fitted is none { continue }
    excess = value - (sizes[slot.specimen].estimate else panic("it has this reading"))
    by_measurer[measurer].push(Mark { measurer, value: excess })
  }

  freedom = freedom_within(readings.rows().flatten())
  Findings {
    variation: variation.of(readings, used),
    sizes,
    tendencies: compared(by_measurer),
    inconsistencies: List.filled_by(
      results.measurers.size,
      it => inconsistency(readings.of_measurer(it), freedom, used),
    ),
    drifts: drift_chart,
  }
}

fn raised(finding: Finding, amount: F64) -> Finding {
  Finding {
    estimate: finding.estimate.map(it => it + amount),
    marks: finding.marks.map(mark => Mark { ..mark, value: mark.value + amount }),
  }
}

fn drifts(results: Results) -> List<Finding> {
  repeats = RepeatGrid(results)
  var by_session = List.filled(results.session_count, List<Mark>())
  if fit.of_sessions(repeats) is some(fitted) {
    for row, cells in repeats.rows {
      measurer = repeats.measurers[row]
      usual = mean(fitted.corrected(cells)) else panic("a repeat has readings")
      for session, cell in cells {
        by_session[session].extend(cell.map(value => Mark { measurer, value: value - usual }))
      }
    }
  }

  compared(by_session)
}

fn size(cells: [List<F64>], fitted: fit.Fit?) -> Finding {
  Finding { estimate: mean(fitted?.corrected(cells) else cells.flatten()) }
}

// The standard deviation of one person's readings of the same specimen. It's scaled as the pooled
// one is, for the `used` part of everyone's degrees of `freedom`.
fn inconsistency(cells: [List<F64>], freedom: Int, used: Int) -> Finding {
  variance = pooled_variance(cells) else return Finding {}
  Finding { estimate: (variance * (F64(freedom) / F64(freedom - used))).sqrt() }
}

// A group is only high or low beside another, so one that's alone gets no estimate.
fn compared(groups: [List<Mark>]) -> List<Finding> {
  if groups.count(marks => not marks.is_empty()) < 2 { return List.filled(groups.size, Finding {}) }
  groups.map(marks => Finding { estimate: mean(marks.map(mark => mark.value)), marks })
}
