// Measures how far out each reading is, so that a slip stands out. First it *levels* the readings:
// it subtracts each person's tendency, and if drift is to be taken out, each session's shift.
//
// These tendencies and shifts are rough ones, which serve only to find slips. The report's own are
// fitted by least squares, which one slip can drag a long way, so these go by medians.
//
// It works in whole numbers, and takes the people in the order of their readings. So neither
// rounding nor who joined first can tip what's flagged.
import /src/results { Results }
import ./median_fit { Span }
import ./numbers { quantile }

// Readings are counted in steps, and this many make one in their fourth decimal place. A median can
// halve a value, and medians build on each other, so this is a power of two. It keeps eight
// halvings exact, after which each loses half a step at most. The largest reading is still under
// 2^45 steps, so an F64 holds any gap exactly.
const steps_per_place = 256

// A reading in steps, and its position among the slots. People whose readings are just the same
// can't be put in order, so they count as one `person`.
data Point { position: Int, specimen: Size, session: Size, person: Size, value: Int }

// How far the reading at a position is from its specimen's median, once they've all been leveled.
pub data Gap { position: Int, size: F64 }

// A specimen's only reading has no gap. The sizes aren't in the readings' unit, so compare them
// only with each other and with `resolution`, which is on the same scale.
pub data Gaps { all: List<Gap>, resolution: F64 }

pub fn gaps(results: Results, resolution: F64) -> Gaps {
  gaps_in(level_people(points_of(results)), results.specimens.size, resolution)
}

pub fn gaps_without_drift(results: Results, resolution: F64) -> Gaps {
  by_repeats = level_sessions(points_of(results))

  // A repeat can't say which of one person's two other readings is a slip, so each shift is checked
  // against everyone's readings. Those can be compared only once the people are level.
  checked = correct_shifts(level_people(by_repeats), results)

  // A wrong shift made its session's people seem to read high or low, so they're leveled again.
  gaps_in(level_people(checked), results.specimens.size, resolution)
}

fn points_of(results: Results) -> List<Point> {
  var sheets = List.filled(results.measurers.size, List<(Size, Size, Int)>())
  for slot in results.slots {
    reading = slot.reading else continue
    sheets[slot.measurer].push((slot.specimen, slot.session, reading.units))
  }

  // Only readings from the same session are compared here, so drift can't change the order.
  for edit sheet in sheets { sheet.sort() }
  ranks = sheets.map(sheet => sheets.count(other => other < sheet))

  var points = List<Point>()
  for position, slot in results.slots {
    value = (slot.reading else continue).units * steps_per_place
    (specimen, session, person) = (slot.specimen, slot.session, ranks[slot.measurer])
    points.push(Point { position, specimen, session, person, value })
  }

  points
}

fn gaps_in(points: [Point], specimen_count: Size, resolution: F64) -> Gaps {
  var by_specimen = List.filled(specimen_count, List<F64>())
  for point in points { by_specimen[point.specimen].push(F64(point.value)) }
  middles = by_specimen.map(values => if values.size < 2 { none } else { quantile(values, 0.5) })
  all = points.filter_map(point => Gap {
    position: point.position,
    size: (F64(point.value) - (try middles[point.specimen])).abs(),
  })

  Gaps { all, resolution: (resolution * F64(10_000 * steps_per_place)).round() }
}

// ## Leveling

// People are compared on the specimens that they share.
fn level_people(points: [Point]) -> List<Point> {
  subtract_offsets(points, column_of: it => it.person, row_of: it => it.specimen)
}

// Sessions are compared on their repeats, where one person measured one specimen again.
fn level_sessions(points: [Point]) -> List<Point> {
  subtract_offsets(points, column_of: it => it.session, row_of: it => (it.specimen, it.person))
}

// Subtracts how high each column reads, going by the rows that it shares with others.
fn subtract_offsets<Row: Key + Copy>(
  points: [Point],
  column_of: fn(Point) -> Size,
  row_of: fn(Point) -> Row,
) -> List<Point> {
  size = (points.map(it => column_of(it)).max() else return []) + 1
  var rows = Map<Row, List<List<Int>>>()
  no_values = List.filled(size, List<Int>())
  for point in points {
    rows.get_or_insert(row_of(point), no_values)[column_of(point)].push(point.value)
  }

  rows.retain((_, cells) => cells.count(it => not it.is_empty()) > 1)
  offsets = median_fit.offsets_in(rows.values(), size)
  points.map(it => Point { ..it, value: it.value - offsets[column_of(it)] })
}

// The sessions are corrected in turn, each against the others as they then stand.
fn correct_shifts(take points: List<Point>, results: Results) -> List<Point> {
  for session in 0..results.session_count {
    error = shift_error(points, session, results.specimens.size)
    for edit point in points {
      if point.session == session { point.value -= error }
    }
  }

  points
}

// How much too high a session's repeats still read, beside all of their specimens' other sessions.
fn shift_error(points: [Point], session: Size, specimen_count: Size) -> Int {
  var others = List.filled(specimen_count, List<Point>()), own = copy others
  for point in points {
    edit side = if point.session == session { own } else { others }
    side[point.specimen].push(point)
  }

  var found = List<Span>()
  for specimen, elsewhere in others {
    repeats = own[specimen].filter(point => elsewhere.any(it => it.person == point.person))
    found.extend(median_fit.excesses(repeats.map(it => it.value), elsewhere.map(it => it.value)))
  }

  median_fit.held_within(found, 0)
}
