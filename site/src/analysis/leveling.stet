// Takes people's habits and sessions' shifts out of the readings, so that a slip stands out. It
// goes by medians, which a slip hardly moves.
//
// It works in whole numbers, and takes the people in the order of their readings. So neither
// rounding nor who joined first can tip what's flagged.
import /src/results { Results }

// Medians halve things, so a step is only this fraction of a reading's fourth decimal place.
const steps_per_place = 256

pub const steps_per_unit = 10_000 * steps_per_place

// A reading in steps, and its position among the slots. People whose readings are just the same
// can't be put in order, so they count as one `person`.
pub data Point { position: Int, specimen: Size, session: Size, person: Size, value: Int }

pub fn without_habits(results: Results) -> List<Point> { level_people(points_of(results)) }

// A session's shift is found as a person's habit is, from the repeats. But a repeat can't say which
// of one person's two other readings is a slip, so each shift is then checked against everyone's.
pub fn without_habits_or_drift(results: Results) -> List<Point> {
  people = results.measurers.size
  by_repeats = level(points_of(results), it => it.session, it => it.specimen * people + it.person)
  var points = level_people(by_repeats)
  for session in 0..results.session_count {
    error = shift_error(points, session, results.specimens.size)
    for edit point in points {
      if point.session == session { point.value -= error }
    }
  }

  level_people(points)
}

// How much too high a session's repeats still read, beside all of their specimens' other sessions.
fn shift_error(points: [Point], session: Size, specimen_count: Size) -> Int {
  var others = List.filled(specimen_count, List<Point>()), own = copy others
  for point in points {
    edit side = if point.session == session { own } else { others }
    side[point.specimen].push(point)
  }

  var found = List<Span>()
  for specimen, elsewhere in others {
    repeats = own[specimen].filter(point => elsewhere.any(it => it.person == point.person))
    found.extend(excesses(repeats.map(it => it.value), elsewhere.map(it => it.value)))
  }

  held_within(found, 0)
}

fn points_of(results: Results) -> List<Point> {
  var sheets = List.filled(results.measurers.size, List<(Size, Size, Int)>())
  for slot in results.slots {
    reading = slot.reading else continue
    sheets[slot.measurer].push((slot.specimen, slot.session, reading.units))
  }

  // Only readings from the same session are compared here, so drift can't change the order.
  for edit sheet in sheets { sheet.sort() }
  ranks = sheets.map(sheet => sheets.count(other => other < sheet))

  var points = List<Point>()
  for position, slot in results.slots {
    value = (slot.reading else continue).units * steps_per_place
    (specimen, session, person) = (slot.specimen, slot.session, ranks[slot.measurer])
    points.push(Point { position, specimen, session, person, value })
  }

  points
}

fn level_people(points: [Point]) -> List<Point> {
  level(points, it => it.person, it => it.specimen)
}

// Subtracts how high each column reads, going by the rows that it shares with others.
fn level(points: [Point], column_of: fn(Point) -> Size, row_of: fn(Point) -> Int) -> List<Point> {
  size = (points.map(it => column_of(it)).max() else return []) + 1
  var rows = Map<Int, List<List<Int>>>()
  no_values = List.filled(size, List<Int>())
  for point in points {
    rows.get_or_insert(row_of(point), no_values)[column_of(point)].push(point.value)
  }

  rows.retain((_, cells) => cells.count(it => not it.is_empty()) > 1)
  offsets = offsets_in(rows.values(), size)
  points.map(it => Point { ..it, value: it.value - offsets[column_of(it)] })
}

// Columns are added one at a time, beginning with whichever can best be compared with those so far,
// so that it doesn't matter who missed which specimen.
fn offsets_in(rows: [List<List<Int>>], size: Size) -> List<Int> {
  var offsets = List.filled(size, 0), leveled = List.filled(rows.size, List<Int>())
  rows_of = List.filled_by(size, column => {
    List.filled_by(rows.size, it => it).filter(row => not rows[row][column].is_empty())
  })

  var waiting = List.filled_by(size, it => it)
  for _ in 0..size {
    shared = rows_of.map(own => own.count(row => not leveled[row].is_empty()))
    next = waiting.max_by(it => (shared[it], rows_of[it].size)) else panic("each round adds one")
    found = rows_of[next].flat_map(row => excesses(rows[row][next], leveled[row]))
    offsets[next] = held_within(found, median(found.map(it => halfway(it))) else 0)
    for row in rows_of[next] {
      leveled[row].extend(rows[row][next].map(it => it - offsets[next]))
    }

    waiting.retain(it => it != next)
  }

  offsets
}

// The two ends of what a figure could be.
type Span = (Int, Int)

// How far each value is above the others' median, which could be either of their middle ones.
fn excesses(values: [Int], others: [Int]) -> List<Span> {
  (low, high) = middles(others) else return []
  values.map(it => (it - high, it - low))
}

// The median of a good reading and a slip is half a slip out, which would drag a column that has
// little else to go by. But only one end of that excess is wrong. So an offset is kept between the
// quartiles of all the ends, as it nearly always is when there's no slip.
fn held_within(found: [Span], offset: Int) -> Int {
  if found.is_empty() { return offset }
  ends = (found.map(it => it.0) + found.map(it => it.1)).sorted()
  offset.clamp(ends[ends.size / 4], ends[ends.size - 1 - ends.size / 4])
}

// The two middle values, which are the same one if there's an odd number.
fn middles(values: [Int]) -> Span? {
  if values.is_empty() { return none }
  in_order = values.sorted()
  (in_order[(values.size - 1) / 2], in_order[values.size / 2])
}

fn median(values: [Int]) -> Int? { middles(values).map(it => halfway(it)) }

fn halfway(span: Span) -> Int { (span.0 + span.1).floor_div(2) }
