// Finds how high each column of a table reads, as fit.stet does, but by medians, which a slip
// hardly moves. Each row has a cell of whole numbers for each column.

// Columns are added one at a time, beginning with whichever can best be compared with those so far,
// so that it doesn't matter who missed which specimen. The first one's offset is zero.
pub fn offsets_in(rows: [List<List<Int>>], size: Size) -> List<Int> {
  var offsets = List.filled(size, 0), leveled = List.filled(rows.size, List<Int>())
  rows_of = List.filled_by(size, column => {
    List.filled_by(rows.size, it => it).filter(row => not rows[row][column].is_empty())
  })

  var waiting = List.filled_by(size, it => it)
  for _ in 0..size {
    shared = rows_of.map(own => own.count(row => not leveled[row].is_empty()))
    next = waiting.max_by(it => (shared[it], rows_of[it].size)) else panic("each round adds one")
    found = rows_of[next].flat_map(row => excesses(rows[row][next], leveled[row]))
    offsets[next] = held_within(found, median(found.map(it => halfway(it))) else 0)
    for row in rows_of[next] {
      leveled[row].extend(rows[row][next].map(it => it - offsets[next]))
    }

    waiting.retain(it => it != next)
  }

  offsets
}

// The two ends of what a figure could be.
pub type Span = (Int, Int)

// How far each value is above the others' median, which could be either of their middle ones.
pub fn excesses(values: [Int], others: [Int]) -> List<Span> {
  (low, high) = middles(others) else return []
  values.map(it => (it - high, it - low))
}

// The median of a good reading and a slip is half a slip out, which would drag a column that has
// little else to go by. But only one end of that excess is wrong. So an offset is kept between the
// quartiles of all the ends, as it nearly always is when there's no slip.
pub fn held_within(found: [Span], offset: Int) -> Int {
  if found.is_empty() { return offset }
  ends = (found.map(it => it.0) + found.map(it => it.1)).sorted()
  offset.clamp(ends[ends.size / 4], ends[ends.size - 1 - ends.size / 4])
}

// The two middle values, which are the same one if there's an odd number.
fn middles(values: [Int]) -> Span? {
  if values.is_empty() { return none }
  in_order = values.sorted()
  (in_order[(values.size - 1) / 2], in_order[values.size / 2])
}

fn median(values: [Int]) -> Int? { middles(values).map(it => halfway(it)) }

fn halfway(span: Span) -> Int { (span.0 + span.1).floor_div(2) }
