// A study's repeats, by session. A repeat is one person's readings of one specimen, if they took
// more than one, and only a repeat can show drift.
import /src/results { Results }
import ./grid { count }
import ./numbers { freedom_within }

// Each repeat has a row, with a cell for each session. `measurers` says whose each row is.
pub type RepeatGrid {
  pub readonly session_count: Size,
  pub readonly rows: List<List<List<F64>>>,
  pub readonly measurers: List<Size>,
}

pub fn RepeatGrid.new(results: Results) -> RepeatGrid {
  var rows = Map<(Size, Size), List<List<F64>>>()
  no_readings = List.filled(results.session_count, List<F64>())
  for slot in results.slots {
    value = F64(slot.reading else continue)
    rows.get_or_insert((slot.specimen, slot.measurer), no_readings)[slot.session].push(value)
  }

  rows.retain((_, cells) => count(cells) > 1)
  RepeatGrid {
    session_count: results.session_count,
    rows: rows.values(),
    measurers: rows.keys().map(((_, measurer)) => measurer),
  }
}

pub fn RepeatGrid.has_session(self, session: Int) -> Bool {
  @rows.any(cells => not cells[session].is_empty())
}

pub fn RepeatGrid.freedom(self) -> Int { freedom_within(@rows.map(cells => cells.flatten())) }
