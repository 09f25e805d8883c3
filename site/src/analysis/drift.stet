// Works out each session's shift, so that the other statistics can be free of drift.
//
// This goes by the readings that aren't flagged, and never by what a reader has left out. So
// leaving one out can't move a shift, change the flags or take the box away.
import /src/entry { Figure }
import /src/results { Results }
import ./fit
import ./numbers { mean }
import ./origins
import ./repeat_grid { RepeatGrid }
import ./slips { Slip }

// A session's shift is in two parts: its origin, and the rest. A session with no readings has no
// origin.
pub data Drift { flagged: List<Slip>, origins: List<Figure?>, shifts: List<F64> }

// Why drift can't be taken out. `unrepeated` has the position of a session that has no repeats.
pub type Hindrance = unrepeated(Int) | unlinked | too_few_repeats | too_many_slips

// It's `needless` unless two sessions have readings.
pub type Allowance = possible(Drift) | hindered(Hindrance) | needless

pub fn of(results: Results, resolution: F64) -> Allowance {
  firsts = origins.of(results)
  sessions = List.filled_by(firsts.size, it => it).filter(it => firsts[it] is not none)
  if sessions.size < 2 { return :needless }

  // This fit has the slips in it, so its shifts are no use. It's tried to tell two failures apart.
  // If it fails, the study lacks repeats, and the verdict says which. If only the one below does,
  // the slips are why.
  _ = shifts_of(sessions, results) catch hindrance { return :hindered(hindrance) }

  flagged = slips.find_without_drift(results, resolution)
  trusted = slips.without(results, flagged.map(slip => slip.position))
  starts = origins.of(trusted)
  shifts = shifts_of(sessions, origins.subtract(trusted, starts)) catch _ {
    return :hindered(:too_many_slips)
  }

  :possible(Drift { flagged, origins: starts, shifts })
}

// This is the fit that the drift chart shows. It fails unless each of these sessions gets a shift,
// with some of the repeats' degrees of freedom to spare.
fn shifts_of(sessions: [Int], results: Results) -> List<F64> {
  repeats = RepeatGrid(results)
  for session in sessions {
    if not repeats.has_session(session) { fail Hindrance.unrepeated(session) }
  }

  fitted = fit.of_sessions(repeats) else fail Hindrance.unlinked
  if repeats.freedom() < sessions.size { fail Hindrance.too_few_repeats }
  copy fitted.offsets
}

// How many of the repeats' degrees of freedom the shifts use up.
pub fn Drift.freedom_used(self) -> Int { @origins.count(it => it is not none) - 1 }

// The chart's shifts add up to zero. So this much of the origins isn't drift, and is part of every
// specimen's size.
pub fn Drift.mean_origin(self) -> F64 {
  mean(@origins.filter_map(it => it).map(it => F64(it))) else panic("two sessions have readings")
}
